// The pages that the plan lists under `leave_behind`.
import server/scenarios { Behavior, Peers, set_peer_behavior }
import /src/world { World }
import ./helpers/changes { edit_record, leave_behind, take_down }
import ./helpers/outcomes { expect_left_behind, taken_down_in }
import ./helpers/runs { finish, move_for, move_until_switched, run_checked, stop }
import ./helpers/shops { brief_shop, brief_shop_with_mail, clutter, moving_pages, with_clutter }

with Peers = World {}

const clutter_tallies: List<Text> = ["backup.zpi: 0 pages", "cache/: 2 pages", "error_log: 1 page"]

test "pages that are left behind aren't moved" with scenarios {
  with_clutter(story: () => {
    result = run_checked("move")
    expect result.exit_code == 0 and result.stdout.contains("Copied 3 pages")
    expect Peers.new_host.pages.keys().sorted() == moving_pages
    expect_left_behind(result, "3 pages", clutter_tallies)
  })
}

test "trouble with a page that's left behind neither pauses nor reverts the move" with scenarios {
  Peers.new_host.pages["error_log"] = "new"
  response: scenarios.PeerResponse = each(:status(403), :stall)
  with_clutter(story: () => {
    set_peer_behavior("old", Behavior { response, path: "/pages/cache/a" }, optional: true)
    if each(false, true) { Peers.old_host.pages["cache/"] = "unusable" }
    process = move_until_switched()
    take_down("cache/")
    Peers.new_host.pages["error_log"] += " and newer"
    for name in ["late.html", "cache/x//y"] { Peers.old_host.pages[name] = "late" }

    result = finish(process)
    expect result.exit_code == 0 and not result.stdout.contains("progress/replaced/")
    expect Peers.new_host.pages["late.html"] == "late"
    expect Peers.new_host.pages["error_log"] == "new and newer"
    tallies: List<Text> = ["backup.zpi: 0 pages", "cache/: 3 pages", "error_log: 1 page"]
    expect_left_behind(result, "4 pages", tallies)
  })
}

test "a move that a page has paused carries on once that's left behind" with scenarios {
  with_clutter([], story: () => {
    set_peer_behavior("old", Behavior { response: :status(403), path: "/pages/cache/a" })
    expect run_checked("move").exit_code == 3
    leave_behind(clutter)
    expect run_checked("move").exit_code == 0
  })
}

test "pages that are only left behind after the switch are no longer checked" with scenarios {
  with_clutter([], story: () => {
    stop(move_until_switched())
    leave_behind(clutter)
    Peers.new_host.pages["error_log"] += " and new"
    _ = Peers.new_host.pages.swap_remove("cache/a")

    result = run_checked("move")
    expect result.exit_code == 0 and taken_down_in(result.stdout).is_empty()
    expect not Peers.new_host.pages.has("cache/a")
    expect_left_behind(result, "3 pages", clutter_tallies)
  })
}

test "a page that's taken out of the list after the switch is brought across" with scenarios {
  with_clutter(story: () => {
    stop(move_until_switched())
    leave_behind(clutter[1..])
    result = run_checked("move")
    expect result.exit_code == 0 and Peers.new_host.pages["error_log"] == "old error_log"
    expect_left_behind(result, "4 pages", clutter_tallies[..2])
  })
}

test "a page that's wanted again only replaces the move's own copy" with scenarios {
  (addition, exit_code, contents) = each(("", 0, "late"), (" and new", 4, "old error_log and new"))
  with_clutter([], story: () => {
    move_for(1m)
    leave_behind(clutter)
    edit_record("blog A 60 OLD")
    result = run_checked("move")
    expect result.exit_code == 4 and result.stdout.contains("Copied 3 pages")

    Peers.old_host.pages["error_log"] = "late"
    Peers.new_host.pages["error_log"] += addition
    edit_record("blog A 60 203.0.113.9")
    leave_behind([])
    expect run_checked("move").exit_code == exit_code
    expect Peers.new_host.pages["error_log"] == contents
  })
}

test "a move with no page to copy pauses before visitors are sent" with scenarios {
  with_clutter(story: () => {
    Peers.old_host.pages.retain((name, _) => name == "error_log")
    result = run_checked("move")
    expect result.exit_code == 3 and not Peers.was_switched
    expect result.stderr.contains("at the old host, the list of pages: it lists no pages but those")
  })
}

test "a list that comes to cover every page can't free the old host" with scenarios {
  with_clutter(story: () => {
    (time, is_switched) = each((1m, false), (17m, true))
    move_for(time)
    leave_behind(clutter + moving_pages)
    expect run_checked("move").exit_code == 3 and Peers.was_switched == is_switched
  })
}

test "a page that was copied, left behind and then taken down is still told of" with scenarios {
  with_clutter([], story: () => {
    move_for(each(1m, 17m))
    leave_behind(clutter)
    take_down("cache/a")
    result = run_checked("move")
    expect result.exit_code == 0 and taken_down_in(result.stdout) == ["cache/a"]
    tallies: List<Text> = ["backup.zpi: 0 pages", "cache/: 1 page", "error_log: 1 page"]
    expect_left_behind(result, "3 pages", tallies)
  })
}

test "a page counts for each entry that covers it" with scenarios {
  with_clutter(["cache/", "cache/b/"], story: () => {
    expect_left_behind(run_checked("move"), "4 pages", ["cache/: 2 pages", "cache/b/: 1 page"])
  })
}

test "a changed list only changes a report that doesn't say to cancel" with scenarios {
  stays_needed = each(false, true)
  with_clutter(records: if stays_needed { brief_shop_with_mail } else { brief_shop }, story: () => {
    first = run_checked("move")
    leave_behind(["cache/"])
    expect_left_behind(first, "3 pages", clutter_tallies)

    if stays_needed {
      expect_left_behind(run_checked("move"), "4 pages", ["cache/: 2 pages"])
    } else {
      // A report that's repeated is checked against the list that it was made with.
      Peers.plan.leave_behind = clutter
      expect_left_behind(run_checked("move"), "3 pages", clutter_tallies)
    }
  })
}

test "an empty list leaves nothing behind, and adds nothing to the report" with scenarios {
  with_clutter([], story: () => {
    report = run_checked("move").stdout
    expect report.contains("with 6 pages.") and report.contains("post.example\nThe old host can be")
  })
}

test "whatever fails, the same pages are left behind" with scenarios {
  set_time_limit(240s)
  with_clutter(story: () => {
    stop(move_until_switched())
    leave_behind(clutter[1..])
    _ = simulate(() => run_checked("move"))
    expect_left_behind(run_checked("move"), "4 pages", clutter_tallies[..2])
    expect Peers.new_host.pages == Peers.pages_to_move()
  })
}

table Clutter | entry: Str  | pages: Int {
  log         | "error_log" | 1
  cache       | "cache/"    | 2
  inner_cache | "cache/b/"  | 1
  cached_page | "cache/a"   | 1
  no_slash    | "cache"     | 0
  blog        | "blog/"     | 1
}

type Clutters = List<Clutter> where it.size <= 4

type EarlierRuns = List<(Clutters, Bool)> where it.size <= 2

test "however the list changes, only the pages that it covers are left out" (
  earlier: EarlierRuns,
  latest: Clutters,
) with scenarios {
  set_time_limit(240s)
  with_clutter(records: brief_shop_with_mail, story: () => {
    for (chosen, reaches_switch) in earlier {
      leave_behind(chosen.map(each => Text(each.entry)))
      move_for(if reaches_switch { 19m } else { 1m })
    }

    before = copy Peers.new_host.pages
    leave_behind(latest.map(each => Text(each.entry)))
    result = run_checked("move")
    expect result.exit_code == 4
    for name, page in Peers.old_host.pages {
      expect Peers.new_host.pages.get(name)
        == if Peers.plan.leaves_behind(name) { copy before.get(name) } else { copy page }
    }

    expect result.stdout.contains(", with {Peers.pages_to_move().size} pages.")
    for each in latest {
      expect result.stdout.count("\n  {each.entry}: {each.pages} page") == 1
    }
  })
}
