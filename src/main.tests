// These tests run the real main on a simulated machine, against the fakes in src/world.tests.
import tasks
import server/scenarios {
  CommandResult, Peers, run_command, set_peer, start_command, wait, write_file,
}
import ./plans { TestPlan, brief_plan, mistyped_new_host, new_host_at, old_host_at }
import ./samples { Entry, Name, domain, generated_zone, record_of, shop }
import ./scenes/helpers/changes { edit_outside, edit_record, take_down, write_plan }
import ./scenes/helpers/customers { Kind, Side, old_host_has }
import ./scenes/helpers/outcomes { both_left, edits_in, has_records }
import ./scenes/helpers/runs { RunTime, expect_cancel_at, finish, move_for, run_checked, stop }
import ./scenes/helpers/shops {
  book_and_folder, brief_shop, brief_shop_with_mail, with_both_lists, with_clutter, with_orders,
  with_shop,
}
import ./world { World }

with Peers = World {}

test "a shop whose mail is elsewhere moves, and can then cancel the old host" with scenarios {
  with_shop(shop, story: () => {
    started = world.now()
    result = run_checked("move")
    expect result.exit_code == 0 and result.stdout.contains("The old host can be canceled.")
    expect 24h + 30m < world.now() - started < 24h + 45m
    expect Peers.records == (["@ A 86400 NEW"] + shop[1..]).map(line => record_of(line))

    // The answer stays the same once the old host is gone.
    set_peer("old", :down, optional: true)
    expect result.stdout.ends_with(run_command(each("move", "status")).stdout)
  })
}

test "whatever fails, a move can be finished, and keeps the rules" with scenarios {
  set_time_limit(240s)
  (records, exit_code) = each((brief_shop, 0), (brief_shop_with_mail, 4))
  with_shop(records, brief_plan, () => {
    first = simulate(() => run_checked("move"))
    second = run_checked("move")
    expect second.exit_code == exit_code and edits_in(first.stdout + second.stdout).is_empty()
    expect Peers.records.has(record_of("@ A 1000 NEW"))
  })
}

test "whatever fails, a revert can be finished, and nothing changes afterward" with scenarios {
  set_time_limit(240s)
  with_shop(brief_shop_with_mail, brief_plan, () => {
    expect run_checked("move").exit_code == 4
    _ = simulate(() => run_checked("revert"))
    expect run_checked("revert").exit_code == 0
    wait(5m)
    expect has_records(brief_shop_with_mail)
  })
}

// Times of up to 17 minutes fall on both sides of the shortened time, and of an absence's.
type ShortEntries = List<(Name, Entry, u8)> where it.size <= 8

type ChangeCount = Int where 1 <= it <= 5

test "any zone is moved and put back, with its mail watched at every change" (
  entries: ShortEntries,
  changes_before_revert: ChangeCount,
) with scenarios {
  set_time_limit(240s)
  original = generated_zone(entries.map(((name, entry, time)) => (name, entry, u16(time) * 4)))
  with_shop([], TestPlan { ..brief_plan, also_gets_mail: ["mail.shop.example"] }, () => {
    Peers.records = original.records.values()
    if run_command("plan").exit_code == 2 {
      expect run_checked("move").exit_code == 2 and Peers.version == 1
      return
    }

    // A move makes four changes, so with five it runs to its end.
    process = start_command("move")
    while process.exit_code() is none and Peers.version <= changes_before_revert { wait(20s) }
    if changes_before_revert == 5 {
      is_needed = Peers.records.any(record => {
        record.values.any(value => value is "192.0.2.1" | "2001:DB8:0::1")
      })

      expect finish(process).exit_code == if is_needed { 4 } else { 0 }
    } else if process.exit_code() is none {
      stop(process)
    }

    expect run_checked("revert").exit_code == 0
    expect Set.of(Peers.records) == Set.of(original.records.values())
  })
}

test "of two moves started together, one does the work and the other is refused" with scenarios {
  with_shop(brief_shop, brief_plan, () => {
    results = simulate(only: [], () => tasks.map_index(2, _ => run_checked("move")))
    expect results.map(result => result.exit_code).sorted() == [0, 2]
    expect Peers.version == 5
  })
}

test "each token goes only to its own service" with scenarios {
  with_shop(brief_shop, brief_plan, () => {
    expect run_checked("NAME_SERVICE_TOKEN=a OLD_HOST_TOKEN=b NEW_HOST_TOKEN=c move").exit_code == 0
    expect Peers.tokens_seen == Set.of<(Text, Text?)>([
      ("names", "Bearer a"),
      ("old", "Bearer b"),
      ("new", "Bearer c"),
      ("near", none),
      ("far", none),
    ])
  })
}

// An earlier release saved these. Each move had copied index.html and sale.html, and all but the
// first had mail at the old host, with an MTA-STS policy.
const old_moved: [u8] = embed "../test/old_journals/moved.json"
const old_switched: [u8] = embed "../test/old_journals/switched.json"
const old_moved_with_mail: [u8] = embed "../test/old_journals/moved_with_mail.json"
const old_reverted: [u8] = embed "../test/old_journals/reverted.json"

fn open_old_folder(journal: [u8], plan: TestPlan = TestPlan {}) {
  write_plan(TestPlan { ..plan, old_host: old_host_at([samples.old_address]) })
  write_file("progress/journal.json", journal)
}

fn expect_old_report(journal: [u8], command: Str, stdout: Text) {
  with_shop([], story: () => {
    open_old_folder(journal)
    expect run_command(command) == CommandResult { stdout }
  })
}

test "an earlier release's finished move keeps its report" with scenarios {
  report = """
    Moved shop.example, www.shop.example, with 2 pages.
    Records that changed:
      shop.example A: 192.0.2.1 -> 198.51.100.7
    Mail goes to:
      shop.example: mx.post.example
    The old host can be canceled. Every earlier record was forgotten by 2027-01-15 12:37:04 UTC.
    If your mail or your domain is on the same bill, cancel only the web hosting.

    """
  expect_old_report(old_moved, each("status", "move"), report)
}

test "an earlier release's unfinished move keeps its report" with scenarios {
  report = """
    The site's names now lead to the new host.
    Records that have changed so far:
      mail-stays.shop.example A: (none) -> 192.0.2.1
      shop.example A: 192.0.2.1 (remembered for 4 hours) -> 198.51.100.7 (remembered for 5 minutes)
      shop.example MX: 10 shop.example (remembered for 1 hour) -> 10 mail-stays.shop.example (remembered for 5 minutes)
    Keep the old host. Earlier records can be remembered until 2027-01-15 12:13:03 UTC.

    """
  expect_old_report(old_switched, "status", report)
}

test "an earlier release's move that left mail behind keeps its report" with scenarios {
  report = """
    Moved shop.example, www.shop.example, with 2 pages.
    Records that changed:
      mail-stays.shop.example A: (none) -> 192.0.2.1
      shop.example A: 192.0.2.1 -> 198.51.100.7
      shop.example MX: 10 shop.example -> 10 mail-stays.shop.example
    Mail goes to:
      shop.example: mail-stays.shop.example
    Don't cancel the old host yet:
      Your mail server, mail-stays.shop.example, is on it.
    When you've dealt with that, run `moving-day move` again.

    """
  expect_old_report(old_moved_with_mail, "status", report)
}

test "an earlier release's revert keeps its report" with scenarios {
  report = """
    The move was reverted, as you asked.
    Every record is exactly as it was.
    Visitors reached the new host from 2027-01-15 12:07:03 UTC, so look there for orders.
    Keep the old host.

    """
  expect_old_report(old_reverted, "revert", report)
}

// The last release saved these. Each move had copied the pages that `with_orders` starts with.
const old_moved_with_orders: [u8] = embed "../test/old_journals/moved_with_orders.json"
const old_reverted_early: [u8] = embed "../test/old_journals/reverted_early.json"
const old_reverted_with_orders: [u8] = embed "../test/old_journals/reverted_with_orders.json"

const reverted_as_asked =
  "The move was reverted, as you asked.\nEvery record is exactly as it was.\n"

test "an earlier release's folder that has no orders to fetch keeps its report" with scenarios {
  with_orders(story: () => {
    for peer in ["names", "old", "new"] { set_peer(peer, :down, optional: true) }
    open_old_folder(old_moved_with_orders, TestPlan { orders: book_and_folder })
    moved = run_command("move")
    expect moved.exit_code == 0 and moved.stdout.contains("mx.post.example\nThe old host can be")

    open_old_folder(old_reverted_early, TestPlan { orders: book_and_folder })
    expect run_command("revert")
      == CommandResult { stdout: "{reverted_as_asked}Keep the old host.\n" }
  })
}

test "an earlier release's revert looks for orders for as long as they're listed" with scenarios {
  with_orders(story: () => {
    for peer in ["names", "old", "new"] { set_peer(peer, :down, optional: true) }
    open_old_folder(old_reverted_with_orders, TestPlan {
      orders: ["orders/", "orders.csv", "orders.csv"],
    })

    for (command, exit_code) in [("revert", 4), ("status", 0), ("move", 1)] {
      result = run_command(command)
      expect result.exit_code == exit_code and result.stdout == reverted_as_asked + both_left
    }

    write_plan(TestPlan {})
    advice = "Visitors reached the new host from 2027-01-15 12:01:02 UTC, so look there for orders."
    for command in ["revert", "status"] {
      expect run_command(command)
        == CommandResult { stdout: "{reverted_as_asked}{advice}\nKeep the old host.\n" }
    }
  })
}

test "a book that an earlier release copied isn't taken to have started empty" with scenarios {
  with_orders(story: () => {
    open_old_folder(old_reverted_with_orders, TestPlan { orders: book_and_folder })
    Peers.new_host.pages = Peers.old_host.pages
    Peers.new_host.take_order("orders.csv", "2,fig\n")
    Peers.new_host.pages["orders/2"] = "fig"
    take_down("orders/1")
    expect run_checked("revert").stdout.contains("the new host's:\n  orders.csv\nKeep both")
    expect old_host_has("1,plum\n")
  })
}

test "an earlier release's folder keeps its report, whatever is left behind" with scenarios {
  (saved, command, entries): ([u8], Str, List<Text>) = each(
    (old_moved_with_orders, "move", ["error_log", "cache/"]),
    (old_moved_with_orders, "move", ["orders/"]),
    (old_reverted_early, "revert", ["error_log", "cache/"]),
    (old_reverted, "revert", []),
  )
  with_shop([], story: () => {
    for peer in ["names", "old", "new"] { set_peer(peer, :down, optional: true) }
    open_old_folder(saved)
    report = CommandResult { stdout: run_command("status").stdout }
    open_old_folder(saved, TestPlan { leave_behind: entries })
    expect run_command(command) == report and run_command("status") == report
  })
}

const forgotten_store = "store A 1000 OLD"

fn plan_for(names: [Str]) -> TestPlan {
  TestPlan { ..brief_plan, names: names.map(samples.full_name), orders: book_and_folder }
}

fn open_new_folder(plan: TestPlan) {
  for file in ["journal.json", "copies.jsonl", "books.jsonl", "sightings.jsonl"] {
    scenarios.remove_file("progress/{file}")
  }

  write_plan(plan)
}

fn refusal_as_live(name: Str) -> CommandResult {
  CommandResult {
    exit_code: 2,
    stderr: "moving-day: {name} already leads to the new host, whose pages may be live\n",
  }
}

test "a forgotten name isn't moved from a new folder, but can be moved by hand" with scenarios {
  with_orders(brief_shop + [forgotten_store], story: () => {
    expect run_checked("move").exit_code == 4
    first_journal = scenarios.read_file("progress/journal.json") else panic("the move has ended")
    if each(true, false) {
      Peers.new_host.take_order("orders.csv", "2,fig\n3,lime\n")
      Peers.new_host.pages["index.html"] = "Sale"
    }

    (version, live) = (Peers.version, copy Peers.new_host.pages)
    open_new_folder(plan_for(["store"]))
    for _ in 0..2 {
      expect run_checked("move") == refusal_as_live("shop.example")
    }

    expect Peers.version == version and Peers.new_host.pages == live

    write_plan(plan_for(["@", "www"]))
    write_file("progress/journal.json", first_journal)
    edit_record("store A 1000 NEW")
    expect start_command("move").wait_for_exit(1h) == 0
    expect not Peers.remembers_the_past() and Peers.new_host.pages == live
  })
}

test "the advice about a name that's added after the move keeps a new folder for another host"
    with scenarios {
  with_orders(brief_shop + [forgotten_store], story: () => {
    result = run_checked("move")
    write_plan(plan_for(["@", "www", "store"]))
    expect run_checked("move") == CommandResult {
      exit_code: 2,
      stderr: "moving-day: the plan's names or addresses have changed since the move began, so put them back, and point any other name at the new host yourself. Use a new folder only for another host\n",
    }

    expect result.stdout.ends_with(run_command("status").stdout)
  })
}

type NameChoice = only_forgotten | all_names

// What the owner may do in a folder that knows nothing of her finished move.
type FreshStep =
  | move(NameChoice, RunTime)
  | move_leaving_behind(Kind)
  | move_with_host_down(Side)
  | move_to_mistyped_address
  | revert

type FreshSteps = List<FreshStep> where it.size <= 4

fn take_fresh_step(step: FreshStep) {
  write_plan(match step {
    :move(:all_names, _) => plan_for(["@", "www", "store"])
    :move_leaving_behind(kind) => TestPlan {
      ..plan_for(["store"]),
      orders: none,
      leave_behind: [kind.entry],
    }
    :move_to_mistyped_address => TestPlan { ..plan_for(["store"]), new_host: mistyped_new_host }
    else => plan_for(["store"])
  })

  match step {
    :move(_, length) => move_for(length.time)
    :move_leaving_behind(_) | :move_to_mistyped_address => move_for(3h)
    :move_with_host_down(side) => {
      set_peer(side.name.trim_suffix("_host"), :down, optional: true)
      move_for(1m)
      set_peer(side.name.trim_suffix("_host"), :ok, optional: true)
    }
    :revert => _ = run_checked("revert")
  }
}

test "whatever is run in a new folder, a shop that has moved keeps its pages" (
  steps: FreshSteps,
  is_alias: Bool,
  changed: Kind?,
) with scenarios {
  set_time_limit(240s)
  forgotten: Text = if is_alias { "store CNAME 1000 @" } else { forgotten_store }
  with_orders(brief_shop + [forgotten], story: () => {
    expect run_checked("move").exit_code == 4
    match changed {
      some(:book) => Peers.new_host.take_order("orders.csv", "2,fig\n")
      some(:folder) => Peers.new_host.remove_order("plum")
      none => Peers.new_host.pages["index.html"] = "Sale"
    }

    live = copy Peers.new_host.pages
    open_new_folder(plan_for(["store"]))
    for step in steps + [:move(:only_forgotten, :to_the_end)] {
      take_fresh_step(step)
      expect Peers.new_host.pages == live
    }
  })
}

test "a name for testing the new host stops neither a first attempt nor a second" with scenarios {
  for name in ["default.html", "error_log"] { Peers.new_host.pages[name] = "new" }
  with_clutter(records: brief_shop + ["test A 60 NEW"], story: () => {
    for command in ["move", "revert", "move"] { expect run_checked(command).exit_code == 0 }
  })
}

test "a page at both hosts is refused, by the first name that has the new host's address"
    with scenarios {
  (records, name): (List<Text>, Str?) = each(
    (["test A 60 NEW"], "test.shop.example"),
    (["test A 60 NEW", "Mail a 60 203.0.113.9, NEW", "alias CNAME 60 test"], "mail.shop.example"),
    (["test AAAA 60 2001:DB8:0::7"], "test.shop.example"),
    (["test TXT 60 NEW"], none),
  )
  Peers.new_host.pages["index.html"] = "Coming soon"
  plan = TestPlan { ..brief_plan, new_host: new_host_at([samples.new_address, "2001:db8::7"]) }
  with_shop(brief_shop + records, plan, () => {
    expect run_checked("plan").exit_code == 0

    result = run_checked("move")
    expect (Peers.version == 1) == (name is not none)
    if name is some(first) { expect result == refusal_as_live(first) }
  })
}

test "a move doesn't begin while it can't tell whether the new host's pages are live"
    with scenarios {
  Peers.new_host.pages["index.html"] = "Sale"
  with_shop(brief_shop + ["test A 60 NEW"], brief_plan, () => {
    peer = each("old", "new")
    set_peer(peer, :down)
    expect run_checked("move").exit_code == 3 and Peers.version == 1

    set_peer(peer, :ok)
    expect run_checked("move") == refusal_as_live("test.shop.example")
  })
}

// An earlier release left data/ behind in both. The first had data/o.csv as its book.
const old_moved_leaving_orders: [u8] = embed "../test/old_journals/moved_leaving_orders.json"
const old_moved_leaving_data: [u8] = embed "../test/old_journals/moved_leaving_data.json"

test "a saved report that says to cancel is only repeated if it left no order" with scenarios {
  (saved, book, exit_code): ([u8], Text, Int) =
    each((old_moved_leaving_orders, "data/o.csv", 3), (old_moved_leaving_data, "orders.csv", 0))
  with_both_lists([book], [book], ["data/"], () => {
    for peer in ["names", "old", "new"] { set_peer(peer, :down, optional: true) }
    write_file("progress/journal.json", saved)
    report = run_command("status").stdout
    process = start_command("move")
    expect process.wait_for_exit(2h) == exit_code
    expect (process.stdout() == report) == (exit_code == 0)
    expect run_command("status").stdout.contains("can be canceled") == (exit_code == 0)
  })
}

test "a book that an earlier release left behind is merged by another look" with scenarios {
  with_both_lists(["data/o.csv", "data/log"], ["data/o.csv"], ["data/"], () => {
    write_file("progress/journal.json", each(old_moved_leaving_orders, old_moved_leaving_data))
    edit_record("@ A 1000 NEW")
    Peers.new_host.pages = Map.of_pairs([("index.html", "1\n"), ("data/o.csv", "2\n")])
    expect run_checked("move").exit_code == 0 and Peers.new_host.pages["data/o.csv"] == "2\n1\n"
  })
}

const old_moved_with_outside_mail: [u8] = embed "../test/old_journals/moved_with_outside_mail.json"

test "an outside name that an earlier release found at the old host is waited out" with scenarios {
  edit_outside("mx.post.example. A 3000 203.0.113.25")
  with_shop(["@ A 14400 NEW", "www CNAME 14400 @"], story: () => {
    Peers.records.push(zone.Record {
      name: domain,
      kind: "MX",
      ttl: 3600,
      values: ["10 mx.post.example"],
    })

    Peers.new_host.pages = Peers.old_host.pages
    write_file("progress/journal.json", old_moved_with_outside_mail)
    expect run_command("status").stdout.contains("  Your mail server, mx.post.example, is on it.")
    set_peer("names", :down)
    expect run_checked("move").exit_code == 3

    set_peer("names", :ok)
    wait(24h)
    expect_cancel_at(world.now() + 3060s)
  })
}
