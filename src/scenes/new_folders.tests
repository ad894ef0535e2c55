// Starting a new folder for a shop that may already be live at the new host.
import server/scenarios { CommandResult, Peers, run_command, set_peer, start_command, write_file }
import /src/plans { TestPlan, brief_plan, mistyped_new_host, new_host_at }
import /src/samples
import /src/world { World }
import ./helpers/changes { edit_record, write_plan }
import ./helpers/customers { Kind, Side }
import ./helpers/runs { RunTime, move_for, run_checked }
import ./helpers/shops { book_and_folder, brief_shop, with_clutter, with_orders, with_shop }

with Peers = World {}

const forgotten_store = "store A 1000 OLD"

fn plan_for(names: [Str]) -> TestPlan {
  TestPlan { ..brief_plan, names: names.map(samples.full_name), orders: book_and_folder }
}

fn open_new_folder(plan: TestPlan) {
  for file in ["journal.json", "copies.jsonl", "books.jsonl", "sightings.jsonl"] {
    scenarios.remove_file("progress/{file}")
  }

  write_plan(plan)
}

fn refusal_as_live(name: Str) -> CommandResult {
  CommandResult {
    exit_code: 2,
    stderr: "moving-day: {name} already leads to the new host, whose pages may be live\n",
  }
}

test "a forgotten name isn't moved from a new folder, but can be moved by hand" with scenarios {
  with_orders(brief_shop + [forgotten_store], story: () => {
    expect run_checked("move").exit_code == 4
    first_journal = scenarios.read_file("progress/journal.json") else panic("the move has ended")
    if each(true, false) {
      Peers.new_host.take_order("orders.csv", "2,fig\n3,lime\n")
      Peers.new_host.pages["index.html"] = "Sale"
    }

    (version, live) = (Peers.version, copy Peers.new_host.pages)
    open_new_folder(plan_for(["store"]))
    for _ in 0..2 {
      expect run_checked("move") == refusal_as_live("shop.example")
    }

    expect Peers.version == version and Peers.new_host.pages == live

    write_plan(plan_for(["@", "www"]))
    write_file("progress/journal.json", first_journal)
    edit_record("store A 1000 NEW")
    expect start_command("move").wait_for_exit(1h) == 0
    expect not Peers.remembers_the_past() and Peers.new_host.pages == live
  })
}

test "the advice about a name that's added after the move keeps a new folder for another host"
    with scenarios {
  with_orders(brief_shop + [forgotten_store], story: () => {
    result = run_checked("move")
    write_plan(plan_for(["@", "www", "store"]))
    expect run_checked("move") == CommandResult {
      exit_code: 2,
      stderr: "moving-day: the plan's names or addresses have changed since the move began, so put them back, and point any other name at the new host yourself. Use a new folder only for another host\n",
    }

    expect result.stdout.ends_with(run_command("status").stdout)
  })
}

test "a name for testing the new host stops neither a first attempt nor a second" with scenarios {
  for name in ["default.html", "error_log"] { Peers.new_host.pages[name] = "new" }
  with_clutter(records: brief_shop + ["test A 60 NEW"], story: () => {
    for command in ["move", "revert", "move"] { expect run_checked(command).exit_code == 0 }
  })
}

test "a page at both hosts is refused, by the first name that has the new host's address"
    with scenarios {
  (records, name): (List<Text>, Str?) = each(
    (["test A 60 NEW"], "test.shop.example"),
    (["test A 60 NEW", "Mail a 60 203.0.113.9, NEW", "alias CNAME 60 test"], "mail.shop.example"),
    (["test AAAA 60 2001:DB8:0::7"], "test.shop.example"),
    (["test TXT 60 NEW"], none),
  )
  Peers.new_host.pages["index.html"] = "Coming soon"
  plan = TestPlan { ..brief_plan, new_host: new_host_at([samples.new_address, "2001:db8::7"]) }
  with_shop(brief_shop + records, plan, () => {
    expect run_checked("plan").exit_code == 0

    result = run_checked("move")
    expect (Peers.version == 1) == (name is not none)
    if name is some(first) { expect result == refusal_as_live(first) }
  })
}

test "a move doesn't begin while it can't tell whether the new host's pages are live"
    with scenarios {
  Peers.new_host.pages["index.html"] = "Sale"
  with_shop(brief_shop + ["test A 60 NEW"], brief_plan, () => {
    peer = each("old", "new")
    set_peer(peer, :down)
    expect run_checked("move").exit_code == 3 and Peers.version == 1

    set_peer(peer, :ok)
    expect run_checked("move") == refusal_as_live("test.shop.example")
  })
}

type NameChoice = only_forgotten | all_names

// What the owner may do in a folder that knows nothing of her finished move.
type FreshStep =
  | move(NameChoice, RunTime)
  | move_leaving_behind(Kind)
  | move_with_host_down(Side)
  | move_to_mistyped_address
  | revert

type FreshSteps = List<FreshStep> where it.size <= 4

fn take_fresh_step(step: FreshStep) {
  write_plan(match step {
    :move(:all_names, _) => plan_for(["@", "www", "store"])
    :move_leaving_behind(kind) => TestPlan {
      ..plan_for(["store"]),
      orders: none,
      leave_behind: [kind.entry],
    }
    :move_to_mistyped_address => TestPlan { ..plan_for(["store"]), new_host: mistyped_new_host }
    else => plan_for(["store"])
  })

  match step {
    :move(_, length) => move_for(length.time)
    :move_leaving_behind(_) | :move_to_mistyped_address => move_for(3h)
    :move_with_host_down(side) => {
      set_peer(side.name.trim_suffix("_host"), :down, optional: true)
      move_for(1m)
      set_peer(side.name.trim_suffix("_host"), :ok, optional: true)
    }
    :revert => _ = run_checked("revert")
  }
}

test "whatever is run in a new folder, a shop that has moved keeps its pages" (
  steps: FreshSteps,
  is_alias: Bool,
  changed: Kind?,
) with scenarios {
  set_time_limit(240s)
  forgotten: Text = if is_alias { "store CNAME 1000 @" } else { forgotten_store }
  with_orders(brief_shop + [forgotten], story: () => {
    expect run_checked("move").exit_code == 4
    match changed {
      some(:book) => Peers.new_host.take_order("orders.csv", "2,fig\n")
      some(:folder) => Peers.new_host.remove_order("plum")
      none => Peers.new_host.pages["index.html"] = "Sale"
    }

    live = copy Peers.new_host.pages
    open_new_folder(plan_for(["store"]))
    for step in steps + [:move(:only_forgotten, :to_the_end)] {
      take_fresh_step(step)
      expect Peers.new_host.pages == live
    }
  })
}
