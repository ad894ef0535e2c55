// Bringing the new host's orders back after a revert.
import server/scenarios {
  Behavior, CommandResult, FakeResponse, HostProcess, Peers, run_command, set_peer,
  set_peer_behavior, start_command, wait,
}
import /src/plans { TestPlan, mistyped_new_host }
import /src/world { Race, World }
import ./helpers/changes { edit_record, list_orders, take_down, write_plan }
import ./helpers/customers {
  move_with_orders, new_book, old_book, old_host_has, slow_store, stop_at_slow_store,
}
import ./helpers/outcomes { all_at, both_left, has_records, taken_down_in }
import ./helpers/runs {
  finish, move_for, move_until_switched, run_checked, stop, stop_with_switch_in_doubt,
}
import ./helpers/shops { book_and_folder, brief_shop, two_addresses, with_orders }

with Peers = World {}

test "a revert after a finished move brings back what the new host has taken" with scenarios {
  last_order = each("3,lime\n", "")
  with_orders(story: () => {
    expect finish(move_with_orders("2,fig\n", "2,pear\n")).exit_code == 0
    Peers.new_host.take_order("orders.csv", last_order)
    result = run_checked("revert")
    expect result.exit_code == 0 and result.stderr.is_empty()
    expect result.stdout.ends_with("as it was.\n{all_at("old")}Keep the old host.\n")
    expect old_book() == "1,plum\n2,pear\n2,fig\n{last_order}"
  })
}

test "a book that has lost a line at the new host is left to merge by hand" with scenarios {
  with_orders(story: () => {
    process = move_until_switched()
    Peers.new_host.pages["orders.csv"] = "2,fig\n"
    result = finish(process)
    expect result.exit_code == 1 and Peers.old_host.stored.is_empty()
    expect result.stdout.ends_with("""
      Orders:
        orders.csv: some may be left at the new host
        orders/: all at the old host
      Merge these by hand, and remove the new host's:
        orders.csv
      Keep both hosts, and run `moving-day revert` again.

      """)
  })
}

test "a revert from before the switch doesn't look for orders" with scenarios {
  with_orders(story: () => {
    move_for(1m)
    set_peer("new", :down, optional: true)
    result = run_checked("revert")
    expect result.exit_code == 0 and result.stdout.ends_with("as it was.\nKeep the old host.\n")
  })
}

// Both hosts take orders, and the new one breaks. This returns just before it's forgotten.
fn move_until_nearly_reverted() -> HostProcess {
  process = move_with_orders("2,fig\n", "2,pear\n")
  for (name, contents) in [("orders/2", "fig"), ("cart.tmp", "lime"), ("index.html", "Oops")] {
    Peers.new_host.pages[name] = contents
  }

  take_down("orders/1")
  while Peers.is_switched() { wait(5s) }
  wait(90s)
  expect Peers.leads_to_new_host()
  Peers.new_host.take_order("orders.csv", "3,lime\n")
  process
}

// The new host fails its watch while its records still have their short time.
fn with_failing_move(story: fn(HostProcess)) {
  with_orders(story: () => {
    write_plan(TestPlan { ..Peers.plan, watch_seconds: 3000 })
    story(move_until_nearly_reverted())
  })
}

test "a failed move brings back every order, and nothing else" with scenarios {
  (order_before, order_after, ending) = each(
    ("", "", "2,fig\n3,lime\n"),
    ("4,kiwi\n", "", "4,kiwi\n2,fig\n3,lime\n"),
    ("", "4,kiwi\n", "2,fig\n3,lime\n4,kiwi\n"),
  )
  reply: FakeResponse? = each(none, FakeResponse { status: 0 })
  Peers.old_host.race = Race { page: "orders.csv", order_before, order_after, reply }
  with_failing_move(process => {
    result = finish(process)
    expect result.exit_code == 1 and result.stdout.ends_with("{all_at("old")}Keep the old host.\n")
    expect old_host_has("1,plum\n2,pear\n{ending}")
  })
}

test "a revert that's killed as it stores an order is finished by either command" with scenarios {
  Peers.old_host.race = slow_store(each("orders.csv", "orders/2"))
  (command, exit_code) = each(("move", 1), ("revert", 0))
  with_failing_move(process => {
    stop_at_slow_store(process)
    result = run_checked(command)
    expect result.exit_code == exit_code and result.stdout.contains(all_at("old"))
    expect old_host_has("1,plum\n2,pear\n2,fig\n3,lime\n")
  })
}

test "a host that's down or refuses isn't waited for, and doesn't keep the records from going back"
    with scenarios {
  (peer, path) = (each("new", "old"), each("/", "/pages/"))
  response: scenarios.PeerResponse = each(:status(403), :status(412), :status(500), :drop, :stall)
  with_failing_move(process => {
    for number in 3..200 { Peers.new_host.pages["orders/{number}"] = "fig" }
    set_peer_behavior(peer, Behavior { response, path })
    while not has_records(brief_shop) { wait(5s) }
    if path == "/" { expect process.wait_for_exit(1m) is not none }

    result = finish(process)
    expect result.exit_code == 1 and result.stdout.ends_with(both_left)
    expect result.stderr.starts_with("moving-day: can't bring orders back: at the {peer} host, ")
  })
}

test "a host that stops answering partway isn't tried for every page" with scenarios {
  Peers.old_host.race = slow_store("orders.csv")
  with_failing_move(process => {
    for number in 3..200 { Peers.new_host.pages["orders/{number}"] = "fig" }
    Peers.old_host.delay_ms = 2000
    while Peers.old_host.race is not none { wait(1s) }
    set_peer_behavior("old", Behavior { response: :stall })
    expect process.wait_for_exit(1m) == 1 and process.stdout().ends_with(both_left)
  })
}

test "a page that can't be brought back doesn't stop the others" with scenarios {
  with_failing_move(process => {
    if each(true, false) {
      set_peer_behavior("new", Behavior { response: :stall, path: "/pages/orders/0" })
      Peers.new_host.pages["orders/0"] = "kiwi"
    } else {
      Peers.new_host.pages["orders/../index.html"] = "kiwi"
    }

    result = finish(process)
    expect result.stdout.ends_with("""
        orders.csv: all at the old host
        orders/: some may be left at the new host
      Keep both hosts, and run `moving-day revert` again.

      """)
    expect old_host_has("1,plum\n2,pear\n2,fig\n3,lime\n") and result.stderr.lines().size == 1
  })
}

test "a book that changes under every merge can't keep a revert going for ever" with scenarios {
  Peers.old_host.race = Race { page: "orders.csv", times: 1000, order_before: "kiwi\n" }
  with_failing_move(process => {
    result = finish(process)
    expect result.stdout.contains("  orders.csv: some may be left at the new host\n")
    expect result.stderr.contains("orders.csv: it keeps changing")
  })
}

test "no new attempt begins until the orders that were left have come back" with scenarios {
  with_failing_move(process => {
    set_peer("new", :down)
    result = finish(process)
    expect result.exit_code == 1 and result.stdout.ends_with(both_left) and has_records(brief_shop)

    version = Peers.version
    again = run_checked("move")
    expect again.exit_code == 1 and result.stdout.ends_with(again.stdout)
    expect Peers.version == version

    set_peer("new", :ok)
    expect run_checked("move").exit_code == 0
    expect new_book() == "1,plum\n2,pear\n2,fig\n3,lime\n" and old_host_has(new_book())
  })
}

// Each host makes a different orders/2, the new one makes orders/3, and the owner reverts.
fn revert_with_clash() -> CommandResult {
  stop(move_until_switched())
  Peers.old_host.pages["orders/2"] = "pear"
  Peers.new_host.pages["orders/2"] = "fig"
  Peers.new_host.pages["orders/3"] = "lime"
  run_checked("revert")
}

test "an order that was brought back and shipped doesn't come back again" with scenarios {
  with_orders(story: () => {
    result = revert_with_clash()
    expect result.exit_code == 4
      and result.stdout.contains("the new host's:\n  orders/2\nKeep both")
    expect Peers.old_host.pages["orders/2"] == "pear" and Peers.old_host.pages["orders/3"] == "lime"

    _ = Peers.new_host.pages.swap_remove("orders/2")
    take_down("orders/3")
    expect run_checked("revert").exit_code == 0 and not Peers.old_host.pages.has("orders/3")
    expect run_command("status").stdout.ends_with("{all_at("old")}Keep the old host.\n")

    // Nor does it after another attempt, whose report names it.
    expect taken_down_in(run_checked("move").stdout) == ["orders/3"]
    expect run_checked("revert").exit_code == 0 and not Peers.old_host.pages.has("orders/3")
  })
}

test "only the entries that are left or newly listed are looked for again" with scenarios {
  with_orders(story: () => {
    expect revert_with_clash().exit_code == 4
    set_peer("new", :down)
    list_orders(["orders.csv", "orders/", "late.csv"])
    expect run_checked("revert").stdout.ends_with("""
      Orders:
        late.csv: some may be left at the new host
        orders.csv: all at the old host
        orders/: some may be left at the new host
      Keep both hosts, and run `moving-day revert` again.

      """)

    list_orders(["orders.csv"])
    result = run_checked("revert")
    expect result.exit_code == 0 and result.stderr.is_empty()
  })
}

test "a book that was left isn't forgotten when only its folder stays listed" with scenarios {
  with_orders(listed: ["orders/", "orders/1"], story: () => {
    stop(move_until_switched())
    Peers.new_host.pages["orders/1"] = "fig"
    expect run_checked("revert").stdout.contains("  orders/: all at the old host\n")

    list_orders(["orders/"])
    expect run_checked("revert").stdout.contains("the new host's:\n  orders/1\n")
    expect Peers.old_host.stored.is_empty()
  })
}

test "a book's lines that were brought back and shipped don't come back again" with scenarios {
  with_orders(story: () => {
    stop(move_with_orders("2,fig\n", ""))
    expect run_checked("revert").exit_code == 0 and old_book() == "1,plum\n2,fig\n"
    left = each("1,plum\n", "")
    Peers.old_host.pages["orders.csv"] = left
    for is_listed in [false, true] {
      list_orders(if is_listed { book_and_folder } else { none })
      expect run_checked("revert").exit_code == 0 and old_book() == left
    }
  })
}

test "a new order comes back even if it makes a book match an earlier attempt's" with scenarios {
  with_orders(story: () => {
    for _ in 0..2 {
      stop(move_with_orders("2,fig\n", ""))
      expect run_checked("revert").exit_code == 0 and old_book() == "1,plum\n2,fig\n"
      Peers.old_host.pages["orders.csv"] = "1,plum\n"
    }
  })
}

test "an attempt that began without orders in its plan doesn't hide an earlier one's"
    with scenarios {
  (command, host) = each(("move", "new"), ("revert", "old"))
  with_orders(listed: none, story: () => {
    stop(move_with_orders("2,fig\n", ""))
    expect run_checked("revert").exit_code == 0
    set_peer("new", :down)
    if each(true, false) { move_for(1m) } else { expect run_checked("move").exit_code == 1 }

    set_peer("new", :ok)
    list_orders(book_and_folder)
    result = run_checked(command)
    expect result.exit_code == 0 and result.stdout.contains(all_at(host))
    expect new_book() == "1,plum\n2,fig\n" and (host == "new" or old_book() == new_book())
  })
}

test "orders that came back aren't looked for after a later attempt that had no visitors"
    with scenarios {
  with_orders(story: () => {
    stop(move_with_orders("2,fig\n", ""))
    expect run_checked("revert").exit_code == 0
    set_peer("new", :down)
    for _ in 0..2 {
      expect run_checked("move").stdout.ends_with("as it was.\nKeep the old host.\n")
    }
  })
}

test "orders are kept when a switch that was never confirmed has been edited since" with scenarios {
  undone: List<Text> = each(["www"], ["www", "@"])
  (command, host) = each(("move", "new"), ("revert", "old"))
  with_orders(two_addresses, story: () => {
    stop_with_switch_in_doubt()
    Peers.release_change()
    Peers.new_host.take_order("orders.csv", "2,fig\n")
    for name in undone { edit_record("{name} A 100 OLD") }

    result = run_checked(command)
    expect result.exit_code == 0 and result.stdout.contains(all_at(host))
    expect new_book() == "1,plum\n2,fig\n" and (host == "new" or old_book() == new_book())
  })
}

test "orders aren't fetched while an edit keeps visitors at the new host" with scenarios {
  with_orders(two_addresses, story: () => {
    stop(move_with_orders("2,fig\n", ""))
    edit_record("www A 5000 NEW, 203.0.113.9")
    for (command, exit_code) in [("revert", 4), ("move", 1)] {
      result = run_checked(command)
      expect result.exit_code == exit_code and result.stdout.ends_with(both_left)
      expect result.stderr.contains("still sends the site's visitors to the new host")
    }

    edit_record(two_addresses[1])
    process = start_command("revert")
    wait(4990s)
    Peers.new_host.take_order("orders.csv", "3,lime\n")
    expect finish(process).exit_code == 0 and old_book() == "1,plum\n2,fig\n3,lime\n"
  })
}

test "a name of the new host's own doesn't keep orders from coming back" with scenarios {
  with_orders(brief_shop + ["preview A 60 NEW"], story: () => {
    move_for(19m)
    Peers.new_host.take_order("orders.csv", "2,fig\n")
    expect run_checked("revert").exit_code == 0 and old_book() == "1,plum\n2,fig\n"
  })
}

test "another host in the plan isn't taken for the one that visitors reached" with scenarios {
  (served, exit_code) = each((`["198.51.100.8"]`, 4), (`["198.51.100.7", "198.51.100.8"]`, 0))
  with_orders(story: () => {
    stop(move_until_switched())
    write_plan(TestPlan { ..Peers.plan, new_host: mistyped_new_host })
    set_peer_behavior("new", Behavior { path: "/addresses", body: served })
    expect run_checked("revert").exit_code == exit_code
  })
}

test "whatever fails while orders come back, each ends up there once" with scenarios {
  set_time_limit(240s)
  with_orders(listed: none, story: () => {
    stop(move_with_orders("2,fig\n", "2,pear\n"))
    Peers.new_host.pages["orders/2"] = "fig"
    take_down("orders/1")
    expect run_checked("revert").exit_code == 0

    list_orders(book_and_folder)
    first = simulate(() => run_checked("revert"))
    expect not first.stdout.contains(all_at("old")) or old_host_has("1,plum\n2,pear\n2,fig\n")
    expect run_checked("revert").stdout.contains(all_at("old"))
    wait(5m)
    expect old_host_has("1,plum\n2,pear\n2,fig\n")
  })
}
