// Checking the new host, and going back if it fails.
import server/scenarios { Behavior, Peers, set_peer, set_peer_behavior, start_command, wait }
import /src/plans { TestPlan, mistyped_new_host }
import /src/world { World }
import ./helpers/changes { list_orders }
import ./helpers/outcomes { has_records }
import ./helpers/runs { finish, move_until_switched, run_checked, stop }
import ./helpers/shops { book_and_folder, quick_shop, untidy_shop, with_orders, with_shop }

with Peers = World {}

test "a new site that fails after the switch is left within minutes" with scenarios {
  Peers.far_lag = each(none, 10m)
  with_shop(untidy_shop, story: () => {
    process = move_until_switched()
    if each(true, false) { set_peer("new", :down) } else { Peers.new_host.garbles = true }
    wait(4m)
    expect not Peers.is_switched()

    result = finish(process)
    expect result.exit_code == 1 and has_records(untidy_shop)
    expect result.stdout.contains("Every record is exactly as it was.")
    expect result.stdout.contains("look there for orders")
  })
}

test "however one page fails to arrive, the new site is left within minutes" with scenarios {
  page = "Welcome. ".repeat(300)
  Peers.old_host.pages["index.html"] = page
  with_shop(quick_shop, story: () => {
    process = move_until_switched()
    failure = each(
      Behavior { response: :status(404) },
      Behavior { response: :status(500) },
      Behavior { response: :drop },
      Behavior { response: :stall },
      Behavior { body: "Coming soon" },
      Behavior { body: page, delay: 90s },
      Behavior { body: page, send_duration: 90s },
      Behavior { body: page, send_duration: 1h },
    )
    set_peer_behavior("new", Behavior { ..failure, path: "/pages/index.html" })
    wait(10m)
    expect not Peers.is_switched() and finish(process).exit_code == 1
  })
}

test "one bad round is forgiven, but a site that keeps flickering isn't" with scenarios {
  (bad_rounds, exit_code) = each((1, 0), (3, 1))
  with_shop(quick_shop, story: () => {
    process = move_until_switched()
    wait(30s)
    for _ in 0..bad_rounds {
      Peers.new_host.garbles = true
      wait(1m)
      Peers.new_host.garbles = false
      wait(2m)
    }

    expect finish(process).exit_code == exit_code
  })
}

// Has the new host fail this many rounds in a row, if the next one is within a minute.
fn garble_rounds(count: Int) {
  Peers.new_host.garbles = true
  wait(1m * count)
  Peers.new_host.garbles = false
}

test "the count of failures starts again at the switch, however that's confirmed" with scenarios {
  (before, is_reply_lost, after) = (each(0..3), each(false, true), each(0..4))
  if is_reply_lost { Peers.version_to_hold = 3 }
  Peers.releases_on_read = true
  with_shop(quick_shop, story: () => {
    process = start_command("move")
    wait(30m + 30s)
    garble_rounds(before)
    wait(5m)
    expect Peers.is_switched()
    garble_rounds(after)
    result = finish(process)
    expect result.stdout.count("failed a check") == before + min(after, 2)
    expect result.exit_code == if after < 3 { 0 } else { 1 }
  })
}

test "a new host that never works gets no visitors, and a second attempt can work" with scenarios {
  Peers.new_host.garbles = true
  with_shop(quick_shop, story: () => {
    expect run_checked("move").exit_code == 1
    expect not Peers.was_switched and has_records(quick_shop)

    Peers.new_host.garbles = false
    expect run_checked("move").exit_code == 0
  })
}

test "a mistyped address for the new host is never published" with scenarios {
  with_shop(quick_shop, TestPlan { new_host: mistyped_new_host }, () => {
    result = run_checked("move")
    expect result.exit_code == 1
      and result.stdout.contains("198.51.100.8 is in the plan, but isn't")
    expect Peers.past.all(past => past.records.all(record => not record.values.has("198.51.100.8")))
    expect has_records(quick_shop)
  })
}

test "the watch passes a book that has only grown, and no other difference" with scenarios {
  (is_listed, name, contents, passes) = each(
    (true, "orders.csv", "1,plum\n2,fig\n", true),
    (true, "orders.csv", "1,plum\n2,", true),
    (true, "orders.csv", "2,fig\n", false),
    (true, "orders.csv", "1,plum", false),
    (true, "orders/1", "plum and fig", false),
    (true, "index.html", "Welcome back", false),
    (false, "orders.csv", "1,plum\n2,fig\n", false),
  )
  with_orders(listed: if is_listed { book_and_folder } else { none }, story: () => {
    process = move_until_switched()
    Peers.new_host.pages[name] = contents
    expect finish(process).exit_code == if passes { 0 } else { 1 }
  })
}

test "a book that's only listed after the copy may grow too" with scenarios {
  with_orders(listed: none, story: () => {
    stop(move_until_switched())
    Peers.new_host.pages["orders.csv"] += "2,fig\n"
    list_orders(book_and_folder)
    expect run_checked("move").exit_code == 0
  })
}
