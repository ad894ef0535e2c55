// Pages that both `orders` and `leave_behind` cover.
import server/scenarios { Peers, run_command }
import /src/world { World }
import ./helpers/changes { leave_behind, list_orders, take_down }
import ./helpers/customers { move_with_orders, old_host_has }
import ./helpers/outcomes { all_at, expect_left_behind }
import ./helpers/runs { finish, move_for, move_until_switched, run_checked, stop }
import ./helpers/shops { with_both_lists, with_orders }

with Peers = World {}

test "a book moves even if its folder is left behind" with scenarios {
  (entry, moved, tally) = each(("data/o.csv", "2 pages", "1 page"), ("data/", "3 pages", "0 pages"))
  with_both_lists(["data/o.csv", "data/log"], [entry], ["data/"], () => {
    process = move_until_switched()
    expect Peers.new_host.pages.has("data/o.csv")

    result = finish(process)
    expect result.exit_code == 0 and result.stdout.contains("  {entry}: all at the new host\n")
    expect_left_behind(result, moved, ["data/: {tally}"])
    expect Peers.new_host.pages.has("data/log") == (entry == "data/")
  })
}

test "only the pages that orders wins are said to be at the new host" with scenarios {
  gathered = "all at the new host"
  (entry, folder) = each(
    ("orders.csv", gathered),
    ("orders/", gathered),
    ("orders/1", "at neither host"),
    ("orders/error_log", gathered),
  )
  with_orders(story: () => {
    leave_behind([entry])
    result = run_checked("move")
    expect result.exit_code == 0 and Peers.new_host.pages == Peers.pages_to_move()
    expect result.stdout.contains("Orders:\n  orders.csv: {gathered}\n  orders/: {folder}\n")
  })
}

test "a revert brings back the new host's orders, even if leave_behind lists them too"
    with scenarios {
  with_orders(story: () => {
    if each(false, true) { move_for(1m) }
    leave_behind(["orders.csv", "orders/"])
    stop(move_with_orders("2,fig\n", "2,pear\n"))
    Peers.new_host.pages["orders/2"] = "fig"
    take_down("orders/1")
    expect run_checked("revert").stdout.contains(all_at("old"))
    expect old_host_has("1,plum\n2,pear\n2,fig\n")
  })
}

test "a page that's left behind in a folder of orders isn't an order, even in a revert"
    with scenarios {
  entries: List<Text> = ["orders/cache/", "orders/error_log"]
  with_both_lists(["orders/1", "orders/error_log"], ["orders/"], entries, () => {
    moved = run_checked("move")
    expect moved.exit_code == 0 and moved.stdout.contains("  orders/: all at the new host\n")

    var expected = copy Peers.old_host.pages
    expected["orders/2"] = "2"
    for name in ["orders/2", "orders/cache/a", "orders/error_log"] {
      Peers.new_host.pages[name] = "2"
    }

    reverted = run_checked("revert")
    expect reverted.exit_code == 0 and reverted.stdout.contains("  orders/: all at the old host\n")
    expect Peers.old_host.pages == expected
  })
}

table Nested | entry: Str {
  outer      | "orders/"
  outer_page | "orders/1"
  inner      | "orders/a/"
  inner_page | "orders/a/1"
  innermost  | "orders/a/b/"
}

// Whether each of those entries is in each list.
data BothLists { orders: [Bool; 5], leave_behind: [Bool; 5] }

fn chosen_entries(chosen: [Bool; 5]) -> List<Text> {
  Nested.all.filter(each => chosen[Int(each)]).map(each => Text(each.entry))
}

const nested_pages: List<Text> = [
  "orders/1", "orders/2", "orders/a/1", "orders/a/2", "orders/a/b/1",
]

// Puts the lists in the plan, and returns the pages that they make orders.
fn BothLists.apply(self) -> List<Text> {
  listed = chosen_entries(@orders)
  list_orders(listed)
  leave_behind(chosen_entries(@leave_behind))
  nested_pages.filter(page => {
    listed.any(entry => page.starts_with(entry)) and not Peers.plan.leaves_behind(page)
  })
}

test "however the lists overlap or change, no order is only at a host that can be canceled" (
  first: BothLists,
  second: BothLists,
) with scenarios {
  set_time_limit(240s)
  with_both_lists(nested_pages, [], [], () => {
    _ = first.apply()
    result = run_checked("move")
    expect result.exit_code == 0 and Peers.new_host.pages == Peers.pages_to_move()
    expect result.stdout.contains(", with {Peers.new_host.pages.size} page")
    for entry in Peers.plan.leave_behind else [] {
      count = nested_pages.count(page => page.starts_with(entry) and Peers.plan.leaves_behind(page))
      expect result.stdout.contains("\n  {entry}: {count} page")
    }

    listed = second.apply()
    again = run_command("move")
    expect again.exit_code == 0 and listed.all(page => Peers.new_host.pages.has(page))
    expect not (result.stdout + again.stdout).contains("some may be left")
  })
}

test "however the lists overlap or change, a revert brings back just the orders" (
  first: BothLists,
  second: BothLists,
) with scenarios {
  set_time_limit(240s)
  with_both_lists([], [], [], () => {
    stop(move_until_switched())
    for page in nested_pages { Peers.new_host.pages[page] = "1\n" }

    var expected = Set.of<Text>(["index.html"])
    for lists in [first, second] {
      expected.extend(lists.apply())
      expect run_checked("revert").exit_code == 0
      expect Set.of(Peers.old_host.pages.keys()) == expected
      expect Peers.old_host.stored.all(((_, contents)) => contents == "1\n")
    }
  })
}
