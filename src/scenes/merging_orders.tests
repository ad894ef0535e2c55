// Gathering the orders at the new host, at the end of a move.
import server/scenarios { FakeResponse, Peers, run_command, wait }
import /src/world { Race, World }
import ./helpers/changes { list_orders, take_down }
import ./helpers/customers { move_with_orders, new_book, old_book, slow_store, stop_at_slow_store }
import ./helpers/outcomes { all_at }
import ./helpers/runs { finish, move_for, move_until_switched, run_checked }
import ./helpers/shops { book_and_folder, brief_shop_with_mail, with_orders }

with Peers = World {}

test "a book that has only grown at both hosts is merged into the new host's" with scenarios {
  (at_new, at_old, merged) = each(
    ("2,fig\n", "2,pear\n", "2,fig\n2,pear\n"),
    ("a\nc", "a\nb\na\na", "a\nc\nb\na\na\n"),
    ("a\nc", "a\n", "a\nc"),
    ("", "a", "a"),
  )
  with_orders(story: () => {
    result = finish(move_with_orders(at_new, at_old))
    expect result.exit_code == 0 and result.stdout.contains(all_at("new"))
    expect new_book() == "1,plum\n{merged}" and old_book() == "1,plum\n{at_old}"
  })
}

test "a book that has lost a line at the old host, and grown at the new, is left to merge by hand"
    with scenarios {
  with_orders(story: () => {
    process = move_with_orders("2,fig\n", "")
    Peers.old_host.pages["orders.csv"] = "2,pear\n"
    result = finish(process)
    expect result.exit_code == 4 and result.stdout.contains("orders.csv has changed at both hosts")
    expect result.stdout.contains("  orders.csv: some may be left at the old host\n")
    expect new_book() == "1,plum\n2,fig\n"
  })
}

test "a book that wasn't there to copy starts empty at both hosts" with scenarios {
  with_orders(listed: book_and_folder + ["late.csv", "old.csv"], story: () => {
    process = move_until_switched()
    Peers.new_host.pages["late.csv"] = "id,item\n1,fig\n"
    Peers.old_host.pages["late.csv"] = "id,item\n1,pear\n"
    result = finish(process)
    expect result.exit_code == 0 and result.stdout.contains("  old.csv: at neither host\n")
    expect Peers.new_host.pages["late.csv"] == "id,item\n1,fig\n1,pear\n"
  })
}

test "an order that arrives as the merged book is stored is kept" with scenarios {
  at_new = each("2,fig\n", "")
  (order_before, order_after, times, ending) = each(
    ("3,kiwi\n", "", 1, "3,kiwi\n2,pear\n"),
    ("3,kiwi\n", "", 3, "3,kiwi\n3,kiwi\n3,kiwi\n2,pear\n"),
    ("", "3,kiwi\n", 1, "2,pear\n3,kiwi\n"),
    ("", "", 1, "2,pear\n"),
  )
  reply: FakeResponse? = each(none, FakeResponse { status: 0 }, FakeResponse { status: 500 })
  with_orders(story: () => {
    process = move_with_orders(at_new, "2,pear\n")
    Peers.new_host.race = Race { page: "orders.csv", times, order_before, order_after, reply }
    result = finish(process)
    expect result.exit_code == 0 and not result.stdout.contains("Will try again")
    expect new_book() == "1,plum\n{at_new}{ending}"
  })
}

test "a move that's killed as it stores a book leaves each order there once" with scenarios {
  (at_new, at_old, expected) = each(
    ("2,fig\n", "1,plum\n2,pear\n", "1,plum\n2,fig\n2,pear\n3,kiwi\n"),
    ("", "1,plum\n2,pear\n", "1,plum\n2,pear\n3,kiwi\n"),
    ("", "2,pear\n", "2,pear\n3,kiwi\n"),
  )
  with_orders(story: () => {
    process = move_with_orders(at_new, "")
    Peers.old_host.pages["orders.csv"] = at_old
    Peers.new_host.race = slow_store("orders.csv", order_after: "3,kiwi\n")
    stop_at_slow_store(process)
    expect run_checked("move").exit_code == 0 and new_book() == expected
  })
}

test "lines that were merged, and then removed from the new host, aren't merged again"
    with scenarios {
  with_orders(brief_shop_with_mail, story: () => {
    expect finish(move_with_orders("2,fig\n", "2,pear\n")).exit_code == 4
    left = each("1,plum\n2,fig\n", "1,plum\n", "")
    Peers.new_host.pages["orders.csv"] = left
    expect not run_checked("move").stdout.contains("  orders.csv has") and new_book() == left

    _ = Peers.new_host.pages.swap_remove("orders.csv")
    expect run_checked("move").stdout.contains("  orders.csv is missing from the new host")
  })
}

test "a move's report says where each entry's orders are, once and in order" with scenarios {
  with_orders(listed: ["orders/", "orders.csv", "old.csv", "orders/"], story: () => {
    process = move_until_switched()
    Peers.old_host.pages["orders/2"] = "pear"
    Peers.new_host.pages["orders/2"] = "fig"
    take_down("orders/1")
    result = finish(process)
    report = run_command("status").stdout
    expect result.exit_code == 4 and result.stdout.ends_with(report)
    expect report.ends_with("""
      Mail goes to:
        shop.example: mx.post.example
      Orders:
        old.csv: at neither host
        orders.csv: all at the new host
        orders/: some may be left at the old host
      Taken down at the old host, but still at the new one:
        orders/1
      Don't cancel the old host yet:
        orders/2 has changed at both hosts. Merge the two, and remove the old host's.
      When you've dealt with that, run `moving-day move` again.

      """)

    take_down("orders/2")
    list_orders(book_and_folder)
    expect run_checked("move").stdout.contains(all_at("new"))
  })
}

test "a report that says to cancel is only repeated, even if orders are listed later"
    with scenarios {
  with_orders(listed: none, story: () => {
    first = run_checked("move")
    list_orders(book_and_folder)
    second = run_checked("move")
    expect second.exit_code == 0 and first.stdout.ends_with(second.stdout)
    expect not first.stdout.contains("Orders:")
  })
}

test "whatever fails while books are merged, each order ends up there once" with scenarios {
  set_time_limit(240s)
  with_orders(brief_shop_with_mail, story: () => {
    expect run_checked("move").exit_code == 4
    Peers.old_host.take_order("orders.csv", "2,pear\n")
    Peers.new_host.take_order("orders.csv", "2,fig\n")
    simulate(() => move_for(1m))
    Peers.new_host.take_order("orders.csv", "3,lime\n")
    expect run_checked("move").stdout.contains(all_at("new"))
    wait(5m)
    expect world.lines_of(new_book()).sorted() == ["1,plum", "2,fig", "2,pear", "3,lime"]
  })
}
