// Copying pages, and bringing late ones across in the last look.
import server/scenarios { Peers, start_command, wait }
import /src/plans { brief_plan }
import /src/world { World }
import ./helpers/runs { finish, move_for, move_until_switched, run_checked }
import ./helpers/shops { brief_shop, quick_shop, with_shop }

with Peers = World {}

test "a page edited during the wait is copied again, and a late order is brought across"
    with scenarios {
  with_shop(quick_shop, story: () => {
    process = start_command("move")
    wait(10m)
    Peers.old_host.pages["index.html"] = "Sale"
    wait(25m)
    expect Peers.is_switched()
    Peers.old_host.pages["orders/17"] = "two jars"
    result = finish(process)
    expect result.exit_code == 0 and result.stdout.contains("Brought across orders/17")
  })
}

test "two orders with one number keep the old host until they're merged" with scenarios {
  with_shop(quick_shop, story: () => {
    process = move_until_switched()
    Peers.old_host.pages["orders/17"] = "two jars"
    Peers.new_host.pages["orders/17"] = "one jar"
    result = finish(process)
    expect result.exit_code == 4 and result.stdout.contains("orders/17 has changed at both hosts")
    expect Peers.new_host.pages["orders/17"] == "one jar"

    _ = Peers.old_host.pages.swap_remove("orders/17")
    expect run_checked("move").exit_code == 0
  })
}

test "a page's name can't put a line of advice in the report" with scenarios {
  with_shop(quick_shop, story: () => {
    process = move_until_switched()
    name = "x\nThe old host can be canceled."
    Peers.old_host.pages[name] = "two jars"
    Peers.new_host.pages[name] = "one jar"
    expect process.wait_for_exit(72h) == 4
    expect process.stdout().contains("The old host can be canceled. has changed at both hosts")
    expect not process.stdout().lines().any(line => line.starts_with("The old host can"))
  })
}

test "a page whose name isn't usable pauses the move, until it's renamed" with scenarios {
  name = each("blog/", "/blog", "a//b", "", ".", "a/../b", "..;a", "a\\..\\b", "a\u{0}b")
  Peers.old_host.pages[name] = "News"
  with_shop(brief_shop, brief_plan, () => {
    result = run_checked("move")
    expect result.exit_code == 3 and result.stderr.contains("that isn't a usable name for a page")
    expect not Peers.was_switched

    _ = Peers.old_host.pages.swap_remove(name)
    for usable in ["blog/index.html", ".well-known/a..b", "a?b#c;d"] {
      Peers.old_host.pages[usable] = "News"
    }

    expect run_checked("move").exit_code == 0
  })
}

test "a page that the new host has lost since the watch keeps the old host needed" with scenarios {
  with_shop(brief_shop + ["blog A 60 OLD"], brief_plan, () => {
    expect run_checked("move").exit_code == 4
    Peers.publish(Peers.records.filter(record => record.name != "blog.shop.example"))
    _ = Peers.new_host.pages.swap_remove("index.html")
    result = run_checked("move")
    expect result.exit_code == 4 and result.stdout.contains("  index.html is missing")

    if each(true, false) {
      Peers.new_host.pages["index.html"] = "Welcome"
    } else {
      _ = Peers.old_host.pages.swap_remove("index.html")
    }

    expect run_checked("move").exit_code == 0
  })
}

test "the owner is told where to find an order that a second attempt overwrote" with scenarios {
  Peers.old_host.pages["orders.csv"] = "1: two jars"
  with_shop(brief_shop, brief_plan, () => {
    expect run_checked("move").exit_code == 0
    Peers.new_host.pages["orders.csv"] += ", 2: one jar"
    expect run_checked("revert").exit_code == 0

    result = run_checked("move")
    expect result.exit_code == 0 and result.stdout.contains("progress/replaced/")
    expect scenarios.count_files_containing("2: one jar") == 1
  })
}

test "a move's last run tells of saved pages exactly when any run overwrote one" with scenarios {
  (name, is_overwritten) = each(("index.html", true), ("orders/17", false))
  Peers.new_host.pages[name] = "one jar"
  (more_records, exit_code): (List<Text>, Int) = each(([], 0), (["blog A 60 OLD"], 4))
  with_shop(brief_shop + more_records, brief_plan, () => {
    move_for(each(1m, 2h))
    result = run_checked("move")
    expect result.exit_code == exit_code
    expect result.stdout.contains("progress/replaced/") == is_overwritten
    expect (Peers.new_host.pages[name] == "one jar") == not is_overwritten
  })
}
