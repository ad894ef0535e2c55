// Reading the plan, showing what it would do, and changing it during a move.
import server/scenarios {
  CommandResult, Peers, run_command, set_peer, start_command, wait, write_file,
}
import /src/plans { TestPlan, mistyped_new_host, new_host_at, old_host_at }
import /src/samples { domain, record_of, shop }
import /src/world { World }
import ./helpers/changes { leave_behind, write_plan }
import ./helpers/runs { move_until_switched, run_checked, stop }
import ./helpers/shops { quick_shop, shop_with_mail, with_shop }

with Peers = World {}

test "plan shows each step, and changes nothing" with scenarios {
  with_shop(shop_with_mail, story: () => {
    expect run_command("plan") == CommandResult {
      stdout: """
        Moving shop.example, www.shop.example would take these steps. Nothing has been changed.
        Shorten the times, and wait:
          mail-stays.shop.example A: (none) -> 192.0.2.1
          shop.example A: 192.0.2.1 (remembered for 2 hours) -> 192.0.2.1 (remembered for 5 minutes)
          shop.example MX: 10 shop.example (remembered for 1 hour) -> 10 shop.example (remembered for 5 minutes)
        Keep mail and other names where they are:
          shop.example MX: 10 shop.example -> 10 mail-stays.shop.example
        Copy and check the pages, then switch:
          shop.example A: 192.0.2.1 -> 198.51.100.7
        Watch the new site, then restore the times:
          mail-stays.shop.example A: 192.0.2.1 (remembered for 5 minutes) -> 192.0.2.1 (remembered for 2 hours)
          shop.example A: 198.51.100.7 (remembered for 5 minutes) -> 198.51.100.7 (remembered for 2 hours)
          shop.example MX: 10 mail-stays.shop.example (remembered for 5 minutes) -> 10 mail-stays.shop.example (remembered for 1 hour)
        Mail keeps reaching the same servers:
          shop.example: mail-stays.shop.example
        The old host will still be needed:
          Your mail server, mail-stays.shop.example, is on it.
        The move takes at least 2 hours 43 minutes.

        """,
    }

    expect Peers.version == 1
  })
}

test "what's left behind makes no difference to what plan prints" with scenarios {
  (state, exit_code): (scenarios.PeerResponse, Int) = each((:ok, 0), (:down, 3))
  with_shop(shop, story: () => {
    set_peer("names", state)
    before = run_command("plan")
    leave_behind(["error_log", "cache/", "cache/"])
    expect before.exit_code == exit_code and run_command("plan") == before
  })
}

test "a mistake in the plan is explained" with scenarios {
  (file, message) = each(
    (
      TestPlan { new_host: new_host_at(["192.0.2.1"]) }.file(),
      "192.0.2.1 is listed for both hosts",
    ),
    (TestPlan { new_host: new_host_at([]) }.file(), "needs at least one address"),
    (TestPlan { new_host: new_host_at(["198.51.100"]) }.file(), "addresses must be an IP address"),
    (
      TestPlan { old_host: old_host_at(["2001:db8::1"]) }.file(),
      "shop.example leads to 192.0.2.1, which the plan doesn't list",
    ),
    (
      TestPlan { names: [domain, "myshop.example."] }.file(),
      "myshop.example isn't part of shop.example",
    ),
    (
      TestPlan { names: [domain, "blog.shop.example."] }.file(),
      "blog.shop.example has no address record",
    ),
    (TestPlan { poll_seconds: 0 }.file(), "poll_seconds"),
    (TestPlan { margin_seconds: 5 }.file().replace("margin_seconds", "margin"), "margin"),
  )
  with_shop(shop, story: () => {
    write_file("plan.json", file)
    refusal = run_command("plan")
    expect refusal.exit_code == 2 and refusal.stderr.contains(message)
  })
}

test "an entry that's neither a book nor a folder is refused" with scenarios {
  entry = each("../orders/", "/", "", "orders//", "/orders.csv")
  with_shop(shop, TestPlan { orders: ["orders.csv", entry] }, () => {
    expect run_command(each("plan", "move", "revert")) == CommandResult {
      exit_code: 2,
      stderr: "moving-day: plan.json: {entry} isn't a usable name for orders\n",
    }
  })
}

test "an entry to leave behind that's neither a page nor a folder is refused" with scenarios {
  entry = each("../cache/", "/", "", "cache//", "/error_log")
  with_shop(shop, TestPlan { leave_behind: ["error_log", entry] }, () => {
    expect run_command(each("plan", "move", "revert")) == CommandResult {
      exit_code: 2,
      stderr: "moving-day: plan.json: {entry} isn't a usable name to leave behind\n",
    }
  })
}

test "one lookup service listed twice isn't several viewpoints" with scenarios {
  with_shop(shop, TestPlan { lookups: ["near", "near"] }, () => {
    expect run_command("plan").stderr.contains("at least two different services")
  })
}

test "an old host that's reached by the site's own name is refused" with scenarios {
  var plan = TestPlan {}
  plan.old_host.url = "https://shop.example/api"
  with_shop(shop, plan, () => {
    refusal = run_command("plan")
    expect refusal.exit_code == 2 and refusal.stderr.contains("is one of the names that move")
  })
}

test "no service may be reached by a name that moves" with scenarios {
  peer = each("names", "old", "new", "near", "far")
  (url, moves) = each(
    ("https://shop.example/api", true),
    ("https://WWW.Shop.Example.:8443", true),
    ("https://a.b.stores.shop.example", true),
    ("https://panel.shop.example", false),
    ("https://myshop.example/shop.example", false),
  )
  plan = TestPlan { names: ["*.stores.shop.example"] + TestPlan {}.names }
  with_shop(shop, plan.map_urls(name => Text(if name == peer { url } else { name })), () => {
    // Every command loads the plan in the same way, and this one then calls nothing.
    refusal = run_command("revert")
    expect refusal.exit_code == 2 and refusal.stderr.contains("one of the names that move") == moves
    expect refusal.stderr.contains("no move has begun") == not moves
  })
}

test "a name service that's down, or lists a record twice, is reported" with scenarios {
  with_shop(shop + ["@ a 60 OLD"], story: () => {
    expect run_command("plan").stderr.contains("lists the a record of shop.example twice")
    set_peer("names", :down)
    expect run_command("plan").exit_code == 3
  })
}

test "an alias that shared its name from the start isn't blamed on an edit" with scenarios {
  with_shop(quick_shop + ["www TXT 60 hello"], story: () => {
    refusal = run_checked(each("plan", "move"))
    expect refusal.exit_code == 2
      and refusal.stderr.contains("www.shop.example has other records beside its CNAME")
  })
}

test "a changed plan or a damaged journal is refused" with scenarios {
  with_shop(quick_shop, story: () => {
    expect run_command("status").stderr == "moving-day: no move has begun in this folder\n"
    stop(move_until_switched())
    write_plan(TestPlan { new_host: mistyped_new_host })
    expect run_command("move").stderr.contains("have changed since the move began")
    write_file("progress/journal.json", "\{")
    expect run_command("move").stderr.contains("progress/journal.json is damaged")
  })
}

test "the advice about a changed plan is safe to follow at any stage" with scenarios {
  changes_made = each(1..5)
  with_shop(["@ A 20000 OLD"] + quick_shop[1..], story: () => {
    process = start_command("move")
    while Peers.version <= changes_made { wait(20s) }
    stop(process)

    write_plan(TestPlan { also_gets_mail: ["news.shop.example"] })
    advice = run_command("move").stderr
    expect advice.contains("have changed since the move began")
    if advice.contains("new folder") { scenarios.remove_file("progress/journal.json") }
    if advice.contains("revert") { expect run_checked("revert").exit_code == 0 }
    expect run_checked("move").exit_code == 0 and Peers.records.has(record_of("@ A 20000 NEW"))
  })
}
