// Folders that earlier releases saved, which still have to open.
import server/scenarios {
  CommandResult, Peers, run_command, set_peer, start_command, wait, write_file,
}
import /src/plans { TestPlan, old_host_at }
import /src/samples { domain }
import /src/world { World }
import /src/zone
import ./helpers/changes { edit_outside, edit_record, list_orders, take_down, write_plan }
import ./helpers/customers { old_host_has }
import ./helpers/outcomes { both_left }
import ./helpers/runs { expect_cancel_at, run_checked }
import ./helpers/shops { book_and_folder, with_both_lists, with_orders, with_shop }

with Peers = World {}

// Each of these moves had copied index.html and sale.html, and all but the first had mail at the
// old host, with an MTA-STS policy.
const old_moved: [u8] = embed "../../test/old_journals/moved.json"
const old_switched: [u8] = embed "../../test/old_journals/switched.json"
const old_moved_with_mail: [u8] = embed "../../test/old_journals/moved_with_mail.json"
const old_reverted: [u8] = embed "../../test/old_journals/reverted.json"

// These are from before the plan had `orders`. Each move had copied the pages that `with_orders`
// starts with.
const old_moved_with_orders: [u8] = embed "../../test/old_journals/moved_with_orders.json"
const old_reverted_early: [u8] = embed "../../test/old_journals/reverted_early.json"
const old_reverted_with_orders: [u8] = embed "../../test/old_journals/reverted_with_orders.json"

// These are from before `orders` could win over `leave_behind`. Both left data/ behind, and the
// first had data/o.csv as its book.
const old_moved_leaving_orders: [u8] = embed "../../test/old_journals/moved_leaving_orders.json"
const old_moved_leaving_data: [u8] = embed "../../test/old_journals/moved_leaving_data.json"

// This is from before progress/sightings.jsonl was kept.
const old_moved_with_outside_mail: [u8] =
  embed "../../test/old_journals/moved_with_outside_mail.json"

fn open_old_folder(journal: [u8], plan: TestPlan = TestPlan {}) {
  write_plan(TestPlan { ..plan, old_host: old_host_at([samples.old_address]) })
  write_file("progress/journal.json", journal)
}

fn expect_old_report(journal: [u8], command: Str, stdout: Text) {
  with_shop([], story: () => {
    open_old_folder(journal)
    expect run_command(command) == CommandResult { stdout }
  })
}

test "an earlier release's finished move keeps its report" with scenarios {
  report = """
    Moved shop.example, www.shop.example, with 2 pages.
    Records that changed:
      shop.example A: 192.0.2.1 -> 198.51.100.7
    Mail goes to:
      shop.example: mx.post.example
    The old host can be canceled. Every earlier record was forgotten by 2027-01-15 12:37:04 UTC.
    If your mail or your domain is on the same bill, cancel only the web hosting.

    """
  expect_old_report(old_moved, each("status", "move"), report)
}

test "an earlier release's unfinished move keeps its report" with scenarios {
  report = """
    The site's names now lead to the new host.
    Records that have changed so far:
      mail-stays.shop.example A: (none) -> 192.0.2.1
      shop.example A: 192.0.2.1 (remembered for 4 hours) -> 198.51.100.7 (remembered for 5 minutes)
      shop.example MX: 10 shop.example (remembered for 1 hour) -> 10 mail-stays.shop.example (remembered for 5 minutes)
    Keep the old host. Earlier records can be remembered until 2027-01-15 12:13:03 UTC.

    """
  expect_old_report(old_switched, "status", report)
}

test "an earlier release's move whose mail stayed keeps its report" with scenarios {
  report = """
    Moved shop.example, www.shop.example, with 2 pages.
    Records that changed:
      mail-stays.shop.example A: (none) -> 192.0.2.1
      shop.example A: 192.0.2.1 -> 198.51.100.7
      shop.example MX: 10 shop.example -> 10 mail-stays.shop.example
    Mail goes to:
      shop.example: mail-stays.shop.example
    Don't cancel the old host yet:
      Your mail server, mail-stays.shop.example, is on it.
    When you've dealt with that, run `moving-day move` again.

    """
  expect_old_report(old_moved_with_mail, "status", report)
}

test "an earlier release's revert keeps its report" with scenarios {
  report = """
    The move was reverted, as you asked.
    Every record is exactly as it was.
    Visitors reached the new host from 2027-01-15 12:07:03 UTC, so look there for orders.
    Keep the old host.

    """
  expect_old_report(old_reverted, "revert", report)
}

const reverted_as_asked =
  "The move was reverted, as you asked.\nEvery record is exactly as it was.\n"

test "an earlier release's folder that has no orders to fetch keeps its report" with scenarios {
  with_orders(story: () => {
    for peer in ["names", "old", "new"] { set_peer(peer, :down, optional: true) }
    open_old_folder(old_moved_with_orders, TestPlan { orders: book_and_folder })
    moved = run_command("move")
    expect moved.exit_code == 0 and moved.stdout.contains("mx.post.example\nThe old host can be")

    open_old_folder(old_reverted_early, TestPlan { orders: book_and_folder })
    expect run_command("revert")
      == CommandResult { stdout: "{reverted_as_asked}Keep the old host.\n" }
  })
}

test "an earlier release's revert looks for orders for as long as they're listed" with scenarios {
  with_orders(story: () => {
    for peer in ["names", "old", "new"] { set_peer(peer, :down, optional: true) }
    open_old_folder(old_reverted_with_orders, TestPlan {
      orders: ["orders/", "orders.csv", "orders.csv"],
    })

    for (command, exit_code) in [("revert", 4), ("status", 0), ("move", 1)] {
      result = run_command(command)
      expect result.exit_code == exit_code and result.stdout == reverted_as_asked + both_left
    }

    write_plan(TestPlan {})
    advice = "Visitors reached the new host from 2027-01-15 12:01:02 UTC, so look there for orders."
    for command in ["revert", "status"] {
      expect run_command(command)
        == CommandResult { stdout: "{reverted_as_asked}{advice}\nKeep the old host.\n" }
    }
  })
}

test "a book that an earlier release copied isn't taken to have started empty" with scenarios {
  with_orders(story: () => {
    open_old_folder(old_reverted_with_orders, TestPlan { orders: book_and_folder })
    Peers.new_host.pages = Peers.old_host.pages
    Peers.new_host.take_order("orders.csv", "2,fig\n")
    Peers.new_host.pages["orders/2"] = "fig"
    take_down("orders/1")
    expect run_checked("revert").stdout.contains("the new host's:\n  orders.csv\nKeep both")
    expect old_host_has("1,plum\n")
  })
}

test "an earlier release's folder keeps its report, whatever is left behind" with scenarios {
  (saved, command, entries): ([u8], Str, List<Text>) = each(
    (old_moved_with_orders, "move", ["error_log", "cache/"]),
    (old_moved_with_orders, "move", ["orders/"]),
    (old_reverted_early, "revert", ["error_log", "cache/"]),
    (old_reverted, "revert", []),
  )
  with_shop([], story: () => {
    for peer in ["names", "old", "new"] { set_peer(peer, :down, optional: true) }
    open_old_folder(saved)
    report = CommandResult { stdout: run_command("status").stdout }
    open_old_folder(saved, TestPlan { leave_behind: entries })
    expect run_command(command) == report and run_command("status") == report
  })
}

test "a saved report that says to cancel is only repeated if it left no order" with scenarios {
  (saved, book, exit_code): ([u8], Text, Int) =
    each((old_moved_leaving_orders, "data/o.csv", 3), (old_moved_leaving_data, "orders.csv", 0))
  with_both_lists([book], [book], ["data/"], () => {
    for peer in ["names", "old", "new"] { set_peer(peer, :down, optional: true) }
    write_file("progress/journal.json", saved)
    report = run_command("status").stdout
    process = start_command("move")
    expect process.wait_for_exit(2h) == exit_code
    expect (process.stdout() == report) == (exit_code == 0)
    expect run_command("status").stdout.contains("can be canceled") == (exit_code == 0)
  })
}

test "a book that an earlier release left behind is merged by another look" with scenarios {
  with_both_lists(["data/o.csv", "data/log"], ["data/o.csv"], ["data/"], () => {
    write_file("progress/journal.json", each(old_moved_leaving_orders, old_moved_leaving_data))
    edit_record("@ A 1000 NEW")
    Peers.new_host.pages = Map.of_pairs([("index.html", "1\n"), ("data/o.csv", "2\n")])
    expect run_checked("move").exit_code == 0 and Peers.new_host.pages["data/o.csv"] == "2\n1\n"
  })
}

test "an outside name that an earlier release found at the old host is waited out" with scenarios {
  edit_outside("mx.post.example. A 3000 203.0.113.25")
  with_shop(["@ A 14400 NEW", "www CNAME 14400 @"], story: () => {
    Peers.records.push(zone.Record {
      name: domain,
      kind: "MX",
      ttl: 3600,
      values: ["10 mx.post.example"],
    })

    Peers.new_host.pages = Peers.old_host.pages
    write_file("progress/journal.json", old_moved_with_outside_mail)
    expect run_command("status").stdout.contains("  Your mail server, mx.post.example, is on it.")
    set_peer("names", :down)
    expect run_checked("move").exit_code == 3

    set_peer("names", :ok)
    wait(24h)
    expect_cancel_at(world.now() + 3060s)
  })
}

// These are whole copies of progress/, so they also pin down the files beside the journal.
const still_needed = embed "../../test/old_folders/still_needed/"
const waiting_for_outside_name = embed "../../test/old_folders/waiting_for_outside_name/"
const can_cancel = embed "../../test/old_folders/can_cancel/"
const reverted_with_clash = embed "../../test/old_folders/reverted_with_clash/"
const switch_in_doubt = embed "../../test/old_folders/switch_in_doubt/"

// Every service is down, so all that a command says comes from the files.
fn with_saved(files: [(Str, [u8])], plan: TestPlan, story: fn()) {
  with_shop([], plan, () => {
    for peer in ["names", "old", "new", "near", "far"] { set_peer(peer, :down, optional: true) }
    for (name, contents) in files { write_file("progress/{name}", contents) }
    story()
  })
}

test "a saved verdict keeps every section of its report" with scenarios {
  stdout = """
    Moved shop.example, www.shop.example, with 5 pages.
    Records that changed:
      shop.example A: 192.0.2.1 -> 198.51.100.7
    Mail goes to:
      shop.example: mx.post.example
    Orders:
      data/o.csv: all at the new host
      old.csv: at neither host
      orders.csv: all at the new host
      orders/: some may be left at the old host
    Taken down at the old host, but still at the new one:
      sale.html
    Left behind, as you asked:
      data/: 1 page
      orders/log: 1 page
      stats: 1 page
    Don't cancel the old host yet:
      store.shop.example still leads to it.
      orders/2 has changed at both hosts. Merge the two, and remove the old host's.
      about.html is missing from the new host. Put it back, or remove the old host's.
    When you've dealt with that, run `moving-day move` again.

    """
  plan = TestPlan {
    orders: ["orders/", "orders.csv", "data/o.csv", "old.csv"],
    leave_behind: ["stats", "data/", "orders/log"],
  }

  with_saved(still_needed, plan, () => {
    expect run_command("status") == CommandResult { stdout }

    result = run_command("revert")
    expect result.exit_code == 3 and result.stdout.is_empty() and result.stderr.contains("serving")
  })
}

test "a saved wait for an outside name is in the report" with scenarios {
  stdout = """
    The site's names lead to the new host, and their times are back to normal.
    Records that have changed so far:
      shop.example A: 192.0.2.1 -> 198.51.100.7
    Keep the old host. Earlier records can be remembered until 2027-01-16 16:38:03 UTC.

    """
  with_saved(waiting_for_outside_name, TestPlan { orders: ["orders.csv"] }, () => {
    expect run_command("status") == CommandResult { stdout }
  })
}

test "saved advice to cancel stands until a page that was left behind could be an order"
    with scenarios {
  stdout = """
    Moved shop.example, www.shop.example, with 2 pages.
    Records that changed:
      shop.example A: 192.0.2.1 -> 198.51.100.7
    Mail goes to:
      shop.example: mx.post.example
    Orders:
      orders.csv: all at the new host
    Left behind, as you asked:
      data/: 1 page
      empty/: 0 pages
    The old host can be canceled. Every earlier record was forgotten by 2027-01-15 12:37:04 UTC.
    If your mail or your domain is on the same bill, cancel only the web hosting.

    """
  plan = TestPlan { orders: ["orders.csv", "empty/o.csv"], leave_behind: ["data/", "empty/"] }
  with_saved(can_cancel, plan, () => {
    expect run_command("move") == CommandResult { stdout }

    list_orders(["orders.csv", "data/o.csv"])
    result = run_checked("move")
    expect result.exit_code == 3 and result.stderr.contains("paused")
  })
}

test "a saved revert keeps its list of pages to merge by hand" with scenarios {
  stdout = """
    The move was reverted, because the new host failed: orders.csv: it isn't the page that was copied.
    Every record is exactly as it was.
    Orders:
      orders.csv: some may be left at the new host
      orders/: all at the old host
    Merge these by hand, and remove the new host's:
      orders.csv
    Keep both hosts, and run `moving-day revert` again.

    """
  with_saved(reverted_with_clash, TestPlan { orders: book_and_folder }, () => {
    expect run_command("status") == CommandResult { stdout }
  })
}

test "a page that an earlier release listed to merge by hand may be removed from the new host"
    with scenarios {
  Peers.new_host.pages = Peers.old_host.pages
  Peers.old_host.pages["orders.csv"] = "1\n2\n"
  with_saved(reverted_with_clash, TestPlan { orders: book_and_folder }, () => {
    saved = scenarios.read_file("progress/journal.json") else panic("it's one of the files")
    earlier = saved.replace(`,"seen":["orders.csv","orders/1"]`, "")
    expect earlier != saved
    write_file("progress/journal.json", earlier)

    // A revert that can't reach the hosts empties that list.
    if each(false, true) { expect run_checked("revert").exit_code == 4 }
    for peer in ["old", "new"] { set_peer(peer, :ok) }
    expect run_checked("revert").exit_code == 0
  })
}

test "a saved change in doubt is in the report, and a journal that's cut short is refused"
    with scenarios {
  stdout = """
    Mail doesn't depend on the site's names. Visitors still go to the old host.
    The next change may have been made too, as the name service hasn't confirmed it.
    Records that have changed so far:
      shop.example A: 192.0.2.1 (remembered for 4 hours) -> 192.0.2.1 (remembered for 5 minutes)
    Keep the old host. Earlier records can be remembered until 2027-01-15 12:01:01 UTC.

    """
  with_saved(switch_in_doubt, TestPlan { orders: ["orders.csv"] }, () => {
    expect run_command("status") == CommandResult { stdout }

    write_file("progress/journal.json", `{"goal":{"zone":"shop`)
    result = run_command("move")
    expect result.exit_code == 2 and result.stdout.is_empty() and result.stderr.contains("damaged")
  })
}
