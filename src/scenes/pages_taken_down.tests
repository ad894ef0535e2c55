// Pages that the owner takes down at the old host after they've been copied.
import server/scenarios {
  Behavior, Peers, run_command, set_peer, set_peer_behavior, start_command, wait, write_file,
}
import /src/plans { brief_plan }
import /src/world { World }
import ./helpers/changes { take_down, toggle_left_behind }
import ./helpers/outcomes { taken_down, taken_down_in }
import ./helpers/runs { RunTime, move_for, run_checked, stop }
import ./helpers/shops { brief_shop, brief_shop_with_mail, with_shop }

with Peers = World {}

fn start_with_sale() {
  Peers.old_host.pages = Map.of_pairs([("index.html", "Welcome"), ("sale.html", "Half price")])
}

test "a page that's taken down after it was copied is told of, and left where it is"
    with scenarios {
  start_with_sale()
  (records, exit_code, advice) = each(
    (brief_shop, 0, "The old host can be canceled."),
    (brief_shop_with_mail, 4, "Don't cancel the old host yet:"),
  )
  with_shop(records, brief_plan, () => {
    move_for(1m)
    if each(false, true) { expect run_checked("revert").exit_code == 0 }
    take_down("sale.html")

    result = run_checked("move")
    expect result.exit_code == exit_code and result.stdout.contains("with 1 page.")
    section = "{taken_down}  sale.html\n{advice}"
    expect result.stdout.contains(section) and run_command("status").stdout.contains(section)
    expect run_checked("move").stdout.contains(section)
    expect Peers.new_host.pages["sale.html"] == "Half price"
  })
}

test "a page that the new host doesn't serve as it was copied isn't told of" with scenarios {
  start_with_sale()
  Peers.new_host.pages["welcome.html"] = "Your new site"
  with_shop(brief_shop, brief_plan, () => {
    move_for(1m)
    take_down("sale.html")
    if each(true, false) {
      _ = Peers.new_host.pages.swap_remove("sale.html")
    } else {
      Peers.new_host.pages["sale.html"] = "The sale is over"
    }

    result = run_checked("move")
    expect result.exit_code == 0 and not result.stdout.contains("Taken down")
  })
}

test "trouble with a page that was taken down changes neither the verdict nor the exit code"
    with scenarios {
  start_with_sale()
  with_shop(brief_shop, brief_plan, () => {
    move_for(1m)
    take_down("sale.html")
    (response, may_be_live): (scenarios.PeerResponse, Bool) = each(
      (:status(301), false),
      (:status(403), false),
      (:status(410), false),
      (:status(429), true),
      (:status(500), true),
      (:drop, true),
      (:stall, true),
    )
    set_peer_behavior("new", Behavior { response, path: "/pages/sale.html" })
    is_listed = each(true, false)
    if not is_listed { _ = Peers.new_host.pages.swap_remove("sale.html") }

    result = run_checked("move")
    expect result.exit_code == 0 and result.stdout.contains("The old host can be canceled.")
    expect result.stdout.contains("{taken_down}  sale.html\n") == (may_be_live and is_listed)
  })
}

test "a copied page is told of even if it wasn't sent, or its folder has no list of copies"
    with scenarios {
  start_with_sale()
  is_old_folder = each(true, false)
  if not is_old_folder { Peers.new_host.pages["sale.html"] = "Half price" }
  with_shop(brief_shop, brief_plan, () => {
    move_for(each(1m, 17m))
    if each(false, true) { expect run_checked("revert").exit_code == 0 }
    if is_old_folder { scenarios.remove_file("progress/copies.jsonl") }
    take_down("sale.html")
    expect taken_down_in(run_checked("move").stdout) == ["sale.html"]
  })
}

test "a line that a crash cut short doesn't hide the copies around it" with scenarios {
  start_with_sale()
  Peers.old_host.pages["about.html"] = "Us"
  with_shop(brief_shop_with_mail, brief_plan, () => {
    move_for(1m)
    listed = scenarios.read_file("progress/copies.jsonl") else panic("the copy has ended")
    write_file("progress/copies.jsonl", concat([listed, `{"name":"caf`, [0xC3, 0]]))
    take_down("sale.html")
    Peers.old_host.pages["late.html"] = "New"
    move_for(19m)
    expect Peers.is_switched()
    for name in ["late.html", "about.html"] { take_down(name) }
    expect taken_down_in(run_checked("move").stdout) == ["about.html", "late.html", "sale.html"]
  })
}

test "whatever fails while a page is copied or brought across, the report can name it"
    with scenarios {
  set_time_limit(240s)
  is_late = each(false, true)
  with_shop(brief_shop_with_mail, brief_plan, () => {
    if is_late { expect run_checked("move").exit_code == 4 }
    Peers.old_host.pages["sale.html"] = "Half price"
    simulate(() => move_for(1m))
    take_down("sale.html")

    // A request that's still on its way arrives before the last look.
    wait(5m)
    result = run_checked("move")
    expect result.exit_code == 4 and taken_down_in(result.stdout) == Peers.revived_pages()
  })
}

table Page | path: Str {
  sale     | "sale.html"
  order    | "orders/17"
  about    | "about.html"
}

type PageEvent =
  | write(Page)
  | take_down(Page)
  | edit_at_new_host(Page)
  | remove_at_new_host(Page)
  | toggle_left_behind(Page)
  | run(RunTime)
  | run_with_stuck_page(RunTime)  // Its copy or look stores other pages, but never ends.
  | revert

type PageEvents = List<PageEvent> where it.size <= 10

// Returns whether the move is over for good.
fn run_and_check_pages(time: Duration) -> Bool {
  process = start_command("move")
  exit_code = process.wait_for_exit(time) else {
    stop(process)
    return false
  }

  if exit_code is 0 | 4 {
    expect taken_down_in(process.stdout()) == Peers.revived_pages()
    for entry in Peers.plan.leave_behind else [] {
      tally = if Peers.old_host.pages.has(entry) { "1 page" } else { "0 pages" }
      expect process.stdout().contains("\n  {entry}: {tally}\n")
      expect not process.stdout().contains("\n  {entry} ")  // It doesn't keep the old host needed.
    }
  }

  exit_code == 0
}

test "the report names exactly the pages that the move has brought back" (
  events: PageEvents,
  stays_needed: Bool,
) with scenarios {
  set_time_limit(240s)
  start_with_sale()
  Peers.old_host.pages["orders/17"] = "two jars"
  with_shop(if stays_needed { brief_shop_with_mail } else { brief_shop }, brief_plan, () => {
    for at, event in events + [:take_down(:sale), :run(:to_the_end), :run(:to_the_end)] {
      match event {
        :write(page) => Peers.old_host.pages[page.path] = "written at {at}"
        :take_down(page) => take_down(page.path)
        :edit_at_new_host(page) => Peers.new_host.pages[page.path] = "edited at {at}"
        :remove_at_new_host(page) => _ = Peers.new_host.pages.swap_remove(page.path)
        :toggle_left_behind(page) => toggle_left_behind(page.path)
        :run(length) => if run_and_check_pages(length.time) { return }
        :run_with_stuck_page(length) => {
          stuck = Behavior { response: :stall, path: "/pages/index.html" }
          set_peer_behavior("old", stuck, optional: true)
          expect not run_and_check_pages(length.time)
          set_peer("old", :ok, optional: true)
        }
        :revert => _ = run_checked("revert")
      }
    }

    expect run_command("status").stdout.starts_with("Moved")
  })
}
