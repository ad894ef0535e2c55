// Orders that the new host loses before a revert can fetch them.
import server/scenarios { Behavior, CommandResult, Peers, set_peer, set_peer_behavior }
import /src/world { World }
import ./helpers/changes { list_orders }
import ./helpers/customers { Kind, Side, move_with_orders, old_book }
import ./helpers/outcomes { all_at, has_records }
import ./helpers/runs { RunTime, finish, move_until_switched, run_checked, stop }
import ./helpers/shops { book_and_folder, brief_shop, brief_shop_with_mail, with_orders }
import ./order_stories { OrderEvent, Shop, edit_host }

with Peers = World {}

// The new host takes an order under this entry, and then loses all of the entry's pages. Returns
// the pages as they were before the loss.
fn lose_orders(kind: Kind) -> Map<Text, Text> {
  edit_host(:new_host, (edit host) => host.add_order(kind.entry, "fig"))
  whole = copy Peers.new_host.pages
  Peers.new_host.pages.retain((name, _) => not name.starts_with(kind.entry))
  whole
}

fn says_left(result: CommandResult, kind: Kind) -> Bool {
  result.stdout.contains("  {kind.entry}: some may be left at the new host\n")
}

test "orders that the new host lost during the watch are fetched once they're restored"
    with scenarios {
  kind = each(Kind.all)
  with_orders(story: () => {
    process = move_until_switched()
    whole = lose_orders(kind)
    result = finish(process)
    expect result.exit_code == 1 and says_left(result, kind) and has_records(brief_shop)
    for (command, exit_code) in [("revert", 4), ("move", 1)] {
      again = run_checked(command)
      expect again.exit_code == exit_code and says_left(again, kind)
    }

    Peers.new_host.pages = whole
    expect run_checked("revert").exit_code == 0
    expect Peers.old_host.pages == whole
  })
}

test "a page that a revert has read at the new host may then be removed" with scenarios {
  (name, contents) = each(("orders.csv", "2,fig\n"), ("orders/1", "fig"))
  with_orders(story: () => {
    process = move_until_switched()
    Peers.new_host.pages[name] = contents
    if each(false, true) {
      set_peer_behavior("old", Behavior { response: :status(500), path: "/pages/{name}" })
    }

    expect finish(process).stdout.contains("some may be left")
    set_peer("old", :ok)
    set_peer("new", :down)
    expect run_checked("revert").exit_code == 4

    set_peer("new", :ok)
    _ = Peers.new_host.pages.swap_remove(name)
    result = run_checked("revert")
    expect result.exit_code == 0 and result.stdout.contains(all_at("old"))
  })
}

test "orders that go from the new host after the watch count as removed" with scenarios {
  with_orders(each(brief_shop, brief_shop_with_mail), story: () => {
    _ = run_checked("move")
    _ = lose_orders(each(Kind.all))
    result = run_checked("revert")
    expect result.exit_code == 0 and result.stdout.contains(all_at("old"))
  })
}

test "a book that's lost for good is settled by giving the new host the old one's" with scenarios {
  with_orders(story: () => {
    stop(move_with_orders("", "2,pear\n"))
    _ = lose_orders(:book)
    expect run_checked("revert").stderr
      == "moving-day: can't bring orders back: at the new host, orders.csv: it's missing\n"

    Peers.new_host.pages["orders.csv"] = old_book()
    expect run_checked("revert").exit_code == 0 and old_book() == "1,plum\n2,pear\n"
  })
}

// What happens while the new host has lost some orders, in a move whose watch never passes.
type LossEvent =
  | order_at_old_host(Kind)
  | move(RunTime)
  | revert(RunTime)
  | revert_with_host_down(Side)
  | revert_with_pages_only_listed
  | revert_without_orders

type LossEvents = List<LossEvent> where it.size <= 5

fn Shop.act_after_loss(edit self, event: LossEvent, number: Int, names: List<Text>) {
  match event {
    :order_at_old_host(kind) => @act(:order(:old_host, kind), number)
    :move(length) => @act(:move(length), number)
    :revert(length) => @act(:revert(length), number)
    :revert_with_host_down(side) => @act(:revert_with_host_down(side), number)
    :revert_with_pages_only_listed => {
      Peers.new_host.stale_list = names
      @run("revert", 3h)
      Peers.new_host.stale_list = none
    }
    :revert_without_orders => {
      list_orders(none)
      @run("revert", 3h)
      list_orders(book_and_folder)
    }
  }
}

test "whatever the new host loses during the watch, no report gives its orders up" (
  lost: Kind,
  events: LossEvents,
) with scenarios {
  set_time_limit(240s)
  opening: List<OrderEvent> = [:switch, :order(:new_host, :book), :order(:new_host, :folder)]
  ending: List<OrderEvent> = [:revert(:to_the_end), :merge_by_hand, :revert(:to_the_end)]
  with_orders(story: () => {
    var model = Shop {}
    for at, event in opening { model.act(event, at) }
    whole = lose_orders(lost)
    for at, event in events + [:revert(:to_the_end)] {
      model.act_after_loss(event, opening.size + at, whole.keys())
    }

    Peers.new_host.pages = whole
    for event in ending { model.act(event, 0) }
    expect model.report.ends_with("{all_at("old")}Keep the old host.\n")
  })
}
