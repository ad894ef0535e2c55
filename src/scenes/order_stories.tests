// Generated stories in which both hosts take orders, checked against a model of what the shop owes.
import server/scenarios { Peers, run_command, set_peer, start_command, wait }
import /src/world { World }
import ./helpers/changes { toggle_left_behind }
import ./helpers/customers { Kind, Side }
import ./helpers/runs { RunTime, stop }
import ./helpers/shops { brief_shop, brief_shop_with_mail, with_orders }

with Peers = World {}

pub type OrderEvent =
  | order(Side, Kind)
  | ship(Side, Kind, is_latest: Bool)
  | move(RunTime)
  | switch  // The move is stopped just after it.
  | revert(RunTime)
  | revert_with_host_down(Side)
  | merge_by_hand
  | put_back
  | toggle_left_behind(Kind)

type OrderEvents = List<OrderEvent> where it.size <= 12

fn host_at(side: Side) -> world.Host {
  if side is :old_host { copy Peers.old_host } else { copy Peers.new_host }
}

pub fn edit_host(side: Side, change: fn(edit world.Host)) {
  var host = host_at(side)
  change(edit host)
  if side is :old_host { Peers.old_host = host } else { Peers.new_host = host }
}

// Every order that either host took and the owner hasn't removed, and the last report.
pub data Shop {
  owed: List<(Kind, Text)> = [(:book, "1,plum"), (:folder, "plum")],
  report: Text = "",
  complaints: Text = "",  // what came with it on standard error
  removed_at_new_host: List<Text> = [],
}

pub fn Shop.run(edit self, command: Str, time: Duration) {
  earlier = run_command("status").stdout
  process = start_command(command)
  if process.wait_for_exit(time) is none { stop(process) }

  @report = process.stdout()
  @complaints = process.stderr()
  for (kind, order) in @owed {
    for side in Side.all {
      if @report.contains("  {kind.entry}: all at the {side.name.replace("_", " ")}\n") {
        expect host_at(side).orders_in(kind.entry).count(each => each == order) == 1
      }
    }

    // A line that's only repeated doesn't know of a first order that has come since.
    nowhere = "  {kind.entry}: at neither host"
    expect earlier.contains(nowhere) or not @report.contains(nowhere)
  }
}

// A copied page that she removed from the new host during the watch looks lost. If a revert has
// missed one, she gives the new host the old one's, and reverts again.
fn Shop.put_back(edit self) {
  missed = @removed_at_new_host.filter(name => {
    @complaints.contains("new host, {name}: it's missing")
      and Peers.old_host.pages.has(name)
      and not Peers.new_host.pages.has(name)
  })

  for name in missed { Peers.new_host.pages[name] = Peers.old_host.pages[name] }
  if not missed.is_empty() { @run("revert", 3h) }
}

// Does as the last report asks.
fn Shop.merge_by_hand(edit self) {
  (from, to): (Side, Side) = if @report.contains("Keep both") {
    (:new_host, :old_host)
  } else {
    (:old_host, :new_host)
  }

  for name, page in host_at(from).pages {
    is_listed = if from is :new_host {
      @report.contains("\n  {name}\n")
    } else {
      ["has changed", "is missing"].any(words => @report.contains("\n  {name} {words}"))
    }

    if not is_listed { continue }

    entry = if name == "orders.csv" { "orders.csv" } else { "orders/" }
    for order in world.lines_of(page) {
      if not host_at(to).orders_in(entry).has(order) {
        edit_host(to, (edit host) => host.add_order(entry, order))
      } else if from is :old_host {
        // It was copied, so a revert takes her to have removed it.
        @owed.retain(each => each.1 != order)
      }
    }

    edit_host(from, (edit host) => { _ = host.pages.swap_remove(name) })
    if from is :new_host { @removed_at_new_host.push(name) }
  }
}

pub fn Shop.act(edit self, event: OrderEvent, number: Int) {
  match event {
    :order(side, kind) => if Peers.leads_to(side.address) {
      edit_host(side, (edit host) => host.add_order(kind.entry, "order {number}"))
      @owed.push((kind, "order {number}"))
    }
    :ship(side, kind, is_latest) => {
      waiting = host_at(side).orders_in(kind.entry)
      order = (if is_latest { waiting.last() } else { waiting.first() }) else return
      before = Peers.new_host.pages.keys()
      edit_host(side, (edit host) => host.remove_order(order))
      @removed_at_new_host.extend(before.filter(name => not Peers.new_host.pages.has(name)))
      @owed.retain(each => each.1 != order)
    }
    :move(length) => @run("move", length.time)
    :switch => {
      process = start_command("move")
      while not Peers.is_switched() and process.exit_code() is none { wait(20s) }
      if process.exit_code() is none { stop(process) }
    }
    :revert(length) => @run("revert", length.time)
    :revert_with_host_down(side) => {
      peer = side.name.trim_suffix("_host")
      set_peer(peer, :down, optional: true)
      @run("revert", 3h)
      set_peer(peer, :ok, optional: true)
    }
    :merge_by_hand => @merge_by_hand()
    :put_back => @put_back()
    :toggle_left_behind(kind) => toggle_left_behind(kind.entry)
  }
}

test "when a report says that the orders are all at one host, each is there once" (
  first: OrderEvents,
  second: OrderEvents,
  stays_needed: Bool,
) with scenarios {
  set_time_limit(240s)
  switch: List<OrderEvent> = [:switch, :order(:new_host, :book), :order(:old_host, :folder)]
  ending: List<OrderEvent> = [:revert(:to_the_end), :merge_by_hand, :revert(:to_the_end), :put_back]
  with_orders(if stays_needed { brief_shop_with_mail } else { brief_shop }, story: () => {
    var model = Shop {}
    for at, event in switch + first + ending + switch + second + ending { model.act(event, at) }
    expect model.report.ends_with("Keep the old host.\n")
  })
}
