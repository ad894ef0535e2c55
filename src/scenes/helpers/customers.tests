// Has the hosts take orders, and looks at where those end up.
import server/scenarios { FakeResponse, HostProcess, Peers, wait }
import /src/samples
import /src/world { Race, World }
import ./runs { move_until_switched, stop }

with Peers = World {}

pub table Side | address: Str {
  old_host     | samples.old_address
  new_host     | samples.new_address
}

pub table Kind | entry: Str {
  book         | "orders.csv"
  folder       | "orders/"
}

// Lets the move switch, and then each host adds this to its book.
pub fn move_with_orders(at_new: Str, at_old: Str) -> HostProcess {
  process = move_until_switched()
  Peers.new_host.take_order("orders.csv", at_new)
  Peers.old_host.take_order("orders.csv", at_old)
  process
}

// The host stores the page, but its reply is slow, so that the command can be killed before it.
pub fn slow_store(page: Text, order_after: Text = "") -> Race {
  Race { page, order_after, reply: FakeResponse { status: 204, delay_ms: 9000 } }
}

pub fn stop_at_slow_store(process: HostProcess) {
  while Peers.new_host.race is not none or Peers.old_host.race is not none {
    expect process.exit_code() is none
    wait(5s)
  }

  stop(process)
}

pub fn new_book() -> Text { Peers.new_host.pages["orders.csv"] }

pub fn old_book() -> Text { Peers.old_host.pages["orders.csv"] }

pub fn old_host_has(book: Text) -> Bool {
  Peers.old_host.pages
    == Map.of_pairs([("index.html", "Welcome"), ("orders.csv", book), ("orders/2", "fig")])
}
