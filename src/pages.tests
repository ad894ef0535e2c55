import settings
import server/scenarios { CommandResult, Peers, peer_address, read_file, run_command, set_peer }
import ./world { World, site }

with Peers = World {}

fn host_at(variable: Literal) -> web.Client {
  web.Client { site: web.site(settings.url(variable) else panic("the test sets it")) }
}

fn copy_and_check() -> u8 {
  check_all(host_at("NEW"), copy_all(host_at("OLD"), host_at("NEW"))) catch e {
    match e {
      Trouble(:old_host(text)) => Console.print("old host: {text}")
      Trouble(:new_host(text)) => Console.print("new host: {text}")
      else => panic("only the hosts fail here")
    }
  }

  0
}

fn with_hosts(story: fn()) {
  addresses: [Str] = ["OLD={peer_address("old")}", "NEW={peer_address("new")}"]
  scenarios.run(() => copy_and_check() catch _ { 1 }, autostart: false, settings: addresses, story)
}

test "every page is copied, and what's overwritten is kept" with scenarios {
  Peers.new_host.pages["index.html"] = "Coming soon"
  with_hosts(() => {
    expect run_command("") == CommandResult {}
    expect Peers.new_host.pages == site()
    expect read_file("saved/replaced/{digest_of("Coming soon")[..16]}-index.html") == "Coming soon"
  })
}

test "a page that doesn't come back whole is the new host's fault" with scenarios {
  Peers.new_host.garbles = true
  with_hosts(() => { expect run_command("").stdout.starts_with("new host: ") })
}

test "an empty site, or a name that climbs out of it, is the old host's fault" with scenarios {
  Peers.old_host.pages.clear()
  with_hosts(() => {
    expect run_command("").stdout == "old host: the list of pages: it lists no pages\n"
    Peers.old_host.pages["../secret"] = "x"
    expect run_command("").stdout == "old host: ../secret: that isn't a usable name for a page\n"
  })
}
