// Runs the jobs in this folder by themselves, against the fake hosts.
import settings
import web
import server/scenarios { CommandResult, Peers, peer_address, read_file, run_command }
import /src/books { Fingerprint, digest_of }
import /src/page_lists { PageLists }
import /src/world { World, site }
import ./copying { copy_all }
import ./hosts { Trouble }
import ./last_look
import ./watching { check_all }

with Peers = World {}

fn host_at(variable: Literal) -> web.Client {
  (web.Client { site: web.site(settings.url(variable) else panic("the test sets it")) }) catch _ {
    panic("the test's address is valid")
  }
}

fn copy_and_check() -> u8 {
  check_all(
    host_at("NEW"),
    copy_all(host_at("OLD"), host_at("NEW"), Map(), PageLists(), spares_orders: false),
    PageLists(),
  ) catch e {
    match e {
      Trouble(:old_host(text)) => Console.print("old host: {text}")
      Trouble(:new_host(text)) => Console.print("new host: {text}")
      else => panic("only the hosts fail here")
    }
  }

  0
}

fn with_hosts(program: concurrent fn() -> u8, story: fn()) {
  addresses: [Str] = ["OLD={peer_address("old")}", "NEW={peer_address("new")}"]
  folder: [(Str, [u8])] = [("progress/copies.jsonl", "")]
  scenarios.run(program, autostart: false, settings: addresses, files: folder, story)
}

test "every page is copied, and what's overwritten is kept" with scenarios {
  Peers.new_host.pages["index.html"] = "Coming soon"
  with_hosts(copy_and_check, () => {
    expect run_command("") == CommandResult {}
    expect Peers.new_host.pages == site()
    expect read_file("progress/replaced/{digest_of("Coming soon")[..16]}-index.html")
      == "Coming soon"
  })
}

test "a page that doesn't come back whole is the new host's fault" with scenarios {
  Peers.new_host.garbles = true
  with_hosts(copy_and_check, () => { expect run_command("").stdout.starts_with("new host: ") })
}

test "an empty site, or a name that climbs out of it, is the old host's fault" with scenarios {
  Peers.old_host.pages.clear()
  with_hosts(copy_and_check, () => {
    expect run_command("").stdout == "old host: the list of pages: it lists no pages\n"
    Peers.old_host.pages["../secret"] = "x"
    expect run_command("").stdout == "old host: ../secret: that isn't a usable name for a page\n"
  })
}

test "a large page may take long to arrive, if it keeps coming" with scenarios {
  page = "x".repeat(1_000_000)
  Peers.new_host.pages["index.html"] = page
  with_hosts(copy_and_check, () => {
    slow = scenarios.Behavior { path: "/pages/index.html", body: page, send_duration: 90s }
    scenarios.set_peer_behavior("old", slow)
    process = scenarios.start_command("")
    expect process.wait_for_exit(5m) == 0 and process.stdout() == ""
  })
}

fn look_after_copy() -> u8 {
  copied = Map.of(site().entry_list(), page => (page.key, Fingerprint.of(page.value)))
  (old_host, new_host) = (host_at("OLD"), host_at("NEW"))
  found = last_look.run(old_host, new_host, copied, PageLists(), Moment.epoch()) catch _ {
    return 1
  }

  Console.print("{found.carried.keys().join(" ")}; {found.clashes.join(" ")}")
  0
}

test "the last look brings late changes across, but never over the new host's own" with scenarios {
  Peers.new_host.pages = site()
  for name in ["index.html", "order-1", "order-2"] {
    Peers.old_host.pages[name] = "at the old host"
  }

  for name in ["jam/café 50%.html", "order-2"] { Peers.new_host.pages[name] = "at the new host" }

  with_hosts(look_after_copy, () => {
    expect run_command("").stdout == "index.html order-1; order-2\n"
  })

  expect Peers.new_host.pages == Map.of_pairs([
    ("index.html", "at the old host"),
    ("order-1", "at the old host"),
    ("order-2", "at the new host"),
    ("jam/café 50%.html", "at the new host"),
  ])
}
