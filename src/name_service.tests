import settings
import server/scenarios { Peers, peer_address, run_command }
import ./samples { domain, record_of, shop }
import ./world { World }

with Peers = World {}

// Sends two changes that are both based on the first version.
fn change_twice() -> u8 {
  {
    service = web.Client { site: web.site(settings.url("NAMES") else panic("the test sets it")) }
    var first = read(service, domain)
    for text in ["accepted", "refused"] {
      first.zone.put(record_of("note TXT 60 {text}"))
      Console.print("version {replace(service, first.version, first.zone).version}")
    }
  } catch _ {
    return 1
  }

  0
}

test "a change to a version that's been replaced is refused" with scenarios {
  Peers.start_with(shop)
  addresses: [Str] = ["NAMES={peer_address("names")}"]
  scenarios.run(change_twice, autostart: false, settings: addresses, () => {
    result = run_command("")
    expect result.exit_code == 1 and result.stdout == "version 2\n"
    expect Peers.records == (shop + ["note TXT 60 accepted"]).map(line => record_of(line))
  })
}
