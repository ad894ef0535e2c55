// These tests run the real main on a simulated machine, against the fakes in src/world.tests.
import server/scenarios { CommandResult, Peers, peer_address, run_command, set_peer, write_file }
import ./samples { shop }
import ./world { World, plan_text }

with Peers = World {}

// The shop's mail is on the old host, under the site's own name.
const shop_with_mail: List<Text> = ["@ A 7200 OLD", "www CNAME 7200 @", "@ MX 3600 10 @"]

fn with_shop(records: [Text], more_plan: Str = "", story: fn()) {
  Peers.start_with(records)
  scenarios.run(main, autostart: false, files: [("plan.json", plan_text(more_plan))], story)
}

test "plan shows each step, and changes nothing" with scenarios {
  with_shop(shop_with_mail, story: () => {
    expect run_command("plan") == CommandResult {
      stdout: """
        Moving shop.example, www.shop.example would take these steps. Nothing has been changed.
        Shorten the times, and wait:
          mail-stays.shop.example A: (none) -> 192.0.2.1
          shop.example A: 192.0.2.1 (remembered for 2 hours) -> 192.0.2.1 (remembered for 5 minutes)
          shop.example MX: 10 shop.example (remembered for 1 hour) -> 10 shop.example (remembered for 5 minutes)
        Keep mail and other names where they are:
          shop.example MX: 10 shop.example -> 10 mail-stays.shop.example
        Copy and check the pages, then switch:
          shop.example A: 192.0.2.1 -> 198.51.100.7
        Watch the new site, then restore the times:
          mail-stays.shop.example A: 192.0.2.1 (remembered for 5 minutes) -> 192.0.2.1 (remembered for 2 hours)
          shop.example A: 198.51.100.7 (remembered for 5 minutes) -> 198.51.100.7 (remembered for 2 hours)
          shop.example MX: 10 mail-stays.shop.example (remembered for 5 minutes) -> 10 mail-stays.shop.example (remembered for 1 hour)
        Mail keeps reaching the same servers:
          shop.example: mail-stays.shop.example

        """,
    }

    expect Peers.version == 1
  })
}

test "a mistake in the plan is explained" with scenarios {
  (right, wrong, message) = each(
    (`"198.51.100.7"`, `"192.0.2.1"`, "192.0.2.1 is listed for both hosts"),
    (`"198.51.100.7"`, "", "needs at least one address"),
    (`"198.51.100.7"`, `"198.51.100"`, "addresses must be an IP address"),
    (`"192.0.2.1", `, "", "shop.example leads to 192.0.2.1, which the plan doesn't list"),
    ("WWW.shop", "myshop", "myshop.example isn't part of shop.example"),
    ("WWW.shop", "blog.shop", "blog.shop.example has no address record"),
    (`"zone"`, `"poll_seconds": 0, "zone"`, "poll_seconds"),
    (`"zone"`, `"margin": 5, "zone"`, "margin"),
  )
  with_shop(shop, story: () => {
    write_file("plan.json", plan_text().replace(right, wrong))
    refusal = run_command("plan")
    expect refusal.exit_code == 2 and refusal.stderr.contains(message)
  })
}

test "one lookup service listed twice isn't several viewpoints" with scenarios {
  with_shop(shop, story: () => {
    write_file("plan.json", plan_text().replace(peer_address("far"), peer_address("near")))
    expect run_command("plan").stderr.contains("at least two different services")
  })
}

test "a name service that's down, or lists a record twice, is reported" with scenarios {
  with_shop(shop + ["@ a 60 OLD"], story: () => {
    expect run_command("plan").stderr.contains("lists the a record of shop.example twice")
    set_peer("names", :down)
    expect run_command("plan").exit_code == 3
  })
}
