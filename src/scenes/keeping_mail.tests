// Keeping mail at the same server, and refusing a move that couldn't.
import server/scenarios { CommandResult, Peers, run_command, set_peer, wait }
import /src/plans { TestPlan, brief_plan }
import /src/samples { record_of }
import /src/world { World }
import ./helpers/changes { edit_record }
import ./helpers/outcomes { has_records }
import ./helpers/runs { finish, move_for, move_until_switched, run_checked }
import ./helpers/shops { brief_shop, brief_shop_with_mail, quick_shop, shop_with_mail, with_shop }

with Peers = World {}

test "mail on the old host stays there, and the old host is still needed" with scenarios {
  mail_records: List<Text> = each(
    ["@ MX 3600 10 @"],
    ["@ MX 9000 10 mail", "mail CNAME 20000 www"],
    ["@ TXT 60 there's no MX record"],
    ["@ MX 60 10 mx.oldhost.example."],
  )
  Peers.outside = [record_of("mx.oldhost.example. A 60 OLD")]
  Peers.far_lag = each(none, 20m)
  with_shop(["@ A 1800 OLD", "www CNAME 1800 @"] + mail_records, story: () => {
    result = run_checked("move")
    expect result.exit_code == 4 and result.stdout.contains("  Your mail server, ")
    expect Peers.is_switched() and not result.stdout.contains("can be canceled")
  })
}

test "a mailbox that's found by an SRV record stays at the old host, and keeps it needed"
    with scenarios {
  with_shop(brief_shop + ["_imaps._tcp SRV 900 0 1 993 shop.example."], brief_plan, () => {
    expect run_checked("move").exit_code == 4
    expect Peers.records.has(record_of("_imaps._tcp SRV 900 0 1 993 mail-stays.shop.example"))
    expect Peers.records.has(record_of("mail-stays A 1000 OLD"))
  })
}

test "once the owner has moved her mail, that's waited out too" with scenarios {
  with_shop(shop_with_mail, story: () => {
    expect run_checked("move").exit_code == 4
    edited = ["@ A 7200 NEW", "www CNAME 7200 @", "@ MX 60 10 mx.post.example."]
    Peers.publish(edited.map(line => record_of(line)))
    expect run_checked("move").exit_code == 0
  })
}

test "a mail server that's an outside alias of the site stops the move" with scenarios {
  Peers.outside = [record_of("mx.post.example. CNAME 60 www")]
  with_shop(quick_shop, story: () => {
    result = run_checked("move")
    expect result.exit_code == 2
      and result.stderr.contains("mx.post.example is an alias of the site")
    expect Peers.version == 1
  })
}

test "an MX record in someone else's zone that points at the site stops the move" with scenarios {
  Peers.outside = [record_of("lists.example. MX 60 10 @")]
  plan = TestPlan { ..brief_plan, also_gets_mail: ["news.shop.example"] }
  with_shop(brief_shop + ["news CNAME 60 lists.example."], plan, () => {
    result = run_checked("move")
    expect result.exit_code == 2 and result.stderr.contains("mail for news.shop.example could")
    expect Peers.version == 1
  })
}

test "a name whose MX record is elsewhere only stops a move that would divert its mail"
    with scenarios {
  route: List<Text> = each(
    ["news CNAME 60 lists.example."],
    ["news CNAME 60 letters", "letters CNAME 60 lists.example."],
  )
  (servers, exit_code) = each(
    ("10 @", 2),
    ("10 mx.post.example., 20 www", 2),
    ("10 mx.post.example.", 0),
    ("10 mail", 4),
  )
  Peers.outside = [record_of("lists.example. MX 60 {servers}")]
  alias: List<Text> = if servers == "10 mail" { ["mail CNAME 60 @"] } else { [] }
  plan = TestPlan { ..brief_plan, also_gets_mail: ["news.shop.example"] }
  with_shop(brief_shop + route + alias, plan, () => {
    expect run_checked("move").exit_code == exit_code
  })
}

test "a revert waits while a remembered MX record would carry mail along with the site"
    with scenarios {
  with_shop(quick_shop, story: () => {
    process = move_until_switched()
    wait(10m)
    edit_record("news MX 3000 10 @")
    wait(2m)
    edit_record("news MX 60 10 mx.post.example.")
    set_peer("new", :down)
    wait(49m)
    expect Peers.is_switched() and process.stdout().contains("mail for news.shop.example")
    wait(5m)
    expect not Peers.is_switched() and finish(process).exit_code == 1
  })
}

test "a change of mail server that doesn't involve the site doesn't hold up a revert"
    with scenarios {
  with_shop(["@ MX 3000 10 mx.post.example."] + quick_shop[..2], story: () => {
    process = move_until_switched()
    edit_record("@ MX 3000 10 mx.other.example.")
    set_peer("new", :down)
    wait(4m)
    expect not Peers.is_switched() and finish(process).exit_code == 1
  })
}

const policy = "_mta-sts TXT 60 v=STSv1; id=1"

test "a move that would rename a mail server with an MTA-STS policy is refused" with scenarios {
  exchanger: List<Text> = each(["@ MX 800 10 @"], [])
  record = each(policy, "_MTA-STS CNAME 60 policy.post.example.")
  with_shop(brief_shop[..2] + exchanger + [record], brief_plan, () => {
    expect run_checked(each("plan", "move")) == CommandResult {
      exit_code: 2,
      stderr: "moving-day: mail for shop.example has an MTA-STS policy, so first give its server a name of its own, in the MX record, the policy and the certificate\n",
    }

    expect Peers.version == 1 and Peers.new_host.pages.is_empty()
    expect run_command("status").stderr.contains("no move has begun")
  })
}

test "a move that renames no server with an MTA-STS policy goes ahead" with scenarios {
  (records, exit_code): (List<Text>, Int) = each(
    (["@ MX 800 10 mx.post.example.", policy], 0),
    (["@ MX 800 10 mail", "mail CNAME 60 @", policy], 4),
    (["@ MX 800 10 @", "news MX 60 10 mx.post.example.", "_mta-sts.news TXT 60 v=STSv1"], 4),
  )
  with_shop(brief_shop[..2] + records, brief_plan, () => {
    expect run_checked("plan").exit_code == 0 and run_checked("move").exit_code == exit_code
  })
}

test "an MTA-STS policy stops a new attempt, but not one that has begun or its revert"
    with scenarios {
  with_shop(brief_shop_with_mail, brief_plan, () => {
    move_for(1m)
    edit_record(policy)
    if each(true, false) { expect run_checked("move").exit_code == 4 }
    expect run_checked("revert").exit_code == 0

    refusal = run_checked("move")
    expect refusal.exit_code == 2 and refusal.stderr.contains("has an MTA-STS policy")
    expect has_records(brief_shop_with_mail + [policy])
    expect run_command("status").stdout.starts_with("The move was reverted")
  })
}
