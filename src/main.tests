// Whole moves and reverts, whatever fails on the way. The tests of each subject are in src/scenes/.
import tasks
import server/scenarios { Peers, run_command, set_peer, start_command, wait }
import ./plans { TestPlan, brief_plan }
import ./samples { Entry, Name, generated_zone, record_of, shop }
import ./scenes/helpers/outcomes { edits_in, has_records }
import ./scenes/helpers/runs { finish, run_checked, stop }
import ./scenes/helpers/shops { brief_shop, brief_shop_with_mail, with_shop }
import ./world { World }

with Peers = World {}

test "a shop whose mail is elsewhere moves, and can then cancel the old host" with scenarios {
  with_shop(shop, story: () => {
    started = world.now()
    result = run_checked("move")
    expect result.exit_code == 0 and result.stdout.contains("The old host can be canceled.")
    expect 24h + 30m < world.now() - started < 24h + 45m
    expect Peers.records == (["@ A 86400 NEW"] + shop[1..]).map(line => record_of(line))

    // The answer stays the same once the old host is gone.
    set_peer("old", :down, optional: true)
    expect result.stdout.ends_with(run_command(each("move", "status")).stdout)
  })
}

test "whatever fails, a move can be finished, and keeps the rules" with scenarios {
  set_time_limit(240s)
  (records, exit_code) = each((brief_shop, 0), (brief_shop_with_mail, 4))
  with_shop(records, brief_plan, () => {
    first = simulate(() => run_checked("move"))
    second = run_checked("move")
    expect second.exit_code == exit_code and edits_in(first.stdout + second.stdout).is_empty()
    expect Peers.records.has(record_of("@ A 1000 NEW"))
  })
}

test "whatever fails, a revert can be finished, and nothing changes afterward" with scenarios {
  set_time_limit(240s)
  with_shop(brief_shop_with_mail, brief_plan, () => {
    expect run_checked("move").exit_code == 4
    _ = simulate(() => run_checked("revert"))
    expect run_checked("revert").exit_code == 0
    wait(5m)
    expect has_records(brief_shop_with_mail)
  })
}

// Times of up to 17 minutes fall on both sides of the shortened time, and of an absence's.
type ShortEntries = List<(Name, Entry, u8)> where it.size <= 8

type ChangeCount = Int where 1 <= it <= 5

test "any zone is moved and put back, with its mail watched at every change" (
  entries: ShortEntries,
  changes_before_revert: ChangeCount,
) with scenarios {
  set_time_limit(240s)
  original = generated_zone(entries.map(((name, entry, time)) => (name, entry, u16(time) * 4)))
  with_shop([], TestPlan { ..brief_plan, also_gets_mail: ["mail.shop.example"] }, () => {
    Peers.records = original.records.values()
    if run_command("plan").exit_code == 2 {
      expect run_checked("move").exit_code == 2 and Peers.version == 1
      return
    }

    // A move makes four changes, so with five it runs to its end.
    process = start_command("move")
    while process.exit_code() is none and Peers.version <= changes_before_revert { wait(20s) }
    if changes_before_revert == 5 {
      is_needed = Peers.records.any(record => {
        record.values.any(value => value is "192.0.2.1" | "2001:DB8:0::1")
      })

      expect finish(process).exit_code == if is_needed { 4 } else { 0 }
    } else if process.exit_code() is none {
      stop(process)
    }

    expect run_checked("revert").exit_code == 0
    expect Set.of(Peers.records) == Set.of(original.records.values())
  })
}

test "of two moves started together, one does the work and the other is refused" with scenarios {
  with_shop(brief_shop, brief_plan, () => {
    results = simulate(only: [], () => tasks.map_index(2, _ => run_checked("move")))
    expect results.map(result => result.exit_code).sorted() == [0, 2]
    expect Peers.version == 5
  })
}

test "each token goes only to its own service" with scenarios {
  with_shop(brief_shop, brief_plan, () => {
    expect run_checked("NAME_SERVICE_TOKEN=a OLD_HOST_TOKEN=b NEW_HOST_TOKEN=c move").exit_code == 0
    expect Peers.tokens_seen == Set.of<(Text, Text?)>([
      ("names", "Bearer a"),
      ("old", "Bearer b"),
      ("new", "Bearer c"),
      ("near", none),
      ("far", none),
    ])
  })
}
