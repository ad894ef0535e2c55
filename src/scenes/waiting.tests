// Waiting until earlier records are forgotten, and until the lookup services agree.
import server/scenarios { Peers, run_command, set_peer, start_command, wait }
import /src/plans { TestPlan }
import /src/samples { record_of }
import /src/world { World }
import ./helpers/changes { write_plan }
import ./helpers/runs { finish, move_for, move_until_switched, run_checked, stop }
import ./helpers/shops { quick_shop, with_shop }

with Peers = World {}

test "a lookup service that keeps records too long holds up the verdict" with scenarios {
  Peers.far_lag = 50m
  with_shop(quick_shop, story: () => {
    process = move_until_switched()
    wait(54m)
    expect process.exit_code() is none
    expect process.stdout().contains("lookup service 2 doesn't see the latest version")
    expect finish(process).exit_code == 0
  })
}

test "a lookup service that's down pauses the move, and a later run finishes it" with scenarios {
  with_shop(quick_shop, story: () => {
    process = move_until_switched()
    (peer, number) = each(("near", 1), ("far", 2))
    set_peer(peer, :down)
    result = finish(process)
    expect result.exit_code == 3 and result.stderr.contains("lookup service {number} didn't answer")
    expect run_command("status").stdout.contains("Keep the old host.")

    set_peer(peer, :ok)
    expect run_checked("move").exit_code == 0
  })
}

test "times that were shortened just before the move are still waited out" with scenarios {
  // Either the plan says so, or a lookup service still has the earlier record.
  is_in_plan = each(true, false)
  Peers.far_lag = if is_in_plan { none } else { 0s }
  plan = TestPlan { earlier_ttl_seconds: if is_in_plan { 20000 } else { none } }
  with_shop(["@ A 20000 OLD"] + quick_shop[1..], plan, () => {
    Peers.publish(quick_shop.map(line => record_of(line)))
    expect run_checked("move").exit_code == 0
  })
}

test "a long time that a lookup service shows once, at any stage, is waited out" with scenarios {
  // The owner's own change makes version 2, and the move makes four more.
  Peers.version_to_lag_once = each(2..=6)
  with_shop(["@ A 20000 OLD"] + quick_shop[1..], story: () => {
    Peers.publish(quick_shop.map(line => record_of(line)))
    expect run_checked("move").exit_code == 0 and Peers.version_to_lag_once is none
  })
}

test "a lookup service that always shows a long time can't make a run go on for ever"
    with scenarios {
  (lag, exit_code) = each((0s, 0), (1000h, 3))
  Peers.far_lag = lag
  Peers.far_least_ttl = each(30, 3600)
  with_shop(quick_shop, story: () => {
    started = world.now()
    expect run_checked("move").exit_code == exit_code and world.now() - started < 5h
  })
}

test "an earlier time that's added to the plan at any point is waited out" with scenarios {
  with_shop(["@ A 20000 OLD"] + quick_shop[1..], story: () => {
    Peers.publish(quick_shop.map(line => record_of(line)))
    process = start_command("move")
    started = world.now()
    wait(each(1m, 33m, 50m, 63m, 2h))
    if process.exit_code() is none { stop(process) }

    write_plan(TestPlan { earlier_ttl_seconds: 20000 })
    expect run_checked("move").exit_code == 0

    // It's counted from the start of the move, and not from when the plan was changed.
    expect world.now() - started < 20000s + 45m
  })
}

test "this computer's clock can't cut a wait short" with scenarios {
  with_shop(["@ A 20000 OLD"] + quick_shop[1..], story: () => {
    process = start_command("move")
    wait(1m)
    scenarios.move_clock(48h)
    expect finish(process).exit_code == 0
  })
}

test "a second attempt waits for what the first one published" with scenarios {
  with_shop(["@ A 20000 OLD"] + quick_shop[1..], story: () => {
    move_for(1m)

    // The owner shortens the time herself, so nothing that's published now shows the long one.
    shortened = (["@ A 60 OLD"] + quick_shop[1..]).map(line => record_of(line))
    expect run_checked("revert").exit_code == 0
    Peers.publish(shortened)
    expect run_checked("move").exit_code == 0
  })
}
