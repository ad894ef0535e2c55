// Putting the records back.
import server/scenarios { Peers, run_command, set_peer, start_command, wait }
import /src/plans { brief_plan }
import /src/samples { record_of }
import /src/world { World }
import ./helpers/changes { edit_record }
import ./helpers/outcomes { has_records }
import ./helpers/runs { finish, move_until_switched, run_checked, stop_with_switch_in_doubt }
import ./helpers/shops { brief_shop, quick_shop, untidy_shop, with_shop }

with Peers = World {}

test "the owner can revert at any point" with scenarios {
  with_shop(untidy_shop, story: () => {
    process = start_command("move")
    wait(each(10m, 33m, 40m, 70m, 2h))
    if process.exit_code() is none {
      expect run_command("revert").stderr.contains("already running")
      process.signal(:int)
      _ = finish(process)
    }

    expect run_checked("revert").exit_code == 0 and has_records(untidy_shop)
    expect run_command("status").stdout.starts_with("The move was reverted, as you asked.")
  })
}

test "a revert keeps someone else's edits, and lists them" with scenarios {
  with_shop(quick_shop, story: () => {
    process = move_until_switched()
    Peers.publish(Peers.records + [record_of("@ TXT 60 verified")])
    set_peer("new", :down)
    expect finish(process).stdout.contains("else:\n  shop.example TXT: (none) -> verified\n")
    expect has_records(quick_shop + ["@ TXT 60 verified"])
  })
}

test "an alias with a signature beside it doesn't keep visitors at a failing host" with scenarios {
  with_shop(quick_shop, story: () => {
    process = move_until_switched()
    edit_record("x CNAME 60 other.example.")
    edit_record("x RRSIG 60 signature")
    set_peer("new", :down)
    expect finish(process).exit_code == 1 and not Peers.is_switched()
  })
}

test "visitors aren't sent back to an old host that's gone" with scenarios {
  with_shop(quick_shop, story: () => {
    expect run_checked("move").exit_code == 0
    set_peer("old", :down)
    expect run_checked("revert").exit_code == 3 and Peers.is_switched()
  })
}

test "a switch that arrives late can't undo a revert" with scenarios {
  with_shop(brief_shop, brief_plan, () => {
    stop_with_switch_in_doubt()

    expect run_command("status").stdout.contains("The next change may have been made too")

    // The late change arrives just after the revert's first look at the zone, or after its end.
    Peers.releases_on_read = each(true, false)
    expect run_checked("revert").exit_code == 0
    Peers.release_change()
    expect has_records(brief_shop) and Peers.was_switched == Peers.releases_on_read
  })
}

test "a switch that was never confirmed, and then partly edited, is finished or undone"
    with scenarios {
  records: List<Text> = ["@ A 1000 OLD", "www A 1000 OLD", "@ MX 800 10 mx.post.example."]
  with_shop(records, brief_plan, () => {
    stop_with_switch_in_doubt()
    Peers.release_change()
    edit_record(each("www A 100 OLD", "www A 7 NEW"))

    // A run in between finds the change, but gets no further.
    if each(true, false) {
      set_peer("far", :down)
      expect run_checked("move").exit_code == 3
      set_peer("far", :ok)
    }

    if each(true, false) {
      expect run_checked("move").exit_code == 0
    } else {
      result = run_checked("revert")
      expect result.exit_code == 0 and has_records(records)
      expect result.stdout.contains("look there for orders")
    }
  })
}
