// Records that someone else edits during a move.
import server/scenarios { Peers, start_command, wait }
import /src/plans { brief_plan }
import /src/samples { record_of }
import /src/world { LateEdit, World }
import /src/zone
import ./helpers/changes { edit_outside, edit_record, take_down }
import ./helpers/outcomes { edits_in }
import ./helpers/runs { finish, move_for, move_until_switched, run_checked }
import ./helpers/shops { brief_shop, brief_shop_with_mail, quick_shop, with_shop }

with Peers = World {}

test "each edit by someone else is told of once, in order of name and type" with scenarios {
  others: List<Text> = ["office TXT 60 hello", "office A 60 203.0.113.9"]
  with_shop(quick_shop + others, story: () => {
    process = start_command("move")
    wait(1m)
    edit_record("office A 60 203.0.113.10")
    edit_record("Blog txt 60 hello")
    Peers.publish(Peers.records.filter(record => record != record_of(others[0])))
    wait(15m)
    first: List<Text> = [
      "blog.shop.example TXT",
      "office.shop.example A",
      "office.shop.example TXT",
    ]
    expect edits_in(process.stdout()) == first

    edit_record(each("office A 60 203.0.113.11", "office A 90 203.0.113.10"))
    result = finish(process)
    expect result.exit_code == 0 and edits_in(result.stdout) == first + ["office.shop.example A"]
  })
}

test "an edit while the command is stopped is told of by the next move or revert" with scenarios {
  with_shop(brief_shop_with_mail, brief_plan, () => {
    move_for(each(1m, 19m, 2h))
    edit_record("blog TXT 60 hello")
    expect edits_in(run_checked(each("move", "revert")).stdout) == ["blog.shop.example TXT"]
    expect edits_in(run_checked("revert").stdout).is_empty()
  })
}

test "an edit between two attempts is told of by the second" with scenarios {
  with_shop(brief_shop, brief_plan, () => {
    move_for(1m)
    expect run_checked("revert").exit_code == 0
    edit_record("blog TXT 60 hello")
    expect edits_in(run_checked("move").stdout) == ["blog.shop.example TXT"]
  })
}

test "an edit that stops the move is told of once, and so is undoing it" with scenarios {
  with_shop(brief_shop, brief_plan, () => {
    move_for(19m)
    edit_record("news MX 60 10 @")
    refusal = run_checked("revert")
    expect refusal.exit_code == 2 and edits_in(refusal.stdout) == ["news.shop.example MX"]
    expect edits_in(run_checked("revert").stdout).is_empty()

    Peers.publish(Peers.records.filter(record => record.name != "news.shop.example"))
    result = run_checked("revert")
    expect result.exit_code == 0 and edits_in(result.stdout) == ["news.shop.example MX"]
  })
}

test "the move's own change isn't taken for an edit, even if its reply is lost" with scenarios {
  // A move makes four changes, and its revert three.
  Peers.lost_reply = (each(1..=7), each(0, 500, 502, 503, 504))
  with_shop(brief_shop_with_mail, brief_plan, () => {
    (moved, reverted) = (run_checked("move"), run_checked("revert"))
    output = moved.stdout + reverted.stdout
    expect output.contains("can't change the name records") and edits_in(output).is_empty()
    expect moved.exit_code == 4 and reverted.exit_code == 0
  })
}

test "an edit just after a lost reply is told of, even if it undoes part of the change"
    with scenarios {
  Peers.lost_reply = (3, 0)
  with_shop(["@ A 1000 OLD", "www A 1000 OLD", "@ MX 800 10 mx.post.example."], brief_plan, () => {
    process = move_until_switched()
    edit_record(each("www A 100 OLD", "www A 7 NEW"))
    expect edits_in(finish(process).stdout) == ["www.shop.example A"]
  })
}

test "mail that's pointed at the old host during the last look keeps it needed" with scenarios {
  with_shop(quick_shop, story: () => {
    process = move_until_switched()
    records: List<zone.Record> = [record_of("mail A 60 OLD"), record_of("@ MX 60 10 mail")]
    Peers.late_edit = LateEdit { records, request: "old GET pages index.html" }

    result = finish(process)
    expect result.exit_code == 4 and not Peers.remembers_the_past()
    expect edits_in(result.stdout) == ["mail.shop.example A", "shop.example MX"]
    expect result.stdout.contains("  Your mail server, mail.shop.example, is on it.")
  })
}

table LateRecord | line: Str                        | exit_code: Int {
  note           | "@ TXT 60 hello"                 | 0
  other_mail     | "@ MX 60 10 mx.other.example."   | 0
  outside_mail   | "@ MX 60 10 mx.oldhost.example." | 4
  other_name     | "ftp A 60 OLD"                   | 4
  site           | "@ A 900 OLD"                    | 4
}

test "an edit during any request of a move's last run is named, waited out and in the report"
    with scenarios {
  (late, skipped) = (each(LateRecord.all), each(0..30))
  record = record_of(late.line)
  edit_outside("mx.oldhost.example. A 60 OLD")
  with_shop(brief_shop, brief_plan, () => {
    process = move_until_switched()
    Peers.old_host.pages["late.html"] = "old"
    Peers.new_host.pages["late.html"] = "new"
    expect finish(process).exit_code == 4
    take_down("late.html")

    Peers.late_edit = LateEdit { records: [record], skipped }
    result = run_checked("move")
    if Peers.late_edit is not none { return }

    expect skipped < 29  // So every request has been tried.
    named = "{record.name} {record.kind}"
    expect result.exit_code == late.exit_code and not Peers.remembers_the_past()
    expect edits_in(result.stdout) == [named] and result.stdout.contains("\n  {named}: ")
  })
}
