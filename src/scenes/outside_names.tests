// Names in other people's zones that lead to the old host, or used to.
import server/scenarios {
  Behavior, Peers, run_command, set_peer, set_peer_behavior, start_command, wait,
}
import /src/plans { brief_plan }
import /src/report
import /src/samples { domain, record_of }
import /src/world { World }
import ./helpers/changes { edit_outside, edit_record }
import ./helpers/runs { RunTime, expect_cancel_at, move_for, run_checked }
import ./helpers/shops { brief_shop, quick_shop, with_shop }

with Peers = World {}

test "a record that names the old host, and not its address, keeps it needed" with scenarios {
  line = each(
    "blog CNAME 60 web.oldhost.example.",
    "_sip._tcp SRV 60 0 5 5060 web.oldhost.example.",
    "@ HTTPS 60 0 web.oldhost.example.",
    "@ HTTPS 60 1 Web.OldHost.example. alpn=h2",
    "_api SVCB 60 1 web.oldhost.example. port=8443",
    "blog ALIAS 60 web.oldhost.example.",
  )
  Peers.outside = [record_of("web.oldhost.example. A 60 OLD")]
  with_shop(brief_shop + [line], brief_plan, () => {
    result = run_checked("move")
    expect result.exit_code == 4
      and result.stdout.contains("  web.oldhost.example still leads to it.")
  })
}

test "an outside alias can't hide an address that the plan doesn't list" with scenarios {
  Peers.outside = [record_of("web.oldhost.example. A 60 192.0.2.9")]
  aliases: List<Text> = ["www CNAME 60 web.oldhost.example.", "blog CNAME 60 web.oldhost.example."]
  with_shop(["@ A 1000 OLD", "@ MX 800 10 mx.post.example."] + aliases, brief_plan, () => {
    result = run_checked("move")
    expect result.exit_code == 2 and result.stderr.contains("www.shop.example leads to 192.0.2.9")
    expect Peers.version == 1
  })
}

test "a name only moves if the plan lists its address, however it gets it" with scenarios {
  (aliases, owner): (List<Text>, Text) = each(
    ([], "www"),
    (["www CNAME 60 box"], "box"),
    (["www CNAME 60 web.oldhost.example."], "web.oldhost.example."),
    (["www CNAME 60 box", "box CNAME 60 web.oldhost.example."], "web.oldhost.example."),
    (["www CNAME 60 edge.example.", "edge.example. CNAME 60 web.example."], "web.example."),
  )
  (address, is_listed) = each(
    ("A 60 OLD", true),
    ("A 60 192.0.2.9", false),
    ("AAAA 60 2001:DB8:0::1", true),
    ("AAAA 60 2001:db8::9", false),
  )
  lines = brief_shop.filter(line => not line.starts_with("www")) + aliases + ["{owner} {address}"]
  Peers.outside =
    lines.map(line => record_of(line)).filter(record => not record.name.ends_with(domain))
  with_shop(lines.filter(line => record_of(line).name.ends_with(domain)), brief_plan, () => {
    result = run_checked("move")
    expect Peers.is_switched() == is_listed
    expect result.stderr.contains("which the plan doesn't list") == not is_listed
  })
}

// The move has ended with 4, as the outside mail server has the old host's address.
fn with_outside_mail_at_old_host(more_records: [Text] = [], story: fn()) {
  edit_outside("mx.post.example. A 14400 OLD")
  with_shop(quick_shop + more_records, story: () => {
    expect run_checked("move").exit_code == 4
    wait(24h)
    story()
  })
}

test "an outside mail server that has left the old host is waited out" with scenarios {
  (ttl, waited) = each((300, 14460s), (20000, 20060s))
  with_outside_mail_at_old_host(story: () => {
    edit_outside("mx.post.example. A {ttl} 203.0.113.25")
    started = world.now()
    if each(false, true) { move_for(2h) }
    expect_cancel_at(started + waited)
  })
}

test "an outside name's wait starts when every lookup service has answered" with scenarios {
  with_outside_mail_at_old_host(story: () => {
    edit_outside("mx.post.example. A 300 203.0.113.25")
    set_peer("far", :down)
    expect run_checked("move").exit_code == 3

    // The service takes 35 seconds over its seven answers.
    set_peer_behavior("far", Behavior { delay: 5s })
    started = world.now()
    move_for(1m)
    set_peer_behavior("far", Behavior {})

    // A longer time that's only shown later doesn't count.
    edit_outside("mx.post.example. A 90000 203.0.113.25")
    expect_cancel_at(started + 35s + 14460s)
  })
}

test "an outside name isn't waited for once the zone no longer points at it" with scenarios {
  with_outside_mail_at_old_host(story: () => {
    if each(false, true) {
      edit_outside("mx.post.example. A 300 203.0.113.25")
      move_for(1m)
    }

    edit_record("@ MX 60 10 mx.other.example.")
    expect_cancel_at(world.now() + 2m)
  })
}

test "an outside name holds up neither a revert nor a report that keeps the old host"
    with scenarios {
  (command, exit_code) = each(("move", 4), ("revert", 0))
  with_outside_mail_at_old_host(["blog A 60 OLD"], () => {
    edit_outside("mx.post.example. A 300 203.0.113.25")
    expect start_command(command).wait_for_exit(1h) == exit_code
  })
}

test "the wait for an outside name leaves the hosts alone, but notices if the name goes back"
    with scenarios {
  with_outside_mail_at_old_host(story: () => {
    edit_outside("mx.post.example. A 300 203.0.113.25")
    process = start_command("move")
    wait(1m)
    until = process.stdout().cut_text("Waiting until ").1 else panic("it says that it's waiting")
    expect run_command("status").stdout.contains("can be remembered until {until.cut(',').0}.")

    set_peer("old", :down, optional: true)
    wait(2h)
    set_peer("old", :ok)
    edit_outside("mx.post.example. A 300 OLD")
    expect process.wait_for_exit(20m) == 4
  })
}

test "an outside name that only a refused move saw at the old host is waited out" with scenarios {
  edit_outside("mx.post.example. CNAME 60 www")
  Peers.far_least_ttl = 14400
  with_shop(quick_shop, story: () => {
    expect run_checked("move").exit_code == 2
    edit_outside("mx.post.example. A 300 203.0.113.25")
    Peers.far_least_ttl = 0
    expect_cancel_at(world.now() + 14460s)
  })
}

test "whatever fails, an outside name that has left the old host is waited out" with scenarios {
  set_time_limit(240s)
  edit_outside("mx.post.example. A 1500 OLD")
  with_shop(brief_shop, brief_plan, () => {
    expect run_checked("move").exit_code == 4
    wait(24h)
    edit_outside("mx.post.example. A 30 203.0.113.25")
    started = world.now()
    simulate(() => move_for(1m))
    expect run_checked("move").exit_code == 0 and world.now() >= started + 1500s
  })
}

table OutsideName | host: Str            | pointer: Str {
  mail            | "mx.post.example."   | "news MX 60 10 mx.post.example."
  blog            | "web.other.example." | "blog CNAME 60 web.other.example."
}

table OutsideTime | ttl: Int {
  long            | 9000
  medium          | 3000
  short           | 30
}

type OutsideEvent =
  | give_address(OutsideName, is_elsewhere: Bool, OutsideTime)
  | toggle_pointer(OutsideName)
  | move(RunTime)
  | move_with_lookups_down
  | revert

type OutsideEvents = List<OutsideEvent> where it.size <= 8

// Until when each name's address at the old host can be remembered, if the program was shown it.
data Senders { remember_until: Map<Text, Moment> = Map() }

fn Senders.give_address(edit self, name: OutsideName, is_elsewhere: Bool, time: OutsideTime) {
  for record in copy Peers.outside {
    if "{record.name}." == name.host
        and record.values == [samples.old_address]
        and Peers.shown.has(record) {
      edit until = @remember_until.get_or_insert(record.name, world.now())
      until = max(until, world.now() + 1s * record.ttl)
      _ = Peers.shown.swap_remove(record)
    }
  }

  edit_outside("{name.host} A {time.ttl} {if is_elsewhere { "203.0.113.25" } else { "OLD" }}")
}

fn Senders.act(edit self, event: OutsideEvent) {
  match event {
    :give_address(name, is_elsewhere, time) => @give_address(name, is_elsewhere, time)
    :toggle_pointer(name) => {
      pointer = record_of(name.pointer)
      others = Peers.records.filter(record => record != pointer)
      Peers.publish(if Peers.records.has(pointer) { others } else { others + [pointer] })
    }
    :move(length) => move_for(length.time)
    :move_with_lookups_down => {
      for peer in ["near", "far"] { set_peer(peer, :down, optional: true) }
      move_for(1m)
      for peer in ["near", "far"] { set_peer(peer, :ok, optional: true) }
    }
    :revert => _ = run_checked("revert")
  }
}

test "it never says to cancel while an outside name that it saw at the old host can be remembered" (
  times: (OutsideTime, OutsideTime),
  first_run: RunTime,
  events: OutsideEvents,
) with scenarios {
  set_time_limit(240s)
  opening: List<OutsideEvent> = [
    :give_address(:mail, false, times.0),
    :give_address(:blog, false, times.1),
    :move(first_run),
  ]
  ending: List<OutsideEvent> = [
    :give_address(:mail, true, :short),
    :give_address(:blog, true, :short),
    :move(:to_the_end),
  ]
  with_shop(brief_shop + [OutsideName.blog.pointer], brief_plan, () => {
    var senders = Senders {}
    for event in opening + events + ending {
      senders.act(event)
      if run_command("status").stdout.contains("can be canceled") { break }
    }

    said = run_command("status").stdout.cut_text("was forgotten by ").1 else panic("it never ended")
    for name in Peers.records.flat_map(record => record.targets()) {
      if senders.remember_until.get(name) is some(until) { expect said >= report.time(until) }
    }
  })
}
