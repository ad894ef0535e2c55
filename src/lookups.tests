import ./samples { domain, goal_of, new_address, old_address, zone_of }

// Asks a service about one name's address, and has it give this reply.
fn survey_of(lines: [Str], name: Str, reply: web.SendResult) -> Survey {
  with Http = web.FakeHttp { replies: [reply] } {
    service = web.Client { site: web.site("https://lookup.example") }
    ask_one(service, zone_of(lines), [Key { name, kind: "A" }])
  }
}

fn saying(address: Str, ttl: Int, via: List<Text> = []) -> web.SendResult {
  web.reply(200, json.encode(Reply { values: [address], via, ttl }))
}

test "a service objects if it has an earlier address, or doesn't answer" {
  expect survey_of(["@ A 300 NEW"], domain, saying(new_address, 300)) == Survey {}
  expect survey_of(["@ A 300 NEW"], domain, saying(old_address, 20)) == Survey {
    objections: ["doesn't see the latest version of the A record of shop.example"],
    unexplained_ttl: 20,
    outdated_ttl: 20,
  }

  expect survey_of(
    ["@ A 300 NEW"],
    domain,
    each(web.reply(500), web.reply(200, "\{}")),
  ).objections.size == 1
}

test "a remembered alias is an objection, even with the right address" {
  reply = saying(old_address, 60, via: [domain])
  expect survey_of(["@ A 60 OLD", "mail A 60 OLD"], "mail.shop.example", reply).objections.size == 1
  expect survey_of(["@ A 60 OLD", "mail CNAME 60 @"], "mail.shop.example", reply) == Survey {}
}

test "a time that's longer than the record's own is noticed" {
  expect survey_of(["@ A 300 OLD"], domain, saying(old_address, 80_000)).unexplained_ttl == 80_000
}

test "a delegated name's mail servers are noted" {
  with Http = web.FakeHttp { replies: [saying("10 Shop.Example.", 60)] } {
    service = web.Client { site: web.site("https://lookup.example") }
    asked = [Key { name: "lab.shop.example", kind: "MX" }]
    expect ask_one(service, zone_of(["lab NS 60 ns.example."]), asked).leads
      == [Lead { name: "lab.shop.example", to: :mail_servers([domain]) }]
  }
}

fn old_host_by(via: [Text]) -> Destination {
  :addresses(Reply { values: [old_address], via, ttl: 60 })
}

test "an outside mail server is asked about, to learn where it is" {
  lines = ["@ A 300 OLD", "@ MX 60 10 mx.post.example."]
  asked = questions(zone_of(lines), zone_of(lines), goal_of(["@"]))
  expect asked.map(key => "{key.name} {key.kind}") == [
    "shop.example MX",
    "shop.example A",
    "shop.example AAAA",
    "mx.post.example A",
    "mx.post.example AAAA",
  ]
  expect survey_of(lines, "mx.post.example", saying(old_address, 60)).leads
    == [Lead { name: "mx.post.example", to: old_host_by([]) }]
}

test "an answer about an alias shows where its outside name leads, if it went that way" {
  (lines, name) = (["@ A 300 OLD", "mail CNAME 60 mx.post.example."], "mail.shop.example")
  expect survey_of(lines, name, saying(old_address, 60, via: [
    "MX.post.example.", "box.example",
  ])).leads == [Lead { name: "mx.post.example", to: old_host_by(["box.example"]) }]
  expect survey_of(lines, name, saying(old_address, 60, via: [domain])).leads.is_empty()
}
