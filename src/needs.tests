import ./samples { goal_of, old_address, zone_of }

fn needs_of(lines: [Str], leads: [Lead] = []) -> List<Need> {
  find(zone_of(lines), goal_of(["@"]), leads, LastLook {})
}

test "nothing needs the old host once only a note mentions it" {
  expect needs_of(["@ A 60 NEW", "@ TXT 60 v=spf1 ip4:OLD -all"]).is_empty()
}

test "mail, another name, an IPv6 address or a hint can each need it" {
  expect needs_of([
    "@ MX 60 10 mail",
    "mail CNAME 60 box",
    "box A 60 OLD",
    "ftp AAAA 60 2001:DB8:0:0::1",
    "www HTTPS 60 1 . ipv4hint=OLD",
  ]) == [:mail("box.shop.example"), :name("ftp.shop.example"), :name("www.shop.example")]
}

test "a mail server with an outside name can be the old host" {
  reply = lookups.Reply { values: [old_address], via: [], ttl: 0 }
  lead = Lead { name: "mx.oldhost.example", to: :addresses(reply) }
  expect needs_of(["@ A 60 NEW", "@ MX 60 10 mx.oldhost.example."], [lead, lead])
    == [:mail("mx.oldhost.example")]
}
