import ./samples { domain, zone_of }

fn diverted(before: [Str], after: [Str]) -> Text? {
  diverted_name(zone_of(before), zone_of(after), [])
}

test "mail that's handled elsewhere isn't touched by a move" {
  mx = "@ MX 60 10 mx.post.example., 20 mx2.post.example."
  expect diverted(["@ A 60 OLD", mx], ["@ A 60 NEW", mx]) is none
  expect diverted(["@ A 60 OLD", "@ MX 60 0 ."], ["@ A 60 NEW", "@ MX 60 0 ."]) is none
}

test "mail follows a moved name, whether directly, by an alias or for want of an MX record" {
  (mx, alias) = each(
    ("@ MX 60 10 @", "x TXT 60 none"),
    ("@ MX 60 10 mail", "mail CNAME 60 @"),
    ("@ MX 60 10 mail", "* CNAME 60 @"),
    ("@ MX 60 10 mx.post.example., 20 @", "x TXT 60 none"),
    ("@ TXT 60 none", "x TXT 60 none"),
  )
  expect diverted(["@ A 60 OLD", mx, alias], ["@ A 60 NEW", mx, alias]) == domain
}

test "changing the mail record and the address together isn't safe, but one at a time is" {
  start = ["@ A 60 OLD", "@ MX 60 10 @", "held A 60 OLD"]
  middle = ["@ A 60 OLD", "@ MX 60 10 held", "held A 60 OLD"]
  end = ["@ A 60 NEW", "@ MX 60 10 held", "held A 60 OLD"]
  expect diverted(start, end) == domain
  expect diverted(start, middle) is none and diverted(middle, end) is none
}

test "a mail server's new name has to exist before it's used" {
  expect diverted(
    ["@ A 60 OLD", "@ MX 60 10 @"],
    ["@ A 60 OLD", "@ MX 60 10 held", "held A 60 OLD"],
  ) == domain
}

test "a new IPv6 address diverts mail too" {
  expect diverted(["@ A 60 OLD"], ["@ A 60 OLD", "@ AAAA 60 2001:db8::7"]) == domain
}

test "a name with no MX record gets mail only if it's listed" {
  before = zone_of(["@ MX 60 0 .", "store A 60 OLD"])
  after = zone_of(["@ MX 60 0 .", "store A 60 NEW"])
  expect diverted_name(before, after, []) is none
  expect diverted_name(before, after, ["store.shop.example"]) == "store.shop.example"
}

expect servers(zone_of(["@ MX 60 10 mail"]), domain) == ["mail.shop.example"]
expect servers(zone_of(["@ A 60 OLD"]), domain) == [domain]
expect servers(zone_of(["@ MX 60 0 ."]), domain).is_empty()
