import ./samples { zone_of }

test "a step keeps what someone else has added, edited or removed" {
  from = zone_of(["@ A 300 OLD", "www A 300 OLD", "m A 300 OLD"])
  to = zone_of(["@ A 300 NEW", "www A 300 NEW", "m A 300 NEW"])
  live = zone_of(["@ A 300 OLD", "www A 300 203.0.113.9", "@ TXT 60 new"])
  expect apply(live, from, to) == zone_of(["@ A 300 NEW", "www A 300 203.0.113.9", "@ TXT 60 new"])
}

test "a record whose time or spelling alone was edited is still changed" {
  from = zone_of(["@ MX 300 10 held"])
  to = zone_of(["@ MX 7200 10 Shop.Example."])
  expect apply(zone_of([each("@ MX 60 10 HELD", "@ MX 60 10 @")]), from, to) == to
}
