import ./samples { old_address, new_address, zone_of }
import ./mixes

test "a lookup follows aliases, however they're spelled" {
  shop = zone_of(["@ A 60 OLD", "WWW CNAME 60 Shop.Example.", "m CNAME 60 www"])
  expect shop.answer("m.shop.example", "A") == :values([old_address])
  expect shop.answer("m.shop.example", "AAAA") == :values([])
}

expect plain_values("AAAA", ["2001:DB8:0::2", "2001:db8::1"]) == ["2001:db8::1", "2001:db8::2"]
expect plain_value("MX", "10  Mail.Shop.Example.") == "10 mail.shop.example"

test "a wildcard answers only for names that don't exist" {
  shop = zone_of(["@ A 60 NEW", "* A 60 OLD", "a.b TXT 60 hello"])
  expect shop.answer("x.y.shop.example", "A") == :values([old_address])
  expect shop.answer(each("b.shop.example", "a.b.shop.example", "c.b.shop.example"), "A")
    == :values([])
}

test "a lookup can leave the zone, or never end" {
  shop = zone_of([
    "@ NS 60 ns.example",
    "www CNAME 60 myshop.example.",
    "lab NS 60 ns.example",
    "a CNAME 60 b",
    "b CNAME 60 a",
  ])
  expect shop.answer("www.shop.example", "A") == :outside("myshop.example")
  expect shop.answer("x.lab.shop.example", "A") == :outside("x.lab.shop.example")
  expect shop.answer("a.shop.example", "A") == :endless
  expect mixes.possible_answers([shop], "a.shop.example", "A") == [:endless]
}

test "an old alias and a new address give an answer that neither version does" {
  before = zone_of(["@ A 60 OLD", "mail CNAME 60 @"])
  after = zone_of(["@ A 60 NEW", "mail A 60 OLD"])
  expect mixes.possible_answers([before, after], "mail.shop.example", "A")
    == [:values([old_address]), :values([new_address])]
}

expect zone_of(["www CNAME 60 @", "www TXT 60 hello"]).crowded_aliases() == ["www.shop.example"]
expect zone_of(["www CNAME 60 @", "@ TXT 60 hello"]).crowded_aliases().is_empty()
