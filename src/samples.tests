// Zones for the tests, written a record to a line, as in "www CNAME 3600 @".
import ./stages { Goal }
import ./zone { Record, Zone }

pub const domain = "shop.example"
pub const old_address = "192.0.2.1"
pub const new_address = "198.51.100.7"

// In a sample, @ is the domain, and a name with no dot at its end is inside it.
pub fn full_name(name: Str) -> Text {
  if name == "@" { domain } else if name.ends_with(".") { name } else { "{name}.{domain}" }
}

fn full_value(kind: Str, value: Str) -> Text {
  match (kind, value.cut(' ')) {
    ("CNAME", _) => full_name(value)
    ("MX", (preference, some(server))) => "{preference} {full_name(server)}"
    else => value.replace("OLD", old_address).replace("NEW", new_address)
  }
}

// Commas separate a record's values.
pub fn record_of(line: Str) -> Record {
  words = line.words().list()
  Record {
    name: full_name(words[0]).trim_suffix("."),
    kind: words[1],
    ttl: words[2].to_int() else panic("a sample's third word is its time"),
    values: words[3..].join(" ").split(',').map(value => full_value(words[1], value.trim())),
  }
}

pub fn zone_of(lines: [Str]) -> Zone {
  var sample = Zone { name: domain, negative_ttl: 600 }
  for line in lines { sample.put(record_of(line)) }
  sample
}

pub fn goal_of(names: [Str]) -> Goal {
  Goal {
    zone: domain,
    names: names.map(name => full_name(name)),
    old_addresses: [old_address, "2001:db8::1"],
    new_addresses: [new_address],
  }
}

// The usual small shop, whose mail is somewhere else.
pub const shop: List<Text> = [
  "@ A 86400 OLD",
  "www CNAME 86400 @",
  "@ MX 3600 10 mx.post.example.",
  "@ TXT 3600 hello",
]

// These describe a generated zone, with few enough names that they often point at each other.
pub table Name | text: Str {
  top          | "@"
  www          | "www"
  mail         | "mail"
  wildcard     | "*"
  unlisted     | "other"
  taken        | "mail-stays"
  outside      | "mx.post.example."
}

pub type Entry = old_host | old_host_by_ipv6 | third_host | alias(Name) | exchanger(Name, Name)

// Puts the entry in the zone, unless it's for a name that can't have it.
pub fn put_entry(edit sample: Zone, name: Name, entry: Entry, ttl: Int) {
  if name is :outside | :unlisted or (name is :top and entry is :alias(_)) { return }

  record = record_of(match entry {
    :old_host => "{name.text} A {ttl} OLD"
    :old_host_by_ipv6 => "{name.text} AAAA {ttl} 2001:DB8:0::1"
    :third_host => "{name.text} A {ttl} 203.0.113.9"
    :alias(target) => "{name.text} CNAME {ttl} {target.text}"
    :exchanger(first, second) => "{name.text} MX {ttl} 20 {second.text}, 10 {first.text}"
  })

  // An alias can't share its name.
  sample.records.retain((key, _) => {
    key.name != record.name or (key.kind != "CNAME" and record.kind != "CNAME")
  })

  sample.put(record)
}

pub fn generated_zone(entries: [(Name, Entry, u16)]) -> Zone {
  var sample = zone_of(["@ A 7200 OLD", "www CNAME 900 @"])
  for (name, entry, ttl) in entries { put_entry(edit sample, name, entry, ttl) }
  sample
}
