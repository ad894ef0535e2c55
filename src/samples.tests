// Zones for the tests, written a record to a line, as in "www CNAME 3600 @".
import ./zone { Record, Zone }

pub const domain = "shop.example"
pub const old_address = "192.0.2.1"
pub const new_address = "198.51.100.7"

// In a sample, @ is the domain, and a name with no dot at its end is inside it.
pub fn full_name(name: Str) -> Text {
  if name == "@" { domain } else if name.ends_with(".") { name } else { "{name}.{domain}" }
}

fn full_value(kind: Str, value: Str) -> Text {
  match (kind, value.cut(' ')) {
    ("CNAME", _) => full_name(value)
    ("MX", (preference, some(server))) => "{preference} {full_name(server)}"
    else => value.replace("OLD", old_address).replace("NEW", new_address)
  }
}

// Commas separate a record's values.
pub fn record_of(line: Str) -> Record {
  words = line.words().list()
  Record {
    name: full_name(words[0]),
    kind: words[1],
    ttl: words[2].to_int() else panic("a sample's third word is its time"),
    values: words[3..].join(" ").split(',').map(value => full_value(words[1], value.trim())),
  }
}

pub fn zone_of(lines: [Str]) -> Zone {
  var sample = Zone { name: domain, negative_ttl: 600 }
  for line in lines { sample.put(record_of(line)) }
  sample
}
