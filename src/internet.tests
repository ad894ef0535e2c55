// A model of what other computers may remember, and of where they could send mail. It shares no
// logic with the program, and only knows names that are at most one level below the domain.
import ./samples { domain }
import ./zone { Record }

pub const negative_ttl = 600

// A version of the zone that's been replaced.
pub data Past { records: List<Record>, replaced_at: Moment }

pub data Internet {
  records: List<Record>,
  past: List<Past> = [],
  outside: List<Record> = [],  // other people's records
  now: Moment,
}

// A record that isn't there has no values, and is remembered like any other.
fn find(records: [Record], name: Str, kind: Str) -> Record {
  exists = name == domain or records.any(each => each.name == name)
  owner: Text = if exists { name } else { "*.{domain}" }
  found = records.first_where(
    each => each.name == owner and (each.kind == kind or each.kind == "CNAME")
  ) else return Record { name, kind, ttl: negative_ttl, values: [] }

  Record { ..found, name }
}

// Returns every version of a record that some computer could be using, oldest first.
pub fn Internet.remembered(self, name: Str, kind: Str) -> List<Record> {
  if not name.ends_with(domain) { return [find(@outside, name, kind)] }

  @past.filter_map(past => {
    record = find(past.records, name, kind)
    if @now < past.replaced_at + 1s * record.ttl { record } else { none }
  }) + [find(@records, name, kind)]
}

// Returns the oldest version of a record that some computer could be using, with the time that it
// has left.
pub fn Internet.oldest(self, name: Str, kind: Str, lag: Duration) -> Record {
  if not name.ends_with(domain) { return find(@outside, name, kind) }

  for past in @past {
    record = find(past.records, name, kind)
    left = past.replaced_at + 1s * record.ttl - @now
    if left + lag > 0s { return Record { ..record, ttl: max(left.seconds(), 0) } }
  }

  find(@records, name, kind)
}

// Returns each list of values that a lookup could end with. An outside name that the test has given
// no records stands for its own address.
fn Internet.possible_values(self, name: Str, kind: Str) -> List<List<Text>> {
  var found = List<List<Text>>(), asked: List<Text> = [name], at = 0
  while at < asked.size {
    for record in @remembered(copy asked[at], kind) {
      if record.kind != kind {
        asked.push_unique(record.values[0].trim_suffix("."))
      } else if record.values.is_empty() and not record.name.ends_with(domain) {
        found.push_unique(["0 {record.name}"])
      } else {
        found.push_unique(record.values)
      }
    }

    at += 1
  }

  found.sorted()
}

// Returns each list of servers that a sender could try for this name. A server has its preference,
// and every IPv4 and IPv6 address that it could be given.
pub fn Internet.routes(self, name: Str) -> Set<List<Text>> {
  Set.of(@possible_values(name, "MX").map(values => {
    exchanges: List<Text> = if values.is_empty() { ["0 {name}"] } else { values }
    exchanges
      .map(exchange => {
        words = exchange.words().list()
        server = words[1].trim_suffix(".")
        "{words[0]} {@possible_values(server, "A")} {@possible_values(server, "AAAA")}"
      })
      .sorted()
  }))
}

fn Internet.every_record(self) -> List<Record> {
  @past.flat_map(past => copy past.records) + @records
}

fn Internet.every_name(self) -> List<Text> {
  Set.of([domain] + @every_record().map(record => copy record.name)).keys()
}

fn Internet.can_find_exchanger(self, name: Str) -> Bool {
  @possible_values(name, "MX").any(values => {
    @every_record().any(record => record.kind == "MX" and record.values == values)
  })
}

// Returns the domain, and each name whose own MX record or alias a sender could be using to find
// mail servers. A wildcard is one such name, and stands for those that have no records.
pub fn Internet.mail_names(self) -> List<Text> {
  own = @past.flat_map(past => {
    past.records.filter(record => @now < past.replaced_at + 1s * record.ttl)
  }) + @records

  @every_name().filter(name => {
    name == domain
      or (@can_find_exchanger(name)
        and own.any(record => { record.name == name and record.kind is "MX" | "CNAME" }))
  })
}

// Whether some computer could give an answer that the zone no longer does, even "there's none".
pub fn Internet.remembers_the_past(self) -> Bool {
  kinds = Set.of(@every_record().map(record => copy record.kind)).keys()
  @every_name().any(name => kinds.any(kind => {
    @remembered(name, kind).any(each => each != find(@records, name, kind))
  }))
}

// Returns the routes of each name's mail, a minute after one zone has replaced another.
fn routes_after(before: [Str], after: [Str]) -> List<(Text, Set<List<Text>>)> {
  past: List<Past> = [Past { records: before.map(samples.record_of), replaced_at: Moment.epoch() }]
  records = after.map(samples.record_of)
  internet = Internet { records, past, now: Moment.epoch() + 1m }
  internet.mail_names().map(name => (copy name, internet.routes(name)))
}

test "the model notices each way in which mail can be diverted" {
  (kept, was, becomes) = each(
    ("@ MX 900 10 mail", "mail A 900 OLD", "mail A 900 NEW"),
    ("@ MX 900 10 mail", "mail AAAA 900 2001:db8::1", "mail AAAA 900 2001:db8::7"),
    ("@ MX 900 10 mail", "* A 900 OLD", "* A 900 NEW"),
    ("@ MX 900 10 mail", "x TXT 900 hello", "mail A 900 NEW"),
    ("news MX 900 10 mail", "mail A 900 OLD", "mail A 900 NEW"),
    ("x TXT 900 hello", "@ A 900 OLD", "@ A 900 NEW"),
    ("x TXT 900 hello", "@ MX 900 10 a.example.", "@ MX 900 10 b.example."),
    ("x TXT 900 hello", "@ MX 900 10 a.example., 20 @", "@ MX 900 20 a.example., 10 @"),
  )
  expect routes_after([kept, was], [kept, becomes]) != routes_after([kept, was], [kept, was])
}
