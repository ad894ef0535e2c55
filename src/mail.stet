// Where a domain's mail goes, and whether a change of records could send it anywhere else.
import ./zone { Answer, Key, Zone }
import ./mixes

// A server that a sender may try. It's known by its addresses, since its name may change.
data Server { preference: Text, ipv4: Answer, ipv6: Answer }

type Route =
  | servers(Set<Server>)
  | outside(Text)  // The name is an alias, and someone else decides where its mail goes.
  | endless

// The names whose mail is protected. A name that's an alias or is delegated has no say in its mail.
pub spec fn gets_mail(records: Zone, listed: [Text], name: Text) -> Bool {
  name == records.name
    or listed.has(name)
    or (records.get(name, "MX") is some(record)
      and not record.values.is_empty()
      and records.get(name, "CNAME") is none
      and records.is_outside(name) returns _
      and not records.is_outside(name))
}

// Whether a sender tries this MX value. If there are none, it tries the name itself (RFC 5321).
pub spec fn is_tried(name: Text, values: [Text], value: Text) -> Bool {
  if values.is_empty() {
    value == "0 {name}"
  } else {
    values.has(value) and value.word_list().size > 1
  }
}

// Whether two MX values have the same preference, and always lead to the same addresses.
pub spec fn is_same_server(versions: [Zone], first: Text, second: Text) -> Bool {
  first.cut(' ').0 == second.cut(' ').0 and every kind in zone.address_kinds {
    every one: Answer, other: Answer {
      if mixes.can_get(versions, zone.target_of(first), kind, one)
          and mixes.can_get(versions, zone.target_of(second), kind, other) {
        one == other
      }
    }
  }
}

// Whether any two senders try the same servers, whatever mix of these versions each remembers.
pub spec fn senders_agree(versions: [Zone], name: Text) -> Bool {
  every one: Answer, other: Answer {
    if mixes.can_get(versions, name, "MX", one) and mixes.can_get(versions, name, "MX", other) {
      is_covered_by(versions, name, one, other)
    }
  }
}

// Whether each server that one MX answer leads to is also tried with the other.
pub spec fn is_covered_by(versions: [Zone], name: Text, one: Answer, other: Answer) -> Bool {
  (:values(ours), :values(theirs)) = (one, other) else return one == other
  every first: Text {
    if is_tried(name, ours, first) {
      any second: Text {
        is_tried(name, theirs, second) and is_same_server(versions, first, second)
      }
    }
  }
}

// Returns the MX values that a sender uses.
fn exchangers(name: Text, values: [Text]) -> List<Text> {
  claim every value: Text { result.has(value) == is_tried(name, values, value) }

  if values.is_empty() { return ["0 {name}"] }

  // "0 ." names no server, and says that the name takes no mail (RFC 7505).
  values.filter(value => value.words().count() > 1)
}

// Whether an MX value leads to this server, whichever versions are remembered.
spec fn leads_to(versions: [Zone], value: Text, server: Server) -> Bool {
  server.preference == value.cut(' ').0 and every answer: Answer {
    mixes.can_get(versions, zone.target_of(value), "A", answer) == (answer == server.ipv4)
      and mixes.can_get(versions, zone.target_of(value), "AAAA", answer) == (answer == server.ipv6)
  }
}

// Returns none if its addresses depend on which versions are remembered.
fn server_of(versions: [Zone], value: Text) -> Server? {
  claim if result is some(server) { leads_to(versions, value, server) }

  name = zone.target_of(value)
  [ipv4] = mixes.possible_answers(versions, name, "A") else return none
  [ipv6] = mixes.possible_answers(versions, name, "AAAA") else return none
  Server { preference: value.cut(' ').0, ipv4, ipv6 }
}

spec fn is_route(versions: [Zone], name: Text, answer: Answer, route: Route) -> Bool {
  match answer {
    :outside(other) => route == :outside(other)
    :endless => route is :endless
    :values(values) => route is :servers(servers)
      and (every value: Text {
        if is_tried(name, values, value) {
          any server in servers { leads_to(versions, value, server) }
        }
      })
      and every server in servers {
        any value: Text {
          is_tried(name, values, value) and leads_to(versions, value, server)
        }
      }
  }
}

// Returns none if any server's addresses depend on which versions are remembered.
fn route_of(versions: [Zone], name: Text, answer: Answer) -> Route? {
  claim if result is some(route) { is_route(versions, name, answer, route) }

  match answer {
    :outside(other) => :outside(other)
    :endless => :endless
    :values(values) => {
      var servers = Set<Server>()
      for value in exchangers(name, values) { servers.add(try server_of(versions, value)) }
      :servers(servers)
    }
  }
}

proof fn same_route_same_servers(versions: [Zone], name: Text, one: Answer, other: Answer) {
  require route_of(versions, name, one) is some(route) and route_of(versions, name, other) == route
  claim is_covered_by(versions, name, one, other)

  prove every first: Text, second: Text, server: Server {
    if leads_to(versions, first, server) and leads_to(versions, second, server) {
      is_same_server(versions, first, second)
    }
  }
}

fn has_one_route(versions: [Zone], name: Text) -> Bool {
  claim if result { senders_agree(versions, name) }

  answers = mixes.possible_answers(versions, name, "MX")
  routes = answers.map(answer => route_of(versions, name, answer))
  is_one = routes.all(route => route is not none and route == routes[0])
  prove every one: Answer, other: Answer {
    if is_one and answers.has(one) and answers.has(other) {
      is_covered_by(versions, name, one, other)
    }
  } by {
    same_route_same_servers(versions, name, one, other)
  }

  is_one
}

// Returns the zone's own name, those that are listed, and every name that has an MX record.
pub fn names(records: Zone, listed: [Text]) -> List<Text> {
  claim every name: Text {
    if gets_mail(records, listed, name) { result.has(name) }
  }

  var found = Set.of([records.name] + listed)
  for key, _ in records.records {
    invariant found.has(records.name) and listed.all(name => found.has(name))
    invariant every each, _ in records.records {
      if gets_mail(records, [], each.name) { found.has(each.name) or _rest.has(each) }
    }

    if records.answer(key.name, "MX") is :values(values) and not values.is_empty() {
      found.add(key.name)
    }
  }

  found.keys()
}

// Returns a name whose mail could reach another server during or after this change, when a sender
// may remember any mix of the records from before and after it.
pub fn diverted_name(before: Zone, after: Zone, listed: [Text]) -> Text? {
  claim if result is none {
    every name: Text {
      if gets_mail(before, listed, name) { senders_agree([before, after], name) }
    }
  }

  versions: List<Zone> = [before, after]
  names(before, listed).first_where(name => not has_one_route(versions, name))
}

// Whether a change makes no difference to any sender, whichever of these versions it remembers.
pub spec fn senders_see_no_change(versions: [Zone], before: Zone, after: Zone, name: Text) -> Bool {
  mixes.looks_the_same(versions, before, after, name, "MX") and every answer: Answer, value: Text {
    if mixes.can_get(versions, name, "MX", answer)
        and answer is :values(values)
        and is_tried(name, values, value) {
      server_looks_the_same(versions, before, after, value)
    }
  }
}

pub spec fn server_looks_the_same(
  versions: [Zone],
  before: Zone,
  after: Zone,
  value: Text,
) -> Bool {
  opaque
  mixes.looks_the_same(versions, before, after, zone.target_of(value), "A")
    and mixes.looks_the_same(versions, before, after, zone.target_of(value), "AAAA")
}

fn alters_server(versions: [Zone], before: Zone, after: Zone, value: Text) -> Bool {
  claim if not result { server_looks_the_same(versions, before, after, value) }

  server = zone.target_of(value)
  mixes.alters_lookup(versions, before, after, server, "A")
    or mixes.alters_lookup(versions, before, after, server, "AAAA")
}

fn alters_route(versions: [Zone], before: Zone, after: Zone, name: Text) -> Bool {
  claim if not result { senders_see_no_change(versions, before, after, name) }

  if mixes.alters_lookup(versions, before, after, name, "MX") { return true }

  answers = mixes.possible_answers(versions, name, "MX")
  for at, answer in answers {
    invariant every done in answers[..at] {
      every value: Text {
        if done is :values(values) and is_tried(name, values, value) {
          server_looks_the_same(versions, before, after, value)
        }
      }
    }

    :values(values) = answer else continue
    if exchangers(name, values).any(value => alters_server(versions, before, after, value)) {
      return true
    }
  }

  false
}

// Returns a name whose mail depends on something that this change alters, for a sender that
// remembers any mix of these versions. They may disagree with each other, if someone else has
// edited the zone, so `diverted_name` can't be asked of them.
pub fn affected_name(versions: [Zone], before: Zone, after: Zone, listed: [Text]) -> Text? {
  claim if result is none {
    every version in versions {
      every name: Text {
        if gets_mail(version, listed, name) { senders_see_no_change(versions, before, after, name) }
      }
    }
  }

  Set.of(versions.flat_map(version => names(version, listed)))
    .keys()
    .first_where(name => alters_route(versions, before, after, name))
}

// Returns the names of the servers that take this name's mail.
pub fn servers(records: Zone, name: Str) -> List<Text> {
  match records.answer(name, "MX") {
    :values(values) => exchangers(name, values).map(value => zone.target_of(value))
    :outside(other) => [other]
    :endless => []
  }
}

// Whether the zone announces an MTA-STS policy for this name's mail (RFC 8461).
pub spec fn has_policy(records: Zone, name: Text) -> Bool {
  any key, _ in records.records {
    key.name == "_mta-sts.".bytes + name.bytes and key.kind is "TXT" | "CNAME"
  }
}

// Whether a change gives no new server name to mail that has a policy. A sender that obeys the
// policy only delivers to the names that it lists, whatever their addresses are.
pub spec fn keeps_policies(before: Zone, after: Zone, listed: [Text]) -> Bool {
  every name: Text {
    if gets_mail(before, listed, name) and has_policy(before, name) {
      servers(before, name) returns _
        and servers(after, name) returns _
        and every server in servers(after, name) { servers(before, name).has(server) }
    }
  }
}

fn announces_policy(records: Zone, name: Text) -> Bool {
  claim result == has_policy(records, name)

  label = "_mta-sts.{name}"
  records.get(label, "TXT") is not none or records.get(label, "CNAME") is not none
}

// Returns the first name, in alphabetical order, whose policy wouldn't match a server after this
// change.
pub fn name_with_broken_policy(before: Zone, after: Zone, listed: [Text]) -> Text? {
  claim if result is none { keeps_policies(before, after, listed) }

  names(before, listed).sorted().first_where(name => {
    if not announces_policy(before, name) { return false }
    known = servers(before, name)
    servers(after, name).any(server => not known.has(server))
  })
}

// Returns the name of every mail server, once the zone's own aliases have been followed.
pub fn final_server_names(records: Zone, listed: [Text]) -> List<Text> {
  names(records, listed)
    .flat_map(name => servers(records, name))
    .filter_map(server => records.end_of_aliases(server))
}
