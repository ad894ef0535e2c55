// Where a domain's mail goes, and whether a change of records could send it anywhere else.
import ./zone { Answer, Zone }

// A server that a sender may try. It's known by its addresses, since its name may change.
data Server { preference: Text, ipv4: Answer, ipv6: Answer }

type Route =
  | servers(Set<Server>)
  | outside(Text)  // The name is an alias, and someone else decides where its mail goes.
  | endless

// Returns the MX values that a sender uses. If there are none, it tries the name itself (RFC 5321).
fn exchangers(name: Str, values: [Text]) -> List<Text> {
  if values.is_empty() { return ["0 {name}"] }

  // "0 ." names no server, and says that the name takes no mail (RFC 7505).
  values.filter(value => value.words().count() > 1)
}

// Returns none if a server's addresses depend on which versions are remembered.
fn route_of(versions: [Zone], name: Str, answer: Answer) -> Route? {
  match answer {
    :outside(other) => :outside(other)
    :endless => :endless
    :values(values) => {
      var servers = Set<Server>()
      for value in exchangers(name, values) {
        preference = value.cut(' ').0
        server = zone.target_of(value)
        [ipv4] = zone.possible_answers(versions, server, "A") else return none
        [ipv6] = zone.possible_answers(versions, server, "AAAA") else return none
        servers.add(Server { preference, ipv4, ipv6 })
      }

      :servers(servers)
    }
  }
}

fn has_one_route(versions: [Zone], name: Str) -> Bool {
  routes =
    zone.possible_answers(versions, name, "MX").map(answer => { route_of(versions, name, answer) })
  routes.all(route => route is not none and route == routes[0])
}

// Returns the zone's own name, those that are listed, and every name that has an MX record.
pub fn names(records: Zone, listed: [Text]) -> List<Text> {
  var found = Set.of([records.name] + listed)
  for key, _ in records.records {
    if records.answer(key.name, "MX") is :values(values) and not values.is_empty() {
      found.add(key.name)
    }
  }

  found.keys()
}

// Returns a name whose mail could reach another server during or after this change, when a sender
// may remember any mix of the records from before and after it.
pub fn diverted_name(before: Zone, after: Zone, listed: [Text]) -> Text? {
  versions: List<Zone> = [before, after]
  names(before, listed).first_where(name => not has_one_route(versions, name))
}

// Returns the names of the servers that take this name's mail.
pub fn servers(records: Zone, name: Str) -> List<Text> {
  match records.answer(name, "MX") {
    :values(values) => exchangers(name, values).map(value => zone.target_of(value))
    :outside(other) => [other]
    :endless => []
  }
}

// Returns the name of every mail server, once the zone's own aliases have been followed.
pub fn final_server_names(records: Zone, listed: [Text]) -> List<Text> {
  names(records, listed)
    .flat_map(name => servers(records, name))
    .filter_map(server => records.end_of_aliases(server))
}
