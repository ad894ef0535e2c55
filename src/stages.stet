// The five versions that a zone goes through. A move climbs them, and a revert comes back down.
import addr { Addr }
import json { Json }
import ./mail
import ./patch
import ./zone { Key, Record, Ttl, Zone, address_kinds }

pub type Stage =
  | original
  | shortened  // The records that will change have short times, and mail's new names exist.
  | mail_held  // Nothing that's staying points through a name that's moving.
  | switched   // The site's names lead to the new host.
  | settled    // The times are back to their usual length.

pub Stage is Json

// What's to be moved. The names and addresses are plain, as src/zone.stet spells them.
pub data Goal is Json {
  zone: Text,
  names: List<Text>,
  old_addresses: List<Text>,
  new_addresses: List<Text>,
  also_gets_mail: List<Text> = [],
}

pub data Stages is Json {
  original: Zone,
  shortened: Zone,
  mail_held: Zone,
  switched: Zone,
  settled: Zone,
}

pub fn Stages.at(self, stage: Stage) -> read Zone {
  match stage {
    :original => @original
    :shortened => @shortened
    :mail_held => @mail_held
    :switched => @switched
    :settled => @settled
  }
}

pub fn later(first: Stage, second: Stage) -> Stage {
  if Int(first) >= Int(second) { first } else { second }
}

// Whether what a zone has under this key is exactly what some stage has, up to and including
// `last`.
pub spec fn Stages.accounts_for(self, records: Zone, key: Key, last: Stage) -> Bool {
  any stage: Stage {
    Int(stage) <= Int(last) and records.records.get(key) == @at(stage).records.get(key)
  }
}

// Returns `live` with each stage after `target` undone, starting at `from`.
pub fn Stages.undo(self, live: Zone, from: Stage, target: Stage) -> Zone {
  claim every key: Key {
    if @accounts_for(live, key, from) { @accounts_for(result, key, target) }
  }

  var records = copy live, stage = from
  while Int(stage) > Int(target) {
    invariant every key: Key {
      if @accounts_for(live, key, from) { @accounts_for(records, key, stage) }
    }

    below = Stage.all[Int(stage) - 1]
    records = patch.apply(records, @at(stage), @at(below))
    stage = below
  }

  records
}

// Why a site can't be moved safely.
pub type Obstacle =
  | no_address(name: Text)
  | not_at_old_host(name: Text, address: Text)
  | crowded_alias(name: Text)
  | mail_diverted(name: Text)
  | mail_policy(name: Text)  // Its server would be renamed, which its policy doesn't allow.
  | outside_alias(server: Text)  // It's a mail server's name, and leads back to the site.
  | flattened(name: Text, kind: Text)  // The name service fills in its addresses from the site's.
  | edited(name: Text)  // Someone else's edit doesn't fit with the move's next step.
  | already_live(name: Text)  // It leads to the new host, which has pages that would be copied.

fn check_is_at_old_host(original: Zone, goal: Goal, name: Str) {
  if original.source_of(name) != name { fail Obstacle.no_address(name) }

  var has_address = false
  for kind in address_kinds {
    match original.answer(name, kind) {
      :values(addresses) => for address in addresses {
        if not goal.old_addresses.has(address) { fail Obstacle.not_at_old_host(name, address) }
        has_address = true
      }
      :outside(other) => has_address = other != name
      :endless => {}
    }
  }

  if not has_address { fail Obstacle.no_address(name) }
}

// The zone doesn't show what such a record answers, so it can be neither held nor waited out.
fn check_not_flattened(original: Zone, goal: Goal) {
  for key, record in original.records {
    if key.kind is "ALIAS" | "ANAME" and record.targets().any(name => goal.moves(original, name)) {
      fail Obstacle.flattened(key.name, key.kind)
    }
  }
}

const pointing_kinds: List<Text> = ["A", "AAAA", "CNAME"]

// These belong to the top of a zone, and would break any other name.
const top_kinds: List<Text> = ["SOA", "NS", "DNSKEY", "CDS", "CDNSKEY", "NSEC3PARAM"]

// Returns records for `name` that give the answers that `model` gives, without pointing through it.
fn look_alike(records: Zone, model: Str, name: Str, ttl: Ttl) -> List<Record> {
  end = records.end_of_aliases(model) else panic("the site's names were checked for circles")
  if records.is_outside(end) { return [Record { name, kind: "CNAME", ttl, values: [end] }] }

  records.records.filter_map((key, record) => {
    if key.name == end and not top_kinds.has(key.kind) { Record { ..record, name } } else { none }
  })
}

// Replaces an alias by the records that it leads to.
fn unalias(edit records: Zone, name: Str) {
  alias = copy records.get(name, "CNAME") else panic("only an alias is passed")
  copies = look_alike(records, name, alias.name, alias.ttl)
  _ = records.records.swap_remove(alias.key())
  for record in copies { records.put(record) }
}

pub fn Goal.moves(self, records: Zone, name: Str) -> Bool { @names.has(records.source_of(name)) }

// A name that's only pointed at is in use too, since creating it would change where that leads.
fn unused_name(original: Zone, taken: [Text]) -> Text {
  targets = original.records.values().flat_map(record => record.targets())
  var name = "mail-stays.{original.name}", number = 1
  while original.has_name(name) or targets.has(name) or taken.has(name) {
    number += 1
    name = "mail-stays-{number}.{original.name}"
  }

  name
}

// Gives a server that's known by a moving name another one.
fn hold_server(edit records: Zone, server: Str, name: Str, ttl: Ttl) {
  for record in look_alike(records, server, name, ttl) {
    if pointing_kinds.has(record.key().kind) { records.put(record) }
  }
}

// Whether the servers that this record names aren't the site, and so have to stay where they are.
fn Goal.holds_servers_of(self, key: Key) -> Bool {
  match key.kind {
    "MX" | "SRV" | "NS" => true
    "HTTPS" | "SVCB" => not @names.has(key.name)
    else => false
  }
}

// Returns the zone with nothing pointing through a moving name, and the names that this added.
fn hold_in_place(original: Zone, goal: Goal) -> (Zone, List<Text>) {
  var records = copy original, held = Map<Text, Text>()

  // A moving name needs records of its own, unless it's an alias of another moving name.
  for name in goal.names {
    target = original.alias_target(name) else continue
    if not goal.moves(original, target) { unalias(edit records, name) }
  }

  for name in mail.names(original, goal.also_gets_mail) {
    end = records.end_of_aliases(name) else continue
    if not goal.names.has(end) or records.get(end, "MX") is not none { continue }

    // With no MX record, mail goes to the name's own address, so that has to be spelled out.
    ttl = usual_ttl(records, end)
    records.put(Record { name: end, kind: "MX", ttl, values: ["0 {end}"] })
  }

  for key, _ in original.records {
    if key.kind != "CNAME" or goal.names.has(key.name) { continue }
    target = original.alias_target(key.name) else continue
    if goal.moves(original, target) { unalias(edit records, key.name) }
  }

  // This comes last, so that it covers the records that an alias was replaced by.
  for pointer in records.records.values().filter(record => goal.holds_servers_of(record.key())) {
    var values = List<Text>()
    for value in pointer.values {
      if pointer.target_in(value) is some(server) and goal.moves(original, server) {
        if not held.has(server) {
          name = unused_name(original, held.values())
          hold_server(edit records, server, name, pointer.ttl)
          held[server] = name
        }

        values.push(pointer.retarget(value, held[server]))
      } else {
        values.push(value)
      }
    }

    records.put(Record { ..pointer, values })
  }

  (records, held.values())
}

fn usual_ttl(records: Zone, name: Str) -> Ttl {
  times = pointing_kinds.filter_map(kind => records.get(name, kind)?.ttl)
  times.max() else panic("each of the site's names was checked to have an address")
}

fn kind_of_address(address: Str) -> Text {
  if addr.parse(address) is some(:v4(_)) { "A" } else { "AAAA" }
}

fn Goal.new_addresses_of(self, kind: Str) -> List<Text> {
  @new_addresses.filter(address => kind_of_address(address) == kind).sorted()
}

// An address of a kind that the new host doesn't have is removed, or some visitors would stay at
// the old one.
fn point_at_new_host(held: Zone, goal: Goal) -> Zone {
  var records = copy held
  for name in goal.names {
    if held.alias_target(name) is some(target) and goal.moves(held, target) { continue }

    for kind in pointing_kinds {
      _ = records.records.swap_remove(Key { name, kind })
      values = goal.new_addresses_of(kind)
      ttl = held.get(name, kind)?.ttl else usual_ttl(held, name)
      if not values.is_empty() { records.put(Record { name, kind, ttl, values }) }
    }
  }

  records
}

// Returns one of the site's names that leads anywhere but to the new host.
pub fn Goal.unswitched_name(self, records: Zone) -> Text? {
  @names.first_where(name => {
    address_kinds.any(kind => records.answer(name, kind) != :values(@new_addresses_of(kind)))
  })
}

// Whether these records send any of the site's visitors to the new host.
pub fn Goal.leads_to_new_host(self, records: Zone) -> Bool {
  @names.any(name => address_kinds.any(kind => {
    records.answer(name, kind) is :values(found) and found.any(each => @new_addresses.has(each))
  }))
}

// Returns the first name, listed or not, whose own record has one of the new host's addresses.
pub fn Goal.first_name_at_new_host(self, records: Zone) -> Text? {
  names = records.records.filter_map((key, record) => {
    is_there = record.plain_values().any(value => @new_addresses.has(value))
    if address_kinds.has(key.kind) and is_there { copy key.name } else { none }
  })

  names.min()
}

pub fn Goal.has_same_new_host(self, other: Goal) -> Bool {
  @new_addresses.any(address => other.new_addresses.has(address))
}

// Works out every stage of a move, or fails if one of them wouldn't be safe.
pub fn prepare(original: Zone, goal: Goal, short_ttl: Ttl) -> Stages {
  claim if succeeds { result.original == original }

  // No stage renames a server that an MTA-STS policy has to match.
  claim if succeeds {
    every stage: Stage {
      mail.keeps_policies(original, result.at(stage), goal.also_gets_mail)
    }
  }

  if original.crowded_aliases().first() is some(name) { fail Obstacle.crowded_alias(name) }
  for name in goal.names { check_is_at_old_host(original, goal, name) }
  check_not_flattened(original, goal)

  (held, new_names) = hold_in_place(original, goal)
  settled = point_at_new_host(held, goal)
  var announced = copy original
  for key, record in held.records {
    if new_names.has(key.name) { announced.put(record) }
  }

  changing = Set.of(zone.differences(original, held) + zone.differences(held, settled))
  stages = Stages {
    original,
    shortened: shorten(announced, changing, short_ttl),
    mail_held: shorten(held, changing, short_ttl),
    switched: shorten(settled, changing, short_ttl),
    settled,
  }

  for at in 1..Stage.all.size {
    (before, after) = (stages.at(Stage.all[at - 1]), stages.at(Stage.all[at]))
    if mail.diverted_name(before, after, goal.also_gets_mail) is some(name) {
      fail Obstacle.mail_diverted(name)
    }
  }

  for stage in Stage.all {
    if mail.name_with_broken_policy(original, stages.at(stage), goal.also_gets_mail) is some(name) {
      fail Obstacle.mail_policy(name)
    }
  }

  stages
}

fn shorten(take records: Zone, keys: Set<Key>, short_ttl: Ttl) -> Zone {
  for key in keys {
    if edit records.records.get(key) is some(record) { record.ttl = min(record.ttl, short_ttl) }
  }

  records
}
