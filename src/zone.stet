// A domain's name records, and what they answer when a name is looked up.
import addr
import json { Json }

// For how many seconds an answer may be remembered. The limit is from RFC 2181.
pub type Ttl = Int where 0 <= it <= 2_147_483_647

// All the values of one type at one name, which are always published and remembered together.
// They're spelled as the name service gave them, so that they can be put back exactly.
pub data Record { name: Text, kind: Text, ttl: Ttl, values: List<Text> }
pub Record is Json { kind as "type" }

// The name is as `plain_name` gives it, and the kind is in capitals.
pub data Key is Json { name: Text, kind: Text }

pub data Zone is Json {
  name: Text,
  negative_ttl: Ttl,  // for how long "there's no such record" may be remembered
  records: Map<Key, Record> = Map(),
}

pub const address_kinds: List<Text> = ["A", "AAAA"]

// Names are the same whatever their case, and with or without a final dot.
pub fn plain_name(name: Str) -> Text { name.trim_suffix(".").lower_ascii() }

// Returns the name at the end of a value, such as the server in "10 mail.shop.example.".
pub fn target_of(value: Str) -> Text { plain_name(value.words().last() else "") }

// Returns one spelling for all the values that mean the same.
pub fn plain_value(kind: Str, value: Str) -> Text {
  match kind {
    "A" | "AAAA" => if addr.parse(value) is some(address) { "{address}" } else { value }
    "CNAME" | "MX" => plain_name(value.words().list().join(" "))
    else => value
  }
}

pub fn plain_values(kind: Str, values: [Text]) -> List<Text> {
  values.map(value => plain_value(kind, value)).sorted()
}

pub fn Record.key(self) -> Key { Key { name: plain_name(@name), kind: @kind.upper_ascii() } }

pub fn Record.plain_values(self) -> List<Text> { plain_values(@key().kind, @values) }

// Returns the names of the servers that it points at.
pub fn Record.targets(self) -> List<Text> {
  names: List<Text> = match @key().kind {
    "CNAME" | "MX" | "NS" | "SRV" | "ALIAS" | "ANAME" | "DNAME" => @values.map(target_of)
    // The name comes after the priority, and before any parameters (RFC 9460).
    "HTTPS" | "SVCB" => @values.map(value => plain_name(value.words().get(1) else ""))
    else => []
  }

  names.filter(name => not name.is_empty())
}

pub fn Zone.put(edit self, take record: Record) {
  key = record.key()
  @records[key] = record
}

pub fn Zone.get(self, name: Str, kind: Str) -> read Record? { @records.get(Key { name, kind }) }

pub fn Zone.alias_target(self, name: Str) -> Text? {
  alias = try @get(name, "CNAME")
  target_of(try alias.values.first())
}

pub spec fn is_within(name: [u8], parent: [u8]) -> Bool {
  name == parent or name.ends_with(".".bytes + parent)
}

pub fn is_at_or_below(name: Str, parent: Str) -> Bool {
  claim result == is_within(name, parent)

  rest = name.strip_suffix(parent) else return false
  rest.is_empty() or rest.ends_with(".")
}

pub fn Zone.covers(self, name: Str) -> Bool { is_at_or_below(name, @name) }

// A name exists if it has records, or a name below it has.
pub spec fn exists(records: Zone, name: [u8]) -> Bool {
  any key, _ in records.records { is_within(key.name, name) }
}

pub fn Zone.has_name(self, name: Str) -> Bool {
  claim result == exists(self, name)

  ["A", "CNAME", "MX"].any(kind => @get(name, kind) is not none)
    or @records.any((key, _) => is_at_or_below(key.name, name))
}

// The nearest name above this one that exists.
pub spec fn encloser(records: Zone, name: [u8]) -> [u8]? {
  decreases name.size

  parent = try name.cut('.').1
  if exists(records, parent) { parent } else { encloser(records, parent) }
}

// The name whose records answer for this one: itself, or else a wildcard (RFC 4592).
pub spec fn source(records: Zone, name: [u8]) -> [u8] {
  if not is_within(name, records.name) or exists(records, name) { return name }
  if encloser(records, name) is some(parent) { "*.".bytes + parent } else { name }
}

pub fn Zone.source_of(self, name: Str) -> Text {
  claim result == source(self, name)

  if not @covers(name) or @has_name(name) { return name }

  var rest = name
  while rest.cut('.').1 is some(parent) {
    invariant encloser(self, rest) == encloser(self, name)

    if @has_name(parent) { return "*.{parent}" }
    rest = parent
  }

  name
}

// Whether someone else answers for the name, because it's in another domain or was delegated.
pub fn Zone.is_outside(self, name: Str) -> Bool {
  var rest = name
  while rest != @name {
    if @get(rest, "NS") is not none { return true }
    rest = rest.cut('.').1 else return true
  }

  false
}

// Returns a name that's an alias and also has other records, which DNS doesn't allow.
pub fn Zone.crowded_alias(self) -> Text? {
  for key, _ in @records {
    if key.kind != "CNAME" and @get(key.name, "CNAME") is not none { return key.name }
  }

  none
}

// How a lookup ends, once its aliases have been followed.
pub type Answer =
  | values(List<Text>)  // These are plain values, and there may be none.
  | outside(Text)       // It leads to a name that someone else answers for.
  | endless             // The aliases go round in a circle.

// What one question to a name server gives: the lookup's answer, or another name to ask about.
pub type Hop = ends(Answer) | alias(Text)

pub fn Zone.hop(self, name: Str, kind: Str) -> Hop {
  if @is_outside(name) { return :ends(:outside(name)) }

  owner = @source_of(name)
  if @alias_target(owner) is some(target) { return :alias(target) }
  :ends(:values(@get(owner, kind)?.plain_values() else []))
}

pub spec fn gives(version: Zone, name: Text, kind: Text, hop: Hop) -> Bool {
  opaque
  version.hop(name, kind) returns _ and version.hop(name, kind) == hop
}

// Whether a lookup that gives up after so many hops can end with this answer, if each hop may come
// from any of these versions of a zone, as it can at a computer that remembers some older records.
pub spec fn can_end(versions: [Zone], name: Text, kind: Text, answer: Answer, hops: Int) -> Bool {
  decreases hops

  if hops <= 0 { return answer is :endless }

  any version in versions {
    gives(version, name, kind, :ends(answer)) or any target: Text {
      gives(version, name, kind, :alias(target))
        and can_end(versions, target, kind, answer, hops - 1)
    }
  }
}

// A lookup only gives up once it has followed more aliases than there are records.
pub spec fn can_get(versions: [Zone], name: Text, kind: Text, answer: Answer) -> Bool {
  can_end(versions, name, kind, answer, versions.sum(version => version.records.size) + 1)
}

pub fn possible_answers(versions: [Zone], name: Text, kind: Text) -> List<Answer> {
  claim every answer: Answer { result.has(answer) == can_get(versions, name, kind, answer) }

  var answers = List<Answer>(), names: List<Text> = [name]
  limit = versions.sum(version => version.records.size) + 1
  for done in 0..limit {
    invariant not names.is_empty()
    invariant every answer: Answer {
      can_end(versions, name, kind, answer, limit)
        == (answers.has(answer)
          or any asked in names { can_end(versions, asked, kind, answer, limit - done) })
    }

    targets = follow(versions, names, kind, edit answers)
    prove every answer: Answer {
      (any asked in names { can_end(versions, asked, kind, answer, limit - done) })
        == (can_hop(versions, names, kind, :ends(answer))
          or any target in targets { can_end(versions, target, kind, answer, limit - done - 1) })
    } by {
      one_hop_on(versions, names, kind, targets, answer, limit - done)
    }

    if targets.is_empty() { return answers }
    names = targets
  }

  answers + [:endless]
}

spec fn can_hop(versions: [Zone], names: [Text], kind: Text, hop: Hop) -> Bool {
  any name in names {
    any version in versions {
      version.hop(name, kind) returns _ and version.hop(name, kind) == hop
    }
  }
}

// Asks each version about each name. It adds the answers, and returns the aliases' targets.
fn follow(versions: [Zone], names: [Text], kind: Text, edit answers: List<Answer>) -> List<Text> {
  claim every target: Text {
    result.has(target) == can_hop(versions, names, kind, :alias(target))
  }

  claim every answer: Answer {
    answers.has(answer)
      == ((old answers).has(answer) or can_hop(versions, names, kind, :ends(answer)))
  }

  hops = names.flat_map(name => versions.map(version => version.hop(name, kind)))
  prove every hop: Hop { hops.has(hop) == can_hop(versions, names, kind, hop) }

  var targets = List<Text>()
  for at, hop in hops {
    invariant every target: Text { targets.has(target) == hops[..at].has(:alias(target)) }
    invariant every answer: Answer {
      answers.has(answer) == ((old answers).has(answer) or hops[..at].has(:ends(answer)))
    }

    match hop {
      :ends(answer) => answers.push_unique(answer)
      :alias(target) => targets.push_unique(target)
    }
  }

  targets
}

proof fn one_hop_on(
  versions: [Zone],
  names: [Text],
  kind: Text,
  targets: [Text],
  answer: Answer,
  hops: Int,
) {
  require hops > 0
  require every target: Text {
    targets.has(target) == can_hop(versions, names, kind, :alias(target))
  }

  claim (any asked in names { can_end(versions, asked, kind, answer, hops) })
    == (can_hop(versions, names, kind, :ends(answer))
      or any target in targets { can_end(versions, target, kind, answer, hops - 1) })
}

// Returns the name, and each one that aliases could lead to from it.
fn names_on_the_way(versions: [Zone], name: Text, kind: Text) -> List<Text> {
  claim result.has(name)
  claim every target: Text {
    if can_hop(versions, result, kind, :alias(target)) { result.has(target) }
  }

  var names: List<Text> = [name], answers = List<Answer>()
  loop {
    more = follow(versions, names, kind, edit answers).filter(target => not names.has(target))
    if more.is_empty() { return names }
    names.append(more)
  }
}

// Whether a lookup can't tell `after` from `before`, whichever of `versions` it also remembers.
pub spec fn looks_the_same(
  versions: [Zone],
  before: Zone,
  after: Zone,
  name: Text,
  kind: Text,
) -> Bool {
  opaque
  every mix: List<Zone>, answer: Answer, hops: Int {
    if is_among(mix + [before], versions) {
      can_end(mix + [after], name, kind, answer, hops)
        == can_end(mix + [before], name, kind, answer, hops)
    }
  }
}

pub spec fn is_among(mix: [Zone], versions: [Zone]) -> Bool {
  every each in mix {
    any version in versions { identical(each, version) }
  }
}

// Whether a change alters any record that this lookup could use. `versions` has `before` in it.
pub fn alters_lookup(versions: [Zone], before: Zone, after: Zone, name: Text, kind: Text) -> Bool {
  claim if not result { looks_the_same(versions, before, after, name, kind) }

  names = names_on_the_way(versions, name, kind)
  is_altered = names.any(asked => before.hop(asked, kind) != after.hop(asked, kind))

  prove every mix: List<Zone>, answer: Answer, hops: Int {
    if not is_altered and is_among(mix + [before], versions) {
      can_end(mix + [after], name, kind, answer, hops)
        == can_end(mix + [before], name, kind, answer, hops)
    }
  } by {
    same_hops_same_ends(versions, mix, before, after, names, kind, answer, hops)
  }

  is_altered
}

proof fn same_hops_same_ends(
  versions: [Zone],
  mix: [Zone],
  before: Zone,
  after: Zone,
  names: [Text],
  kind: Text,
  answer: Answer,
  hops: Int,
) {
  require is_among(mix + [before], versions)
  require every target: Text {
    if can_hop(versions, names, kind, :alias(target)) { names.has(target) }
  }

  require every asked in names {
    every hop: Hop {
      gives(before, asked, kind, hop) == gives(after, asked, kind, hop)
    }
  }

  claim every name in names {
    can_end(mix + [after], name, kind, answer, hops)
      == can_end(mix + [before], name, kind, answer, hops)
  }

  decreases hops

  if hops > 0 {
    same_hops_same_ends(versions, mix, before, after, names, kind, answer, hops - 1)
  }
}

// Returns the name at the end of a chain of aliases, or none if they go round in a circle.
pub fn Zone.end_of_aliases(self, name: Str) -> Text? {
  spec is_own = exists(self, name) and @get(name, "CNAME") is none
  claim if is_own { result == name }

  var asked: Text = name
  for done in 0..@records.size + 1 {
    invariant if is_own { done == 0 and asked == name }

    if @is_outside(asked) { return asked }
    owner = @source_of(asked)
    asked = @alias_target(owner) else return owner
  }

  none
}

pub fn Zone.answer(self, name: Str, kind: Str) -> Answer {
  // A name's own record is the answer.
  claim if @get(name, kind) is some(record)
      and @get(name, "CNAME") is none
      and not @is_outside(name) {
    result is :values(values) and values.size == record.values.size
  }

  end = @end_of_aliases(name) else return :endless
  if @is_outside(end) { return :outside(end) }
  :values(@get(end, kind)?.plain_values() else [])
}

pub spec fn has_same_names(first: Zone, second: Zone) -> Bool {
  (every key, _ in first.records {
    any other, _ in second.records { other.name == key.name }
  })
    and every key, _ in second.records {
      any other, _ in first.records { other.name == key.name }
    }
}

// Which wildcard answers for a name depends only on which names have records.
pub proof fn same_names_same_source(first: Zone, second: Zone, name: [u8]) {
  require has_same_names(first, second)
  claim exists(first, name) == exists(second, name)
  claim encloser(first, name) == encloser(second, name)
  decreases name.size

  if name.cut('.').1 is some(parent) { same_names_same_source(first, second, parent) }
}

// Returns the key of each record that's in only one of the zones, or differs between them.
pub fn differences(before: Zone, after: Zone) -> List<Key> {
  claim every key: Key {
    result.has(key) == (before.records.get(key) != after.records.get(key))
  }

  before.records.keys().filter(key => before.records.get(key) != after.records.get(key))
    + after.records.keys().filter(key => not before.records.has(key))
}
