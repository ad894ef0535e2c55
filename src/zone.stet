// A domain's name records, and what they answer when a name is looked up.
import addr
import json { Json }

// For how many seconds an answer may be remembered. The limit is from RFC 2181.
pub type Ttl = Int where 0 <= it <= 2_147_483_647

// All the values of one type at one name, which are always published and remembered together.
// They're spelled as the name service gave them, so that they can be put back exactly.
pub data Record { name: Text, kind: Text, ttl: Ttl, values: List<Text> }
pub Record is Json { kind as "type" }

// The name is as `plain_name` gives it, and the kind is in capitals.
pub data Key is Json { name: Text, kind: Text }

pub data Zone is Json {
  name: Text,
  negative_ttl: Ttl,  // for how long "there's no such record" may be remembered
  records: Map<Key, Record> = Map(),
}

pub const address_kinds: List<Text> = ["A", "AAAA"]

// Names are the same whatever their case, and with or without a final dot.
pub fn plain_name(name: Str) -> Text { name.trim_suffix(".").lower_ascii() }

// Returns the name at the end of a value, such as the server in "10 mail.shop.example.".
pub fn target_of(value: Str) -> Text { plain_name(value.words().last() else "") }

// Returns one spelling for all the values that mean the same.
pub fn plain_value(kind: Str, value: Str) -> Text {
  match kind {
    "A" | "AAAA" => if addr.parse(value) is some(address) { "{address}" } else { value }
    "CNAME" | "MX" => plain_name(value.words().list().join(" "))
    else => value
  }
}

pub fn plain_values(kind: Str, values: [Text]) -> List<Text> {
  values.map(value => plain_value(kind, value)).sorted()
}

pub fn Record.key(self) -> Key { Key { name: plain_name(@name), kind: @kind.upper_ascii() } }

pub fn Record.plain_values(self) -> List<Text> { plain_values(@key().kind, @values) }

// Returns which word of a value is a server's name, if this kind of record has one.
fn target_position(kind: Str, word_count: Size) -> Int? {
  match kind {
    "CNAME" | "MX" | "NS" | "SRV" | "ALIAS" | "ANAME" | "DNAME" => word_count - 1
    // The name comes after the priority, and before any parameters (RFC 9460).
    "HTTPS" | "SVCB" => 1
    else => none
  }
}

// Returns the name of the server that one of its values points at.
pub fn Record.target_in(self, value: Str) -> Text? {
  words = value.words().list()
  name = plain_name(try words.get(try target_position(@key().kind, words.size)))
  if name.is_empty() { none } else { name }
}

pub fn Record.targets(self) -> List<Text> { @values.filter_map(value => @target_in(value)) }

// Returns one of its values, pointed at another server.
pub fn Record.retarget(self, value: Str, server: Str) -> Text {
  var words = value.words().map(word => Text(word))
  at = target_position(@key().kind, words.size) else panic("only a value with a target is passed")
  words[at] = server
  words.join(" ")
}

pub fn Zone.put(edit self, take record: Record) {
  key = record.key()
  @records[key] = record
}

pub fn Zone.get(self, name: Str, kind: Str) -> read Record? { @records.get(Key { name, kind }) }

pub fn Zone.alias_target(self, name: Str) -> Text? {
  alias = try @get(name, "CNAME")
  target_of(try alias.values.first())
}

pub spec fn is_within(name: [u8], parent: [u8]) -> Bool {
  name == parent or name.ends_with(".".bytes + parent)
}

pub fn is_at_or_below(name: Str, parent: Str) -> Bool {
  claim result == is_within(name, parent)

  rest = name.strip_suffix(parent) else return false
  rest.is_empty() or rest.ends_with(".")
}

pub fn Zone.covers(self, name: Str) -> Bool { is_at_or_below(name, @name) }

// A name exists if it has records, or a name below it has.
pub spec fn exists(records: Zone, name: [u8]) -> Bool {
  any key, _ in records.records { is_within(key.name, name) }
}

pub fn Zone.has_name(self, name: Str) -> Bool {
  claim result == exists(self, name)

  ["A", "CNAME", "MX"].any(kind => @get(name, kind) is not none)
    or @records.any((key, _) => is_at_or_below(key.name, name))
}

// The nearest name above this one that exists.
pub spec fn encloser(records: Zone, name: [u8]) -> [u8]? {
  decreases name.size

  parent = try name.cut('.').1
  if exists(records, parent) { parent } else { encloser(records, parent) }
}

// The name whose records answer for this one: itself, or else a wildcard (RFC 4592).
pub spec fn source(records: Zone, name: [u8]) -> [u8] {
  if not is_within(name, records.name) or exists(records, name) { return name }
  if encloser(records, name) is some(parent) { "*.".bytes + parent } else { name }
}

pub fn Zone.source_of(self, name: Str) -> Text {
  claim result == source(self, name)

  if not @covers(name) or @has_name(name) { return name }

  var rest = name
  while rest.cut('.').1 is some(parent) {
    invariant encloser(self, rest) == encloser(self, name)

    if @has_name(parent) { return "*.{parent}" }
    rest = parent
  }

  name
}

// Whether someone else answers for the name, because it's in another domain or was delegated.
pub fn Zone.is_outside(self, name: Str) -> Bool {
  var rest = name
  while rest != @name {
    if @get(rest, "NS") is not none { return true }
    rest = rest.cut('.').1 else return true
  }

  false
}

// Returns each name that's an alias and also has other records, which makes its answers uncertain.
pub fn Zone.crowded_aliases(self) -> List<Text> {
  @records.keys().filter_map(key => {
    if key.kind != "CNAME" and @get(key.name, "CNAME") is not none { key.name } else { none }
  })
}

// How a lookup ends, once its aliases have been followed.
pub type Answer =
  | values(List<Text>)  // These are plain values, and there may be none.
  | outside(Text)       // It leads to a name that someone else answers for.
  | endless             // The aliases go round in a circle.

// What one question to a name server gives: the lookup's answer, or another name to ask about.
pub type Hop = ends(Answer) | alias(Text)

pub fn Zone.hop(self, name: Str, kind: Str) -> Hop {
  if @is_outside(name) { return :ends(:outside(name)) }

  owner = @source_of(name)
  if @alias_target(owner) is some(target) { return :alias(target) }
  :ends(:values(@get(owner, kind)?.plain_values() else []))
}

// Returns the name at the end of a chain of aliases, or none if they go round in a circle.
pub fn Zone.end_of_aliases(self, name: Str) -> Text? {
  spec is_own = exists(self, name) and @get(name, "CNAME") is none
  claim if is_own { result == name }

  var asked: Text = name
  for done in 0..@records.size + 1 {
    invariant if is_own { done == 0 and asked == name }

    if @is_outside(asked) { return asked }
    owner = @source_of(asked)
    asked = @alias_target(owner) else return owner
  }

  none
}

pub fn Zone.answer(self, name: Str, kind: Str) -> Answer {
  // A name's own record is the answer.
  claim if @get(name, kind) is some(record)
      and @get(name, "CNAME") is none
      and not @is_outside(name) {
    result is :values(values) and values.size == record.values.size
  }

  end = @end_of_aliases(name) else return :endless
  if @is_outside(end) { return :outside(end) }
  :values(@get(end, kind)?.plain_values() else [])
}

pub spec fn has_same_names(first: Zone, second: Zone) -> Bool {
  (every key, _ in first.records {
    any other, _ in second.records { other.name == key.name }
  })
    and every key, _ in second.records {
      any other, _ in first.records { other.name == key.name }
    }
}

// Which wildcard answers for a name depends only on which names have records.
pub proof fn same_names_same_source(first: Zone, second: Zone, name: [u8]) {
  require has_same_names(first, second)
  claim exists(first, name) == exists(second, name)
  claim encloser(first, name) == encloser(second, name)
  decreases name.size

  if name.cut('.').1 is some(parent) { same_names_same_source(first, second, parent) }
}

// Returns the key of each record that's in only one of the zones, or differs between them.
pub fn differences(before: Zone, after: Zone) -> List<Key> {
  claim every key: Key {
    result.has(key) == (before.records.get(key) != after.records.get(key))
  }

  before.records.keys().filter(key => before.records.get(key) != after.records.get(key))
    + after.records.keys().filter(key => not before.records.has(key))
}
