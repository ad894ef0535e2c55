// What a lookup can get from a computer that remembers records from several versions of a zone.
import ./zone { Answer, Hop, Zone }

pub spec fn gives(version: Zone, name: Text, kind: Text, hop: Hop) -> Bool {
  opaque
  version.hop(name, kind) returns _ and version.hop(name, kind) == hop
}

// Whether a lookup that gives up after so many hops can end with this answer, if each hop may come
// from any of these versions of a zone, as it can at a computer that remembers some older records.
pub spec fn can_end(versions: [Zone], name: Text, kind: Text, answer: Answer, hops: Int) -> Bool {
  decreases hops

  if hops <= 0 { return answer is :endless }

  any version in versions {
    gives(version, name, kind, :ends(answer)) or any target: Text {
      gives(version, name, kind, :alias(target))
        and can_end(versions, target, kind, answer, hops - 1)
    }
  }
}

// A lookup only gives up once it has followed more aliases than there are records.
pub spec fn can_get(versions: [Zone], name: Text, kind: Text, answer: Answer) -> Bool {
  can_end(versions, name, kind, answer, versions.sum(version => version.records.size) + 1)
}

// Returns each answer that a lookup could get.
pub fn possible_answers(versions: [Zone], name: Text, kind: Text) -> List<Answer> {
  claim every answer: Answer { result.has(answer) == can_get(versions, name, kind, answer) }

  var answers = List<Answer>(), names: List<Text> = [name]
  limit = versions.sum(version => version.records.size) + 1
  for done in 0..limit {
    invariant not names.is_empty()
    invariant every answer: Answer {
      can_end(versions, name, kind, answer, limit)
        == (answers.has(answer)
          or any asked in names { can_end(versions, asked, kind, answer, limit - done) })
    }

    targets = follow(versions, names, kind, edit answers)
    prove every answer: Answer {
      (any asked in names { can_end(versions, asked, kind, answer, limit - done) })
        == (can_hop(versions, names, kind, :ends(answer))
          or any target in targets { can_end(versions, target, kind, answer, limit - done - 1) })
    } by {
      one_hop_on(versions, names, kind, targets, answer, limit - done)
    }

    if targets.is_empty() { return answers }
    names = targets
  }

  answers + [:endless]
}

spec fn can_hop(versions: [Zone], names: [Text], kind: Text, hop: Hop) -> Bool {
  any name in names {
    any version in versions { gives(version, name, kind, hop) }
  }
}

// Asks each version about each name. It adds the answers, and returns the aliases' targets.
fn follow(versions: [Zone], names: [Text], kind: Text, edit answers: List<Answer>) -> List<Text> {
  claim every target: Text {
    result.has(target) == can_hop(versions, names, kind, :alias(target))
  }

  claim every answer: Answer {
    answers.has(answer)
      == ((old answers).has(answer) or can_hop(versions, names, kind, :ends(answer)))
  }

  hops = names.flat_map(name => versions.map(version => version.hop(name, kind)))
  prove every hop: Hop { hops.has(hop) == can_hop(versions, names, kind, hop) }

  var targets = List<Text>()
  for at, hop in hops {
    invariant every target: Text { targets.has(target) == hops[..at].has(:alias(target)) }
    invariant every answer: Answer {
      answers.has(answer) == ((old answers).has(answer) or hops[..at].has(:ends(answer)))
    }

    match hop {
      :ends(answer) => answers.push_unique(answer)
      :alias(target) => targets.push_unique(target)
    }
  }

  targets
}

// A lookup either ends at its first hop, or goes on from an alias's target.
proof fn one_hop_on(
  versions: [Zone],
  names: [Text],
  kind: Text,
  targets: [Text],
  answer: Answer,
  hops: Int,
) {
  require hops > 0
  require every target: Text {
    targets.has(target) == can_hop(versions, names, kind, :alias(target))
  }

  claim (any asked in names { can_end(versions, asked, kind, answer, hops) })
    == (can_hop(versions, names, kind, :ends(answer))
      or any target in targets { can_end(versions, target, kind, answer, hops - 1) })
}

// Returns the name, and each one that aliases could lead to from it.
fn names_on_the_way(versions: [Zone], name: Text, kind: Text) -> List<Text> {
  claim result.has(name)
  claim every target: Text {
    if can_hop(versions, result, kind, :alias(target)) { result.has(target) }
  }

  var names: List<Text> = [name], answers = List<Answer>()
  loop {
    more = follow(versions, names, kind, edit answers).filter(target => not names.has(target))
    if more.is_empty() { return names }
    names.append(more)
  }
}

// Whether a lookup can't tell `after` from `before`, whichever of `versions` it also remembers.
pub spec fn looks_the_same(
  versions: [Zone],
  before: Zone,
  after: Zone,
  name: Text,
  kind: Text,
) -> Bool {
  opaque
  every mix: List<Zone>, answer: Answer, hops: Int {
    if is_among(mix + [before], versions) {
      can_end(mix + [after], name, kind, answer, hops)
        == can_end(mix + [before], name, kind, answer, hops)
    }
  }
}

pub spec fn is_among(mix: [Zone], versions: [Zone]) -> Bool {
  every each in mix {
    any version in versions { identical(each, version) }
  }
}

// Whether a change alters any record that this lookup could use. `versions` has `before` in it.
pub fn alters_lookup(versions: [Zone], before: Zone, after: Zone, name: Text, kind: Text) -> Bool {
  claim if not result { looks_the_same(versions, before, after, name, kind) }

  names = names_on_the_way(versions, name, kind)
  is_altered = names.any(asked => before.hop(asked, kind) != after.hop(asked, kind))

  prove every mix: List<Zone>, answer: Answer, hops: Int {
    if not is_altered and is_among(mix + [before], versions) {
      can_end(mix + [after], name, kind, answer, hops)
        == can_end(mix + [before], name, kind, answer, hops)
    }
  } by {
    same_hops_same_ends(versions, mix, before, after, names, kind, answer, hops)
  }

  is_altered
}

// A lookup that stays among names on which two versions agree can't tell them apart.
proof fn same_hops_same_ends(
  versions: [Zone],
  mix: [Zone],
  before: Zone,
  after: Zone,
  names: [Text],
  kind: Text,
  answer: Answer,
  hops: Int,
) {
  require is_among(mix + [before], versions)
  require every target: Text {
    if can_hop(versions, names, kind, :alias(target)) { names.has(target) }
  }

  require every asked in names {
    every hop: Hop {
      gives(before, asked, kind, hop) == gives(after, asked, kind, hop)
    }
  }

  claim every name in names {
    can_end(mix + [after], name, kind, answer, hops)
      == can_end(mix + [before], name, kind, answer, hops)
  }

  decreases hops

  if hops > 0 {
    same_hops_same_ends(versions, mix, before, after, names, kind, answer, hops - 1)
  }
}
