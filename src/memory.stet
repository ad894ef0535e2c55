// What's published now, and for how long anything that it replaced may still be remembered.
import json { Json }
import ./zone { Key, Zone }

// A version of the zone that's been replaced, and when the last of what it said is forgotten.
pub data Replaced is Json { zone: Zone, until: Moment }

pub type Memory {
  pub readonly published: Zone,
  pub readonly replaced: List<Replaced> = [],
  pub readonly forgotten_at: Moment,  // From this time on, only `published` can be remembered.

  // A lookup service was seen to keep a published answer until then. That only matters once the
  // answer is replaced, and waiting for it sooner might never end, as a service can renew it.
  pub readonly shown_until: Moment = Moment.epoch(),
}
  claim every version in @replaced { version.until <= @forgotten_at }

  // A wait is never cut short.
  claim every method {
    @forgotten_at >= old @forgotten_at and @shown_until >= old @shown_until
  }

pub Memory is Json

pub fn Memory.new(take published: Zone, forgotten_at: Moment) -> Memory {
  Memory { published, forgotten_at }
}

// Notes that something which is no longer published may be remembered for this long.
pub fn Memory.allow_for(edit self, since: Moment, ttl: Int) {
  claim @forgotten_at == max(old @forgotten_at, since + Duration.from_seconds(ttl))
  claim identical(@published, old @published) and identical(@replaced, old @replaced)

  @forgotten_at = max(@forgotten_at, since + Duration.from_seconds(ttl))
}

// Notes that something which is still published may be remembered for this long.
pub fn Memory.note_shown(edit self, since: Moment, ttl: Int) {
  claim @shown_until >= since + Duration.from_seconds(ttl) and @forgotten_at == old @forgotten_at
  claim identical(@published, old @published) and identical(@replaced, old @replaced)

  @shown_until = max(@shown_until, since + Duration.from_seconds(ttl))
}

pub spec fn Memory.keeps(self, version: Replaced) -> Bool {
  any kept in @replaced { identical(kept, version) }
}

// Drops the versions that no computer can remember any more.
pub fn Memory.forget(edit self, now: Moment) {
  claim identical(@replaced, (old @replaced).filter(version => now < version.until))
  claim identical(@published, old @published) and @forgotten_at == old @forgotten_at

  @replaced.retain(version => now < version.until)
}

// Returns every version that may be remembered, ending with the one that's published.
pub fn Memory.versions(self) -> List<Zone> {
  claim identical(result, @replaced.map(version => version.zone) + [@published])

  @replaced.map(version => copy version.zone) + [@published]
}

// Whether each record that's changed or gone is waited for, by the time that it had.
pub spec fn outlasts_records(before: Zone, after: Zone, since: Moment, until: Moment) -> Bool {
  every key, record in before.records {
    after.records.get(key) == record or until >= since + Duration.from_seconds(record.ttl)
  }
}

// Whether a name server looks under this key to answer the question.
spec fn answers(records: Zone, question: Key, key: Key) -> Bool {
  key.kind == question.kind and key.name == zone.source(records, question.name)
}

// Whether the wait lasts until no computer can remember anything that `before` said and `after`
// doesn't, if it was last said at `since`.
pub spec fn is_waited_for(before: Zone, after: Zone, since: Moment, until: Moment) -> Bool {
  absence_ends = since + Duration.from_seconds(before.negative_ttl)
  outlasts_records(before, after, since, until)
    // The absence of a record that's been added, or one that was given a different time.
    and (every key, _ in after.records { before.records.has(key) or until >= absence_ends })
    and (before.negative_ttl == after.negative_ttl or until >= absence_ends)
    // Any answer that's changed, whether it came from the name, a wildcard or nowhere.
    and every question: Key, was: Key, now: Key {
      if before.name == after.name
          and answers(before, question, was)
          and answers(after, question, now)
          and before.records.get(was) != after.records.get(now) {
        until
          >= since + Duration.from_seconds(before.records.get(was)?.ttl else before.negative_ttl)
      }
    }
}

// Whether the wait covers all that `before` said, and that version is kept for as long.
pub spec fn Memory.allows_for(self, before: Zone, after: Zone, since: Moment) -> Bool {
  is_waited_for(before, after, since, @forgotten_at)
    and ((every key: Key { before.records.get(key) == after.records.get(key) })
      or any kept in @replaced {
        identical(kept.zone, before) and is_waited_for(before, after, since, kept.until)
      })
}

// Notes that `live` is what's published. Nothing else has been handed out after `since`.
pub fn Memory.observe(edit self, live: Zone, since: Moment) {
  claim identical(@published, live)
  claim @allows_for(old @published, live, since)
  claim every version in old @replaced { @keeps(version) }
  claim every key: Key {
    (old @published).records.get(key) == live.records.get(key) or @forgotten_at >= old @shown_until
  }

  prove every question: Key {
    if zone.has_same_names(@published, live) and @published.name == live.name {
      zone.source(@published, question.name) == zone.source(live, question.name)
    }
  } by {
    zone.same_names_same_source(@published, live, question.name)
  }

  if longest_outdated_ttl(@published, live) is some(ttl) {
    @allow_for(since, ttl)
    @forgotten_at = max(@forgotten_at, @shown_until)
    @replaced.push(Replaced { zone: @published, until: since + Duration.from_seconds(ttl) })
  }

  @published = live
}

// Whether a record has been added, or a name has lost its last one. Either can change the answer
// for a name whose own records haven't changed.
fn has_new_shape(before: Zone, after: Zone) -> Bool {
  claim if not result {
    zone.has_same_names(before, after) and every key, _ in after.records { before.records.has(key) }
  }

  after.records.any((key, _) => not before.records.has(key)) or before.records.any((key, _) => {
    not after.records.has(key) and not after.records.any((other, _) => other.name == key.name)
  })
}

// Returns the longest time of any answer that `before` gave and `after` doesn't, if there's one.
fn longest_outdated_ttl(before: Zone, after: Zone) -> Int? {
  claim every key, record in before.records {
    after.records.get(key) == record or (result is some(ttl) and ttl >= record.ttl)
  }

  claim before.negative_ttl == after.negative_ttl
    or (result is some(ttl) and ttl >= before.negative_ttl)

  claim if has_new_shape(before, after) {
    result is some(ttl)
      and ttl >= before.negative_ttl
      and every key, record in before.records { not key.name.starts_with("*") or ttl >= record.ttl }
  }

  is_reshaped = has_new_shape(before, after)
  var longest: Int? = none
  if is_reshaped or before.negative_ttl != after.negative_ttl { longest = before.negative_ttl }

  for key, record in before.records {
    // A wildcard may have been answering for a name that's been added.
    is_outdated = after.records.get(key) != record or (is_reshaped and key.name.starts_with("*"))
    if is_outdated { longest = max(longest else 0, record.ttl) }
  }

  longest
}
