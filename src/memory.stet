// What's published now, and for how long anything that it replaced may still be remembered.
import json { Json }
import ./zone { Zone }

pub type Memory {
  pub readonly published: Zone,
  pub readonly forgotten_at: Moment,  // From this time on, only `published` can be remembered.
}
  // A wait is never cut short.
  claim every method { @forgotten_at >= old @forgotten_at }

pub Memory is Json

pub fn Memory.new(take published: Zone, forgotten_at: Moment) -> Memory {
  Memory { published, forgotten_at }
}

// Notes that something which is no longer published may be remembered for this long.
pub fn Memory.allow_for(edit self, since: Moment, ttl: Int) {
  claim @forgotten_at == max(old @forgotten_at, since + Duration.from_seconds(ttl))
  claim identical(@published, old @published)

  @forgotten_at = max(@forgotten_at, since + Duration.from_seconds(ttl))
}

// Notes that `live` is what's published. Nothing else has been handed out after `since`.
pub fn Memory.observe(edit self, live: Zone, since: Moment) {
  claim identical(@published, live)

  // Each record that was changed or removed is waited for, by the time that it had.
  claim every key, record in (old @published).records {
    live.records.get(key) == record or @forgotten_at >= since + Duration.from_seconds(record.ttl)
  }

  // So is the absence of each record that was added.
  claim every key, _ in live.records {
    (old @published).records.has(key)
      or @forgotten_at >= since + Duration.from_seconds((old @published).negative_ttl)
  }

  if longest_outdated_ttl(@published, live) is some(ttl) { @allow_for(since, ttl) }
  @published = live
}

// Returns the longest time of any answer that `before` gave and `after` doesn't, if there's one.
fn longest_outdated_ttl(before: Zone, after: Zone) -> Int? {
  claim every key, record in before.records {
    after.records.get(key) == record or (result is some(ttl) and ttl >= record.ttl)
  }

  claim every key, _ in after.records {
    before.records.has(key) or (result is some(ttl) and ttl >= before.negative_ttl)
  }

  has_additions = after.records.any((key, _) => not before.records.has(key))
  var longest: Int? = none
  if has_additions or before.negative_ttl != after.negative_ttl { longest = before.negative_ttl }

  for key, record in before.records {
    // A wildcard may have been answering for a name that's been added.
    is_outdated = after.records.get(key) != record or (has_additions and key.name.starts_with("*"))
    if is_outdated { longest = max(longest else 0, record.ttl) }
  }

  longest
}
