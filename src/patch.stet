// Makes one step's changes to the zone as it is now, which someone else may have edited.
import ./zone { Key, Zone }

fn values_at(records: Zone, key: Key) -> List<Text>? { records.records.get(key)?.plain_values() }

// Whether the record's values are ones that neither end of this step has.
fn is_someone_elses(live: Zone, from: Zone, to: Zone, key: Key) -> Bool {
  if live.records.get(key) == from.records.get(key) { return false }
  values = values_at(live, key)
  values != values_at(from, key) and values != values_at(to, key)
}

// Returns `live` with the changes that lead from one stage to another.
pub fn apply(live: Zone, from: Zone, to: Zone) -> Zone {
  // A record that nobody else has edited becomes exactly what it is in `to`.
  claim every key: Key {
    if live.records.get(key) == from.records.get(key) {
      result.records.get(key) == to.records.get(key)
    }
  }

  // A record that the step isn't about is left alone.
  claim every key: Key {
    if from.records.get(key) == to.records.get(key) {
      result.records.get(key) == live.records.get(key)
    }
  }

  // Nothing is made up.
  claim every key: Key {
    result.records.get(key) == live.records.get(key)
      or result.records.get(key) == to.records.get(key)
  }

  var patched = copy live
  changed = zone.differences(from, to)
  for at, key in changed {
    invariant every each: Key {
      is_done = changed[..at].has(each) and live.records.get(each) == from.records.get(each)
      (if is_done { patched.records.get(each) == to.records.get(each) })
        and (patched.records.get(each) == live.records.get(each)
          or (changed.has(each) and patched.records.get(each) == to.records.get(each)))
    }

    if is_someone_elses(live, from, to, key) { continue }

    if to.records.get(key) is some(record) {
      patched.records[key] = record
    } else {
      _ = patched.records.swap_remove(key)
    }
  }

  patched
}
