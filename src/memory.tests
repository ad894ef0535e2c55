import ./internet { Internet, Past }
import ./samples { Entry, Name, generated_zone, zone_of }

const start = Moment.from_seconds(1_800_000_000)

// Returns how long there is to wait after one zone replaces another.
fn wait_after(before: [Str], after: [Str]) -> Duration {
  var memory = Memory(zone_of(before), start)
  memory.observe(zone_of(after), start)
  memory.forgotten_at - start
}

test "a shortened record is waited for by its old time, and an untouched one isn't" {
  expect wait_after(["@ A 7200 OLD", "@ TXT 86400 hi"], ["@ A 300 OLD", "@ TXT 86400 hi"]) == 2h
  expect wait_after(["@ A 7200 OLD"], ["@ A 7200 OLD"]) == 0s
  expect wait_after(["@ A 2147483647 OLD"], []) == 2_147_483_647s
}

test "a new record waits for its absence, or for the wildcard that stood in for it" {
  expect wait_after([], ["www A 60 OLD"]) == 10m
  expect wait_after(["* A 7200 OLD"], ["* A 7200 OLD", "www A 60 OLD"]) == 2h
}

test "a name that's removed may now be answered by a wildcard, so its absences are waited for" {
  expect wait_after(["* A 60 OLD", "www TXT 60 hi"], ["* A 60 OLD"]) == 10m
  expect wait_after(["* A 60 OLD", "www TXT 60 hi", "www A 60 OLD"], ["* A 60 OLD", "www A 60 OLD"])
    == 1m
}

test "a short time that comes later doesn't cut a long wait short" {
  var memory = Memory(zone_of(["@ A 86400 OLD"]), start)
  memory.observe(zone_of(["@ A 300 OLD"]), start)
  memory.observe(zone_of(["@ A 300 NEW"]), start + 1m)
  expect memory.forgotten_at == start + 24h
}

// Each version has the first few entries, so one differs from the next by a few records.
type Entries = List<(Name, Entry, u8)> where it.size <= 8

test "once the wait is over, a model of other computers remembers nothing else" (
  entries: Entries,
  changes: List<(u8, u8)>,
) {
  timed = entries.map(((name, entry, time)) => (name, entry, u16(time) * 4))
  var memory = Memory(generated_zone(timed), start)
  var model = Internet { records: memory.published.records.values(), now: start }
  for (count, pause) in changes.first_items(6) {
    live = generated_zone(timed.first_items(count % 9))
    model.now += 1s * pause
    model.past.push(Past { records: model.records, replaced_at: model.now })
    model.records = live.records.values()
    memory.observe(live, model.now)
    expect not Internet { ..model, now: max(model.now, memory.forgotten_at) }.remembers_the_past()
  }
}
