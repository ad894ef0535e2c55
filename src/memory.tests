import ./samples { zone_of }

const start = Moment.from_seconds(1_800_000_000)

// Returns how long there is to wait after one zone replaces another.
fn wait_after(before: [Str], after: [Str]) -> Duration {
  var memory = Memory(zone_of(before), start)
  memory.observe(zone_of(after), start)
  memory.forgotten_at - start
}

test "a shortened record is waited for by its old time, and an untouched one isn't" {
  expect wait_after(["@ A 7200 OLD", "@ TXT 86400 hi"], ["@ A 300 OLD", "@ TXT 86400 hi"]) == 2h
  expect wait_after(["@ A 7200 OLD"], ["@ A 7200 OLD"]) == 0s
  expect wait_after(["@ A 2147483647 OLD"], []) == 2_147_483_647s
}

test "a new record waits for its absence, or for the wildcard that stood in for it" {
  expect wait_after([], ["www A 60 OLD"]) == 10m
  expect wait_after(["* A 7200 OLD"], ["* A 7200 OLD", "www A 60 OLD"]) == 2h
}

test "a short time that comes later doesn't cut a long wait short" {
  var memory = Memory(zone_of(["@ A 86400 OLD"]), start)
  memory.observe(zone_of(["@ A 300 OLD"]), start)
  memory.observe(zone_of(["@ A 300 NEW"]), start + 1m)
  expect memory.forgotten_at == start + 24h
}
