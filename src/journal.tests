import ./internet { Internet, Past }
import ./samples { Entry, Name, generated_zone, goal_of, put_entry, record_of, zone_of }

const start = Moment.from_seconds(1_800_000_000)
const all_is_well = Evidence { lookups_agree: true, pages_are_good: true }

fn new_journal() -> Journal {
  goal = goal_of(["@"])
  Journal(goal, stages.prepare(zone_of(["@ A 7200 OLD", "@ MX 3600 10 @"]), goal, 300), start)
}

// Takes each step as soon as it's allowed, and returns the minute at which it was taken.
fn Journal.run(edit self, from: Moment, step_count: Int) -> List<(Int, Step)> {
  var taken = List<(Int, Step)>(), now = from
  while taken.size < step_count {
    @observe(Snapshot { zone: @memory.published, version: 1, time: now }, 1m)
    step = @next_step(now, 30m, all_is_well)
    match step {
      :wait => now += 1m
      :publish(stage) => @confirm(Snapshot { zone: @intend(stage, 1), version: 2, time: now }, 1m)
      :end_watch => @end_watch()
      :conclude => @conclude(now, [], LastLook {})
      :finish_revert => @finish_revert()
    }

    if step is not :wait { taken.push(((now - from) / 1m, step)) }
  }

  taken
}

test "a move waits out each stage, and a revert from its end restores the records" {
  var journal = new_journal()
  expect journal.run(start, 6) == [
    (0, :publish(:shortened)),
    (121, :publish(:mail_held)),
    (127, :publish(:switched)),
    (157, :publish(:settled)),
    (163, :end_watch),
    (163, :conclude),
  ]
  expect journal.course is :moved(verdict) and verdict.needs == [:mail("mail-stays.shop.example")]

  journal.begin_revert(:asked)
  expect journal.run(start + 24h, 4) == [
    (0, :publish(:mail_held)),
    (121, :publish(:shortened)),
    (127, :publish(:original)),
    (127, :finish_revert),
  ]
  expect journal.memory.published == journal.stages.original
}

test "a revert during the first wait is immediate" {
  var journal = new_journal()
  _ = journal.run(start, 1)
  journal.begin_revert(:asked)
  expect journal.run(start, 2) == [(0, :publish(:original)), (0, :finish_revert)]
}

test "a change in doubt is timed from when it's seen, and blocks every step until then" {
  var journal = new_journal()
  sent = journal.intend(:shortened, 1)
  journal.observe(Snapshot { zone: journal.stages.original, version: 1, time: start }, 0s)
  expect journal.next_step(start + 24h, 0s, all_is_well) == :wait

  journal.observe(Snapshot { zone: sent, version: 2, time: start + 24h }, 0s)
  expect journal.stage == :shortened and journal.memory.forgotten_at == start + 26h
}

test "someone else's edit stops a switch that would divert mail, or miss a name" {
  (line, obstacle) = each(
    ("news MX 60 10 @", Obstacle.mail_diverted("news.shop.example")),
    ("@ AAAA 60 2001:db8::1", Obstacle.edited("shop.example")),
  )
  var journal = new_journal()
  _ = journal.run(start, 2)
  var live = copy journal.memory.published
  live.put(record_of(line))
  journal.observe(Snapshot { zone: live, version: 9, time: start + 3h }, 0s)
  expect (journal.intend(:switched, 9).name catch found { "{found}" }) == "{obstacle}"
  expect journal.pending is none
}

table Kind  | line: Str {
  address   | "A 60 203.0.113.9"
  alias     | "CNAME 60 other.example."
  exchanger | "MX 60 10 mx.post.example."
  note      | "TXT 60 hello"
  signature | "RRSIG 60 signature"
}

test "no records at an unrelated name can stop a move or its revert" (
  kinds: List<Kind>,
  steps_before_edit: u8,
) {
  var journal = new_journal()
  _ = journal.run(start, steps_before_edit % 5)
  var live = copy journal.memory.published
  for kind in kinds { live.put(record_of("x {kind.line}")) }
  journal.observe(Snapshot { zone: live, version: 9, time: start + 24h }, 0s)

  _ = journal.run(start + 48h, 6 - steps_before_edit % 5)
  expect journal.course is :moved(_)
  journal.begin_revert(:asked)
  _ = journal.run(start + 72h, 4)
  expect journal.course is :reverted(_)
}

test "a journal that was saved before it kept replaced versions is still read" {
  saved = json.encode(new_journal())
  earlier = saved.replace(`"replaced":[],`, "").replace(`"partly_reached":"original",`, "")
  expect not earlier.contains("replaced") and not earlier.contains("partly_reached")
  expect json.decode_saved<Journal>(earlier) == new_journal()
}

test "a journal that doesn't say when it began is still read, and keeps its wait" {
  earlier = json.encode(new_journal()).replace("\"began_at\":{json.encode(start)},", "")
  expect not earlier.contains("began_at")
  var journal = json.decode_saved<Journal>(earlier)
  journal.lengthen_earlier(86400)
  expect journal.memory == new_journal().memory
}

// What happens to a change of records on its way.
type Delivery = confirmed | reply_lost | request_lost

// What the owner does between two rounds.
type Meddling = nothing | put(Name, Entry, u8) | remove(Name) | revert

// A journal, and the world that it works in.
data Story {
  journal: Journal,
  live: Zone,
  version: Int = 1,
  model: Internet,
  edited: Set<Key> = Set(),
  just_edited: List<Key> = [],  // since the last round
}

fn Story.publish(edit self, take records: Zone) {
  @model.past.push(Past { records: @model.records, replaced_at: @model.now })
  @model.records = records.records.values()
  @live = records
  @version += 1
}

fn Story.snapshot(self) -> Snapshot {
  Snapshot { zone: @live, version: @version, time: @model.now }
}

fn Story.meddle(edit self, meddling: Meddling) {
  var records = copy @live
  match meddling {
    :nothing => return
    :revert => return @journal.begin_revert(:asked)
    :put(name, entry, time) => put_entry(edit records, name, entry, Int(time) * 4)
    :remove(name) => records.records.retain((key, _) => key.name != samples.full_name(name.text))
  }

  @just_edited = zone.differences(@live, records)
  @edited.extend(@just_edited)
  @publish(records)
}

fn Journal.is_as_before_or_after(self, live: Zone, key: Key) -> Bool {
  record = live.records.get(key)
  record == @memory.published.records.get(key) or record == @pending?.zone.records.get(key)
}

// Does what a round of the worker does with the zone, and checks the rules against the model.
fn Story.round(edit self, delivery: Delivery) {
  // The command may be stopped between any two rounds.
  expect json.decode_saved<Journal>(json.encode(@journal)) == @journal

  // An edit can only be missed if it makes or undoes a change in doubt.
  edits = @journal.edits_in(@snapshot())
  expect edits.all(key => @just_edited.has(key))
  for key in replace(edit @just_edited, []) {
    expect edits.has(key)
      or (@journal.pending is not none and @journal.is_as_before_or_after(@live, key))
  }

  @journal.observe(@snapshot(), 0s)
  if @journal.pending is not none {
    @version += 1
    @journal.withdraw()
  }

  match @journal.next_step(@model.now, 0s, all_is_well) {
    :wait => {}
    :publish(stage) => {
      records = @journal.intend(stage, @version) catch _ { return }
      if delivery is :request_lost { return }

      before = copy @model
      @publish(records)
      for name in before.mail_names() { expect @model.routes(name) == before.routes(name) }
      if delivery is :confirmed { @journal.confirm(@snapshot(), 0s) }
    }
    :end_watch => @journal.end_watch()
    :conclude => {
      @journal.conclude(@model.now, [], LastLook {})
      expect not @model.remembers_the_past()
    }
    :finish_revert => {
      @journal.finish_revert()
      expect zone.differences(@journal.stages.original, @live).all(key => @edited.has(key))
    }
  }
}

type Entries = List<(Name, Entry, u16)> where it.size <= 5
type Rounds = List<(Delivery, Meddling, u8?)> where it.size <= 12

test "the rules hold whatever is lost, and whatever the owner edits on the way" (
  entries: Entries,
  quiet_rounds: u8,
  rounds: Rounds,
) {
  original = generated_zone(entries)
  goal = goal_of(["@", "www"])
  steps = stages.prepare(original, goal, 300) catch _ { return }
  var story = Story {
    journal: Journal(goal, steps, start),
    live: original,
    model: Internet { records: original.records.values(), now: start + 999_999us },
  }

  // A round comes after the pause that it names, or else as soon as the journal's wait is over.
  quiet: (Delivery, Meddling, u8?) = (:confirmed, :nothing, none)
  script = List.filled(quiet_rounds % 6, quiet) + rounds + List.filled(6, quiet)
  for (delivery, meddling, pause) in script
      + [(:confirmed, :revert, none)]
      + List.filled(5, quiet) {
    story.round(delivery)
    story.meddle(meddling)
    story.model.now = if pause is some(seconds) {
      story.model.now + 1s * seconds
    } else {
      max(story.model.now, story.journal.memory.forgotten_at)
    }
  }

  // Only an edit can stand in a revert's way.
  expect story.journal.course is :reverted(_) or not story.edited.is_empty()
}
