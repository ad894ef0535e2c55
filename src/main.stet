// moving-day COMMAND
//
// Moves a small website to a new host, as plan.json in the working folder describes.
import cli
import client
import error
import io
import system
import ./copies
import ./journal { Journal }
import ./name_service { Snapshot }
import ./pages/copying
import ./pages/hosts
import ./pages/last_look
import ./plan { Plan }
import ./recovery
import ./report
import ./saving
import ./sightings
import ./stages { Obstacle }
import ./worker { Hindrance, Paused }
import ./zone { Zone }

// No run, and no new attempt, saves a shorter wait than the one that it found. The original records
// are only replaced once they've been put back.
claim before saving.save(state) {
  saving.lock returned _
    and last saving.load returned found
    and if found is some(saved) {
      state.memory.forgotten_at >= saved.memory.forgotten_at
        and (saved.course is :reverted(_) or identical(state.stages, saved.stages))
    }
}

// Records are only changed, and a verdict is only reached, under the claims in src/worker.stet.
claim never uses name_service.replace except [worker.Worker.read_zone, worker.Worker.publish]
claim never uses Journal.observe except [worker.Worker.read_zone]
claim never uses Journal.confirm except [worker.Worker.read_zone, worker.Worker.publish]
claim never uses Journal.withdraw except [worker.Worker.read_zone, worker.Worker.publish]
claim never uses worker.Worker.publish except [worker.Worker.round]
claim never uses Journal.conclude except [worker.Worker.round]

// Pages are only stored under these functions' claims. So none is copied to the new host that a
// later run wouldn't know about, and any other store only adds orders.
claim never uses hosts.store except [
  copying.copy_page,
  last_look.bring_page_across,
  last_look.bring_book_across,
  hosts.add_orders,
]

// Orders are only looked for once the records are back.
claim before recovery.bring_back(_, state) { state.stage is :original and state.pending is none }

// A new attempt's copy would overwrite the orders that are left.
claim before begin_again(_, earlier) { not earlier.has_orders_left() }

// A report is always of the journal as it's saved, so a later run can't contradict it.
claim before report.summary(state) {
  if saving.save called {
    last saving.save(saved) returned _ and identical(saved, state)
  } else {
    last saving.load returned found and found is some(saved) and identical(saved, state)
  }
}

// Moves a small website to a new host, as plan.json in this folder describes.
type Command =
  | plan    // show what a move would change, and change nothing
  | move    // move the site, or carry on with a move that was stopped
  | revert  // put the original records back
  | status  // say how far the move has got

Command is cli.Cli

table Exit        | code: u8 {
  done            | 0
  reverted        | 1
  refused         | 2
  paused          | 3
  needs_attention | 4
}

type Stop { exit: Exit, message: Text }
  claim @exit is not :done

fn load_plan() -> Plan {
  plan.load() catch e { fail Stop { exit: :refused, message: "{e}" } }
}

fn read_zone(given: Plan) -> Snapshot {
  name_service.read(given.name_service, given.goal.zone) catch e {
    fail Stop { exit: :paused, message: "can't read the name records: {e.operator_message()}" }
  }
}

// Another folder may have moved the shop already, and a copy would then roll its pages back.
fn check_not_live(given: Plan, records: Zone) {
  name = given.goal.first_name_at_new_host(records) else return
  would_overwrite = copying.have_any_in_common(
    given.old_host, given.new_host, given.lists,
  ) catch trouble {
    fail paused(trouble.reason())
  }

  if would_overwrite { fail Obstacle.already_live(name) }
}

// Works out a move from the zone as it is now. An earlier attempt's records are waited out too.
fn begin(given: Plan, earlier: Journal? = none) -> Journal {
  // The original records are the ones that were read, and the waits start when they were.
  claim if succeeds {
    last name_service.read returned live
      and result.course is :moving
      and result.stages.original == live.zone
      and result.began_at == live.time + given.timing.margin
      and result.memory.forgotten_at
        >= live.time + given.timing.margin + Duration.from_seconds(given.timing.earlier_ttl)
      and if earlier is some(attempt) {
        result.memory.forgotten_at >= attempt.memory.forgotten_at
          and result.waits_out(
            attempt.memory.published,
            none,
            result.stages.original,
            live.time + given.timing.margin,
          )
      }
  }

  live = read_zone(given)
  is_known_host = earlier is some(attempt) and attempt.goal.has_same_new_host(given.goal)
  if not is_known_host { check_not_live(given, live.zone) }

  steps = stages.prepare(live.zone, given.goal, given.timing.short_ttl)
  Journal(given.goal, steps, live.time + given.timing.margin, given.timing.earlier_ttl, earlier)
}

// Begins an attempt after one that was reverted.
fn begin_again(given: Plan, take earlier: Journal) -> Journal {
  claim if succeeds {
    result.course is :moving and result.memory.forgotten_at >= earlier.memory.forgotten_at
  }

  state = begin(given, earlier)

  // The new journal starts with no pages, though the earlier one's are still at the new host.
  _ = copies.complete_from_journal(earlier.copied_digests)

  (before, now) = (earlier.memory.published, state.memory.published)
  if before.name == now.name {
    report.print_progress(report.edited(zone.differences(before, now)))
  }

  state
}

fn preview() -> Exit {
  claim never uses name_service.replace
  claim never uses saving.save

  given = load_plan()
  steps = stages.prepare(read_zone(given).zone, given.goal, given.timing.short_ttl)
  report.print_lines(report.preview(steps, given.goal, given.timing))
  :done
}

fn lock() -> io.Lock {
  saving.lock() catch io.Error { reason: :busy, .. } {
    fail Stop { exit: :refused, message: "it's already running in this folder, so stop that first" }
  }
}

fn check_same_goal(given: Plan, state: Journal) {
  if given.goal == state.goal { return }

  // Only this folder knows what's remembered, the original times, and what has been copied.
  way_on: Str = if state.course is :moved(_) {
    "and point any other name at the new host yourself. Use a new folder only for another host"
  } else {
    "or revert and start again in this folder"
  }

  fail Stop {
    exit: :refused,
    message: "the plan's names or addresses have changed since the move began, so put them back, {way_on}",
  }
}

fn is_free_of_old_host(state: Journal) -> Bool {
  state.course is :moved(verdict) and verdict.needs.is_empty()
}

// Loads the journal for a run that may replace its verdict. In a folder from before sightings were
// kept, that verdict is all that tells which outside names were at the old host.
fn resume() -> Journal? {
  claim if succeeds { last saving.load returned found and identical(found, result) }

  saved = saving.load()
  if saved is some(state) { sightings.assume_at_old_host(state.outside_needs()) }
  saved
}

fn move_site() -> Exit {
  // It ends with the report, and is done exactly when that says that the old host can be canceled.
  claim if succeeds {
    last report.summary returned lines
      and (last report.print_lines(printed) returned _ and printed == lines)
      and (result is :done) == report.says_cancel(lines)
  }

  // The plan's earlier time is waited for, even if it's been raised since the move began.
  claim if succeeds {
    last load_plan returned latest
      and last report.summary(reported) returned _
      and reported.memory.forgotten_at
        >= reported.began_at + Duration.from_seconds(latest.timing.earlier_ttl)
  }

  given = load_plan()
  _lock = lock()
  var state = resume() else begin(given)
  if state.course is :reverted(_) {
    state.lengthen_earlier(given.timing.earlier_ttl)
    state = worker.retry_orders(given, state)

    if not state.has_orders_left() { state = begin_again(given, state) }
  }

  if state.course is not :reverted(_) {
    check_same_goal(given, state)
    state.lengthen_earlier(given.timing.earlier_ttl)
    state.reconsider(given.lists)

    // The old host may be gone by now, so a move that's complete is only reported again.
    if not is_free_of_old_host(state) { state = worker.run(given, state) }
  }

  if copying.has_replaced_any() { report.print_lines([report.replaced_pages]) }
  report.print_lines(report.summary(state))
  if state.course is :reverted(_) { return :reverted }
  if is_free_of_old_host(state) { :done } else { :needs_attention }
}

fn not_begun() -> Stop {
  Stop { exit: :refused, message: "no move has begun in this folder" }
}

fn revert() -> Exit {
  given = load_plan()
  _lock = lock()
  var state = resume() else fail not_begun()
  if state.course is :reverted(_) {
    state = worker.retry_orders(given, state)
  } else {
    worker.begin_revert(given, edit state, :asked)
    state = worker.run(given, state)
  }

  report.print_lines(report.summary(state))
  if state.has_orders_left() { :needs_attention } else { :done }
}

fn show_status() -> Exit {
  state = saving.load() else fail not_begun()
  report.print_lines(report.summary(state))
  :done
}

fn run(command: Command) -> Exit {
  claim if command is :move { move_site called }

  with Http = client.new_pool(quiet: true) {
    match command {
      :plan => preview()
      :move => move_site()
      :revert => revert()
      :status => show_status()
    }
  }
}

fn paused(reason: Str) -> Stop {
  Stop { exit: :paused, message: "paused: {reason}. Keep the old host, and run this command again" }
}

fn main() -> u8 {
  claim move_site never called or (result == 0) == (move_site returned :done)

  command = cli.read<Command>("moving-day") catch e { return cli.report(e) }
  exit = run(command) catch failure {
    stop = match failure {
      Stop(stop) => stop
      Obstacle(obstacle) => Stop { exit: :refused, message: report.obstacle(obstacle) }
      Hindrance(hindrance) => paused(hindrance.reason)
      Paused(pause) => paused(pause.reason)
      io.Error(e) => paused(e.unquoted())
      error.Error(e) => Stop { exit: :refused, message: e.operator_message() }
    }

    return io.report(stop.exit.code, "moving-day: {system.unquoted_line(stop.message)}")
  }

  exit.code
}
