// moving-day COMMAND
//
// Moves a small website to a new host, as plan.json in the working folder describes.
import cli
import client
import error
import io
import system
import ./journal { Journal }
import ./name_service
import ./plan { Plan }
import ./report
import ./saving
import ./stages { Obstacle }
import ./worker { Paused }

// Moves a small website to a new host, as plan.json in this folder describes.
type Command =
  | plan    // show what a move would change, and change nothing
  | move    // move the site, or carry on with a move that was stopped
  | status  // say how far the move has got

Command is cli.Cli

table Exit        | code: u8 {
  done            | 0
  refused         | 2
  paused          | 3
  needs_attention | 4
}

data Stop { exit: Exit, message: Text }

fn load_plan() -> Plan {
  plan.load() catch e { fail Stop { exit: :refused, message: "{e}" } }
}

// Works out a move from the zone as it is now.
fn begin(given: Plan) -> Journal {
  live = name_service.read(given.name_service, given.goal.zone) catch e {
    fail Stop { exit: :paused, message: "can't read the name records: {e.operator_message()}" }
  }

  steps = stages.prepare(live.zone, given.goal, given.timing.short_ttl)
  Journal(given.goal, steps, live.time + given.timing.margin + 1s * given.timing.earlier_ttl)
}

fn preview() -> Exit {
  given = load_plan()
  report.print_lines(report.preview(begin(given).stages, given.goal))
  :done
}

fn lock() -> io.Lock {
  saving.lock() catch io.Error { reason: :busy, .. } {
    fail Stop { exit: :refused, message: "it's already running in this folder, so stop that first" }
  }
}

fn check_same_goal(given: Plan, state: Journal) {
  if given.goal != state.goal {
    fail Stop {
      exit: :refused,
      message: "the plan's names or addresses have changed since the move began, so put them back",
    }
  }
}

fn is_free_of_old_host(state: Journal) -> Bool {
  state.course is :moved(verdict) and verdict.needs.is_empty()
}

fn move_site() -> Exit {
  given = load_plan()
  _lock = lock()
  var state = saving.load() else begin(given)
  check_same_goal(given, state)

  // The old host may be gone by now, so a move that's complete is only reported again.
  if not is_free_of_old_host(state) { state = worker.run(given, state) }

  report.print_lines(report.summary(state))
  if is_free_of_old_host(state) { :done } else { :needs_attention }
}

fn show_status() -> Exit {
  state = saving.load()
    else fail Stop { exit: :refused, message: "no move has begun in this folder" }
  report.print_lines(report.summary(state))
  :done
}

fn run(command: Command) -> Exit {
  with Http = client.new_pool(quiet: true) {
    match command {
      :plan => preview()
      :move => move_site()
      :status => show_status()
    }
  }
}

fn paused(reason: Str) -> Stop {
  Stop { exit: :paused, message: "paused: {reason}. Keep the old host, and run this command again" }
}

fn main() -> u8 {
  command = cli.read<Command>("moving-day") catch e { return cli.report(e) }
  exit = run(command) catch failure {
    stop = match failure {
      Stop(stop) => stop
      Obstacle(obstacle) => Stop { exit: :refused, message: report.obstacle(obstacle) }
      Paused(pause) => paused(pause.reason)
      io.Error(e) => paused(e.unquoted())
      error.Error(e) => Stop { exit: :refused, message: e.operator_message() }
    }

    return io.report(stop.exit.code, "moving-day: {system.unquoted_line(stop.message)}")
  }

  exit.code
}
