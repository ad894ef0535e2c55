// moving-day COMMAND
//
// Moves a small website to a new host, as plan.json in the working folder describes.
import cli
import client
import io
import printf
import system
import ./name_service
import ./plan { Plan }
import ./report
import ./stages

// Moves a small website to a new host, as plan.json in this folder describes.
type Command =
  | plan  // show what a move would change, and change nothing

Command is cli.Cli

// Records and page names are other people's text, so they mustn't control the terminal.
fn print_lines(lines: [Text]) {
  for line in lines { Console.print(printf.replace_control_chars(line)) }
}

fn complain(exit_code: u8, message: Str) -> u8 {
  io.report(exit_code, "moving-day: {system.unquoted_line(message)}")
}

fn preview(given: Plan) -> u8 {
  live = name_service.read(given.name_service, given.goal.zone) catch e {
    return complain(3, "can't read the name records: {e.operator_message()}")
  }

  steps = stages.prepare(live.zone, given.goal, given.timing.short_ttl) catch obstacle {
    return complain(2, report.obstacle(obstacle))
  }

  print_lines(report.preview(steps, given.goal))
  0
}

fn main() -> u8 {
  command = cli.read<Command>("moving-day") catch e { return cli.report(e) }
  given = plan.load() catch e { return io.report(2, "moving-day: {e}") }
  with Http = client.new_pool(quiet: true) {
    match command {
      :plan => preview(given)
    }
  }
}
