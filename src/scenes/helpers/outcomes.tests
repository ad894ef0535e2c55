// Reads what a command has printed, and the records that it has left.
import server/scenarios { CommandResult, Peers, run_command }
import /src/samples { record_of }
import /src/world { World }

with Peers = World {}

pub fn has_records(lines: [Text]) -> Bool {
  Peers.records.size == lines.size and lines.all(line => Peers.records.has(record_of(line)))
}

// Returns the name and type in each line of progress that tells of an edit.
pub fn edits_in(output: Str) -> List<Text> {
  output.lines().filter_map(line => {
    start = try line.strip_suffix(" was edited by someone else, which has to be waited out.")
    Text(try start.cut_text(" UTC  ").1)
  })
}

pub const taken_down = "Taken down at the old host, but still at the new one:\n"

// Returns the pages that a report says were taken down.
pub fn taken_down_in(report: Str) -> List<Text> {
  section = report.cut_text(taken_down).1 else return []
  var names = List<Text>()
  for line in section.lines() { names.push(line.strip_prefix("  ") else break) }
  expect not names.is_empty()
  names
}

pub fn all_at(host: Str) -> Text {
  "Orders:\n  orders.csv: all at the {host} host\n  orders/: all at the {host} host\n"
}

pub const both_left = """
  Orders:
    orders.csv: some may be left at the new host
    orders/: some may be left at the new host
  Keep both hosts, and run `moving-day revert` again.

  """

// Checks how the report begins, its last section before the advice, and that status repeats it.
pub fn expect_left_behind(result: CommandResult, moved: Str, tallies: [Text]) {
  report = run_command("status").stdout
  expect result.stdout.ends_with(report) and report.lines()[0].ends_with(", with {moved}.")

  advice = if result.exit_code == 0 { "The old host can be canceled." } else { "Don't cancel" }
  expect report.contains("\nLeft behind, as you asked:\n  {tallies.join("\n  ")}\n{advice}")
}
