// Runs the program's commands, and stops them.
import server/scenarios { CommandResult, HostProcess, Peers, start_command, wait }
import /src/world { World }

with Peers = World {}

// Waits for a command, and checks its advice against the fakes' own account of the world.
pub fn finish(process: HostProcess) -> CommandResult {
  exit_code = process.wait_for_exit(72h) else panic("the command didn't end")
  if process.stdout().contains("can be canceled") {
    expect not Peers.remembers_the_past() and Peers.is_switched()
    expect Peers.pages_to_move().all((name, page) => {
      served = Peers.new_host.pages.get(name) else return false
      served == page or (Peers.plan.is_book(name) and world.has_every_line(served, page))
    })
  }

  CommandResult { exit_code, stdout: process.stdout(), stderr: process.stderr() }
}

pub fn run_checked(command: Str) -> CommandResult { finish(start_command(command)) }

// Kills a command that's still running.
pub fn stop(process: HostProcess) {
  process.signal(:kill)
  _ = finish(process)
}

// Starts a move, and stops it after this long, unless it has ended.
pub fn move_for(time: Duration) {
  process = start_command("move")
  wait(time)
  if process.exit_code() is none { stop(process) } else { _ = finish(process) }
}

// Starts a move, and lets it run until the site's names lead to the new host.
pub fn move_until_switched() -> HostProcess {
  process = start_command("move")
  while not Peers.is_switched() {
    expect process.exit_code() is none
    wait(20s)
  }

  process
}

// Starts a move, and stops it once it has sent the switch. The name service holds that change until
// it's released.
pub fn stop_with_switch_in_doubt() {
  process = start_command("move")
  wait(10m)
  Peers.version_to_hold = 3
  while Peers.held_change is none { wait(20s) }
  stop(process)
}

// Runs the move, which has to say to cancel just after this time.
pub fn expect_cancel_at(time: Moment) {
  expect run_checked("move").exit_code == 0 and time <= world.now() < time + 1m
}

pub table RunTime | time: Duration {
  first_wait      | 1m
  watch           | 19m
  to_the_end      | 3h
}
