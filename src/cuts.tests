// Helpers for tests that cut in on a visit, just before one of its file operations.
import sim
import server/scenarios { main_host, run_command }

// A visit that has a parcel or two to handle never gets this far.
pub const last_operation = 450

// Runs the command, and `act` before that operation. Returns false if the command ended first.
pub fn cut_in_at(operation: Int, command: Str, act: concurrent fn()) -> Bool {
  (_, acted) = sim.pause_at_file_operation(operation, 1m, () => run_command(command), _ => act())
  acted is not none
}

// Has the test run once for each operation, or for every `step` of them. It fails if the command
// gets as far as `last`, so none is left out.
pub fn cut_in_anywhere(
  command: Str,
  last: Int = last_operation,
  step: Int = 1,
  act: concurrent fn(),
) -> Bool {
  require last % step == 0

  operation = step * each(1..=last / step)
  has_cut_in = cut_in_at(operation, command, act)
  expect not has_cut_in or operation < last
  has_cut_in
}

pub fn kill_at(operation: Int, command: Str) -> Bool {
  cut_in_at(operation, command, () => main_host().kill())
}

pub fn kill_anywhere(command: Str, last: Int = last_operation, step: Int = 1) -> Bool {
  cut_in_anywhere(command, last, step, () => main_host().kill())
}
