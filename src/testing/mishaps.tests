// Starts runs on the simulated machine, and interrupts them.
import sim
import server/scenarios { HostProcess, power_loss, start_command, wait, write_file }
import ./stage { tree_of, v1_tree }

// More than a rollout to one store makes, or a withdrawal from one.
pub const most_file_operations = 400

// Lets the process run to its end, and acts just before the file operation with this number,
// counted from now. Returns none if the process ends first.
pub fn act_before_operation<T>(
  process: HostProcess,
  operation: Int,
  act: concurrent fn() -> T,
) -> T? {
  (_, acted) =
    sim.pause_at_file_operation(operation, 1m, () => process.wait_for_exit(2m), _ => act())
  acted
}

// Repeats the test for each of the process's remaining file operations, and acts just before that
// one. There have to be fewer than `most`, so that none is missed.
pub fn act_before_each_operation<T>(
  process: HostProcess,
  most: Int,
  act: concurrent fn() -> T,
) -> T? {
  operation = each(1..=most)
  acted = act_before_operation(process, operation, act)
  if operation == most { expect acted is none }
  acted
}

pub type Mishap = nothing | signal | kill | power_cut | full_disk

pub fn Mishap.strike(self, process: HostProcess) {
  match self {
    :nothing => {}
    :signal => process.signal(:term)
    :kill => process.signal(:kill)
    :power_cut => power_loss()
    :full_disk => scenarios.set_disk_fault(:full, optional: true)  // The last operations only read.
  }
}

pub fn kill_and_wait(process: HostProcess) {
  process.signal(:kill)
  _ = process.wait_for_exit(1s)
}

// Starts a command whose check is slow, and returns while its first wave's checks are running.
pub fn start_until_checking(command: Str) -> HostProcess {
  process = start_command(command)
  wait(10s)
  process
}

pub fn start_slow_rollout() -> HostProcess {
  process = start_until_checking("roll f v1 --check slow")
  expect tree_of("a") == v1_tree("a")
  process
}

pub type Ending = check_fails | check_hangs | signal | kill | power_cut

// Starts a trial of v1 that won't pass, with conf listed in local.txt.
pub fn start_trial(ending: Ending) -> HostProcess {
  write_file("f/local.txt", "conf\n")
  for version in ["v1", "v2"] { write_file("{version}/conf", "default") }
  timeout = if ending is :check_hangs { 30s } else { 10m }
  start_until_checking("roll f v1 --check slow-to-fail --timeout {timeout}")
}

pub fn end_trial(process: HostProcess, ending: Ending) {
  match ending {
    :check_fails | :check_hangs => {}
    :signal => process.signal(:term)
    :kill => process.signal(:kill)
    :power_cut => power_loss()
  }

  expect process.wait_for_exit(2m) != 0
}
