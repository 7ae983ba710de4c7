// waves: rolls a release out to a chain's store folders, a wave at a time.
import cli
import io
import system
import unicode
import ./checks { Check }
import ./fleet { Fleet }
import ./planning { SmallSize }
import ./releases
import ./rollout { Jobs, Pace }
import ./trials { Delivery }

// Rolls a release out to store folders in waves.
data Options { command: Command }

type Command =
  | plan(fleet: cli.File, Plan)  // show the waves that a release takes if every check passes
  | roll(fleet: cli.File, release: cli.File, Roll)  // roll a release out, or carry on with it
  | status(fleet: cli.File)  // list the stores

const default_small = 3

data Plan {
  small: SmallSize = default_small,  // the most stores in a wave that tries new equipment
}

data Roll {
  check: cli.Setting,  // is given a store's folder, and exits with 0 if the store works
  timeout: Timeout = 10m,  // a check that takes longer has failed
  small: SmallSize = default_small,  // the most stores in a wave that tries new equipment
  jobs: Jobs = 8,  // how many of a wave's stores to work on at once
}

type Timeout = Duration where it > 0s

Options is cli.Cli { command as "COMMAND" }
Plan is cli.Cli
Roll is cli.Cli { check as "--check PROGRAM", timeout as "--timeout DURATION" }

fn plan(top: Path, options: Plan) -> u8 {
  listed = Fleet { top }.stores()
  for at, wave in planning.all_waves(listed, options.small) {
    Console.print("wave {at + 1}: {wave.map(store => store.name).join(", ")}")
  }

  0
}

fn roll_out(fleet: Fleet, release: Path, options: Roll) -> u8 {
  chain = fleet.stores()
  _lock = fleet.lock()
  for store in chain { trials.put_back(fleet.slot(store.name)) }
  delivery = Delivery {
    fleet,
    local_paths: fleet.local_paths(),
    release: releases.register(fleet, release),
    check: Check { program: options.check, time_limit: options.timeout },
  }

  if rollout.run(delivery, chain, Pace { small: options.small, jobs: options.jobs }) {
    0
  } else {
    1
  }
}

fn status(top: Path) -> u8 {
  listed = Fleet { top }.stores()
  rows: List<List<Text>> = listed.map(store => [store.name, store.equipment.join(", ")])
  io.write_stdout(unicode.format_table(rows, []))
  0
}

fn run(command: Command) -> u8 {
  match command {
    :plan(top, options) => plan(top.path(), options)
    :roll(top, release, options) => roll_out(Fleet { top: top.path() }, release.path(), options)
    :status(top) => status(top.path())
  }
}

fn main() -> u8 {
  options = cli.read<Options>("waves") catch e { return cli.report(e) }
  run(options.command) catch e { io.report(2, "waves: {e}") }
}
