// waves: rolls a release out to a chain's store folders, a wave at a time.
import cli
import io
import system
import unicode
import ./fleet { Fleet }
import ./planning { SmallSize }

// Rolls a release out to store folders in waves.
data Options { command: Command }

type Command =
  | plan(fleet: cli.File, Plan)  // show the waves that a release takes if every check passes
  | status(fleet: cli.File)      // list the stores

const default_small = 3

data Plan {
  small: SmallSize = default_small,  // the most stores in a wave that tries new equipment
}

Options is cli.Cli { command as "COMMAND" }
Plan is cli.Cli

fn plan(top: Path, options: Plan) -> u8 {
  listed = Fleet { top }.stores()
  for at, wave in planning.all_waves(listed, options.small) {
    Console.print("wave {at + 1}: {wave.map(store => store.name).join(", ")}")
  }

  0
}

fn status(top: Path) -> u8 {
  listed = Fleet { top }.stores()
  rows: List<List<Text>> = listed.map(store => [store.name, store.equipment.join(", ")])
  io.write_stdout(unicode.format_table(rows, []))
  0
}

fn run(command: Command) -> u8 {
  match command {
    :plan(top, options) => plan(top.path(), options)
    :status(top) => status(top.path())
  }
}

fn main() -> u8 {
  options = cli.read<Options>("waves") catch e { return cli.report(e) }
  run(options.command) catch e { io.report(2, "waves: {e}") }
}
