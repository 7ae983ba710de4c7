// waves: rolls a release out to a chain's store folders, a wave at a time.
import cli
import io
import system
import unicode
import ./stores

// Rolls a release out to store folders in waves.
data Options { command: Command }

type Command =
  | status(fleet: cli.File)  // list the stores

Options is cli.Cli { command as "COMMAND" }

fn status(top: Path) -> u8 {
  listed = stores.parse(io.read_text("{top}/stores.csv"))
  rows: List<List<Text>> = listed.map(store => [store.name, store.equipment.join(", ")])
  io.write_stdout(unicode.format_table(rows, []))
  0
}

fn run(command: Command) -> u8 {
  match command {
    :status(top) => status(top.path())
  }
}

fn main() -> u8 {
  options = cli.read<Options>("waves") catch e { return cli.report(e) }
  run(options.command) catch e { io.report(2, "waves: {e}") }
}
