// These tests run the real main on a simulated machine, while others work in the store.
import server/scenarios { HostProcess, read_file, run_command, start_command, write_file }
import ./main
import ./stage { files_under, roll }

// The runs that copy a store, with its app beforehand and the line for a store that's blocked.
table Run    | command: Str                  | app: Str | blocked: Str {
  first_roll | "roll f v1 --check check"     | "old"    | "a was left as it was"
  later_roll | "roll f v1 --check check"     | "two"    | "a was left as it was"
  withdrawal | "withdraw f v2 --check check" | "two"    | "a kept v2"
}

// Sets up store a as the run needs it.
fn with_store_for(run: Run, scene: fn()) {
  scenarios.run(main.main, autostart: false, other_programs: name => stage.check(name), () => {
    stage.set_up("a,T,S,")
    expect run is :first_roll or roll("v2").exit_code == 0
    scene()
  })
}

fn rescued() -> Text { files_under("f/.waves/stores/a/rescued/") }

test "a store that's trading never sees the new tree, and keeps every sale" with scenarios {
  run = each(Run.all)
  with_store_for(run, () => {
    process = start_command(run.command)
    var count = 0
    while process.wait_for_exit(1ms) is none {
      expect read_file("f/stores/a/app") == run.app
      count += 1
      write_file("f/stores/a/data/sales", "{count} sales")
    }

    expect process.exit_code() == 1
    expect process.stdout().contains("  {run.blocked}: f/stores/a/data/sales: it has changed since it was read\n")
    expect read_file("f/stores/a/data/sales") == "{count} sales" and rescued() == ""
  })
}
