// These tests run the real main on a simulated machine.
import exec { Script }
import server/scenarios {
  CommandResult, main_host, read_file, remove_file, run_command, write_file,
}
import ./stage { break_stores, old_tree, roll, tree_of, v1_tree }

fn with_fleet(rows: Str, scene: fn()) {
  scenarios.run(main, autostart: false, other_programs: name => stage.check(name), () => {
    stage.set_up(rows)
    scene()
  })
}

test "the stores are listed, and a missing list is reported" with scenarios {
  with_fleet("a,T,,", () => {
    expect run_command("status f") == CommandResult { stdout: "a  till=T\n" }
    expect run_command("status x")
      == CommandResult { exit_code: 2, stderr: "waves: \"x/stores.csv\": no such file or folder\n" }
  })
}

test "plan prints the waves" with scenarios {
  with_fleet("a,T1,,b b,T2,, c,T1,,", () => {
    expect run_command("plan f") == CommandResult { stdout: "wave 1: a\nwave 2: b\nwave 3: c\n" }
    expect run_command("plan f --small 0").exit_code == 2
  })
}

test "each release replaces the last, around the local files" with scenarios {
  with_fleet("a,T,S, b,T,S,", () => {
    expect roll("v1").exit_code == 0
    expect tree_of("a") == v1_tree("a") and tree_of("b") == v1_tree("b")
    expect roll("v2").exit_code == 0
    expect tree_of("a") == "app=two; data/sales=sales of a"

    write_file("f/local.txt", "app\n")
    expect roll("v1").exit_code == 0
    expect tree_of("a") == "app=two; data/sales=sales of a; lib/helper=helper"
  })
}

test "a store that fails gets its old tree back, whatever the check did" with scenarios {
  with_fleet("a,T,S,", () => {
    break_stores("a")
    expect roll("v1").exit_code == 1
    expect tree_of("a") == old_tree("a")
    expect read_file("f/.waves/stores/a/spare/junk") == ""
  })
}

test "a check that hangs has failed" with scenarios {
  with_fleet("a,T,S,", () => {
    Exec.register("check", Script { steps: [:sleep(24h)], ignores_signals: true })
    expect roll("v1", "--timeout 5s").exit_code == 1
    expect tree_of("a") == old_tree("a")
  })
}

test "a store is left alone if its local file is in the way" with scenarios {
  with_fleet("a,T,S,", () => {
    expect roll("v2").exit_code == 0
    write_file("f/stores/a/lib/helper", "mine")
    expect roll("v1").exit_code == 1
    expect tree_of("a") == "app=two; data/sales=sales of a; lib/helper=mine"
  })
}

test "a disk that can't exchange folders changes no store" with scenarios {
  with_fleet("a,T,S,", () => {
    main_host().edit_disk(disk => disk.supports_swaps = false)
    expect roll("v1").exit_code == 1
    expect tree_of("a") == old_tree("a")
  })
}
