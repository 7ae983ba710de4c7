// Only one run at a time changes a fleet.
import tasks
import server/scenarios { CommandResult, read_file, run_command, write_file }
import ../testing/mishaps { start_slow_rollout }
import ../testing/stage { roll, tree_of, v1_tree, with_fleet, with_fleet_on_v2 }

test "a second run is refused while one is under way" with scenarios {
  with_fleet("a,T,S,", () => {
    process = start_slow_rollout()
    refused = CommandResult { exit_code: 2, stderr: "waves: another run is changing this fleet\n" }
    expect roll("v2") == refused and run_command("recover f") == refused
    expect process.wait_for_exit(2m) == 0 and tree_of("a") == v1_tree("a")
  })
}

test "two runs that start together leave every store on one release" with scenarios {
  with_fleet("a,T1,S, b,T2,S,", () => {
    results = simulate(only: [], () => tasks.map(["v1", "v2"], version => roll(version)))
    expect results.any(result => result.exit_code == 0)
    expect read_file("f/stores/a/app") == read_file("f/stores/b/app")
    expect read_file("f/stores/a/app") != "old"
  })
}

test "a withdrawal and a rollout that start together leave the stores alike" with scenarios {
  with_fleet_on_v2("a,T1,S, b,T2,S,", () => {
    write_file("v3/app", "three")
    commands = ["withdraw f v2 --check check", "roll f v3 --check check"]
    results = simulate(only: [], () => tasks.map(commands, command => run_command(command)))
    expect results.any(result => result.exit_code == 0)
    expect read_file("f/stores/a/app") == read_file("f/stores/b/app")
    expect read_file("f/stores/a/app") != "two"
  })
}
