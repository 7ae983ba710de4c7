// These tests run the real main on a simulated machine.
import server/scenarios { CommandResult, run_command }

test "the stores are listed, and a missing list is reported" with scenarios {
  scenarios.run(
    main,
    autostart: false,
    files: [("f/stores.csv", "store,till,covers\na,T,\n")],
    () => {
      expect run_command("status f") == CommandResult { stdout: "a  till=T\n" }
      expect run_command("status x") == CommandResult {
        exit_code: 2,
        stderr: "waves: \"x/stores.csv\": no such file or folder\n",
      }
    },
  )
}

test "plan prints the waves" with scenarios {
  list = "store,till,covers\na,T1,b\nb,T2,\nc,T1,\n"
  scenarios.run(main, autostart: false, files: [("f/stores.csv", list)], () => {
    expect run_command("plan f") == CommandResult { stdout: "wave 1: a\nwave 2: b\nwave 3: c\n" }
    expect run_command("plan f --small 0").exit_code == 2
  })
}
