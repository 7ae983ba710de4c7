// These tests run the real main on a simulated machine.
import server/scenarios { CommandResult, run_command }

test "the stores are listed, and a missing list is reported" with scenarios {
  scenarios.run(
    main,
    autostart: false,
    files: [("f/stores.csv", "store,till,covers\na,T,\n")],
    () => {
      expect run_command("status f") == CommandResult { stdout: "a  till=T\n" }
      expect run_command("status x") == CommandResult {
        exit_code: 2,
        stderr: "waves: \"x/stores.csv\": no such file or folder\n",
      }
    },
  )
}
