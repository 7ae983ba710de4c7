// These tests run the real main on a simulated machine.
import file_details
import server/scenarios { CommandResult, read_file, remove_file, run_command, write_file }
import ./main
import ./stage { by_hand, files_under, roll, tree_of, v1_tree }

// Each store has had v1, and then v2.
fn with_fleet(rows: Str, scene: fn()) {
  scenarios.run(main.main, autostart: false, other_programs: name => stage.check(name), () => {
    stage.set_up(rows)
    expect roll("v1").exit_code == 0 and roll("v2").exit_code == 0
    scene()
  })
}

fn withdraw(version: Str, options: Str = "", check: Str = "check") -> CommandResult {
  run_command("withdraw f {version} --check {check} {options}")
}

test "a withdrawal counts as a failure, until the operator retries" with scenarios {
  with_fleet("a,T,S1, b,T,S2, c,T,S2,", () => {
    stage.list_stores("a,T,S1, b,T,S3, c,T,S2, d,T,S3,")
    report = """
      a  v2       passed
      b  v2       failed: withdrawn, but still in place
      c  v2       passed
      d  unknown  held back: scale=S3

      v2: 2 passed, 1 failed, 1 held back
      suspected cause: scale=S3 (failed in b)
      original trees kept: 3, in f/.waves/stores/*/original

      """
    result = withdraw("v2", "--store b --store d", check: "refuse")
    expect result.exit_code == 1 and result.stdout.ends_with("\n" + report)
    expect run_command("status f") == CommandResult { stdout: report }
    expect roll("v2") == CommandResult { exit_code: 1, stdout: "\n" + report }

    expect roll("v2", "--retry --skip b --skip d").exit_code == 0
    expect roll("v2", "--skip d").exit_code == 1
    expect roll("v2", "--retry --skip d").stdout
      .starts_with("\na  v2       passed\nb  v2       passed\n")
  })
}

test "with no store chosen, the report is still that version's, and skips none" with scenarios {
  with_fleet("a,T,S,", () => {
    expect roll("v1", "--skip a").exit_code == 0
      and roll(each("v1", "v2"), "--skip a").exit_code == 0
    report =
      "a  v2  waiting\n\nv1: 1 waiting\noriginal trees kept: 1, in f/.waves/stores/*/original\n"
    expect withdraw("v1") == CommandResult { stdout: "\n" + report }
    expect run_command("status f").stdout == report
  })
}

test "an unknown version or store, or a bad local.txt, withdraws nothing" with scenarios {
  with_fleet("a,T,S,", () => {
    (version, options, listed, message) = each(
      ("v20", "", "", "v20 was never rolled out"),
      ("v2/", "", "", "v2/ was never rolled out"),
      ("../rollout", "", "", "../rollout was never rolled out"),
      ("v2", "--store a --store x", "", "--store: there's no store named x"),
      ("v2", "", "*.db", "local.txt: \"*.db\" isn't a plain path inside a store"),
    )

    write_file("f/local.txt", listed)
    before = files_under("f/")
    expect withdraw(version, options)
      == CommandResult { exit_code: 2, stderr: "waves: {message}\n" }
    expect files_under("f/") == before

    remove_file("f/local.txt")
    by_hand(() => file_details.make_symlink("moved.txt", "f/local.txt"))
    expect withdraw("v2").exit_code == 2 and run_command("status f").stdout.contains("1 passed")

    write_file("new/stores.csv", "store,covers\n")
    expect run_command("withdraw new v2 --check check").stderr == "waves: v2 was never rolled out\n"
  })
}
