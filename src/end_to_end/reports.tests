// What the reports say.
import io
import server/scenarios { CommandResult, remove_file, run_command, write_file }
import ../testing/mishaps { end_trial, start_trial }
import ../testing/stage { break_stores, by_hand, originals_line, roll, with_fleet }

test "status lists the stores, and reports a missing stores.csv" with scenarios {
  with_fleet("a,T,,", () => {
    expect run_command("status f") == CommandResult { stdout: "a  unknown\n\nno release yet\n" }
    expect run_command("status x")
      == CommandResult { exit_code: 2, stderr: "waves: \"x/stores.csv\": no such file or folder\n" }
  })
}

test "the report has each store's version and state, and the suspected cause" with scenarios {
  with_fleet("a,T1,S1, b,T2,S2, c,T1,S2, d,T2,S1, e,T2,S2, f,T1,S1,", () => {
    expect roll("v2").exit_code == 0
    break_stores("a d f")
    write_file("f/stores/e/lib/helper", "mine")
    expected = """
      a  v2  failed: exit code 1
      b  v1  passed
      c  v1  passed
      d  v2  held back: scale=S1
      e  v2  blocked: its local lib/helper is in the release's way
      f  v2  held back: scale=S1

      v1: 2 passed, 1 failed, 2 held back, 1 blocked
      suspected cause: scale=S1 (failed in a)
      original trees kept: 6, in f/.waves/stores/*/original
      a: files written during a trial are in f/.waves/stores/a/rescued/1

      """
    expect roll("v1").stdout.ends_with(expected)
    expect run_command("status f") == CommandResult { stdout: expected }
  })
}

test "when two causes tie, the run and its report settle on the same one" with scenarios {
  with_fleet("a,T4,S1, b,T1,S1, c,T1,S4, d,T4,S3, e,T3,S2, f,T1,S2,", () => {
    break_stores("a b c f")
    expect roll("v1").stdout.contains("""
      v1: 2 passed, 4 failed
      suspected cause: till=T1 (failed in b, c, f)
      suspected cause: scale=S1 (failed in a)
      """)
    expect not roll("v1").stdout.contains("wave 1")
  })
}

test "the report says why a rollout halted" with scenarios {
  with_fleet("a,T,S, b,T,S, c,T,S,", () => {
    break_stores("a")
    expect roll("v1").stdout.ends_with("""
      v1: 1 failed, 2 held back
      suspected cause: the release itself
      suspected cause: till=T or scale=S (failed in a)
      halted: no more stores will be given this release
      a: files written during a trial are in f/.waves/stores/a/rescued/1

      """)

    remove_file("broken/a")
    break_stores("b")
    expect roll("v2", "--small 1").stdout.ends_with("""
      v2: 2 passed, 1 failed
      no equipment explains the failure in b
      halted: no more stores will be given this release
      original trees kept: 2, in f/.waves/stores/*/original
      a: files written during a trial are in f/.waves/stores/a/rescued/1
      b: files written during a trial are in f/.waves/stores/b/rescued/1

      """)
  })
}

test "each rescued folder that's still there has a line, by store and then number" with scenarios {
  with_fleet("b,T,S,", () => {
    for path in ["b/rescued/10/x", "b/rescued/9/x", "b/rescued/3", "a/rescued/1/x", "stray"] {
      write_file("f/.waves/stores/{path}", "")
    }

    top = each("f", "./f", "/here/./f")
    lines = """
      a: files written during a trial are in {top}/.waves/stores/a/rescued/1
      b: files written during a trial are in {top}/.waves/stores/b/rescued/9
      b: files written during a trial are in {top}/.waves/stores/b/rescued/10

      """
    expect run_command("status {top}").stdout == "b  unknown\n\nno release yet\n" + lines
    expect run_command("recover {top}").stdout == lines
    report = run_command("roll {top} v1 --check check").stdout
    expect report.ends_with("v1: 1 passed\n" + originals_line(1, top) + lines)
  })
}

test "the reports count the originals that are still there, even of unlisted stores"
    with scenarios {
  with_fleet("a,T,S, b,T,S, c,T,S,", () => {
    expect roll("v1").stdout.ends_with("v1: 3 passed\n" + originals_line(3))
    write_file("f/stores.csv", "store,covers\na,\n")
    by_hand(() => io.remove_tree("f/.waves/stores/a/original"))
    write_file("f/.waves/stores/d/original", "not a tree")

    top = each("f", "./f", "/here/./f")
    report = "a  v1  passed\n\nv1: 1 passed\n" + originals_line(2, top)
    expect run_command("status {top}").stdout == report
    expect run_command("roll {top} v1 --check check").stdout == "\n" + report
    expect run_command("recover {top}") == CommandResult {}
  })
}

test "a recovery that fails for one store still says what it rescued from another" with scenarios {
  with_fleet("a,T1,S, b,T2,S,", () => {
    end_trial(start_trial(:kill), :kill)
    write_file("f/stores/b/receipt", "sale")
    by_hand(() => io.rename("f/.waves/stores/a/spare", "moved"))

    result = run_command("recover f")
    expect result.exit_code == 2
    expect result.stdout == """
      b has its old tree back: its trial of v1 didn't finish
      b: files written during a trial are in f/.waves/stores/b/rescued/1

      """
  })
}
