// Which stores a withdrawal takes back, and what they get.
import exec { Script }
import file_details
import io
import server/scenarios { CommandResult, read_file, remove_file, run_command, write_file }
import ../testing/mishaps { start_until_checking }
import ../testing/stage {
  by_hand, files_under, kept_in, lines_before_report, roll, tree_of, v1_tree, v2_tree,
  with_fleet_on_v2, withdraw,
}

test "a withdrawal counts as a failure, until the operator retries" with scenarios {
  with_fleet_on_v2("a,T,S1, b,T,S2, c,T,S2,", () => {
    stage.list_stores("a,T,S1, b,T,S3, c,T,S2, d,T,S3,")
    report = """
      a  v2       passed
      b  v2       failed: withdrawn, but still in place
      c  v2       passed
      d  unknown  held back: scale=S3

      v2: 2 passed, 1 failed, 1 held back
      suspected cause: scale=S3 (failed in b)
      original trees kept: 3, in f/.waves/stores/*/original

      """
    result = withdraw("v2", "--store b --store d", check: "refuse")
    expect result.exit_code == 1 and result.stdout.ends_with("\n" + report)
    expect run_command("status f") == CommandResult { stdout: report }
    expect roll("v2") == CommandResult { exit_code: 1, stdout: "\n" + report }

    expect roll("v2", "--retry --skip b --skip d").exit_code == 0
    expect roll("v2", "--skip d").exit_code == 1
    expect roll("v2", "--retry --skip d").stdout
      .starts_with("\na  v2       passed\nb  v2       passed\n")
  })
}

test "a withdrawal that chooses no store still reports that version, and skips none"
    with scenarios {
  with_fleet_on_v2("a,T,S,", () => {
    expect roll("v1", "--skip a").exit_code == 0
      and roll(each("v1", "v2"), "--skip a").exit_code == 0
    report =
      "a  v2  waiting\n\nv1: 1 waiting\noriginal trees kept: 1, in f/.waves/stores/*/original\n"
    expect withdraw("v1") == CommandResult { stdout: "\n" + report }
    expect run_command("status f").stdout == report
  })
}

test "an unknown version or store, or a bad local.txt, withdraws nothing" with scenarios {
  with_fleet_on_v2("a,T,S,", () => {
    (version, options, listed, message) = each(
      ("v20", "", "", "v20 was never rolled out"),
      ("v2/", "", "", "v2/ was never rolled out"),
      ("../rollout", "", "", "../rollout was never rolled out"),
      ("v2", "--store a --store x", "", "--store: there's no store named x"),
      ("v2", "", "*.db", "local.txt: \"*.db\" isn't a plain path inside a store"),
    )

    write_file("f/local.txt", listed)
    before = files_under("f/")
    expect withdraw(version, options)
      == CommandResult { exit_code: 2, stderr: "waves: {message}\n" }
    expect files_under("f/") == before

    remove_file("f/local.txt")
    by_hand(() => file_details.make_symlink("moved.txt", "f/local.txt"))
    expect withdraw("v2").exit_code == 2 and run_command("status f").stdout.contains("1 passed")

    write_file("new/stores.csv", "store,covers\n")
    expect run_command("withdraw new v2 --check check").stderr == "waves: v2 was never rolled out\n"
  })
}

test "a store gets back what was replaced or removed, around its local files" with scenarios {
  with_fleet_on_v2("a,T,S,", () => {
    write_file("f/stores/a/app", "two, patched")
    write_file("f/stores/a/notes", "mine")
    write_file("v3/lib/extra", "three")
    expect roll("v3").exit_code == 0

    // Later releases make no difference, whether they fail or are blocked.
    write_file("v4/notes", "default")
    expect run_command("roll f {each("v1", "v4")} --check refuse").exit_code == 1

    write_file("f/stores/a/data/sales", "more")
    remove_file("f/stores/a/notes")
    expect withdraw("v3").exit_code == 0 and tree_of("a") == "app=two, patched; data/sales=more"
    expect run_command("status f").stdout.starts_with("a  v2  failed: withdrawn\n")
    expect roll("v2").stdout.starts_with("\na  v2  passed\n")
  })
}

test "each wave of a withdrawal takes every store with no partner in it, whatever fails"
    with scenarios {
  with_fleet_on_v2("a,T,S,b b,T,S,c c,T,S, d,T,S,a e,T,S, f,T,S, g,T,S,", () => {
    stage.break_stores("a")
    write_file("f/stores/e/lib/helper", "mine")
    result = withdraw("v2", "--jobs {each(1, 2, 8)}")
    expect result.exit_code == 1 and lines_before_report(result) == """
      wave 1: a, c, e, f, g
        a kept v2: exit code 1
        e kept v2: its local lib/helper is in the release's way
      wave 2: b, d
      """
    expect tree_of("a") == v2_tree("a") and tree_of("e") == v2_tree("e") + "; lib/helper=mine"
    for name in "b c d f g".words() { expect tree_of(name) == v1_tree(name) }

    remove_file("broken/a")
    remove_file("f/stores/e/lib/helper")
    expect lines_before_report(withdraw("v2")) == "wave 1: a, e"
    expect roll("v1").stdout.contains("v1: 7 passed\n")
  })
}

test "a store goes back one step only, and only to a tree that's kept" with scenarios {
  with_fleet_on_v2("a,T,S,", () => {
    var version = "v2"
    match each(0..4) {
      0 => {
        expect withdraw("v2").exit_code == 0
        version = "v1"
      }
      1 => write_file(
        "f/.waves/stores/a/record.json",
        `{"installed":{"version":"v2","equipment":[]}}`,
      )
      2 => by_hand(() => io.remove_tree("f/.waves/stores/a/spare"))
      else => {
        // A kill left an older tree in previous/, and then the spare was deleted.
        for path in ["app", "lib/helper"] { write_file("f/.waves/stores/a/previous/{path}", "") }
        by_hand(() => io.remove_tree("f/.waves/stores/a/spare"))
      }
    }

    before = (tree_of("a"), kept_in("spare"))
    result = withdraw(version)
    expect lines_before_report(result) == "wave 1: a\n  a kept {version}: no earlier tree is kept"
    expect result.exit_code == 1 and (tree_of("a"), kept_in("spare")) == before
  })
}

test "a store doesn't go back to a version that was withdrawn from it, until a retry"
    with scenarios {
  with_fleet_on_v2("a,T,S,", () => {
    expect withdraw("v2", check: "refuse").exit_code == 1 and roll("v1").exit_code == 0
    expect lines_before_report(withdraw("v1")) == "wave 1: a\n  a kept v1: v2 was withdrawn here"
    expect roll("v2").exit_code == 1 and tree_of("a") == v1_tree("a")

    Exec.register("missing", Script { runnable: false })
    expect run_command("roll f v2 --retry --check missing").exit_code == 2
    expect withdraw("v1").exit_code == 0 and tree_of("a") == v2_tree("a")
  })
}

test "a version that failed on being rolled out again has passed once it's back" with scenarios {
  with_fleet_on_v2("a,T,S,", () => {
    expect run_command("roll f v1 --check refuse").exit_code == 1
    expect withdraw("v2").exit_code == 0 and roll("v1").stdout.starts_with("\na  v1  passed\n")
  })
}

test "renamed equipment doesn't stop a withdrawal" with scenarios {
  with_fleet_on_v2("a,T,S, b,T,S,", () => {
    expect withdraw("v2", "--store a").exit_code == 0
    stage.list_stores("a,T,X, b,T,X,")
    expect withdraw("v2").exit_code == 0 and tree_of("b") == v1_tree("b")
  })
}

test "a withdrawal records every failure before any tree changes, and starts --jobs at once"
    with scenarios {
  with_fleet_on_v2("a,T,S,d b,T,S, c,T,S, d,T,S,", () => {
    process = start_until_checking("withdraw f v2 --check slow --jobs 2")
    expect run_command("status f").stdout.starts_with("""
      a  v1  unchecked
      b  v1  unchecked
      c  v2  failed: withdrawn, but still in place
      d  v2  failed: withdrawn, but still in place
      """)
    expect process.wait_for_exit(5m) == 0
  })
}

test "a check that can't be run ends a withdrawal with an error" with scenarios {
  with_fleet_on_v2("a,T,S,", () => {
    Exec.register("check", Script { runnable: false })
    result = withdraw("v2")
    expect result.stderr == "waves: can't run the check check: it isn't a program\n"
    expect result.exit_code == 2 and tree_of("a") == v2_tree("a")
  })
}

test "a store is blocked if its record is edited to say that its spare is in use" with scenarios {
  with_fleet_on_v2("a,T,S,b b,T,S,", () => {
    process = start_until_checking("withdraw f v2 --check slow")
    path = "f/.waves/stores/b/record.json"
    record = read_file(path) else panic("it has had a release")
    write_file(path, record.replace(`"is_spare_original":false`, `"is_spare_original":true`))
    expect process.wait_for_exit(5m) == 1
    expect process.stdout().contains("  b kept v2: its record changed during this run\n")
    expect files_under("f/.waves/stores/b/spare/") == v1_tree("b")
  })
}
