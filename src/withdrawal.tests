// These tests run the real main on a simulated machine.
import exec { Script }
import file_details
import io
import random
import system { FileTime }
import tasks
import unix
import server/scenarios {
  CommandResult, power_loss, read_file, remove_file, run_command, write_file,
}
import ./testing/mishaps { kill_and_wait, start_until_checking }
import ./testing/stage {
  by_hand, files_under, kept_in, lines_before_report, old_tree, roll, tree_of, v1_tree, v2_tree,
  with_fleet, with_fleet_on_v2, withdraw,
}

test "a withdrawal counts as a failure, until the operator retries" with scenarios {
  with_fleet_on_v2("a,T,S1, b,T,S2, c,T,S2,", () => {
    stage.list_stores("a,T,S1, b,T,S3, c,T,S2, d,T,S3,")
    report = """
      a  v2       passed
      b  v2       failed: withdrawn, but still in place
      c  v2       passed
      d  unknown  held back: scale=S3

      v2: 2 passed, 1 failed, 1 held back
      suspected cause: scale=S3 (failed in b)
      original trees kept: 3, in f/.waves/stores/*/original

      """
    result = withdraw("v2", "--store b --store d", check: "refuse")
    expect result.exit_code == 1 and result.stdout.ends_with("\n" + report)
    expect run_command("status f") == CommandResult { stdout: report }
    expect roll("v2") == CommandResult { exit_code: 1, stdout: "\n" + report }

    expect roll("v2", "--retry --skip b --skip d").exit_code == 0
    expect roll("v2", "--skip d").exit_code == 1
    expect roll("v2", "--retry --skip d").stdout
      .starts_with("\na  v2       passed\nb  v2       passed\n")
  })
}

test "with no store chosen, the report is still that version's, and skips none" with scenarios {
  with_fleet_on_v2("a,T,S,", () => {
    expect roll("v1", "--skip a").exit_code == 0
      and roll(each("v1", "v2"), "--skip a").exit_code == 0
    report =
      "a  v2  waiting\n\nv1: 1 waiting\noriginal trees kept: 1, in f/.waves/stores/*/original\n"
    expect withdraw("v1") == CommandResult { stdout: "\n" + report }
    expect run_command("status f").stdout == report
  })
}

test "an unknown version or store, or a bad local.txt, withdraws nothing" with scenarios {
  with_fleet_on_v2("a,T,S,", () => {
    (version, options, listed, message) = each(
      ("v20", "", "", "v20 was never rolled out"),
      ("v2/", "", "", "v2/ was never rolled out"),
      ("../rollout", "", "", "../rollout was never rolled out"),
      ("v2", "--store a --store x", "", "--store: there's no store named x"),
      ("v2", "", "*.db", "local.txt: \"*.db\" isn't a plain path inside a store"),
    )

    write_file("f/local.txt", listed)
    before = files_under("f/")
    expect withdraw(version, options)
      == CommandResult { exit_code: 2, stderr: "waves: {message}\n" }
    expect files_under("f/") == before

    remove_file("f/local.txt")
    by_hand(() => file_details.make_symlink("moved.txt", "f/local.txt"))
    expect withdraw("v2").exit_code == 2 and run_command("status f").stdout.contains("1 passed")

    write_file("new/stores.csv", "store,covers\n")
    expect run_command("withdraw new v2 --check check").stderr == "waves: v2 was never rolled out\n"
  })
}

test "a store gets back what was replaced or removed, around its local files" with scenarios {
  with_fleet_on_v2("a,T,S,", () => {
    write_file("f/stores/a/app", "two, patched")
    write_file("f/stores/a/notes", "mine")
    write_file("v3/lib/extra", "three")
    expect roll("v3").exit_code == 0

    // Later releases make no difference, whether they fail or are blocked.
    write_file("v4/notes", "default")
    expect run_command("roll f {each("v1", "v4")} --check refuse").exit_code == 1

    write_file("f/stores/a/data/sales", "more")
    remove_file("f/stores/a/notes")
    expect withdraw("v3").exit_code == 0 and tree_of("a") == "app=two, patched; data/sales=more"
    expect run_command("status f").stdout.starts_with("a  v2  failed: withdrawn\n")
    expect roll("v2").stdout.starts_with("\na  v2  passed\n")
  })
}

test "each wave takes every store that has no partner in it, whatever fails" with scenarios {
  with_fleet_on_v2("a,T,S,b b,T,S,c c,T,S, d,T,S,a e,T,S, f,T,S, g,T,S,", () => {
    stage.break_stores("a")
    write_file("f/stores/e/lib/helper", "mine")
    result = withdraw("v2", "--jobs {each(1, 2, 8)}")
    expect result.exit_code == 1 and lines_before_report(result) == """
      wave 1: a, c, e, f, g
        a kept v2: exit code 1
        e kept v2: its local lib/helper is in the release's way
      wave 2: b, d
      """
    expect tree_of("a") == v2_tree("a") and tree_of("e") == v2_tree("e") + "; lib/helper=mine"
    for name in "b c d f g".words() { expect tree_of(name) == v1_tree(name) }

    remove_file("broken/a")
    remove_file("f/stores/e/lib/helper")
    expect lines_before_report(withdraw("v2")) == "wave 1: a, e"
    expect roll("v1").stdout.contains("v1: 7 passed\n")
  })
}

test "a store goes back one step only, and only to a tree that's kept" with scenarios {
  with_fleet_on_v2("a,T,S,", () => {
    var version = "v2"
    match each(0..4) {
      0 => {
        expect withdraw("v2").exit_code == 0
        version = "v1"
      }
      1 => write_file(
        "f/.waves/stores/a/record.json",
        `{"installed":{"version":"v2","equipment":[]}}`,
      )
      2 => by_hand(() => io.remove_tree("f/.waves/stores/a/spare"))
      else => {
        // A kill left an older tree in previous/, and then the spare was deleted.
        for path in ["app", "lib/helper"] { write_file("f/.waves/stores/a/previous/{path}", "") }
        by_hand(() => io.remove_tree("f/.waves/stores/a/spare"))
      }
    }

    before = (tree_of("a"), kept_in("spare"))
    result = withdraw(version)
    expect lines_before_report(result) == "wave 1: a\n  a kept {version}: no earlier tree is kept"
    expect result.exit_code == 1 and (tree_of("a"), kept_in("spare")) == before
  })
}

test "a store doesn't go back to a version that was withdrawn from it, until a retry"
    with scenarios {
  with_fleet_on_v2("a,T,S,", () => {
    expect withdraw("v2", check: "refuse").exit_code == 1 and roll("v1").exit_code == 0
    expect lines_before_report(withdraw("v1")) == "wave 1: a\n  a kept v1: v2 was withdrawn here"
    expect roll("v2").exit_code == 1 and tree_of("a") == v1_tree("a")

    Exec.register("missing", Script { runnable: false })
    expect run_command("roll f v2 --retry --check missing").exit_code == 2
    expect withdraw("v1").exit_code == 0 and tree_of("a") == v2_tree("a")
  })
}

test "a version that failed on being rolled out again has passed once it's back" with scenarios {
  with_fleet_on_v2("a,T,S,", () => {
    expect run_command("roll f v1 --check refuse").exit_code == 1
    expect withdraw("v2").exit_code == 0 and roll("v1").stdout.starts_with("\na  v1  passed\n")
  })
}

test "renamed equipment doesn't stop a withdrawal" with scenarios {
  with_fleet_on_v2("a,T,S, b,T,S,", () => {
    expect withdraw("v2", "--store a").exit_code == 0
    stage.list_stores("a,T,X, b,T,X,")
    expect withdraw("v2").exit_code == 0 and tree_of("b") == v1_tree("b")
  })
}

fn refusal_of(number: Int, line: Str) -> Text {
  "waves: local.txt, line {number}: \"{line}\" is in neither the release nor any store\n"
}

test "a misspelled line in local.txt doesn't cost a store its edit" with scenarios {
  with_fleet("a,T,S,", () => {
    for version in ["v1", "v2"] {
      write_file("{version}/prices.conf", version)
      expect roll(version).exit_code == 0
    }

    write_file("f/stores/a/prices.conf", "mine")
    write_file("f/local.txt", "price.conf\n")
    report = run_command("status f")
    result = withdraw("v2")
    expect read_file("f/stores/a/prices.conf") == "mine"
    expect result == CommandResult { exit_code: 2, stderr: refusal_of(1, "price.conf") }
    expect run_command("status f") == report

    write_file("f/local.txt", "prices.conf\n")
    expect withdraw("v2").exit_code == 0 and read_file("f/stores/a/prices.conf") == "mine"
  })
}

// Only store a is chosen. Store c has no folder, and z is no longer listed.
test "a withdrawal goes ahead just if each line names something in a store or an accepted release" (
  seed: Int,
) with scenarios {
  var rng = random.new(seed)
  with_fleet("a,T,S, b,T,S, z,T,S,", () => {
    for place in ["v1", "v2", "failed", "refused"] { write_file("{place}/in-{place}/conf", "") }
    expect roll("v1").exit_code == 0 and roll("v2").exit_code == 0
    expect run_command("roll f failed --check refuse").exit_code == 1
    write_file("f/local.txt", "nothing")
    expect roll("refused").exit_code == 2

    // The releases are known without their folders, and without any store that has their files.
    by_hand(() => {
      top = io.Folder.open_to_edit(".")
      for name in "v1 v2 failed f/stores/a/in-v2 f/stores/b/in-v2".words() { top.remove_tree(name) }
    })

    for name in ["a", "b", "z"] { write_file("f/stores/{name}/in-{name}/conf", "") }
    stage.list_stores("c,T,S, a,T,S, b,T,S,")

    (known, unknown) = (["v1", "v2", "failed", "a", "b"], ["refused", "z", "v"])
    var text = "", refusal = ""
    for number in 1..=rng.below(6) {
      if rng.below(4) == 0 {
        text.add(["\n", "# ours\n"][rng.below(2)])
        continue
      }

      is_known = rng.below(4) != 0
      place = if is_known { known[rng.below(5)] } else { unknown[rng.below(3)] }
      line = "in-{place}{["", "/", "/conf"][rng.below(3)]}"
      text.add(" ".repeat(rng.below(2)) + line + "\n")
      if refusal.is_empty() and not is_known { refusal = refusal_of(number, line) }
    }

    write_file("f/local.txt", text)
    before = files_under("f/")
    result = withdraw("v2", "--store a")
    if refusal.is_empty() {
      expect result.exit_code == 0 and read_file("f/stores/a/app") == "one"
    } else {
      expect result == CommandResult { exit_code: 2, stderr: refusal }
      expect files_under("f/") == before
    }
  })
}

test "an unknown version or store is reported before a line, and recovery comes before it too"
    with scenarios {
  with_fleet_on_v2("a,T,S,", () => {
    kill_and_wait(start_until_checking("roll f v1 --check slow"))
    write_file("f/local.txt", "cnof\n")

    expect withdraw("v9").stderr == "waves: v9 was never rolled out\n"
    expect withdraw("v2", "--store x").stderr == "waves: --store: there's no store named x\n"
    expect withdraw(each("v1", "v2")) == CommandResult {
      exit_code: 2,
      stdout: "a has its old tree back: its trial of v1 didn't finish\n",
      stderr: refusal_of(1, "cnof"),
    }

    expect tree_of("a") == v2_tree("a")
  })
}

test "going back is put back after a failure, a signal or a kill, and writes are rescued"
    with scenarios {
  with_fleet("a,T,S,", () => {
    is_first = each(false, true)
    expect (is_first or roll("v1").exit_code == 0) and roll("v2").exit_code == 0
    earlier = if is_first { "unknown" } else { "v1" }
    process = start_until_checking("withdraw f v2 --check slow-to-fail --timeout {each(30s, 10m)}")
    expect run_command("status f").stdout.starts_with("a  {earlier}  unchecked\n")
    refused = CommandResult { exit_code: 2, stderr: "waves: another run is changing this fleet\n" }
    expect withdraw("v2") == refused and roll("v1") == refused

    written = each("", "data/sales", "receipt", "app")
    if written != "" { write_file("f/stores/a/{written}", "written") }
    signal: unix.SignalKind? = each(none, :term, :kill)
    if signal is some(sent) { process.signal(sent) }
    expect process.wait_for_exit(2m) != 0

    told = "a has its old tree back: its trial of {earlier} didn't finish\n"
    expect run_command("recover f").stdout.starts_with(told) == (signal == :kill)
    expect tree_of("a") == v2_tree("a")
    expect run_command("status f").stdout
      .starts_with("a  v2  failed: withdrawn, but still in place")

    // No release has charge of any file in a store whose version is unknown.
    is_local = written != "" and (written != "app" or is_first)
    expect if is_local {
      kept_in("rescued").contains("1/{written}=written")
    } else {
      kept_in("rescued") == ""
    }

    expect withdraw("v2").exit_code == 0
    expect tree_of("a") == if is_first { old_tree("a") } else { v1_tree("a") }
  })
}

test "a file that comes back isn't taken for one that was written during the trial" with scenarios {
  with_fleet("a,T,S,", () => {
    had_v1 = each(false, true)
    if had_v1 {
      expect roll("v1").exit_code == 0
      write_file("f/stores/a/lib/helper", "patched")
    }

    // The two apps differ only in their contents.
    by_hand(() => {
      top = io.Folder.open_to_edit(".")
      for path in ["f/stores/a/app", "v2/app"] {
        file_details.set_metadata(top, path, modified: FileTime.from_seconds(9))
      }
    })

    expect roll("v2").exit_code == 0
    if had_v1 { write_file("f/local.txt", "lib\n") }
    expect withdraw("v2", check: "refuse").exit_code == 1 and kept_in("rescued") == ""
  })
}

test "a withdrawal puts back what a killed rollout left unchecked, before it chooses"
    with scenarios {
  with_fleet_on_v2("a,T,S,", () => {
    write_file("v3/app", "three")
    kill_and_wait(start_until_checking("roll f v3 --check slow"))
    expect lines_before_report(withdraw("v2"))
      == "a has its old tree back: its trial of v3 didn't finish\nwave 1: a"
    expect tree_of("a") == v1_tree("a")
  })
}

test "every chosen store has failed before any tree changes, and --jobs start together"
    with scenarios {
  with_fleet_on_v2("a,T,S,d b,T,S, c,T,S, d,T,S,", () => {
    process = start_until_checking("withdraw f v2 --check slow --jobs 2")
    expect run_command("status f").stdout.starts_with("""
      a  v1  unchecked
      b  v1  unchecked
      c  v2  failed: withdrawn, but still in place
      d  v2  failed: withdrawn, but still in place
      """)
    expect process.wait_for_exit(5m) == 0
  })
}

test "a check that can't be run ends a withdrawal with an error" with scenarios {
  with_fleet_on_v2("a,T,S,", () => {
    Exec.register("check", Script { runnable: false })
    result = withdraw("v2")
    expect result.stderr == "waves: can't run the check check: it isn't a program\n"
    expect result.exit_code == 2 and tree_of("a") == v2_tree("a")
  })
}

test "each first release after a withdrawal keeps an original of its own" with scenarios {
  with_fleet("a,T,S,", () => {
    folders = ["original", "original-2", "original-3"]
    for folder in folders {
      write_file("f/stores/a/app", "for {folder}")
      expect roll("v1", "--retry").stdout.contains("original trees kept: 1, ")
      expect withdraw("v1").stdout.contains("a  unknown  failed: withdrawn\n")
      expect tree_of("a") == "app=for {folder}; data/sales=sales of a"
    }

    for folder in folders {
      expect kept_in(folder) == "app=for {folder}; data/sales=sales of a"
    }

    by_hand(() => io.remove_tree("f/.waves/stores/a/original"))
    expect run_command("status f").stdout.contains("original trees kept: 1, ")
    write_file("f/stores/a/app", "old")
    expect roll("v2").exit_code == 0 and kept_in("original") == old_tree("a")
  })
}

test "a store is blocked if what its first release replaced is gone from its original"
    with scenarios {
  with_fleet("a,T,S,", () => {
    expect roll("v1").exit_code == 0 and withdraw("v1").exit_code == 0 and roll("v2").exit_code == 0
    deleted = each("original", "original-2", "original-2/app", "original-2/data")
    by_hand(() => io.Folder.open_to_edit("f/.waves/stores/a").remove_tree(deleted))

    result = withdraw("v2")
    if deleted is "original-2" | "original-2/app" {
      expect lines_before_report(result) == "wave 1: a\n  a kept v2: no earlier tree is kept"
      expect tree_of("a") == v2_tree("a")
    } else {
      expect result.exit_code == 0 and tree_of("a") == old_tree("a")
    }
  })
}

test "a first release that replaced nothing is withdrawn without an original" with scenarios {
  with_fleet("a,T,S,", () => {
    remove_file("f/stores/a/app")
    by_hand(() => io.make_folders("f/stores/a/lib"))
    expect roll("v1").exit_code == 0
    result = withdraw("v1")
    expect result.exit_code == 0 and not result.stdout.contains("original")
    expect tree_of("a") == "data/sales=sales of a"
    by_hand(() => { expect io.exists("f/stores/a/lib") })
  })
}

test "an original that the old program left in the spare is set aside, with no way back"
    with scenarios {
  with_fleet("a,T,S,", () => {
    expect roll("v1").exit_code == 0
    by_hand(() => io.rename("f/.waves/stores/a/original", "f/.waves/stores/a/spare"))
    record = `{"installed":{"version":"v1","equipment":[]},"is_spare_original":true}`
    write_file("f/.waves/stores/a/record.json", record)
    expect lines_before_report(withdraw("v1")) == "wave 1: a\n  a kept v1: no earlier tree is kept"
    expect kept_in("original") == old_tree("a")
  })
}

test "whatever fails, a store has a whole tree with today's sales, and can still go back"
    with scenarios {
  with_fleet_on_v2("a,T,S,", () => {
    write_file("f/stores/a/data/sales", "today")
    result = simulate(() => withdraw("v2"))
    expect run_command("recover f").exit_code == 0
    power_loss()

    (kept, gone_back) =
      ("app=two; data/sales=today", "app=one; data/sales=today; lib/helper=helper")
    row = run_command("status f").stdout.lines()[0]
    expect tree_of("a") == if row == "a  v1  failed: withdrawn" { gone_back } else { kept }
    expect result.exit_code != 0 or tree_of("a") == gone_back
    expect withdraw("v2").exit_code == 0 and roll("v2").exit_code == 1 and tree_of("a") == gone_back
  })
}

test "a store is blocked if its record is edited to say that its spare is in use" with scenarios {
  with_fleet_on_v2("a,T,S,b b,T,S,", () => {
    process = start_until_checking("withdraw f v2 --check slow")
    path = "f/.waves/stores/b/record.json"
    record = read_file(path) else panic("it has had a release")
    write_file(path, record.replace(`"is_spare_original":false`, `"is_spare_original":true`))
    expect process.wait_for_exit(5m) == 1
    expect process.stdout().contains("  b kept v2: its record changed during this run\n")
    expect files_under("f/.waves/stores/b/spare/") == v1_tree("b")
  })
}

test "a withdrawal and a rollout that start together leave the stores alike" with scenarios {
  with_fleet_on_v2("a,T1,S, b,T2,S,", () => {
    write_file("v3/app", "three")
    commands = ["withdraw f v2 --check check", "roll f v3 --check check"]
    results = simulate(only: [], () => tasks.map(commands, command => run_command(command)))
    expect results.any(result => result.exit_code == 0)
    expect read_file("f/stores/a/app") == read_file("f/stores/b/app")
    expect read_file("f/stores/a/app") != "two"
  })
}
