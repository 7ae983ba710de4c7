// These tests run the real main on a simulated machine.
import exec { Script }
import file_details
import io
import random
import tasks
import unix { FileControl }
import server/scenarios {
  CommandResult, main_host, power_loss, read_file, remove_file, run_command, write_file,
}
import ./disk/stamps
import ./disk/trees
import ./fleet { Fleet }
import ./problems { Problem }
import ./testing/drawn
import ./testing/mishaps {
  Ending, Mishap, act_before_each_operation, end_trial, kill_and_wait, most_file_operations,
  start_slow_rollout, start_trial,
}
import ./testing/stage {
  break_stores, by_hand, checked_stores, files_under, is_whole_and_reported, kept_in, old_tree,
  on_machine, originals_line, roll, tree_of, v1_tree, with_fleet,
}

test "the stores are listed, and a missing list is reported" with scenarios {
  with_fleet("a,T,,", () => {
    expect run_command("status f") == CommandResult { stdout: "a  unknown\n\nno release yet\n" }
    expect run_command("status x")
      == CommandResult { exit_code: 2, stderr: "waves: \"x/stores.csv\": no such file or folder\n" }
  })
}

test "plan prints the waves" with scenarios {
  with_fleet("a,T1,,b b,T2,, c,T1,,", () => {
    expect run_command("plan f") == CommandResult { stdout: "wave 1: a\nwave 2: b\nwave 3: c\n" }
    expect run_command("plan f --small 0").exit_code == 2
  })
}

test "plan marks the pilots' waves, and refuses a pilot that isn't listed" with scenarios {
  with_fleet("a,T1,,b b,T2,, c,T1,,", () => {
    expect run_command("plan f --first b --first a")
      == CommandResult { stdout: "wave 1, pilots: b\nwave 2, pilots: a\nwave 3: c\n" }
    expect run_command("plan f --first a --first x")
      == CommandResult { exit_code: 2, stderr: "waves: --first: there's no store named x\n" }
  })
}

test "each release replaces the last, around the local files" with scenarios {
  with_fleet("a,T,S, b,T,S,", () => {
    expect roll("v1").exit_code == 0
    expect tree_of("a") == v1_tree("a") and tree_of("b") == v1_tree("b")
    expect roll("v2").exit_code == 0
    expect tree_of("a") == "app=two; data/sales=sales of a"

    write_file("f/local.txt", "app\n")
    expect roll("v1").exit_code == 0
    expect tree_of("a") == "app=two; data/sales=sales of a; lib/helper=helper"
  })
}

test "a store's own file outlasts its line in local.txt" with scenarios {
  with_fleet("a,T,S,", () => {
    write_file("f/stores/a/conf", "mine")
    write_file("v1/conf", "default")
    write_file("f/local.txt", "conf\n")
    expect roll("v1").exit_code == 0

    // v2 has no conf, so there's no need to list it.
    remove_file("f/local.txt")
    expect roll("v2").exit_code == 0
    expect tree_of("a") == "app=two; conf=mine; data/sales=sales of a"
  })
}

test "a local.txt that's a broken link isn't taken for an empty list" with scenarios {
  with_fleet("a,T,S,", () => {
    by_hand(() => file_details.make_symlink("moved.txt", "f/local.txt"))
    expect roll("v1").exit_code == 2 and tree_of("a") == old_tree("a")
  })
}

test "a misspelled line in local.txt doesn't cost a store its settings" with scenarios {
  with_fleet("a,T,S,", () => {
    write_file("f/stores/a/store.conf", "mine")
    write_file("v1/store.conf", "default")
    line = each("store.cnf", "store.conf  # scales")
    write_file("f/local.txt", "# settings\n{line}\n")
    result = roll("v1")
    expect read_file("f/stores/a/store.conf") == "mine"
    expect result == CommandResult {
      exit_code: 2,
      stderr: "waves: local.txt, line 2: \"{line}\" is in neither the release nor any store\n",
    }

    expect run_command("status f").stdout == "a  unknown\n\nno release yet\n"
  })
}

// Puts each kind of entry at one of these paths, and returns the paths that the folder then has.
fn scatter(top: Path, edit rng: random.Rng) -> List<Text> {
  var paths = List<Text>()
  for name in ["conf", "etc", "my logs"].filter(_ => rng.below(3) == 0) {
    kind = rng.below(4)
    by_hand(() => {
      place: Path = "{top}/{name}"
      match kind {
        0 => io.save(place, "")
        1 => io.make_folders("{place}/sales")
        2 => file_details.make_symlink("nowhere", place)
        else => file_details.make_symlink("data", place)  // Its sales aren't at this path.
      }
    })

    paths.push(name)
    if kind == 1 { paths.push("{name}/sales") }
  }

  paths
}

// Store a has failed v1, b is skipped, c has no folder, and z is no longer listed.
test "a rollout goes ahead just if each line of local.txt names something" (seed: Int)
    with scenarios {
  var rng = random.new(seed)
  with_fleet("a,T,S, z,T,S, b,T,S,", () => {
    expect run_command("roll f v1 --check refuse").exit_code == 1
    write_file("f/stores.csv", "store,till,scale,covers\nc,T,S,\na,T,S,\nb,T,S,\n")
    version = each("v1", "v2")
    _ = scatter("f/stores/z", edit rng)
    var present = scatter("f/stores/a", edit rng) + scatter("f/stores/b", edit rng)
    present += if version == "v1" { ["lib"] } else { scatter("v2", edit rng) }

    names = ["conf", "etc", "my logs", "etc/sales", "my logs/sales", "lib", "con", "conf  # ours"]
    var text = "", refusal = ""
    for number in 1..=rng.below(6) {
      if rng.below(3) == 0 {
        text.add(["\n", " \r\n", "# ours\n"][rng.below(3)])
        continue
      }

      name = if rng.below(2) == 0 { rng.choice(present) else "con" } else { names[rng.below(8)] }
      line = name + "/".repeat(rng.below(2))
      text.add(" ".repeat(rng.below(2)) + line + ["\n", " \r\n"][rng.below(2)])
      if refusal.is_empty() and not present.has(name) {
        refusal = "local.txt, line {number}: \"{line}\" is in neither the release nor any store"
      }
    }

    write_file("f/local.txt", text)
    before = files_under("f/")
    result = roll(version, "--skip b --retry")
    if refusal.is_empty() {
      expect result.exit_code == 1 and result.stdout.starts_with("wave 1: c")
    } else {
      expect result == CommandResult { exit_code: 2, stderr: "waves: {refusal}\n" }
      expect files_under("f/") == before
    }
  })
}

// Takes a store through four releases, before each of which it saves some files and local.txt is
// rewritten. A file is the store's own once the store has made it, or has kept it through a release
// as a listed file.
test "a store's own files outlast any releases, and any edits to local.txt" (seed: Int)
    with scenarios {
  var rng = random.new(seed)
  with_fleet("a,T,S,", () => {
    expect roll("v2").exit_code == 0  // This gives the store a history.
    paths: List<Text> = ["conf", "etc/scale", "etc/till"]
    var contents = Map<Text, Text>(), own = Set<Text>()
    for number in 0..4 {
      for path in paths.filter(_ => rng.below(4) == 0) {
        if not contents.has(path) { own.add(path) }
        contents[path] = "saved before r{number}"
        write_file("f/stores/a/{path}", contents[path])
      }

      lines = (paths + ["etc"]).filter(_ => rng.below(3) == 0)
      listed = paths.filter(path => lines.any(line => path.starts_with(line)))
      write_file("f/local.txt", lines.join("\n"))
      released = paths.filter(_ => rng.below(2) == 0)
      for path in released + ["app"] { write_file("r{number}/{path}", "r{number}") }

      // A line that names nothing is refused, and the operator then takes it out.
      matched = lines.filter(line => {
        (released + contents.keys()).any(path => path.starts_with(line))
      })

      if matched != lines {
        expect roll("r{number}").exit_code == 2
        write_file("f/local.txt", matched.join("\n"))
      }

      is_blocked = released.any(path => own.has(path) and not listed.has(path))
      expect roll("r{number}").exit_code == if is_blocked { 1 } else { 0 }
      if not is_blocked {
        contents.retain((path, _) => own.has(path) or listed.has(path))
        for path in released { _ = contents.get_or_insert(path, "r{number}") }
        own.extend(listed.filter(path => contents.has(path)))
      }

      for path in paths { expect read_file("f/stores/a/{path}") == contents.get(path) }
    }
  })
}

test "the tree that a first release replaced outlasts the second" with scenarios {
  with_fleet("a,T,S,", () => {
    expect roll("v1").exit_code == 0 and roll("v2").exit_code == 0
    expect kept_in("original") == old_tree("a")
  })
}

// Each release has some of the store's paths, lists some of them, and may fail or be blocked.
test "no releases destroy the only copy of a file that a store began with" (seed: Int)
    with scenarios {
  var rng = random.new(seed)
  with_fleet("a,T,S,", () => {
    paths: List<Text> = ["app", "conf", "etc/scale", "lib"]
    for path in paths.filter(_ => rng.below(2) == 0) { write_file("f/stores/a/{path}", "mine") }
    own = paths.filter(path => read_file("f/stores/a/{path}") is not none)
    contents = Map.of(own, path => (path, read_file("f/stores/a/{path}")))
    first_tree = tree_of("a")

    var has_release = false, is_kept = false
    for number in 0..4 {
      released = paths.filter(_ => rng.below(3) == 0)
      listed = released.filter(_ => rng.below(3) == 0)
      write_file("f/local.txt", listed.join("\n"))
      write_file("r{number}/version", "r{number}")
      for path in released {
        write_file("r{number}/{path}", ["mine", "r{number}"][rng.below(2)])
      }

      if not released.has("lib") and rng.below(3) == 0 { write_file("r{number}/lib/helper", "") }

      check = if rng.below(4) == 0 { "refuse" } else { "check" }
      code = run_command("roll f r{number} --check {check}").exit_code
      expect code != 2
      if code == 0 and not has_release {
        has_release = true
        is_kept = released.any(path => own.has(path) and not listed.has(path))
      }

      for path, had in contents {
        expect read_file("f/stores/a/{path}") == had
          or read_file("f/.waves/stores/a/original/{path}") == had
      }

      expect kept_in("original") == if is_kept { first_tree } else { "" }
    }
  })
}

test "a replaced link makes an original, and a folder that both have doesn't" with scenarios {
  with_fleet("a,T,S,", () => {
    has_link = each(false, true)
    write_file("r/data/prices", "new")
    by_hand(() => {
      file_details.make_symlink("data", "r/run")
      if has_link { file_details.make_symlink("data", "f/stores/a/run") }
    })

    expect roll("r").exit_code == 0
    expect kept_in("original") == if has_link { old_tree("a") } else { "" }
  })
}

test "an original that the operator deleted isn't made again" with scenarios {
  with_fleet("a,T,S,", () => {
    process = start_slow_rollout()
    _ = act_before_each_operation(process, most_file_operations / 4, () => process.signal(:kill))
    if kept_in("original").is_empty() { return }
    by_hand(() => io.remove_tree("f/.waves/stores/a/original"))
    expect roll("v2").exit_code == 0 and roll("v1").exit_code == 0 and kept_in("original") == ""
  })
}

test "no rollout goes ahead while something else has the original's name" with scenarios {
  with_fleet("a,T,S,", () => {
    write_file("f/.waves/stores/a/original/notes", "mine")
    expect roll("v1").stderr.contains("can't finish keeping the original of f/stores/a")
    expect roll("v2").exit_code == 2 and kept_in("original") == "notes=mine"

    by_hand(() => io.rename("f/.waves/stores/a/original", "moved"))
    expect roll("v2").exit_code == 0 and kept_in("original") == old_tree("a")
  })
}

test "a store that had its first release before originals were kept gets none" with scenarios {
  with_fleet("a,T,S,", () => {
    expect roll("v1").exit_code == 0
    by_hand(() => io.rename("f/.waves/stores/a/original", "f/.waves/stores/a/spare"))
    write_file("f/.waves/stores/a/record.json", `{"installed":{"version":"v1","equipment":[]}}`)
    expect roll("v2").exit_code == 0 and kept_in("original") == ""
  })
}

test "whatever cuts a first release short, the store's first tree isn't lost" with scenarios {
  set_time_limit(120s)
  with_fleet("a,T,S,", () => {
    process = start_slow_rollout()
    mishap: Mishap = each(:signal, :kill, :power_cut, :full_disk)
    _ = act_before_each_operation(process, most_file_operations / 4, () => mishap.strike(process))
    scenarios.set_disk_fault(:ok)
    expect is_whole_and_reported("a")
    expect roll("v2").exit_code == 0 and roll("v1").exit_code == 0
    power_loss()
    expect kept_in("original") == old_tree("a")
  })
}

test "whatever fails, a store has an original just if it kept its first release" with scenarios {
  with_fleet("a,T,S,", () => {
    simulate(() => {
      _ = roll("v1")
      _ = run_command("recover f")
    })

    expect run_command("recover f").exit_code == 0
    power_loss()
    expect kept_in("original") == if tree_of("a") == old_tree("a") { "" } else { old_tree("a") }
  })
}

test "the tree that a release replaced is kept until the next one passes" with scenarios {
  with_fleet("a,T,S,", () => {
    expect roll("v1").exit_code == 0 and roll("v2").exit_code == 0
    expect kept_in("spare") == v1_tree("a")

    write_file("v3/app", "three")
    for _ in 0..2 {
      expect run_command("roll f v3 --check refuse --retry").exit_code == 1
      expect kept_in("previous") == v1_tree("a")
    }

    expect roll("v3", "--retry").exit_code == 0
    expect kept_in("spare") == "app=two; data/sales=sales of a" and kept_in("previous") == ""
  })
}

test "whatever fails in a later trial, the tree that a release replaced is kept" with scenarios {
  with_fleet("a,T,S,", () => {
    expect roll("v1").exit_code == 0 and roll("v2").exit_code == 0
    write_file("v3/app", "three")
    simulate(() => { _ = run_command("roll f v3 --check refuse") })

    expect run_command("roll f v3 --check refuse --retry").exit_code == 1
    power_loss()
    expect kept_in("previous") == v1_tree("a")
  })
}

test "a store that fails gets its old tree back, whatever the check did" with scenarios {
  with_fleet("a,T,S,", () => {
    break_stores("a")
    expect roll("v1").exit_code == 1
    expect tree_of("a") == old_tree("a")
    expect read_file("f/.waves/stores/a/rescued/1/junk") == ""
  })
}

test "a check that hangs has failed" with scenarios {
  with_fleet("a,T,S,", () => {
    Exec.register("check", Script { steps: [:sleep(24h)], ignores_signals: true })
    expect roll("v1", "--timeout 5s").exit_code == 1
    expect tree_of("a") == old_tree("a")
  })
}

test "a store is left alone if its local file is in the way" with scenarios {
  with_fleet("a,T,S,", () => {
    expect roll("v2").exit_code == 0
    write_file("f/stores/a/lib/helper", "mine")
    expect roll("v1").exit_code == 1
    expect tree_of("a") == "app=two; data/sales=sales of a; lib/helper=mine"
  })
}

test "a store that's too large to copy doesn't leave the disk full" with scenarios {
  with_fleet("a,T,S, b,T,S,", () => {
    write_file("f/stores/a/stock", "x".repeat(200_000))
    main_host().edit_disk(disk => disk.free_bytes = 100_000)
    expect roll("v1").stdout.ends_with("v1: 1 passed, 1 blocked\n" + originals_line(1))
    expect main_host().edit_disk(disk => disk.free_bytes) > 90_000
  })
}

test "a disk that can't exchange folders changes no store" with scenarios {
  with_fleet("a,T,S,", () => {
    main_host().edit_disk(disk => disk.supports_swaps = false)
    expect roll("v1").exit_code == 1
    expect tree_of("a") == old_tree("a")
  })
}

test "stores like a failed one are held back, in this run and the next" with scenarios {
  with_fleet("a,T1,S1, b,T2,S2, c,T1,S2, d,T2,S1,", () => {
    break_stores("a d")
    expect roll("v1").stdout.starts_with("""
      wave 1: a, b
        a failed, and has its old tree back: exit code 1
      wave 2, to narrow down a cause: c
      """)
    expect roll("v1").exit_code == 1 and Exec.calls.count(call => call[0] == "check") == 3
    for name in ["a", "d"] { expect tree_of(name) == old_tree(name) }
    for name in ["b", "c"] { expect tree_of(name) == v1_tree(name) }
  })
}

test "renaming a model or a column doesn't lift a hold" with scenarios {
  with_fleet("bath,T,Avery, york,T,Mettler,truro truro,T,Mettler,", () => {
    break_stores("york")
    expect roll("v1").stdout.contains("truro  unknown  held back: scale=Mettler\n")

    remove_file("broken/york")
    (old_name, new_name) = each(("Mettler", "Mettler Toledo"), ("scale", "scales"))
    rows = read_file("f/stores.csv") else panic("it was just written")
    write_file("f/stores.csv", rows.replace(old_name, new_name))
    before = files_under("f/")
    result = roll("v1")
    expect tree_of("truro") == old_tree("truro") and files_under("f/") == before
    expect result == CommandResult {
      exit_code: 2,
      stderr: "waves: york failed v1 with scale=Mettler, which stores.csv no longer gives it: "
        + "restore that, or use --retry or --skip\n",
    }

    expect run_command("status f").exit_code == 0 and run_command("plan f").exit_code == 0
    expect run_command("recover f").exit_code == 0
    expect roll("v1", "--retry").stdout.starts_with("wave 1: york\nwave 2: truro\n")
  })
}

test "a roll is refused just while a failed store's row lacks what it failed with" with scenarios {
  with_fleet("a,T1,S1;s0, b,T2,S2, c,T3,S3,", () => {
    break_stores("a b")
    expect roll("v1").stdout.contains("v1: 1 passed, 2 failed\n")

    (rows, options, lacking) = each(
      ("a,X,X, b,X,X,", "", "a failed v1 with scale=s0"),
      ("b,X,S2, a,X,X,", "", "b failed v1 with till=T2"),
      ("a,T1,s0, b,T2,S2,", "", "a failed v1 with scale=S1"),
      ("a,X,X, b,,,", "--skip a", "b failed v1 with scale=S2"),
      ("a,X,X, b,T2,S2,", "--skip a", ""),
      ("a,X,X, b,X,X,", "--retry", ""),
      ("b,T2,S2,", "", ""),
      ("c,X,X, b,T2;X,S2,c a,T1,s0;S1, d,T1,S1;s0,", "", ""),
    )

    stage.set_up(rows)
    before = files_under("f/")
    result = roll("v1", options)
    if lacking.is_empty() {
      expect result.exit_code == 1 and result.stderr == ""
    } else {
      expect result.exit_code == 2 and result.stderr.starts_with("waves: {lacking}, which ")
      expect files_under("f/") == before
    }

    expect roll("v2").stderr == ""
  })
}

test "unchecked stores are put back before a refusal, and local.txt's comes first" with scenarios {
  with_fleet("a,T,S,", () => {
    write_file("v2/conf", "default")
    expect run_command("roll f v2 --check refuse").exit_code == 1
    end_trial(start_trial(:kill), :kill)
    write_file("f/stores.csv", "store,till,covers\na,T,\n")
    (listed, start) = each(("cnof", "local.txt, line 1: "), ("conf", "a failed v2 with scale=S"))
    write_file("f/local.txt", listed)

    result = roll("v2")
    expect result.exit_code == 2 and result.stderr.starts_with("waves: {start}")
    expect result.stdout == "a has its old tree back: its trial of v1 didn't finish\n"
    expect tree_of("a") == old_tree("a")
    expect run_command("status f").stdout == "a  unknown  waiting\n\nv1: 1 waiting\n"
  })
}

test "a failure calls off the rest of a large wave" with scenarios {
  with_fleet("a,T,S, b,T,S, c,T,S, d,T,S, e,T,S, f,T,S, g,T,S, h,T,S,", () => {
    break_stores("e")
    expect roll("v1", "--jobs 2").stdout.contains("wave 3: e, f, g, h\n")
    expect tree_of("f") == v1_tree("f") and tree_of("g") == old_tree("g")
  })
}

test "a failure in a small wave calls off just the stores like it" with scenarios {
  with_fleet("a,T1,S1, b,T2,S2,", () => {
    expect roll("v1", "--jobs 1").exit_code == 0
    stage.set_up("a,T1,S1, b,T2,S2, c,T1,S2, d,T1,S2, e,T2,S1,")
    break_stores("c d")
    expect roll("v1", "--jobs 1").stdout.starts_with("wave 1: c, d, e\n")
    expect checked_stores(Exec.calls) == ["a", "b", "c", "e"]
    expect run_command("status f").stdout.contains("d  unknown  held back: scale=S2 with till=T1\n")
  })
}

test "equipment that was fitted after a store passed hasn't passed" with scenarios {
  with_fleet("a,T,S1,", () => {
    expect roll("v1").exit_code == 0
    stage.set_up("a,T,S2, b,T,S2, c,T,S2,")
    expect roll("v1", "--small 1").stdout.starts_with("wave 1: b\nwave 2: c\n")
  })
}

test "a blocked store doesn't count for or against its equipment" with scenarios {
  with_fleet("b,T,S, c,T,S,", () => {
    write_file("f/stores.csv", "store,till,covers\na,T,\nb,T,\nc,T,\n")
    expect roll("v1", "--small 1").stdout.starts_with("""
      wave 1: a
        a was left as it was: f/stores/a: no such file or folder
      wave 2: b
      wave 3: c
      """)
  })
}

test "the report has each store's version and state, and the suspected cause" with scenarios {
  with_fleet("a,T1,S1, b,T2,S2, c,T1,S2, d,T2,S1, e,T2,S2, f,T1,S1,", () => {
    expect roll("v2").exit_code == 0
    break_stores("a d f")
    write_file("f/stores/e/lib/helper", "mine")
    expected = """
      a  v2  failed: exit code 1
      b  v1  passed
      c  v1  passed
      d  v2  held back: scale=S1
      e  v2  blocked: its local lib/helper is in the release's way
      f  v2  held back: scale=S1

      v1: 2 passed, 1 failed, 2 held back, 1 blocked
      suspected cause: scale=S1 (failed in a)
      original trees kept: 6, in f/.waves/stores/*/original
      a: files written during a trial are in f/.waves/stores/a/rescued/1

      """
    expect roll("v1").stdout.ends_with(expected)
    expect run_command("status f") == CommandResult { stdout: expected }
  })
}

test "when two causes tie, the run and its report settle on the same one" with scenarios {
  with_fleet("a,T4,S1, b,T1,S1, c,T1,S4, d,T4,S3, e,T3,S2, f,T1,S2,", () => {
    break_stores("a b c f")
    expect roll("v1").stdout.contains("""
      v1: 2 passed, 4 failed
      suspected cause: till=T1 (failed in b, c, f)
      suspected cause: scale=S1 (failed in a)
      """)
    expect not roll("v1").stdout.contains("wave 1")
  })
}

test "a drawn fleet's rollout keeps the rules, and leaves the next run nothing to try" (seed: Int)
    with scenarios {
  draw = drawn.from_seed(seed)
  on_machine(() => {
    draw.set_up()
    first = roll("v1", draw.options())
    checked = checked_stores(Exec.calls)
    draw.expect_safe_waves(first.stdout, checked)

    report = run_command("status f").stdout
    expect first.stdout.ends_with("\n" + report)
    draw.expect_true_report(report, checked)
    is_complete = draw.chain.all(store => {
      draw.skipped.has(store.name) or tree_of(store.name) == v1_tree(store.name)
    })

    expect first.exit_code == if is_complete { 0 } else { 1 }

    expect roll("v1", draw.options()).exit_code == first.exit_code
    expect checked_stores(Exec.calls) == checked
  })
}

test "the report says why a rollout halted" with scenarios {
  with_fleet("a,T,S, b,T,S, c,T,S,", () => {
    break_stores("a")
    expect roll("v1").stdout.ends_with("""
      v1: 1 failed, 2 held back
      suspected cause: the release itself
      suspected cause: till=T or scale=S (failed in a)
      halted: no more stores will be given this release
      a: files written during a trial are in f/.waves/stores/a/rescued/1

      """)

    remove_file("broken/a")
    break_stores("b")
    expect roll("v2", "--small 1").stdout.ends_with("""
      v2: 2 passed, 1 failed
      no equipment explains the failure in b
      halted: no more stores will be given this release
      original trees kept: 2, in f/.waves/stores/*/original
      a: files written during a trial are in f/.waves/stores/a/rescued/1
      b: files written during a trial are in f/.waves/stores/b/rescued/1

      """)
  })
}

test "a signal puts back the stores that are being checked, and blames none" with scenarios {
  with_fleet("a,T1,S, b,T2,S,", () => {
    process = start_slow_rollout()
    process.signal(each(:int, :term, :hup))
    expect process.wait_for_exit(10s) is some(code) and code > 128
    expect tree_of("a") == old_tree("a") and tree_of("b") == old_tree("b")
    expect run_command("status f").stdout.ends_with("v1: 2 waiting\n")
  })
}

test "after a kill, a store is reported as unchecked until it's put back" with scenarios {
  with_fleet("a,T,S,", () => {
    kill_and_wait(start_slow_rollout())
    expect run_command("status f").stdout == "a  v1  unchecked\n\nv1: 1 unchecked\n"

    remove_file("f/stores.csv")
    expect run_command("recover f")
      == CommandResult { stdout: "a has its old tree back: its trial of v1 didn't finish\n" }
    expect tree_of("a") == old_tree("a")
  })
}

test "a second run is refused while one is under way" with scenarios {
  with_fleet("a,T,S,", () => {
    process = start_slow_rollout()
    refused = CommandResult { exit_code: 2, stderr: "waves: another run is changing this fleet\n" }
    expect roll("v2") == refused and run_command("recover f") == refused
    expect process.wait_for_exit(2m) == 0 and tree_of("a") == v1_tree("a")
  })
}

test "two runs that start together leave every store on one release" with scenarios {
  with_fleet("a,T1,S, b,T2,S,", () => {
    results = simulate(only: [], () => tasks.map(["v1", "v2"], version => roll(version)))
    expect results.any(result => result.exit_code == 0)
    expect read_file("f/stores/a/app") == read_file("f/stores/b/app")
    expect read_file("f/stores/a/app") != "old"
  })
}

test "a release that's edited on the way goes no further" with scenarios {
  with_fleet("a,T,S, b,T,S,", () => {
    process = start_slow_rollout()
    write_file("v1/app", "edited")
    expect process.wait_for_exit(5m) == 2
    expect tree_of("a") == v1_tree("a") and tree_of("b") == old_tree("b")
  })
}

test "a check that can't be run blames no store" with scenarios {
  with_fleet("a,T,S,", () => {
    Exec.register("check", Script { runnable: false })
    expect roll("v1").stderr == "waves: can't run the check check: it isn't a program\n"
    expect tree_of("a") == old_tree("a")
    expect run_command("status f").stdout.ends_with("v1: 1 waiting\n")
  })
}

test "whatever fails, a store that passes has one whole tree" with scenarios {
  with_fleet("a,T,S,", () => {
    result = simulate(() => roll("v1"))
    if result.exit_code == 0 {
      power_loss()
      expect run_command("recover f") == CommandResult {} and tree_of("a") == v1_tree("a")
    }

    expect is_whole_and_reported("a")
    expect roll("v2").exit_code == 0
    power_loss()
    expect tree_of("a") == "app=two; data/sales=sales of a"
  })
}

test "whatever fails, a store that doesn't pass gets its old tree back" with scenarios {
  with_fleet("a,T,S,", () => {
    break_stores("a")
    simulate(() => {
      expect roll("v1").exit_code != 0
      _ = run_command("recover f")
    })

    expect run_command("recover f").exit_code == 0
    power_loss()
    expect tree_of("a") == old_tree("a") and is_whole_and_reported("a")
  })
}

test "a halt stands until the operator retries" with scenarios {
  with_fleet("a,T,S, b,T,S,", () => {
    break_stores("a")
    expect roll("v1").exit_code == 1
    remove_file("broken/a")
    expect roll("v1").exit_code == 1 and tree_of("b") == old_tree("b")
    expect roll("v1", "--retry").exit_code == 0
    expect tree_of("a") == v1_tree("a") and tree_of("b") == v1_tree("b")
  })
}

test "a skipped store is left alone, and its failure holds nobody back" with scenarios {
  with_fleet("a,T,S, b,T,S,", () => {
    break_stores("a")
    expect roll("v1").exit_code == 1
    expect roll("v1", "--skip x").stderr == "waves: --skip: there's no store named x\n"
    expect roll("v1", "--skip a --retry").exit_code == 0 and tree_of("a") == old_tree("a")
    expect run_command("status f").stdout
      == "a  unknown  skipped\nb  v1       passed\n\nv1: 1 passed, 1 skipped\n"
        + originals_line(1)
        + "a: files written during a trial are in f/.waves/stores/a/rescued/1\n"
  })
}

test "a signal while a failed store is being put back doesn't lose its failure" with scenarios {
  with_fleet("a,T,S, b,T,S,", () => {
    process = start_trial(:check_fails)
    _ = act_before_each_operation(process, most_file_operations / 2, () => process.signal(:term))
    expect roll("v1").stdout.contains("v1: 1 failed, 1 held back\n")
    expect tree_of("a") == old_tree("a") and tree_of("b") == old_tree("b")
  })
}

test "once a failed store has its old tree, no kill or power cut loses its failure" with scenarios {
  set_time_limit(120s)
  with_fleet("a,T,S, b,T,S,", () => {
    process = start_trial(:check_fails)
    mishap: Mishap = each(:kill, :power_cut)
    was_put_back = act_before_each_operation(process, most_file_operations / 2, () => {
      mishap.strike(process)
      tree_of("a") == old_tree("a")
    })

    if was_put_back == false { return }
    expect roll("v1").stdout.contains("v1: 1 failed, 1 held back\n")
  })
}

test "no one disk error loses a store's failure" with scenarios {
  with_fleet("a,T,S, b,T,S,", () => {
    process = start_trial(:check_fails)
    write_file("f/stores/a/receipt", "sale")
    most_changes = 40
    change = each(0..=most_changes)
    main_host().edit_disk(disk => disk.failing_changes = [change])
    expect process.wait_for_exit(2m) != 0
    was_met = main_host().edit_disk(disk => replace(edit disk.failing_changes, [])).is_empty()

    if change == most_changes { expect not was_met }
    expect roll("v1").stdout.contains("v1: 1 failed, 1 held back\n")
    expect tree_of("a") == old_tree("a")
      and read_file("f/.waves/stores/a/rescued/1/receipt") == "sale"
  })
}

test "an error in putting a failed store back doesn't lose its failure" with scenarios {
  with_fleet("a,T,S, b,T,S,", () => {
    break_stores("a")
    write_file("f/.waves/stores/a/rescued", "in the way")
    expect roll("v1").exit_code == 2

    remove_file("f/.waves/stores/a/rescued")
    remove_file("broken/a")
    expect roll("v1").stdout.contains("v1: 1 failed, 1 held back\n")
    expect tree_of("a") == old_tree("a") and tree_of("b") == old_tree("b")
  })
}

test "recovery moves nothing if it can't find the old tree" with scenarios {
  with_fleet("a,T,S,", () => {
    kill_and_wait(start_slow_rollout())
    by_hand(() => io.rename("f/.waves/stores/a/spare", "moved"))

    result = run_command("recover f")
    expect result.exit_code == 2 and result.stderr.contains("can't finish putting back f/stores/a")
    expect tree_of("a") == v1_tree("a") and roll("v2").exit_code == 2
  })
}

test "sales that are saved during a trial outlast the retry" with scenarios {
  with_fleet("a,T,S,", () => {
    process = start_slow_rollout()
    write_file("f/stores/a/data/sales", "one more sale")
    write_file("f/stores/a/receipt", "for that sale")
    if each(false, true) { process.signal(:kill) } else { break_stores("a") }
    expect process.wait_for_exit(2m) != 0

    remove_file("broken/a")
    expect roll("v1", "--retry").exit_code == 0 and tree_of("a") == v1_tree("a")
    expect read_file("f/.waves/stores/a/rescued/1/receipt") == "for that sale"
    expect read_file("f/.waves/stores/a/rescued/1/data/sales") is some(sales)
      and sales.starts_with("one more sale")
  })
}

// The files that a store might touch during a trial of v1, in which local.txt lists conf.
table Target     | path: Str    | is_local: Bool {
  own            | "data/sales" | true
  listed_default | "conf"       | true
  new            | "receipt"    | true
  new_in_release | "lib/note"   | true
  released       | "app"        | false
}

type Action = look | delete | append | replace | overwrite_keeping_time | move_to(Target)

// Returns what the local files that were written, and are still there, now have in them.
fn trade(steps: [(Target, Action)]) -> Map<Text, Text> {
  store = io.Folder.open_to_edit("f/stores/a")
  var written = Set<Target>()
  for at, (target, action) in steps {
    before = file_details.metadata_in(store, target.path)
    match (action, before) {
      (:append, _) => store.append_lines(target.path, "sale {at}\n")
      (:replace, _) => store.save(target.path, "sale {at}")
      (_, none) => continue
      (:look, _) => {
        _ = store.read(target.path)
        continue
      }
      (:delete, _) => store.remove(target.path)
      (:overwrite_keeping_time, some(entry)) => {
        store.open_to_write(target.path).write_at(0, "#")
        file_details.set_metadata(store, target.path, modified: entry.modified)
        store.sync(target.path)
      }
      (:move_to(other), _) => {
        if other == target { continue }
        store.rename(target.path, other.path)
        written.add(other)
      }
    }

    written.add(target)
  }

  kept = written.keys().filter(target => target.is_local and store.exists(target.path))
  Map.of(kept, target => (Text(target.path), store.read_text(target.path)))
}

test "however a trial ends, just the ones that wrote local files leave a folder, which has them" (
  steps: List<(Target, Action)>,
  ending: Ending,
) with scenarios {
  with_fleet("a,T,S,", () => {
    process = start_trial(ending)
    var written = Map<Text, Text>()
    by_hand(() => written = trade(steps))
    end_trial(process, ending)
    expect run_command("recover f").exit_code == 0 and tree_of("a") == old_tree("a")

    expect roll("v1", "--retry").exit_code == 0 and roll("v2").exit_code == 0
    for path, contents in written {
      expect read_file("f/.waves/stores/a/rescued/1/{path}") == contents
    }

    expect kept_in("rescued").is_empty() == written.is_empty()
  })
}

// Each entry of store a, with what says who may use it.
fn owners_and_modes() -> List<Text> {
  var lines = List<Text>()
  by_hand(() => {
    store = trees.scan(io.Folder.open_to_read("f/stores/a"))
    for path in store.listing().keys().sorted() {
      entry = file_details.metadata_in(store.folder, path) else panic("it was just listed")
      lines.push("{path} {entry.kind} {entry.inode} {entry.mode} {entry.user} {entry.group}")
    }
  })

  lines
}

test "however a trial ends, each kind of entry has its old mode and owner" with scenarios {
  with_fleet("a,T,S,", () => {
    by_hand(() => {
      file_details.make_pipe("f/stores/a/data/pipe", 0o660)
      file_details.make_symlink("sales", "f/stores/a/data/link")
      io.sync_tree("f/stores/a")
    })

    before = owners_and_modes()
    ending = each(Ending.all)
    process = start_trial(ending)
    change = each(0..3)
    by_hand(() => {
      store = io.Folder.open_to_edit("f/stores/a")
      for path, kind in trees.scan(io.Folder.open_to_read("f/stores/a")).listing() {
        match change {
          0 => if kind is not :link { file_details.set_metadata(store, path, mode: 0o700) }
          1 => file_details.set_metadata(store, path, user: 5)
          else => file_details.set_metadata(store, path, group: 5)
        }
      }

      // Only this makes the change to a pipe outlast a power cut.
      expect FileControl.sync_filesystem(store.handle) is :done
    })

    end_trial(process, ending)
    expect run_command("recover f").exit_code == 0 and owners_and_modes() == before
    power_loss()
    expect owners_and_modes() == before
  })
}

test "whatever interrupts putting a store back, what it wrote survives" with scenarios {
  with_fleet("a,T,S,", () => {
    process = start_trial(:kill)
    var written = Map<Text, Text>()
    by_hand(() => written = trade([(:own, :append), (:new, :replace)]))
    end_trial(process, :kill)
    simulate(() => { _ = run_command("recover f") })

    expect run_command("recover f").exit_code == 0
    power_loss()
    expect tree_of("a") == old_tree("a") and roll("v2").exit_code == 0
    for path, contents in written {
      expect read_file("f/.waves/stores/a/rescued/1/{path}") == contents
    }
  })
}

test "a full disk delays the rescue, and no rollout goes ahead of it" with scenarios {
  with_fleet("a,T,S,", () => {
    process = start_trial(:check_fails)
    write_file("f/stores/a/receipt", "sale")
    scenarios.set_disk_fault(:full)
    expect process.wait_for_exit(2m) == 2 and roll("v2").exit_code == 2

    scenarios.set_disk_fault(:ok)
    expect run_command("recover f").exit_code == 0 and tree_of("a") == old_tree("a")
    expect roll("v2").exit_code == 0 and read_file("f/.waves/stores/a/rescued/1/receipt") == "sale"
  })
}

// Kills a trial, does the work, and recovers. Returns whether the rejected tree was rescued.
fn is_rescued_after(work: fn() fails io.Error | Problem) -> Bool {
  end_trial(start_trial(:kill), :kill)
  by_hand(work)
  expect run_command("recover f").exit_code == 0
  not kept_in("rescued").is_empty()
}

test "a new folder, link or mode is a write, and so may be what can't be read" with scenarios {
  with_fleet("a,T,S,", () => {
    choice = each(0..4)
    expect is_rescued_after(() => match choice {
      0 => io.make_folders("f/stores/a/new")
      1 => file_details.make_hard_link("f/stores/a/data/sales", "f/stores/a/twin")
      2 => file_details.chmod("f/stores/a/data/sales", 0o400)
      else => file_details.chmod("f/stores/a/data", 0)
    })
  })
}

test "deleting one of a file's names doesn't write to the other" with scenarios {
  with_fleet("a,T,S,", () => {
    by_hand(() => file_details.make_hard_link("f/stores/a/data/sales", "f/stores/a/twin"))
    is_written = each(false, true)
    expect is_written == is_rescued_after(() => {
      io.remove("f/stores/a/twin")
      if is_written { _ = trade([(:own, :overwrite_keeping_time)]) }
    })
  })
}

test "what's written to the old tree goes back with it, and needs no rescue" with scenarios {
  with_fleet("a,T,S,", () => {
    expect not is_rescued_after(() => io.save("f/.waves/stores/a/spare/data/sales", "more"))
    expect tree_of("a") == "app=old; data/sales=more"
  })
}

test "a write that left no mark on the file's times is rescued" with scenarios {
  with_fleet("a,T,S,", () => {
    target: Target = each(:own, :listed_default)
    expect is_rescued_after(() => {
      _ = trade([(target, :overwrite_keeping_time)])
      slot = Fleet { top: "f", as_typed: "f" }.slot("a")
      var record = slot.load()
      edit trial = record.trial else panic("the trial is open")
      trial.stamps = stamps.of(trees.scan(io.Folder.open_to_read(slot.live)))
      slot.save(record)
    })
  })
}

test "a file is local if local.txt listed it when the trial began, or does now" with scenarios {
  with_fleet("a,T,S,", () => {
    (listed, target) = each(("", Target.listed_default), ("app", :released), ("*", :released))
    is_written = each(false, true)
    expect is_written == is_rescued_after(() => {
      io.save("f/local.txt", listed)
      if is_written { _ = trade([(target, :append)]) }
    })
  })
}

test "a trial that was recorded without stamps is rescued just the same" with scenarios {
  with_fleet("a,T,S,", () => {
    (target, action): (Target, Action) = (each(Target.all), each(:look, :append))
    expect (target.is_local and action is :append) == is_rescued_after(() => {
      _ = trade([(target, action)])
      slot = Fleet { top: "f", as_typed: "f" }.slot("a")
      trial = slot.load().trial else panic("the trial is open")
      inodes = "\"old_inode\":{trial.old_inode},\"new_inode\":{trial.new_inode}"
      io.save("{slot.home}/record.json", `{"trial":{"version":"v1",` + inodes + "}}")
    })
  })
}

test "a rescued folder's number follows the highest that's still there" with scenarios {
  with_fleet("a,T,S,", () => {
    left = ["10/x", "11", "9/x", "099/x", "notes/x"]
    for path in left { write_file("f/.waves/stores/a/rescued/{path}", "mine") }
    break_stores("a")
    expect roll("v1").exit_code == 1 and read_file("f/.waves/stores/a/rescued/12/junk") == ""
    for path in left {
      expect read_file("f/.waves/stores/a/rescued/{path}") == "mine"
    }

    by_hand(() => io.remove_tree("f/.waves/stores/a/rescued"))
    expect roll("v1", "--retry").exit_code == 1
    expect read_file("f/.waves/stores/a/rescued/1/junk") == ""
  })
}

test "each rescued folder that's still there has a line, by store and then number" with scenarios {
  with_fleet("b,T,S,", () => {
    for path in ["b/rescued/10/x", "b/rescued/9/x", "b/rescued/3", "a/rescued/1/x", "stray"] {
      write_file("f/.waves/stores/{path}", "")
    }

    top = each("f", "./f", "/here/./f")
    lines = """
      a: files written during a trial are in {top}/.waves/stores/a/rescued/1
      b: files written during a trial are in {top}/.waves/stores/b/rescued/9
      b: files written during a trial are in {top}/.waves/stores/b/rescued/10

      """
    expect run_command("status {top}").stdout == "b  unknown\n\nno release yet\n" + lines
    expect run_command("recover {top}").stdout == lines
    report = run_command("roll {top} v1 --check check").stdout
    expect report.ends_with("v1: 1 passed\n" + originals_line(1, top) + lines)
  })
}

test "the reports count the originals that are still there, even of unlisted stores"
    with scenarios {
  with_fleet("a,T,S, b,T,S, c,T,S,", () => {
    expect roll("v1").stdout.ends_with("v1: 3 passed\n" + originals_line(3))
    write_file("f/stores.csv", "store,covers\na,\n")
    by_hand(() => io.remove_tree("f/.waves/stores/a/original"))
    write_file("f/.waves/stores/d/original", "not a tree")

    top = each("f", "./f", "/here/./f")
    report = "a  v1  passed\n\nv1: 1 passed\n" + originals_line(2, top)
    expect run_command("status {top}").stdout == report
    expect run_command("roll {top} v1 --check check").stdout == "\n" + report
    expect run_command("recover {top}") == CommandResult {}
  })
}

test "a recovery that fails for one store still says what it rescued from another" with scenarios {
  with_fleet("a,T1,S, b,T2,S,", () => {
    end_trial(start_trial(:kill), :kill)
    write_file("f/stores/b/receipt", "sale")
    by_hand(() => io.rename("f/.waves/stores/a/spare", "moved"))

    result = run_command("recover f")
    expect result.exit_code == 2
    expect result.stdout == """
      b has its old tree back: its trial of v1 didn't finish
      b: files written during a trial are in f/.waves/stores/b/rescued/1

      """
  })
}
