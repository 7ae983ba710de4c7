// Which stores a rollout tries, which it holds back, and when it halts.
import server/scenarios { CommandResult, read_file, remove_file, run_command, write_file }
import ../testing/drawn
import ../testing/stage {
  break_stores, checked_stores, files_under, old_tree, on_machine, originals_line, roll, tree_of,
  v1_tree, with_fleet,
}

test "plan prints the waves" with scenarios {
  with_fleet("a,T1,,b b,T2,, c,T1,,", () => {
    expect run_command("plan f") == CommandResult { stdout: "wave 1: a\nwave 2: b\nwave 3: c\n" }
    expect run_command("plan f --small 0").exit_code == 2
  })
}

test "stores like a failed one are held back, in this run and the next" with scenarios {
  with_fleet("a,T1,S1, b,T2,S2, c,T1,S2, d,T2,S1,", () => {
    break_stores("a d")
    expect roll("v1").stdout.starts_with("""
      wave 1: a, b
        a failed, and has its old tree back: exit code 1
      wave 2, to narrow down a cause: c
      """)
    expect roll("v1").exit_code == 1 and Exec.calls.count(call => call[0] == "check") == 3
    for name in ["a", "d"] { expect tree_of(name) == old_tree(name) }
    for name in ["b", "c"] { expect tree_of(name) == v1_tree(name) }
  })
}

test "renaming a model or a column doesn't lift a hold" with scenarios {
  with_fleet("bath,T,Avery, york,T,Mettler,truro truro,T,Mettler,", () => {
    break_stores("york")
    expect roll("v1").stdout.contains("truro  unknown  held back: scale=Mettler\n")

    remove_file("broken/york")
    (old_name, new_name) = each(("Mettler", "Mettler Toledo"), ("scale", "scales"))
    rows = read_file("f/stores.csv") else panic("it was just written")
    write_file("f/stores.csv", rows.replace(old_name, new_name))
    before = files_under("f/")
    result = roll("v1")
    expect tree_of("truro") == old_tree("truro") and files_under("f/") == before
    expect result == CommandResult {
      exit_code: 2,
      stderr: "waves: york failed v1 with scale=Mettler, which stores.csv no longer gives it: "
        + "restore that, or use --retry or --skip\n",
    }

    expect run_command("status f").exit_code == 0 and run_command("plan f").exit_code == 0
    expect run_command("recover f").exit_code == 0
    expect roll("v1", "--retry").stdout.starts_with("wave 1: york\nwave 2: truro\n")
  })
}

test "a roll is refused just while a failed store's row lacks what it failed with" with scenarios {
  with_fleet("a,T1,S1;s0, b,T2,S2, c,T3,S3,", () => {
    break_stores("a b")
    expect roll("v1").stdout.contains("v1: 1 passed, 2 failed\n")

    (rows, options, lacking) = each(
      ("a,X,X, b,X,X,", "", "a failed v1 with scale=s0"),
      ("b,X,S2, a,X,X,", "", "b failed v1 with till=T2"),
      ("a,T1,s0, b,T2,S2,", "", "a failed v1 with scale=S1"),
      ("a,X,X, b,,,", "--skip a", "b failed v1 with scale=S2"),
      ("a,X,X, b,T2,S2,", "--skip a", ""),
      ("a,X,X, b,X,X,", "--retry", ""),
      ("b,T2,S2,", "", ""),
      ("c,X,X, b,T2;X,S2,c a,T1,s0;S1, d,T1,S1;s0,", "", ""),
    )

    stage.set_up(rows)
    before = files_under("f/")
    result = roll("v1", options)
    if lacking.is_empty() {
      expect result.exit_code == 1 and result.stderr == ""
    } else {
      expect result.exit_code == 2 and result.stderr.starts_with("waves: {lacking}, which ")
      expect files_under("f/") == before
    }

    expect roll("v2").stderr == ""
  })
}

test "a failure calls off the rest of a large wave" with scenarios {
  with_fleet("a,T,S, b,T,S, c,T,S, d,T,S, e,T,S, f,T,S, g,T,S, h,T,S,", () => {
    break_stores("e")
    expect roll("v1", "--jobs 2").stdout.contains("wave 3: e, f, g, h\n")
    expect tree_of("f") == v1_tree("f") and tree_of("g") == old_tree("g")
  })
}

test "a failure in a small wave calls off just the stores like it" with scenarios {
  with_fleet("a,T1,S1, b,T2,S2,", () => {
    expect roll("v1", "--jobs 1").exit_code == 0
    stage.set_up("a,T1,S1, b,T2,S2, c,T1,S2, d,T1,S2, e,T2,S1,")
    break_stores("c d")
    expect roll("v1", "--jobs 1").stdout.starts_with("wave 1: c, d, e\n")
    expect checked_stores(Exec.calls) == ["a", "b", "c", "e"]
    expect run_command("status f").stdout.contains("d  unknown  held back: scale=S2 with till=T1\n")
  })
}

test "equipment that was fitted after a store passed hasn't passed" with scenarios {
  with_fleet("a,T,S1,", () => {
    expect roll("v1").exit_code == 0
    stage.set_up("a,T,S2, b,T,S2, c,T,S2,")
    expect roll("v1", "--small 1").stdout.starts_with("wave 1: b\nwave 2: c\n")
  })
}

test "a blocked store doesn't count for or against its equipment" with scenarios {
  with_fleet("b,T,S, c,T,S,", () => {
    write_file("f/stores.csv", "store,till,covers\na,T,\nb,T,\nc,T,\n")
    expect roll("v1", "--small 1").stdout.starts_with("""
      wave 1: a
        a was left as it was: f/stores/a: no such file or folder
      wave 2: b
      wave 3: c
      """)
  })
}

test "a halt stands until the operator retries" with scenarios {
  with_fleet("a,T,S, b,T,S,", () => {
    break_stores("a")
    expect roll("v1").exit_code == 1
    remove_file("broken/a")
    expect roll("v1").exit_code == 1 and tree_of("b") == old_tree("b")
    expect roll("v1", "--retry").exit_code == 0
    expect tree_of("a") == v1_tree("a") and tree_of("b") == v1_tree("b")
  })
}

test "a skipped store is left alone, and its failure holds nobody back" with scenarios {
  with_fleet("a,T,S, b,T,S,", () => {
    break_stores("a")
    expect roll("v1").exit_code == 1
    expect roll("v1", "--skip x").stderr == "waves: --skip: there's no store named x\n"
    expect roll("v1", "--skip a --retry").exit_code == 0 and tree_of("a") == old_tree("a")
    expect run_command("status f").stdout
      == "a  unknown  skipped\nb  v1       passed\n\nv1: 1 passed, 1 skipped\n"
        + originals_line(1)
        + "a: files written during a trial are in f/.waves/stores/a/rescued/1\n"
  })
}

test "a drawn fleet's rollout keeps the rules, and leaves the next run nothing to try" (seed: Int)
    with scenarios {
  draw = drawn.from_seed(seed)
  on_machine(() => {
    draw.set_up()
    first = roll("v1", draw.options())
    checked = checked_stores(Exec.calls)
    draw.expect_safe_waves(first.stdout, checked)

    report = run_command("status f").stdout
    expect first.stdout.ends_with("\n" + report)
    draw.expect_true_report(report, checked)
    is_complete = draw.chain.all(store => {
      draw.skipped.has(store.name) or tree_of(store.name) == v1_tree(store.name)
    })

    expect first.exit_code == if is_complete { 0 } else { 1 }

    expect roll("v1", draw.options()).exit_code == first.exit_code
    expect checked_stores(Exec.calls) == checked
  })
}
