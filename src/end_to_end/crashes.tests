// Signals, kills, power cuts and disk errors, and the recovery from them.
import io
import server/scenarios {
  CommandResult, main_host, power_loss, read_file, remove_file, run_command, write_file,
}
import ../testing/mishaps {
  Mishap, act_before_each_operation, end_trial, kill_and_wait, most_file_operations,
  start_slow_rollout, start_trial, start_until_checking,
}
import ../testing/stage {
  break_stores, by_hand, is_whole_and_reported, lines_before_report, old_tree, roll, tree_of,
  v1_tree, with_fleet, with_fleet_on_v2, withdraw,
}

test "a signal puts back the stores that are being checked, and blames none" with scenarios {
  with_fleet("a,T1,S, b,T2,S,", () => {
    process = start_slow_rollout()
    process.signal(each(:int, :term, :hup))
    expect process.wait_for_exit(10s) is some(code) and code > 128
    expect tree_of("a") == old_tree("a") and tree_of("b") == old_tree("b")
    expect run_command("status f").stdout.ends_with("v1: 2 waiting\n")
  })
}

test "after a kill, a store is reported as unchecked until it's put back" with scenarios {
  with_fleet("a,T,S,", () => {
    kill_and_wait(start_slow_rollout())
    expect run_command("status f").stdout == "a  v1  unchecked\n\nv1: 1 unchecked\n"

    remove_file("f/stores.csv")
    expect run_command("recover f")
      == CommandResult { stdout: "a has its old tree back: its trial of v1 didn't finish\n" }
    expect tree_of("a") == old_tree("a")
  })
}

test "whatever fails, a store that passes has one whole tree" with scenarios {
  with_fleet("a,T,S,", () => {
    result = simulate(() => roll("v1"))
    if result.exit_code == 0 {
      power_loss()
      expect run_command("recover f") == CommandResult {} and tree_of("a") == v1_tree("a")
    }

    expect is_whole_and_reported("a")
    expect roll("v2").exit_code == 0
    power_loss()
    expect tree_of("a") == "app=two; data/sales=sales of a"
  })
}

test "whatever fails, a store that doesn't pass gets its old tree back" with scenarios {
  with_fleet("a,T,S,", () => {
    break_stores("a")
    simulate(() => {
      expect roll("v1").exit_code != 0
      _ = run_command("recover f")
    })

    expect run_command("recover f").exit_code == 0
    power_loss()
    expect tree_of("a") == old_tree("a") and is_whole_and_reported("a")
  })
}

test "a signal while a failed store is being put back doesn't lose its failure" with scenarios {
  with_fleet("a,T,S, b,T,S,", () => {
    process = start_trial(:check_fails)
    _ = act_before_each_operation(process, most_file_operations / 2, () => process.signal(:term))
    expect roll("v1").stdout.contains("v1: 1 failed, 1 held back\n")
    expect tree_of("a") == old_tree("a") and tree_of("b") == old_tree("b")
  })
}

test "once a failed store has its old tree, no kill or power cut loses its failure" with scenarios {
  set_time_limit(120s)
  with_fleet("a,T,S, b,T,S,", () => {
    process = start_trial(:check_fails)
    mishap: Mishap = each(:kill, :power_cut)
    was_put_back = act_before_each_operation(process, most_file_operations / 2, () => {
      mishap.strike(process)
      tree_of("a") == old_tree("a")
    })

    if was_put_back == false { return }
    expect roll("v1").stdout.contains("v1: 1 failed, 1 held back\n")
  })
}

test "no one disk error loses a store's failure" with scenarios {
  with_fleet("a,T,S, b,T,S,", () => {
    process = start_trial(:check_fails)
    write_file("f/stores/a/receipt", "sale")
    most_changes = 40
    change = each(0..=most_changes)
    main_host().edit_disk(disk => disk.failing_changes = [change])
    expect process.wait_for_exit(2m) != 0
    was_met = main_host().edit_disk(disk => replace(edit disk.failing_changes, [])).is_empty()

    if change == most_changes { expect not was_met }
    expect roll("v1").stdout.contains("v1: 1 failed, 1 held back\n")
    expect tree_of("a") == old_tree("a")
      and read_file("f/.waves/stores/a/rescued/1/receipt") == "sale"
  })
}

test "an error in putting a failed store back doesn't lose its failure" with scenarios {
  with_fleet("a,T,S, b,T,S,", () => {
    break_stores("a")
    write_file("f/.waves/stores/a/rescued", "in the way")
    expect roll("v1").exit_code == 2

    remove_file("f/.waves/stores/a/rescued")
    remove_file("broken/a")
    expect roll("v1").stdout.contains("v1: 1 failed, 1 held back\n")
    expect tree_of("a") == old_tree("a") and tree_of("b") == old_tree("b")
  })
}

test "recovery moves nothing if it can't find the old tree" with scenarios {
  with_fleet("a,T,S,", () => {
    kill_and_wait(start_slow_rollout())
    by_hand(() => io.rename("f/.waves/stores/a/spare", "moved"))

    result = run_command("recover f")
    expect result.exit_code == 2 and result.stderr.contains("can't finish putting back f/stores/a")
    expect tree_of("a") == v1_tree("a") and roll("v2").exit_code == 2
  })
}

test "roll puts back unchecked stores, then checks local.txt, and then failed equipment"
    with scenarios {
  with_fleet("a,T,S,", () => {
    write_file("v2/conf", "default")
    expect run_command("roll f v2 --check refuse").exit_code == 1
    end_trial(start_trial(:kill), :kill)
    write_file("f/stores.csv", "store,till,covers\na,T,\n")
    (listed, start) = each(("cnof", "local.txt, line 1: "), ("conf", "a failed v2 with scale=S"))
    write_file("f/local.txt", listed)

    result = roll("v2")
    expect result.exit_code == 2 and result.stderr.starts_with("waves: {start}")
    expect result.stdout == "a has its old tree back: its trial of v1 didn't finish\n"
    expect tree_of("a") == old_tree("a")
    expect run_command("status f").stdout == "a  unknown  waiting\n\nv1: 1 waiting\n"
  })
}

test "a withdrawal puts back what a killed rollout left unchecked, before it chooses"
    with scenarios {
  with_fleet_on_v2("a,T,S,", () => {
    write_file("v3/app", "three")
    kill_and_wait(start_until_checking("roll f v3 --check slow"))
    expect lines_before_report(withdraw("v2"))
      == "a has its old tree back: its trial of v3 didn't finish\nwave 1: a"
    expect tree_of("a") == v1_tree("a")
  })
}

test "whatever fails, a store has a whole tree with today's sales, and can still go back"
    with scenarios {
  with_fleet_on_v2("a,T,S,", () => {
    write_file("f/stores/a/data/sales", "today")
    result = simulate(() => withdraw("v2"))
    expect run_command("recover f").exit_code == 0
    power_loss()

    (kept, gone_back) =
      ("app=two; data/sales=today", "app=one; data/sales=today; lib/helper=helper")
    row = run_command("status f").stdout.lines()[0]
    expect tree_of("a") == if row == "a  v1  failed: withdrawn" { gone_back } else { kept }
    expect result.exit_code != 0 or tree_of("a") == gone_back
    expect withdraw("v2").exit_code == 0 and roll("v2").exit_code == 1 and tree_of("a") == gone_back
  })
}
