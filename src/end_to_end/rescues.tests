// Local files that are written during a trial are kept when the store is put back.
import file_details
import io
import system { FileTime }
import unix
import server/scenarios {
  CommandResult, power_loss, read_file, remove_file, run_command, write_file,
}
import ../disk/stamps
import ../disk/trees
import ../fleet { Fleet }
import ../problems { Problem }
import ../testing/mishaps {
  Ending, end_trial, start_slow_rollout, start_trial, start_until_checking,
}
import ../testing/stage {
  break_stores, by_hand, kept_in, old_tree, roll, tree_of, v1_tree, v2_tree, with_fleet, withdraw,
}

test "sales that are saved during a trial outlast the retry" with scenarios {
  with_fleet("a,T,S,", () => {
    process = start_slow_rollout()
    write_file("f/stores/a/data/sales", "one more sale")
    write_file("f/stores/a/receipt", "for that sale")
    if each(false, true) { process.signal(:kill) } else { break_stores("a") }
    expect process.wait_for_exit(2m) != 0

    remove_file("broken/a")
    expect roll("v1", "--retry").exit_code == 0 and tree_of("a") == v1_tree("a")
    expect read_file("f/.waves/stores/a/rescued/1/receipt") == "for that sale"
    expect read_file("f/.waves/stores/a/rescued/1/data/sales") is some(sales)
      and sales.starts_with("one more sale")
  })
}

// The files that a store might touch during a trial of v1, in which local.txt lists conf.
table Target     | path: Str    | is_local: Bool {
  own            | "data/sales" | true
  listed_default | "conf"       | true
  new            | "receipt"    | true
  new_in_release | "lib/note"   | true
  released       | "app"        | false
}

type Action = look | delete | append | replace | overwrite_keeping_time | move_to(Target)

// Returns what the local files that were written, and are still there, now have in them.
fn trade(steps: [(Target, Action)]) -> Map<Text, Text> {
  store = io.Folder.open_to_edit("f/stores/a")
  var written = Set<Target>()
  for at, (target, action) in steps {
    before = file_details.metadata_in(store, target.path)
    match (action, before) {
      (:append, _) => store.append_lines(target.path, "sale {at}\n")
      (:replace, _) => store.save(target.path, "sale {at}")
      (_, none) => continue
      (:look, _) => {
        _ = store.read(target.path)
        continue
      }
      (:delete, _) => store.remove(target.path)
      (:overwrite_keeping_time, some(entry)) => {
        store.open_to_write(target.path).write_at(0, "#")
        file_details.set_metadata(store, target.path, modified: entry.modified)
        store.sync(target.path)
      }
      (:move_to(other), _) => {
        if other == target { continue }
        store.rename(target.path, other.path)
        written.add(other)
      }
    }

    written.add(target)
  }

  kept = written.keys().filter(target => target.is_local and store.exists(target.path))
  Map.of(kept, target => (Text(target.path), store.read_text(target.path)))
}

test "however a trial ends, just the ones that wrote local files leave a folder, which has them" (
  steps: List<(Target, Action)>,
  ending: Ending,
) with scenarios {
  with_fleet("a,T,S,", () => {
    process = start_trial(ending)
    var written = Map<Text, Text>()
    by_hand(() => written = trade(steps))
    end_trial(process, ending)
    expect run_command("recover f").exit_code == 0 and tree_of("a") == old_tree("a")

    expect roll("v1", "--retry").exit_code == 0 and roll("v2").exit_code == 0
    for path, contents in written {
      expect read_file("f/.waves/stores/a/rescued/1/{path}") == contents
    }

    expect kept_in("rescued").is_empty() == written.is_empty()
  })
}

test "whatever interrupts putting a store back, what it wrote survives" with scenarios {
  with_fleet("a,T,S,", () => {
    process = start_trial(:kill)
    var written = Map<Text, Text>()
    by_hand(() => written = trade([(:own, :append), (:new, :replace)]))
    end_trial(process, :kill)
    simulate(() => { _ = run_command("recover f") })

    expect run_command("recover f").exit_code == 0
    power_loss()
    expect tree_of("a") == old_tree("a") and roll("v2").exit_code == 0
    for path, contents in written {
      expect read_file("f/.waves/stores/a/rescued/1/{path}") == contents
    }
  })
}

test "a full disk delays the rescue, and no rollout goes ahead of it" with scenarios {
  with_fleet("a,T,S,", () => {
    process = start_trial(:check_fails)
    write_file("f/stores/a/receipt", "sale")
    scenarios.set_disk_fault(:full)
    expect process.wait_for_exit(2m) == 2 and roll("v2").exit_code == 2

    scenarios.set_disk_fault(:ok)
    expect run_command("recover f").exit_code == 0 and tree_of("a") == old_tree("a")
    expect roll("v2").exit_code == 0 and read_file("f/.waves/stores/a/rescued/1/receipt") == "sale"
  })
}

// Kills a trial, does the work, and recovers. Returns whether the rejected tree was rescued.
fn is_rescued_after(work: fn() fails io.Error | Problem) -> Bool {
  end_trial(start_trial(:kill), :kill)
  by_hand(work)
  expect run_command("recover f").exit_code == 0
  not kept_in("rescued").is_empty()
}

test "a tree is rescued for a new folder, link or mode, or if it can't be read" with scenarios {
  with_fleet("a,T,S,", () => {
    choice = each(0..4)
    expect is_rescued_after(() => match choice {
      0 => io.make_folders("f/stores/a/new")
      1 => file_details.make_hard_link("f/stores/a/data/sales", "f/stores/a/twin")
      2 => file_details.chmod("f/stores/a/data/sales", 0o400)
      else => file_details.chmod("f/stores/a/data", 0)
    })
  })
}

test "deleting one of a file's names doesn't write to the other" with scenarios {
  with_fleet("a,T,S,", () => {
    by_hand(() => file_details.make_hard_link("f/stores/a/data/sales", "f/stores/a/twin"))
    is_written = each(false, true)
    expect is_written == is_rescued_after(() => {
      io.remove("f/stores/a/twin")
      if is_written { _ = trade([(:own, :overwrite_keeping_time)]) }
    })
  })
}

test "what's written to the old tree goes back with it, and needs no rescue" with scenarios {
  with_fleet("a,T,S,", () => {
    expect not is_rescued_after(() => io.save("f/.waves/stores/a/spare/data/sales", "more"))
    expect tree_of("a") == "app=old; data/sales=more"
  })
}

test "a write that left no mark on the file's times is rescued" with scenarios {
  with_fleet("a,T,S,", () => {
    target: Target = each(:own, :listed_default)
    expect is_rescued_after(() => {
      _ = trade([(target, :overwrite_keeping_time)])
      slot = Fleet { top: "f", as_typed: "f" }.slot("a")
      var record = slot.load()
      edit trial = record.trial else panic("the trial is open")
      trial.stamps = stamps.of(trees.scan(io.Folder.open_to_read(slot.live)))
      slot.save(record)
    })
  })
}

test "a file is local if local.txt listed it when the trial began, or does now" with scenarios {
  with_fleet("a,T,S,", () => {
    (listed, target) = each(("", Target.listed_default), ("app", :released), ("*", :released))
    is_written = each(false, true)
    expect is_written == is_rescued_after(() => {
      io.save("f/local.txt", listed)
      if is_written { _ = trade([(target, :append)]) }
    })
  })
}

test "a trial that was recorded without stamps is rescued just the same" with scenarios {
  with_fleet("a,T,S,", () => {
    (target, action): (Target, Action) = (each(Target.all), each(:look, :append))
    expect (target.is_local and action is :append) == is_rescued_after(() => {
      _ = trade([(target, action)])
      slot = Fleet { top: "f", as_typed: "f" }.slot("a")
      trial = slot.load().trial else panic("the trial is open")
      inodes = "\"old_inode\":{trial.old_inode},\"new_inode\":{trial.new_inode}"
      io.save("{slot.home}/record.json", `{"trial":{"version":"v1",` + inodes + "}}")
    })
  })
}

test "a rescued folder's number follows the highest that's still there" with scenarios {
  with_fleet("a,T,S,", () => {
    left = ["10/x", "11", "9/x", "099/x", "notes/x"]
    for path in left { write_file("f/.waves/stores/a/rescued/{path}", "mine") }
    break_stores("a")
    expect roll("v1").exit_code == 1 and read_file("f/.waves/stores/a/rescued/12/junk") == ""
    for path in left {
      expect read_file("f/.waves/stores/a/rescued/{path}") == "mine"
    }

    by_hand(() => io.remove_tree("f/.waves/stores/a/rescued"))
    expect roll("v1", "--retry").exit_code == 1
    expect read_file("f/.waves/stores/a/rescued/1/junk") == ""
  })
}

test "going back is put back after a failure, a signal or a kill, and writes are rescued"
    with scenarios {
  with_fleet("a,T,S,", () => {
    is_first = each(false, true)
    expect (is_first or roll("v1").exit_code == 0) and roll("v2").exit_code == 0
    earlier = if is_first { "unknown" } else { "v1" }
    process = start_until_checking("withdraw f v2 --check slow-to-fail --timeout {each(30s, 10m)}")
    expect run_command("status f").stdout.starts_with("a  {earlier}  unchecked\n")
    refused = CommandResult { exit_code: 2, stderr: "waves: another run is changing this fleet\n" }
    expect withdraw("v2") == refused and roll("v1") == refused

    written = each("", "data/sales", "receipt", "app")
    if written != "" { write_file("f/stores/a/{written}", "written") }
    signal: unix.SignalKind? = each(none, :term, :kill)
    if signal is some(sent) { process.signal(sent) }
    expect process.wait_for_exit(2m) != 0

    told = "a has its old tree back: its trial of {earlier} didn't finish\n"
    expect run_command("recover f").stdout.starts_with(told) == (signal == :kill)
    expect tree_of("a") == v2_tree("a")
    expect run_command("status f").stdout
      .starts_with("a  v2  failed: withdrawn, but still in place")

    // No release has charge of any file in a store whose version is unknown.
    is_local = written != "" and (written != "app" or is_first)
    expect if is_local {
      kept_in("rescued").contains("1/{written}=written")
    } else {
      kept_in("rescued") == ""
    }

    expect withdraw("v2").exit_code == 0
    expect tree_of("a") == if is_first { old_tree("a") } else { v1_tree("a") }
  })
}

test "a file that comes back isn't taken for one that was written during the trial" with scenarios {
  with_fleet("a,T,S,", () => {
    had_v1 = each(false, true)
    if had_v1 {
      expect roll("v1").exit_code == 0
      write_file("f/stores/a/lib/helper", "patched")
    }

    // The two apps differ only in their contents.
    by_hand(() => {
      top = io.Folder.open_to_edit(".")
      for path in ["f/stores/a/app", "v2/app"] {
        file_details.set_metadata(top, path, modified: FileTime.from_seconds(9))
      }
    })

    expect roll("v2").exit_code == 0
    if had_v1 { write_file("f/local.txt", "lib\n") }
    expect withdraw("v2", check: "refuse").exit_code == 1 and kept_in("rescued") == ""
  })
}
