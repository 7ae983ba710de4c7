// The tree that a store had before its first release is kept, if that replaced any of it.
import file_details
import io
import random
import server/scenarios { power_loss, read_file, remove_file, run_command, write_file }
import ../testing/mishaps {
  Mishap, act_before_each_operation, most_file_operations, start_slow_rollout,
}
import ../testing/stage {
  by_hand, is_whole_and_reported, kept_in, lines_before_report, old_tree, roll, tree_of, v2_tree,
  with_fleet, withdraw,
}

test "the tree that a first release replaced outlasts the second" with scenarios {
  with_fleet("a,T,S,", () => {
    expect roll("v1").exit_code == 0 and roll("v2").exit_code == 0
    expect kept_in("original") == old_tree("a")
  })
}

// Each release has some of the store's paths, lists some of them, and may fail or be blocked.
test "no releases destroy the only copy of a file that a store began with" (seed: Int)
    with scenarios {
  var rng = random.new(seed)
  with_fleet("a,T,S,", () => {
    paths: List<Text> = ["app", "conf", "etc/scale", "lib"]
    for path in paths.filter(_ => rng.below(2) == 0) { write_file("f/stores/a/{path}", "mine") }
    own = paths.filter(path => read_file("f/stores/a/{path}") is not none)
    contents = Map.of(own, path => (path, read_file("f/stores/a/{path}")))
    first_tree = tree_of("a")

    var has_release = false, is_kept = false
    for number in 0..4 {
      released = paths.filter(_ => rng.below(3) == 0)
      listed = released.filter(_ => rng.below(3) == 0)
      write_file("f/local.txt", listed.join("\n"))
      write_file("r{number}/version", "r{number}")
      for path in released {
        write_file("r{number}/{path}", ["mine", "r{number}"][rng.below(2)])
      }

      if not released.has("lib") and rng.below(3) == 0 { write_file("r{number}/lib/helper", "") }

      check = if rng.below(4) == 0 { "refuse" } else { "check" }
      code = run_command("roll f r{number} --check {check}").exit_code
      expect code != 2
      if code == 0 and not has_release {
        has_release = true
        is_kept = released.any(path => own.has(path) and not listed.has(path))
      }

      for path, had in contents {
        expect read_file("f/stores/a/{path}") == had
          or read_file("f/.waves/stores/a/original/{path}") == had
      }

      expect kept_in("original") == if is_kept { first_tree } else { "" }
    }
  })
}

test "a replaced link makes an original, and a folder that both have doesn't" with scenarios {
  with_fleet("a,T,S,", () => {
    has_link = each(false, true)
    write_file("r/data/prices", "new")
    by_hand(() => {
      file_details.make_symlink("data", "r/run")
      if has_link { file_details.make_symlink("data", "f/stores/a/run") }
    })

    expect roll("r").exit_code == 0
    expect kept_in("original") == if has_link { old_tree("a") } else { "" }
  })
}

test "an original that the operator deleted isn't made again" with scenarios {
  with_fleet("a,T,S,", () => {
    process = start_slow_rollout()
    _ = act_before_each_operation(process, most_file_operations / 4, () => process.signal(:kill))
    if kept_in("original").is_empty() { return }
    by_hand(() => io.remove_tree("f/.waves/stores/a/original"))
    expect roll("v2").exit_code == 0 and roll("v1").exit_code == 0 and kept_in("original") == ""
  })
}

test "no rollout goes ahead while something else has the original's name" with scenarios {
  with_fleet("a,T,S,", () => {
    write_file("f/.waves/stores/a/original/notes", "mine")
    expect roll("v1").stderr.contains("can't finish keeping the original of f/stores/a")
    expect roll("v2").exit_code == 2 and kept_in("original") == "notes=mine"

    by_hand(() => io.rename("f/.waves/stores/a/original", "moved"))
    expect roll("v2").exit_code == 0 and kept_in("original") == old_tree("a")
  })
}

test "a store that had its first release before originals were kept gets none" with scenarios {
  with_fleet("a,T,S,", () => {
    expect roll("v1").exit_code == 0
    by_hand(() => io.rename("f/.waves/stores/a/original", "f/.waves/stores/a/spare"))
    write_file("f/.waves/stores/a/record.json", `{"installed":{"version":"v1","equipment":[]}}`)
    expect roll("v2").exit_code == 0 and kept_in("original") == ""
  })
}

test "whatever cuts a first release short, the store's first tree isn't lost" with scenarios {
  set_time_limit(120s)
  with_fleet("a,T,S,", () => {
    process = start_slow_rollout()
    mishap: Mishap = each(:signal, :kill, :power_cut, :full_disk)
    _ = act_before_each_operation(process, most_file_operations / 4, () => mishap.strike(process))
    scenarios.set_disk_fault(:ok)
    expect is_whole_and_reported("a")
    expect roll("v2").exit_code == 0 and roll("v1").exit_code == 0
    power_loss()
    expect kept_in("original") == old_tree("a")
  })
}

test "whatever fails, a store has an original just if it kept its first release" with scenarios {
  with_fleet("a,T,S,", () => {
    simulate(() => {
      _ = roll("v1")
      _ = run_command("recover f")
    })

    expect run_command("recover f").exit_code == 0
    power_loss()
    expect kept_in("original") == if tree_of("a") == old_tree("a") { "" } else { old_tree("a") }
  })
}

test "each first release after a withdrawal keeps an original of its own" with scenarios {
  with_fleet("a,T,S,", () => {
    folders = ["original", "original-2", "original-3"]
    for folder in folders {
      write_file("f/stores/a/app", "for {folder}")
      expect roll("v1", "--retry").stdout.contains("original trees kept: 1, ")
      expect withdraw("v1").stdout.contains("a  unknown  failed: withdrawn\n")
      expect tree_of("a") == "app=for {folder}; data/sales=sales of a"
    }

    for folder in folders {
      expect kept_in(folder) == "app=for {folder}; data/sales=sales of a"
    }

    by_hand(() => io.remove_tree("f/.waves/stores/a/original"))
    expect run_command("status f").stdout.contains("original trees kept: 1, ")
    write_file("f/stores/a/app", "old")
    expect roll("v2").exit_code == 0 and kept_in("original") == old_tree("a")
  })
}

test "a store is blocked if what its first release replaced is gone from its original"
    with scenarios {
  with_fleet("a,T,S,", () => {
    expect roll("v1").exit_code == 0 and withdraw("v1").exit_code == 0 and roll("v2").exit_code == 0
    deleted = each("original", "original-2", "original-2/app", "original-2/data")
    by_hand(() => io.Folder.open_to_edit("f/.waves/stores/a").remove_tree(deleted))

    result = withdraw("v2")
    if deleted is "original-2" | "original-2/app" {
      expect lines_before_report(result) == "wave 1: a\n  a kept v2: no earlier tree is kept"
      expect tree_of("a") == v2_tree("a")
    } else {
      expect result.exit_code == 0 and tree_of("a") == old_tree("a")
    }
  })
}

test "a first release that replaced nothing is withdrawn without an original" with scenarios {
  with_fleet("a,T,S,", () => {
    remove_file("f/stores/a/app")
    by_hand(() => io.make_folders("f/stores/a/lib"))
    expect roll("v1").exit_code == 0
    result = withdraw("v1")
    expect result.exit_code == 0 and not result.stdout.contains("original")
    expect tree_of("a") == "data/sales=sales of a"
    by_hand(() => { expect io.exists("f/stores/a/lib") })
  })
}

test "an original that the old program left in the spare is set aside, with no way back"
    with scenarios {
  with_fleet("a,T,S,", () => {
    expect roll("v1").exit_code == 0
    by_hand(() => io.rename("f/.waves/stores/a/original", "f/.waves/stores/a/spare"))
    record = `{"installed":{"version":"v1","equipment":[]},"is_spare_original":true}`
    write_file("f/.waves/stores/a/record.json", record)
    expect lines_before_report(withdraw("v1")) == "wave 1: a\n  a kept v1: no earlier tree is kept"
    expect kept_in("original") == old_tree("a")
  })
}
