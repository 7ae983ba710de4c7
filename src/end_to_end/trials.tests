// One store's trial of a release: what it keeps, what it puts back, and what blocks it.
import exec { Script }
import file_details
import io
import unix { FileControl }
import server/scenarios { main_host, power_loss, read_file, run_command, write_file }
import ../disk/trees
import ../testing/mishaps { Ending, end_trial, start_slow_rollout, start_trial }
import ../testing/stage {
  break_stores, by_hand, kept_in, old_tree, originals_line, roll, tree_of, v1_tree, with_fleet,
}

test "each release replaces the last, around the local files" with scenarios {
  with_fleet("a,T,S, b,T,S,", () => {
    expect roll("v1").exit_code == 0
    expect tree_of("a") == v1_tree("a") and tree_of("b") == v1_tree("b")
    expect roll("v2").exit_code == 0
    expect tree_of("a") == "app=two; data/sales=sales of a"

    write_file("f/local.txt", "app\n")
    expect roll("v1").exit_code == 0
    expect tree_of("a") == "app=two; data/sales=sales of a; lib/helper=helper"
  })
}

test "a store that fails gets its old tree back, whatever the check did" with scenarios {
  with_fleet("a,T,S,", () => {
    break_stores("a")
    expect roll("v1").exit_code == 1
    expect tree_of("a") == old_tree("a")
    expect read_file("f/.waves/stores/a/rescued/1/junk") == ""
  })
}

test "a check that hangs has failed" with scenarios {
  with_fleet("a,T,S,", () => {
    Exec.register("check", Script { steps: [:sleep(24h)], ignores_signals: true })
    expect roll("v1", "--timeout 5s").exit_code == 1
    expect tree_of("a") == old_tree("a")
  })
}

test "a store is left alone if its local file is in the way" with scenarios {
  with_fleet("a,T,S,", () => {
    expect roll("v2").exit_code == 0
    write_file("f/stores/a/lib/helper", "mine")
    expect roll("v1").exit_code == 1
    expect tree_of("a") == "app=two; data/sales=sales of a; lib/helper=mine"
  })
}

test "a store that's too large to copy doesn't leave the disk full" with scenarios {
  with_fleet("a,T,S, b,T,S,", () => {
    write_file("f/stores/a/stock", "x".repeat(200_000))
    main_host().edit_disk(disk => disk.free_bytes = 100_000)
    expect roll("v1").stdout.ends_with("v1: 1 passed, 1 blocked\n" + originals_line(1))
    expect main_host().edit_disk(disk => disk.free_bytes) > 90_000
  })
}

test "a disk that can't exchange folders changes no store" with scenarios {
  with_fleet("a,T,S,", () => {
    main_host().edit_disk(disk => disk.supports_swaps = false)
    expect roll("v1").exit_code == 1
    expect tree_of("a") == old_tree("a")
  })
}

test "a release that's edited on the way goes no further" with scenarios {
  with_fleet("a,T,S, b,T,S,", () => {
    process = start_slow_rollout()
    write_file("v1/app", "edited")
    expect process.wait_for_exit(5m) == 2
    expect tree_of("a") == v1_tree("a") and tree_of("b") == old_tree("b")
  })
}

test "a check that can't be run blames no store" with scenarios {
  with_fleet("a,T,S,", () => {
    Exec.register("check", Script { runnable: false })
    expect roll("v1").stderr == "waves: can't run the check check: it isn't a program\n"
    expect tree_of("a") == old_tree("a")
    expect run_command("status f").stdout.ends_with("v1: 1 waiting\n")
  })
}

// Each entry of store a, with what says who may use it.
fn owners_and_modes() -> List<Text> {
  var lines = List<Text>()
  by_hand(() => {
    store = trees.scan(io.Folder.open_to_read("f/stores/a"))
    for path in store.listing().keys().sorted() {
      entry = file_details.metadata_in(store.folder, path) else panic("it was just listed")
      lines.push("{path} {entry.kind} {entry.inode} {entry.mode} {entry.user} {entry.group}")
    }
  })

  lines
}

test "however a trial ends, each kind of entry has its old mode and owner" with scenarios {
  with_fleet("a,T,S,", () => {
    by_hand(() => {
      file_details.make_pipe("f/stores/a/data/pipe", 0o660)
      file_details.make_symlink("sales", "f/stores/a/data/link")
      io.sync_tree("f/stores/a")
    })

    before = owners_and_modes()
    ending = each(Ending.all)
    process = start_trial(ending)
    change = each(0..3)
    by_hand(() => {
      store = io.Folder.open_to_edit("f/stores/a")
      for path, kind in trees.scan(io.Folder.open_to_read("f/stores/a")).listing() {
        match change {
          0 => if kind is not :link { file_details.set_metadata(store, path, mode: 0o700) }
          1 => file_details.set_metadata(store, path, user: 5)
          else => file_details.set_metadata(store, path, group: 5)
        }
      }

      // Only this makes the change to a pipe outlast a power cut.
      expect FileControl.sync_filesystem(store.handle) is :done
    })

    end_trial(process, ending)
    expect run_command("recover f").exit_code == 0 and owners_and_modes() == before
    power_loss()
    expect owners_and_modes() == before
  })
}

test "the tree that a release replaced is kept until the next one passes" with scenarios {
  with_fleet("a,T,S,", () => {
    expect roll("v1").exit_code == 0 and roll("v2").exit_code == 0
    expect kept_in("spare") == v1_tree("a")

    write_file("v3/app", "three")
    for _ in 0..2 {
      expect run_command("roll f v3 --check refuse --retry").exit_code == 1
      expect kept_in("previous") == v1_tree("a")
    }

    expect roll("v3", "--retry").exit_code == 0
    expect kept_in("spare") == "app=two; data/sales=sales of a" and kept_in("previous") == ""
  })
}

test "whatever fails in a later trial, the tree that a release replaced is kept" with scenarios {
  with_fleet("a,T,S,", () => {
    expect roll("v1").exit_code == 0 and roll("v2").exit_code == 0
    write_file("v3/app", "three")
    simulate(() => { _ = run_command("roll f v3 --check refuse") })

    expect run_command("roll f v3 --check refuse --retry").exit_code == 1
    power_loss()
    expect kept_in("previous") == v1_tree("a")
  })
}
