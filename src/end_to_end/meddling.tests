// Others work in a store while it's being copied or put back.
import file_details
import io
import server/scenarios { HostProcess, main_host, read_file, start_command, write_file }
import ../disk/trees
import ../fleet
import ../testing/mishaps { act_before_each_operation, act_before_operation, start_until_checking }
import ../testing/stage { by_hand, kept_in, roll, tree_of, with_fleet }

// The runs that copy a store, with its app beforehand and the line for a store that's blocked.
table Run    | command: Str                  | app: Str | blocked: Str {
  first_roll | "roll f v1 --check check"     | "old"    | "a was left as it was"
  later_roll | "roll f v1 --check check"     | "two"    | "a was left as it was"
  withdrawal | "withdraw f v2 --check check" | "two"    | "a kept v2"
}

// Sets up store a as the run needs it.
fn with_store_for(run: Run, scene: fn()) {
  with_fleet("a,T,S,", () => {
    expect run is :first_roll or roll("v2").exit_code == 0
    scene()
  })
}

test "a store that's trading never sees the new tree, and keeps every sale" with scenarios {
  run = each(Run.all)
  with_store_for(run, () => {
    process = start_command(run.command)
    var count = 0
    while process.wait_for_exit(1ms) is none {
      expect read_file("f/stores/a/app") == run.app
      count += 1
      write_file("f/stores/a/data/sales", "{count} sales")
    }

    expect process.exit_code() == 1
    expect process.stdout()
      .contains("  {run.blocked}: f/stores/a/data/sales: it has changed since it was read\n")
    expect read_file("f/stores/a/data/sales") == "{count} sales" and kept_in("rescued") == ""
  })
}

type Change = append | create | create_and_delete | delete | rename | set_mode | set_top_mode

fn change_store(change: Change) {
  by_hand(() => {
    store = io.Folder.open_to_edit("f/stores/a")
    match change {
      :append => store.append_lines("data/sales", "more\n")
      :create => store.make_folders("spool")
      :create_and_delete => {
        store.save("lock", "")
        store.remove("lock")
      }
      :delete => store.remove("data/sales")
      :rename => store.rename("data", "archive")
      :set_mode => file_details.set_metadata(store, "data/sales", mode: 0o600)
      :set_top_mode => file_details.set_metadata(store, mode: 0o750)
    }
  })
}

// A copy's top folder is private until everything else is in it.
fn is_being_copied() -> Bool {
  var mode: Int? = none
  by_hand(() => mode = file_details.metadata("f/.waves/stores/a/spare", false)?.mode)
  mode == 0o700
}

// More than a run makes before it has copied the store.
const most_operations_to_copy = 250

test "whatever changes at any point of the copy, the store is blocked with no exchange"
    with scenarios {
  set_time_limit(120s)
  run: Run = each(:first_roll, :withdrawal)
  with_store_for(run, () => {
    // So the store would be blocked for another reason if an exchange were tried.
    main_host().edit_disk(disk => disk.supports_swaps = false)
    operation = each(1..=most_operations_to_copy)
    process = start_command(run.command)
    paused = act_before_operation(process, operation, () => {
      if not is_being_copied() { return none }
      change_store(each(Change.all))
      some(tree_of("a"))
    })

    some(some(changed_tree)) = paused else return
    expect operation < most_operations_to_copy
    expect process.exit_code() == 1 and process.stdout().contains("  {run.blocked}: f/stores/a")
    expect tree_of("a") == changed_tree and kept_in("rescued") == ""
    expect kept_in("spare") == ""
  })
}

// Gives the store a key of root's, and a file and a pipe of user 1000's.
fn add_key() {
  by_hand(() => {
    store = io.Folder.open_to_edit("f/stores/a")
    store.save("key", "secret", mode: 0o600)
    store.save("user.txt", "public", mode: 0o644)
    file_details.make_pipe("f/stores/a/pipe", 0o644)
    for name in ["user.txt", "pipe"] { file_details.set_metadata(store, name, user: 1000) }
  })
}

// Swaps the key's name with another just before one of the run's next file operations. Any tree
// that was ever in place is still somewhere in the fleet afterward, so they're all examined.
fn expect_key_stays_private(process: HostProcess, other_name: Str, most_operations: Int) {
  _ = act_before_each_operation(process, most_operations, () => {
    by_hand(() => {
      expect io.Folder.open_to_edit("f/stores/a").swap("key", other_name)
    })
  })

  by_hand(() => {
    fleet = trees.scan(io.Folder.open_to_read("f"))
    for path, kind in fleet.listing() {
      if kind is not :file { continue }
      entry = file_details.metadata_in(fleet.folder, path) else panic("it was just listed")
      contents = fleet.folder.read_text(path)
      if contents == "secret" { expect (entry.user, entry.mode) == (0, 0o600) }
      if contents == "public" { expect (entry.user, entry.mode) == (1000, 0o644) }
    }
  })
}

test "whenever names are swapped in a run, each file's contents keep their owner and mode"
    with scenarios {
  set_time_limit(120s)
  run: Run = each(:first_roll, :withdrawal)
  with_store_for(run, () => {
    add_key()
    expect_key_stays_private(start_command(run.command), each("user.txt", "pipe"), 600)
  })
}

test "a put-back that restores a pipe's owner gives it to no file that takes its name"
    with scenarios {
  with_store_for(:first_roll, () => {
    add_key()
    process = start_until_checking("roll f v1 --check slow-to-fail")
    by_hand(() => file_details.set_metadata(io.Folder.open_to_edit("f/stores/a"), "pipe", user: 5))
    expect_key_stays_private(process, "pipe", 250)
  })
}
