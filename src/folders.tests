// These tests run the real main on a simulated machine, and watch a store's own folders.
import file_details
import io
import server/scenarios { run_command, write_file }
import ./main
import ./stage { by_hand, roll }

fn with_store(scene: fn()) {
  scenarios.run(main.main, autostart: false, other_programs: name => stage.check(name), () => {
    stage.list_stores("a,T,S,")
    write_file("f/stores/a/sales", "")
    scene()
  })
}

// Makes a folder that only this user may use.
fn make_own(path: Str, user: u8) {
  by_hand(() => {
    store = io.Folder.open_to_edit("f/stores/a")
    store.make_folders(path, mode: 0o700)
    file_details.set_metadata(store, path, user: user)
  })
}

// The owner and mode of the store's folder at this path, if it has one.
fn folder_at(path: Str) -> (Int, Int)? {
  var found: (Int, Int)? = none
  by_hand(() => {
    store = io.Folder.open_to_read("f/stores/a")
    entry = file_details.metadata_in(store, path) catch io.Error { reason: :not_folder, .. } {
      none
    }

    if entry is some(folder) and folder.kind is :folder { found = (folder.user, folder.mode) }
  })

  found
}

test "a store's empty folder outlasts a release that had it too, and blocks a file" with scenarios {
  with_store(() => {
    make_own("spool", 12)
    for path in ["r1/spool/README", "r1/fonts/small", "r2/till", "r3/spool"] {
      write_file(path, "")
    }

    expect roll("r1").exit_code == 0
    if each(true, false) {
      expect roll("r2").exit_code == 0
      expect folder_at("spool") == (12, 0o700) and folder_at("fonts") is none
    }

    expect roll("r3").stdout
      .contains("a was left as it was: its local spool is in the release's way")
    expect folder_at("spool") == (12, 0o700)
  })
}
