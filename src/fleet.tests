import system { FakeDisk }
import unix { FileControl, FileInfo }

with Fs, Disk, FileInfo, FileControl = FakeDisk.new()

fn slot() -> Slot { Fleet { top: "f", as_typed: "f" }.slot("a") }

test "a store starts with an empty record, and a saved one reads back" (record: Record) {
  expect slot().load() == Record {}
  io.make_folders(slot().home)
  slot().save(record)
  expect slot().load() == record
}

test "a damaged record isn't taken for an empty one" {
  Fs.files["f/.waves/stores/a/record.json"] = "\{".bytes
  expect slot().load() fails Problem { .. }
}

test "only one run has the lock" {
  io.make_folders("f/stores")
  _lock = Fleet { top: "f", as_typed: "f" }.lock()
  expect Fleet { top: "f", as_typed: "f" }.lock() fails Problem { .. }
}
