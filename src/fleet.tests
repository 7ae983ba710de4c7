import system { FakeDisk }
import unix { FileControl, FileInfo }

with Fs, Disk, FileInfo, FileControl = FakeDisk.new()

fn slot() -> Slot { Fleet { top: "f", as_typed: "f" }.slot("a") }

test "a store starts with an empty record, and a saved one reads back" (record: Record) {
  expect slot().load() == Record {}
  io.make_folders(slot().home)
  slot().save(record)
  expect slot().load() == record
}

test "a record keeps the names that earlier versions of the program saved" {
  io.make_folders(slot().home)
  installed = `"installed":{"version":"1","equipment":[],"local_paths":["conf"]}`
  trial = `"trial":{"version":"2","old_inode":1,"new_inode":2,"local_paths":["etc"]}`
  io.save("{slot().home}/record.json", "\{{installed},{trial}}")
  record = slot().load()
  expect record.installed?.own_paths == ["conf"] and record.trial?.own_paths == ["etc"]

  slot().save(record)
  expect io.read_text("{slot().home}/record.json").count(`"local_paths":`) == 2
}

test "a damaged record isn't taken for an empty one" {
  Fs.files["f/.waves/stores/a/record.json"] = "\{".bytes
  expect slot().load() fails Problem { .. }
}

test "only one run has the lock" {
  io.make_folders("f/stores")
  _lock = Fleet { top: "f", as_typed: "f" }.lock()
  expect Fleet { top: "f", as_typed: "f" }.lock() fails Problem { .. }
}
