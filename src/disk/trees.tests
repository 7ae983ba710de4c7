import system { FakeDisk }
import unix { FileControl, FileInfo }

fn disk() -> FakeDisk {
  var fake = FakeDisk.new()
  for path in ["store/app", "store/data/sales"] { fake.files[path] = path.bytes }
  fake
}

with Fs, Disk, FileInfo, FileControl = disk()

fn scan_store() -> Tree { scan(io.Folder.open_to_edit("store")) }

test "a change since the scan is noticed" {
  store = scan_store()
  match each(0..3) {
    0 => io.save("store/new", "")
    1 => io.remove("store/app")
    else => io.append_lines("store/data/sales", "more\n")
  }

  expect store.check_unchanged() fails io.Error { reason: :changed, .. }
}

test "a tree with a mount in it is refused" {
  Fs.mount("store/data")
  expect scan_store() fails io.Error { reason: :cross_device, .. }
}
