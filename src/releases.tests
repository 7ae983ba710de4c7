import system { FakeDisk }
import unix { FileControl, FileInfo }

fn disk() -> FakeDisk {
  var fake = FakeDisk.new()
  for path in ["f/stores/a/app", "f/.waves/releases/other", "2.0/bin/app"] { fake.files[path] = [] }
  fake
}

with Fs, Disk, FileInfo, FileControl = disk()

fn test_fleet() -> Fleet { Fleet { top: "f", as_typed: "f" } }

fn registered(path: Path) -> Release {
  release = open(test_fleet(), path)
  register(test_fleet(), release)
  release
}

test "a release is named for its real folder, and its listing outlasts it" {
  file_details.make_symlink("2.0", "latest")
  release = registered("latest")
  expect release.version == "2.0" and registered("2.0/").version == "2.0"

  io.remove_tree("2.0")
  expect manifest_for(test_fleet(), "2.0").listing() == release.tree.listing()
}

test "a version can't come again with other contents" {
  _ = registered("2.0")
  match each(0..3) {
    0 => io.save("2.0/bin/app", "patched")
    1 => io.save("2.0/extra", "")
    else => file_details.chmod("2.0/bin/app", 0o700)
  }

  expect registered("2.0") fails Problem { .. }
}

test "a release can't be among the stores, or around them" {
  expect registered(each("f/stores/a", "f", "f/.waves/releases")) fails Problem { .. }
}

test "a release can't have a pipe in it" {
  file_details.make_pipe("2.0/pipe", 0o600)
  expect registered("2.0") fails io.Error { reason: :not_file, .. }
}
