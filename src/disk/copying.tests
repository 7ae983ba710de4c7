import system { FakeDisk }
import unix { FileInfo }
import ./removal

fn disk() -> FakeDisk {
  var fake = FakeDisk.new()
  for path in [
    "store/app", "store/data/sales", "release/app", "release/lib/x", "earlier/app", "earlier/lib/x",
  ] {
    fake.files[path] = path.bytes
  }

  fake
}

with Fs, Disk, FileInfo, FileControl = disk()

fn tree(path: Path) -> Tree { trees.scan(io.Folder.open_to_edit(path)) }

fn metadata(path: Path) -> Metadata {
  file_details.metadata(path, false) else panic("the test expects it to exist")
}

// Builds "next" from all of the store but its app, and all of the release or the earlier tree.
fn build_next(source: Source = :release) {
  store = tree("store")
  incoming = if source is :release { tree("release") } else { tree("earlier") }
  recipe = Recipe {
    from_store: Set.of(store.listing().keys().filter(path => path != "app")),
    from_incoming: Set.of(incoming.listing().keys()),
  }

  build(io.Folder.open_or_create("next"), recipe, store, incoming, source)
  store.check_unchanged()
}

test "each file is a separate copy from the side that the recipe names" {
  build_next()
  expect tree("next").listing().keys().sorted() == ["app", "data", "data/sales", "lib", "lib/x"]
  expect io.read_text("next/app") == "release/app"
  expect io.read_text("next/data/sales") == "store/data/sales"
  expect not io.is_same_file("next/data/sales", "store/data/sales")
}

test "a local file keeps its owner, mode, time and attributes" {
  store = io.Folder.open_to_edit("store")
  expect FileControl.set_attribute(store.open("data/sales").handle, "user.till", "7") is :done
  file_details.set_metadata(store, "data/sales", 0o2750, system.FileTime.from_seconds(9), user: 5)
  file_details.set_metadata(store, "data", mode: 0o500, group: 6)
  file_details.chmod("store", 0o710)
  build_next()

  sales = metadata("next/data/sales")
  expect (sales.mode, sales.user, sales.modified.seconds) == (0o2750, 5, 9)
  expect (metadata("next/data").mode, metadata("next/data").group) == (0o500, 6)
  expect metadata("next").mode == 0o710
  expect FileInfo.get_attribute(io.open("next/data/sales").handle, "user.till") == :ok("7".bytes)

  removal.remove_tree("next")
  expect not io.exists("next")
}

test "a release's file keeps its permissions, without set-ID bits" {
  file_details.chmod("release/app", 0o4755)
  build_next()
  expect metadata("next/app").mode == 0o755
}

test "an earlier tree's file keeps its owner, mode, time, attributes and hard links" {
  earlier = io.Folder.open_to_edit("earlier")
  expect FileControl.set_attribute(earlier.open("app").handle, "user.till", "7") is :done
  file_details.set_metadata(earlier, "app", 0o4750, system.FileTime.from_seconds(9), user: 5)
  file_details.make_hard_link("earlier/app", "earlier/twin")
  build_next(:earlier_tree)

  app = metadata("next/app")
  expect (app.mode, app.user, app.modified.seconds) == (0o4750, 5, 9)
  expect FileInfo.get_attribute(io.open("next/app").handle, "user.till") == :ok("7".bytes)
  expect io.is_same_file("next/app", "next/twin") and not io.is_same_file("next/app", "earlier/app")
}

test "links and pipes are carried over" {
  file_details.make_symlink("/nowhere", "store/link")
  file_details.make_hard_link("store/data/sales", "store/twin")
  file_details.make_pipe("store/pipe", 0o600)
  build_next()
  expect file_details.link_target("next/link") == "/nowhere".bytes
  expect io.is_same_file("next/twin", "next/data/sales")
  expect metadata("next/pipe").is_same_file(metadata("store/pipe"))
}

test "files are copied by hand where the kernel can't" {
  Disk.copy_range.answer_next(each(:failed(:cross_device), :ok(0)))
  build_next()
  expect io.read_text("next/app") == "release/app"
}

test "a key that takes another file's name after the scan isn't copied with that file's owner" {
  folder = io.Folder.open_to_edit("store")
  folder.save("key", "secret", mode: 0o600)
  folder.save("user.txt", "x", mode: 0o644)
  file_details.set_metadata(folder, "user.txt", user: 1000)
  (store, release) = (tree("store"), tree("release"))
  expect folder.swap("key", "user.txt")

  recipe = Recipe { from_store: Set.of(store.listing().keys()), from_incoming: Set() }
  expect build(io.Folder.open_or_create("next"), recipe, store, release, :release) fails io.Error {
    reason: :changed,
    ..,
  }
}

// Each of these has a mode of its own, and its name as its contents.
const mixed_files: List<Text> = ["a", "b", "x/c", "y/c"]

test "whichever two entries of any tree are swapped after its scan, no copy is a mix of two files" {
  folder = io.Folder.open_or_create("mixed")
  for name in ["x", "y"] { folder.make_folders(name) }
  for at, name in mixed_files {
    folder.save(name, name)
    file_details.set_metadata(folder, name, mode: 0o600 + at)
  }

  (mixed, other) = (tree("mixed"), tree("release"))
  paths = mixed.listing().keys()
  (first, second) = (each(paths), each(paths))
  can_swap = not (first.starts_with(second) or second.starts_with(first))
  if can_swap { expect folder.swap(first, second) }

  next = io.Folder.open_or_create("next")
  source: Source? = each(none, :release, :earlier_tree)
  {
    if source is some(kind) {
      build(next, Recipe { from_store: Set(), from_incoming: Set.of(paths) }, other, mixed, kind)
    } else {
      build(
        next,
        Recipe { from_store: Set.of(paths), from_incoming: Set() },
        mixed,
        other,
        :release,
      )
    }
  } catch _ {
    expect can_swap
    return  // A copy that wasn't finished is never used.
  }

  for name in mixed_files {
    at = mixed_files.find(next.read_text(name)) else panic("it's one of them")
    expect file_details.metadata_in(next, name)?.mode == 0o600 + at
  }
}
