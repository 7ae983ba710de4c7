// Builds a store's next tree by following a recipe.
import file_details
import io
import system
import tasks
import unix { FileControl, Metadata }
import ../merging { Recipe }
import ./attributes
import ./permissions
import ./special_files
import ./trees { Tree, is_special }

// What a recipe's incoming tree is.
pub type Source = release | earlier_tree

// Where an entry of the next tree comes from.
type Origin =
  | local     // the store
  | restored  // the store's earlier tree, which is copied just as faithfully
  | released  // the release, which only gives its permissions and its modification time

table origin_of(is_from_store: Bool, source: Source) -> Origin {
  true  | _             => :local
  false | :earlier_tree => :restored
  false | :release      => :released
}

// Fills the empty folder `to`, and syncs it. Only the store's special files aren't copies, so
// nothing else that's done to the new tree can reach the old one.
pub fn build(to: io.Folder, recipe: Recipe, store: Tree, incoming: Tree, source: Source) {
  permissions.stop_inheritance(to, store.top)

  // A folder sorts before what's in it.
  paths = recipe.from_store.union(recipe.from_incoming).keys().sorted()
  origins = paths.map(path => origin_of(recipe.from_store.has(path), source))

  var first_names: FirstNames = Map()
  for at, path in paths {
    match origins[at] {
      :local => copy_or_link(store, path, to, edit first_names)
      :restored => copy_or_link(incoming, path, to, edit first_names)
      :released => copy_entry(incoming, path, to)
    }
  }

  // Folders come after their contents, which would change their times, inherit their ACLs or be
  // denied by their modes.
  for at, path in reverse paths {
    match origins[at] {
      :local => keep_metadata(store, path, store.entries[path], to)
      :restored => keep_metadata(incoming, path, incoming.entries[path], to)
      :released => keep_mode_and_time(incoming, path, to)
    }
  }

  keep_metadata(store, "", store.top, to)
  to.sync_tree()
}

// The path at which each file was first copied, by its device and inode.
type FirstNames = Map<(Int, Int), Text>

// Files that are hard links to each other stay so.
fn copy_or_link(from: Tree, path: Str, to: io.Folder, edit first_names: FirstNames) {
  entry = from.entries[path]
  first = first_names.get_or_insert((entry.device, entry.inode), path)
  if first == path {
    copy_entry(from, path, to)
  } else {
    file_details.make_hard_link_in(to, first, path)
  }
}

fn copy_entry(from: Tree, path: Str, to: io.Folder) {
  match from.entries[path].kind {
    :folder => to.make_folders(path, mode: 0o700, durable: false)
    :file => {
      file = to.create_new(path, replacing: none, mode: 0o600)
      copy_contents(from.open_file(path), file)
      file.close()
    }
    :link => {
      target = file_details.link_target_in(from.folder, path)
      to.with_parent(path, (parent, name) => {
        made = FileControl.any_link_in(target, parent.handle, system.raw_name_bytes(name))
        if made is :failed(reason) { fail reason }
      })
    }
    // These have no contents to copy, and whoever has one open needs the same one afterward.
    :pipe | :socket | :char_device | :block_device | :unknown =>
      special_files.link_across(from.folder, path, to, path)
  }
}

fn copy_contents(from: io.File, to: io.File) {
  // The kernel copies what it can, and shares the blocks on a disk that has reflinks.
  var copied: Size = 0
  loop {
    match Disk.copy_range(from.handle, copied, to.handle, copied, 1 << 20) {
      :ok(0) | :failed(:cross_device | :invalid) => break
      :ok(count) => copied += count
      :failed(reason) => fail to.error(reason)
      :canceled => fail to.error(:canceled)
      :timed_out | :malformed => fail to.error(:busy)
    }
  }

  from.read_with(at: copied, chunk => {
    if not tasks.yield_now() { fail to.error(:canceled) }
    to.write_at(copied, chunk)
    copied += chunk.size
  })
}

fn keep_mode_and_time(release: Tree, path: Str, to: io.Folder) {
  entry = release.entries[path]
  mode = if entry.kind is :link { none } else { some(permissions.plain_mode_of(release, path)) }
  file_details.set_metadata(to, path, mode: mode, modified: entry.modified)
}

fn keep_metadata(from: Tree, path: Str, entry: Metadata, to: io.Folder) {
  if is_special(entry.kind) { return }

  // A change of owner clears a file's capabilities and set-ID bits, so it comes first.
  file_details.set_metadata(to, path, user: entry.user, group: entry.group)
  {
    if path.is_empty() {
      attributes.copy_all(from.folder.handle, to.handle)
    } else if entry.kind is :folder {
      attributes.copy_all(from.open_folder(path).handle, to.subfolder(path).handle)
    } else if entry.kind is :file {
      attributes.copy_all(from.open_file(path).handle, to.open(path).handle)
    }
  } catch system.FsError(reason) {
    fail from.folder.error(path, reason)
  }

  mode = if entry.kind is :link { none } else { some(entry.mode) }
  file_details.set_metadata(to, path, mode: mode, modified: entry.modified)
}
