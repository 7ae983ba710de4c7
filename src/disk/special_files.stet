// Pipes, sockets and devices aren't copied, so both of a store's trees have the very same ones.
// Exchanging the trees again therefore doesn't undo what a trial did to them.
import file_details
import io
import system
import tasks
import unix { FileControl }
import ./trees { Access, Tree, access_of, is_special }

pub fn access_in(tree: Tree) -> Map<Text, Access> {
  Map.of_pairs(tree.entries.filter_map((path, entry) => {
    if is_special(entry.kind) { some((path, access_of(entry))) } else { none }
  }))
}

// Undoes what was done to these entries by way of the other tree, unless they've been replaced.
// `home` is a folder on the same disk, in which nobody else can rename anything.
pub fn restore(top: Path, shared: Map<Text, Access>, home: Path) {
  if shared.is_empty() { return }
  (folder, private) = (io.Folder.open_to_edit(top), io.Folder.open_to_edit(home))
  private.remove(pinned_name)  // A run that was killed may have left it.
  for path, old_access in shared {
    {
      if not needs_restoring(folder, path, old_access) { continue }
      link_across(folder, path, private, pinned_name)
    } catch io.Error { reason: :missing | :not_folder | :link, .. } {
      continue
    }

    // Another file may have taken the path since it was looked at, but can't take this name.
    if needs_restoring(private, pinned_name, old_access) {
      Access { mode, user, group, .. } = old_access
      file_details.set_metadata(private, pinned_name, mode: mode, user: user, group: group)
    }

    private.remove(pinned_name)
  }

  sync_whole_disk(folder)
}

const pinned_name = "pinned"

fn needs_restoring(folder: io.Folder, path: Str, old_access: Access) -> Bool {
  entry = file_details.metadata_in(folder, path) else return false
  is_special(entry.kind) and entry.inode == old_access.inode and access_of(entry) != old_access
}

// A pipe or a device can't be synced by itself.
fn sync_whole_disk(folder: io.Folder) {
  loop {
    match FileControl.sync_filesystem(folder.handle) {
      :done | :failed(:invalid) => return  // Some disks, and older kernels, have no such sync.
      :failed(:busy) if tasks.sleep(10ms) is :woke => {}  // Another store's is under way.
      :failed(reason) => fail folder.error("", reason)
      :timed_out | :canceled | :malformed => fail folder.error("", :busy)
    }
  }
}

// Makes a hard link from one folder into another.
pub fn link_across(from: io.Folder, path: Str, to: io.Folder, new_path: Str) {
  from.with_parent(path, (old_parent, name) => to.with_parent(new_path, (new_parent, new_name) => {
    (raw, new_raw) = (system.raw_name_bytes(name), system.raw_name_bytes(new_name))
    made = FileControl.link_in(old_parent.handle, raw, new_parent.handle, new_raw)
    if made is :failed(reason) { fail reason }
  }))
}
