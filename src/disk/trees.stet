// Scans a folder tree, and tells whether it has changed since. No link in a tree is ever followed.
import file_details
import io
import system { FileKind }
import unix { Metadata }
import ../listings { Listing }
import ../merging

// An open folder, and what was in it when it was scanned.
pub type Tree {
  pub readonly folder: io.Folder,
  pub readonly top: Metadata,
  pub readonly entries: Map<Text, Metadata>,
}

// Fails with :cross_device at a mount, which couldn't be copied and would move with its tree.
pub fn scan(take folder: io.Folder) -> Tree {
  top = file_details.metadata_of(folder)
  entries = entries_of(folder)
  Tree { folder, top, entries }
}

fn entries_of(folder: io.Folder) -> Map<Text, Metadata> {
  device = file_details.metadata_of(folder).device
  var entries = Map<Text, Metadata>()
  for entry in folder.walk("", _ => true) {
    metadata =
      file_details.metadata_in(folder, entry.name) else fail folder.error(entry.name, :changed)
    if metadata.kind is :folder and metadata.device != device {
      fail folder.error(entry.name, :cross_device)
    }

    entries[entry.name] = metadata
  }

  entries
}

pub fn Tree.listing(self) -> Listing {
  Map.of_pairs(@entries.map((path, entry) => (path, entry.kind)))
}

pub fn Tree.kind_of(self, path: Str) -> FileKind { @entries[path].kind }
pub fn Tree.mode_of(self, path: Str) -> Int { @entries[path].mode }

// Fails with :changed if anything was added, removed or altered since the scan.
pub fn Tree.check_unchanged(self) {
  now = entries_of(@folder)
  for path, entry in now {
    if not (@entries.get(path) is some(before) and is_unchanged(before, entry)) {
      fail @folder.error(path, :changed)
    }
  }

  for path, _ in @entries {
    if not now.has(path) { fail @folder.error(path, :changed) }
  }

  if access_of(file_details.metadata_of(@folder)) != access_of(@top) {
    fail @folder.error("", :changed)
  }
}

// Fails with :changed if the top folder's times have moved, as when a name in it came and went.
// That's apart from `check_unchanged` because an exchange moves them too.
pub fn Tree.check_top_untouched(self) {
  if not is_unchanged(@top, file_details.metadata_of(@folder)) { fail @folder.error("", :changed) }
}

fn is_unchanged(before: Metadata, now: Metadata) -> Bool {
  if not before.is_same_file(now) or before.kind != now.kind { return false }
  is_special(now.kind)
    or ((before.changed, before.modified, before.size) == (now.changed, now.modified, now.size)
      and access_of(before) == access_of(now))
}

// Whoever can rename things in a tree chooses what a path leads to. So a copy only reads from
// these two, which fail with :changed unless they've opened the very entry that was scanned.
pub fn Tree.open_file(self, path: Str) -> io.File {
  file = @folder.open(path)
  @check_opened(path, file_details.metadata_of(file))
  file
}

pub fn Tree.open_folder(self, path: Str) -> io.Folder {
  folder = @folder.subfolder(path)
  @check_opened(path, file_details.metadata_of(folder))
  folder
}

fn Tree.check_opened(self, path: Str, opened: Metadata) {
  if is_unchanged(@entries[path], opened) { return }
  @check_unchanged()  // The path that's reported shouldn't depend on how far the copy had got.
  fail @folder.error(path, :changed)
}

// Whether it's a pipe, a socket or a device.
pub fn is_special(kind: FileKind) -> Bool { kind is not :file | :folder | :link }

// Who may use an entry.
pub data Access { inode: Int, mode: Int, user: Int, group: Int }

pub fn access_of(entry: Metadata) -> Access {
  Access { inode: entry.inode, mode: entry.mode, user: entry.user, group: entry.group }
}
