// Reads, copies and removes folder trees. No link in a tree is ever followed.
import file_details
import io
import system { FileKind }
import tasks
import unix { FileControl, FileInfo, Metadata }
import ./merging { Listing, Recipe }

// An open folder, and what was in it when it was scanned.
pub type Tree { pub readonly folder: io.Folder, top: Metadata, entries: Map<Text, Metadata> }

// Fails with :cross_device at a mount, which couldn't be copied and would move with its tree.
pub fn scan(take folder: io.Folder) -> Tree {
  top = file_details.metadata_of(folder)
  entries = entries_of(folder)
  Tree { folder, top, entries }
}

fn entries_of(folder: io.Folder) -> Map<Text, Metadata> {
  device = file_details.metadata_of(folder).device
  var entries = Map<Text, Metadata>()
  for entry in folder.walk("", _ => true) {
    metadata =
      file_details.metadata_in(folder, entry.name) else fail folder.error(entry.name, :changed)
    if metadata.kind is :folder and metadata.device != device {
      fail folder.error(entry.name, :cross_device)
    }

    entries[entry.name] = metadata
  }

  entries
}

pub fn Tree.listing(self) -> Listing {
  Map.of_pairs(@entries.map((path, entry) => (path, entry.kind)))
}

pub fn Tree.kind_of(self, path: Str) -> FileKind { @entries[path].kind }
pub fn Tree.mode_of(self, path: Str) -> Int { @entries[path].mode }

// Fails with :changed if anything was added, removed or altered since the scan.
pub fn Tree.check_unchanged(self) {
  now = entries_of(@folder)
  for path, entry in now {
    if not (@entries.get(path) is some(before) and is_unchanged(before, entry)) {
      fail @folder.error(path, :changed)
    }
  }

  for path, _ in @entries {
    if not now.has(path) { fail @folder.error(path, :changed) }
  }

  if access_of(file_details.metadata_of(@folder)) != access_of(@top) {
    fail @folder.error("", :changed)
  }
}

// Fails with :changed if the top folder's times have moved, as when a name in it came and went.
// That's apart from `check_unchanged` because an exchange moves them too.
pub fn Tree.check_top_untouched(self) {
  if not is_unchanged(@top, file_details.metadata_of(@folder)) { fail @folder.error("", :changed) }
}

fn is_unchanged(before: Metadata, now: Metadata) -> Bool {
  if not before.is_same_file(now) or before.kind != now.kind { return false }
  is_special(now.kind)
    or ((before.changed, before.modified, before.size) == (now.changed, now.modified, now.size)
      and access_of(before) == access_of(now))
}

// Whoever can rename things in a tree chooses what a path leads to. So a copy only reads from
// these two, which fail with :changed unless they've opened the very entry that was scanned.
fn Tree.open_file(self, path: Str) -> io.File {
  file = @folder.open(path)
  @check_opened(path, file_details.metadata_of(file))
  file
}

fn Tree.open_folder(self, path: Str) -> io.Folder {
  folder = @folder.subfolder(path)
  @check_opened(path, file_details.metadata_of(folder))
  folder
}

fn Tree.check_opened(self, path: Str, opened: Metadata) {
  if is_unchanged(@entries[path], opened) { return }
  @check_unchanged()  // The path that's reported shouldn't depend on how far the copy had got.
  fail @folder.error(path, :changed)
}

fn is_special(kind: FileKind) -> Bool { kind is not :file | :folder | :link }

// Who may use an entry. Both of a store's trees have the very same pipes, sockets and devices.
pub data Access { inode: Int, mode: Int, user: Int, group: Int }

fn access_of(entry: Metadata) -> Access {
  Access { inode: entry.inode, mode: entry.mode, user: entry.user, group: entry.group }
}

pub fn Tree.shared_entries(self) -> Map<Text, Access> {
  Map.of_pairs(@entries.filter_map((path, entry) => {
    if is_special(entry.kind) { some((path, access_of(entry))) } else { none }
  }))
}

// Undoes what was done to these entries by way of the other tree, unless they've been replaced.
// `home` is a folder on the same disk, in which nobody else can rename anything.
pub fn restore_shared(top: Path, shared: Map<Text, Access>, home: Path) {
  if shared.is_empty() { return }
  (folder, private) = (io.Folder.open_to_edit(top), io.Folder.open_to_edit(home))
  private.remove(pinned_name)  // A run that was killed may have left it.
  for path, old_access in shared {
    {
      if not needs_restoring(folder, path, old_access) { continue }
      link_across(folder, path, private, pinned_name)
    } catch io.Error { reason: :missing | :not_folder | :link, .. } {
      continue
    }

    // Another file may have taken the path since it was looked at, but can't take this name.
    if needs_restoring(private, pinned_name, old_access) {
      Access { mode, user, group, .. } = old_access
      file_details.set_metadata(private, pinned_name, mode: mode, user: user, group: group)
    }

    private.remove(pinned_name)
  }

  sync_whole_disk(folder)
}

const pinned_name = "pinned"

fn needs_restoring(folder: io.Folder, path: Str, old_access: Access) -> Bool {
  entry = file_details.metadata_in(folder, path) else return false
  is_special(entry.kind) and entry.inode == old_access.inode and access_of(entry) != old_access
}

// A pipe or a device can't be synced by itself.
fn sync_whole_disk(folder: io.Folder) {
  loop {
    match FileControl.sync_filesystem(folder.handle) {
      :done | :failed(:invalid) => return  // Some disks, and older kernels, have no such sync.
      :failed(:busy) if tasks.sleep(10ms) is :woke => {}  // Another store's is under way.
      :failed(reason) => fail folder.error("", reason)
      :timed_out | :canceled | :malformed => fail folder.error("", :busy)
    }
  }
}

// Enough of an entry's metadata for a later run to tell whether it has been written to.
pub data Stamp { look: Text, links: Int, changed: Text }

pub fn Tree.stamps(self) -> Map<Text, Stamp> {
  Map.of_pairs(@entries.map((path, entry) => {
    (path, Stamp { look: look_of(entry), links: entry.links, changed: entry.changed.text() })
  }))
}

pub fn Tree.has_stamp(self, path: Str, expected: read Stamp?) -> Bool {
  stamp = expected else return false
  entry = @entries[path]

  // The time of change also moves when a folder's names change, or a file loses a hard link.
  is_time_telling = entry.kind is :file | :link and entry.links == stamp.links
  look_of(entry) == stamp.look and (entry.changed.text() == stamp.changed or not is_time_telling)
}

pub fn Tree.looks_like(self, path: Str, other: Metadata) -> Bool {
  look_of(@entries[path]) == look_of(other)
}

// What a local entry has in common with its copy, until one of them is written to.
fn look_of(entry: Metadata) -> Text {
  if entry.kind is :folder { return "folder" }
  if is_special(entry.kind) { return "{entry.kind} {entry.inode}" }
  "{entry.kind} {entry.size} {entry.modified} {entry.mode} {entry.user} {entry.group}"
}

// Compares the entry with one at the same path in `other`, which looks like it.
pub fn Tree.has_contents_of(self, path: Str, other: io.Folder) -> Bool {
  match @kind_of(path) {
    :file => {
      original = other.open(path)
      var at = 0, is_same = true
      @folder.open(path).read_with(chunk => {
        _ = tasks.yield_now()  // Other stores may be waiting to be put back.
        is_same = is_same and original.read_exact(at, chunk.size) is some(bytes) and bytes == chunk
        at += chunk.size
      })

      is_same
    }
    :link => file_details.link_target_in(@folder, path) == file_details.link_target_in(other, path)
    :folder | :pipe | :socket | :char_device | :block_device | :unknown => true
  }
}

// What a recipe's release is. An earlier tree's files are copied as faithfully as local ones.
pub type Source = release | earlier_tree

// Fills the empty folder `to`, and syncs it. Only the store's `shared_entries` aren't copies, so
// nothing else that's done to the new tree can reach the old one.
pub fn build(to: io.Folder, recipe: Recipe, store: Tree, release: Tree, source: Source) {
  stop_inheritance(to, store.top)

  // A folder sorts before what's in it.
  paths = recipe.from_store.union(recipe.from_release).keys().sorted()

  var first_names = Map<(Int, Int), Text>()
  for path in paths {
    from = if recipe.from_store.has(path) { store } else { release }
    if recipe.from_release.has(path) and source is :release {
      copy_entry(from, path, to)
      continue
    }

    // The store's files that are hard links to each other stay so.
    entry = from.entries[path]
    first = first_names.get_or_insert((entry.device, entry.inode), path)
    if first == path {
      copy_entry(from, path, to)
    } else {
      file_details.make_hard_link_in(to, first, path)
    }
  }

  // Folders come after their contents, which would change their times, inherit their ACLs or be
  // denied by their modes.
  for path in reverse paths {
    if recipe.from_store.has(path) {
      keep_metadata(store, path, store.entries[path], to)
    } else if source is :earlier_tree {
      keep_metadata(release, path, release.entries[path], to)
    } else {
      entry = release.entries[path]
      mode = if entry.kind is :link { none } else { some(release.plain_mode_of(path)) }
      file_details.set_metadata(to, path, mode: mode, modified: entry.modified)
    }
  }

  keep_metadata(store, "", store.top, to)
  to.sync_tree()
}

const access_acl = "system.posix_acl_access"
const acl_names: List<Text> = [access_acl, "system.posix_acl_default"]

// It's just a version number, and setting it removes an ACL.
const empty_acl: [u8; 4] = [2, 0, 0, 0]

const set_group_id = 0o2000

// A new tree's top folder has inherited from the fleet's, and would hand that on to all that's made
// in it. That could let in users whom neither the release nor the store does.
fn stop_inheritance(top: io.Folder, store_top: Metadata) {
  {
    for name in attribute_names(top.handle) {
      if acl_names.has(name) { set_attribute(top.handle, name, empty_acl) }
    }
  } catch system.FsError(reason) {
    fail top.error("", reason)
  }

  made = file_details.metadata_of(top)
  if group_handed_down(made) is some(group) and group_handed_down(store_top) != group {
    file_details.set_metadata(top, mode: made.mode & 0o777)
  }
}

fn group_handed_down(folder: Metadata) -> Int? {
  if (folder.mode & set_group_id) != 0 { folder.group } else { none }
}

// The permissions for a copy of this file or folder that lacks its ACL.
fn Tree.plain_mode_of(self, path: Str) -> Int {
  acl = {
    if @kind_of(path) is :folder {
      access_acl_of(@open_folder(path).handle)
    } else {
      access_acl_of(@open_file(path).handle)
    }
  } catch system.FsError(reason) {
    fail @folder.error(path, reason)
  }

  mode = @mode_of(path) & 0o777
  if acl is some(bytes) { narrowed(mode, bytes) } else { mode }
}

fn access_acl_of(file: system.OpenFile) -> List<u8>? {
  match FileInfo.get_attribute(file, access_acl) {
    :ok(acl) => acl
    :failed(:missing | :unsupported) => none
    :failed(reason) => fail reason
  }
}

const named_user_tag = 2
const owning_group_tag = 4
const named_group_tag = 8

// With an ACL, a mode's group bits are only a mask, and those whom it names may have fewer rights
// than the rest. This takes from the mode whatever would let somebody do more without the ACL.
fn narrowed(mode: Int, acl: [u8]) -> Int {
  mask = (mode >> 3) & 7
  var group = mask, other = mode & 7

  // After the version, each entry has 16 bits of tag, 16 of rights and 32 of ID.
  for at in empty_acl.size..acl.size by 8 {
    (some(tag), some(rights)) =
      (acl.le16(at), acl.le16(at + 2)) else panic("an ACL has whole entries")
    if tag == named_user_tag or tag == owning_group_tag { group &= rights }
    if tag == named_user_tag or tag == named_group_tag { other &= rights & mask }
  }

  (mode & 0o700) | (group << 3) | other
}

fn copy_entry(from: Tree, path: Str, to: io.Folder) {
  match from.entries[path].kind {
    :folder => to.make_folders(path, mode: 0o700, durable: false)
    :file => {
      file = to.create_new(path, replacing: none, mode: 0o600)
      copy_contents(from.open_file(path), file)
      file.close()
    }
    :link => {
      target = file_details.link_target_in(from.folder, path)
      to.with_parent(path, (parent, name) => {
        made = FileControl.any_link_in(target, parent.handle, system.raw_name_bytes(name))
        if made is :failed(reason) { fail reason }
      })
    }
    // These have no contents to copy, and whoever has one open needs the same one afterward.
    :pipe | :socket | :char_device | :block_device | :unknown =>
      link_across(from.folder, path, to, path)
  }
}

fn link_across(from: io.Folder, path: Str, to: io.Folder, new_path: Str) {
  from.with_parent(path, (old_parent, name) => to.with_parent(new_path, (new_parent, new_name) => {
    (raw, new_raw) = (system.raw_name_bytes(name), system.raw_name_bytes(new_name))
    made = FileControl.link_in(old_parent.handle, raw, new_parent.handle, new_raw)
    if made is :failed(reason) { fail reason }
  }))
}

fn copy_contents(from: io.File, to: io.File) {
  // The kernel copies what it can, and shares the blocks on a disk that has reflinks.
  var copied: Size = 0
  loop {
    match Disk.copy_range(from.handle, copied, to.handle, copied, 1 << 20) {
      :ok(0) | :failed(:cross_device | :invalid) => break
      :ok(count) => copied += count
      :failed(reason) => fail to.error(reason)
      :canceled => fail to.error(:canceled)
      :timed_out | :malformed => fail to.error(:busy)
    }
  }

  from.read_with(at: copied, chunk => {
    if not tasks.yield_now() { fail to.error(:canceled) }
    to.write_at(copied, chunk)
    copied += chunk.size
  })
}

fn keep_metadata(from: Tree, path: Str, entry: Metadata, to: io.Folder) {
  if is_special(entry.kind) { return }

  // A change of owner clears a file's capabilities and set-ID bits, so it comes first.
  file_details.set_metadata(to, path, user: entry.user, group: entry.group)
  {
    if path.is_empty() {
      copy_attributes(from.folder.handle, to.handle)
    } else if entry.kind is :folder {
      copy_attributes(from.open_folder(path).handle, to.subfolder(path).handle)
    } else if entry.kind is :file {
      copy_attributes(from.open_file(path).handle, to.open(path).handle)
    }
  } catch system.FsError(reason) {
    fail from.folder.error(path, reason)
  }

  mode = if entry.kind is :link { none } else { some(entry.mode) }
  file_details.set_metadata(to, path, mode: mode, modified: entry.modified)
}

// Extended attributes include ACLs and security labels.
fn copy_attributes(from: system.OpenFile, to: system.OpenFile) {
  for name in attribute_names(from) {
    match FileInfo.get_attribute(from, name) {
      :ok(value) => set_attribute(to, name, value)
      :failed(reason) => fail reason
    }
  }
}

fn attribute_names(file: system.OpenFile) -> List<Text> {
  match FileInfo.read_attributes(file) {
    :ok(names) => names.map(name => Text(name.utf8() else fail system.FsError.not_utf8))
    :failed(:unsupported) => []
    :failed(reason) => fail reason
  }
}

fn set_attribute(file: system.OpenFile, name: Str, value: [u8]) {
  if FileControl.set_attribute(file, name, value) is :failed(reason) { fail reason }
}

// Removes a tree if it's there, even one that has read-only folders.
pub fn remove(path: Path) {
  io.remove_tree(path) catch io.Error { reason: :denied, .. } {
    file_details.chmod(path, 0o700)
    top = io.Folder.open_to_edit(path)
    _ = top.walk("", below => {
      file_details.set_metadata(top, below, mode: 0o700)
      true
    })

    io.remove_tree(path)
  }
}
