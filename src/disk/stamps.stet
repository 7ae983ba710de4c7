// Tells whether an entry of a new tree has been written to since the tree was built.
import file_details
import io
import tasks
import unix { Metadata }
import ./trees { Tree, is_special }

// Enough of an entry's metadata for a later run to tell whether it has been written to.
pub data Stamp { look: Text, links: Int, changed: Text }

pub fn of(tree: Tree) -> Map<Text, Stamp> {
  Map.of_pairs(tree.entries.map((path, entry) => {
    (path, Stamp { look: look_of(entry), links: entry.links, changed: entry.changed.text() })
  }))
}

pub fn has_stamp(tree: Tree, path: Str, expected: read Stamp?) -> Bool {
  stamp = expected else return false
  entry = tree.entries[path]

  // The time of change also moves when a folder's names change, or a file loses a hard link.
  is_time_telling = entry.kind is :file | :link and entry.links == stamp.links
  look_of(entry) == stamp.look and (entry.changed.text() == stamp.changed or not is_time_telling)
}

pub fn looks_like(tree: Tree, path: Str, other: Metadata) -> Bool {
  look_of(tree.entries[path]) == look_of(other)
}

// What a local entry has in common with its copy, until one of them is written to.
fn look_of(entry: Metadata) -> Text {
  if entry.kind is :folder { return "folder" }
  if is_special(entry.kind) { return "{entry.kind} {entry.inode}" }
  "{entry.kind} {entry.size} {entry.modified} {entry.mode} {entry.user} {entry.group}"
}

// Compares the entry with one at the same path in `other`, which looks like it.
pub fn has_contents_of(tree: Tree, path: Str, other: io.Folder) -> Bool {
  match tree.kind_of(path) {
    :file => {
      original = other.open(path)
      var at = 0, is_same = true
      tree.folder.open(path).read_with(chunk => {
        _ = tasks.yield_now()  // Other stores may be waiting to be put back.
        is_same = is_same and original.read_exact(at, chunk.size) is some(bytes) and bytes == chunk
        at += chunk.size
      })

      is_same
    }
    :link =>
      file_details.link_target_in(tree.folder, path) == file_details.link_target_in(other, path)
    :folder | :pipe | :socket | :char_device | :block_device | :unknown => true
  }
}
