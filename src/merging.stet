// Decides where each entry of a store's next tree comes from: the store, or the release.
import system { FileKind }
import ./problems { Problem }

// What a tree has, by paths such as "bin/till". The top folder isn't in it.
pub type Listing = Map<Text, FileKind>

pub data Recipe { from_store: Set<Text>, from_release: Set<Text> }

// The release needs a path that one of the store's own files has.
pub data Clash { path: Text }

// Reads local.txt, which has a path on each line.
pub fn parse_local_paths(text: Str) -> List<Text> {
  var paths = List<Text>()
  for line in text.trim_prefix("\u{feff}").lines() {
    path = line.trim()
    if path.is_empty() or path.starts_with("#") { continue }

    // A line that could never match would leave its file unprotected.
    bare = path.trim_suffix("/")
    if bare.split('/').any(name => name is "" | "." | "..") or bare.contains("*") {
      fail Problem { message: "local.txt: \"{path}\" isn't a plain path inside a store" }
    }

    paths.push(bare)
  }

  paths
}

// Whether local.txt names this path, or a folder above it.
fn is_listed(path: Str, local_paths: [Text]) -> Bool {
  local_paths.any(local => {
    path.starts_with(local) and (path.size == local.size or path.get(local.size) == '/')
  })
}

// Whether this entry is the store's own, in a tree that has the release `installed`.
pub fn is_local(path: Str, kind: FileKind, installed: Listing, local_paths: [Text]) -> Bool {
  is_listed(path, local_paths) or installed.get(path) != kind
}

// `installed` is the release that the store has now.
pub fn merge(store: Listing, installed: Listing, release: Listing, local_paths: [Text]) -> Recipe {
  // Whatever is listed, or didn't come from the installed release, is kept and isn't overwritten.
  claim if succeeds {
    every path, kind in store {
      if is_listed(path, local_paths) or installed.get(path) != kind {
        result.from_store.has(path) and not result.from_release.has(path)
      }
    }
  }

  from_store = paths_to_keep(store, installed, release, local_paths)
  for path in from_store {
    if release.get(path) is some(kind) and not is_listed(path, local_paths) {
      if kind is not :folder or store.get(path) != :folder { fail Clash { path } }
    }
  }

  var from_release = Set<Text>()
  for path, _ in release {
    // A store may have a link in place of a listed folder, and nothing is written through that.
    has_room =
      folders_above(path).all(above => not from_store.has(above) or store.get(above) == :folder)
    if has_room and not from_store.has(path) { from_release.add(path) }
  }

  Recipe { from_store, from_release }
}

fn paths_to_keep(
  store: Listing,
  installed: Listing,
  release: Listing,
  local_paths: [Text],
) -> Set<Text> {
  claim every path, kind in store {
    if is_listed(path, local_paths) or installed.get(path) != kind { result.has(path) }
  }

  var kept = Set<Text>()
  for path, kind in store {
    // A folder that both have keeps the store's owner and permissions.
    is_shared_folder = kind is :folder and release.get(path) == :folder
    if is_local(path, kind, installed, local_paths) or is_shared_folder {
      for above in folders_above(path) { kept.add(above) }
      kept.add(path)
    }
  }

  kept
}

fn folders_above(path: Str) -> List<Text> {
  var folders = List<Text>()
  for at, byte in path.bytes {
    if byte == '/' { folders.push(path[..at]) }
  }

  folders
}
