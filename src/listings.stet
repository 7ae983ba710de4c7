// The paths in a tree, and which are inside which.
import system

// What a tree has, by paths such as "bin/till". The top folder isn't in it.
pub type Listing = Map<Text, system.FileKind>

pub spec fn is_inside(path: Str, folder: Str) -> Bool {
  path.starts_with(folder) and path.get(folder.size) == '/'
}

// Whether each entry's folders are in the listing too, as they are after any scan.
pub spec fn is_whole(tree: Listing) -> Bool {
  every path, _ in tree {
    every folder: Text {
      if is_inside(path, folder) { tree.get(folder) == :folder }
    }
  }
}

// Some of a tree's entries, with the folders that they're in.
pub fn with_folders(part: Listing, tree: Listing) -> Listing {
  claim every path: Text {
    result.get(path) == if leads_to_any(path, part) { tree.get(path) } else { none }
  }

  claim if is_whole(tree) { is_whole(result) }

  var needed = Set<Text>()
  for path, _ in part {
    needed.extend(folders_above(path))
    needed.add(path)
  }

  prove every path: Text { needed.has(path) == leads_to_any(path, part) }
  prove every path in needed {
    every folder: Text {
      if is_inside(path, folder) { leads_to_any(folder, part) }
    }
  }

  var whole = copy tree
  whole.retain((path, _) => needed.has(path))
  whole
}

spec fn leads_to_any(place: Str, part: Listing) -> Bool {
  any path, _ in part { path == place or is_inside(path, place) }
}

pub fn folders_above(path: Str) -> List<Text> {
  claim every folder: Text { result.has(folder) == is_inside(path, folder) }

  var folders = List<Text>()
  for at, byte in path.bytes {
    if byte == '/' { folders.push(path[..at]) }
  }

  folders
}
