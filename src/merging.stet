// Decides where each entry of a store's next tree comes from: the store, or the incoming tree. In a
// rollout that's the release, and in a withdrawal it's part of the store's earlier tree.
import system { FileKind }

// What a tree has, by paths such as "bin/till". The top folder isn't in it.
pub type Listing = Map<Text, FileKind>

pub data Recipe { from_store: Set<Text>, from_incoming: Set<Text> }

// The incoming tree needs a path that one of the store's own files has.
pub data Clash { path: Text }

pub fn Clash.obstacle(self) -> Text { "its local {@path} is in the release's way" }

pub spec fn is_inside(path: Str, folder: Str) -> Bool {
  path.starts_with(folder) and path.get(folder.size) == '/'
}

pub spec fn is_protected(path: Str, local_paths: [Text]) -> Bool {
  any local in local_paths { path == local or is_inside(path, local) }
}

// Whether each entry's folders are in the listing too, as they are after any scan.
pub spec fn is_whole(tree: Listing) -> Bool {
  every path, _ in tree {
    every folder: Text {
      if is_inside(path, folder) { tree.get(folder) == :folder }
    }
  }
}

// Whether this entry of the store's is its own, or is a folder that the incoming tree has too.
spec fn stays(
  path: Str,
  kind: FileKind,
  installed: Listing,
  incoming: Listing,
  local_paths: [Text],
) -> Bool {
  is_protected(path, local_paths)
    or installed.get(path) != kind
    or (kind is :folder and incoming.get(path) == :folder)
}

// Whether the store has something that stays at this place, or below it.
spec fn is_occupied(
  place: Str,
  store: Listing,
  installed: Listing,
  incoming: Listing,
  local_paths: [Text],
) -> Bool {
  any path, kind in store {
    (path == place or is_inside(path, place))
      and stays(path, kind, installed, incoming, local_paths)
  }
}

// Whether the incoming tree has to have this path to itself.
spec fn is_needed(path: Str, store: Listing, incoming: Listing, local_paths: [Text]) -> Bool {
  incoming.has(path)
    and not is_protected(path, local_paths)
    and not (incoming.get(path) == :folder and store.get(path) == :folder)
}

// Whether local.txt names this path, or a folder above it.
pub fn is_listed(path: Str, local_paths: [Text]) -> Bool {
  claim result == is_protected(path, local_paths)

  local_paths.any(local => {
    path.starts_with(local) and (path.size == local.size or path.get(local.size) == '/')
  })
}

// Whether this entry is the store's own, in a tree that has the release `installed`.
pub fn is_local(path: Str, kind: FileKind, installed: Listing, local_paths: [Text]) -> Bool {
  is_listed(path, local_paths) or installed.get(path) != kind
}

// What a release has charge of, in a store that was given it while these paths were listed and
// these folders were its own.
pub fn charge_of(release: Listing, local_paths: [Text], own: Set<Text>) -> Listing {
  claim every path: Text {
    result.get(path)
      == if is_protected(path, local_paths) or (own.has(path) and release.get(path) == :folder) {
        none
      } else {
        release.get(path)
      }
  }

  var part = copy release
  part.retain((path, kind) => {
    not is_listed(path, local_paths) and not (kind is :folder and own.has(path))
  })

  part
}

// The store's own folders that the release has too, and that could later be taken for the
// release's.
pub fn own_folders(
  store: Listing,
  installed: Listing,
  release: Listing,
  local_paths: [Text],
) -> Set<Text> {
  claim every path: Text {
    result.has(path)
      == (is_own_folder(path, store, installed, local_paths) and release.get(path) == :folder)
  }

  var own = Set<Text>()
  for path, kind in store {
    is_shared_folder = kind is :folder and release.get(path) == :folder
    if is_shared_folder and is_local(path, kind, installed, local_paths) { own.add(path) }
  }

  own
}

pub spec fn is_own_folder(
  path: Str,
  store: Listing,
  installed: Listing,
  local_paths: [Text],
) -> Bool {
  store.get(path) == :folder and (is_protected(path, local_paths) or installed.get(path) != :folder)
}

// A folder that's the store's own as a release goes in is still its own for the next, whatever is
// listed by then. So `merge` keeps it again, and so on through every later release.
pub proof fn an_own_folder_stays_own(
  path: Text,
  store: Listing,
  installed: Listing,
  release: Listing,
  listed: [Text],
  listed_later: [Text],
) {
  require is_own_folder(path, store, installed, listed)
  claim is_own_folder(
    path,
    store,
    charge_of(release, listed, own_folders(store, installed, release, listed)),
    listed_later,
  )
}

// `installed` is what the store has from its current release.
pub fn merge(store: Listing, installed: Listing, incoming: Listing, local_paths: [Text]) -> Recipe {
  // Whatever is listed, or didn't come from the installed release, is kept and isn't overwritten.
  claim if succeeds {
    every path, kind in store {
      if is_protected(path, local_paths) or installed.get(path) != kind {
        result.from_store.has(path) and not result.from_incoming.has(path)
      }
    }
  }

  // Every incoming entry that isn't listed is copied, apart from folders that the store has too.
  claim if succeeds and is_whole(incoming) {
    every path, _ in incoming {
      result.from_incoming.has(path)
        or is_protected(path, local_paths)
        or (result.from_store.has(path) and not is_needed(path, store, incoming, local_paths))
    }
  }

  // A store that lacks a listed file gets the incoming one, unless a file or a link is above it.
  claim if succeeds and is_whole(store) {
    every path, _ in incoming {
      store.has(path)
        or result.from_incoming.has(path)
        or any above, kind in store { is_inside(path, above) and kind is not :folder }
    }
  }

  // Nothing else is in the next tree, so the old release's files don't linger.
  claim if succeeds {
    every path in result.from_incoming { incoming.has(path) and not result.from_store.has(path) }
  }

  claim if succeeds {
    every path in result.from_store { is_occupied(path, store, installed, incoming, local_paths) }
  }

  // It's a clash just when the store has something to keep at a path that's needed.
  claim fails == any path, _ in incoming {
    is_needed(path, store, incoming, local_paths)
      and is_occupied(path, store, installed, incoming, local_paths)
  }

  from_store = paths_to_keep(store, installed, incoming, local_paths)
  for path in from_store {
    invariant every done in from_store {
      _rest.has(done) or not is_needed(done, store, incoming, local_paths)
    }

    if incoming.get(path) is some(kind) and not is_listed(path, local_paths) {
      if kind is not :folder or store.get(path) != :folder { fail Clash { path } }
    }
  }

  var from_incoming = Set<Text>()
  for path, _ in incoming {
    invariant every done, _ in incoming {
      _rest.has(done)
        or from_incoming.has(done)
        or from_store.has(done)
        or any above in from_store { is_inside(done, above) and store.get(above) != :folder }
    }

    // A store may have a link in place of a listed folder, and nothing is written through that.
    has_room =
      folders_above(path).all(above => not from_store.has(above) or store.get(above) == :folder)
    if has_room and not from_store.has(path) { from_incoming.add(path) }
  }

  Recipe { from_store, from_incoming }
}

pub fn paths_to_keep(
  store: Listing,
  installed: Listing,
  incoming: Listing,
  local_paths: [Text],
) -> Set<Text> {
  claim every path: Text {
    result.has(path) == is_occupied(path, store, installed, incoming, local_paths)
  }

  var kept = Set<Text>()
  for path, kind in store {
    // A folder that both have keeps the store's owner and permissions.
    is_shared_folder = kind is :folder and incoming.get(path) == :folder
    if is_local(path, kind, installed, local_paths) or is_shared_folder {
      kept.extend(folders_above(path))
      kept.add(path)
    }
  }

  kept
}

// Some of a tree's entries, with the folders that they're in.
pub fn with_folders(part: Listing, tree: Listing) -> Listing {
  claim every path: Text {
    result.get(path) == if leads_to_any(path, part) { tree.get(path) } else { none }
  }

  claim if is_whole(tree) { is_whole(result) }

  var needed = Set<Text>()
  for path, _ in part {
    needed.extend(folders_above(path))
    needed.add(path)
  }

  prove every path: Text { needed.has(path) == leads_to_any(path, part) }
  prove every path in needed {
    every folder: Text {
      if is_inside(path, folder) { leads_to_any(folder, part) }
    }
  }

  var whole = copy tree
  whole.retain((path, _) => needed.has(path))
  whole
}

spec fn leads_to_any(place: Str, part: Listing) -> Bool {
  any path, _ in part { path == place or is_inside(path, place) }
}

pub fn folders_above(path: Str) -> List<Text> {
  claim every folder: Text { result.has(folder) == is_inside(path, folder) }

  var folders = List<Text>()
  for at, byte in path.bytes {
    if byte == '/' { folders.push(path[..at]) }
  }

  folders
}
