// Decides where each entry of a store's next tree comes from: the store, or the incoming tree. In a
// rollout that's the release, and in a withdrawal it's part of the store's earlier tree.
import system { FileKind }
import ./listings { Listing, folders_above, is_inside, is_whole }
import ./ownership { is_listed, is_local, is_protected }

pub data Recipe { from_store: Set<Text>, from_incoming: Set<Text> }

// The incoming tree needs a path that one of the store's own files has.
pub data Clash { path: Text }

pub fn Clash.obstacle(self) -> Text { "its local {@path} is in the release's way" }

// Whether this entry of the store's is its own, or is a folder that the incoming tree has too.
spec fn stays(
  path: Str,
  kind: FileKind,
  charge: Listing,
  incoming: Listing,
  listed: [Text],
) -> Bool {
  is_protected(path, listed)
    or charge.get(path) != kind
    or (kind is :folder and incoming.get(path) == :folder)
}

// Whether the store has something that stays at this place, or below it.
spec fn is_occupied(
  place: Str,
  store: Listing,
  charge: Listing,
  incoming: Listing,
  listed: [Text],
) -> Bool {
  any path, kind in store {
    (path == place or is_inside(path, place)) and stays(path, kind, charge, incoming, listed)
  }
}

// Whether the incoming tree has to have this path to itself.
spec fn is_needed(path: Str, store: Listing, incoming: Listing, listed: [Text]) -> Bool {
  incoming.has(path)
    and not is_protected(path, listed)
    and not (incoming.get(path) == :folder and store.get(path) == :folder)
}

// `charge` is what belongs to the store's current release.
pub fn merge(store: Listing, charge: Listing, incoming: Listing, listed: [Text]) -> Recipe {
  // Whatever is listed, or doesn't belong to that release, is kept and isn't overwritten.
  claim if succeeds {
    every path, kind in store {
      if is_protected(path, listed) or charge.get(path) != kind {
        result.from_store.has(path) and not result.from_incoming.has(path)
      }
    }
  }

  // Every incoming entry that isn't listed is copied, apart from folders that the store has too.
  claim if succeeds and is_whole(incoming) {
    every path, _ in incoming {
      result.from_incoming.has(path)
        or is_protected(path, listed)
        or (result.from_store.has(path) and not is_needed(path, store, incoming, listed))
    }
  }

  // A store that lacks a listed file gets the incoming one, unless a file or a link is above it.
  claim if succeeds and is_whole(store) {
    every path, _ in incoming {
      store.has(path)
        or result.from_incoming.has(path)
        or any above, kind in store { is_inside(path, above) and kind is not :folder }
    }
  }

  // Nothing else is in the next tree, so the old release's files don't linger.
  claim if succeeds {
    every path in result.from_incoming { incoming.has(path) and not result.from_store.has(path) }
  }

  claim if succeeds {
    every path in result.from_store { is_occupied(path, store, charge, incoming, listed) }
  }

  // It's a clash just when the store has something to keep at a path that's needed.
  claim fails == any path, _ in incoming {
    is_needed(path, store, incoming, listed) and is_occupied(path, store, charge, incoming, listed)
  }

  from_store = paths_to_keep(store, charge, incoming, listed)
  for path in from_store {
    invariant every done in from_store {
      _rest.has(done) or not is_needed(done, store, incoming, listed)
    }

    if incoming.get(path) is some(kind) and not is_listed(path, listed) {
      if kind is not :folder or store.get(path) != :folder { fail Clash { path } }
    }
  }

  var from_incoming = Set<Text>()
  for path, _ in incoming {
    invariant every done, _ in incoming {
      _rest.has(done)
        or from_incoming.has(done)
        or from_store.has(done)
        or any above in from_store { is_inside(done, above) and store.get(above) != :folder }
    }

    // A store may have a link in place of a listed folder, and nothing is written through that.
    has_room =
      folders_above(path).all(above => not from_store.has(above) or store.get(above) == :folder)
    if has_room and not from_store.has(path) { from_incoming.add(path) }
  }

  Recipe { from_store, from_incoming }
}

pub fn paths_to_keep(
  store: Listing,
  charge: Listing,
  incoming: Listing,
  listed: [Text],
) -> Set<Text> {
  claim every path: Text {
    result.has(path) == is_occupied(path, store, charge, incoming, listed)
  }

  var kept = Set<Text>()
  for path, kind in store {
    // A folder that both have keeps the store's owner and permissions.
    is_shared_folder = kind is :folder and incoming.get(path) == :folder
    if is_local(path, kind, charge, listed) or is_shared_folder {
      kept.extend(folders_above(path))
      kept.add(path)
    }
  }

  kept
}
