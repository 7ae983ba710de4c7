// Decides what a store gets back when a release is withdrawn, and what stays as it is.
import system { FileKind }
import ./fleet { Installed }
import ./listings { Listing, is_whole }
import ./merging { Recipe }
import ./ownership { is_protected }

// How a release went into a store.
pub data Step {
  // The tree that the store had, what its record said, and what was in that release's charge.
  before: Listing,
  installed_before: Installed?,
  charge_before: Listing,
  // The release that went in, and what was recorded when it passed.
  release: Listing,
  installed: Installed,
}

// The entries of the earlier tree that the release replaced or removed.
pub fn Step.replaced(self) -> Listing {
  claim every path, kind in result { @before.get(path) == kind and @was_released(path, kind) }
  claim if is_whole(@before) {
    every path, kind in @before {
      if kind is not :folder and @was_released(path, kind) { result.has(path) }
    }
  }

  kept = merging.paths_to_keep(@before, @charge_before, @release, @installed.own_paths)
  var replaced = copy @before
  replaced.retain((path, _) => not kept.has(path))
  replaced
}

// Plans the tree that takes `store` back. The incoming files are the earlier tree's, and
// `listed` is what local.txt lists now.
pub fn Step.undo(self, store: Listing, listed: [Text]) -> Recipe {
  // Every local file or folder stays, and nothing from the earlier tree takes its place.
  claim if succeeds {
    every path, kind in store {
      if is_protected(path, listed)
          or is_protected(path, @installed.own_paths)
          or @release.get(path) != kind
          or (kind is :folder and @installed.own_folders.has(path)) {
        result.from_store.has(path) and not result.from_incoming.has(path)
      }
    }
  }

  // No file or link comes back that was local then, so a deleted one stays deleted.
  claim if succeeds and is_whole(@before) {
    every path in result.from_incoming {
      @before.get(path) is some(kind) and (kind is :folder or @was_released(path, kind))
    }
  }

  // Nor does one of the release's that has been listed since, whether or not the store has it.
  claim if succeeds {
    every path in result.from_incoming { not (@release.has(path) and is_protected(path, listed)) }
  }

  // Each file or link that was replaced or removed comes back, unless it's listed now.
  claim if succeeds and is_whole(@before) {
    every path, kind in @before {
      if kind is not :folder and @was_released(path, kind) and not is_protected(path, listed) {
        result.from_incoming.has(path)
      }
    }
  }

  // No file or link stays that the release brought.
  claim if succeeds and is_whole(store) {
    every path, kind in store {
      if kind is not :folder and result.from_store.has(path) {
        is_protected(path, listed)
          or is_protected(path, @installed.own_paths)
          or @release.get(path) != kind
      }
    }
  }

  merging.merge(store, @unwanted(), @wanted(store, listed), listed)
}

// What's to go, which is the release's charge, apart from the folders that were there before it.
fn Step.unwanted(self) -> Listing {
  var unwanted = ownership.charge_of(@release, @installed)
  unwanted.retain((path, kind) => kind is not :folder or @before.get(path) != :folder)
  unwanted
}

// What's to come back from the earlier tree, with the folders that it needs.
fn Step.wanted(self, store: Listing, listed: [Text]) -> Listing {
  claim every path, kind in result {
    @before.get(path) == kind
      and (not is_whole(@before) or kind is :folder or @was_released(path, kind))
      and not @is_deleted_local(path, store, listed)
  }

  claim if is_whole(@before) { is_whole(result) }
  claim if is_whole(@before) {
    every path, kind in @before {
      if kind is not :folder and @was_released(path, kind) and not is_protected(path, listed) {
        result.has(path)
      }
    }
  }

  var due = @replaced()
  due.retain((path, _) => not @is_in_deleted_local(path, store, listed))
  listings.with_folders(due, @before)
}

// Whether this entry of the earlier tree was its release's, and not the store's own.
spec fn Step.was_released(self, path: Str, kind: FileKind) -> Bool {
  @charge_before.get(path) == kind and not is_protected(path, @installed.own_paths)
}

fn Step.is_in_deleted_local(self, path: Str, store: Listing, listed: [Text]) -> Bool {
  claim if result { is_protected(path, listed) }
  claim if not result {
    every place: Text {
      if place == path or listings.is_inside(path, place) {
        not @is_deleted_local(place, store, listed)
      }
    }
  }

  @is_deleted_local(path, store, listed)
    or listings.folders_above(path).any(folder => @is_deleted_local(folder, store, listed))
}

// Whether the store has deleted something of the release's that has been listed since.
fn Step.is_deleted_local(self, path: Str, store: Listing, listed: [Text]) -> Bool {
  @release.has(path) and not store.has(path) and ownership.is_listed(path, listed)
}

// The paths to record as the store's own once it has gone back by this recipe. A local file at one
// of the earlier release's paths is added, or it would be taken for that release's.
pub fn Step.own_paths_after(self, store: Listing, recipe: Recipe, listed: [Text]) -> List<Text> {
  claim every path, kind in store {
    if recipe.from_store.has(path) and kind is not :folder {
      is_protected(path, result) or @charge_before.get(path) != kind
    }
  }

  protected = @protected_so_far(listed)
  var paths = Set.of(protected)
  for path, kind in store {
    invariant every given in protected { paths.has(given) }
    invariant every done, its_kind in store {
      _rest.has(done)
        or its_kind is :folder
        or not recipe.from_store.has(done)
        or paths.has(done)
        or is_protected(done, protected)
        or @charge_before.get(done) != its_kind
    }

    if kind is :folder or not recipe.from_store.has(path) { continue }
    if not ownership.is_local(path, kind, @charge_before, protected) { paths.add(path) }
  }

  paths.keys()
}

// The folders to record as the store's own once it has gone back. It may have made one of its own
// where the earlier release had brought one.
pub fn Step.own_folders_after(self, store: Listing, listed: [Text]) -> Set<Text> {
  claim @keeps_own_folders(store, listed, result)

  charge = ownership.charge_of(@release, @installed)
  var folders = ownership.own_folders(store, charge, @charge_before, @protected_so_far(listed))
  if @installed_before is some(earlier) { folders.add_all(earlier.own_folders) }
  folders
}

// What's listed now, and what was protected under either release.
fn Step.protected_so_far(self, listed: [Text]) -> List<Text> {
  listed + @installed.own_paths + (@installed_before?.own_paths else [])
}

// Whether, with these folders recorded, the earlier release gets charge of no folder that's the
// store's own now, or was under that release.
pub spec fn Step.keeps_own_folders(self, store: Listing, listed: [Text], own: Set<Text>) -> Bool {
  every path, kind in store {
    kind is not :folder
      or not @is_local_folder(path, listed)
      or @charge_before.get(path) != :folder
      or own.has(path)
  }
    and if @installed_before is some(earlier) {
      every path in earlier.own_folders { own.has(path) }
    }
}

// Whether a folder that the store has now is its own, and not one that the release brought.
spec fn Step.is_local_folder(self, path: Str, listed: [Text]) -> Bool {
  is_protected(path, listed)
    or is_protected(path, @installed.own_paths)
    or @release.get(path) != :folder
    or @installed.own_folders.has(path)
}
