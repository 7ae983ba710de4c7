// Says which entries of a store are its own, and which belong to its release.
//
// What belongs to a release is called its charge, and `charge_of` is the one place that defines it.
// An entry is local, or the store's own, if it isn't in the charge or if local.txt lists it now.
import system { FileKind }
import ./fleet { Installed }
import ./listings { Listing, is_inside }

pub spec fn is_protected(path: Str, listed: [Text]) -> Bool {
  any entry in listed { path == entry or is_inside(path, entry) }
}

// Whether the list has this path, or a folder above it.
pub fn is_listed(path: Str, listed: [Text]) -> Bool {
  claim result == is_protected(path, listed)

  listed.any(entry => {
    path.starts_with(entry) and (path.size == entry.size or path.get(entry.size) == '/')
  })
}

pub fn is_local(path: Str, kind: FileKind, charge: Listing, listed: [Text]) -> Bool {
  is_listed(path, listed) or charge.get(path) != kind
}

// The entries of a release that are in its charge, in a store whose record says `installed`. That's
// all of them but those that were the store's own as it went in, whatever local.txt says now.
// Before a first release, every folder is the store's own.
pub fn charge_of(take release: Listing, installed: read Installed?) -> Listing {
  claim if installed is some(recorded) {
    every path: Text {
      result.get(path)
        == if is_protected(path, recorded.own_paths)
            or (recorded.own_folders.has(path) and release.get(path) == :folder) {
              none
            } else {
              release.get(path)
            }
    }
  }

  claim if installed is none {
    every path: Text {
      result.get(path) == if release.get(path) == :folder { none } else { release.get(path) }
    }
  }

  var charge = release
  if installed is some(recorded) {
    charge.retain((path, kind) => {
      not is_listed(path, recorded.own_paths)
        and not (kind is :folder and recorded.own_folders.has(path))
    })
  } else {
    charge.retain((_, kind) => kind is not :folder)
  }

  charge
}

// The store's own folders that the release has too, and that could later be taken for the
// release's.
pub fn own_folders(store: Listing, charge: Listing, release: Listing, listed: [Text]) -> Set<Text> {
  claim every path: Text {
    result.has(path)
      == (is_own_folder(path, store, charge, listed) and release.get(path) == :folder)
  }

  var own = Set<Text>()
  for path, kind in store {
    is_shared_folder = kind is :folder and release.get(path) == :folder
    if is_shared_folder and is_local(path, kind, charge, listed) { own.add(path) }
  }

  own
}

pub spec fn is_own_folder(path: Str, store: Listing, charge: Listing, listed: [Text]) -> Bool {
  store.get(path) == :folder and (is_protected(path, listed) or charge.get(path) != :folder)
}

// A folder that's the store's own as a release goes in is still its own for the next, whatever is
// listed by then. So `merge` keeps it again, and so on through every later release.
pub proof fn an_own_folder_stays_own(
  path: Text,
  store: Listing,
  charge: Listing,
  release: Listing,
  installed: Installed,
  listed: [Text],
  listed_later: [Text],
) {
  require is_own_folder(path, store, charge, listed)
  require installed.own_folders == own_folders(store, charge, release, listed)
  claim is_own_folder(path, store, charge_of(release, installed), listed_later)
}
