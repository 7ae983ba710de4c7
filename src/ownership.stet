// Says which entries of a store are its own, and which belong to its release.
import system
import ./listings { Listing }

pub spec fn is_protected(path: Str, listed: [Text]) -> Bool {
  any entry in listed { path == entry or listings.is_inside(path, entry) }
}

// Whether the list has this path, or a folder above it.
pub fn is_listed(path: Str, listed: [Text]) -> Bool {
  claim result == is_protected(path, listed)

  listed.any(entry => {
    path.starts_with(entry) and (path.size == entry.size or path.get(entry.size) == '/')
  })
}

// Whether this entry is the store's own, given what's in its release's charge.
pub fn is_local(path: Str, kind: system.FileKind, charge: Listing, listed: [Text]) -> Bool {
  is_listed(path, listed) or charge.get(path) != kind
}

// What a release has charge of, in a store that was given it while these paths were listed and
// these folders were its own.
pub fn charge_of(release: Listing, listed: [Text], own: Set<Text>) -> Listing {
  claim every path: Text {
    result.get(path)
      == if is_protected(path, listed) or (own.has(path) and release.get(path) == :folder) {
        none
      } else {
        release.get(path)
      }
  }

  var part = copy release
  part.retain((path, kind) => {
    not is_listed(path, listed) and not (kind is :folder and own.has(path))
  })

  part
}

// The store's own folders that the release has too, and that could later be taken for the
// release's.
pub fn own_folders(store: Listing, charge: Listing, release: Listing, listed: [Text]) -> Set<Text> {
  claim every path: Text {
    result.has(path)
      == (is_own_folder(path, store, charge, listed) and release.get(path) == :folder)
  }

  var own = Set<Text>()
  for path, kind in store {
    is_shared_folder = kind is :folder and release.get(path) == :folder
    if is_shared_folder and is_local(path, kind, charge, listed) { own.add(path) }
  }

  own
}

pub spec fn is_own_folder(path: Str, store: Listing, charge: Listing, listed: [Text]) -> Bool {
  store.get(path) == :folder and (is_protected(path, listed) or charge.get(path) != :folder)
}

// A folder that's the store's own as a release goes in is still its own for the next, whatever is
// listed by then. So `merge` keeps it again, and so on through every later release.
pub proof fn an_own_folder_stays_own(
  path: Text,
  store: Listing,
  charge: Listing,
  release: Listing,
  listed: [Text],
  listed_later: [Text],
) {
  require is_own_folder(path, store, charge, listed)
  claim is_own_folder(
    path,
    store,
    charge_of(release, listed, own_folders(store, charge, release, listed)),
    listed_later,
  )
}
