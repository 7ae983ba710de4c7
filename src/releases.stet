// A release is a folder, whose name is its version.
import codec
import file_details
import io
import json { Json }
import sha256
import ./disk/trees { Tree }
import ./fleet { Fleet, Installed, read_saved }
import ./listings { Listing }
import ./merging
import ./problems { Problem }

pub type Release { pub readonly version: Text, pub readonly tree: Tree }

type Entry = folder(mode: Int) | file(mode: Int, sha256: Text) | link(target: List<u8>)
pub type Manifest { entries: Map<Text, Entry> }
Manifest is Json { is_saved = true }

pub fn open(fleet: Fleet, path: Path) -> Release {
  folder = io.Folder.open_to_read(path)
  for place in [fleet.store_folders(), fleet.home()] {
    if io.is_within(path, place) or io.is_within(place, path) {
      fail Problem { message: "the release overlaps {place.display()}" }
    }
  }

  (_, some(name)) = io.real_path(path).cut_last('/') else panic("a real path is absolute")
  Release { version: name, tree: trees.scan(folder) }
}

// Records what the release has in it. A version's passes and failures are about those contents, so
// it's refused if it comes again with others.
pub fn register(fleet: Fleet, release: Release) {
  manifest = manifest_of(release.tree)
  release.tree.check_unchanged()

  place = manifest_path(fleet, release.version)
  if read_saved<Manifest>(place) is some(earlier) and earlier != manifest {
    fail Problem {
      message: "release {release.version} has changed since it was first rolled out; give it a new name",
    }
  }

  io.save(place, json.encode(manifest))
}

// Every version that has been registered, whether or not it passed anywhere.
pub fn versions(fleet: Fleet) -> List<Text> {
  names = io.list_names("{fleet.home()}/releases") catch io.Error { reason: :missing, .. } { [] }
  names.filter_map(name => name.strip_suffix(".json").map(version => Text(version)))
}

// What a release that was registered earlier had in it.
pub fn manifest_for(fleet: Fleet, version: Str) -> Manifest {
  place = manifest_path(fleet, version)
  read_saved<Manifest>(place) else fail io.error(place, :missing)
}

// The listing of the release that a store has. One that has none from this program is taken to have
// an earlier version of the same files as `next`.
pub fn listing_in_store(fleet: Fleet, installed: read Installed?, next: Listing) -> Listing {
  if installed is some(recorded) { manifest_for(fleet, recorded.version).listing() } else { next }
}

pub fn Manifest.empty() -> Manifest { Manifest { entries: Map() } }

pub fn Manifest.has(self, path: Str) -> Bool { @entries.has(path) }

// Whether the tree has the release's contents at this path. Permissions aren't compared.
pub fn Manifest.matches(self, tree: Tree, path: Str) -> Bool {
  match (@entries[path], entry_of(tree, path)) {
    (:folder(_), :folder(_)) => true
    (:file(_, released), :file(_, found)) => released == found
    (released, found) => released == found
  }
}

pub fn Manifest.listing(self) -> Listing {
  var listing: Listing = Map()
  for path, entry in @entries {
    listing[path] = match entry {
      :folder(_) => :folder
      :file(_, _) => :file
      :link(_) => :link
    }
  }

  listing
}

fn manifest_path(fleet: Fleet, version: Str) -> Path { "{fleet.home()}/releases/{version}.json" }

fn manifest_of(tree: Tree) -> Manifest {
  Manifest { entries: Map.of(tree.listing().keys(), path => (path, entry_of(tree, path))) }
}

fn entry_of(tree: Tree, path: Str) -> Entry {
  match tree.kind_of(path) {
    :folder => :folder(tree.mode_of(path))
    :file => :file(tree.mode_of(path), digest_of(tree.folder.open(path)))
    :link => :link(file_details.link_target_in(tree.folder, path))
    :pipe | :socket | :char_device | :block_device | :unknown =>
      fail tree.folder.error(path, :not_file)
  }
}

fn digest_of(file: io.File) -> Text {
  var hash = sha256.Sha256.new()
  file.read_with(chunk => hash.add(chunk))
  codec.hex(hash.digest())
}
