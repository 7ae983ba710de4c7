// A release is a folder, whose name is its version.
import codec
import file_details
import io
import json { Json }
import sha256
import ./fleet { Fleet }
import ./merging { Listing }
import ./problems { Problem }
import ./trees { Tree }

pub type Release { pub readonly version: Text, pub readonly tree: Tree }

type Entry = folder(mode: Int) | file(mode: Int, sha256: Text) | link(target: List<u8>)
data Manifest { entries: Map<Text, Entry> }
Manifest is Json { is_saved = true }

// Records what the release has in it. A version's passes and failures are about those contents, so
// it's refused if it comes again with others.
pub fn register(chain: Fleet, path: Path) -> Release {
  folder = io.Folder.open_to_read(path)
  for place in [chain.store_folders(), chain.home()] {
    if io.is_within(path, place) or io.is_within(place, path) {
      fail Problem { message: "the release overlaps {place.display()}" }
    }
  }

  (_, some(name)) = io.real_path(path).cut_last('/') else panic("a real path is absolute")
  release = Release { version: name, tree: trees.scan(folder) }
  manifest = manifest_of(release.tree)
  release.tree.check_unchanged()

  place = manifest_path(chain, release.version)
  if fleet.read_saved<Manifest>(place) is some(earlier) and earlier != manifest {
    fail Problem {
      message: "release {release.version} has changed since it was first rolled out; give it a new name",
    }
  }

  io.save(place, json.encode(manifest))
  release
}

// What a release that was registered earlier had in it.
pub fn listing_of(chain: Fleet, version: Str) -> Listing {
  place = manifest_path(chain, version)
  manifest = fleet.read_saved<Manifest>(place) else fail io.error(place, :missing)
  var listing: Listing = Map()
  for path, entry in manifest.entries {
    listing[path] = match entry {
      :folder(_) => :folder
      :file(_, _) => :file
      :link(_) => :link
    }
  }

  listing
}

fn manifest_path(chain: Fleet, version: Str) -> Path { "{chain.home()}/releases/{version}.json" }

fn manifest_of(tree: Tree) -> Manifest {
  var entries = Map<Text, Entry>()
  for path, kind in tree.listing() {
    entries[path] = match kind {
      :folder => :folder(tree.mode_of(path))
      :file => :file(tree.mode_of(path), digest_of(tree.folder.open(path)))
      :link => :link(file_details.link_target_in(tree.folder, path))
      :pipe | :socket | :char_device | :block_device | :unknown =>
        fail tree.folder.error(path, :not_file)
    }
  }

  Manifest { entries }
}

fn digest_of(file: io.File) -> Text {
  var hash = sha256.Sha256.new()
  file.read_with(chunk => hash.add(chunk))
  codec.hex(hash.digest())
}
