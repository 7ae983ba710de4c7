// The fleet's folder, and what's recorded there about each store.
//
//     stores.csv, local.txt, stores/NAME/    the operator's
//     .waves/rollout.json                    the latest Rollout
//     .waves/releases/VERSION.json           what each release had in it
//     .waves/stores/NAME/record.json         the store's Record
//     .waves/stores/NAME/spare/              whichever of its last two trees isn't in place
//     .waves/stores/NAME/previous/           the tree that its release replaced, once moved
//     .waves/stores/NAME/original/           its tree before a first release that replaced files
//     .waves/stores/NAME/original-N/         the same, for a first release after a withdrawal
//     .waves/stores/NAME/rescued/N/          a rejected tree in which local files were written
//     .waves/stores/NAME/check.log           what its last check printed
//     .waves/stores/NAME/pinned              a link to a pipe or device, while it's being restored
import io
import json { Json }
import ./disk/stamps { Stamp }
import ./disk/trees { Access }
import ./problems { Problem }
import ./stores { Store, Trait }

// A Path isn't always displayed as the operator typed it.
pub data Fleet { top: Path, as_typed: Text }

// One store's places on the disk.
pub data Slot { live: Path, home: Path }

// The equipment is saved with each result, since stores.csv may say something else later.
pub data Installed {
  version: Text,
  equipment: List<Trait>,
  // What stays the store's own even if the release has it too. The paths are those that local.txt
  // listed as the release went in, and any that a withdrawal added. Older records lack both.
  own_paths: List<Text> = [],
  own_folders: Set<Text> = Set(),
}

pub Installed is Json { own_paths as "local_paths" }

// A withdrawal is the only failure that a store can have of the version that's installed.
pub data Failure { equipment: List<Trait>, reason: Text, is_withdrawal: Bool = false }

// A release that may be in place, and hasn't passed. The inodes say which tree is where.
pub data Trial {
  version: Text?,  // is none on the way back from a first release
  old_inode: Int,
  new_inode: Int,
  own_paths: List<Text> = [],  // what a pass would record in Installed
  stamps: Map<Text, Stamp>? = none,  // the new tree as it went in, which older records lack
  shared: Map<Text, Access> = Map(),  // the entries that both trees have, as they were before
  restored: Set<Text> = Set(),  // on the way back, the entries that came from the earlier tree
}

pub Trial is Json { own_paths as "local_paths" }

// What's shown for a store that has no release from this program.
pub const unknown_version = "unknown"

// The tree that a store had when its release went in.
pub data Earlier {
  installed: Installed?,  // is none before a first release
  place: Place,
  replaced_count: Int,  // how many of its files and links the release replaced or removed
}

pub type Place = spare(inode: Int) | previous | original(number: Int)

pub data Record {
  installed: Installed? = none,
  earlier: Earlier? = none,              // older records lack it
  failures: Map<Text, Failure> = Map(),  // by version
  trial: Trial? = none,
  is_spare_original: Bool = false,  // the spare has yet to be moved to original/
  has_gone_back: Bool = false,      // from a first release, so it may have an original already
}

pub Record is Json { is_saved = true }

pub data Rollout {
  version: Text,
  skipped: List<Text> = [],
  blocked: Map<Text, Text> = Map(),  // by store, why the last run couldn't give it the release
}

pub Rollout is Json { is_saved = true }

pub fn Fleet.stores(self) -> List<Store> { stores.parse(io.read_text("{@top}/stores.csv")) }

pub fn Fleet.store_folders(self) -> Path { "{@top}/stores" }
pub fn Fleet.home(self) -> Path { "{@top}/.waves" }

pub fn Fleet.latest_rollout(self) -> Rollout? { read_saved<Rollout>("{@top}/.waves/rollout.json") }

pub fn Fleet.save_rollout(self, rollout: Rollout) {
  io.save("{@top}/.waves/rollout.json", json.encode(rollout))
}

pub fn Fleet.slot(self, name: Str) -> Slot {
  Slot { live: "{@top}/stores/{name}", home: "{@top}/.waves/stores/{name}" }
}

// Every store that has ever been worked on, whether or not stores.csv still lists it.
pub fn Fleet.known_names(self) -> List<Text> {
  entries = io.list("{@top}/.waves/stores") catch io.Error { reason: :missing, .. } { [] }
  entries.filter(entry => entry.stat.kind is not :file).map(entry => entry.name)
}

// Keeps other runs from changing the fleet. The system releases the lock however this run ends.
pub fn Fleet.lock(self) -> io.Lock {
  lock = io.lock("{@top}/stores/", 0s) catch io.Error { reason: :busy, .. } {
    fail Problem { message: "another run is changing this fleet" }
  }

  // The spare trees hold copies of the stores' local files.
  io.make_private_folders("{@top}/.waves/stores")
  io.make_private_folders("{@top}/.waves/releases")
  lock
}

pub fn Slot.spare(self) -> Path { "{@home}/spare" }
pub fn Slot.previous(self) -> Path { "{@home}/previous" }
pub fn Slot.rescued(self) -> Path { "{@home}/rescued" }
pub fn Slot.rescued_tree(self, number: Int) -> Path { "{@home}/rescued/{number}" }
pub fn Slot.log(self) -> Path { "{@home}/check.log" }

pub fn Slot.original(self, number: Int) -> Path {
  if number == 1 { "{@home}/original" } else { "{@home}/original-{number}" }
}

pub fn Slot.load(self) -> Record { read_saved<Record>("{@home}/record.json") else Record {} }
pub fn Slot.save(self, record: Record) { io.save("{@home}/record.json", json.encode(record)) }

// Returns none only if the file is missing.
pub fn read_saved<T: Json + Owned>(path: Path) -> T? {
  saved = io.read(path) catch io.Error { reason: :missing, .. } { return none }
  json.decode_saved<T>(saved) catch e {
    fail Problem { message: "{path.display()} is damaged: {e}" }
  }
}
