// A store's own folders outlast releases and withdrawals, even if they're empty.
import file_details
import io
import random
import server/scenarios { remove_file, run_command, write_file }
import ../testing/stage { by_hand, roll, with_bare_store }

// Makes a folder that only this user may use.
fn make_own(path: Str, user: u8) {
  by_hand(() => {
    store = io.Folder.open_to_edit("f/stores/a")
    store.make_folders(path, mode: 0o700)
    file_details.set_metadata(store, path, user: user)
  })
}

// The owner and mode of the store's folder at this path, if it has one.
fn folder_at(path: Str) -> (Int, Int)? {
  var found: (Int, Int)? = none
  by_hand(() => {
    store = io.Folder.open_to_read("f/stores/a")
    entry = file_details.metadata_in(store, path) catch io.Error { reason: :not_folder, .. } {
      none
    }

    if entry is some(folder) and folder.kind is :folder { found = (folder.user, folder.mode) }
  })

  found
}

test "a store's empty folder outlasts a release that had it too, and blocks a file" with scenarios {
  with_bare_store(() => {
    make_own("spool", 12)
    for path in ["r1/spool/README", "r1/fonts/small", "r2/till", "r3/spool"] {
      write_file(path, "")
    }

    expect roll("r1").exit_code == 0
    if each(true, false) {
      expect roll("r2").exit_code == 0
      expect folder_at("spool") == (12, 0o700) and folder_at("fonts") is none
    }

    expect roll("r3").stdout
      .contains("a was left as it was: its local spool is in the release's way")
    expect folder_at("spool") == (12, 0o700)
  })
}

test "a folder that was listed for one release is the store's own from then on" with scenarios {
  with_bare_store(() => {
    for version in ["r1", "r2", "r3"] { write_file("{version}/spool/README", "") }
    write_file("r4/till", "")
    expect roll("r1").exit_code == 0

    write_file("f/local.txt", "spool")
    expect roll("r2").exit_code == 0
    remove_file("f/local.txt")
    remove_file("f/stores/a/spool/README")
    expect roll("r3").exit_code == 0 and roll("r4").exit_code == 0
    expect folder_at("spool") == (0, 0o755)
  })
}

test "a withdrawal keeps a store's folder that's gone from its original" with scenarios {
  with_bare_store(() => {
    make_own("spool", 12)
    for path in ["f/stores/a/till", "r1/till", "r1/spool/README"] { write_file(path, "") }
    expect roll("r1").exit_code == 0
    by_hand(() => io.remove("f/.waves/stores/a/original/spool"))
    expect run_command("withdraw f r1 --check check").exit_code == 0
    expect folder_at("spool") == (12, 0o700)
  })
}

test "if the old program put a release in, its folders count as brought" with scenarios {
  with_bare_store(() => {
    for path in ["spool", "logs"] { make_own(path, 12) }
    for path in ["r1/spool/README", "r2/logs/README", "r3/till"] { write_file(path, "") }
    expect roll("r1").exit_code == 0
    write_file("f/.waves/stores/a/record.json", `{"installed":{"version":"r1","equipment":[]}}`)
    expect roll("r2").exit_code == 0 and roll("r3").exit_code == 0
    expect folder_at("spool") is none and folder_at("logs") == (12, 0o700)
  })
}

const places: List<Text> = ["spool", "var/logs", "var/tmp"]

// What's at one of those places. A release's folder has a README in it.
type Entry = released_file | released_folder | own_folder(user: u8)

// A release, and what the store has while it's in place.
data Stage { version: Text?, release: Map<Text, Entry>, store: Map<Text, Entry> }

data Model { now: Stage, before: Stage? = none, withdrawn: Set<Text> = Set() }

// What the store has once these entries have gone in around its own folders, unless it's blocked.
fn Model.around_own(self, entries: Map<Text, Entry>) -> Map<Text, Entry>? {
  var next = copy entries
  for place, entry in @now.store {
    if entry is not :own_folder(_) { continue }
    if entries.get(place) == :released_file { return none }
    next[place] = entry
  }

  next
}

fn Model.roll(edit self, version: Str, release: Map<Text, Entry>) -> Bool {
  store = @around_own(release) else return false
  @before = @now
  @now = Stage { version, release, store }
  true
}

fn Model.withdraw(edit self, version: Str) -> Bool {
  @withdrawn.add(version)
  var before = copy @before else return false
  if before.version is some(earlier) and @withdrawn.has(earlier) { return false }

  // A folder that the store has deleted only comes back if a README has to go in it.
  before.store.retain((place, entry) => {
    entry is not :own_folder(_) or before.release.get(place) == :released_folder
  })

  store = @around_own(before.store) else return false
  (@now, @before) = (Stage { ..before, store }, none)
  true
}

// The store makes or deletes something, at a place where its release has no folder.
fn edit_store(edit now: Stage, user: u8, edit rng: random.Rng) {
  for place in places.filter(_ => rng.below(3) == 0) {
    if now.release.get(place) == :released_folder { continue }
    if now.store.swap_remove(place) is none {
      make_own(place, user)
      now.store[place] = :own_folder(user)
    } else {
      by_hand(() => io.Folder.open_to_edit("f/stores/a").remove_tree(place))
    }
  }
}

fn draw_release(version: Str, edit rng: random.Rng) -> Map<Text, Entry> {
  write_file("{version}/till", version)
  var release = Map<Text, Entry>()
  for place in places.filter(_ => rng.below(2) == 0) {
    is_file = rng.below(5) == 0
    write_file(if is_file { "{version}/{place}" } else { "{version}/{place}/README" }, "")
    release[place] = if is_file { :released_file } else { :released_folder }
  }

  release
}

test "through any releases and withdrawals, a store keeps its own folders and no others" (seed: Int)
    with scenarios {
  set_time_limit(120s)
  var rng = random.new(seed)
  with_bare_store(() => {
    var model = Model { now: Stage { version: none, release: Map(), store: Map() } }
    for step in 1..=10 {
      edit_store(edit model.now, u8(step), edit rng)
      passes = rng.below(6) != 0
      (command, is_taken) = if copy model.now.version is some(version) and rng.below(3) == 0 {
        ("withdraw f {version} --check check", model.withdraw(version))
      } else {
        version = "r{step}"
        release = draw_release(version, edit rng)
        check = if passes { "check" } else { "refuse" }
        ("roll f {version} --check {check}", passes and model.roll(version, release))
      }

      expect run_command(command).exit_code == if is_taken { 0 } else { 1 }
      for place in places {
        expect folder_at(place) == match model.now.store.get(place) {
          some(:own_folder(user)) => some((Int(user), 0o700))
          some(:released_folder) => some((0, 0o755))
          some(:released_file) | none => none
        }
      }
    }
  })
}
