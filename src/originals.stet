// Keeps the tree that a store had before its first release, if that release replaced any of it.
//
// The save that records the pass also marks the spare as the original, so there's no moment at
// which that tree could be taken for one that may be deleted. It's then moved in one rename.
import io
import tasks
import ./fleet { Fleet, Record, Slot }
import ./problems { Problem }

// The number for a new original. Only a store that has gone back can have one of its own already.
pub fn next_number(slot: Slot, record: Record) -> Int {
  claim never uses files except [files.read]

  var number = 1
  while record.has_gone_back and io.stat_no_follow(slot.original(number)) is not none {
    number += 1
  }

  number
}

// Call it if the record says that the spare is the original. When it returns, the spare is free.
// It's safe to repeat from any point, and a signal doesn't stop it.
pub fn set_aside(slot: Slot) {
  // The mark only comes off once the tree has left the spare for good.
  claim before Slot.save(_, _) {
    (last Slot.load(slot) returned record
        and io.rename_new(slot.spare(), slot.original(number_in(record))) returned _)
      or (io.stat_no_follow(slot.spare()) returned none and io.sync(slot.home) returned _)
  }

  claim before Slot.save(place, saved) {
    identical(place, slot)
      and last Slot.load(slot) returned record
      and identical(saved, Record { ..record, is_spare_original: false })
  }

  // It's on the disk before it's moved, and the move can't replace anything.
  claim before io.rename_new(moved, _, _) { io.sync_tree(moved) returned _ }
  claim never uses files except [files.read, io.sync, io.sync_tree, io.rename_new, Slot.save]

  tasks.uncanceled(forever, () => {
    record = slot.load()
    if io.stat_no_follow(slot.spare()) is none {
      io.sync(slot.home)  // An earlier run may have been stopped between its rename and its sync.
    } else {
      io.sync_tree(slot.spare())
      io.rename_new(slot.spare(), slot.original(number_in(record)))
    }

    slot.save(Record { ..record, is_spare_original: false })
  }) catch e {
    fail Problem { message: "can't finish keeping the original of {slot.live.display()}: {e}" }
  }
}

// Older records have no number.
fn number_in(record: Record) -> Int {
  if record.earlier?.place is some(:original(number)) { number } else { 1 }
}

// Counts the stores that have any, even those that stores.csv no longer lists.
pub fn count(fleet: Fleet) -> Int {
  fleet.known_names().count(name => {
    slot = fleet.slot(name)
    names = io.list_names(slot.home) catch io.Error { reason: :missing | :not_folder, .. } { [] }
    names.filter_map(number_named)
      .any(number => io.stat_no_follow(slot.original(number))?.kind == :folder)
  })
}

fn number_named(name: Str) -> Int? {
  if name == "original" { return 1 }
  number = try (try name.strip_prefix("original-")).to_int()
  if number >= 2 { number } else { none }
}
