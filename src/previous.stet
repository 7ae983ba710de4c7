// Keeps the tree that a store's release replaced, for as long as the store has that release.
//
// A pass leaves that tree in the spare. The next trial needs the spare, and first moves the tree to
// previous/. An original has a place of its own, and is never moved from there.
import io
import ./disk/removal
import ./fleet { Earlier, Record, Slot }
import ./problems { Problem }

// Whether the spare has nothing that the store could need in order to go back.
pub fn is_out_of_spare(record: Record) -> Bool { record.earlier?.place is not some(:spare(_)) }

// Returns the record as it then is. It's safe to repeat from any point.
pub fn move_out_of_spare(slot: Slot, record: Record) -> Record {
  claim if succeeds {
    is_out_of_spare(result) and result.trial is none and not result.is_spare_original
  }

  claim if succeeds {
    identical(result, Record { ..record, earlier: result.earlier })
  }

  claim before Slot.save(place, saved) {
    identical(place, slot) and identical(saved, Record { ..record, earlier: saved.earlier })
  }

  // The tree is only recorded as being in previous/ once it's there for good.
  claim before Slot.save(_, saved) {
    saved.earlier is none
      or io.rename_new(slot.spare(), slot.previous()) returned _
      or io.sync(slot.home) returned _
  }

  // Nothing is deleted but previous/, and that only while the tree that's needed is in the spare.
  claim before removal.remove_tree(removed) {
    identical(removed, slot.previous())
      and not is_out_of_spare(record)
      and io.stat_no_follow(slot.spare()) returned some(_)
  }

  // Recovery has dealt with both of these, unless the record has been tampered with since.
  if record.trial is not none or record.is_spare_original {
    fail Problem { message: "its record changed during this run" }
  }

  earlier = record.earlier else return record
  :spare(inode) = earlier.place else return record

  var moved: Earlier? = Earlier { ..earlier, place: :previous }
  if io.stat_no_follow(slot.spare()) is not none {
    removal.remove_tree(slot.previous())
    io.rename_new(slot.spare(), slot.previous())
  } else if io.stat_no_follow(slot.previous())?.inode == inode {
    io.sync(slot.home)  // An earlier run may have been stopped between its rename and its sync.
  } else {
    moved = none  // The operator has deleted it, and anything in previous/ is older.
  }

  updated = Record { ..record, earlier: moved }
  slot.save(updated)
  updated
}

// Returns none if the operator has deleted it.
pub fn open(slot: Slot, earlier: Earlier) -> io.Folder? {
  claim never uses files except [files.read]

  place = match earlier.place {
    :spare(_) => slot.spare()
    :previous => slot.previous()
    :original(number) => slot.original(number)
  }

  io.Folder.open_to_read(place) catch io.Error { reason: :missing | :not_folder, .. } { none }
}

// Call it once a release has passed, which leaves the tree in previous/ two steps back.
pub fn discard(slot: Slot) {
  claim before removal.remove_tree(removed) { identical(removed, slot.previous()) }

  // This only saves room. Whatever is left is removed before another tree takes its place.
  removal.remove_tree(slot.previous()) catch _ {}
}
