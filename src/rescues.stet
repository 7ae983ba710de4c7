// Keeps a rejected tree if the store wrote local files in it. The whole tree is moved in one
// rename, so there's no copy that a kill or a full disk could cut short.
import file_details
import io
import ./disk/stamps
import ./disk/trees { Tree }
import ./fleet { Earlier, Fleet, Slot, Trial }
import ./local_list
import ./merging
import ./ownership
import ./previous
import ./releases { Manifest }

// Call it once the old tree is back. When it returns, the spare may be deleted. It's safe to repeat
// from any point.
pub fn rescue(fleet: Fleet, slot: Slot, trial: Trial, earlier: Earlier?) {
  // A rejected tree is only left in the spare if it was examined, and nothing was written in it.
  claim if succeeds {
    io.rename_new(slot.spare(), _) returned _
      or has_local_writes(_, slot, _, _) returned false
      or any io.stat_no_follow(path) returned found {
        identical(path, slot.spare()) and found?.kind != :folder
      }
  }

  // It's on the disk before it's moved, and the move can't replace an earlier rescue.
  claim before io.rename_new(moved, _, _) { io.sync_tree(moved) returned _ }
  claim never uses files except [files.read, io.sync, io.sync_tree, io.make_folders, io.rename_new]

  if io.stat_no_follow(slot.spare())?.kind != :folder {
    // An earlier run may have been stopped between its rename and its sync.
    if io.exists(slot.rescued()) { io.sync(slot.rescued()) }
    return
  }

  // A tree that can't be examined might have anything in it.
  needs_keeping = has_local_writes(fleet, slot, trial, earlier) catch _ { true }
  if not needs_keeping { return }

  io.sync_tree(slot.spare())
  io.make_folders(slot.rescued())
  io.rename_new(slot.spare(), slot.rescued_tree(next_number(slot)))
}

// The numbers of the store's rescued folders, in order.
pub fn numbers_of(slot: Slot) -> List<Int> {
  entries = io.list(slot.rescued()) catch io.Error { reason: :missing | :not_folder, .. } { [] }
  folders = entries.filter(entry => entry.stat.kind is :folder)
  folders.filter_map(folder => number_named(folder.name)).sorted()
}

fn number_named(name: Str) -> Int? {
  number = try name.to_int()
  if 1 <= number < Int.max_value() and name == "{number}" { number } else { none }
}

fn next_number(slot: Slot) -> Int {
  var number = (numbers_of(slot).last() else 0) + 1

  // The operator may have left a file or a link under that name.
  while io.stat_no_follow(slot.rescued_tree(number)) is not none { number += 1 }
  number
}

type Evidence {
  rejected: Tree,
  old_tree: io.Folder,
  earlier_tree: io.Folder?,  // where any restored files came from
  release: Manifest,
  trial: read Trial,
}

fn has_local_writes(fleet: Fleet, slot: Slot, trial: Trial, earlier: Earlier?) -> Bool {
  evidence = Evidence {
    rejected: trees.scan(io.Folder.open_to_read(slot.spare())),
    old_tree: io.Folder.open_to_read(slot.live),
    earlier_tree: if earlier is some(kept) and not trial.restored.is_empty() {
      previous.open(slot, kept)
    } else {
      none
    },
    release: trial.version.map(version => releases.manifest_for(fleet, version))
      else Manifest.empty(),
    trial,
  }

  (rejected, released) = (evidence.rejected.listing(), evidence.release.listing())

  // local.txt may have been edited since the trial began. If it's broken, it could mean any file.
  listed_now = local_list.paths_of(local_list.load(fleet)) catch _ { released.keys() }
  listed = trial.own_paths + listed_now
  rejected.any((path, kind) => {
    ownership.is_local(path, kind, released, listed) and evidence.was_written(path)
  })
}

fn Evidence.was_written(self, path: Str) -> Bool {
  if @trial.stamps is some(built) and not stamps.has_stamp(@rejected, path, built.get(path)) {
    return true
  }

  // A write can leave no mark, as when a power cut keeps its bytes and loses its time. So the file
  // is also compared with the one that it was copied from.
  source = if @earlier_tree is some(tree) and @trial.restored.has(path) { tree } else { @old_tree }
  if file_details.metadata_in(source, path) is some(original) {
    if stamps.looks_like(@rejected, path, original) {
      if stamps.has_contents_of(@rejected, path, source) { return false }

      // The old tree is in use again, so it may be the original that changed as it was read.
      afterward = file_details.metadata_in(source, path)
      if afterward is some(entry) and stamps.looks_like(@rejected, path, entry) { return true }
    }
  } else if @release.has(path) {
    return not @release.matches(@rejected, path)
  }

  // Any original has changed since the copy, so there's only the stamp to go by.
  @trial.stamps is none
}
