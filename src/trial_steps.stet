// The steps that change a store's tree or its record in a trial, going forward or back.
//
// The next tree is built beside the store's and exchanged with it in one rename. The old tree's
// files are never written to, so putting it back is the same exchange again. What the store wrote
// to the new tree meanwhile is rescued before the trial ends.
import file_details
import io
import tasks
import ./disk/copying { Source }
import ./disk/removal
import ./disk/special_files
import ./disk/stamps { Stamp }
import ./disk/trees { Tree }
import ./fleet { Failure, Fleet, Installed, Record, Slot, Trial }
import ./merging { Recipe }
import ./previous
import ./problems { Problem }
import ./rescues
import ./stores { Store }

pub fn scan_store(slot: Slot) -> Tree {
  if io.stat_no_follow(slot.live)?.kind == :link { fail io.error(slot.live, :link) }
  trees.scan(io.Folder.open_to_edit(slot.live))
}

// The tree that a store is to try, and what will be the store's own in it.
pub data Plan {
  version: Text?,  // is none on the way back from a first release
  own_paths: List<Text>,
  own_folders: Set<Text>,
  recipe: Recipe,
  source: Source,
}

// What the store's record says once this tree has passed.
pub fn Plan.installed_in(self, store: Store) -> Installed? {
  version = try @version
  Installed {
    version,
    equipment: store.equipment,
    own_paths: @own_paths,
    own_folders: @own_folders,
  }
}

// Builds the planned tree from the other two, and puts it in place. Whether or not that succeeds,
// the caller has to end the trial with `keep` or `put_back`.
pub fn begin(slot: Slot, record: Record, plan: Plan, old_tree: Tree, incoming: Tree) {
  // Only a whole tree goes in, and only once a later run could find the old one.
  claim before io.swap(_, _) {
    copying.build returned _
      and any Slot.save(place, saved) returned _ {
        identical(place, slot) and saved.trial is not none
      }
  }

  // Nor does a tree go in unless what it was copied from was found unchanged after the copy.
  claim before io.swap(_, _) {
    after copying.build(_, _, store, other, _) returned _ {
      Tree.check_unchanged(store) returned _
        and Tree.check_top_untouched(store) returned _
        and Tree.check_unchanged(other) returned _
    }
  }

  claim before copying.build(_, recipe, _, _, _) { identical(recipe, plan.recipe) }
  claim io.swap.calls.size <= 1
  claim if succeeds { io.swap(slot.spare(), slot.live) returned true }

  // The last look for changes comes after the exchange, so that no write can slip between them.
  claim if succeeds {
    Tree.check_unchanged never failed
      and after io.swap(_, _) returned _ { Tree.check_unchanged called }
  }

  as_built = build_spare(slot, record, plan, old_tree, incoming)
  trial = Trial {
    version: plan.version,
    old_inode: file_details.metadata_of(old_tree.folder).inode,
    new_inode: inode_of(slot.spare()) else fail io.error(slot.spare(), :missing),
    own_paths: plan.own_paths,
    shared: special_files.access_in(old_tree),
    stamps: as_built,
    restored: if plan.source is :earlier_tree { plan.recipe.from_incoming } else { Set() },
  }

  // Saved first, so that a later run can find the old tree if this one is killed.
  slot.save(Record { ..record, trial })
  exchange(slot)

  // Anything that was written to the store since the last look would be left behind.
  old_tree.check_unchanged()
}

// Returns the new tree's stamps. Fails if either of the other two has changed since it was scanned.
fn build_spare(
  slot: Slot,
  record: Record,
  plan: Plan,
  old_tree: Tree,
  incoming: Tree,
) -> Map<Text, Stamp> {
  // An open trial's spare, or a marked one, may have the only copy of some of the store's files.
  require record.trial is none and not record.is_spare_original
  require previous.is_out_of_spare(record)

  // Nothing but the spare is deleted.
  claim before removal.remove_tree(removed) { identical(removed, slot.spare()) }

  // A half-built tree may have taken all the room that the stores have.
  claim after copying.build(_, _, _, _, _) failed _ { removal.remove_tree(slot.spare()) called }

  removal.remove_tree(slot.spare())
  io.make_private_folders(slot.spare())
  spare = io.Folder.open_to_edit(slot.spare())
  {
    copying.build(spare, plan.recipe, old_tree, incoming, plan.source)
    as_built = stamps.of(trees.scan(io.Folder.open_to_read(slot.spare())))
    incoming.check_unchanged()  // Every store has to be given the same files.

    // The store comes last, to leave as little time as possible before the exchange.
    old_tree.check_unchanged()
    old_tree.check_top_untouched()
    as_built
  } catch e {
    removal.remove_tree(slot.spare()) catch _ {}  // The operator needs to hear of the first error.
    fail e
  }
}

// Ends the trial with the new tree in place.
pub fn keep(slot: Slot, record: Record) {
  claim before Slot.save(_, saved) { identical(saved, Record { ..record, trial: none }) }

  slot.save(Record { ..record, trial: none })
}

pub fn save_failure(slot: Slot, version: Str, failure: Failure) {
  // It leaves an open trial open, and the version as it was.
  claim before Slot.save(_, saved) {
    last Slot.load(slot) returned record
      and identical(saved, Record { ..record, failures: saved.failures })
  }

  // If a signal could stop this, the next run would give the release to stores like this one.
  tasks.uncanceled(forever, () => {
    var record = slot.load()
    record.failures[version] = failure
    slot.save(record)
  })
}

// Whether the trial's old tree was found in the spare and moved into place, or was found in place,
// synced and left there. A second exchange would undo the first.
spec fn is_old_tree_back(slot: Slot, trial: Trial) -> Bool {
  was_moved_back = inode_of(slot.spare()) returned some(trial.old_inode)
    and (io.swap(slot.spare(), slot.live) returned true
      or io.rename_new(slot.spare(), slot.live) returned _)
  was_in_place = inode_of(slot.live) returned some(trial.old_inode)
    and io.sync_parent(slot.live) returned _
    and io.sync(slot.home) returned _
  (was_moved_back and io.swap.calls.size <= 1) or (was_in_place and io.swap never called)
}

// Ends the store's trial, if it has one, with the old tree in place. This is safe to repeat from
// any point, and a signal doesn't stop it.
pub fn put_back(fleet: Fleet, slot: Slot) {
  // The trial stays open, which keeps the rejected tree from being deleted, until it's been
  // rescued.
  claim before Slot.save(ended, _) { rescues.rescue(_, ended, _, _) returned _ }

  // A trial only ends with its old tree back, and the rescue can't carry that tree off.
  claim before Slot.save(ended, _) {
    last Slot.load(ended) returned record
      and record.trial is some(trial)
      and is_old_tree_back(ended, trial)
  }

  // What the new tree shared with the old one is restored too.
  claim before Slot.save(ended, _) {
    last Slot.load(ended) returned record
      and record.trial is some(trial)
      and special_files.restore(ended.live, trial.shared, ended.home) returned _
  }

  claim before rescues.rescue(_, rescued, trial, _) {
    last Slot.load(rescued) returned record
      and record.trial == trial
      and is_old_tree_back(rescued, trial)
  }

  // Nothing else in the record changes, so it still names the old tree's version.
  claim before Slot.save(_, saved) {
    last Slot.load(slot) returned record and identical(saved, Record { ..record, trial: none })
  }

  // It never reports success with the trial still open.
  claim if succeeds {
    Slot.save(slot, _) returned _ or (last Slot.load(slot) returned record and record.trial is none)
  }

  tasks.uncanceled(forever, () => {
    record = slot.load()
    trial = record.trial else return
    if inode_of(slot.spare()) == trial.old_inode {
      restore_spare(slot)
    } else if inode_of(slot.live) == trial.old_inode {
      // An earlier run may have been stopped between its exchange and its sync.
      io.sync_parent(slot.live)
      io.sync(slot.home)
    } else {
      fail Problem {
        message: "neither it nor {slot.spare().display()} is the folder that was there",
      }
    }

    special_files.restore(slot.live, trial.shared, slot.home)
    rescues.rescue(fleet, slot, trial, record.earlier)
    slot.save(Record { ..record, trial: none })
  }) catch e {
    fail Problem { message: "can't finish putting back {slot.live.display()}: {e}" }
  }
}

// During a trial, the record alone doesn't say which tree is in place.
pub fn version_in_place(slot: Slot, record: Record) -> Text? {
  if record.trial is some(trial) and inode_of(slot.live) != trial.old_inode {
    return if inode_of(slot.live) == trial.new_inode { trial.version } else { none }
  }

  record.installed?.version
}

// The check may have removed the store's folder, or made it read-only, which would stop it moving.
fn restore_spare(slot: Slot) {
  live = file_details.metadata(slot.live, false) else return io.rename_new(slot.spare(), slot.live)
  if live.kind is :folder and (live.mode & 0o700) != 0o700 { file_details.chmod(slot.live, 0o700) }
  exchange(slot)
}

fn exchange(slot: Slot) {
  if not io.swap(slot.spare(), slot.live) {
    fail Problem { message: "this disk can't exchange two folders in one step" }
  }
}

fn inode_of(path: Path) -> Int? { io.stat_no_follow(path)?.inode }
