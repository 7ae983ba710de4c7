// Gives one store a release, and takes it back unless the check passes.
//
// The next tree is built beside the store's and exchanged with it in one rename. The old tree's
// files are never written to, so putting it back is the same exchange again. What the store wrote
// to the new tree meanwhile is rescued before the trial ends.
import file_details
import io
import tasks
import ./checks { Check }
import ./disk/copying { Source }
import ./disk/removal
import ./disk/special_files
import ./disk/stamps { Stamp }
import ./disk/trees { Tree }
import ./fleet { Earlier, Failure, Fleet, Installed, Place, Record, Slot, Trial, unknown_version }
import ./merging { Clash, Recipe }
import ./originals
import ./ownership
import ./previous
import ./problems { Problem }
import ./releases { Release }
import ./rescues
import ./stores { Store }

pub data Delivery { fleet: Fleet, release: Release, listed: List<Text>, check: Check }

// A store is blocked if it couldn't be given the release, which says nothing about its equipment.
pub type Outcome = passed | failed(reason: Text) | blocked(reason: Text)

pub fn Delivery.give_to(self, store: Store) -> Outcome {
  // However the trial ends, its old tree is put back unless it has been kept.
  claim after Delivery.try_out(_, tried, _) returned _ { put_back(_, tried) called }
  claim after Delivery.try_out(_, tried, _) failed _ { put_back(_, tried) called }
  claim if succeeds { put_back never failed }

  // The put-back may be slow, fail or be killed, so a failure is saved first if the disk lets it.
  claim before put_back(_, tried) {
    every Delivery.try_out(_, _, _) returned outcome {
      outcome is not :failed(_)
        or Slot.load(tried) failed _
        or Slot.save(tried, _) failed _
        or any Slot.save(place, saved) returned _ {
          identical(place, tried) and saved.failures.has(@release.version)
        }
    }
  }

  // The outcome is what the check said, and it's saved, with the store's equipment.
  claim if succeeds {
    match result {
      :passed => Check.run(_, @fleet.slot(store.name), _, _) returned :passed
      :failed(reason) => Check.run(_, @fleet.slot(store.name), _, _) returned :failed(reason)
      :blocked(_) => Check.run never called
    }
  }

  claim if succeeds {
    match result {
      :passed => any Slot.save(place, saved) returned _ {
        identical(place, @fleet.slot(store.name))
          and saved.trial is none
          and saved.installed is some(installed)
          and installed.version == @release.version
          and installed.equipment == store.equipment
          and installed.own_paths == @listed
      }
      :failed(reason) => any Slot.save(place, saved) returned _ {
        identical(place, @fleet.slot(store.name))
          and saved.failures.get(@release.version) == Failure { equipment: store.equipment, reason }
      }
      :blocked(_) => keep never called
    }
  }

  slot = @fleet.slot(store.name)
  outcome = @try_out(slot, store) catch e {
    put_back(@fleet, slot)
    fail e
  }

  :failed(reason) = outcome else {
    put_back(@fleet, slot)
    return outcome
  }

  // A full disk mustn't keep the tree from going back, so the save may have to wait for that.
  failure = Failure { equipment: store.equipment, reason }
  is_saved = {
    save_failure(slot, @release.version, failure)
    true
  } catch _ {
    false
  }

  put_back(@fleet, slot)
  if not is_saved { save_failure(slot, @release.version, failure) }
  outcome
}

pub fn save_failure(slot: Slot, version: Str, failure: Failure) {
  // It leaves an open trial open, and the version as it was.
  claim before Slot.save(_, saved) {
    last Slot.load(slot) returned record
      and identical(saved, Record { ..record, failures: saved.failures })
  }

  // If a signal could stop this, the next run would give the release to stores like this one.
  tasks.uncanceled(forever, () => {
    var record = slot.load()
    record.failures[version] = failure
    slot.save(record)
  })
}

fn Delivery.try_out(self, slot: Slot, store: Store) -> Outcome {
  // A store only keeps a release whose check has passed there.
  claim before keep(kept, _) { Check.run(_, kept, _, _) returned :passed }
  claim if succeeds { (result is :passed) == keep returned _ }

  // What's checked is the new tree.
  claim before Check.run(_, checked, _, _) {
    Delivery.swap_in(_, checked, _) returned :swapped(_, _)
  }

  // The pass marks the old tree as the original just if a first release left some of it out.
  claim before keep(_, saved) {
    last Delivery.swap_in(_, _, record) returned :swapped(_, _)
      and saved.is_spare_original == (record.installed is none and has_left_something_out())
  }

  claim before originals.set_aside(_) {
    any keep(_, saved) returned _ { saved.is_spare_original }
  }

  // A store can go back to what it had, and the tree before that is kept until then.
  claim before keep(_, saved) {
    last Delivery.swap_in(_, _, record) returned :swapped(_, _)
      and saved.earlier is some(earlier)
      and earlier.installed == record.installed
  }

  // The pass records the folders that were found to be the store's own.
  claim before keep(_, saved) {
    last Delivery.swap_in(_, _, _) returned :swapped(plan, _)
      and saved.installed?.own_folders == plan.own_folders
  }

  // A pass forgets no failure, and so no withdrawal.
  claim before keep(_, saved) {
    last Delivery.swap_in(_, _, record) returned _ and saved.failures == record.failures
  }

  claim before previous.discard(discarded) { keep(discarded, _) returned _ }

  record = slot.load()
  (plan, replaced) = match @swap_in(slot, record) {
    :swapped(new_tree, old_tree) => (new_tree, old_tree)
    :blocked(obstacle) => {
      // These two aren't this store's trouble, and end the rollout.
      if tasks.is_canceled() { fail Problem { message: "interrupted" } }
      @release.tree.check_unchanged()
      return :blocked(obstacle)
    }
  }

  if @check.run(slot, store.name, @release.version) is :failed(reason) { return :failed(reason) }
  installed = Installed {
    version: @release.version,
    equipment: store.equipment,
    own_paths: @listed,
    own_folders: plan.own_folders,
  }

  is_spare_original = record.installed is none and replaced.is_any_left_out
  place: Place = if is_spare_original {
    :original(originals.next_number(slot, record))
  } else {
    :spare(replaced.inode)
  }

  earlier = Earlier { installed: record.installed, place, replaced_count: replaced.file_count }
  keep(slot, Record { ..record, installed, earlier, is_spare_original })
  if is_spare_original { originals.set_aside(slot) }
  previous.discard(slot)
  :passed
}

// Whether the store had an entry that the plan for its next tree doesn't take from it.
spec fn has_left_something_out() -> Bool {
  last merging.merge(store, _, _, _) returned recipe
    and any path, _ in store { not recipe.from_store.has(path) }
}

type Swap = swapped(Plan, Replaced) | blocked(obstacle: Text)

// The old tree's inode, and what the new tree didn't take from it.
data Replaced { inode: Int, is_any_left_out: Bool, file_count: Int }

fn Delivery.swap_in(self, slot: Slot, record: Record) -> Swap {
  claim begin.calls.size <= 1
  claim if succeeds and result is :swapped(_, _) { begin(slot, _, _, _, _) returned _ }

  // What goes in is what `merge` planned.
  claim before begin(_, _, plan, _, _) {
    last merging.merge(_, _, _, listed) returned planned
      and identical(plan.recipe, planned)
      and listed == @listed
  }

  // Each of the store's own folders that the release has too is found, and no other.
  claim if succeeds and result is :swapped(plan, _) {
    last merging.merge(store, charge, release, listed) returned _ and every path: Text {
      plan.own_folders.has(path)
        == (ownership.is_own_folder(path, store, charge, listed) and release.get(path) == :folder)
    }
  }

  // The planner never takes for the release's what was listed when that release went in, or a
  // folder that was the store's own then. Before a first release, every folder is.
  claim before merging.merge(_, charge, _, _) {
    ownership.charge_of(_, record.installed) returned charge
  }

  {
    current = previous.move_out_of_spare(slot, record)
    old_tree = scan_store(slot)
    (listing, released) = (old_tree.listing(), @release.tree.listing())
    had = releases.listing_in_store(@fleet, record.installed, released)
    charge = ownership.charge_of(had, record.installed)
    recipe = merging.merge(listing, charge, released, @listed)
    replaced = Replaced {
      inode: file_details.metadata_of(old_tree.folder).inode,
      is_any_left_out: listing.any((path, _) => not recipe.from_store.has(path)),
      file_count: listing.count(
        (path, kind) => kind is not :folder and not recipe.from_store.has(path)
      ),
    }

    plan = Plan {
      version: @release.version,
      own_paths: @listed,
      own_folders: ownership.own_folders(listing, charge, released, @listed),
      recipe,
      source: :release,
    }

    begin(slot, current, plan, old_tree, @release.tree)
    Swap.swapped(plan, replaced)
  } catch e {
    Swap.blocked(match e {
      Clash(clash) => clash.obstacle()
      io.Error(error) => error.unquoted()
      Problem(problem) => problem.message
    })
  }
}

pub fn scan_store(slot: Slot) -> Tree {
  if io.stat_no_follow(slot.live)?.kind == :link { fail io.error(slot.live, :link) }
  trees.scan(io.Folder.open_to_edit(slot.live))
}

// The tree that a store is to try, and what will be the store's own in it.
pub data Plan {
  version: Text?,
  own_paths: List<Text>,
  own_folders: Set<Text>,
  recipe: Recipe,
  source: Source,
}

// Builds the planned tree from the other two, and puts it in place. Whether or not that succeeds,
// the caller has to end the trial with `keep` or `put_back`.
pub fn begin(slot: Slot, record: Record, plan: Plan, old_tree: Tree, incoming: Tree) {
  // Only a whole tree goes in, and only once a later run could find the old one.
  claim before io.swap(_, _) {
    copying.build returned _
      and any Slot.save(place, saved) returned _ {
        identical(place, slot) and saved.trial is not none
      }
  }

  // Nor does a tree go in unless what it was copied from was found unchanged after the copy.
  claim before io.swap(_, _) {
    after copying.build(_, _, store, other, _) returned _ {
      Tree.check_unchanged(store) returned _
        and Tree.check_top_untouched(store) returned _
        and Tree.check_unchanged(other) returned _
    }
  }

  claim before copying.build(_, recipe, _, _, _) { identical(recipe, plan.recipe) }
  claim io.swap.calls.size <= 1
  claim if succeeds { io.swap(slot.spare(), slot.live) returned true }

  // The last look for changes comes after the exchange, so that no write can slip between them.
  claim if succeeds {
    Tree.check_unchanged never failed
      and after io.swap(_, _) returned _ { Tree.check_unchanged called }
  }

  as_built = build_spare(slot, record, plan, old_tree, incoming)
  trial = Trial {
    version: plan.version,
    old_inode: file_details.metadata_of(old_tree.folder).inode,
    new_inode: inode_of(slot.spare()) else fail io.error(slot.spare(), :missing),
    own_paths: plan.own_paths,
    shared: special_files.access_in(old_tree),
    stamps: as_built,
    restored: if plan.source is :earlier_tree { plan.recipe.from_incoming } else { Set() },
  }

  // Saved first, so that a later run can find the old tree if this one is killed.
  slot.save(Record { ..record, trial })
  exchange(slot)

  // Anything that was written to the store since the last look would be left behind.
  old_tree.check_unchanged()
}

// Returns the new tree's stamps. Fails if either of the other two has changed since it was scanned.
fn build_spare(
  slot: Slot,
  record: Record,
  plan: Plan,
  old_tree: Tree,
  incoming: Tree,
) -> Map<Text, Stamp> {
  // An open trial's spare, or a marked one, may have the only copy of some of the store's files.
  require record.trial is none and not record.is_spare_original
  require previous.is_out_of_spare(record)

  // Nothing but the spare is deleted.
  claim before removal.remove_tree(removed) { identical(removed, slot.spare()) }

  // A half-built tree may have taken all the room that the stores have.
  claim after copying.build(_, _, _, _, _) failed _ { removal.remove_tree(slot.spare()) called }

  removal.remove_tree(slot.spare())
  io.make_private_folders(slot.spare())
  spare = io.Folder.open_to_edit(slot.spare())
  {
    copying.build(spare, plan.recipe, old_tree, incoming, plan.source)
    as_built = stamps.of(trees.scan(io.Folder.open_to_read(slot.spare())))
    incoming.check_unchanged()  // Every store has to be given the same files.

    // The store comes last, to leave as little time as possible before the exchange.
    old_tree.check_unchanged()
    old_tree.check_top_untouched()
    as_built
  } catch e {
    removal.remove_tree(slot.spare()) catch _ {}  // The operator needs to hear of the first error.
    fail e
  }
}

// Ends the trial with the new tree in place.
pub fn keep(slot: Slot, record: Record) {
  claim before Slot.save(_, saved) { identical(saved, Record { ..record, trial: none }) }

  slot.save(Record { ..record, trial: none })
}

// Ends every trial that an earlier run left open, and sets aside every original that it left in the
// spare. It tries them all even if one fails.
pub fn recover(fleet: Fleet) {
  // No other spare is ever taken for an original.
  claim before originals.set_aside(slot) {
    any Slot.load(place) returned record { identical(place, slot) and record.is_spare_original }
  }

  names = fleet.known_names()

  // An earlier run may have been stopped before it had synced a record that this one relies on.
  io.sync_all(names.map(name => fleet.slot(name).home))

  var messages = List<Text>()
  for name in names {
    slot = fleet.slot(name)
    {
      record = slot.load()
      if record.is_spare_original { originals.set_aside(slot) }
      if record.trial is some(trial) {
        put_back(fleet, slot)
        version = trial.version else unknown_version
        Console.print("{name} has its old tree back: its trial of {version} didn't finish")
      }
    } catch e {
      messages.push("{e}")
    }
  }

  if not messages.is_empty() { fail Problem { message: messages.join("; ") } }
}

// Whether the trial's old tree was found in the spare and moved into place, or was found in place,
// synced and left there. A second exchange would undo the first.
spec fn is_old_tree_back(slot: Slot, trial: Trial) -> Bool {
  was_moved_back = inode_of(slot.spare()) returned some(trial.old_inode)
    and (io.swap(slot.spare(), slot.live) returned true
      or io.rename_new(slot.spare(), slot.live) returned _)
  was_in_place = inode_of(slot.live) returned some(trial.old_inode)
    and io.sync_parent(slot.live) returned _
    and io.sync(slot.home) returned _
  (was_moved_back and io.swap.calls.size <= 1) or (was_in_place and io.swap never called)
}

// Ends the store's trial, if it has one, with the old tree in place. This is safe to repeat from
// any point, and a signal doesn't stop it.
pub fn put_back(fleet: Fleet, slot: Slot) {
  // The trial stays open, which keeps the rejected tree from being deleted, until it's been
  // rescued.
  claim before Slot.save(ended, _) { rescues.rescue(_, ended, _, _) returned _ }

  // A trial only ends with its old tree back, and the rescue can't carry that tree off.
  claim before Slot.save(ended, _) {
    last Slot.load(ended) returned record
      and record.trial is some(trial)
      and is_old_tree_back(ended, trial)
  }

  // What the new tree shared with the old one is restored too.
  claim before Slot.save(ended, _) {
    last Slot.load(ended) returned record
      and record.trial is some(trial)
      and special_files.restore(ended.live, trial.shared, ended.home) returned _
  }

  claim before rescues.rescue(_, rescued, trial, _) {
    last Slot.load(rescued) returned record
      and record.trial == trial
      and is_old_tree_back(rescued, trial)
  }

  // Nothing else in the record changes, so it still names the old tree's version.
  claim before Slot.save(_, saved) {
    last Slot.load(slot) returned record and identical(saved, Record { ..record, trial: none })
  }

  // It never reports success with the trial still open.
  claim if succeeds {
    Slot.save(slot, _) returned _ or (last Slot.load(slot) returned record and record.trial is none)
  }

  tasks.uncanceled(forever, () => {
    record = slot.load()
    trial = record.trial else return
    if inode_of(slot.spare()) == trial.old_inode {
      restore_spare(slot)
    } else if inode_of(slot.live) == trial.old_inode {
      // An earlier run may have been stopped between its exchange and its sync.
      io.sync_parent(slot.live)
      io.sync(slot.home)
    } else {
      fail Problem {
        message: "neither it nor {slot.spare().display()} is the folder that was there",
      }
    }

    special_files.restore(slot.live, trial.shared, slot.home)
    rescues.rescue(fleet, slot, trial, record.earlier)
    slot.save(Record { ..record, trial: none })
  }) catch e {
    fail Problem { message: "can't finish putting back {slot.live.display()}: {e}" }
  }
}

// During a trial, the record alone doesn't say which tree is in place.
pub fn version_in_place(slot: Slot, record: Record) -> Text? {
  if record.trial is some(trial) and inode_of(slot.live) != trial.old_inode {
    return if inode_of(slot.live) == trial.new_inode { trial.version } else { none }
  }

  record.installed?.version
}

// The check may have removed the store's folder, or made it read-only, which would stop it moving.
fn restore_spare(slot: Slot) {
  live = file_details.metadata(slot.live, false) else return io.rename_new(slot.spare(), slot.live)
  if live.kind is :folder and (live.mode & 0o700) != 0o700 { file_details.chmod(slot.live, 0o700) }
  exchange(slot)
}

fn exchange(slot: Slot) {
  if not io.swap(slot.spare(), slot.live) {
    fail Problem { message: "this disk can't exchange two folders in one step" }
  }
}

fn inode_of(path: Path) -> Int? { io.stat_no_follow(path)?.inode }
