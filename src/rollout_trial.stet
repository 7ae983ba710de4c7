// The parts of a trial that are a rollout's own: putting a release in, and recording its pass.
import file_details
import ./fleet { Earlier, Fleet, Place, Record, Slot }
import ./merging
import ./originals
import ./ownership
import ./previous
import ./releases { Release }
import ./stores { Store }
import ./trial_steps { Plan, begin, keep }

// The old tree's inode, and what the new tree didn't take from it.
pub data Replaced { inode: Int, is_any_left_out: Bool, file_count: Int }

// Fails with whatever blocks the store.
pub fn swap_in(
  fleet: Fleet,
  slot: Slot,
  record: Record,
  release: Release,
  listed: [Text],
) -> (Plan, Replaced) {
  claim begin.calls.size <= 1
  claim if succeeds {
    begin(slot, _, _, _, _) returned _ and result.0.version == release.version
  }

  // What goes in is what `merge` planned.
  claim before begin(_, _, plan, _, _) {
    last merging.merge(_, _, _, given) returned planned
      and identical(plan.recipe, planned)
      and given == listed
  }

  // The planner never takes for the release's what was listed when that release went in, or a
  // folder that was the store's own then. Before a first release, every folder is.
  claim before merging.merge(_, charge, _, _) {
    ownership.charge_of(_, record.installed) returned charge
  }

  // Each of the store's own folders that the release has too is found, and no other.
  claim if succeeds {
    last merging.merge(store, charge, incoming, given) returned _ and every path: Text {
      result.0.own_folders.has(path)
        == (ownership.is_own_folder(path, store, charge, given) and incoming.get(path) == :folder)
    }
  }

  claim if succeeds { result.1.is_any_left_out == has_left_something_out() }

  current = previous.move_out_of_spare(slot, record)
  old_tree = trial_steps.scan_store(slot)
  (listing, released) = (old_tree.listing(), release.tree.listing())
  had = releases.listing_in_store(fleet, record.installed, released)
  charge = ownership.charge_of(had, record.installed)
  recipe = merging.merge(listing, charge, released, listed)
  replaced = Replaced {
    inode: file_details.metadata_of(old_tree.folder).inode,
    is_any_left_out: listing.any((path, _) => not recipe.from_store.has(path)),
    file_count: listing.count(
      (path, kind) => kind is not :folder and not recipe.from_store.has(path)
    ),
  }

  plan = Plan {
    version: release.version,
    own_paths: listed,
    own_folders: ownership.own_folders(listing, charge, released, listed),
    recipe,
    source: :release,
  }

  begin(slot, current, plan, old_tree, release.tree)
  (plan, replaced)
}

// Whether the store had an entry that the plan for its next tree doesn't take from it.
spec fn has_left_something_out() -> Bool {
  last merging.merge(store, _, _, _) returned recipe
    and any path, _ in store { not recipe.from_store.has(path) }
}

// Ends the trial with the release in place, and keeps the tree that it replaced.
pub fn record_pass(slot: Slot, record: Record, store: Store, plan: Plan, replaced: Replaced) {
  // The pass marks the old tree as the original just if a first release left some of it out.
  claim before keep(_, saved) {
    saved.is_spare_original == (record.installed is none and replaced.is_any_left_out)
  }

  claim before originals.set_aside(_) {
    any keep(_, saved) returned _ { saved.is_spare_original }
  }

  // A store can go back to what it had, and the tree before that is kept until then.
  claim before keep(_, saved) {
    saved.earlier is some(earlier) and earlier.installed == record.installed
  }

  claim before previous.discard(discarded) { keep(discarded, _) returned _ }

  // The pass records the folders that were found to be the store's own.
  claim before keep(_, saved) {
    plan.version is none or saved.installed?.own_folders == plan.own_folders
  }

  // A pass forgets no failure, and so no withdrawal.
  claim before keep(_, saved) { saved.failures == record.failures }

  is_spare_original = record.installed is none and replaced.is_any_left_out
  place: Place = if is_spare_original {
    :original(originals.next_number(slot, record))
  } else {
    :spare(replaced.inode)
  }

  earlier = Earlier { installed: record.installed, place, replaced_count: replaced.file_count }
  keep(slot, Record { ..record, installed: plan.installed_in(store), earlier, is_spare_original })
  if is_spare_original { originals.set_aside(slot) }
  previous.discard(slot)
}
