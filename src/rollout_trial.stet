// Gives one store a release, and takes it back unless the check passes.
import file_details
import io
import tasks
import ./checks { Check }
import ./fleet { Earlier, Failure, Fleet, Installed, Place, Record, Slot }
import ./merging { Clash }
import ./originals
import ./ownership
import ./previous
import ./problems { Problem }
import ./releases { Release }
import ./stores { Store }
import ./trial_steps { Plan }
import ./trials { Outcome }

pub data Delivery { fleet: Fleet, release: Release, listed: List<Text>, check: Check }

pub fn Delivery.give_to(self, store: Store) -> Outcome {
  // However the trial ends, its old tree is put back unless it has been kept.
  claim after Delivery.try_out(_, tried, _) returned _ { trial_steps.put_back(_, tried) called }
  claim after Delivery.try_out(_, tried, _) failed _ { trial_steps.put_back(_, tried) called }
  claim if succeeds { trial_steps.put_back never failed }

  // The put-back may be slow, fail or be killed, so a failure is saved first if the disk lets it.
  claim before trial_steps.put_back(_, tried) {
    every Delivery.try_out(_, _, _) returned outcome {
      outcome is not :failed(_)
        or Slot.load(tried) failed _
        or Slot.save(tried, _) failed _
        or any Slot.save(place, saved) returned _ {
          identical(place, tried) and saved.failures.has(@release.version)
        }
    }
  }

  // The outcome is what the check said, and it's saved, with the store's equipment.
  claim if succeeds {
    match result {
      :passed => Check.run(_, @fleet.slot(store.name), _, _) returned :passed
      :failed(reason) => Check.run(_, @fleet.slot(store.name), _, _) returned :failed(reason)
      :blocked(_) => Check.run never called
    }
  }

  claim if succeeds {
    match result {
      :passed => any Slot.save(place, saved) returned _ {
        identical(place, @fleet.slot(store.name))
          and saved.trial is none
          and saved.installed is some(installed)
          and installed.version == @release.version
          and installed.equipment == store.equipment
          and installed.own_paths == @listed
      }
      :failed(reason) => any Slot.save(place, saved) returned _ {
        identical(place, @fleet.slot(store.name))
          and saved.failures.get(@release.version) == Failure { equipment: store.equipment, reason }
      }
      :blocked(_) => trial_steps.keep never called
    }
  }

  slot = @fleet.slot(store.name)
  outcome = @try_out(slot, store) catch e {
    trial_steps.put_back(@fleet, slot)
    fail e
  }

  :failed(reason) = outcome else {
    trial_steps.put_back(@fleet, slot)
    return outcome
  }

  // A full disk mustn't keep the tree from going back, so the save may have to wait for that.
  failure = Failure { equipment: store.equipment, reason }
  is_saved = {
    trial_steps.save_failure(slot, @release.version, failure)
    true
  } catch _ {
    false
  }

  trial_steps.put_back(@fleet, slot)
  if not is_saved { trial_steps.save_failure(slot, @release.version, failure) }
  outcome
}

fn Delivery.try_out(self, slot: Slot, store: Store) -> Outcome {
  // A store only keeps a release whose check has passed there.
  claim before trial_steps.keep(kept, _) { Check.run(_, kept, _, _) returned :passed }
  claim if succeeds { (result is :passed) == trial_steps.keep returned _ }

  // What's checked is the new tree.
  claim before Check.run(_, checked, _, _) {
    Delivery.swap_in(_, checked, _) returned :swapped(_, _)
  }

  // The pass marks the old tree as the original just if a first release left some of it out.
  claim before trial_steps.keep(_, saved) {
    last Delivery.swap_in(_, _, record) returned :swapped(_, _)
      and saved.is_spare_original == (record.installed is none and has_left_something_out())
  }

  claim before originals.set_aside(_) {
    any trial_steps.keep(_, saved) returned _ { saved.is_spare_original }
  }

  // A store can go back to what it had, and the tree before that is kept until then.
  claim before trial_steps.keep(_, saved) {
    last Delivery.swap_in(_, _, record) returned :swapped(_, _)
      and saved.earlier is some(earlier)
      and earlier.installed == record.installed
  }

  // The pass records the folders that were found to be the store's own.
  claim before trial_steps.keep(_, saved) {
    last Delivery.swap_in(_, _, _) returned :swapped(plan, _)
      and saved.installed?.own_folders == plan.own_folders
  }

  // A pass forgets no failure, and so no withdrawal.
  claim before trial_steps.keep(_, saved) {
    last Delivery.swap_in(_, _, record) returned _ and saved.failures == record.failures
  }

  claim before previous.discard(discarded) { trial_steps.keep(discarded, _) returned _ }

  record = slot.load()
  (plan, replaced) = match @swap_in(slot, record) {
    :swapped(new_tree, old_tree) => (new_tree, old_tree)
    :blocked(obstacle) => {
      // These two aren't this store's trouble, and end the rollout.
      if tasks.is_canceled() { fail Problem { message: "interrupted" } }
      @release.tree.check_unchanged()
      return :blocked(obstacle)
    }
  }

  if @check.run(slot, store.name, @release.version) is :failed(reason) { return :failed(reason) }
  installed = Installed {
    version: @release.version,
    equipment: store.equipment,
    own_paths: @listed,
    own_folders: plan.own_folders,
  }

  is_spare_original = record.installed is none and replaced.is_any_left_out
  place: Place = if is_spare_original {
    :original(originals.next_number(slot, record))
  } else {
    :spare(replaced.inode)
  }

  earlier = Earlier { installed: record.installed, place, replaced_count: replaced.file_count }

  trial_steps.keep(slot, Record { ..record, installed, earlier, is_spare_original })
  if is_spare_original { originals.set_aside(slot) }
  previous.discard(slot)
  :passed
}

// Whether the store had an entry that the plan for its next tree doesn't take from it.
spec fn has_left_something_out() -> Bool {
  last merging.merge(store, _, _, _) returned recipe
    and any path, _ in store { not recipe.from_store.has(path) }
}

type Swap = swapped(Plan, Replaced) | blocked(obstacle: Text)

// The old tree's inode, and what the new tree didn't take from it.
data Replaced { inode: Int, is_any_left_out: Bool, file_count: Int }

fn Delivery.swap_in(self, slot: Slot, record: Record) -> Swap {
  claim trial_steps.begin.calls.size <= 1
  claim if succeeds and result is :swapped(_, _) { trial_steps.begin(slot, _, _, _, _) returned _ }

  // What goes in is what `merge` planned.
  claim before trial_steps.begin(_, _, plan, _, _) {
    last merging.merge(_, _, _, listed) returned planned
      and identical(plan.recipe, planned)
      and listed == @listed
  }

  // Each of the store's own folders that the release has too is found, and no other.
  claim if succeeds and result is :swapped(plan, _) {
    last merging.merge(store, charge, release, listed) returned _ and every path: Text {
      plan.own_folders.has(path)
        == (ownership.is_own_folder(path, store, charge, listed) and release.get(path) == :folder)
    }
  }

  // The planner never takes for the release's what was listed when that release went in, or a
  // folder that was the store's own then. Before a first release, every folder is.
  claim before merging.merge(_, charge, _, _) {
    ownership.charge_of(_, record.installed) returned charge
  }

  {
    current = previous.move_out_of_spare(slot, record)
    old_tree = trial_steps.scan_store(slot)
    (listing, released) = (old_tree.listing(), @release.tree.listing())
    had = releases.listing_in_store(@fleet, record.installed, released)
    charge = ownership.charge_of(had, record.installed)
    recipe = merging.merge(listing, charge, released, @listed)
    replaced = Replaced {
      inode: file_details.metadata_of(old_tree.folder).inode,
      is_any_left_out: listing.any((path, _) => not recipe.from_store.has(path)),
      file_count: listing.count(
        (path, kind) => kind is not :folder and not recipe.from_store.has(path)
      ),
    }

    plan = Plan {
      version: @release.version,
      own_paths: @listed,
      own_folders: ownership.own_folders(listing, charge, released, @listed),
      recipe,
      source: :release,
    }

    trial_steps.begin(slot, current, plan, old_tree, @release.tree)
    Swap.swapped(plan, replaced)
  } catch e {
    Swap.blocked(match e {
      Clash(clash) => clash.obstacle()
      io.Error(error) => error.unquoted()
      Problem(problem) => problem.message
    })
  }
}
