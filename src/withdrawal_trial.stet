// The parts of a trial that are a withdrawal's own: giving a store what it had before its release,
// and recording its pass.
import ./disk/trees
import ./fleet { Fleet, Installed, Record, Slot }
import ./listings { Listing }
import ./ownership
import ./previous
import ./problems { Problem }
import ./releases
import ./stores { Store }
import ./trial_steps { Plan, begin, keep }
import ./withdrawal_recipe { Step }

// Fails with whatever blocks the store.
pub fn swap_in(fleet: Fleet, slot: Slot, record: Record, listed: [Text]) -> Plan {
  // No store is given a version that was withdrawn from it.
  claim before begin(_, _, plan, _, _) {
    record.earlier is some(earlier)
      and plan.version == earlier.installed?.version
      and every version, failure in record.failures {
        not failure.is_withdrawal or plan.version != version
      }
  }

  // What goes in is what `undo` planned, for what's listed now and was when the release went in.
  claim before begin(_, _, plan, _, _) {
    last Step.undo(step, _, given) returned planned
      and identical(plan.recipe, planned)
      and given == listed
      and record.installed == step.installed
      and record.earlier?.installed == step.installed_before
  }

  // The earlier release gets charge of no folder that's the store's own now, or was under it.
  claim before begin(_, _, plan, _, _) {
    last Step.undo(step, store, given) returned _
      and step.keeps_own_folders(store, given, plan.own_folders)
  }

  claim begin.calls.size <= 1
  claim if succeeds { begin(slot, _, result, _, _) returned _ }

  current = previous.move_out_of_spare(slot, record)
  (some(installed), some(earlier)) = (current.installed, current.earlier) else fail no_tree()
  earlier_tree = trees.scan(previous.open(slot, earlier) else fail no_tree())
  step = step_of(fleet, earlier_tree.listing(), earlier.installed, installed)

  // The operator may have moved files out of an original, and they'd be taken for the release's.
  if step.replaced().count((_, kind) => kind is not :folder) < earlier.replaced_count {
    fail no_tree()
  }

  version = earlier.installed?.version
  if version is some(name) and record.failures.get(name)?.is_withdrawal == true {
    fail Problem { message: "{name} was withdrawn here" }
  }

  old_tree = trial_steps.scan_store(slot)
  listing = old_tree.listing()
  recipe = step.undo(listing, listed)
  plan = Plan {
    version,
    own_paths: step.own_paths_after(listing, recipe, listed),
    own_folders: step.own_folders_after(listing, listed),
    recipe,
    source: :earlier_tree,
  }

  begin(slot, current, plan, old_tree, earlier_tree)
  plan
}

// Reads what each of the store's last two releases had in it.
fn step_of(
  fleet: Fleet,
  take before: Listing,
  installed_before: Installed?,
  installed: Installed,
) -> Step {
  release = releases.manifest_for(fleet, installed.version).listing()
  had = releases.listing_in_store(fleet, installed_before, release)
  charge_before = ownership.charge_of(had, installed_before)
  Step { before, installed_before, charge_before, release, installed }
}

fn no_tree() -> Problem { Problem { message: "no earlier tree is kept" } }

// Ends the trial with the earlier files in place.
pub fn record_pass(slot: Slot, record: Record, store: Store, plan: Plan) {
  // The store is recorded as having the planned version, and can go back no further.
  claim before keep(_, saved) {
    saved.installed?.version == plan.version and saved.earlier is none
  }

  // Under that version, the store's own folders are recorded as planned.
  claim before keep(_, saved) {
    saved.installed is none or saved.installed?.own_folders == plan.own_folders
  }

  // Only a failure of the planned version is forgotten, and `swap_in` refuses a withdrawn one.
  claim before keep(_, saved) {
    every version, failure in record.failures {
      plan.version == version or saved.failures.get(version) == failure
    }
  }

  var passed = Record { ..record, installed: plan.installed_in(store), earlier: none }
  if plan.version is some(version) {
    passed.failures.swap_remove(version)  // It may have been rolled out again, and failed.
  } else {
    passed.has_gone_back = true
  }

  keep(slot, passed)
}
