// Takes one store back to what it had before its release, by a trial like any other.
import io
import tasks
import ./checks { Check }
import ./disk/trees
import ./fleet { Fleet, Installed, Record, Slot, unknown_version }
import ./listings { Listing }
import ./merging { Clash }
import ./ownership
import ./previous
import ./problems { Problem }
import ./releases
import ./stores { Store }
import ./trial_steps { Plan }
import ./trials { Outcome }
import ./withdrawal_recipe { Step }

pub data Recall { fleet: Fleet, version: Text, listed: List<Text>, check: Check }

// The store has gone back if it passed, and otherwise keeps the version.
pub fn Recall.take_from(self, store: Store) -> Outcome {
  // However the trial ends, its old tree is put back unless the new one has been kept.
  claim after Recall.try_out(_, tried, _) returned _ { trial_steps.put_back(_, tried) called }
  claim after Recall.try_out(_, tried, _) failed _ { trial_steps.put_back(_, tried) called }
  claim if succeeds { trial_steps.put_back never failed }
  claim if succeeds {
    Recall.try_out(_, @fleet.slot(store.name), store) returned result
  }

  // A failure counts against no earlier version.
  claim trial_steps.save_failure never called

  slot = @fleet.slot(store.name)
  outcome = @try_out(slot, store) catch e {
    trial_steps.put_back(@fleet, slot)
    fail e
  }

  trial_steps.put_back(@fleet, slot)
  outcome
}

fn Recall.try_out(self, slot: Slot, store: Store) -> Outcome {
  // A store only stays on the earlier tree if its check has passed there.
  claim before trial_steps.keep(kept, _) { Check.run(_, kept, _, _) returned :passed }
  claim if succeeds { (result is :passed) == trial_steps.keep returned _ }
  claim before Check.run(_, checked, _, _) { trial_steps.begin(checked, _, _, _, _) returned _ }

  // It's then recorded as having the version that it had before, and can go back no further.
  claim before trial_steps.keep(_, saved) {
    Slot.load(slot) returned _
      and last Recall.swap_in(_, _, record) returned _
      and record.earlier is some(earlier)
      and saved.installed?.version == earlier.installed?.version
      and saved.earlier is none
  }

  // Under that version, the store's own folders are recorded as planned.
  claim before trial_steps.keep(_, saved) {
    last Recall.swap_in(_, _, _) returned plan
      and (saved.installed is none or saved.installed?.own_folders == plan.own_folders)
  }

  // No withdrawal is forgotten.
  claim before trial_steps.keep(_, saved) {
    last Recall.swap_in(_, _, record) returned _ and every version, failure in record.failures {
      not failure.is_withdrawal or saved.failures.get(version) == failure
    }
  }

  var record = slot.load()
  plan = @swap_in(slot, record) catch e {
    if tasks.is_canceled() { fail Problem { message: "interrupted" } }
    return :blocked(match e {
      Clash(clash) => clash.obstacle()
      io.Error(error) => error.unquoted()
      Problem(problem) => problem.message
    })
  }

  verdict = @check.run(slot, store.name, plan.version else unknown_version)
  if verdict is :failed(reason) { return :failed(reason) }

  (record.installed, record.earlier) = (none, none)
  if plan.version is some(version) {
    record.installed = Installed {
      version,
      equipment: store.equipment,
      own_paths: plan.own_paths,
      own_folders: plan.own_folders,
    }

    record.failures.swap_remove(version)  // It may have been rolled out again, and failed.
  } else {
    record.has_gone_back = true
  }

  trial_steps.keep(slot, record)
  :passed
}

// Fails with whatever blocks the store.
fn Recall.swap_in(self, slot: Slot, record: Record) -> Plan {
  // No store is given a version that was withdrawn from it.
  claim before trial_steps.begin(_, _, plan, _, _) {
    record.earlier is some(earlier)
      and plan.version == earlier.installed?.version
      and every version, failure in record.failures {
        not failure.is_withdrawal or plan.version != version
      }
  }

  // What goes in is what `undo` planned, for what's listed now and was when the release went in.
  claim before trial_steps.begin(_, _, plan, _, _) {
    last Step.undo(step, _, given) returned planned
      and identical(plan.recipe, planned)
      and given == @listed
      and record.installed == step.installed
      and record.earlier?.installed == step.installed_before
  }

  // The earlier release gets charge of no folder that's the store's own now, or was under it.
  claim before trial_steps.begin(_, _, plan, _, _) {
    last Step.undo(step, store, listed) returned _
      and step.keeps_own_folders(store, listed, plan.own_folders)
  }

  claim trial_steps.begin.calls.size <= 1

  current = previous.move_out_of_spare(slot, record)
  (some(installed), some(earlier)) = (current.installed, current.earlier) else fail no_tree()
  earlier_tree = trees.scan(previous.open(slot, earlier) else fail no_tree())
  step = step_of(@fleet, earlier_tree.listing(), earlier.installed, installed)

  // The operator may have moved files out of an original, and they'd be taken for the release's.
  if step.replaced().count((_, kind) => kind is not :folder) < earlier.replaced_count {
    fail no_tree()
  }

  version = earlier.installed?.version
  if version is some(name) and record.failures.get(name)?.is_withdrawal == true {
    fail Problem { message: "{name} was withdrawn here" }
  }

  old_tree = trial_steps.scan_store(slot)
  listing = old_tree.listing()
  recipe = step.undo(listing, @listed)
  plan = Plan {
    version,
    own_paths: step.own_paths_after(listing, recipe, @listed),
    own_folders: step.own_folders_after(listing, @listed),
    recipe,
    source: :earlier_tree,
  }

  trial_steps.begin(slot, current, plan, old_tree, earlier_tree)
  plan
}

// Reads what each of the store's last two releases had in it.
fn step_of(
  fleet: Fleet,
  take before: Listing,
  installed_before: Installed?,
  installed: Installed,
) -> Step {
  release = releases.manifest_for(fleet, installed.version).listing()
  had = releases.listing_in_store(fleet, installed_before, release)
  charge_before = ownership.charge_of(had, installed_before)
  Step { before, installed_before, charge_before, release, installed }
}

fn no_tree() -> Problem { Problem { message: "no earlier tree is kept" } }
