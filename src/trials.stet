// Tries a new tree in one store: puts it in place, runs the check, and then keeps it or puts the
// old one back.
//
// A rollout and a withdrawal differ in how the tree is planned and in what a pass records. Those
// parts are in rollout_trial.stet and withdrawal_trial.stet.
import io
import tasks
import ./checks { Check }
import ./fleet { Failure, Fleet, Record, Slot, unknown_version }
import ./merging { Clash }
import ./problems { Problem }
import ./releases { Release }
import ./rollout_trial { Replaced }
import ./stores { Store }
import ./trial_steps { Plan, keep, put_back, save_failure }
import ./withdrawal_trial

// What all of a run's trials have in common. `listed` is what local.txt had when the run began.
pub data Setup { fleet: Fleet, direction: Direction, listed: List<Text>, check: Check }

pub type Direction =
  | forward(Release)
  | back  // to whatever each store had before its release

// A store is blocked if it couldn't be given the new tree, which says nothing about its equipment.
pub type Outcome = passed | failed(reason: Text) | blocked(reason: Text)

pub fn run(setup: Setup, store: Store) -> Outcome {
  // However the trial ends, its old tree is put back unless the new one has been kept.
  claim after try_out(_, tried, _) returned _ { put_back(_, tried) called }
  claim after try_out(_, tried, _) failed _ { put_back(_, tried) called }
  claim if succeeds { put_back never failed }

  // The outcome is that of this store's trial, and is what the check said.
  claim if succeeds {
    try_out(_, setup.fleet.slot(store.name), store) returned result
  }

  claim if succeeds {
    match result {
      :passed => Check.run(_, setup.fleet.slot(store.name), _, _) returned :passed
      :failed(reason) => Check.run(_, setup.fleet.slot(store.name), _, _) returned :failed(reason)
      :blocked(_) => Check.run never called
    }
  }

  // A release's pass or failure is saved, with the store's equipment.
  claim if succeeds and setup.direction is :forward(release) {
    match result {
      :passed => any Slot.save(place, saved) returned _ {
        identical(place, setup.fleet.slot(store.name))
          and saved.trial is none
          and saved.installed is some(installed)
          and installed.version == release.version
          and installed.equipment == store.equipment
          and installed.own_paths == setup.listed
      }
      :failed(reason) => any Slot.save(place, saved) returned _ {
        identical(place, setup.fleet.slot(store.name))
          and saved.failures.get(release.version) == Failure { equipment: store.equipment, reason }
      }
      :blocked(_) => keep never called
    }
  }

  // The put-back may be slow, fail or be killed, so a failure is saved first if the disk lets it.
  claim before put_back(_, tried) {
    if setup.direction is :forward(release) {
      every try_out(_, _, _) returned outcome {
        outcome is not :failed(_)
          or Slot.load(tried) failed _
          or Slot.save(tried, _) failed _
          or any Slot.save(place, saved) returned _ {
            identical(place, tried) and saved.failures.has(release.version)
          }
      }
    }
  }

  // A failure on the way back counts against no earlier version.
  claim if setup.direction is :back { save_failure never called }

  slot = setup.fleet.slot(store.name)
  outcome = try_out(setup, slot, store) catch e {
    put_back(setup.fleet, slot)
    fail e
  }

  if setup.direction is :forward(release) and outcome is :failed(reason) {
    failure = Failure { equipment: store.equipment, reason }
    put_back_failed(setup.fleet, slot, release.version, failure)
  } else {
    put_back(setup.fleet, slot)
  }

  outcome
}

// A full disk mustn't keep the tree from going back, so the save may have to wait for that.
fn put_back_failed(fleet: Fleet, slot: Slot, version: Str, failure: Failure) {
  is_saved = {
    save_failure(slot, version, failure)
    true
  } catch _ {
    false
  }

  put_back(fleet, slot)
  if not is_saved { save_failure(slot, version, failure) }
}

// Leaves the trial open unless it passes.
fn try_out(setup: Setup, slot: Slot, store: Store) -> Outcome {
  // What's checked is the new tree, and a store only keeps it if the check has passed there.
  claim before Check.run(_, checked, _, _) {
    swap_in(_, checked, _) returned _ and trial_steps.begin(checked, _, _, _, _) returned _
  }

  claim before keep(kept, _) { Check.run(_, kept, _, _) returned :passed }
  claim if succeeds { (result is :passed) == keep returned _ }

  // The store goes the way that the run does, around the files that were listed.
  claim before rollout_trial.swap_in(_, _, _, _, listed) {
    setup.direction is :forward(_) and listed == setup.listed
  }

  claim before withdrawal_trial.swap_in(_, _, _, listed) {
    setup.direction is :back and listed == setup.listed
  }

  // A pass is recorded from the record that the trial began with, and the plan that went in.
  claim before rollout_trial.record_pass(_, record, _, plan, replaced) {
    last rollout_trial.swap_in(_, _, began_with, _, _) returned swapped
      and identical((began_with, swapped), (record, (plan, replaced)))
  }

  claim before withdrawal_trial.record_pass(_, record, _, plan) {
    Slot.load(slot) returned _
      and last withdrawal_trial.swap_in(_, _, began_with, _) returned swapped
      and identical((began_with, swapped), (record, plan))
  }

  // No pass forgets a withdrawal, and a store that goes back gets the version that it had before.
  claim before keep(_, saved) {
    last swap_in(_, _, record) returned _ and every version, failure in record.failures {
      not failure.is_withdrawal or saved.failures.get(version) == failure
    }
  }

  claim before keep(_, saved) {
    last swap_in(_, _, record) returned _
      and if setup.direction is :back {
        record.earlier is some(earlier) and saved.installed?.version == earlier.installed?.version
      }
  }

  record = slot.load()
  swap = swap_in(setup, slot, record) catch e {
    // These two aren't this store's trouble, and end the run.
    if tasks.is_canceled() { fail Problem { message: "interrupted" } }
    if setup.direction is :forward(release) { release.tree.check_unchanged() }

    return :blocked(match e {
      Clash(clash) => clash.obstacle()
      io.Error(error) => error.unquoted()
      Problem(problem) => problem.message
    })
  }

  verdict = setup.check.run(slot, store.name, swap.version() else unknown_version)
  if verdict is :failed(reason) { return :failed(reason) }

  match swap {
    :forward(plan, replaced) => rollout_trial.record_pass(slot, record, store, plan, replaced)
    :back(plan) => withdrawal_trial.record_pass(slot, record, store, plan)
  }

  :passed
}

// The tree that has gone in, with all that a pass has to record.
type Swap = forward(Plan, Replaced) | back(Plan)

fn Swap.version(self) -> Text? {
  match self {
    :forward(plan, _) | :back(plan) => plan.version
  }
}

// Fails with whatever blocks the store.
fn swap_in(setup: Setup, slot: Slot, record: Record) -> Swap {
  claim trial_steps.begin.calls.size <= 1

  match setup.direction {
    :forward(release) => {
      (plan, replaced) = rollout_trial.swap_in(setup.fleet, slot, record, release, setup.listed)
      :forward(plan, replaced)
    }
    :back => :back(withdrawal_trial.swap_in(setup.fleet, slot, record, setup.listed))
  }
}
