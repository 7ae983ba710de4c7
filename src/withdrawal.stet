// Takes a release back from the stores that have it.
import ./batches { Jobs }
import ./fleet { Failure, Fleet, Rollout, Slot }
import ./planning { keeps_partners_apart }
import ./stores { Store }
import ./trial_steps
import ./trials { Outcome, Setup }

// The stores that have this version, or just those of them that are named, if any are.
pub fn choose(fleet: Fleet, chain: [Store], version: Str, names: [Text]) -> List<Store> {
  claim if succeeds {
    every store in result {
      chain.has(store)
        and (names.is_empty() or names.has(store.name))
        and any Slot.load(slot) returned record {
          identical(slot, fleet.slot(store.name)) and record.installed?.version == version
        }
    }
  }

  claim if succeeds {
    every store in chain {
      result.has(store)
        or not (names.is_empty() or names.has(store.name))
        or any Slot.load(slot) returned record {
          identical(slot, fleet.slot(store.name)) and record.installed?.version != version
        }
    }
  }

  var chosen = List<Store>()
  for store in chain {
    if not (names.is_empty() or names.has(store.name)) { continue }
    if fleet.slot(store.name).load().installed?.version == version { chosen.push(store) }
  }

  chosen
}

// Returns whether every chosen store has gone back.
pub fn run(setup: Setup, version: Str, chosen: [Store], jobs: Jobs) -> Bool {
  // Each of its trials has this setup, so none of them gives a store a release.
  claim before trials.run(given, _) { identical(given, setup) }

  // No tree changes until every chosen store is recorded as having failed.
  claim before send(_, _, _, _) {
    every store in chosen { is_recorded(setup.fleet, store, version) }
  }

  claim before send(_, _, wave, limit) {
    keeps_partners_apart(wave) and limit == jobs and every store in wave { chosen.has(store) }
  }

  // Each chosen store is tried, whatever happens to the others, and the answer is what they said.
  claim if succeeds {
    every store in chosen { was_tried(store.name) }
  }

  claim if succeeds { result == has_each_gone_back() }

  // An error in a trial, such as a store that couldn't be put back, ends the run.
  claim if succeeds { trials.run never failed }

  record_failures(setup.fleet, chosen, version)
  var waiting = copy chosen, number = 0, is_complete = true
  while not waiting.is_empty() {
    invariant every store in chosen { waiting.has(store) or was_tried(store.name) }

    wave = planning.widest_wave(waiting)
    number += 1
    Console.print("wave {number}: {stores.names_of(wave)}")
    if not send(setup, version, wave, jobs) { is_complete = false }

    names = Set.of(wave.map(store => store.name))
    waiting.retain(store => not names.has(store.name))
  }

  is_complete
}

spec fn was_tried(name: Str) -> Bool {
  any trials.run(_, store) returned _ { store.name == name }
}

spec fn has_each_gone_back() -> Bool {
  every trials.run(_, _) returned outcome { outcome is :passed }
}

// Returns whether every store of the wave has gone back.
fn send(setup: Setup, version: Str, wave: [Store], jobs: Jobs) -> Bool {
  claim before batches.try_each(_, batch) {
    batch.size <= jobs and every store in batch { wave.has(store) }
  }

  claim if succeeds { trials.run never failed }
  claim if succeeds {
    result == has_each_gone_back() and every store in wave { was_tried(store.name) }
  }

  var is_complete = true, done: Size = 0
  while done < wave.size {
    batch = wave[done..].first_items(jobs)
    done += batch.size
    outcomes = batches.try_together(setup, batch, outcome => remark_on(outcome, version))
    if outcomes.any(outcome => outcome is not :passed) { is_complete = false }
  }

  is_complete
}

fn remark_on(outcome: Outcome, version: Str) -> Text? {
  match outcome {
    :passed => none
    :failed(reason) | :blocked(reason) => "kept {version}: {reason}"
  }
}

// Records each store as having failed the version, which becomes the one that's reported.
fn record_failures(fleet: Fleet, chosen: [Store], version: Str) {
  claim if succeeds {
    every store in chosen { is_recorded(fleet, store, version) }
  }

  for store in chosen {
    failure = Failure { equipment: store.equipment, reason: "withdrawn", is_withdrawal: true }
    trial_steps.save_failure(fleet.slot(store.name), version, failure)
  }

  fleet.save_rollout(Rollout { version })
}

spec fn is_recorded(fleet: Fleet, store: Store, version: Str) -> Bool {
  any Slot.save(slot, saved) returned _ {
    identical(slot, fleet.slot(store.name))
      and saved.failures.get(version) is some(failure)
      and failure.is_withdrawal
      and failure.equipment == store.equipment
  }
}
