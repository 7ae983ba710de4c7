// Takes a release back from the stores that have it.
import tasks
import ./fleet { Failure, Fleet, Rollout, Slot }
import ./going_back { Recall }
import ./planning { keeps_partners_apart }
import ./problems { Problem }
import ./rollout { Ending, Jobs }
import ./stores { Store }
import ./trials

// The stores that have this version, or just those of them that are named, if any are.
pub fn choose(fleet: Fleet, chain: [Store], version: Str, names: [Text]) -> List<Store> {
  claim if succeeds {
    every store in result {
      chain.has(store)
        and (names.is_empty() or names.has(store.name))
        and any Slot.load(slot) returned record {
          identical(slot, fleet.slot(store.name)) and record.installed?.version == version
        }
    }
  }

  claim if succeeds {
    every store in chain {
      result.has(store)
        or not (names.is_empty() or names.has(store.name))
        or any Slot.load(slot) returned record {
          identical(slot, fleet.slot(store.name)) and record.installed?.version != version
        }
    }
  }

  var chosen = List<Store>()
  for store in chain {
    if not (names.is_empty() or names.has(store.name)) { continue }
    if fleet.slot(store.name).load().installed?.version == version { chosen.push(store) }
  }

  chosen
}

// Returns whether every chosen store has gone back.
pub fn run(recall: Recall, chosen: [Store], jobs: Jobs) -> Bool {
  // No tree changes until every chosen store is recorded as having failed.
  claim before send(_, _, _) {
    every store in chosen { is_recorded(recall.fleet, store, recall.version) }
  }

  claim before send(_, wave, limit) {
    keeps_partners_apart(wave) and limit == jobs and every store in wave { chosen.has(store) }
  }

  record_failures(recall.fleet, chosen, recall.version)
  var waiting = copy chosen, number = 0, is_complete = true
  while not waiting.is_empty() {
    wave = planning.widest_wave(waiting)
    number += 1
    Console.print("wave {number}: {stores.names_of(wave)}")
    if not send(recall, wave, jobs) { is_complete = false }

    names = Set.of(wave.map(store => store.name))
    waiting.retain(store => not names.has(store.name))
  }

  is_complete
}

// Returns whether every store of the wave has gone back.
fn send(recall: Recall, wave: [Store], jobs: Jobs) -> Bool {
  var is_complete = true
  for batch in wave.chunks(jobs) {
    var messages = List<Text>()
    for at, ending in take_from_each(recall, batch) {
      match ending {
        :finished(:passed) => {}
        :finished(:failed(reason) | :blocked(reason)) => {
          rollout.tell("{batch[at].name} kept {recall.version}: {reason}")
          is_complete = false
        }
        :broke_off(message) => messages.push_unique(message)
      }
    }

    if not messages.is_empty() { fail Problem { message: messages.join("; ") } }
  }

  is_complete
}

// An error in one store lets the others finish, so that no error can hide another.
fn take_from_each(recall: Recall, batch: [Store]) -> List<Ending> {
  tasks.map(batch, store => {
    Ending.finished(recall.take_from(store)) catch e { Ending.broke_off("{e}") }
  })
}

// Records each store as having failed the version, which becomes the one that's reported.
fn record_failures(fleet: Fleet, chosen: [Store], version: Str) {
  claim if succeeds {
    every store in chosen { is_recorded(fleet, store, version) }
  }

  for store in chosen {
    failure = Failure { equipment: store.equipment, reason: "withdrawn", is_withdrawal: true }
    trials.save_failure(fleet.slot(store.name), version, failure)
  }

  fleet.save_rollout(Rollout { version })
}

spec fn is_recorded(fleet: Fleet, store: Store, version: Str) -> Bool {
  any Slot.save(slot, saved) returned _ {
    identical(slot, fleet.slot(store.name))
      and saved.failures.get(version) is some(failure)
      and failure.is_withdrawal
      and failure.equipment == store.equipment
  }
}
