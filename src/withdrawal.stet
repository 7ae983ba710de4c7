// Takes a release back from the stores that have it.
import ./fleet { Failure, Fleet, Rollout, Slot }
import ./stores { Store }
import ./trials

// The stores that have this version, or just those of them that are named, if any are.
pub fn choose(fleet: Fleet, chain: [Store], version: Str, names: [Text]) -> List<Store> {
  claim if succeeds {
    every store in result {
      chain.has(store)
        and (names.is_empty() or names.has(store.name))
        and any Slot.load(slot) returned record {
          identical(slot, fleet.slot(store.name)) and record.installed?.version == version
        }
    }
  }

  claim if succeeds {
    every store in chain {
      result.has(store)
        or not (names.is_empty() or names.has(store.name))
        or any Slot.load(slot) returned record {
          identical(slot, fleet.slot(store.name)) and record.installed?.version != version
        }
    }
  }

  var chosen = List<Store>()
  for store in chain {
    if not (names.is_empty() or names.has(store.name)) { continue }
    if fleet.slot(store.name).load().installed?.version == version { chosen.push(store) }
  }

  chosen
}

// Records each store as having failed the version, which becomes the one that's reported.
pub fn record_failures(fleet: Fleet, chosen: [Store], version: Str) {
  claim if succeeds {
    every store in chosen { is_recorded(fleet, store, version) }
  }

  for store in chosen {
    failure = Failure { equipment: store.equipment, reason: "withdrawn", is_withdrawal: true }
    trials.save_failure(fleet.slot(store.name), version, failure)
  }

  fleet.save_rollout(Rollout { version })
}

spec fn is_recorded(fleet: Fleet, store: Store, version: Str) -> Bool {
  any Slot.save(slot, saved) returned _ {
    identical(slot, fleet.slot(store.name))
      and saved.failures.get(version) is some(failure)
      and failure.is_withdrawal
      and failure.equipment == store.equipment
  }
}
