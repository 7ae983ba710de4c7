// Chooses the stores of each wave.
import ./stores { Store, Trait, are_partners, has_each_store_once }

// The most stores that a small wave may have.
pub type SmallSize = Int where it >= 1

// The names of the stores that go before any other, in the order that the operator gave them.
pub type Pilots = Set<Text>

pub spec fn keeps_partners_apart(wave: [Store]) -> Bool {
  every i in 0..wave.size {
    every j in 0..i {
      not wave[i].covers.has(wave[j].name) and not wave[j].covers.has(wave[i].name)
    }
  }
}

pub spec fn has_only_passed_equipment(wave: [Store], passed: [Store]) -> Bool {
  every store in wave {
    every item in store.equipment {
      any earlier in passed { earlier.equipment.has(item) }
    }
  }
}

// Waves are small until all of the waiting stores' equipment has passed somewhere.
pub fn next_wave(waiting: [Store], passed: [Store], small: SmallSize) -> List<Store> {
  claim keeps_partners_apart(result)
  claim has_each_store_once(result)
  claim result.size <= max(small, 2 * passed.size)
  claim result.size <= small or has_only_passed_equipment(result, passed)
  claim every store in result { waiting.has(store) }
  claim result.is_empty() == waiting.is_empty()

  proven = equipment_of(passed)
  if waiting.all(store => store.equipment.all(item => proven.has(item))) {
    bulk_wave(waiting, max(small, 2 * passed.size))
  } else {
    covering_wave(waiting, proven, small)
  }
}

// Each waiting pilot joins in turn, unless it's a member's partner, or would make a large wave that
// has untried equipment. It's empty once no pilot is waiting.
pub fn pilot_wave(
  waiting: [Store],
  passed: [Store],
  small: SmallSize,
  pilots: Pilots,
) -> List<Store> {
  claim keeps_partners_apart(result) and has_each_store_once(result)
  claim result.size <= small or has_only_passed_equipment(result, passed)
  claim every store in result { waiting.has(store) and pilots.has(store.name) }
  claim result.is_empty() == every store in waiting { not pilots.has(store.name) }

  proven = equipment_of(passed)
  var wave = List<Store>(), may_be_large = true
  for store in pilots_among(waiting, pilots) {
    invariant if may_be_large {
      has_only_passed_equipment(wave, passed)
    } else {
      wave.size <= small
    }

    is_proven = store.equipment.all(item => proven.has(item))
    if (wave.size < small or (may_be_large and is_proven)) and can_join(store, wave) {
      wave.push(store)
      may_be_large = may_be_large and is_proven
    }
  }

  wave
}

fn pilots_among(stores: [Store], pilots: Pilots) -> List<Store> {
  claim every store: Store {
    result.has(store) == (stores.has(store) and pilots.has(store.name))
  }

  stores
    .filter(store => pilots.has(store.name))
    .sorted_by(store => pilots.position(store.name) else panic("only pilots are left"))
}

// The waves that a release takes if every check passes.
pub fn all_waves(stores: [Store], small: SmallSize, pilots: Pilots) -> List<List<Store>> {
  var waves = List<List<Store>>(), waiting = copy stores, passed = List<Store>()
  while not waiting.is_empty() {
    wave = if waiting.any(store => pilots.has(store.name)) {
      pilot_wave(waiting, passed, small, pilots)
    } else {
      next_wave(waiting, passed, small)
    }

    names = Set.of(wave.map(store => store.name))
    waiting.retain(store => not names.has(store.name))
    passed.extend(wave)
    waves.push(wave)
  }

  waves
}

// The next wave of a withdrawal, which has no limit on its size.
pub fn widest_wave(waiting: [Store]) -> List<Store> {
  claim keeps_partners_apart(result) and has_each_store_once(result)
  claim every store in result { waiting.has(store) }
  claim result.is_empty() == waiting.is_empty()

  bulk_wave(waiting, waiting.size)
}

fn equipment_of(stores: [Store]) -> Set<Trait> {
  claim every item in result {
    any store in stores { store.equipment.has(item) }
  }

  var equipment = Set<Trait>()
  for store in stores {
    for item in store.equipment { equipment.add(item) }
  }

  equipment
}

fn can_join(store: Store, wave: [Store]) -> Bool {
  wave.all(member => member.name != store.name and not are_partners(member, store))
}

fn bulk_wave(waiting: [Store], limit: Int) -> List<Store> {
  claim keeps_partners_apart(result) and has_each_store_once(result)

  var wave = List<Store>()
  for store in waiting {
    if wave.size < limit and can_join(store, wave) { wave.push(store) }
  }

  wave
}

// Each place goes to the store whose untried equipment the most stores are waiting for.
fn covering_wave(waiting: [Store], proven: Set<Trait>, limit: Int) -> List<Store> {
  claim keeps_partners_apart(result) and has_each_store_once(result)

  var demand = untried_demand(waiting, proven), wave = List<Store>()
  while wave.size < limit {
    best = best_addition(waiting, wave, demand) else break
    if not wave.is_empty() and gain(best, demand) == 0 { break }
    for item in best.equipment { demand.swap_remove(item) }
    wave.push(best)
  }

  wave
}

// How many of the stores have each piece of equipment that hasn't passed.
fn untried_demand(waiting: [Store], proven: Set<Trait>) -> Map<Trait, Int> {
  var demand = Map<Trait, Int>()
  for store in waiting {
    for item in store.equipment {
      if not proven.has(item) { demand.increment(item) }
    }
  }

  demand
}

fn best_addition(waiting: [Store], wave: [Store], demand: Map<Trait, Int>) -> Store? {
  claim if result is some(store) { can_join(store, wave) }

  var best: Store? = none, best_gain = 0
  for store in waiting {
    store_gain = gain(store, demand)
    if (best is none or store_gain > best_gain) and can_join(store, wave) {
      (best, best_gain) = (store, store_gain)
    }
  }

  best
}

fn gain(store: Store, demand: Map<Trait, Int>) -> Int {
  store.equipment.filter_map(item => demand.get(item)).sum()
}
