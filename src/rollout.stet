// Takes a release through its waves.
import tasks
import ./planning { SmallSize }
import ./stores { Store }
import ./trials { Delivery, Outcome }

pub data Pace { small: SmallSize, jobs: Int }

// Stops after the first wave that a store doesn't pass. Returns whether every store has the
// release.
pub fn run(delivery: Delivery, chain: [Store], pace: Pace) -> Bool {
  var passed = List<Store>(), waiting = List<Store>(), number = 0
  for store in chain {
    if delivery.fleet.slot(store.name).load().installed?.version == delivery.release.version {
      passed.push(store)
    } else {
      waiting.push(store)
    }
  }

  while not waiting.is_empty() {
    wave = planning.next_wave(waiting, passed, pace.small)
    number += 1
    Console.print("wave {number}: {wave.map(store => store.name).join(", ")}")
    outcomes = tasks.map(wave, max_tasks: pace.jobs, store => delivery.give_to(store))
    if outcomes.any(outcome => outcome is not :passed) { return false }
    passed.extend(wave)
    waiting.retain(store => not wave.has(store))
  }

  true
}
