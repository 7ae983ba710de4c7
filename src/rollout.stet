// Takes a release through its waves.
import printf
import tasks
import ./fleet { Fleet }
import ./planning { SmallSize }
import ./steering { Progress, Wave }
import ./stores { Store }
import ./trials { Delivery, Outcome }

pub data Pace { small: SmallSize, jobs: Jobs }
pub type Jobs = Int where it >= 1

// Reads the results that earlier runs saved.
pub fn progress_of(fleet: Fleet, chain: [Store], version: Str) -> Progress {
  var progress = Progress {}
  for store in chain {
    record = fleet.slot(store.name).load()
    if record.installed is some(installed) and installed.version == version {
      progress.passed.push(Store { ..store, equipment: installed.equipment })
    } else if record.failures.get(version) is some(failure) {
      progress.failed.push(Store { ..store, equipment: failure.equipment })
    } else {
      progress.waiting.push(store)
    }
  }

  progress
}

// Returns whether every store has the release.
pub fn run(delivery: Delivery, chain: [Store], pace: Pace) -> Bool {
  var progress = progress_of(delivery.fleet, chain, delivery.release.version), number = 0
  loop {
    wave = progress.next_wave(pace.small)
    if wave.stores.is_empty() { return progress.passed.size == chain.size }

    number += 1
    purpose = if wave.is_probe { ", to narrow down a cause" } else { "" }
    Console.print("wave {number}{purpose}: {wave.stores.map(store => store.name).join(", ")}")
    run_wave(delivery, wave, pace, edit progress)
  }
}

// A small wave always finishes, since its results are the evidence. A large one stops at a failure.
fn run_wave(delivery: Delivery, wave: Wave, pace: Pace, edit progress: Progress) {
  failed_before = progress.failed.size
  var tried = Set<Text>()
  for batch in wave.stores.chunks(pace.jobs) {
    outcomes = tasks.map(batch, store => delivery.give_to(store))
    for at, store in batch {
      tried.add(store.name)
      note(store, outcomes[at], edit progress)
    }

    if wave.stores.size > pace.small and progress.failed.size > failed_before { break }
  }

  progress.waiting.retain(store => not tried.has(store.name))
}

fn note(store: Store, outcome: Outcome, edit progress: Progress) {
  match outcome {
    :passed => progress.passed.push(store)
    :failed(reason) => {
      Console.print("  {store.name} failed, and has its old tree back: {shown(reason)}")
      progress.failed.push(store)
    }
    :blocked(reason) => Console.print("  {store.name} was left as it was: {shown(reason)}")
  }
}

// A reason may quote a check's output or a file's name.
fn shown(reason: Str) -> Text { printf.replace_control_chars(reason) }
