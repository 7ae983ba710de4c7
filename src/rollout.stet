// Takes a release through its waves.
import printf
import tasks
import ./fleet { Fleet, Rollout }
import ./planning { SmallSize }
import ./problems { Problem }
import ./steering { Progress, Wave }
import ./stores { Store }
import ./trials { Delivery, Outcome }

pub data Pace { small: SmallSize, jobs: Jobs }
pub type Jobs = Int where it >= 1

// Reads the results that earlier runs saved.
pub fn progress_of(fleet: Fleet, chain: [Store], version: Str) -> Progress {
  var progress = Progress {}
  for store in chain {
    record = fleet.slot(store.name).load()
    if record.installed is some(installed) and installed.version == version {
      progress.passed.push(Store { ..store, equipment: installed.equipment })
    } else if record.failures.get(version) is some(failure) {
      progress.failed.push(Store { ..store, equipment: failure.equipment })
    } else {
      progress.waiting.push(store)
    }
  }

  progress
}

type Run { delivery: read Delivery, pace: Pace, progress: Progress, rollout: Rollout }

// Returns whether every store has the release.
pub fn run(delivery: Delivery, chain: [Store], pace: Pace) -> Bool {
  rollout = Rollout { version: delivery.release.version }
  delivery.fleet.save_rollout(rollout)
  progress = progress_of(delivery.fleet, chain, rollout.version)

  var this = Run { delivery, pace, progress, rollout }, number = 0
  loop {
    wave = this.progress.next_wave(pace.small)
    if wave.stores.is_empty() { return this.progress.passed.size == chain.size }

    number += 1
    purpose = if wave.is_probe { ", to narrow down a cause" } else { "" }
    Console.print("wave {number}{purpose}: {stores.names_of(wave.stores)}")
    this.send(wave)
  }
}

// A small wave always finishes, since its results are the evidence. A large one stops at a failure.
fn Run.send(edit self, wave: Wave) {
  (failed_before, blocked_before) = (@progress.failed.size, @rollout.blocked.size)
  var tried = Set<Text>()
  for batch in wave.stores.chunks(@pace.jobs) {
    @send_together(batch)
    for store in batch { tried.add(store.name) }
    if wave.stores.size > @pace.small and @progress.failed.size > failed_before { break }
  }

  @progress.waiting.retain(store => not tried.has(store.name))
  if @rollout.blocked.size > blocked_before { @delivery.fleet.save_rollout(@rollout) }
}

type Ending = finished(Outcome) | broke_off(message: Text)

// An error in one store lets the others finish, so that no error can hide another.
fn Run.send_together(edit self, batch: [Store]) {
  endings = tasks.map(batch, store => {
    Ending.finished(@delivery.give_to(store)) catch e { Ending.broke_off("{e}") }
  })

  var messages = List<Text>()
  for at, ending in endings {
    match ending {
      :finished(outcome) => @note(batch[at], outcome)
      :broke_off(message) => messages.push_unique(message)
    }
  }

  if not messages.is_empty() { fail Problem { message: messages.join("; ") } }
}

fn Run.note(edit self, store: Store, outcome: Outcome) {
  match outcome {
    :passed => @progress.passed.push(store)
    :failed(reason) => {
      tell("{store.name} failed, and has its old tree back: {reason}")
      @progress.failed.push(store)
    }
    :blocked(reason) => {
      tell("{store.name} was left as it was: {reason}")
      @rollout.blocked[store.name] = reason
    }
  }
}

// The line may quote a check's output or a file's name.
fn tell(line: Str) { Console.print("  {printf.replace_control_chars(line)}") }
