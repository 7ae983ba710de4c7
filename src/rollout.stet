// Takes a release through its waves.
import printf
import tasks
import ./fleet { Fleet, Rollout }
import ./planning { SmallSize }
import ./problems { Problem }
import ./steering { Progress, Wave }
import ./stores { Store }
import ./trials { Delivery, Outcome }

pub data Pace { small: SmallSize, jobs: Jobs }
pub type Jobs = Int where it >= 1

// Reads the results that earlier runs saved.
pub fn progress_of(fleet: Fleet, chain: [Store], rollout: Rollout) -> Progress {
  var progress = Progress {}
  for store in chain {
    if rollout.skipped.has(store.name) { continue }
    record = fleet.slot(store.name).load()
    if record.installed is some(installed) and installed.version == rollout.version {
      progress.passed.push(Store { ..store, equipment: installed.equipment })
    } else if record.failures.get(rollout.version) is some(failure) {
      progress.failed.push(Store { ..store, equipment: failure.equipment })
    } else {
      progress.waiting.push(store)
    }
  }

  progress
}

// Makes the stores that failed with this version wait for it again.
pub fn forget_failures(fleet: Fleet, chain: [Store], rollout: Rollout) {
  for store in progress_of(fleet, chain, rollout).failed {
    slot = fleet.slot(store.name)
    var record = slot.load()
    record.failures.swap_remove(rollout.version)
    slot.save(record)
  }
}

type Run {
  delivery: read Delivery,
  chain: [Store],
  pace: Pace,
  progress: Progress,
  rollout: Rollout,
}

// Returns whether every store that isn't skipped has the release.
pub fn run(delivery: Delivery, chain: [Store], rollout: Rollout, pace: Pace) -> Bool {
  var this = Run.new(delivery, chain, rollout, pace), number = 0
  loop {
    wave = this.progress.next_wave(pace.small)
    if wave.stores.is_empty() { return this.is_complete() }

    number += 1
    purpose = if wave.is_probe { ", to narrow down a cause" } else { "" }
    Console.print("wave {number}{purpose}: {stores.names_of(wave.stores)}")
    this.send(wave)
  }
}

fn Run.new(delivery: Delivery, chain: [Store], rollout: Rollout, pace: Pace) -> Run {
  delivery.fleet.save_rollout(rollout)
  Run { delivery, chain, pace, progress: progress_of(delivery.fleet, chain, rollout), rollout }
}

fn Run.is_complete(self) -> Bool {
  @progress.waiting.is_empty() and @progress.failed.is_empty() and @rollout.blocked.is_empty()
}

// A large wave stops at a failure. A small one goes on, since its results are the evidence, but
// without the stores that the failure rules out.
fn Run.send(edit self, wave: Wave) {
  (failed_before, blocked_before) = (@progress.failed.size, @rollout.blocked.size)
  var tried = Set<Text>()
  for chunk in wave.stores.chunks(@pace.jobs) {
    batch = chunk.filter(store => not @progress.rules_out(store))
    @send_together(batch)
    for store in batch { tried.add(store.name) }
    if wave.stores.size > @pace.small and @progress.failed.size > failed_before { break }
  }

  @progress.waiting.retain(store => not tried.has(store.name))

  // Their order settles a tie between causes, so it has to be the one that `progress_of` reads.
  if @progress.failed.size > failed_before {
    var places = Map<Text, Int>()
    for at, store in @chain { places[store.name] = at }
    @progress.failed.sort_by_int(store => places[store.name])
  }

  if @rollout.blocked.size > blocked_before { @delivery.fleet.save_rollout(@rollout) }
}

type Ending = finished(Outcome) | broke_off(message: Text)

// An error in one store lets the others finish, so that no error can hide another.
fn Run.send_together(edit self, batch: [Store]) {
  endings = tasks.map(batch, store => {
    Ending.finished(@delivery.give_to(store)) catch e { Ending.broke_off("{e}") }
  })

  var messages = List<Text>()
  for at, ending in endings {
    match ending {
      :finished(outcome) => @note(batch[at], outcome)
      :broke_off(message) => messages.push_unique(message)
    }
  }

  if not messages.is_empty() { fail Problem { message: messages.join("; ") } }
}

fn Run.note(edit self, store: Store, outcome: Outcome) {
  match outcome {
    :passed => @progress.passed.push(store)
    :failed(reason) => {
      tell("{store.name} failed, and has its old tree back: {reason}")
      @progress.failed.push(store)
    }
    :blocked(reason) => {
      tell("{store.name} was left as it was: {reason}")
      @rollout.blocked[store.name] = reason
    }
  }
}

// The line may quote a check's output or a file's name.
fn tell(line: Str) { Console.print("  {printf.replace_control_chars(line)}") }
