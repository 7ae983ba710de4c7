// Takes a release through its waves.
import printf
import tasks
import ./fleet { Fleet, Installed, Record, Rollout, Slot }
import ./planning { SmallSize }
import ./problems { Problem }
import ./steering { Progress, Wave }
import ./stores { Store }
import ./trials { Delivery, Outcome }

pub data Pace { small: SmallSize, jobs: Jobs }
pub type Jobs = Int where it >= 1

// Whether the store is in the list that its record calls for.
spec fn is_filed(store: Store, record: Record, version: Str, progress: Progress) -> Bool {
  if record.installed is some(installed) and installed.version == version {
    progress.passed.has(Store { ..store, equipment: installed.equipment })
  } else if record.failures.get(version) is some(failure) {
    progress.failed.has(Store { ..store, equipment: failure.equipment })
  } else {
    progress.waiting.has(store)
  }
}

// Reads the results that earlier runs saved.
pub fn progress_of(fleet: Fleet, chain: [Store], rollout: Rollout) -> Progress {
  // No store is left out unless it's skipped, and no saved failure is overlooked.
  claim if succeeds {
    every store in chain {
      rollout.skipped.has(store.name)
        or any Slot.load(slot) returned record {
          identical(slot, fleet.slot(store.name))
            and is_filed(store, record, rollout.version, result)
        }
    }
  }

  // Only passes of this version count, with the equipment that was saved.
  claim if succeeds {
    every store in result.passed {
      any Slot.load(slot) returned record {
        identical(slot, fleet.slot(store.name))
          and record.installed == Installed { version: rollout.version, equipment: store.equipment }
      }
    }
  }

  claim if succeeds {
    every store in result.waiting { chain.has(store) and not rollout.skipped.has(store.name) }
  }

  var progress = Progress {}
  for store in chain {
    if rollout.skipped.has(store.name) { continue }
    record = fleet.slot(store.name).load()
    if record.installed is some(installed) and installed.version == rollout.version {
      progress.passed.push(Store { ..store, equipment: installed.equipment })
    } else if record.failures.get(rollout.version) is some(failure) {
      progress.failed.push(Store { ..store, equipment: failure.equipment })
    } else {
      progress.waiting.push(store)
    }
  }

  progress
}

// Makes the stores that failed with this version wait for it again.
pub fn forget_failures(fleet: Fleet, chain: [Store], rollout: Rollout) {
  for store in progress_of(fleet, chain, rollout).failed {
    slot = fleet.slot(store.name)
    var record = slot.load()
    record.failures.swap_remove(rollout.version)
    slot.save(record)
  }
}

type Run {
  delivery: read Delivery,
  chain: [Store],
  pace: Pace,
  progress: Progress,
  rollout: Rollout,
}

// Returns whether every store that isn't skipped has the release.
pub fn run(delivery: Delivery, chain: [Store], rollout: Rollout, pace: Pace) -> Bool {
  var this = Run.new(delivery, chain, rollout, pace), number = 0
  loop {
    wave = this.progress.next_wave(pace.small)
    if wave.stores.is_empty() { return this.is_complete() }

    number += 1
    purpose = if wave.is_probe { ", to narrow down a cause" } else { "" }
    Console.print("wave {number}{purpose}: {stores.names_of(wave.stores)}")
    this.send(wave)
  }
}

fn Run.new(delivery: Delivery, chain: [Store], rollout: Rollout, pace: Pace) -> Run {
  delivery.fleet.save_rollout(rollout)
  Run { delivery, chain, pace, progress: progress_of(delivery.fleet, chain, rollout), rollout }
}

fn Run.is_complete(self) -> Bool {
  @progress.waiting.is_empty() and @progress.failed.is_empty() and @rollout.blocked.is_empty()
}

// The claims judge a run by what its trials returned, and not by what it has noted.
spec fn was_tried(name: Str) -> Bool {
  any Delivery.give_to(_, store) returned _ { store.name == name }
}

spec fn has_passed(store: Store) -> Bool {
  any Delivery.give_to(_, tried) returned :passed { tried == store }
}

spec fn has_failed(store: Store) -> Bool {
  any Delivery.give_to(_, tried) returned :failed(_) { tried == store }
}

spec fn was_blocked(name: Str) -> Bool {
  any Delivery.give_to(_, store) returned :blocked(_) { store.name == name }
}

// Whether the run has the results that it had before, and those of the trials since, and no others.
spec fn Run.is_up_to_date(self, before: Run) -> Bool {
  has_passes = every store: Store {
    @progress.passed.has(store) == (before.progress.passed.has(store) or has_passed(store))
  }

  has_failures = every store: Store {
    @progress.failed.has(store) == (before.progress.failed.has(store) or has_failed(store))
  }

  has_blocks = every name: Text {
    @rollout.blocked.has(name) == (before.rollout.blocked.has(name) or was_blocked(name))
  }

  has_passes and has_failures and has_blocks
}

// A large wave stops at a failure. A small one goes on, since its results are the evidence, but
// without the stores that the failure rules out.
fn Run.send(edit self, wave: Wave) {
  claim if succeeds { @is_up_to_date(old self) }

  // A store stops waiting just when it has been tried, so one that's called off still waits.
  claim if succeeds {
    every store: Store {
      @progress.waiting.has(store)
        == ((old @progress.waiting).has(store) and not was_tried(store.name))
    }
  }

  (failed_before, blocked_before) = (@progress.failed.size, @rollout.blocked.size)
  var tried = Set<Text>()
  for chunk in wave.stores.chunks(@pace.jobs) {
    invariant @is_up_to_date(old self) and @progress.waiting == old @progress.waiting
    invariant every name: Text { tried.has(name) == was_tried(name) }

    batch = chunk.filter(store => not @progress.rules_out(store))
    @send_together(batch)
    tried.extend(batch.map(store => store.name))
    prove every store in batch { tried.has(store.name) }
    if wave.stores.size > @pace.small and @progress.failed.size > failed_before { break }
  }

  @progress.waiting.retain(store => not tried.has(store.name))

  // Their order settles a tie between causes, so it has to be the one that `progress_of` reads.
  if @progress.failed.size > failed_before {
    var places = Map<Text, Int>()
    for at, store in @chain { places[store.name] = at }
    @progress.failed.sort_by_int(store => places[store.name])
  }

  if @rollout.blocked.size > blocked_before { @delivery.fleet.save_rollout(@rollout) }
}

type Ending = finished(Outcome) | broke_off(message: Text)

// An error in one store lets the others finish, so that no error can hide another.
fn give_to_each(delivery: Delivery, batch: [Store]) -> List<Ending> {
  // Each store gets one trial, and its ending is that trial's.
  claim Delivery.give_to.calls.size <= batch.size
  claim result.size == batch.size
  claim every at in 0..batch.size {
    if result[at] is :finished(outcome) {
      any Delivery.give_to(_, store) returned given { store == batch[at] and given == outcome }
    }
  }

  claim every Delivery.give_to(_, store) returned outcome {
    any at in 0..batch.size { store == batch[at] and result[at] == :finished(outcome) }
  }

  tasks.map(batch, store => {
    Ending.finished(delivery.give_to(store)) catch e { Ending.broke_off("{e}") }
  })
}

fn Run.send_together(edit self, batch: [Store]) {
  claim if succeeds {
    @is_up_to_date(old self) and @progress.waiting == old @progress.waiting
  }

  claim if succeeds {
    every name: Text {
      was_tried(name) == any store in batch { store.name == name }
    }
  }

  endings = give_to_each(@delivery, batch)
  var messages = List<Text>()
  for at, ending in endings {
    invariant @progress.waiting == old @progress.waiting
    invariant messages.is_empty() == every i in 0..at { endings[i] is :finished(_) }
    invariant every store: Store {
      @progress.passed.has(store)
        == ((old @progress.passed).has(store)
          or any i in 0..at { batch[i] == store and endings[i] is :finished(:passed) })
    }

    invariant every store: Store {
      @progress.failed.has(store)
        == ((old @progress.failed).has(store)
          or any i in 0..at { batch[i] == store and endings[i] is :finished(:failed(_)) })
    }

    invariant every name: Text {
      @rollout.blocked.has(name)
        == ((old @rollout.blocked).has(name) or any i in 0..at {
          batch[i].name == name and endings[i] is :finished(:blocked(_))
        })
    }

    match ending {
      :finished(outcome) => @note(batch[at], outcome)
      :broke_off(message) => messages.push_unique(message)
    }
  }

  if not messages.is_empty() { fail Problem { message: messages.join("; ") } }
}

fn Run.note(edit self, store: Store, outcome: Outcome) {
  match outcome {
    :passed => @progress.passed.push(store)
    :failed(reason) => {
      tell("{store.name} failed, and has its old tree back: {reason}")
      @progress.failed.push(store)
    }
    :blocked(reason) => {
      tell("{store.name} was left as it was: {reason}")
      @rollout.blocked[store.name] = reason
    }
  }
}

// The line may quote a check's output or a file's name.
fn tell(line: Str) { Console.print("  {printf.replace_control_chars(line)}") }
