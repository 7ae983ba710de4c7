// Takes a release through its waves.
import unicode
import ./batches { Jobs }
import ./fleet { Fleet, Record, Rollout, Slot }
import ./planning { Pilots, SmallSize, keeps_partners_apart }
import ./problems { Problem }
import ./steering { Progress, Wave, differs_from_all, may_stop }
import ./stores { Store, Trait, has_each_store_once }
import ./trials { Outcome, Setup }

pub data Pace { small: SmallSize, jobs: Jobs }

// Whether the store is in the list that its record calls for.
spec fn is_filed(store: Store, record: Record, version: Str, progress: Progress) -> Bool {
  if record.failures.get(version) is some(failure) {
    progress.failed.has(Store { ..store, equipment: failure.equipment })
  } else if record.installed is some(installed) and installed.version == version {
    progress.passed.has(Store { ..store, equipment: installed.equipment })
  } else {
    progress.waiting.has(store)
  }
}

// Reads the results that earlier runs saved.
pub fn progress_of(fleet: Fleet, chain: [Store], rollout: Rollout) -> Progress {
  // No store is left out unless it's skipped, and no saved failure is overlooked.
  claim if succeeds {
    every store in chain {
      rollout.skipped.has(store.name)
        or any Slot.load(slot) returned record {
          identical(slot, fleet.slot(store.name))
            and is_filed(store, record, rollout.version, result)
        }
    }
  }

  // Only passes of this version count, with the equipment that was saved, and unless withdrawn.
  claim if succeeds {
    every store in result.passed {
      any Slot.load(slot) returned record {
        identical(slot, fleet.slot(store.name))
          and record.installed is some(installed)
          and installed.version == rollout.version
          and installed.equipment == store.equipment
          and not record.failures.has(rollout.version)
      }
    }
  }

  // No store waits for a version that it has failed, or that was withdrawn from it.
  claim if succeeds {
    every store in result.waiting {
      any Slot.load(slot) returned record {
        identical(slot, fleet.slot(store.name)) and not record.failures.has(rollout.version)
      }
    }
  }

  claim if succeeds {
    every store in result.waiting { chain.has(store) and not rollout.skipped.has(store.name) }
  }

  var progress = Progress {}
  for store in chain {
    if rollout.skipped.has(store.name) { continue }
    record = fleet.slot(store.name).load()
    if record.failures.get(rollout.version) is some(failure) {
      progress.failed.push(Store { ..store, equipment: failure.equipment })
    } else if record.installed is some(installed) and installed.version == rollout.version {
      progress.passed.push(Store { ..store, equipment: installed.equipment })
    } else {
      progress.waiting.push(store)
    }
  }

  progress
}

// Makes the stores that failed with this version wait for it again. One that it was withdrawn from,
// and that still has it, has passed again.
pub fn forget_failures(fleet: Fleet, chain: [Store], rollout: Rollout) {
  for store in progress_of(fleet, chain, rollout).failed {
    slot = fleet.slot(store.name)
    var record = slot.load()
    record.failures.swap_remove(rollout.version)
    slot.save(record)
  }
}

type Run { setup: read Setup, chain: [Store], pace: Pace, progress: Progress, rollout: Rollout }

// Returns whether every store that isn't skipped has the release.
pub fn run(setup: Setup, chain: [Store], rollout: Rollout, pace: Pace, pilots: Pilots) -> Bool {
  // Each of its trials has this setup, so none of them takes a store back.
  claim before trials.run(given, _) { identical(given, setup) }

  // No wave has a store twice, or two that cover for each other.
  claim before Run.send(_, wave) {
    has_each_store_once(wave.stores) and keeps_partners_apart(wave.stores)
  }

  // A large wave only has equipment that has passed, in an earlier run or an earlier wave.
  claim before Run.send(_, wave) {
    wave.stores.size <= pace.small or every store in wave.stores {
      every item in store.equipment { is_proven(item) }
    }
  }

  // A store is only tried if it's listed, isn't skipped, and has no result yet.
  claim before batches.try_each(_, batch) {
    last progress_of returned saved and every store in batch {
      chain.has(store)
        and not rollout.skipped.has(store.name)
        and saved.waiting.has(store)
        and not was_tried(store.name)
    }
  }

  // No store is started that has all the equipment of one that failed, even in the same wave.
  claim before batches.try_each(_, batch) {
    last progress_of returned saved
      and every store in batch { is_unlike_every_failure(store, saved) }
  }

  // Whatever stores.csv now calls the equipment, no store is started whose row has all that's in
  // the row of one that failed in an earlier run.
  claim before batches.try_each(_, batch) {
    last progress_of returned saved and every casualty in saved.failed {
      every row in chain {
        row.name != casualty.name or every store in batch {
          any item in row.equipment { not store.equipment.has(item) }
        }
      }
    }
  }

  // Only stores that start together miss each other's results, and the operator says how many.
  claim before batches.try_each(_, batch) { batch.size <= pace.jobs }

  // No pilot is started with another store, or after one.
  claim before batches.try_each(_, batch) {
    every store in batch { not pilots.has(store.name) }
      or (every store in batch { pilots.has(store.name) } and has_only_tried(pilots))
  }

  // No other store has a wave, and the run doesn't end, until the results so far leave no pilot
  // that can be tried.
  claim before Progress.pilot_wave(now, _, names) {
    last progress_of returned saved
      and has_every_result(now, saved)
      and has_the_rest_waiting(now, saved)
      and names == pilots
  }

  claim before Run.send(_, wave) {
    every store in wave.stores { pilots.has(store.name) } or has_run_out_of(pilots)
  }

  claim if succeeds { has_run_out_of(pilots) }

  // Unless it has halted, it only ends once each other store has been tried or is held back.
  claim if succeeds {
    last progress_of(_, listed, latest) returned saved
      and listed == chain
      and identical(latest, rollout)
      and last Progress.next_wave(now, _, _) returned _
      and has_every_result(now, saved)
      and has_the_rest_waiting(now, saved)
      and may_stop(now, now.diagnosis(), pilots)
  }

  // An error in a trial, such as a store that couldn't be put back, ends the run.
  claim if succeeds { trials.run never failed }

  // It says that it's complete just when there was no failure before, and every store has passed.
  claim if succeeds and rollout.blocked.is_empty() {
    last progress_of returned saved
      and result
        == (saved.failed.is_empty()
          and every store in saved.waiting { was_tried(store.name) }
          and has_each_passed())
  }

  var this = Run.new(setup, chain, rollout, pace), number = 0
  var is_pilots_turn = not pilots.is_empty()
  spec start = this
  loop {
    invariant trials.run never failed
    invariant this.is_up_to_date(start)
      and has_the_rest_waiting(this.progress, start.progress)
      and this.pace == pace
    invariant last progress_of(_, listed, latest) returned saved
      and identical(saved, start.progress)
      and listed == chain
      and identical(latest, rollout)
    invariant if is_pilots_turn { has_only_tried(pilots) } else { has_run_out_of(pilots) }
    invariant is_pilots_turn
      or not this.progress.failed.is_empty()
      or every store in this.progress.waiting { not pilots.has(store.name) }

    wave = if is_pilots_turn {
      this.progress.pilot_wave(pace.small, pilots)
    } else {
      this.progress.next_wave(pace.small, pilots)
    }

    if wave.stores.is_empty() and is_pilots_turn {
      is_pilots_turn = false
      continue
    }

    if wave.stores.is_empty() {
      prove every trials.run(_, store) returned outcome {
        match outcome {
          :passed => true
          :failed(_) => this.progress.failed.has(store)
          :blocked(_) => this.rollout.blocked.has(store.name)
        }
      }

      // And the other way round, no store is noted as failed or blocked without a reason.
      prove if has_each_passed() and start.progress.failed.is_empty() {
        this.progress.failed.is_empty()
      } by {
        prove this.progress.failed.is_empty() or this.progress.failed.has(this.progress.failed[0])
      }

      prove if has_each_passed() and rollout.blocked.is_empty() { this.rollout.blocked.is_empty() }
      return this.is_complete()
    }

    prove has_each_store_once(wave.stores)
    prove every store in wave.stores { this.progress.waiting.has(store) }
    prove wave.stores.size <= pace.small
      or planning.has_only_passed_equipment(wave.stores, this.progress.passed)
    prove every store in this.progress.passed {
      every item in store.equipment { is_proven(item) }
    }

    number += 1
    Console.print(wave.heading(number))
    this.send(wave)
  }
}

fn Run.new(setup: Setup, chain: [Store], rollout: Rollout, pace: Pace) -> Run {
  progress = progress_of(setup.fleet, chain, rollout)
  check_failed_equipment(progress.failed, chain, rollout.version)
  setup.fleet.save_rollout(rollout)
  Run { setup, chain, pace, progress, rollout }
}

// Stores are held back by the names that were saved with a failure, so those have to be in use
// still. A renamed model can't be told from a replaced one.
fn check_failed_equipment(failed: [Store], chain: [Store], version: Str) {
  claim succeeds == every casualty in failed {
    every row in chain {
      row.name != casualty.name or every item in casualty.equipment { row.equipment.has(item) }
    }
  }

  for row in chain {
    for casualty in failed {
      if casualty.name != row.name { continue }
      missing = casualty.equipment.filter(item => not row.equipment.has(item))
      if missing.min_by(item => (unicode.lower(item), item[..])) is some(first) {
        fail Problem {
          message: "{row.name} failed {version} with {first}, which stores.csv no longer gives it: "
            + "restore that, or use --retry or --skip",
        }
      }
    }
  }
}

fn Run.is_complete(self) -> Bool {
  @progress.waiting.is_empty() and @progress.failed.is_empty() and @rollout.blocked.is_empty()
}

// The claims judge a run by what its trials returned, and not by what it has noted.
spec fn was_tried(name: Str) -> Bool {
  any trials.run(_, store) returned _ { store.name == name }
}

spec fn has_only_tried(names: Set<Text>) -> Bool {
  every trials.run(_, store) returned _ { names.has(store.name) }
}

spec fn has_run_out_of(pilots: Pilots) -> Bool {
  pilots.is_empty() or (last Progress.pilot_wave returned wave and wave.stores.is_empty())
}

spec fn has_passed(store: Store) -> Bool {
  any trials.run(_, tried) returned :passed { tried == store }
}

spec fn has_each_passed() -> Bool {
  every trials.run(_, _) returned outcome { outcome is :passed }
}

spec fn has_failed(store: Store) -> Bool {
  any trials.run(_, tried) returned :failed(_) { tried == store }
}

spec fn was_blocked(name: Str) -> Bool {
  any trials.run(_, store) returned :blocked(_) { store.name == name }
}

spec fn is_proven(item: Trait) -> Bool {
  (last progress_of returned saved and any store in saved.passed { store.equipment.has(item) })
    or any trials.run(_, store) returned :passed { store.equipment.has(item) }
}

spec fn is_unlike_every_failure(store: Store, earlier: Progress) -> Bool {
  differs_from_all(store, earlier.failed) and every casualty: Store {
    not has_failed(casualty) or any item in casualty.equipment { not store.equipment.has(item) }
  }
}

// Whether `now` has the earlier results, and those of the trials since, and no others.
spec fn has_every_result(now: Progress, earlier: Progress) -> Bool {
  every store: Store {
    now.passed.has(store) == (earlier.passed.has(store) or has_passed(store))
      and now.failed.has(store) == (earlier.failed.has(store) or has_failed(store))
  }
}

// Whether a store has stopped waiting just if it has been tried. One that's called off still waits.
spec fn has_the_rest_waiting(now: Progress, earlier: Progress) -> Bool {
  every store: Store {
    now.waiting.has(store) == (earlier.waiting.has(store) and not was_tried(store.name))
  }
}

spec fn Run.is_up_to_date(self, earlier: Run) -> Bool {
  has_every_result(@progress, earlier.progress) and every name: Text {
    @rollout.blocked.has(name) == (earlier.rollout.blocked.has(name) or was_blocked(name))
  }
}

// A large wave stops at a failure. A small one goes on, since its results are the evidence, but
// without the stores that the failure rules out.
fn Run.send(edit self, wave: Wave) {
  proved require has_each_store_once(wave.stores)
  claim @pace == old @pace
  claim if succeeds { trials.run never failed }

  // Only the wave's stores are tried, and none of them twice.
  claim before batches.try_each(_, batch) {
    has_each_store_once(batch)
      and batch.size <= (old @pace).jobs
      and every store in batch { wave.stores.has(store) and not was_tried(store.name) }
  }

  claim if succeeds {
    every trials.run(_, store) returned _ { wave.stores.has(store) }
  }

  claim before batches.try_each(_, batch) {
    every store in batch { is_unlike_every_failure(store, old @progress) }
  }

  claim if succeeds {
    @is_up_to_date(old self) and has_the_rest_waiting(@progress, old @progress)
  }

  (failed_before, blocked_before) = (@progress.failed.size, @rollout.blocked.size)
  var tried = Set<Text>(), done: Size = 0
  while done < wave.stores.size {
    invariant trials.run never failed
    invariant @is_up_to_date(old self) and @progress.waiting == old @progress.waiting
    invariant every trials.run(_, store) returned _ { wave.stores.has(store) }
    invariant every name: Text { tried.has(name) == was_tried(name) }
    invariant every at in done..wave.stores.size { not tried.has(wave.stores[at].name) }

    chunk = wave.stores[done..].first_items(@pace.jobs)
    done += chunk.size
    batch = @progress.not_ruled_out(chunk)

    // This step and the one after the loop keep the proof quick.
    prove every store in batch {
      every at in done..wave.stores.size { store.name != wave.stores[at].name }
    }

    @send_together(batch)
    tried.extend(batch.map(store => store.name))
    prove every store in batch { tried.has(store.name) }
    if wave.stores.size > @pace.small and @progress.failed.size > failed_before { break }
  }

  @progress.waiting.retain(store => not tried.has(store.name))
  prove has_the_rest_waiting(@progress, old @progress)

  // Their order settles a tie between causes, so it has to be the one that `progress_of` reads.
  if @progress.failed.size > failed_before {
    var places = Map<Text, Int>()
    for at, store in @chain { places[store.name] = at }
    @progress.failed.sort_by_int(store => places[store.name])
  }

  if @rollout.blocked.size > blocked_before { @setup.fleet.save_rollout(@rollout) }
}

fn Run.send_together(edit self, batch: [Store]) {
  claim if succeeds { trials.run never failed }
  claim if succeeds {
    @is_up_to_date(old self) and @progress.waiting == old @progress.waiting
  }

  claim if succeeds {
    every name: Text {
      was_tried(name) == any store in batch { store.name == name }
    }
  }

  claim every trials.run(_, store) returned _ { batch.has(store) }

  outcomes = batches.try_together(@setup, batch, remark_on)
  for at, outcome in outcomes {
    invariant @progress.waiting == old @progress.waiting
    invariant every store: Store {
      @progress.passed.has(store)
        == ((old @progress.passed).has(store)
          or any i in 0..at { batch[i] == store and outcomes[i] is :passed })
    }

    invariant every store: Store {
      @progress.failed.has(store)
        == ((old @progress.failed).has(store)
          or any i in 0..at { batch[i] == store and outcomes[i] is :failed(_) })
    }

    invariant every name: Text {
      @rollout.blocked.has(name)
        == ((old @rollout.blocked).has(name)
          or any i in 0..at { batch[i].name == name and outcomes[i] is :blocked(_) })
    }

    match outcome {
      :passed => @progress.passed.push(batch[at])
      :failed(_) => @progress.failed.push(batch[at])
      :blocked(reason) => @rollout.blocked[batch[at].name] = reason
    }
  }
}

fn remark_on(outcome: Outcome) -> Text? {
  match outcome {
    :passed => none
    :failed(reason) => "failed, and has its old tree back: {reason}"
    :blocked(reason) => "was left as it was: {reason}"
  }
}
