// waves: rolls a release out to a chain's store folders, a wave at a time.
import cli
import io
import sockets
import ./batches { Jobs }
import ./checks { Check }
import ./disk/removal
import ./fleet { Fleet, Rollout }
import ./local_list
import ./originals
import ./planning { SmallSize }
import ./previous
import ./problems { Problem }
import ./recovery
import ./releases
import ./report
import ./rollout { Pace }
import ./rollout_trial
import ./steering { Purpose, Wave }
import ./stores { Store }
import ./trial_steps
import ./trials { Setup }
import ./withdrawal
import ./withdrawal_trial

// Rolls a release out to store folders in waves.
data Options { command: Command }

type Command =
  | plan(fleet: cli.File, Plan)  // show the waves that a release takes if every check passes
  | roll(fleet: cli.File, release: cli.File, Roll)  // roll a release out, or carry on with it
  | withdraw(fleet: cli.File, version: Text, Withdraw)  // take back a release that has passed
  | recover(fleet: cli.File)  // put back the stores that a killed run left unchecked
  | status(fleet: cli.File)  // show each store's version, and any suspected cause

const default_small = 3
const default_jobs = 8
const default_timeout = 10m

data Plan {
  small: SmallSize = default_small,  // the most stores in a wave that tries new equipment
  first: List<Text>,                 // make this store a pilot, which goes before any other
}

data Roll {
  check: cli.Setting,  // is given a store's folder, and exits with 0 if the store works
  timeout: Timeout = default_timeout,  // a check that takes longer has failed
  small: SmallSize = default_small,  // the most stores in a wave that tries new equipment
  jobs: Jobs = default_jobs,  // how many of a wave's stores to work on at once
  retry: Bool,  // forget this release's failures, and try those stores again
  skip: List<Text>,  // leave this store out, and ignore its result
  first: List<Text>,  // make this store a pilot, which goes before any other
}

data Withdraw {
  check: cli.Setting,  // is given a store's folder, and exits with 0 if the store works
  timeout: Timeout = default_timeout,  // a check that takes longer has failed
  jobs: Jobs = default_jobs,  // how many of a wave's stores to work on at once
  store: List<Text>,  // only withdraw it from the stores that are named
}

type Timeout = Duration where it > 0s

Options is cli.Cli { command as "COMMAND" }
Plan is cli.Cli { first as "--first STORE" }

Roll is cli.Cli {
  check as "--check PROGRAM",
  timeout as "--timeout DURATION",
  skip as "--skip STORE",
  first as "--first STORE"
}

Withdraw is cli.Cli {
  check as "--check PROGRAM", timeout as "--timeout DURATION", store as "--store STORE"
}

// These have the claims about a store's tree and its record, so nothing may go around them.
claim never uses io.swap except [trial_steps.begin, trial_steps.put_back]
claim never uses io.remove_tree except [removal.remove_tree]

claim never uses removal.remove_tree except [
  trial_steps.build_spare,
  previous.move_out_of_spare,
  previous.discard,
]

claim never uses previous.discard except [rollout_trial.record_pass]

claim never uses fleet.Slot.original except [
  originals.set_aside,
  originals.next_number,
  originals.count,
  previous.open,
]

claim never uses originals.set_aside except [rollout_trial.record_pass, recovery.recover]

claim never uses fleet.Slot.save except [
  trial_steps.begin,
  trial_steps.keep,
  trial_steps.save_failure,
  trial_steps.put_back,
  originals.set_aside,
  previous.move_out_of_spare,
  rollout.forget_failures,
]

// A store's tree is only changed by a trial.
claim never uses trial_steps.begin except [rollout_trial.swap_in, withdrawal_trial.swap_in]
claim never uses trial_steps.keep except [rollout_trial.record_pass, withdrawal_trial.record_pass]
claim never uses rollout_trial.swap_in except [trials.try_out]
claim never uses rollout_trial.record_pass except [trials.try_out]
claim never uses withdrawal_trial.swap_in except [trials.try_out]
claim never uses withdrawal_trial.record_pass except [trials.try_out]
claim never uses trials.try_out except [trials.run]

// A store is only tried in a wave that `rollout.run` or `withdrawal.run` chose.
claim never uses trials.run except [batches.try_each]
claim never uses batches.try_each except [rollout.Run.send, withdrawal.send]
claim never uses rollout.Run.send except [rollout.run]
claim never uses withdrawal.send except [withdrawal.run]

// It only gets a release in a rollout's wave, and only goes back in a withdrawal's.
claim before rollout.run(setup, _, _, _, _) { setup.direction is :forward(_) }
claim before withdrawal.run(setup, _, _, _) { setup.direction is :back }

// Only `roll --retry` forgets a withdrawal.
claim never uses rollout.forget_failures except [roll_out]

// Stores are only changed under the lock, and only after the trials that were left open have ended.
claim before recovery.recover(_) { Fleet.lock returned _ }
claim before rollout.run(_, _, _, _, _) { recovery.recover returned _ }
claim before withdrawal.choose(_, _, _, _) { recovery.recover returned _ }
claim before withdrawal.run(_, _, _, _) { recovery.recover returned _ }

fn plan(fleet: Fleet, options: Plan) -> u8 {
  chain = fleet.stores()
  check_names("--first", options.first, chain)

  pilots = Set.of(options.first)
  for at, wave in planning.all_waves(chain, options.small, pilots) {
    purpose: Purpose = if wave.any(store => pilots.has(store.name)) { :pilots } else { :regular }
    Console.print(Wave { stores: wave, purpose }.heading(at + 1))
  }

  0
}

fn roll_out(fleet: Fleet, release_path: Path, options: Roll) -> u8 {
  // Only the operator can have a failure forgotten or a store left out.
  claim before rollout.forget_failures(_, _, _) { options.retry }
  claim before rollout.run(_, chain, latest, pace, pilots) {
    latest.skipped == options.skip
      and every name: Text { pilots.has(name) == options.first.has(name) }
      and latest.blocked.is_empty()
      and pace == Pace { small: options.small, jobs: options.jobs }
      and last Fleet.stores(fleet) returned loaded
      and loaded == chain
  }

  // Nothing is recorded or forgotten until local.txt is accepted, and it's those lines that are
  // used.
  claim before releases.register(_, _) { local_list.check_for_rollout returned _ }
  claim before rollout.forget_failures(_, _, _) { local_list.check_for_rollout returned _ }
  claim before rollout.run(setup, _, _, _, _) {
    last local_list.check_for_rollout(_, lines, _, _) returned _
      and setup.listed == local_list.paths_of(lines)
  }

  claim if succeeds { (result == 0) == rollout.run returned true }

  chain = fleet.stores()
  check_names("--skip", options.skip, chain)
  check_names("--first", options.first, chain)

  _lock = fleet.lock()
  recovery.recover(fleet)
  local_lines = local_list.load(fleet)
  release = releases.open(fleet, release_path)
  local_list.check_for_rollout(fleet, local_lines, chain, release.tree.listing())
  releases.register(fleet, release)
  latest = Rollout { version: release.version, skipped: options.skip }
  setup = Setup {
    fleet,
    direction: :forward(release),
    listed: local_list.paths_of(local_lines),
    check: Check { program: options.check, time_limit: options.timeout },
  }

  if options.retry { rollout.forget_failures(fleet, chain, latest) }
  pace = Pace { small: options.small, jobs: options.jobs }
  is_complete = rollout.run(setup, chain, latest, pace, Set.of(options.first))
  io.write_stdout("\n" + report.text_of(fleet, chain))
  if is_complete { 0 } else { 1 }
}

fn withdraw(fleet: Fleet, version: Str, options: Withdraw) -> u8 {
  // It's the chosen stores that go back, around the files that local.txt lists.
  claim before withdrawal.run(setup, withdrawn, stores_to_try, jobs) {
    last withdrawal.choose(_, chain, wanted, names) returned chosen
      and (chosen, wanted, names) == (stores_to_try, version, options.store)
      and Fleet.stores(fleet) returned chain
      and withdrawn == version
      and jobs == options.jobs
      and any local_list.load(_) returned lines { setup.listed == local_list.paths_of(lines) }
  }

  // Nothing is recorded or changed until each of those paths has been found somewhere.
  claim before withdrawal.run(setup, _, _, _) {
    last local_list.check_for_withdrawal(_, lines, loaded) returned _
      and setup.listed == local_list.paths_of(lines)
      and Fleet.stores(fleet) returned loaded
  }

  claim if succeeds { (result == 0) == withdrawal.run returned true }

  chain = fleet.stores()
  if not releases.versions(fleet).has(version) {
    fail Problem { message: "{version} was never rolled out" }
  }

  check_names("--store", options.store, chain)

  _lock = fleet.lock()
  recovery.recover(fleet)
  local_lines = local_list.load(fleet)
  local_list.check_for_withdrawal(fleet, local_lines, chain)
  setup = Setup {
    fleet,
    direction: :back,
    listed: local_list.paths_of(local_lines),
    check: Check { program: options.check, time_limit: options.timeout },
  }

  chosen = withdrawal.choose(fleet, chain, version, options.store)
  is_complete = withdrawal.run(setup, version, chosen, options.jobs)
  io.write_stdout("\n" + report.text_of(fleet, chain))
  if is_complete { 0 } else { 1 }
}

fn check_names(option: Str, names: [Text], chain: [Store]) {
  if names.first_where(name => not chain.any(store => store.name == name)) is some(name) {
    fail Problem { message: "{option}: there's no store named {name}" }
  }
}

fn recover(fleet: Fleet) -> u8 {
  _lock = fleet.lock()
  recovery.recover(fleet) catch e {
    // One store's trouble mustn't hide what was rescued from the others, or be hidden itself.
    io.write_stdout(report.rescued_text(fleet)) catch _ {}
    fail e
  }

  io.write_stdout(report.rescued_text(fleet))
  0
}

fn status(fleet: Fleet) -> u8 {
  io.write_stdout(report.text_of(fleet, fleet.stores()))
  0
}

fn fleet_at(top: cli.File) -> Fleet { Fleet { top: top.path(), as_typed: top.text() } }

fn run(command: Command) -> u8 {
  match command {
    :plan(top, options) => plan(fleet_at(top), options)
    :roll(top, release, options) => roll_out(fleet_at(top), release.path(), options)
    :withdraw(top, version, options) => withdraw(fleet_at(top), version, options)
    :recover(top) => recover(fleet_at(top))
    :status(top) => status(fleet_at(top))
  }
}

fn main() -> u8 {
  options = cli.read<Options>("waves") catch e { return cli.report(e) }

  // A signal stops the checks that are running, and their stores are put back.
  (exit_code, received) = sockets.until_signal([:int, :term, :hup], 1m, () => {
    run(options.command) catch e { io.report(2, "waves: {e}") }
  })

  if received is some(signal) { Signals.exit_with_signal(signal) }
  exit_code
}
