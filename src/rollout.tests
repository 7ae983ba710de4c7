// These tests step through a rollout, to see what it holds in memory between waves.
import cli
import server/scenarios { run_command }
import ./checks { Check }
import ./releases
import ./testing/drawn
import ./testing/stage

data Options { seed: Int, check: cli.Setting }
Options is cli.Cli

fn held_back(progress: Progress) -> List<Store> {
  found = progress.diagnosis().causes
  progress.waiting.filter(store => found.any(cause => steering.holds_back(cause, store)))
}

fn compare_after_each_wave(options: Options) {
  draw = drawn.from_seed(options.seed)
  top = Fleet { top: "f", as_typed: "f" }
  _lock = top.lock()
  release = releases.open(top, "v1")
  releases.register(top, release)
  setup = Setup {
    fleet: top,
    direction: :forward(release),
    listed: [],
    check: Check { program: options.check, time_limit: 1m },
  }

  rollout = Rollout { version: "v1", skipped: draw.skipped }
  var this = Run.new(setup, draw.chain, rollout, Pace { small: draw.small, jobs: draw.jobs })
  loop {
    wave = this.progress.next_wave(draw.small)
    if wave.stores.is_empty() { return }
    this.send(wave)

    // A blocked store waits for the next run, but not for this one.
    var saved = progress_of(top, draw.chain, rollout)
    blocked = (top.latest_rollout() else panic("the run has saved it")).blocked
    saved.waiting.retain(store => not blocked.has(store.name))
    expect this.progress.waiting == saved.waiting
    expect Set.of(this.progress.passed) == Set.of(saved.passed)
    expect held_back(this.progress) == held_back(saved)
    expect this.progress.diagnosis() == saved.diagnosis()
  }
}

fn stepping_main() -> u8 {
  compare_after_each_wave(cli.read<Options>("step")) catch e { panic("the rollout failed: {e}") }
  0
}

test "the saved results give the run's own causes, and hold back the same stores" (seed: Int)
    with scenarios {
  stage.on_machine_with(stepping_main, () => {
    drawn.from_seed(seed).set_up()
    expect run_command("--seed={seed} --check check").exit_code == 0
  })
}
