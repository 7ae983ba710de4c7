import ./testing/samples { Model, Sketch, chain_of, stores_with }

// Plays a rollout to its end, in which the stores that have all of `bad` fail.
fn play(chain: [Store], bad: [Text], edit waves: List<Wave>) -> Progress {
  var progress = Progress { waiting: copy chain }
  loop {
    wave = progress.next_wave(3)
    if wave.stores.is_empty() { return progress }
    progress.waiting.retain(store => not wave.stores.has(store))
    for store in wave.stores {
      if has_suspect(store, bad) {
        progress.failed.push(store)
      } else {
        progress.passed.push(store)
      }
    }

    waves.push(wave)
  }
}

fn story(equipment: Str, bad: [Text]) -> Text {
  var waves = List<Wave>()
  _ = play(stores_with(equipment), bad, edit waves)
  waves
    .map(wave => {
      (if wave.purpose is :probe { "probe " } else { "" })
        + wave.stores.map(store => store.name).join(" ")
    })
    .join(" | ")
}

fn halt_after(failed: Str, passed: Str) -> Halt? {
  progress = Progress {
    waiting: stores_with("T7,S7"),
    passed: stores_with(passed),
    failed: stores_with(failed),
  }

  halt = progress.halt(progress.diagnosis())
  expect progress.next_wave(3).stores.is_empty() == (halt is not none)
  halt
}

test "a probe that passes clears its equipment, and the rest are held back" {
  expect story("T1,S1 T2,S2 T1,S2 T2,S1", ["S1"]) == "T1,S1 T2,S2 | probe T1,S2"
}

test "a probe that fails leaves what the two failures share" {
  expect story("T1,S1 T2,S2 T2,S1 T1,S2", ["S1"]) == "T1,S1 T2,S2 | probe T2,S1 | T1,S2"
}

test "unsuspected stores go before any probe" {
  expect story("T1,S1 T2,S2 T1,S2 S2,T2", ["S1"]) == "T2,S2 T1,S1 | S2,T2 | probe T1,S2"
}

test "a rollout halts if the release looks bad, or if equipment can't explain a failure" {
  expect halt_after("T1,S1", "") == :bad_release
  expect halt_after("T1,S1 T2,S2", "T3,S3") == :bad_release
  expect halt_after("T1,S1", "T1,S1 T2,S2") == :unexplained
  expect halt_after("T1,S1 T2,S1", "T3,S3") is none
}

test "a release that fails everywhere reaches one small wave" (sketches: List<Sketch>) {
  var waves = List<Wave>()
  progress = play(chain_of(sketches), [], edit waves)
  expect waves.size <= 1 and progress.failed.size <= 3
}

test "with one bad scale, every other store gets the release" (sketches: List<Sketch>, bad: Model) {
  scale = "scale={bad}"
  var waves = List<Wave>()
  progress = play(chain_of(sketches), [scale], edit waves)
  if progress.passed.is_empty() { return }  // It halted after the first wave.

  expect progress.waiting.all(store => store.equipment.has(scale))

  // At worst, three that share a till fail in one small wave, and then a probe does.
  expect progress.failed.size <= 4
}
