// Runs the trials of several stores at once. A batch is as much of a wave as starts together.
import printf
import tasks
import ./problems { Problem }
import ./stores { Store }
import ./trials { Outcome, Setup }

// The most stores that a batch may have.
pub type Jobs = Int where it >= 1

// Returns each store's outcome, and prints its remark if it has one. If any trial has an error, it
// fails with them all, once the others have finished.
pub fn try_together(
  setup: Setup,
  batch: [Store],
  remark_on: fn(Outcome) -> Text?,
) -> List<Outcome> {
  claim if succeeds { trials.run never failed and result.size == batch.size }

  // The outcomes are the trials', in the batch's order.
  claim if succeeds {
    every at in 0..batch.size {
      any trials.run(_, store) returned outcome { store == batch[at] and outcome == result[at] }
    }
  }

  claim if succeeds {
    every trials.run(_, store) returned outcome {
      any at in 0..batch.size { store == batch[at] and outcome == result[at] }
    }
  }

  endings = try_each(setup, batch)
  var outcomes = List<Outcome>(), messages = List<Text>()
  for at, ending in endings {
    invariant if messages.is_empty() {
      outcomes.size == at and every i in 0..at { endings[i] == :finished(outcomes[i]) }
    }

    match ending {
      :finished(outcome) => {
        if remark_on(outcome) is some(remark) { tell("{batch[at].name} {remark}") }
        outcomes.push(outcome)
      }
      :broke_off(message) => messages.push_unique(message)
    }
  }

  if not messages.is_empty() { fail Problem { message: messages.join("; ") } }
  outcomes
}

type Ending = finished(Outcome) | broke_off(message: Text)

// An error in one store lets the others finish, so that no error can hide another.
fn try_each(setup: Setup, batch: [Store]) -> List<Ending> {
  // Each store gets one trial, and its ending is that trial's.
  claim before trials.run(_, store) { batch.has(store) }
  claim trials.run.calls.size <= batch.size
  claim result.size == batch.size
  claim every at in 0..batch.size {
    if result[at] is :finished(outcome) {
      any trials.run(_, store) returned given { store == batch[at] and given == outcome }
    }
  }

  claim trials.run never failed or any ending in result { ending is :broke_off(_) }
  claim every trials.run(_, store) returned outcome {
    any at in 0..batch.size { store == batch[at] and result[at] == :finished(outcome) }
  }

  tasks.map(batch, store => {
    Ending.finished(trials.run(setup, store)) catch e { Ending.broke_off("{e}") }
  })
}

// The line may quote a check's output or a file's name.
fn tell(line: Str) { Console.print("  {printf.replace_control_chars(line)}") }
