// Runs the operator's check on one store.
import cli
import exec
import io
import ./fleet { Slot }
import ./problems { Problem }

pub data Check { program: cli.Setting, time_limit: Duration }

pub type Verdict = passed | failed(reason: Text)

// A run that fails has a status too.
spec fn has_exited_with_zero() -> Bool {
  any exec.run returned run { run.status is :exited(0) }
    or any exec.run failed e { e.result.status is :exited(0) }
}

// Fails if the check couldn't give a verdict, which is no fault of the store's.
pub fn Check.run(self, slot: Slot, store: Str, version: Str) -> Verdict {
  // Exit code 0 is a pass, and nothing else is.
  claim if succeeds { (result is :passed) == has_exited_with_zero() }

  options = exec.Start {
    output: :file(slot.log(), :truncate),
    error: :same_as_output,
    // Whatever the check starts is killed with it, or it could write to a tree that was put back.
    group: :tree(0s),
    settings: [exec.any_env("WAVES_STORE", store), exec.any_env("WAVES_VERSION", version)],
  }

  command: Command = "{@program.setting()} {exec.any_argument(slot.live)}"
  run = exec.run(command, options, timeout: @time_limit) catch e { e.result }
  match run.status {
    :exited(0) => :passed
    :exited(code) => :failed("exit code {code}{last_words(slot.log())}")
    :killed(signal) => :failed("killed by signal {signal}")
    :timed_out => :failed("took over {@time_limit}")
    :needs_terminal => fail @no_verdict("it needs a terminal")
    :not_runnable => fail @no_verdict("it isn't a program")
    :too_large | :canceled => fail @no_verdict("it was stopped")
    :failed(reason) => fail @no_verdict("{reason}")
  }
}

fn Check.no_verdict(self, reason: Str) -> Problem {
  Problem { message: "can't run the check {@program.text()}: {reason}" }
}

// The end of the log's last line, ready to add to a reason.
fn last_words(log: Path) -> Text {
  tail = {
    file = io.open(log)
    file.reader(at: max(file.size() - 120, 0)).read_all()
  } catch e {
    return " (its log can't be read: {e.reason})"
  }

  text = tail.utf8_lossy()
  if text.trim().lines().last() is some(line) { ": {line.trim()}" } else { "" }
}
