// Says which version each store has, where the latest rollout stands, what's suspected, and
// where originals and rescued files are.
import printf
import unicode
import ./causes { Diagnosis }
import ./fleet { Fleet, Record, Rollout, unknown_version }
import ./originals
import ./rescues
import ./rollout
import ./steering { Halt }
import ./stores { Store }
import ./trial_steps

table State | label: Str {
  passed    | "passed"
  failed    | "failed"
  held_back | "held back"
  blocked   | "blocked"
  unchecked | "unchecked"
  skipped   | "skipped"
  waiting   | "waiting"
}

data Standing { state: State, detail: Text? = none }

pub fn text_of(fleet: Fleet, chain: [Store]) -> Text {
  rollout_text(fleet, chain) + originals_text(fleet) + rescued_text(fleet)
}

fn originals_text(fleet: Fleet) -> Text {
  count = originals.count(fleet)
  if count == 0 { return "" }
  "original trees kept: {count}, in {fleet.as_typed}/.waves/stores/*/original\n"
}

// A line for each rescued folder, even of a store that stores.csv no longer lists.
pub fn rescued_text(fleet: Fleet) -> Text {
  var text = ""
  for name in fleet.known_names() {
    for number in rescues.numbers_of(fleet.slot(name)) {
      place = "{fleet.as_typed}/.waves/stores/{name}/rescued/{number}"
      text.add("{name}: files written during a trial are in {place}\n")
    }
  }

  text
}

fn rollout_text(fleet: Fleet, chain: [Store]) -> Text {
  latest = fleet.latest_rollout()
    else return table_of(chain.map(store => [store.name, unknown_version])) + "\nno release yet\n"

  progress = rollout.progress_of(fleet, chain, latest)
  diagnosis = progress.diagnosis()
  var rows = List<List<Text>>(), states = List<State>()
  for store in chain {
    slot = fleet.slot(store.name)
    record = slot.load()
    Standing { state, detail } = standing_of(store, record, latest, diagnosis)
    version = trial_steps.version_in_place(slot, record) else unknown_version
    rows.push([store.name, version, state.label + (detail.map(text => ": {text}") else "")])
    states.push(state)
  }

  var summary: List<Text> = ["{latest.version}: {tally(states)}"]
  summary += findings(diagnosis, progress.halt(diagnosis))
  table_of(rows) + "\n" + summary.map(line => printf.replace_control_chars(line) + "\n").join("")
}

fn standing_of(store: Store, record: Record, latest: Rollout, diagnosis: Diagnosis) -> Standing {
  if record.trial is not none { return Standing { state: :unchecked } }
  if latest.skipped.has(store.name) { return Standing { state: :skipped } }
  is_in_place = record.installed?.version == latest.version
  if record.failures.get(latest.version) is some(failure) {
    remark = if is_in_place { ", but still in place" } else { "" }
    return Standing { state: :failed, detail: failure.reason + remark }
  }

  if is_in_place { return Standing { state: :passed } }
  if diagnosis.causes.first_where(cause => steering.holds_back(cause, store)) is some(cause) {
    return Standing { state: :held_back, detail: cause.description() }
  }

  if latest.blocked.get(store.name) is some(reason) {
    return Standing { state: :blocked, detail: reason }
  }

  Standing { state: :waiting }
}

fn table_of(rows: [List<Text>]) -> Text { unicode.format_table(rows, []) }

fn tally(states: [State]) -> Text {
  if states.is_empty() { return "no stores" }
  present = State.all.filter(state => states.has(state))
  present.map(state => "{states.count(each => each == state)} {state.label}").join(", ")
}

fn findings(diagnosis: Diagnosis, halt: Halt?) -> List<Text> {
  var lines = List<Text>()
  if halt == :bad_release { lines.push("suspected cause: the release itself") }
  for cause in diagnosis.causes {
    lines.push("suspected cause: {cause.description()} (failed in {stores.names_of(cause.stores)})")
  }

  if not diagnosis.unexplained.is_empty() {
    lines.push("no equipment explains the failure in {stores.names_of(diagnosis.unexplained)}")
  }

  if halt is not none {
    lines.push("halted: no more stores will be given this release")
  }

  lines
}
