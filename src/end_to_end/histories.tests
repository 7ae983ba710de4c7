// Takes one store through drawn releases, withdrawals and edits, beside a plain model of the rules.
import random
import server/scenarios { read_file, remove_file, run_command, write_file }
import ../testing/stage { kept_in, with_bare_store }

const paths: List<Text> = ["app", "conf", "etc/scale", "etc/till", "lib/x"]

// The release that's in place, with its paths, those listed as it went in, and those in its charge.
data Held { version: Text, paths: List<Text>, listed: List<Text>, charge: Set<Text> }

// What the store held before, and the files that the release replaced or removed.
data Past { held: Held?, files: Map<Text, Text> }

data Model {
  files: Map<Text, Text> = Map(),
  held: Held? = none,
  past: Past? = none,
  withdrawn: Set<Text> = Set(),
  ever_released: Set<Text> = Set(),
}

// Returns whether the store takes the release.
fn Model.roll(edit self, version: Str, released: [Text], listed: [Text], passes: Bool) -> Bool {
  @ever_released.extend(released)
  if @withdrawn.has(version) { return false }
  if @held?.version == version { return true }
  charge = @held?.charge else Set.of(released)
  var local = copy @files, replaced = copy @files
  local.retain((path, _) => listed.has(path) or not charge.has(path))
  replaced.retain((path, _) => not local.has(path))
  if not passes or released.any(path => local.has(path) and not listed.has(path)) { return false }

  for path in released { _ = local.get_or_insert(path, version) }
  @files = local
  @past = Past { held: @held, files: replaced }
  @held = Held {
    version,
    paths: released,
    listed,
    charge: Set.of(released.filter(path => not listed.has(path))),
  }

  true
}

// Returns the start of the reason why the store keeps its release, if it does.
fn Model.withdraw(edit self, held: Held, listed: [Text], passes: Bool) -> Text? {
  @withdrawn.add(held.version)
  past = copy @past else return "no earlier tree is kept"
  if past.held is some(earlier) and @withdrawn.has(earlier.version) {
    return "{earlier.version} was withdrawn here"
  }

  var local = copy @files
  local.retain((path, _) => listed.has(path) or not held.charge.has(path))
  if past.files.any((path, _) => local.has(path) and not listed.has(path)) { return "its local " }
  if not passes { return "exit code 1" }

  @files = local
  for path, contents in past.files {
    is_deleted = listed.has(path) and held.paths.has(path)
    if not local.has(path) and not is_deleted { @files[path] = contents }
  }

  (@held, @past) = (past.held, none)
  if edit @held is some(earlier) {
    earlier.charge.retain(path => {
      not (local.has(path) or listed.has(path) or held.listed.has(path))
    })
  }

  none
}

fn edit_files(edit model: Model, contents: Str, edit rng: random.Rng) {
  for path in paths.filter(_ => rng.below(5) == 0) {
    if model.files.has(path) and rng.below(2) == 0 {
      model.files.swap_remove(path)
      remove_file("f/stores/a/{path}")
    } else {
      model.files[path] = contents
      write_file("f/stores/a/{path}", contents)
    }
  }
}

test "after any releases, withdrawals and edits, a store has just the model's files" (seed: Int)
    with scenarios {
  set_time_limit(120s)
  var rng = random.new(seed)
  with_bare_store(() => {
    releases = List.filled_by(3, _ => paths.filter(_ => rng.below(2) == 0))
    for at, released in releases {
      for path in released + ["version"] { write_file("r{at}/{path}", "r{at}") }
    }

    var model = Model {}
    for step in 0..10 {
      edit_files(edit model, "edit {step}", edit rng)
      passes = rng.below(5) != 0
      check = if passes { "check" } else { "refuse" }
      var listed = paths.filter(_ => rng.below(5) == 0)
      if copy model.held is some(held) and rng.below(5) < 2 {
        command = "withdraw f {held.version} --check {check}"
        write_file("f/local.txt", listed.join("\n"))

        // A line that names nothing is refused, and the operator then takes it out.
        matched = listed.filter(path => model.ever_released.has(path) or model.files.has(path))
        if matched != listed {
          expect run_command(command).exit_code == 2
          listed = matched
          write_file("f/local.txt", listed.join("\n"))
        }

        result = run_command(command)
        reason = model.withdraw(held, listed, passes)
        expect result.exit_code == if reason is none { 0 } else { 1 }
        if reason is some(start) {
          expect result.stdout.contains("  a kept {held.version}: {start}")
        }
      } else {
        at = rng.below(releases.size)
        version = "r{at}"
        listed.retain(path => releases[at].has(path) or model.files.has(path))
        write_file("f/local.txt", listed.join("\n"))

        // Only a withdrawal is left standing, since the model doesn't know of other failures.
        retries = not model.withdrawn.has(version) or rng.below(2) == 0
        if retries { model.withdrawn.swap_remove(version) }
        result =
          run_command("roll f {version} --check {check} {if retries { "--retry" } else { "" }}")
        expect result.exit_code
          == if model.roll(version, releases[at], listed, passes) { 0 } else { 1 }
      }

      for path in paths {
        expect read_file("f/stores/a/{path}") == model.files.get(path)
      }

      expect read_file("f/stores/a/version") == model.held?.version
      expect run_command("status f").stdout.starts_with("a  {model.held?.version else "unknown"}  ")
      expect kept_in("rescued") == ""
    }
  })
}
