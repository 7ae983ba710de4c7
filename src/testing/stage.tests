// A simulated fleet in the folder "f", with a check that the test controls.
import io
import tasks
import server/scenarios { CommandResult, main_host, read_file, run_command, write_file }
import ../main
import ../problems { Problem }

// Runs the scene on a simulated machine, where `run_command` starts this program.
pub fn on_machine_with(program: concurrent fn() -> u8, scene: fn()) {
  scenarios.run(program, autostart: false, other_programs: name => check(name), scene)
}

pub fn on_machine(scene: fn()) { on_machine_with(main.main, scene) }

// The rows are as for `set_up`, and no store has had a release.
pub fn with_fleet(rows: Str, scene: fn()) {
  on_machine(() => {
    set_up(rows)
    scene()
  })
}

// Each store has had v1, and then v2.
pub fn with_fleet_on_v2(rows: Str, scene: fn()) {
  with_fleet(rows, () => {
    expect roll("v1").exit_code == 0 and roll("v2").exit_code == 0
    scene()
  })
}

// There's just store a, with an empty file of sales, and no release has been written.
pub fn with_bare_store(scene: fn()) {
  on_machine(() => {
    list_stores("a,T,S,")
    write_file("f/stores/a/sales", "")
    scene()
  })
}

// Each row is a store's name, till, scale and partners. Each store starts with an app and its
// sales.
pub fn set_up(rows: Str) {
  list_stores(rows)
  for row in rows.words() {
    (name, _) = row.cut(',')
    write_file("f/stores/{name}/app", "old")
    write_file("f/stores/{name}/data/sales", "sales of {name}")
  }

  write_file("v1/app", "one")
  write_file("v1/lib/helper", "helper")
  write_file("v2/app", "two")
}

pub fn list_stores(rows: Str) {
  write_file("f/stores.csv", "store,till,scale,covers\n{rows.replace(" ", "\n")}\n")
}

// Makes the check fail for each of these stores.
pub fn break_stores(names: Str) {
  for name in names.words() { write_file("broken/{name}", "") }
}

// Stands in for the operator's check. When it fails, it first damages the store.
fn check(program: Str) -> u8 {
  if program is "slow" | "slow-to-fail" { _ = tasks.sleep(1m) }
  if program is "refuse" | "slow-to-fail" { return 1 }  // These touch nothing.
  name = Env.get("WAVES_STORE") else return 9
  {
    if not io.exists("broken/{name}") { return 0 }
    io.append_lines("f/stores/{name}/data/sales", "damage\n")
    io.save("f/stores/{name}/junk", "")
  } catch _ {
    return 2
  }

  1
}

pub fn roll(version: Str, options: Str = "") -> CommandResult {
  run_command("roll f {version} --check check {options}")
}

pub fn withdraw(version: Str, options: Str = "", check: Str = "check") -> CommandResult {
  run_command("withdraw f {version} --check {check} {options}")
}

pub fn lines_before_report(result: CommandResult) -> Text { result.stdout.cut_text("\n\n").0 }

pub fn originals_line(count: Int, top: Str = "f") -> Text {
  "original trees kept: {count}, in {top}/.waves/stores/*/original\n"
}

// The stores whose checks have been started, in order.
pub fn checked_stores(calls: [List<Text>]) -> List<Text> {
  calls.filter(call => call[0] == "check").map(call => Text(call[1].cut_last('/').1 else ""))
}

// Each of the store's files, with its contents.
pub fn tree_of(name: Str) -> Text { files_under("f/stores/{name}/") }

// The same, for one of the folders that the program keeps for store a, such as "spare".
pub fn kept_in(folder: Str) -> Text { files_under("f/.waves/stores/a/{folder}/") }

pub fn files_under(prefix: Str) -> Text {
  paths = main_host().edit_disk(disk => disk.files.keys()).filter(path => path.starts_with(prefix))
  paths.sorted().map(path => "{path.trim_prefix(prefix)}={read_file(path) else "?"}").join("; ")
}

pub fn old_tree(name: Str) -> Text { "app=old; data/sales=sales of {name}" }
pub fn v1_tree(name: Str) -> Text { "app=one; data/sales=sales of {name}; lib/helper=helper" }
pub fn v2_tree(name: Str) -> Text { "app=two; data/sales=sales of {name}" }

// Does something to the files as another program would.
pub fn by_hand(work: fn() fails io.Error | Problem) {
  main_host().run_function(() => work() catch e { panic("the test's own file call failed: {e}") })
}

// Whether the store has a whole tree, and is reported with that tree's version.
pub fn is_whole_and_reported(name: Str) -> Bool {
  tree = tree_of(name)  // This is read first, since a simulation may cut the power after a command.
  line = run_command("status f").stdout.lines().first_where(each => each.starts_with("{name} "))
  match line?.words().get(1) else "" {
    "unknown" => tree == old_tree(name)
    "v1" => tree == v1_tree(name)
    else => false
  }
}
