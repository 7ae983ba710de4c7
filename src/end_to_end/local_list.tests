// What local.txt protects, and which of its lines are refused.
import file_details
import io
import random
import server/scenarios { CommandResult, read_file, remove_file, run_command, write_file }
import ../testing/mishaps { kill_and_wait, start_until_checking }
import ../testing/stage {
  by_hand, files_under, old_tree, roll, tree_of, v2_tree, with_fleet, with_fleet_on_v2, withdraw,
}

test "a store's own file outlasts its line in local.txt" with scenarios {
  with_fleet("a,T,S,", () => {
    write_file("f/stores/a/conf", "mine")
    write_file("v1/conf", "default")
    write_file("f/local.txt", "conf\n")
    expect roll("v1").exit_code == 0

    // v2 has no conf, so there's no need to list it.
    remove_file("f/local.txt")
    expect roll("v2").exit_code == 0
    expect tree_of("a") == "app=two; conf=mine; data/sales=sales of a"
  })
}

test "a local.txt that's a broken link isn't taken for an empty list" with scenarios {
  with_fleet("a,T,S,", () => {
    by_hand(() => file_details.make_symlink("moved.txt", "f/local.txt"))
    expect roll("v1").exit_code == 2 and tree_of("a") == old_tree("a")
  })
}

test "a misspelled line in local.txt doesn't cost a store its settings in a rollout"
    with scenarios {
  with_fleet("a,T,S,", () => {
    write_file("f/stores/a/store.conf", "mine")
    write_file("v1/store.conf", "default")
    line = each("store.cnf", "store.conf  # scales")
    write_file("f/local.txt", "# settings\n{line}\n")
    result = roll("v1")
    expect read_file("f/stores/a/store.conf") == "mine"
    expect result == CommandResult {
      exit_code: 2,
      stderr: "waves: local.txt, line 2: \"{line}\" is in neither the release nor any store\n",
    }

    expect run_command("status f").stdout == "a  unknown\n\nno release yet\n"
  })
}

// Puts each kind of entry at one of these paths, and returns the paths that the folder then has.
fn scatter(top: Path, edit rng: random.Rng) -> List<Text> {
  var paths = List<Text>()
  for name in ["conf", "etc", "my logs"].filter(_ => rng.below(3) == 0) {
    kind = rng.below(4)
    by_hand(() => {
      place: Path = "{top}/{name}"
      match kind {
        0 => io.save(place, "")
        1 => io.make_folders("{place}/sales")
        2 => file_details.make_symlink("nowhere", place)
        else => file_details.make_symlink("data", place)  // Its sales aren't at this path.
      }
    })

    paths.push(name)
    if kind == 1 { paths.push("{name}/sales") }
  }

  paths
}

// Store a has failed v1, b is skipped, c has no folder, and z is no longer listed.
test "a rollout goes ahead just if each line of local.txt names something" (seed: Int)
    with scenarios {
  var rng = random.new(seed)
  with_fleet("a,T,S, z,T,S, b,T,S,", () => {
    expect run_command("roll f v1 --check refuse").exit_code == 1
    write_file("f/stores.csv", "store,till,scale,covers\nc,T,S,\na,T,S,\nb,T,S,\n")
    version = each("v1", "v2")
    _ = scatter("f/stores/z", edit rng)
    var present = scatter("f/stores/a", edit rng) + scatter("f/stores/b", edit rng)
    present += if version == "v1" { ["lib"] } else { scatter("v2", edit rng) }

    names = ["conf", "etc", "my logs", "etc/sales", "my logs/sales", "lib", "con", "conf  # ours"]
    var text = "", refusal = ""
    for number in 1..=rng.below(6) {
      if rng.below(3) == 0 {
        text.add(["\n", " \r\n", "# ours\n"][rng.below(3)])
        continue
      }

      name = if rng.below(2) == 0 { rng.choice(present) else "con" } else { names[rng.below(8)] }
      line = name + "/".repeat(rng.below(2))
      text.add(" ".repeat(rng.below(2)) + line + ["\n", " \r\n"][rng.below(2)])
      if refusal.is_empty() and not present.has(name) {
        refusal = "local.txt, line {number}: \"{line}\" is in neither the release nor any store"
      }
    }

    write_file("f/local.txt", text)
    before = files_under("f/")
    result = roll(version, "--skip b --retry")
    if refusal.is_empty() {
      expect result.exit_code == 1 and result.stdout.starts_with("wave 1: c")
    } else {
      expect result == CommandResult { exit_code: 2, stderr: "waves: {refusal}\n" }
      expect files_under("f/") == before
    }
  })
}

// Takes a store through four releases, before each of which it saves some files and local.txt is
// rewritten. A file is the store's own once the store has made it, or has kept it through a release
// as a listed file.
test "a store's own files outlast any releases, and any edits to local.txt" (seed: Int)
    with scenarios {
  var rng = random.new(seed)
  with_fleet("a,T,S,", () => {
    expect roll("v2").exit_code == 0  // This gives the store a history.
    paths: List<Text> = ["conf", "etc/scale", "etc/till"]
    var contents = Map<Text, Text>(), own = Set<Text>()
    for number in 0..4 {
      for path in paths.filter(_ => rng.below(4) == 0) {
        if not contents.has(path) { own.add(path) }
        contents[path] = "saved before r{number}"
        write_file("f/stores/a/{path}", contents[path])
      }

      lines = (paths + ["etc"]).filter(_ => rng.below(3) == 0)
      listed = paths.filter(path => lines.any(line => path.starts_with(line)))
      write_file("f/local.txt", lines.join("\n"))
      released = paths.filter(_ => rng.below(2) == 0)
      for path in released + ["app"] { write_file("r{number}/{path}", "r{number}") }

      // A line that names nothing is refused, and the operator then takes it out.
      matched = lines.filter(line => {
        (released + contents.keys()).any(path => path.starts_with(line))
      })

      if matched != lines {
        expect roll("r{number}").exit_code == 2
        write_file("f/local.txt", matched.join("\n"))
      }

      is_blocked = released.any(path => own.has(path) and not listed.has(path))
      expect roll("r{number}").exit_code == if is_blocked { 1 } else { 0 }
      if not is_blocked {
        contents.retain((path, _) => own.has(path) or listed.has(path))
        for path in released { _ = contents.get_or_insert(path, "r{number}") }
        own.extend(listed.filter(path => contents.has(path)))
      }

      for path in paths { expect read_file("f/stores/a/{path}") == contents.get(path) }
    }
  })
}

fn refusal_of(number: Int, line: Str) -> Text {
  "waves: local.txt, line {number}: \"{line}\" is in neither the release nor any store\n"
}

test "a misspelled line in local.txt doesn't cost a store its edit in a withdrawal" with scenarios {
  with_fleet("a,T,S,", () => {
    for version in ["v1", "v2"] {
      write_file("{version}/prices.conf", version)
      expect roll(version).exit_code == 0
    }

    write_file("f/stores/a/prices.conf", "mine")
    write_file("f/local.txt", "price.conf\n")
    report = run_command("status f")
    result = withdraw("v2")
    expect read_file("f/stores/a/prices.conf") == "mine"
    expect result == CommandResult { exit_code: 2, stderr: refusal_of(1, "price.conf") }
    expect run_command("status f") == report

    write_file("f/local.txt", "prices.conf\n")
    expect withdraw("v2").exit_code == 0 and read_file("f/stores/a/prices.conf") == "mine"
  })
}

// Only store a is chosen. Store c has no folder, and z is no longer listed.
test "a withdrawal goes ahead just if each line names something in a store or an accepted release" (
  seed: Int,
) with scenarios {
  var rng = random.new(seed)
  with_fleet("a,T,S, b,T,S, z,T,S,", () => {
    for place in ["v1", "v2", "failed", "refused"] { write_file("{place}/in-{place}/conf", "") }
    expect roll("v1").exit_code == 0 and roll("v2").exit_code == 0
    expect run_command("roll f failed --check refuse").exit_code == 1
    write_file("f/local.txt", "nothing")
    expect roll("refused").exit_code == 2

    // The releases are known without their folders, and without any store that has their files.
    by_hand(() => {
      top = io.Folder.open_to_edit(".")
      for name in "v1 v2 failed f/stores/a/in-v2 f/stores/b/in-v2".words() { top.remove_tree(name) }
    })

    for name in ["a", "b", "z"] { write_file("f/stores/{name}/in-{name}/conf", "") }
    stage.list_stores("c,T,S, a,T,S, b,T,S,")

    (known, unknown) = (["v1", "v2", "failed", "a", "b"], ["refused", "z", "v"])
    var text = "", refusal = ""
    for number in 1..=rng.below(6) {
      if rng.below(4) == 0 {
        text.add(["\n", "# ours\n"][rng.below(2)])
        continue
      }

      is_known = rng.below(4) != 0
      place = if is_known { known[rng.below(5)] } else { unknown[rng.below(3)] }
      line = "in-{place}{["", "/", "/conf"][rng.below(3)]}"
      text.add(" ".repeat(rng.below(2)) + line + "\n")
      if refusal.is_empty() and not is_known { refusal = refusal_of(number, line) }
    }

    write_file("f/local.txt", text)
    before = files_under("f/")
    result = withdraw("v2", "--store a")
    if refusal.is_empty() {
      expect result.exit_code == 0 and read_file("f/stores/a/app") == "one"
    } else {
      expect result == CommandResult { exit_code: 2, stderr: refusal }
      expect files_under("f/") == before
    }
  })
}

test "withdraw reports an unknown version or store, and recovers, before it checks local.txt"
    with scenarios {
  with_fleet_on_v2("a,T,S,", () => {
    kill_and_wait(start_until_checking("roll f v1 --check slow"))
    write_file("f/local.txt", "cnof\n")

    expect withdraw("v9").stderr == "waves: v9 was never rolled out\n"
    expect withdraw("v2", "--store x").stderr == "waves: --store: there's no store named x\n"
    expect withdraw(each("v1", "v2")) == CommandResult {
      exit_code: 2,
      stdout: "a has its old tree back: its trial of v1 didn't finish\n",
      stderr: refusal_of(1, "cnof"),
    }

    expect tree_of("a") == v2_tree("a")
  })
}
