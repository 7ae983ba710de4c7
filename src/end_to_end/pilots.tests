// The stores that `--first` names go before any other.
import server/scenarios { CommandResult, remove_file, run_command, write_file }
import ../testing/drawn
import ../testing/stage { break_stores, checked_stores, files_under, on_machine, roll, with_fleet }

fn waves_in(result: CommandResult) -> Text {
  result.stdout.lines().filter(line => line.starts_with("wave ")).join(" | ")
}

fn waves_of_rollout(options: Str) -> Text { waves_in(roll("v1", options)) }

test "the pilots go first, each once, and the later waves build on their results" with scenarios {
  with_fleet("a,T1,, b,T2,, c,T1,, d,T3,, e,T1,,", () => {
    result = roll("v1", "--first d --first c --first d")
    expect waves_in(result) == "wave 1, pilots: d, c | wave 2: b | wave 3: a, e"
    expect result.exit_code == 0 and checked_stores(Exec.calls) == ["d", "c", "b", "a", "e"]
  })
}

test "an unknown pilot is refused after an unknown skip, and nothing changes" with scenarios {
  with_fleet("a,T,,", () => {
    before = files_under("f/")
    expect roll("v1", "--first a --first x")
      == CommandResult { exit_code: 2, stderr: "waves: --first: there's no store named x\n" }
    expect roll("v1", "--first x --skip y")
      == CommandResult { exit_code: 2, stderr: "waves: --skip: there's no store named y\n" }
    expect files_under("f/") == before
  })
}

test "withdraw takes no pilots" with scenarios {
  with_fleet("a,T,,", () => {
    expect roll("v1").exit_code == 0
    before = files_under("f/")
    expect run_command("withdraw f v1 --check check --first a").exit_code == 2
    expect files_under("f/") == before
  })
}

test "a pilot that's skipped or has a result is left out, unless it's retried" with scenarios {
  with_fleet("a,T1,, b,T2,, c,T1,, d,T1,, e,T1,,", () => {
    break_stores("b")
    expect waves_of_rollout("--first b --first c --first a --skip c --skip d --skip e")
      == "wave 1, pilots: b, a"
    expect waves_of_rollout("--first b --first a --first c --skip c --skip e") == "wave 1: d"

    remove_file("broken/b")
    expect waves_of_rollout("--first a --first b --retry") == "wave 1, pilots: b | wave 2: c, e"
  })
}

test "the next run doesn't remember the pilots" with scenarios {
  with_fleet("a,T,, b,T,,", () => {
    expect waves_of_rollout("--first b") == "wave 1, pilots: b | wave 2: a"
    expect waves_in(roll("v2")) == "wave 1: a | wave 2: b"
  })
}

test "pilots that can't share a wave all go before the other stores" with scenarios {
  with_fleet("a,T1,, b,T2,,c c,T3,, d,T4,, e,T5,,", () => {
    expect waves_of_rollout("--small 2 --first b --first c --first d --first e")
      == "wave 1, pilots: b, d | wave 2, pilots: c, e | wave 3: a"
  })
}

test "any number of pilots share a wave once their equipment has passed" with scenarios {
  with_fleet("a,T,, b,T,, c,T,, d,T,,", () => {
    expect waves_of_rollout("--skip b --skip c --skip d") == "wave 1: a"
    expect waves_of_rollout("--small 1 --first d --first c --first b") == "wave 1, pilots: d, c, b"
  })
}

test "a pilot that's blocked doesn't keep the other stores waiting" with scenarios {
  with_fleet("a,T,, b,T,,", () => {
    write_file("f/stores/b/lib", "mine")
    expect waves_of_rollout("--first b") == "wave 1, pilots: b | wave 2: a"
    expect waves_of_rollout("--first b") == "wave 1, pilots: b"
  })
}

test "a pilot like one that failed is held back, in this run and the next" with scenarios {
  with_fleet("a,T1,S1,b b,T2,S1, c,T1,S2, d,T1,S2,", () => {
    break_stores("a")
    expect waves_of_rollout("--first a --first b --first c") == "wave 1, pilots: a, c | wave 2: d"

    result = roll("v1", "--first b")
    expect result.exit_code == 1 and result.stdout.contains("b  unknown  held back: scale=S1\n")
    expect checked_stores(Exec.calls) == ["a", "c", "d"]
  })
}

test "a pilot that's only suspected goes with the others" with scenarios {
  with_fleet("a,T1,S1, b,T2,S2, c,T1,S2, d,T2,S2, e,T2,S2,", () => {
    break_stores("a")
    expect waves_of_rollout("--skip c --skip d --skip e") == "wave 1: a, b"
    expect waves_of_rollout("--first c --first e") == "wave 1, pilots: c, e | wave 2: d"
  })
}

test "a halt stops the pilots too" with scenarios {
  with_fleet("a,T1,,b b,T2,, c,T3,,", () => {
    break_stores("a")
    expect waves_of_rollout("--first a --first b") == "wave 1, pilots: a"
    expect roll("v1", "--first b").stdout.contains("\nhalted: ")
    expect checked_stores(Exec.calls) == ["a"]
  })
}

test "pilots that a failure calls off still go before the other stores" with scenarios {
  with_fleet("a,T1,S1, b,T2,S2, c,T1,S1, d,T1,S2, e,T2,S2,", () => {
    break_stores("d")
    expect waves_of_rollout("--skip c --skip d --skip e") == "wave 1: a, b"
    expect waves_of_rollout("--small 1 --jobs 1 --first d --first e")
      == "wave 1, pilots: d, e | wave 2, pilots: e | wave 3: c"
  })
}

// The failures of b and c blame T1, which holds p back. Then a's makes S1 as likely a cause of b's,
// and comes first in the list. That leaves T1 or S2 to explain c's, and p has only one of those.
test "a pilot whose hold lifts after other stores have started waits for the next run"
    with scenarios {
  with_fleet("a,T2,S1, b,T1,S1, c,T1,S2, p,T1,S3, x,T3,S3, y,T2,S3,", () => {
    break_stores("a b c")
    result = roll("v1", "--first b --first c --first x --first y --first p --small 4")
    expect waves_in(result) == "wave 1, pilots: b, c, x, y | wave 2: a"
    expect result.exit_code == 1 and result.stdout.contains("p  unknown  waiting\n")
    expect waves_of_rollout("--first p") == "wave 1, pilots: p"
  })
}

test "a drawn fleet's rollout keeps the rules, and starts no pilot after another store" (seed: Int)
    with scenarios {
  draw = drawn.with_pilots(seed)
  on_machine(() => {
    draw.set_up()
    result = roll("v1", draw.options() + draw.pilot_options())
    checked = checked_stores(Exec.calls)
    draw.expect_safe_waves(result.stdout, checked)
    draw.expect_true_report(run_command("status f").stdout, checked)
    expect checked.is_sorted_by(name => not draw.pilots.has(name))

    for line in result.stdout.lines().filter(each => each.starts_with("wave ")) {
      (heading, some(names)) = line.cut(':') else panic("a wave's line lists its stores")
      places = names.split(',').map(name => draw.pilots.find(name.trim()))
      expect places.all(place => (place is not none) == heading.ends_with(", pilots"))
      expect places.filter_map(place => place).is_sorted()
    }
  })
}

test "plan shows the waves that roll takes with the same pilots" (seed: Int) with scenarios {
  draw = drawn.Draw { ..drawn.with_pilots(seed), broken: [], blocked: [], skipped: [] }
  on_machine(() => {
    draw.set_up()
    planned = run_command("plan f --small {draw.small}" + draw.pilot_options())
    rolled = roll("v1", draw.options() + draw.pilot_options())
    expect rolled.exit_code == 0 and waves_in(rolled) == waves_in(planned)
  })
}

test "plan marks the pilots' waves, and refuses a pilot that isn't listed" with scenarios {
  with_fleet("a,T1,,b b,T2,, c,T1,,", () => {
    expect run_command("plan f --first b --first a")
      == CommandResult { stdout: "wave 1, pilots: b\nwave 2, pilots: a\nwave 3: c\n" }
    expect run_command("plan f --first a --first x")
      == CommandResult { exit_code: 2, stderr: "waves: --first: there's no store named x\n" }
  })
}
