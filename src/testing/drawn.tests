// Drawn fleets on the simulated machine, with several faults at once.
import random
import server/scenarios { write_file }
import ../stores { Store }
import ./samples { Model, Position, Sketch, chain_of }
import ./stage

pub data Draw {
  chain: List<Store>,
  broken: List<Text>,   // the stores whose checks fail
  blocked: List<Text>,  // the stores that have a local file in the release's way
  skipped: List<Text>,
  small: Int,
  jobs: Int,
  pilots: List<Text> = [],  // as they're named, so a store may be there twice
}

// A generated list is mostly too short for causes to overlap, so the fleet comes from a seed.
pub fn from_seed(seed: Int) -> Draw {
  var rng = random.new(seed)
  models = 2 + rng.below(3)
  sketches = List.filled_by(1 + rng.below(16), _ => Sketch {
    till: rng.below(models),
    scale: rng.below(models),
    printer: if rng.below(4) == 0 { none } else { Model.of(rng.below(models)) },
    covers: Position.of(rng.below(32)),
  })

  // A fault is one piece of equipment, a pair, or something about one store that isn't listed.
  chain = chain_of(sketches)
  var broken = names_among(chain, 20, edit rng)
  for _ in 0..rng.below(4) {
    var fault = copy chain[rng.below(chain.size)].equipment
    rng.shuffle(edit fault)
    fault.truncate(1 + rng.below(2))
    for store in chain {
      if fault.all(item => store.equipment.has(item)) { broken.push_unique(store.name) }
    }
  }

  (blocked, skipped) = (names_among(chain, 12, edit rng), names_among(chain, 12, edit rng))
  Draw { chain, broken, blocked, skipped, small: 1 + rng.below(5), jobs: 1 + rng.below(4) }
}

// The same fleet, in which anything from one store to all of them are pilots.
pub fn with_pilots(seed: Int) -> Draw {
  var draw = from_seed(seed), rng = random.new(~seed)
  count = 1 + rng.below(2 * draw.chain.size)
  draw.pilots = List.filled_by(count, _ => draw.chain[rng.below(draw.chain.size)].name)
  draw
}

fn names_among(chain: [Store], one_in: Int, edit rng: random.Rng) -> List<Text> {
  chain.filter(_ => rng.below(one_in) == 0).map(store => store.name)
}

pub fn Draw.set_up(self) {
  stage.set_up(@chain.map(store => store.name).join(" "))
  write_file("f/stores.csv", "store,till,scale,printer,covers\n" + @chain.map(row_of).join(""))
  stage.break_stores(@broken.join(" "))
  for name in @blocked { write_file("f/stores/{name}/lib", "mine") }
}

fn row_of(store: Store) -> Text {
  cells = ["till=", "scale=", "printer="].map(
    column => store.equipment.filter_map(item => item.strip_prefix(column)).join(";")
  )
  "{store.name},{cells.join(",")},{store.covers.join(";")}\n"
}

pub fn Draw.options(self) -> Text {
  "--small {@small} --jobs {@jobs}" + @skipped.map(name => " --skip {name}").join("")
}

pub fn Draw.pilot_options(self) -> Text { @pilots.map(name => " --first {name}").join("") }

fn Draw.store_named(self, name: Str) -> Store {
  @chain.first_where(store => store.name == name) else panic("the program named another store")
}

// Checks the rules against the waves that were printed, and the stores whose checks were started.
pub fn Draw.expect_safe_waves(self, output: Str, checked: [Text]) {
  var passed = List<Store>(), failed = List<Store>(), next = 0
  expect Set.of(checked).size == checked.size
  for line in output.lines().filter(each => each.starts_with("wave ")) {
    (_, some(names)) = line.cut(':') else panic("a wave's line lists its stores")
    wave = names.split(',').map(name => @store_named(name.trim()))
    expect Set.of(wave).size == wave.size and not wave.any(store => @skipped.has(store.name))
    expect wave.all(a => wave.all(b => not a.covers.has(b.name)))
    proven = passed.flat_map(store => store.equipment)
    expect wave.size <= @small or wave.all(store => store.equipment.all(item => proven.has(item)))

    // The stores of a batch start together, so they can't wait for each other's results.
    for batch in wave.chunks(@jobs) {
      earlier = copy failed
      while checked.get(next) is some(name) and batch.any(store => store.name == name) {
        store = @store_named(name)
        expect not earlier.any(other => other.equipment.all(item => store.equipment.has(item)))
        if @broken.has(name) { failed.push(store) } else { passed.push(store) }
        next += 1
      }
    }
  }

  expect next == checked.size
}

// Checks the report against what the checks said, and the stores' trees against both.
pub fn Draw.expect_true_report(self, report: Str, checked: [Text]) {
  // Only a failure after the pilots' turn can lift the hold that made a pilot miss it.
  may_have_lifted_hold = checked.any(name => @broken.has(name) and not @pilots.has(name))
  for at, store in @chain {
    name = store.name
    words = report.lines()[at].words().list()
    state = words[2].trim_suffix(":")
    if checked.has(name) {
      expect state == if @broken.has(name) { "failed" } else { "passed" }
    } else if @skipped.has(name) {
      expect state == "skipped"
    } else {
      expect state == "held"
        or (state == "blocked" and @blocked.has(name))
        or (state == "waiting" and report.contains("\nhalted: "))
        or (state == "waiting" and @pilots.has(name) and may_have_lifted_hold)
    }

    expect words[..2] == [name, if state == "passed" { "v1" } else { "unknown" }]
    expect stage.tree_of(name)
      == if state == "passed" {
        stage.v1_tree(name)
      } else {
        stage.old_tree(name) + if @blocked.has(name) { "; lib=mine" } else { "" }
      }
  }
}
