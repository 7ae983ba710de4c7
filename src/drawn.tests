// Drawn fleets on the simulated machine, with several faults at once.
import random
import server/scenarios { write_file }
import ./samples { Model, Position, Sketch, chain_of }
import ./stage
import ./stores { Store }

pub data Draw {
  chain: List<Store>,
  broken: List<Text>,   // the stores whose checks fail
  blocked: List<Text>,  // the stores that have a local file in the release's way
  skipped: List<Text>,
  small: Int,
  jobs: Int,
}

// A generated list is mostly too short for causes to overlap, so the fleet comes from a seed.
pub fn from_seed(seed: Int) -> Draw {
  var rng = random.new(seed)
  models = 2 + rng.below(3)
  sketches = List.filled_by(1 + rng.below(16), _ => Sketch {
    till: rng.below(models),
    scale: rng.below(models),
    printer: if rng.below(4) == 0 { none } else { Model.of(rng.below(models)) },
    covers: Position.of(rng.below(32)),
  })

  // A fault is one piece of equipment, a pair, or something about one store that isn't listed.
  chain = chain_of(sketches)
  var broken = names_among(chain, 20, edit rng)
  for _ in 0..rng.below(4) {
    var fault = copy chain[rng.below(chain.size)].equipment
    rng.shuffle(edit fault)
    fault.truncate(1 + rng.below(2))
    for store in chain {
      if fault.all(item => store.equipment.has(item)) { broken.push_unique(store.name) }
    }
  }

  (blocked, skipped) = (names_among(chain, 12, edit rng), names_among(chain, 12, edit rng))
  Draw { chain, broken, blocked, skipped, small: 1 + rng.below(5), jobs: 1 + rng.below(4) }
}

fn names_among(chain: [Store], one_in: Int, edit rng: random.Rng) -> List<Text> {
  chain.filter(_ => rng.below(one_in) == 0).map(store => store.name)
}

pub fn Draw.set_up(self) {
  stage.set_up(@chain.map(store => store.name).join(" "))
  write_file("f/stores.csv", "store,till,scale,printer,covers\n" + @chain.map(row_of).join(""))
  stage.break_stores(@broken.join(" "))
  for name in @blocked { write_file("f/stores/{name}/lib", "mine") }
}

fn row_of(store: Store) -> Text {
  cells = ["till=", "scale=", "printer="].map(
    column => store.equipment.filter_map(item => item.strip_prefix(column)).join(";")
  )
  "{store.name},{cells.join(",")},{store.covers.join(";")}\n"
}
