import ./stores
import ./testing/samples { Position, Sketch, chain_of }

type Small = Int where 1 <= it <= 4

fn pilots_of(names: Str) -> Pilots { Set.of(names.words().map(name => Text(name))) }

fn plan(rows: Str, small: SmallSize, first: Str = "") -> Text {
  waves = all_waves(stores.parse("store,till,scale,covers\n{rows}"), small, pilots_of(first))
  waves.map(wave => wave.map(store => store.name).join(" ")).join(" | ")
}

test "the first wave covers the equipment with few stores, the commonest first" {
  expect plan("a,T1,S1,\nb,T1,S1,\nc,T1,S2,\nd,T2,S2,\ne,T1,S1,\n", 3) == "a d | b c e"
}

test "rare equipment gets a small wave before any large one" {
  expect plan("a,T1,,\nb,T1,,\nc,T1,,\nd,T2,,\ne,T3,,\n", 1) == "a | d | e | b c"
}

test "a wave has at most twice the stores that have passed" {
  rows = List.filled_by(10, n => "{n},T,S,\n").join("")
  expect plan(rows, 1) == "0 | 1 2 | 3 4 5 6 7 8 | 9"
}

test "stores that all cover for each other go one by one" {
  expect plan("a,T1,,b;c\nb,T2,,c\nc,T3,,\n", 3) == "a | b | c"
}

test "waves are planned for an empty chain, and for stores with no equipment" {
  expect plan("", 3) == ""
  expect plan("a,,,\nb,,,\nc,,,\n", 2) == "a b | c"
}

test "the pilots go first, as they were named, and no store is added to them" {
  rows = "a,T1,,\nb,T2,,\nc,T1,,\nd,T1,,\n"
  expect plan(rows, 3, first: "d c d") == "d c | b | a"
  expect plan(rows, 4, first: "d b a c") == "d b a c"
}

test "a pilot waits for the next wave if its partner is in this one" {
  rows = "a,T,,b\nb,T,,\nc,T,,\nd,T,,\n"
  expect plan(rows, 3, first: "a b c") == "a c | b | d"
  expect plan(rows, 3, first: "b a") == "b | a | c d"
}

test "a wave of pilots is only large if all of its equipment has passed" {
  rows = "a,T1,,\nb,T1,,\nc,T2,,\nd,T1,,\ne,T1,,\nf,T1,,\n"
  expect plan(rows, 1, first: "a b c d e") == "a | b d e | c | f"
  expect plan(rows, 1, first: "a c b d") == "a | c | b d | e f"
}

test "a plan has each store once, keeps both rules, and starts with any pilots" (
  sketches: List<Sketch>,
  small: Small,
  first: List<Position>,
) {
  chain = chain_of(sketches)
  pilots = Set.of(each(first, []).filter(at => at < chain.size).map(at => chain[at].name))
  var earlier = List<Store>()
  for wave in all_waves(chain, small, pilots) {
    expect wave.all(a => wave.all(b => not a.covers.has(b.name)))
    seen = earlier.flat_map(store => store.equipment)
    expect wave.size <= small or wave.all(store => store.equipment.all(item => seen.has(item)))
    is_pilots_turn = earlier.size < pilots.size
    expect wave.all(store => pilots.has(store.name) == is_pilots_turn)
    earlier.extend(wave)
  }

  expect earlier.size == chain.size and chain.all(store => earlier.has(store))
}
