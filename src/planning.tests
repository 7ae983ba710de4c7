import ./samples { Sketch, chain_of }
import ./stores

type Small = Int where 1 <= it <= 4

fn plan(rows: Str, small: SmallSize) -> Text {
  waves = all_waves(stores.parse("store,till,scale,covers\n{rows}"), small)
  waves.map(wave => wave.map(store => store.name).join(" ")).join(" | ")
}

test "the first wave covers the equipment with few stores, the commonest first" {
  expect plan("a,T1,S1,\nb,T1,S1,\nc,T1,S2,\nd,T2,S2,\ne,T1,S1,\n", 3) == "a d | b c e"
}

test "rare equipment gets a small wave before any large one" {
  expect plan("a,T1,,\nb,T1,,\nc,T1,,\nd,T2,,\ne,T3,,\n", 1) == "a | d | e | b c"
}

test "a wave has at most twice the stores that have passed" {
  rows = List.filled_by(10, n => "{n},T,S,\n").join("")
  expect plan(rows, 1) == "0 | 1 2 | 3 4 5 6 7 8 | 9"
}

test "stores that all cover for each other go one by one" {
  expect plan("a,T1,,b;c\nb,T2,,c\nc,T3,,\n", 3) == "a | b | c"
}

test "no stores, and stores with no equipment" {
  expect plan("", 3) == ""
  expect plan("a,,,\nb,,,\nc,,,\n", 2) == "a b | c"
}

test "a plan has each store once, and keeps both rules" (sketches: List<Sketch>, small: Small) {
  chain = chain_of(sketches)
  var earlier = List<Store>()
  for wave in all_waves(chain, small) {
    expect wave.all(a => wave.all(b => not a.covers.has(b.name)))
    seen = earlier.flat_map(store => store.equipment)
    expect wave.size <= small or wave.all(store => store.equipment.all(item => seen.has(item)))
    earlier.extend(wave)
  }

  expect earlier.size == chain.size and chain.all(store => earlier.has(store))
}
