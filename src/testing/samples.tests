// Generated chains, with so few models that stores often share them, and listings of trees.
import system { FileKind }
import ../listings { Listing }
import ../stores { Store }

pub type Model = Int where 0 <= it <= 3
pub type Position = Int where 0 <= it <= 15
pub data Sketch { till: Model, scale: Model, printer: Model?, covers: Position? }

pub fn chain_of(sketches: [Sketch]) -> List<Store> {
  var chain = List<Store>()
  for at, sketch in sketches {
    var store = Store { name: "s{at}", equipment: ["till={sketch.till}", "scale={sketch.scale}"] }
    if sketch.printer is some(model) { store.equipment.push("printer={model}") }
    if sketch.covers is some(other) and other != at and other < sketches.size {
      store.covers.push("s{other}")
    }

    chain.push(store)
  }

  chain
}

// Reads stores such as "T1,S1 T2,S1". Each is named for its equipment.
pub fn stores_with(equipment: Str) -> List<Store> {
  equipment.words()
    .map(word => Store { name: word, equipment: word.split(',').map(item => Text(item)) })
}

// Reads paths with spaces between them. As in `ls -F`, a folder ends in / and a link in @.
pub fn listing(names: Str) -> Listing {
  var entries = Map<Text, FileKind>()
  for word in names.words() {
    entries[word.trim_suffix("/").trim_suffix("@")] = if word.ends_with("/") {
      :folder
    } else if word.ends_with("@") {
      :link
    } else {
      :file
    }
  }

  entries
}

// Reads paths with spaces between them.
pub fn paths(text: Str) -> List<Text> { text.words().map(word => Text(word)) }
