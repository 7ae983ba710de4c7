// The chain's stores, as stores.csv lists them.
import csv
import ./problems { Problem }

// One piece of equipment, written as its column and its model, as in "scale=Avery 200".
pub type Trait = Text

pub data Store { name: Text, equipment: List<Trait>, covers: List<Text> = [] }

pub spec fn has_each_store_once(stores: [Store]) -> Bool {
  stores.all_distinct(store => store.name)
}

// It's enough for either of the two to name the other.
pub fn are_partners(a: Store, b: Store) -> Bool { a.covers.has(b.name) or b.covers.has(a.name) }

pub fn names_of(stores: [Store]) -> Text { stores.map(store => store.name).join(", ") }

// Reads the columns "store" and "covers", and takes every other for a kind of equipment.
pub fn parse(text: Str) -> List<Store> {
  claim if succeeds { has_each_store_once(result) }

  // Every partner is one of the stores.
  claim if succeeds {
    every store in result {
      every partner in store.covers {
        any other in result { other.name == partner }
      }
    }
  }

  stores = read_rows(text) catch csv.ParseError(e) { fail invalid("{e}") }

  var names = Set<Text>()
  for store in stores {
    invariant every name in names {
      any other in stores { other.name == name }
    }

    if not is_folder_name(store.name) { fail invalid("\"{store.name}\" can't name a folder") }
    if not names.add(store.name) { fail invalid("{store.name} is listed twice") }
  }

  // A misspelled partner would otherwise let the real one into the same wave.
  for store in stores {
    for partner in store.covers {
      if partner == store.name { fail invalid("{partner} covers for itself") }
      if not names.has(partner) {
        fail invalid("{store.name} covers for {partner}, which isn't listed")
      }
    }
  }

  stores
}

fn read_rows(text: Str) -> List<Store> {
  var reader = csv.named_reader(text, ',')
  reader.rename_columns(name => name.trim().lower_ascii())

  // "covers" is required so that a misspelled heading can't pass for a kind of equipment.
  for required in ["store", "covers"] {
    if not reader.names.has(required) { fail invalid("there's no column named {required}") }
  }

  var stores = List<Store>()
  while reader.next() { stores.push(store_of(reader.names, reader.row)) }
  stores
}

fn store_of(columns: [Text], cells: [Text]) -> Store {
  var store = Store { name: "", equipment: [] }
  for at, column in columns {
    match column {
      "store" => store.name = cells[at].trim()
      "covers" => store.covers = items_of(cells[at])
      else => for model in items_of(cells[at]) { store.equipment.push_unique("{column}={model}") }
    }
  }

  store
}

fn items_of(cell: Str) -> List<Text> {
  cell.split(';').map(item => Text(item.trim())).filter(item => not item.is_empty())
}

fn is_folder_name(name: Str) -> Bool {
  name is not "" | "." | ".." and name.chars.all(c => c != '/' and not c.is_unsafe_to_print())
}

fn invalid(reason: Str) -> Problem { Problem { message: "stores.csv: {reason}" } }
