fn refusal(text: Str) -> Text {
  _ = parse(text) catch e { return e.message }
  "accepted"
}

test "every other column is equipment, and a cell may have several models or none" {
  expect parse("Store, Till ,scale,covers\nbath, A ; B;A ,,york\nyork,A,S,\n") == [
    Store { name: "bath", equipment: ["till=A", "till=B"], covers: ["york"] },
    Store { name: "york", equipment: ["till=A", "scale=S"] },
  ]
}

test "a spreadsheet's export is read" {
  export = "\u{feff}Store,Till,Scale,Covers\r\n"
    + "\"St Ives, East\",\"NCR 15\"\"\",Avery;Mettler,Ely\r\n"
    + "Ely,NCR,,\r\n\r\n"
  expect parse(export) == [
    Store {
      name: "St Ives, East",
      equipment: ["till=NCR 15\"", "scale=Avery", "scale=Mettler"],
      covers: ["Ely"],
    },
    Store { name: "Ely", equipment: ["till=NCR"] },
  ]
}

test "two stores are partners if either names the other" {
  stores = parse("store,covers\na,b\nb,\nc,\n")
  expect are_partners(stores[0], stores[1]) and are_partners(stores[1], stores[0])
  expect not are_partners(stores[0], stores[2])
}

test "a mistake that could put partners in one wave is refused" {
  expect refusal("store,cover\na,b\nb,\n") == "stores.csv: there's no column named covers"
  expect refusal("store,covers\na,B\nb,\n") == "stores.csv: a covers for B, which isn't listed"
  expect refusal("store,covers\na,a\n") == "stores.csv: a covers for itself"
  expect refusal("store,covers\na,\na,\n") == "stores.csv: a is listed twice"
  expect refusal("store,covers,Covers\na,,\n") != "accepted"
  expect refusal("store,covers\na\n") != "accepted"
}

test "a store's name can't lead to another folder" {
  name = each("", ".", "..", "a/b", "a\tb")
  expect refusal("store,covers\n{name},\n") == "stores.csv: \"{name}\" can't name a folder"
}

test "any stores.csv is read or refused, and none causes a panic" (text: Text) {
  _ = refusal(text)
  _ = refusal("store,till,covers\n{text}")
}
