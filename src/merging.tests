import ./listings { Listing }
import ./testing/samples { listing, paths }

fn merged(store: Str, charge: Str, release: Str, listed: Str = "") -> Text {
  recipe = merge(
    listing(store),
    listing(charge),
    listing(release),
    paths(listed),
  ) catch Clash(clash) {
    return "clash at {clash.path}"
  }

  kept = recipe.from_store.keys().sorted().join(" ")
  "keep {kept}; copy {recipe.from_incoming.keys().sorted().join(" ")}"
}

test "the old release's files are replaced or dropped, and the store's are kept" {
  expect merged("app gone sales", "app gone", "app new") == "keep sales; copy app new"
}

test "a dropped folder stays only if the store has something in it" {
  expect merged("a/ a/old a/mine b/ b/old", "a/ a/old b/ b/old", "") == "keep a a/mine; copy "
}

test "a listed file wins, and the release's is the default for a store without one" {
  expect merged("conf", "conf", "conf", "conf") == "keep conf; copy "
  expect merged("", "", "conf", "conf") == "keep ; copy conf"
  expect merged("etc/ etc/a etc2", "etc/ etc/a etc2", "etc/ etc/a etc/b etc2", "etc")
    == "keep etc etc/a; copy etc/b etc2"
}

test "nothing is copied through a listed link" {
  expect merged("logs@", "", "logs/ logs/readme", "logs") == "keep logs; copy "
}

test "a local file in the release's way is a clash" {
  expect merged("notes", "", "notes") == "clash at notes"
  expect merged("logs@", "logs/", "logs/") == "clash at logs"
  expect merged("a/ a/mine", "a/", "a") == "clash at a"
}

test "the release may turn its own folder into a file, or back" {
  expect merged("a/ a/x b", "a/ a/x b", "a b/ b/x") == "keep ; copy a b b/x"
}

type Shape = absent | file | link | folder(x: Bool, y: Bool)

fn tree(a: Shape, b: Shape) -> Listing {
  var names = ""
  for (name, shape) in [("a", a), ("b", b)] {
    names += match shape {
      :absent => ""
      :file => "{name} "
      :link => "{name}@ "
      :folder(x, y) =>
        "{name}/ {if x { "{name}/x" } else { "" }} {if y { "{name}/y" } else { "" }} "
    }
  }

  listing(names)
}

test "a recipe is a whole tree, with all of the release that isn't listed" (shapes: [Shape; 6]) {
  listed = paths(each("", "a", "a/x"))
  (store, release) = (tree(shapes[0], shapes[1]), tree(shapes[2], shapes[3]))
  recipe = merge(store, tree(shapes[4], shapes[5]), release, listed) catch Clash(clash) {
    expect store.has(clash.path) and release.has(clash.path)
    return
  }

  var next = Map<Text, FileKind>()
  for path in recipe.from_store { next[path] = store[path] }
  for path in recipe.from_incoming { next[path] = release[path] }
  expect next.size == recipe.from_store.size + recipe.from_incoming.size
  expect next.all((path, _) => not path.contains("/") or next.get(path[..1]) == :folder)
  for path, kind in release {
    if listed.has(path) or listed.has(path[..1]) { continue }
    expect next.get(path) == kind and (kind is :folder or recipe.from_incoming.has(path))
  }
}
