import ./testing/samples { listing, paths }

// The store went from `before` to `release`, and the names with a * were its own.
fn step_of(before: Str, release: Str, listed_then: Str = "") -> Step {
  Step {
    before: listing(before.replace("*", "")),
    installed_before: none,
    charge_before: listing(before.words().filter(word => not word.starts_with("*")).join(" ")),
    release: listing(release),
    installed: Installed { version: "v2", equipment: [], own_paths: paths(listed_then) },
  }
}

fn undone(before: Str, release: Str, store: Str, listed_then: Str = "", listed: Str = "") -> Text {
  step = step_of(before, release, listed_then)
  recipe = step.undo(listing(store), paths(listed)) catch merging.Clash(clash) {
    return "clash at {clash.path}"
  }

  kept = recipe.from_store.keys().sorted().join(" ")
  "keep {kept}; restore {recipe.from_incoming.keys().sorted().join(" ")}"
}

test "going back restores what a release replaced or removed, and drops what it brought" {
  expect undone("app a/ a/x *sales", "app b/ b/x", "app b/ b/x sales receipt")
    == "keep receipt sales; restore a a/x app"
  expect undone("a/ a/x b", "a b/ b/x", "a b/ b/x") == "keep ; restore a a/x b"
  expect undone("app", "app", "") == "keep ; restore app"
}

test "going back keeps a folder that the store had before, or has something in" {
  expect undone("*logs/", "logs/ new/ old/", "logs/ new/ new/mine old/")
    == "keep logs new new/mine; restore "
  expect undone("a/ a/x *a/mine", "", "") == "keep ; restore a a/x"
}

test "going back leaves a file that was listed as the release went in, or is now" {
  expect undone("conf", "conf", "conf", listed_then: "conf") == "keep conf; restore "
  expect undone("", "conf", "conf", listed_then: "conf") == "keep conf; restore "
  expect undone("conf", "conf", "conf", listed: "conf") == "keep conf; restore "
  expect undone("conf", "", "conf", listed: "conf") == "keep conf; restore "
}

test "going back doesn't restore a local file that was deleted" {
  expect undone("*sales *logs/", "", "") == "keep ; restore "
  expect undone("conf", "conf", "", listed_then: "conf") == "keep ; restore "
  expect undone("conf", "conf", "", listed: "conf") == "keep ; restore "
  expect undone("etc/ etc/a etc/b", "etc/ etc/a", "", listed: "etc") == "keep ; restore "
}

test "a file that the release removed comes back, even if it has been listed since" {
  expect undone("conf", "", "", listed: "conf") == "keep ; restore conf"
}

test "a local file in the way of one that has to come back is a clash" {
  expect undone("notes", "", "notes") == "clash at notes"
  expect undone("app", "app", "app@") == "clash at app"
  expect undone("a/ a/x", "", "a") == "clash at a"
  expect undone("a", "a/", "a/ a/mine") == "clash at a"
}

test "a kept file that the earlier release has too is recorded as the store's own" {
  recipe = Recipe { from_store: Set.of(paths("a a/x b conf")), from_incoming: Set.of(paths("app")) }
  (store, step) = (listing("a/ a/x app b conf"), step_of("a/ a/x app conf", "app"))
  expect step.own_paths_after(store, recipe, paths("conf conf")) == ["conf", "a/x"]
}
