// Reads and checks local.txt, which lists the paths that stay a store's own even if a release has
// them too.
//
// A line that names nothing is refused, since the file that it was meant for would be unprotected.
import file_details
import io
import ./fleet { Fleet }
import ./listings { Listing }
import ./merging
import ./problems { Problem }
import ./releases
import ./stores { Store }

// Its text is as it was written, without the spaces around it.
pub data Line { number: Int, text: Text, path: Text }

pub fn paths_of(lines: [Line]) -> List<Text> { lines.map(line => line.path) }

pub fn load(fleet: Fleet) -> List<Line> {
  // Nothing is listed only if the list was read, or there's nothing at all by its name.
  claim if succeeds { io.read_text returned _ or io.stat_no_follow returned none }

  path: Path = "{fleet.top}/local.txt"
  if io.stat_no_follow(path) is none { return [] }
  parse(io.read_text(path))
}

fn parse(text: Str) -> List<Line> {
  var lines = List<Line>()
  for at, line in text.trim_prefix("\u{feff}").lines() {
    path = line.trim()
    if path.is_empty() or path.starts_with("#") { continue }

    // A line that could never match would leave its file unprotected.
    bare = path.trim_suffix("/")
    if bare.split('/').any(name => name is "" | "." | "..") or bare.contains("*") {
      fail Problem { message: "local.txt: \"{path}\" isn't a plain path inside a store" }
    }

    lines.push(Line { number: at + 1, text: path, path: bare })
  }

  lines
}

// Refuses a line that names nothing in this release, or in any of these stores.
pub fn check_for_rollout(fleet: Fleet, lines: [Line], chain: [Store], release: Listing) {
  claim if succeeds {
    every line in lines { release.has(line.path) or was_found(line.path) }
  }

  refuse_any(lines_in_no_store(fleet, lines.filter(line => not release.has(line.path)), chain))
}

// Refuses a line that names nothing in these stores, or in any registered release.
pub fn check_for_withdrawal(fleet: Fleet, lines: [Line], chain: [Store]) {
  claim if succeeds {
    every line in lines { was_found(line.path) or was_released(line.path) }
  }

  // The stores come first, so that a long history of releases seldom has to be read.
  var unmatched = lines_in_no_store(fleet, lines, chain)
  for version in releases.versions(fleet) {
    invariant every line in lines {
      was_found(line.path) or was_released(line.path) or unmatched.has(line)
    }

    if unmatched.is_empty() { break }
    manifest = releases.manifest_for(fleet, version)
    unmatched = unmatched.filter(line => not manifest.has(line.path))
  }

  refuse_any(unmatched)
}

// Whether one of the folders that have been looked in has this path.
spec fn was_found(path: Str) -> Bool { file_details.metadata_in(_, path) returned some(_) }

// Whether one of the manifests that have been read has this path.
spec fn was_released(path: Str) -> Bool {
  any releases.manifest_for(_, _) returned manifest { manifest.has(path) }
}

fn lines_in_no_store(fleet: Fleet, lines: [Line], chain: [Store]) -> List<Line> {
  claim if succeeds {
    every line in lines { was_found(line.path) or result.has(line) }
  }

  var unmatched = copy lines
  for store in chain {
    if unmatched.is_empty() { break }

    // A store that can't be opened will be blocked, which mustn't hold up the others.
    folder = io.Folder.open_to_read(fleet.slot(store.name).live) catch e {
      if e.reason is :canceled { fail e }
      continue
    }

    unmatched = unmatched.filter(line => not has_entry(folder, line.path))
  }

  unmatched
}

// As in a scan, no link is followed. What can't be looked up isn't taken to be there.
fn has_entry(folder: io.Folder, path: Str) -> Bool {
  (file_details.metadata_in(folder, path) catch _ { none }) is not none
}

fn refuse_any(unmatched: [Line]) {
  if unmatched.first() is some(line) {
    fail Problem {
      message: "local.txt, line {line.number}: \"{line.text}\" is in neither the release nor any store",
    }
  }
}
