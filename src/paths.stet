// Works with paths as text, without looking at any file.
//
// A full path begins with a slash. A place is a path below some top, such as a trial's or the
// project's, and has no slash at either end. The top itself is "", for places as for the root of
// full paths.

pub fn is_full(path: Str) -> Bool { path.starts_with("/") }

// A path that's written in `folder` is followed from there, unless it's a full one.
pub fn start_of(folder: Str, path: Str) -> Str {
  if is_full(path) { "" } else { folder }
}

// The full path for one that's written in `folder`.
pub fn from_folder(folder: Str, path: Str) -> Text {
  if is_full(path) { copy path } else { "{folder}/{path}" }
}

// The place of `path` below `folder`, or none unless it's that folder or lies in it.
pub fn place_in(folder: Str, path: Str) -> Text? {
  top = folder.trim_suffix("/")
  rest = try path.strip_prefix(top)
  if top.is_empty() or rest.is_empty() or is_full(rest) { copy rest.trim_prefix("/") } else { none }
}

// Whether `path` is `folder` or lies in it.
pub fn holds(folder: Str, path: Str) -> Bool { place_in(folder, path) is not none }

// Goes from a folder to a place below it. It undoes `place_in`, except from the root.
pub fn join(folder: Str, place: Str) -> Text {
  if folder.is_empty() { return copy place }
  if place.is_empty() { copy folder } else { "{folder}/{place}" }
}

// The folder that a path is in. The top is its own.
pub fn parent(path: Str) -> Str { path[..(path.find_last('/') else 0)] }

// From the top down.
pub fn folders_above(path: Str) -> List<Str> {
  var found = List<Str>()
  for at, byte in path.bytes {
    if byte == '/' { found.push(path[..at]) }
  }

  found
}

expect folders_above("a/b/c") == ["a", "a/b"] and folders_above("a").is_empty()
expect from_folder("/app", "../b") == "/app/../b" and from_folder("/app", "/b") == "/b"
expect parent("a/b/c") == "a/b" and parent(each("a", "/a", "")) == ""

test "a folder holds itself and what's below it, but no namesake" {
  folder = each("/app", "app", "a/b")
  place = each("", "src", "src/run")
  expect place_in(folder, join(folder, place)) == place
  expect not holds(folder, join("{folder}le", place)) and not holds("{folder}/other", folder)
}

test "the top holds everything" {
  expect place_in(each("", "/"), "/app/src") == "app/src" and place_in("", "app/src") == "app/src"
  expect holds(each("", "/"), each("", "/"))
}
