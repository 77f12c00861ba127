// Points paths that lead into the real project at its scratch copy, so that a test doesn't write to
// the real one through a link or through an argument.
import io
import system

// Both are absolute, with links resolved.
pub data Relocation { project: Text, scratch: Text }

// Returns a command's word as it should be for the copy. A path may be all of it, or follow a =.
pub fn Relocation.word(self, word: Str) -> Text {
  if word.starts_with("/") { return @redirect("", word) }
  at = word.find_bytes("=/") else return copy word
  "{word[..=at]}{@redirect("", word[at + 1..])}"
}

// Returns the target for the copy of a link that's in `folder`, a path below the project's top.
pub fn Relocation.link_target(self, folder: Str, target: Str) -> Text {
  @redirect(if target.starts_with("/") { "" } else { "{@project}/{folder}" }, target)
}

// Whether a path from `folder` leads into the project, and from the copy into the copy.
pub fn Relocation.leads_to_copy(self, folder: Str, path: Str) -> Bool {
  not path.starts_with("/")
    and @link_target(folder, path) == path
    and @moved(resolve("{@project}/{folder}/{path}")) is not none
}

// Takes a full path with links resolved, and returns the part that's below the project's top.
pub fn Relocation.inner_path(self, path: Str) -> Text? {
  copy (try path.strip_prefix("{@project}/"))
}

// Follows a path from `start`, and rewrites it up to the last place where it enters the project or
// climbs out of it. The rest is kept, since each link in the project has a copy of its own.
fn Relocation.redirect(self, start: Str, path: Str) -> Text {
  var here = copy start, names = List<Text>()
  for name in path.split('/') {
    next = resolve("{here}/{name}")
    match (@moved(here), @moved(next)) {
      (none, some(entered)) => names = [entered]
      (some(_), none) if name == ".." => names = [copy next]
      else => names.push(name)
    }

    here = next
  }

  // The root's own slash does for the one after it.
  if names.size > 1 and names[0] == "/" { names[0] = "" }
  names.join("/")
}

fn Relocation.moved(self, path: Str) -> Text? {
  rest = try path.strip_prefix(@project)
  if rest.is_empty() or rest.starts_with("/") { "{@scratch}{rest}" } else { none }
}

// Any word of a command may come here, so it's no error that a path names nothing.
fn resolve(path: Str) -> Text {
  io.real_path(system.any_path(path)) catch _ { copy path }
}
