// Points paths that lead into the real project at its scratch copy, so that a test doesn't write to
// the real one through a link or through an argument.
import io
import system
import ./folders

// Both are absolute, with links resolved.
pub data Relocation { project: Text, scratch: Text }

// Returns where an absolute path is in the copy, or none if it leads outside the project.
pub fn Relocation.path_in_copy(self, path: Str) -> Text? {
  // A link that's in the project has a copy of its own, so it's only followed as a last resort.
  (folder, some(name)) = path.cut_last('/') else return none
  if name != ".." and @moved("{resolve(folder)}/{name}") is some(moved) { return moved }
  @moved(resolve(path))
}

// Returns a command's word as it should be for the copy.
pub fn Relocation.word(self, word: Str) -> Text {
  if word.starts_with("/") and @path_in_copy(word) is some(moved) { moved } else { copy word }
}

// Returns the target for the copy of a link that's in `folder`, a path below the project's top.
pub fn Relocation.link_target(self, folder: Str, target: Str) -> Text {
  if target.starts_with("/") { return @word(target) }
  if not climbs_out(folder, target) { return copy target }
  absolute = "{@project}/{folders.join(folder, target)}"
  @path_in_copy(absolute) else resolve(absolute)
}

fn Relocation.moved(self, path: Str) -> Text? {
  rest = try path.strip_prefix(@project)
  if rest.is_empty() or rest.starts_with("/") { "{@scratch}{rest}" } else { none }
}

fn climbs_out(folder: Str, target: Str) -> Bool {
  var depth = 0
  for name in folders.join(folder, target).split('/') {
    if name == ".." { depth -= 1 } else if name != "." and name != "" { depth += 1 }
    if depth < 0 { return true }
  }

  false
}

// Resolves the links in as much of an absolute path as can be reached, and keeps the rest. Any word
// of a command may come here, so it's no error that one names nothing.
fn resolve(path: Str) -> Text {
  (folder, some(name)) = path.cut_last('/') else return copy path
  io.real_path(system.any_path(path)) catch _ { "{resolve(folder)}/{name}" }
}
