// Points paths that lead into the real project at its scratch copy, so that a test doesn't write to
// the real one through a link, an argument or a variable.
import /src/areas { part_after }
import ./real_paths

// Both are absolute, with links resolved.
pub data Relocation { project: Text, scratch: Text }

// What has the path in it. A .. after a name that isn't there may be part of a test's name, or
// climb from a folder that the setup will make.
table Holder   | climbs_from_nothing: Bool {
  word         | false
  project_link | false
  variable     | true
}

// Returns a command's word as it should be for the copy. A path may be all of it, or follow a =.
pub fn Relocation.word(self, word: Str) -> Text {
  if word.starts_with("/") { return @redirect("", word, :word) }
  at = word.find_bytes("=/") else return copy word
  "{word[..=at]}{@redirect("", word[at + 1..], :word)}"
}

// Returns a variable's value as it should be for the copy. It may be a list like PATH, or one path
// that has a colon in it.
pub fn Relocation.value(self, value: Str) -> Text {
  as_list = value.split(':').map(part => @part_of_value(part)).join(":")
  if as_list == value and value.has(':') { @part_of_value(value) } else { as_list }
}

fn Relocation.part_of_value(self, part: Str) -> Text {
  if part.starts_with("/") { @redirect("", part, :variable) } else { copy part }
}

// Returns the target for the copy of a link that's in `folder`, a path below the project's top.
pub fn Relocation.link_target(self, folder: Str, target: Str) -> Text {
  @redirect("{@project}/{folder}", target, :project_link)
}

// Whether a path from `folder` leads into the project, and from the copy into the copy.
pub fn Relocation.leads_to_copy(self, folder: Str, path: Str) -> Bool {
  not path.starts_with("/")
    and @link_target(folder, path) == path
    and part_after(@project, real_paths.follow(@project, "{folder}/{path}")) is not none
}

// Takes a full path with links resolved, and returns the part that's below the project's top.
pub fn Relocation.inner_path(self, path: Str) -> Text? {
  copy (try path.strip_prefix("{@project}/"))
}

// Follows a path from `start`, and rewrites it up to the last place where it enters the project or
// climbs out of it. The rest is kept, since each link in the project has a copy of its own.
fn Relocation.redirect(self, start: Str, path: Str, holder: Holder) -> Text {
  is_full = path.starts_with("/")
  steps = path.split('/').map(name => copy name)
  var here = real_paths.follow("", if is_full { "" } else { start })
  var names = List<Text>(), is_moved = false
  for at, name in steps {
    if name == ".." and not holder.climbs_from_nothing and not real_paths.is_folder(here) {
      names.extend(steps[at..])
      break
    }

    next = real_paths.follow(here, name)
    match (@moved(here), @moved(next)) {
      (none, some(entered)) => (names, is_moved) = ([entered], true)
      (some(_), none) if name == ".." => (names, is_moved) = ([copy next], false)
      else => names.push(name)
    }

    here = next
  }

  if is_full and not is_moved { return copy path }
  if names == [""] { "/" } else { names.join("/") }
}

fn Relocation.moved(self, path: Str) -> Text? { "{@scratch}{try part_after(@project, path)}" }
