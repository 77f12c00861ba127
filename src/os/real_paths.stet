// Looks at real files, and finds where a path leads. A real path is a full one with links resolved.
// The root is "" here, so that a slash and a name can follow any of them.
import file_details
import io
import system
import unix
import /src/paths

// Linux gives up on a path after this many.
const most_links = 40

// Returns the real path that `path` leads to from the real `folder`, even if nothing is there. Any
// word of a command may come here, so it's no error that a name can't be looked at.
pub fn follow(folder: Str, path: Str) -> Text {
  var here = copy paths.start_of(folder, path), ahead = names_last_first(path), links = 0
  while ahead.pop() is some(name) {
    if stays(name) { continue }
    if name == ".." {
      here.truncate(paths.parent(here).size)
    } else if links < most_links and link_target("{here}/{name}") is some(target) {
      links += 1
      if paths.is_full(target) { here.clear() }
      ahead += names_last_first(target)
    } else {
      here += "/{name}"
    }
  }

  here
}

pub fn stays(name: Str) -> Bool { name is "" | "." }

fn names_last_first(path: Str) -> List<Text> { path.split('/').map(name => copy name).reversed() }

fn link_target(path: Str) -> Text? {
  // These lead elsewhere for a test. So /dev/stderr is its own, even if the hunter's is a file.
  if path.starts_with("/proc/self") or path.starts_with("/proc/thread-self") { return none }
  system.decode_file_name(file_details.link_target(system.any_path(path)) catch _ { return none })
}

pub fn is_folder(path: Str) -> Bool {
  found = file_details.metadata(system.any_path("{path}/"), follow: true) catch _ { none }
  found?.kind is some(:folder)
}

// Like `follow`, but returns none if the path leads nowhere that the hunter can reach.
pub fn resolve(folder: Str, path: Str) -> Text? {
  whole = system.any_path(paths.from_folder(folder, path))
  io.real_path(whole) catch io.Error { reason: :missing | :not_folder | :invalid | :denied, .. } {
    return none
  }
}

pub fn metadata(path: Str) -> unix.Metadata? {
  file_details.metadata(
    system.any_path(path),
    follow: false,
  ) catch io.Error { reason: :denied, .. } {
    none
  }
}

pub fn has(folder: Str, name: Str) -> Bool { metadata("{folder}/{name}") is not none }

// Returns none unless the path leads to a file.
pub fn contents(path: Str) -> Text? {
  real = try resolve("", path)
  if metadata(real)?.kind is not some(:file) { return none }
  system.decode_file_name(io.read(system.any_path(real)))
}
