// Finds where a path leads, even if nothing is there yet. A real path is absolute, with links
// resolved, and the root is "" here, so that a slash and a name can follow any of them.
import file_details
import system

// Linux gives up on a path after this many.
const most_links = 40

// Returns the real path that `path` leads to from the real `folder`. Any word of a command may come
// here, so it's no error that a name can't be looked at.
pub fn follow(folder: Str, path: Str) -> Text {
  var here = copy folder, ahead = names_last_first(path), links = 0
  while ahead.pop() is some(name) {
    if stays(name) { continue }
    if name == ".." {
      here.truncate(here.find_last('/') else 0)
    } else if links < most_links and link_target("{here}/{name}") is some(target) {
      links += 1
      if target.starts_with("/") { here.clear() }
      ahead += names_last_first(target)
    } else {
      here += "/{name}"
    }
  }

  here
}

pub fn stays(name: Str) -> Bool { name is "" | "." }

fn names_last_first(path: Str) -> List<Text> { path.split('/').map(name => copy name).reversed() }

fn link_target(path: Str) -> Text? {
  // These lead elsewhere for a test. So /dev/stderr is its own, even if the hunter's is a file.
  if path.starts_with("/proc/self") or path.starts_with("/proc/thread-self") { return none }
  system.decode_file_name(file_details.link_target(system.any_path(path)) catch _ { return none })
}

pub fn is_folder(path: Str) -> Bool {
  found = file_details.metadata(system.any_path("{path}/"), follow: true) catch _ { none }
  found?.kind is some(:folder)
}
