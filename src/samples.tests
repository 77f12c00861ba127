// Leftovers for tests.
import ./changes { Change, FileContent, Node }
import ./leftovers { Leftover }
import ./processes { Family, Identity, Process }

// A path that ends in a slash is a folder.
pub fn new_file(path: Str, test: Int = 0) -> Leftover {
  file = FileContent { size: 0, hash: 0, names: 1 }
  node = Node { content: if path.ends_with("/") { :folder } else { :file(file) }, mode: 0o700 }
  change = Change { path: path.trim_suffix("/"), before: none, after: node }
  Leftover { thing: :file(change), tests: [test] }
}

pub fn daemon(command: Str, test: Int = 0) -> Leftover {
  head = Process { identity: Identity { pid: 9, start: 0 }, command, is_detached: true, locks: [] }
  Leftover { thing: :processes(Family { head, descendants: [] }), tests: [test] }
}
