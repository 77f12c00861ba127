// What tests have changed in the scratch folders.

pub data FileContent {
  size: Int,
  hash: u64,
  names: Int,           // its hard links, wherever they are
  names_hash: u64 = 0,  // of those that are in the tree, if it has several
}

pub type Content = file(FileContent) | folder | link(Text) | pipe | socket | device

// All that's compared about one path. Times and owners aren't.
pub data Node { content: Content, mode: Int }

// Keyed by paths such as home/.config/app.
pub type Tree = Map<Text, Node>

pub data Change { path: Text, before: Node?, after: Node? }

pub fn Node.kind(self) -> Str {
  match @content {
    :file(_) => "file"
    :folder => "folder"
    :link(_) => "link"
    :pipe => "named pipe"
    :socket => "socket"
    :device => "device"
  }
}

pub fn is_folder(node: Node?) -> Bool { node?.content == Content.folder }

pub fn changed_paths(before: Tree, after: Tree) -> List<Text> {
  var paths = List<Text>()
  for path, node in after {
    if before.get(path) != node { paths.push(path) }
  }

  for path, _ in before {
    if not after.has(path) { paths.push(path) }
  }

  paths
}

// Lists what's in a folder before the folder itself. A deleted folder is one change, however much
// was in it, since nothing can be put back without it.
pub fn between(before: Tree, after: Tree) -> List<Change> {
  changed_paths(before, after)
    .filter(path => has_its_folder(path, after))
    .sorted()
    .reversed()
    .map(path => Change { path, before: before.get(path), after: after.get(path) })
}

fn has_its_folder(path: Str, tree: Tree) -> Bool {
  (folder, name) = path.cut_last('/')
  name is none or is_folder(tree.get(folder))
}

// Whether undoing this change removes a folder, and with it all that's been put inside.
pub fn Change.made_folder(self) -> Bool { is_folder(@after) and not is_folder(@before) }

pub fn Change.describe(self) -> Text {
  match (@before, @after) {
    (none, some(made)) => "new {described(made)}"
    (some(lost), none) => "deleted {lost.kind()}"
    (some(was), some(now)) if was.kind() != now.kind() =>
      "{was.kind()} replaced by a {described(now)}"
    (some(was), some(now)) => differences(was, now).join(", ")
    (none, none) => panic("a change has a node on at least one side")
  }
}

fn described(node: Node) -> Text {
  if node.content is :link(target) { "link to {target}" } else { copy node.kind() }
}

fn differences(was: Node, now: Node) -> List<Text> {
  var found = List<Text>()
  if was.content is :file(old_file) and now.content is :file(new_file) {
    if not old_file.has_same_bytes(new_file) { found.push("contents changed") }
    if old_file.names != new_file.names {
      found.push("hard links changed from {old_file.names} to {new_file.names}")
    } else if old_file.names_hash != new_file.names_hash {
      found.push("hard links changed")
    }
  }

  if was.content is :link(old_target) and now.content is :link(new_target) {
    found.push("link changed from {old_target} to {new_target}")
  }

  if was.mode != now.mode {
    found.push("mode changed from {was.mode.to_radix(8, 3)} to {now.mode.to_radix(8, 3)}")
  }

  found
}

pub fn FileContent.has_same_bytes(self, other: FileContent) -> Bool {
  @size == other.size and @hash == other.hash
}
