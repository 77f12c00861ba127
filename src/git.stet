// Makes sense of a repository's files, as gitrepository-layout(5) and git-config(1) describe them.

// What belongs to one worktree, apart from names in capitals such as HEAD and MERGE_MSG.
const per_worktree: List<Text> = [
  "index",
  "index.lock",
  "config.worktree",
  "info/sparse-checkout",
  "modules",
  "rebase-apply",
  "rebase-merge",
  "sequencer",
  "logs/HEAD",
  "logs/refs/bisect",
  "logs/refs/rewritten",
  "logs/refs/worktree",
  "refs/bisect",
  "refs/rewritten",
  "refs/worktree",
]

// Whether a linked worktree sees this path of the main one's git folder, if it sees its parent.
pub fn is_shared(path: Str) -> Bool {
  stem = path.cut('.').0
  is_in_capitals = not stem.is_empty() and stem.bytes.all(byte => byte is 'A'..='Z' | '_')
  not (is_in_capitals or stem == "sharedindex" or per_worktree.has(path))
}

// The path that a file such as commondir holds.
pub fn named_path(contents: Str) -> Str {
  var path = contents
  while path.ends_with("\n") or path.ends_with("\r") { path = path[..path.size - 1] }
  path
}

// Rewrites each path in objects/info/alternates.
pub fn alternates_for_copy(alternates: Str, for_copy: fn(Str) -> Text) -> Text {
  alternates.split('\n')
    .map(line => if line.get(0) is none | some('#' | '"') { copy line } else { for_copy(line) })
    .join("\n")
}

// Drops core.worktree, unless it's a plain path that's still right for the copy, as a submodule's
// is. A linked worktree isn't bare even if its repository is, so neither is its copy.
pub fn config_for_copy(config: Str, is_linked: Bool, is_right: fn(Str) -> Bool) -> Text {
  var rest = config.trim_prefix("\u{feff}"), is_core = false
  var kept = copy config[..config.size - rest.size]
  while not rest.is_empty() {
    item = rest[..item_size(rest)]
    rest = rest[item.size..]
    lowered = item.trim_start().lower_ascii()
    if lowered.starts_with("[") { is_core = lowered == "[core]" }

    name = lowered[..lowered.skip(0, name_bytes)]
    if is_core and name == "worktree" and not (plain_value(item) is some(path) and is_right(path)) {
      continue
    }

    kept.add(if is_core and name == "bare" and is_linked { "\tbare = false\n" } else { item })
  }

  kept
}

const name_bytes = ascii_set_where(byte => byte is 'a'..='z' | '0'..='9' | '-')

const special_bytes = ascii_set("\"\\#;")

// Returns none if the setting has quotes, escapes or a comment.
fn plain_value(item: Str) -> Str? {
  if item.find_in(special_bytes) is none { (try item.cut('=').1).trim() } else { none }
}

// A section's heading may have a setting after it, and a setting may take several lines.
fn item_size(config: Str) -> Int {
  is_heading = config.trim_start().starts_with("[")
  var is_quoted = false, at = 0
  while at < config.size {
    match config[at] {
      '\\' => at += if config[at..].starts_with("\\\r\n") { 2 } else { 1 }
      '"' => is_quoted = not is_quoted
      ']' if is_heading and not is_quoted => return at + 1
      '#' | ';' if not is_quoted => return min(at + config[at..].find_or_end('\n') + 1, config.size)
      '\n' => return at + 1
      else => {}
    }

    at += 1
  }

  config.size
}
