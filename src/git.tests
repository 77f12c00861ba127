test "a linked worktree shares the history and settings, but not the main one's work in progress" {
  expect is_shared(each("config", "objects", "refs", "refs/heads/HEAD", "logs/refs", "lfs", "info"))
  expect not is_shared(
    each("HEAD", "HEAD.lock", "MERGE_HEAD", "index", "sharedindex.0a", "logs/HEAD")
  )
}

test "only the paths in alternates are rewritten" {
  expect alternates_for_copy("# a\n/b\n../c\n", line => "<{line}>") == "# a\n</b>\n<../c>\n"
}

fn copy_of(config: Str, is_linked: Bool) -> Text {
  config_for_copy(config, is_linked, path => path.starts_with("../sub"))
}

// Each line leaves the section as it found it.
table Line      | text: Str                              | copied: Str {
  worktree      | "\tworktree = /app\n"                  | ""
  in_capitals   | "WorkTree=\"/a;b\" # c\r\n"            | ""
  continued     | "worktree = /a\\\r\n[b]\\\nbare\n"     | ""
  after_heading | "[CORE] worktree = /app\n"             | "[CORE]"
  still_right   | "\tworktree = ../sub\n"                | "\tworktree = ../sub\n"
  not_plain     | "worktree = ../sub\"/../..\"\n"        | ""
  bare          | "bare\n"                               | "\tbare = false\n"
  longer_name   | "worktree-2 = é\n"                     | "worktree-2 = é\n"
  in_value      | "editor = \"a#\\\nworktree\"\n"        | "editor = \"a#\\\nworktree\"\n"
  comment       | "; \"[a] worktree \\\n"                | "; \"[a] worktree \\\n"
  other_section | "[core \"]\"]\nworktree\nbare\n[core]" | "[core \"]\"]\nworktree\nbare\n[core]"
}

test "however the working folder is set, it's dropped unless it's right, and other settings stay" (
  lines: List<Line>,
) {
  start = each("[core]\n", "\u{feff}[core]\n")
  config = start + lines.map(line => line.text).join("")
  expect copy_of(config, true) == start + lines.map(line => line.copied).join("")
}

test "a setting that ends the file is dropped too" {
  expect copy_of("[other]\n[core]worktree", false) == "[other]\n[core]"
}

test "a config that doesn't set the working folder is copied as it is" (config: Text) {
  whole = "[core]\nbare = true\n[other]\n{config}"
  lowered = config.lower_ascii()
  may_set_it = lowered.contains("[core]") and lowered.contains("worktree")
  expect copy_of(whole, false) == whole or may_set_it
}
