// The folders that each trial has, and how a report writes them.

pub table Area | shown: Str {
  project      | "."
  home         | "$HOME"
  tmp          | "$TMPDIR"
  run          | "$XDG_RUNTIME_DIR"
}

// Takes a path below a trial's top, such as home/.config.
pub fn shown_path(path: Str) -> Text {
  name = path.cut('/').0
  area = Area.from_name(name) else return "../{path}"
  "{area.shown}{path[name.size..]}"
}

// Shortens the absolute paths in a command or a test's output, as their folder will soon be gone.
pub fn abbreviate(text: Str, stage: Str) -> Text {
  var shorter = copy text
  for area in Area.all { shorter = shorter.replace("{stage}/{area.name}", area.shown) }
  shorter
}

expect shown_path("home/.config") == "$HOME/.config" and shown_path("project") == "."
expect shown_path("homework") == "../homework"
expect abbreviate("flock /s/tmp/a /s/project/b", "/s") == "flock $TMPDIR/a ./b"
