// The folders that each trial has, and how a report writes them.
import ./paths

pub table Area | shown: Str {
  project      | "."
  home         | "$HOME"
  tmp          | "$TMPDIR"
  run          | "$XDG_RUNTIME_DIR"
}

// `stage` is the full path of a trial's top.
pub data Layout { stage: Text, project_name: Text }

// Returns a path below a trial's top. The project's copy is a level down, since it has the real
// folder's name, which may be another area's too.
pub fn Layout.folder(self, area: Area) -> Text {
  if area is :project { "{area.name}/{@project_name}" } else { copy area.name }
}

pub fn Layout.full_path(self, area: Area) -> Text { "{@stage}/{@folder(area)}" }

// Takes a path below a trial's top, such as home/.config.
pub fn Layout.shown_path(self, path: Str) -> Text {
  for area in Area.all {
    if paths.place_in(@folder(area), path) is some(place) { return paths.join(area.shown, place) }
  }

  beside = paths.place_in(Area.project.name, path) else return "../../{path}"
  paths.join("..", beside)
}

// Shortens the absolute paths in a command or a test's output, as their folder will soon be gone.
pub fn Layout.abbreviate(self, text: Str) -> Text {
  var shorter = copy text
  for area in Area.all { shorter = shorter.replace(@full_path(area), area.shown) }
  shorter
}

test "paths are shown from the project's folder, whatever it's called" {
  name = each("shop", "home", "project")
  layout = Layout { stage: "/s", project_name: name }
  expect layout.shown_path("home/.config") == "$HOME/.config"
  expect layout.shown_path("project/{name}") == "."
  expect layout.shown_path("project/{name}2") == "../{name}2"
  expect layout.shown_path("homework") == "../../homework"
  expect layout.abbreviate("flock /s/tmp/a /s/project/{name}/b") == "flock $TMPDIR/a ./b"
}
