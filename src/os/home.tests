import system { FakeDisk, FakeEnv }

with Fs, Disk, FileInfo, FileControl = FakeDisk.new()
with Env = FakeEnv { vars: Map.of_pairs([("HOME", "/alias/")]) }

fn plan_for(given: [Text]) -> List<Spot> {
  for folder in ["/me/.config/tool", "/me/work/app/src", "/me/var/tmp/stage", "/me2", "/big/go"] {
    io.make_folders(system.any_path(folder))
  }

  for (at, target) in [
    ("/alias", "/me"),
    ("/me/.cache", "/big"),
    ("/me/.config/cache", "/big"),
    ("/me/code", "/me/work"),
    ("/me/work/app/out", "/big"),
    ("/me/dangling", "/gone"),
  ] {
    file_details.make_symlink(system.any_path(target), system.any_path(at))
  }

  plan(given, "/me/work/app", "/me/var/tmp/stage")
}

test "however a PATH is written, it goes to the same place" {
  path = each(
    ".cache/go",
    "./.cache//go/",
    "/me/.cache/go",
    "/alias/.cache/go/.",
    "../me/.cache/go",
    ".cache/go/../go",
    "/me/work/app/../../.cache/go",
  )

  expect plan_for([path]) == [
    Spot { place: "", real: "/me", fill: :nothing },
    Spot { place: ".cache", real: "/big", fill: :nothing },
    Spot { place: ".cache/go", real: "/big/go", fill: :copies },
  ]
}

test "PATHs may overlap, in any order" {
  given: List<Text> = [".config/cache/go", ".config", ".config/", ".config/tool"]
  expect plan_for(each(given, given.reversed())).map(spot => "{spot.place} {spot.fill.name}")
    == [" nothing", ".config copies", ".config/cache links", ".config/cache/go copies"]
}

test "a PATH that can't be copied is named" {
  (path, reason) = each(
    ("gone", "no such file or folder"),
    ("dangling", "no such file or folder"),
    ("gone/../.config", "no such file or folder"),
    ("", "it isn't below your home"),
    (".config/..", "it isn't below your home"),
    ("/alias", "it isn't below your home"),
    ("/me2", "it isn't below your home"),
    ("../me2", "it isn't below your home"),
    (".cache/../me2", "it isn't below your home"),
    ("/big", "it isn't below your home"),
    ("work/app", "it's the project, or lies in it"),
    ("code/app/src", "it's the project, or lies in it"),
    ("work/app/out", "it's the project, or lies in it"),
    ("work", "it holds the project"),
    ("code", "it holds the project"),
    ("var", "it holds the temporary folder"),
    ("var/tmp", "it holds the temporary folder"),
  )

  message = {
    _ = plan_for([".config", path])
    ""
  } catch Trouble(trouble) {
    trouble.message
  }

  expect message == "--home {path}: {reason}"
}
