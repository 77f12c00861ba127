// Copies a home that's full of links, beside a project in it, and follows a drawn link in the copy.
import file_details
import io
import system { FakeDisk, FakeEnv }
import unix
import ./copying { Copier }
import ./home
import ./relocation { Relocation }
import ./snapshots { Snapshot }

with Fs, Disk, FileInfo, FileControl = FakeDisk.new()
with Env = FakeEnv { vars: Map.of_pairs([("HOME", "/me")]) }

// Each folder has a file that holds the folder's real path.
fn machine() -> io.Folder {
  root = io.Folder.open_to_edit("/")
  for folder in ["me", "me/app", "me/tool", "me/tool/sub", "me/dots", "me/dots/vim", "big"] {
    root.make_folders(folder)
    root.save("{folder}/file", "/{folder}")
  }

  for (at, target) in [
    ("me/vim", "dots/vim"),
    ("me/tool/vim", "../vim"),
    ("me/tool/dots", "/me/dots"),
    ("me/tool/app", "../app"),
    ("me/tool/big", "/big"),
    ("me/app/dots", "../dots"),
    ("me/app/tool", "../tool"),
    ("big/me", "/me"),
    ("big/new", "/me/new"),
  ] {
    copying.make_link(root, at, target)
  }

  root
}

fn copy_with(paths: [Text]) -> Relocation {
  spots = home.plan(paths, "/me/app", "/stage")
  moved = Relocation {
    project: "/me/app",
    project_copy: "/stage/project/app",
    spots,
    home_copy: "/stage/home",
  }

  var copier = Copier()
  to = io.Folder.open_or_create("/stage/project/app")
  copier.copy_project(moved, io.Folder.open_to_read("/me/app"), to)
  expect copying.copy_home(moved, io.Folder.open_or_create("/stage/home")).is_empty()
  moved
}

type Step = up | me | app | tool | sub | dots | vim | big | new
type Steps = List<Step> where it.size <= 4

table Extra  | path: Str {
  vim        | "vim"
  dots       | "dots"
  inner      | "tool/sub"
  inner_link | "tool/vim"
  past_link  | "tool/dots/vim"
}

type Extras = List<Extra> where it.size <= 3

test "a link in HOME reads what it did or nothing, and writing to it changes no real file" (
  steps: Steps,
  extras: Extras,
) {
  set_time_limit(120s)
  root = machine()
  way = steps.map(step => if step is :up { "../" } else { "{step.name}/" }).join("")
  copying.make_link(
    root,
    "me/tool/link",
    "{each("", "../", "/", "/big/me/")}{way}{each("file", "new")}",
  )
  before = Snapshot.of(root.subfolder("me")).tree
  _ = copy_with(extras.map(extra => copy extra.path) + ["tool"])

  was = some(io.read_text("/me/tool/link")) catch _ { none }
  now = some(io.read_text("/stage/home/tool/link")) catch _ { none }
  if was is some(folder) {
    is_uncopied = folder == "/me" or (folder.starts_with("/me/dots") and not extras.has(:dots))
    expect now == was or (is_uncopied and now is none)
  }

  io.open_to_write("/stage/home/tool/link").add("changed") catch _ {}  // It may lead nowhere.
  expect Snapshot.of(root.subfolder("me")).tree == before
}

test "a link is pointed at the copy, or at the same place in HOME" {
  (target, expected) = each(
    ("sub/../file", "sub/../file"),
    ("/me/tool/file", "/stage/home/tool/file"),
    ("../app/file", "/stage/project/app/file"),
    ("../app/dots/file", "/stage/home/dots/file"),
    ("..", "/stage/home"),
    ("../not/yet", "/stage/home/not/yet"),
    ("not/../../file", "/stage/home/file"),
    ("/big/new", "/stage/home/new"),
    ("../../big", "/big"),
    ("/me/../big/", "/me/../big/"),
    ("/me2", "/me2"),
  )

  root = machine()
  copying.make_link(root, "me/tool/link", target)
  _ = copy_with(["tool/sub", "tool"])
  expect file_details.link_target_in(root, "stage/home/tool/link") == expected.bytes
}

test "so it is if the home is the root" {
  Env.vars["HOME"] = "/"
  root = machine()
  _ = copy_with(["me/tool"])
  expect file_details.link_target_in(root, "stage/home/me/tool/big") == "/stage/home/big".bytes
}

test "a variable, a word or a project's link only follows what's copied, by its own name" {
  (path, expected) = each(
    ("/me/vim/file", "/stage/home/vim/file"),
    ("/me/dots/vim/not/yet", "/stage/home/dots/vim/not/yet"),
    ("/big/me/file", "/stage/home/file"),
    ("/me/vim/../file", "/me/vim/../file"),
    ("/me/file2", "/me/file2"),
    ("/me/dots", "/me/dots"),
    ("/me", "/me"),
  )

  _ = machine()
  moved = copy_with(["vim", "dots/vim", "file"])
  expect moved.value(path) == expected and moved.word(path) == expected
  expect moved.link_target("", path) == expected
}
