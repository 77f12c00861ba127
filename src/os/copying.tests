import system { FakeDisk }

with Fs, Disk, FileInfo, FileControl = FakeDisk.new()

fn link(at: Str, target: Str) {
  io.Folder.open_to_edit("/app").with_parent(at, (parent, name) => {
    expect FileControl.any_link_in(target, parent.handle, name) is :done
  })
}

fn project() -> io.Folder {
  io.make_folders("/app/src")
  io.save("/app/src/run", "one")
  io.Folder.open_to_edit("/app")
}

fn copy_of(from: io.Folder) -> io.Folder {
  to = io.Folder.open_or_create("/copy")
  var copier = Copier()
  copier.copy_project(Relocation { project: "/app", project_copy: "/copy" }, from, to)
  to
}

fn metadata(folder: io.Folder, path: Str) -> unix.Metadata {
  file_details.metadata_in(folder, path) else panic("the file is missing")
}

test "a copy keeps contents, modes, times and hard links" {
  from = project()
  long_ago = system.FileTime.from_seconds(1000)
  file_details.make_hard_link_in(from, "src/run", "alias")
  file_details.set_metadata(from, "src/run", mode: 0o4751, modified: long_ago)
  file_details.set_metadata(from, "src", mode: 0o555)

  to = copy_of(from)
  run = metadata(to, "src/run")
  expect to.read_text("src/run") == "one"
  expect run.mode == 0o751 and run.modified == long_ago and metadata(to, "src").mode == 0o555
  expect run.is_same_file(metadata(to, "alias")) and not run.is_same_file(metadata(from, "alias"))

  folders.empty(to)
  expect to.list_names().is_empty()
}

test "no link in the copy leads back to the project" {
  (target, expected) = each(
    ("run", "run"),
    ("../src/missing", "../src/missing"),
    ("/app/src/run", "/copy/src/run"),
    ("/app", "/copy"),
    ("/app/not/yet", "/copy/not/yet"),
    ("../../app/src", "/copy/src"),
    ("/shortcut/run", "/copy/src/run"),
    ("/shortcut", "/copy/src"),
    ("/apple", "/apple"),
    ("../../shared", "/shared"),
  )

  from = project()
  io.make_folders("/shared")
  file_details.make_symlink("/app/src", "/shortcut")
  link("src/link", target)
  expect file_details.link_target_in(copy_of(from), "src/link") == expected.bytes
}

table Step  | name: Str {
  up        | ".."
  app       | "app"
  src       | "src"
  run       | "run"
  to_parent | "parent"
  to_top    | "top"
  to_src    | "current"
}

type Steps = List<Step> where 1 <= it.size <= 5

fn destination(path: Path) -> Text? {
  some(io.real_path(path)) catch _ { none }
}

test "a link's copy leads to the copy of where it led, or to the same place outside" (
  steps: Steps,
) {
  from = project()
  io.make_folders("/app/other")
  io.save("/app/other/run", "two")
  for (at, target) in [("parent", ".."), ("top", "."), ("current", "src")] { link(at, target) }
  link("link", each("", "/", "/app/") + steps.map(step => step.name).join("/"))
  _ = copy_of(from)

  led = destination("/app/link") else return
  expect destination("/copy/link") == led.replace("/app", "/copy")

  // It follows the copy's own links, which a test may change.
  for top in [from, io.Folder.open_to_edit("/copy")] {
    top.remove("current")
    file_details.make_symlink_below(top, "current", "other")
  }

  expect destination("/copy/link") == destination("/app/link")?.replace("/app", "/copy")
}

// The fake disk refuses a hole that's larger than its free space, so this counts what's written.
fn bytes_written() -> Int { Disk.write_at.calls.sum(call => call.args.data.size) }

test "a sparse file's copy doesn't fill the disk" {
  from = project()
  from.open_to_write("src/run").resize(20_000_000)
  expect copy_of(from).read("src/run") == from.read("src/run")
  expect 0 < bytes_written() < 5_000_000
}

type Offset = Int where 0 <= it < 8_000_000
type Offsets = List<Offset> where it.size <= 3

test "wherever a file's holes are, its copy has the same bytes, in little more space" (
  offsets: Offsets,
  tail: Offset,
) {
  from = project()
  file = from.open_to_write("src/run")
  file.resize((offsets.max() else 0) + 1 + tail)
  for at in offsets { file.write_at(at, "x") }
  expect copy_of(from).read("src/run") == from.read("src/run")
  expect 0 < bytes_written() < 4_500_000
}
