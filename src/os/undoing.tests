import system { FakeDisk }
import tasks
import ./snapshots { Snapshot }

with Fs, Disk, FileInfo, FileControl = FakeDisk.new()

fn master_and_stage() -> (io.Folder, io.Folder) {
  master = io.Folder.open_or_create("/master")
  master.make_folders("d/e")
  for path in ["a", "b", "d/a"] { master.save(path, "first", mode: 0o644) }
  file_details.make_hard_link_in(master, "b", "d/e/twin")

  stage = io.Folder.open_or_create("/stage")
  var copier = Copier()
  copier.copy_scratch(master, stage, "")
  (master, stage)
}

table Place | path: Str {
  a         | "a"
  b         | "b"
  d         | "d"
  in_d      | "d/a"
  deep      | "d/e"
  new       | "n"
  in_new    | "n/a"
  in_file   | "a/a"
}

type Mess = write | delete | folder | link | hard_link | chmod

fn make_mess(stage: io.Folder, mess: Mess, path: Str) {
  if mess is :folder | :link | :hard_link | :delete { stage.remove_tree(path) }
  match mess {
    :write => stage.open_to_write(path).add("more")
    :delete => {}
    :folder => stage.make_folders(path)
    :link => file_details.make_symlink_below(stage, path, "b")
    :hard_link => file_details.make_hard_link_in(stage, "d/a", path)
    :chmod => folders.set_mode(stage, path, 0o500)
  }
}

test "undoing every change gives a clean copy" (steps: List<(Mess, Place)>) {
  (master, stage) = master_and_stage()
  clean = Snapshot.of(stage).tree

  // Many steps are impossible, such as writing to a folder, and a test would go on after them too.
  for (mess, place) in steps {
    make_mess(stage, mess, place.path) catch _ {}
  }

  undo_all(changes.between(clean, Snapshot.of(stage).tree), master, stage)
  expect changes.between(clean, Snapshot.of(stage).tree) == []
}

test "one change is undone by itself, and the file stays the same file" {
  (master, stage) = master_and_stage()
  clean = Snapshot.of(stage).tree
  for path in ["a", "d/a"] { make_mess(stage, :write, path) }
  make_mess(stage, :chmod, "d")
  messy = Snapshot.of(stage)

  undo_all(changes.between(clean, messy.tree).filter(change => change.path == "d/a"), master, stage)
  after = Snapshot.of(stage)
  expect changes.changed_paths(messy.tree, after.tree) == ["d/a"]
  expect stage.read_text("d/a") == "first" and after.paths_by_inode == messy.paths_by_inode
}

test "undoing doesn't reach outside through either kind of link" {
  (master, stage) = master_and_stage()
  clean = Snapshot.of(stage).tree
  io.make_folders("/real")
  io.save("/real/a", "precious")
  for path in ["a", "d"] { stage.remove_tree(path) }
  file_details.make_hard_link("/real/a", "/stage/a")
  file_details.make_symlink("/real", "/stage/d")

  undo_all(changes.between(clean, Snapshot.of(stage).tree), master, stage)
  expect io.read_text("/real/a") == "precious" and stage.read_text("d/a") == "first"
}

test "a name that's linked to another file with the same bytes is linked back" {
  (master, stage) = master_and_stage()
  clean = Snapshot.of(stage).tree
  make_mess(stage, :hard_link, "b")

  undo_all(changes.between(clean, Snapshot.of(stage).tree), master, stage)
  expect Snapshot.of(stage).tree == clean
}

test "not even a mode is put back once the time is up" {
  (master, stage) = master_and_stage()
  clean = Snapshot.of(stage).tree
  make_mess(stage, :chmod, each("a", "d"))
  messy = Snapshot.of(stage).tree
  expect tasks.limit_waits(
    0s,
    () => undo_all(changes.between(clean, messy), master, stage),
  ) fails io.Error { reason: :canceled, .. }
  expect Snapshot.of(stage).tree == messy
}

test "undoing beside a process gives a clean copy too, apart from what's set aside" (
  steps: List<(Mess, Place)>,
) {
  (master, stage) = master_and_stage()
  clean = Snapshot.of(stage).tree
  for (mess, place) in steps {
    make_mess(stage, mess, place.path) catch _ {}
  }

  undo_all(changes.between(clean, Snapshot.of(stage).tree), master, stage, is_busy: true)
  folders.remove(stage, aside)
  expect changes.between(clean, Snapshot.of(stage).tree) == []
}

test "a change that a process has overtaken is passed over, and no folder is left open" {
  (master, stage) = master_and_stage()
  folders.set_mode(master, "d", 0o500)
  folders.set_mode(stage, "d", 0o500)
  (clean, pristine) = (Snapshot.of(stage).tree, Snapshot.of(master).tree)
  folders.with_way_open(stage, "d/e", () => make_mess(stage, :chmod, "d/e"))
  make_mess(stage, :write, "a")
  undone = changes.between(clean, Snapshot.of(stage).tree)
  folders.with_way_open(stage, "d/e", () => folders.remove(stage, "d/e"))

  expect undo_all(undone, master, stage) fails io.Error { reason: :missing, .. }
  undo_all(undone, master, stage, is_busy: true)
  expect stage.read_text("a") == "first" and Snapshot.of(stage).tree["d"] == clean["d"]
  expect Snapshot.of(master).tree == pristine
}
