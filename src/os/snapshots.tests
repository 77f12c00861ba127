import system { FakeDisk }
import tasks

with Fs, Disk, FileInfo, FileControl = FakeDisk.new()

fn sample() -> io.Folder {
  top = io.Folder.open_or_create("/trial")
  top.make_folders("data/old")
  for path in ["a", "b", "data/old/c"] { top.save(path, "one", mode: 0o644) }
  file_details.make_symlink_below(top, "current", "a")
  top
}

fn changes_by(work: fn(io.Folder) fails io.Error) -> List<Text> {
  top = sample()
  _ = tasks.sleep(each(0s, 1m))  // A file's age mustn't matter.
  before = Snapshot.of(top)
  work(top)
  changes.between(before.tree, Snapshot.of(top).tree)
    .map(change => "{change.path}: {change.describe()}")
}

test "reading a file, or writing what it held, is no change" {
  expect changes_by(top => top.save("a", top.read("b"))).is_empty()
}

test "new contents are seen even if the size and the time are the same" {
  expect changes_by(top => {
    was = file_details.metadata_in(top, "a") else panic("a is there")
    top.open_to_write("a").write_at(0, "two")
    file_details.set_metadata(top, "a", modified: was.modified)
  }) == ["a: contents changed"]
}

test "a file has changed if its bytes have, whatever the system says of it" (bytes: [u8; 3]) {
  path = each("a", "data/old/c")
  found = changes_by(_ => Fs.files["/trial/{path}"] = bytes.list())
  expect found == if bytes[..] == "one".bytes { [] } else { ["{path}: contents changed"].list() }
}

test "modes and both kinds of link are compared" {
  expect changes_by(top => {
    folders.set_mode(top, "a", 0o000)
    file_details.make_hard_link_in(top, "b", "twin")
    top.remove("current")
    file_details.make_symlink_below(top, "current", "b")
  })
    == [
      "twin: new file",
      "current: link changed from a to b",
      "b: hard links changed from 1 to 2",
      "a: mode changed from 644 to 000",
    ]
}

test "a new folder comes after its contents, and a deleted one stands for them" {
  expect changes_by(top => {
    top.remove_tree("data")
    top.remove("b")
    top.make_folders("b")
    top.save("b/inner", "")
  }) == ["data: deleted folder", "b/inner: new file", "b: file replaced by a folder"]
}
