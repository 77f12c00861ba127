// Works in scratch folders whatever modes the tests have left there. Nothing here follows a link.
import file_details
import io
import system
import tasks
import /src/paths

const owner_reads = 0o400
pub const owner_lists = 0o500
pub const owner_edits = 0o700

// Fails if the hunt has been interrupted. Long work on files calls this, as it never waits.
pub fn check_canceled(folder: io.Folder) {
  if not tasks.yield_now() { fail folder.error("", :canceled) }
}

// Whether a call failed because its path has been made, removed or replaced since it was looked at.
pub fn has_changed(reason: system.FsError) -> Bool {
  reason is :missing | :exists | :not_empty | :not_folder | :is_folder | :not_file | :link
}

// Calls `work` while the owner has `rights` to `path`, and then puts its mode back.
pub fn with_rights<T: Owned, E>(
  folder: io.Folder,
  path: Str,
  rights: Int,
  work: fn() -> T fails E | io.Error,
) -> T fails E | io.Error {
  found = file_details.metadata_in(folder, path) else fail folder.error(path, :missing)
  if (found.mode & rights) == rights { return work() }

  set_mode(folder, path, found.mode | rights)
  result = work() catch e {
    set_mode(folder, path, found.mode)
    fail e
  }

  set_mode(folder, path, found.mode)
  result
}

pub fn open(folder: io.Folder, path: Str) -> io.File {
  folder.open(path) catch io.Error { reason: :denied, .. } {
    with_rights(folder, path, owner_reads, () => folder.open(path))
  }
}

// Calls `work` while the owner may edit each folder on the way to `path`.
pub fn with_way_open(top: io.Folder, path: Str, work: fn() fails io.Error) {
  var closed = List<(Text, Int)>()
  for folder in paths.folders_above(path) {
    found = file_details.metadata_in(top, folder) else break
    if (found.mode & owner_edits) == owner_edits { continue }
    set_mode(top, folder, found.mode | owner_edits)
    closed.push((folder, found.mode))
  }

  work() catch e {
    close_again(top, closed)
    fail e
  }

  close_again(top, closed)
}

fn close_again(top: io.Folder, closed: [(Text, Int)]) {
  for (folder, mode) in reverse closed { set_mode(top, folder, mode) }
}

pub fn set_mode(folder: io.Folder, path: Str, mode: Int) {
  file_details.set_metadata(folder, path, mode: mode)
}

// Removes `name` and all that's below it, if it's there.
pub fn remove(folder: io.Folder, name: Str) {
  folder.remove_tree(name, durable: false) catch io.Error { reason: :denied, .. } {
    open_up(folder, name)
    folder.remove_tree(name, durable: false)
  }
}

// This goes on after an interrupt.
pub fn empty(folder: io.Folder) {
  tasks.uncanceled(forever, () => {
    set_mode(folder, "", owner_edits)
    for name in folder.list_names() { remove(folder, name) }
  })
}

fn open_up(folder: io.Folder, name: Str) fails io.Error {
  found = file_details.metadata_in(folder, name) else return
  if found.kind is not :folder { return }
  set_mode(folder, name, owner_edits)
  inner = folder.subfolder(name)
  for below in inner.list_names() { open_up(inner, below) }
}
