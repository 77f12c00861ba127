// Records the contents, modes and links of everything in a folder. Processes that tests have left
// may be changing it meanwhile.
import file_details
import io
import system
import unix
import xxh
import /src/changes { Content, FileContent, Node, Tree }
import ./folders

// A file that has the same stamp as in the last snapshot isn't read again. No program can set a
// file's `changed` time back.
data Stamp { inode: Int, size: Int, changed: system.FileTime }

pub type Snapshot {
  pub readonly tree: Tree = Map(),
  stamps: Map<Text, Stamp> = Map(),
  pub readonly paths_by_inode: Map<Int, List<Text>> = Map(),
  began: Moment,
}

pub fn Snapshot.first(top: io.Folder) -> Snapshot { Snapshot { began: Clock.now() }.next(top) }

pub fn Snapshot.next(self, top: io.Folder) -> Snapshot {
  var snapshot = Snapshot { began: Clock.now() }
  snapshot.add_folder(top, "", self)
  snapshot.hash_shared_names()
  snapshot
}

// A count alone would miss a name that has been moved from one pair of hard links to another.
fn Snapshot.hash_shared_names(edit self) {
  for _, paths in @paths_by_inode {
    names_hash = xxh.xxh64(paths.join("\0"))
    for path in paths {
      edit node = @tree.get(path) else continue
      if edit node.content is :file(file) and file.names > 1 { file.names_hash = names_hash }
    }
  }
}

fn Snapshot.add_folder(edit self, folder: io.Folder, path: Str, last: Snapshot) fails io.Error {
  for name in folder.list_names() {
    folders.check_canceled(folder)

    // These all mean that what was just listed has been removed, and perhaps replaced.
    @add(folder, name, folders.join(path, name), last) catch io.Error {
      reason: :missing | :not_folder | :is_folder | :not_file | :link,
      ..,
    } {}
  }
}

fn Snapshot.add(edit self, folder: io.Folder, name: Str, path: Str, last: Snapshot) fails io.Error {
  found = file_details.metadata_in(folder, name) else return
  content: Content = match found.kind {
    :file => :file(@read_file(folder, name, path, found, last))
    :folder => :folder
    :link => :link(system.decode_file_name(file_details.link_target_in(folder, name)))
    :pipe => :pipe
    :socket => :socket
    :char_device | :block_device | :unknown => :device
  }

  @tree[path] = Node { content, mode: found.mode }
  @paths_by_inode.get_or_insert(found.inode, []).push(path)
  if found.kind is :folder {
    folders.with_rights(folder, name, folders.owner_lists, () => {
      @add_folder(folder.subfolder(name), path, last)
    })
  }
}

fn Snapshot.read_file(
  edit self,
  folder: io.Folder,
  name: Str,
  path: Str,
  found: unix.Metadata,
  last: Snapshot,
) -> FileContent {
  stamp = Stamp { inode: found.inode, size: found.size, changed: found.changed }
  if is_settled(found.changed, @began) { @stamps[path] = stamp }
  if last.stamps.get(path) == stamp and last.tree.get(path)?.content is some(:file(known)) {
    return known
  }

  var hash = xxh.Xxh64.new()
  file = folders.with_rights(folder, name, folders.owner_reads, () => folder.open(name))

  // A file that shrinks while it's read has changed, and the hash of a part says as much.
  file.read_with(chunk => hash.add(chunk)) catch io.Error { reason: :busy, .. } {}
  FileContent { size: found.size, hash: hash.digest(), names: found.links }
}

// A second write within one tick of the disk's clock would leave the stamp as it is, so a stamp is
// only trusted once that tick is over. Some disks count in whole seconds.
fn is_settled(changed: system.FileTime, now: Moment) -> Bool {
  tick = if changed.subsecond_nanos == 0 { 2s } else { 20ms }
  changed.moment() + tick < now
}
