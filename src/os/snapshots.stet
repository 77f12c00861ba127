// Records the contents, modes and links of everything in a folder. Processes that tests have left
// may be changing it meanwhile.
import file_details
import io
import system
import unix
import xxh
import /src/changes { Content, FileContent, Node, Tree }
import /src/paths
import ./folders

pub type Snapshot {
  pub readonly tree: Tree = Map(),
  pub readonly paths_by_inode: Map<Int, List<Text>> = Map(),
}

pub fn Snapshot.of(top: io.Folder) -> Snapshot {
  var snapshot = Snapshot {}
  snapshot.add_folder(top, "")
  snapshot.hash_shared_names()
  snapshot
}

// A count alone would miss a name that has been moved from one pair of hard links to another.
fn Snapshot.hash_shared_names(edit self) {
  for _, names in @paths_by_inode {
    names_hash = xxh.xxh64(names.join("\0"))
    for path in names {
      edit node = @tree.get(path) else continue
      if edit node.content is :file(file) and file.names > 1 { file.names_hash = names_hash }
    }
  }
}

fn Snapshot.add_folder(edit self, folder: io.Folder, path: Str) fails io.Error {
  for name in folder.list_names() {
    folders.check_canceled(folder)
    @add(folder, name, paths.join(path, name)) catch e {
      if not folders.has_changed(e.reason) { fail e }
    }
  }
}

fn Snapshot.add(edit self, folder: io.Folder, name: Str, path: Str) fails io.Error {
  found = file_details.metadata_in(folder, name) else return
  content: Content = match found.kind {
    :file => :file(read_file(folder, name, found))
    :folder => :folder
    :link => :link(system.decode_file_name(file_details.link_target_in(folder, name)))
    :pipe => :pipe
    :socket => :socket
    :char_device | :block_device | :unknown => :device
  }

  @tree[path] = Node { content, mode: found.mode }
  @paths_by_inode.get_or_insert(found.inode, []).push(path)
  if found.kind is :folder {
    folders.with_rights(folder, name, folders.owner_lists, () => {
      @add_folder(folder.subfolder(name), path)
    })
  }
}

// Every file is read each time, since a write through a mapping may leave its times as they were.
fn read_file(folder: io.Folder, name: Str, found: unix.Metadata) -> FileContent {
  var hash = xxh.Xxh64.new()
  file = folders.open(folder, name)

  // A file that shrinks while it's read has changed, and the hash of a part says as much.
  file.read_with(chunk => hash.add(chunk)) catch io.Error { reason: :busy, .. } {}
  FileContent { size: found.size, hash: hash.digest(), names: found.links }
}
