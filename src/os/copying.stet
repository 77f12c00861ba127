// Copies a tree with its modes, times, symbolic links and hard links.
import file_details
import io
import system
import unix
import ./folders
import ./relocation { Relocation }

pub type Copier {
  relocation: Relocation?,
  skipped: Text?,  // a path that's copied in another way
  // The first copy of each file that has several names, by the original's device and inode.
  first_copies: Map<(Int, Int), Text> = Map(),
  // Sockets and devices can't be copied.
  pub readonly left_out: List<Text> = [],
}

// With a relocation, it copies real files, and adjusts their links. Otherwise it copies scratch
// ones as they are, even those that a setup has closed to their owner.
pub fn Copier.new(take relocation: Relocation? = none, take skipped: Text? = none) -> Copier {
  Copier { relocation, skipped }
}

pub fn Copier.copy_contents(edit self, from: io.Folder, to: io.Folder, path: Str = "")
    fails io.Error {
  for name in from.list_names(path) { @copy_tree(from, to, folders.join(path, name)) }
}

// Copies `path`, and all that's below it, to the same place in `to`, which has to be free.
pub fn Copier.copy_tree(edit self, from: io.Folder, to: io.Folder, path: Str) fails io.Error {
  if @skipped == path { return }
  folders.check_canceled(from)
  found = file_details.metadata_in(from, path) else fail from.error(path, :missing)
  is_real = @relocation is not none
  match found.kind {
    :folder => {
      if not path.is_empty() {
        to.make_folders(path, mode: folders.owner_edits, durable: false)
      }

      if is_real or (found.mode & folders.owner_lists) == folders.owner_lists {
        @copy_contents(from, to, path)
      } else {
        folders.with_rights(from, path, folders.owner_lists, () => @copy_contents(from, to, path))
      }
    }
    :file if is_real => @copy_file(from.open(path), to, path, found)
    :file => @copy_file(folders.open(from, path), to, path, found)
    :link => @copy_link(from, to, path)
    :pipe => to.with_parent(path, (parent, name) => {
      made = FileControl.make_pipe_in(parent.handle, system.raw_name_bytes(name), 0o600)
      if made is :failed(reason) { fail reason }
    })
    :socket | :char_device | :block_device | :unknown => return @left_out.push(path)
  }

  copy_metadata(found, to, path)
}

pub fn Copier.copy_file(edit self, from: io.File, to: io.Folder, path: Str, found: unix.Metadata) {
  if found.links > 1 {
    identity = (found.device, found.inode)
    if @first_copies.get(identity) is some(first) { return make_hard_link(to, first, path) }

    @first_copies[identity] = path
  }

  file = to.create_new(path, none, mode: 0o600)
  copy_bytes(from, file)
  file.close()
}

fn make_hard_link(to: io.Folder, first: Str, path: Str) {
  file_details.make_hard_link_in(to, first, path) catch io.Error { reason: :denied, .. } {
    folders.with_way_open(to, first, () => file_details.make_hard_link_in(to, first, path))
  }
}

// Fills an empty file. Zeros are left as holes, since a sparse file may be larger than the disk.
pub fn copy_bytes(from: io.File, to: io.File) {
  var at = 0
  from.read_with(chunk => {
    if chunk.count(byte => byte != 0) > 0 { to.write_at(at, chunk) }
    at += chunk.size
  })

  to.resize(at)
}

fn Copier.copy_link(self, from: io.Folder, to: io.Folder, path: Str) {
  var target = system.decode_file_name(file_details.link_target_in(from, path))
  if @relocation is some(moved) {
    (before, name) = path.cut_last('/')
    target = moved.link_target(if name is none { "" } else { before }, target)
  }

  make_link(to, path, target)
}

pub fn make_link(to: io.Folder, path: Str, target: Str) {
  to.with_parent(path, (parent, name) => {
    bytes = system.raw_name_bytes(target)
    made = FileControl.any_link_in(bytes, parent.handle, system.raw_name_bytes(name))
    if made is :failed(reason) { fail reason }
  })
}

// Times are kept because build tools compare them. Owners aren't, so a set-ID bit would lend out
// the rights of whoever runs the hunt, and is dropped from files.
pub fn copy_metadata(found: unix.Metadata, to: io.Folder, path: Str) {
  mode = match found.kind {
    :link => none
    :folder => some(found.mode)
    else => some(found.mode & 0o1777)
  }

  file_details.set_metadata(
    to,
    path,
    mode: mode,
    modified: found.modified,
    accessed: found.accessed,
  )
}
