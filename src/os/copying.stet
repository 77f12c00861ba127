// Copies a tree with its modes, times, symbolic links and hard links.
import file_details
import io
import system
import unix
import /src/paths
import ./folders
import ./home { Spot }
import ./real_paths
import ./relocation { Relocation }

pub type Copier {
  relocation: Relocation?,
  skipped: Set<Text>,         // paths that are copied in another way
  home_folder: Text? = none,  // the real folder that's being copied from, unless it's the project
  // The first copy of each file that has several names, by the original's device and inode.
  first_copies: Map<(Int, Int), Text> = Map(),
  // Sockets and devices can't be copied.
  pub readonly left_out: List<Text> = [],
}

// With a relocation, it copies real files, and adjusts their links. Otherwise it copies scratch
// ones as they are, even those that a setup has closed to their owner.
pub fn Copier.new(take relocation: Relocation? = none, take skipped: Set<Text> = Set()) -> Copier {
  Copier { relocation, skipped }
}

// Fills `to` with the relocation's spots, and returns the paths that were left out.
pub fn copy_home(relocation: Relocation, to: io.Folder) -> List<Text> {
  var copier = Copier(relocation)

  // What's in a folder goes first, since the folder then gets its mode and times.
  for spot in reverse relocation.spots {
    path = spot.place
    if path.is_empty() { continue }
    if path.cut_last('/') is (folder, some(_)) {
      to.make_folders(folder, mode: folders.owner_edits, durable: false)
    }

    if spot.fill is :copies {
      copier.copy_from_home(spot.real, to, path)
    } else {
      finish_way(spot, relocation, to, path)
    }

    copier.skipped.add(path)
  }

  copier.left_out
}

fn Copier.copy_from_home(edit self, real: Str, to: io.Folder, path: Str) {
  (folder, name) = if real_paths.is_folder(real) { (real, none) } else { real.cut_last('/') }
  @home_folder = copy folder
  @copy_as(io.Folder.open_to_read(system.any_path("{folder}/")), name else "", to, path)
}

fn finish_way(spot: Spot, relocation: Relocation, to: io.Folder, path: Str) {
  real = system.any_path("{spot.real}/")
  if spot.fill is :links {
    taken = to.list_names(path)
    for name in io.list_names(real).filter(name => not taken.has(name)) {
      make_link(to, "{path}/{name}", relocation.home_link_target("", "{spot.real}/{name}"))
    }
  }

  found = file_details.metadata(real, follow: true) else fail io.error(real, :missing)
  copy_metadata(found, to, path)
}

// Copies `path`, and all that's below it, to the same place in `to`, which has to be free.
pub fn Copier.copy_tree(edit self, from: io.Folder, to: io.Folder, path: Str) {
  @copy_as(from, path, to, path)
}

pub fn Copier.copy_contents(edit self, from: io.Folder, to: io.Folder) {
  @copy_below(from, "", to, "")
}

fn Copier.copy_below(edit self, from: io.Folder, source: Str, to: io.Folder, path: Str)
    fails io.Error {
  for name in from.list_names(source) {
    @copy_as(from, paths.join(source, name), to, paths.join(path, name))
  }
}

fn Copier.copy_as(edit self, from: io.Folder, source: Str, to: io.Folder, path: Str)
    fails io.Error {
  if @skipped.has(path) { return }
  folders.check_canceled(from)
  found = file_details.metadata_in(from, source) else fail from.error(source, :missing)
  is_real = @relocation is not none
  match found.kind {
    :folder => {
      if not path.is_empty() {
        to.make_folders(path, mode: folders.owner_edits, durable: false)
      }

      if is_real or (found.mode & folders.owner_lists) == folders.owner_lists {
        @copy_below(from, source, to, path)
      } else {
        folders.with_rights(
          from,
          source,
          folders.owner_lists,
          () => @copy_below(from, source, to, path),
        )
      }
    }
    :file if is_real => @copy_file(from.open(source), to, path, found)
    :file => @copy_file(folders.open(from, source), to, path, found)
    :link => make_link(to, path, @link_target(from, source))
    :pipe => to.with_parent(path, (parent, name) => {
      made = FileControl.make_pipe_in(parent.handle, system.raw_name_bytes(name), 0o600)
      if made is :failed(reason) { fail reason }
    })
    :socket | :char_device | :block_device | :unknown => return @left_out.push(path)
  }

  copy_metadata(found, to, path)
}

pub fn Copier.copy_file(edit self, from: io.File, to: io.Folder, path: Str, found: unix.Metadata) {
  if found.links > 1 {
    identity = (found.device, found.inode)
    if @first_copies.get(identity) is some(first) { return make_hard_link(to, first, path) }

    @first_copies[identity] = path
  }

  file = to.create_new(path, none, mode: 0o600)
  copy_bytes(from, file)
  file.close()
}

fn make_hard_link(to: io.Folder, first: Str, path: Str) {
  file_details.make_hard_link_in(to, first, path) catch io.Error { reason: :denied, .. } {
    folders.with_way_open(to, first, () => file_details.make_hard_link_in(to, first, path))
  }
}

// Fills an empty file. Zeros are left as holes, since a sparse file may be larger than the disk.
pub fn copy_bytes(from: io.File, to: io.File) {
  var at = 0
  from.read_with(chunk => {
    if chunk.count(byte => byte != 0) > 0 { to.write_at(at, chunk) }
    at += chunk.size
  })

  to.resize(at)
}

fn Copier.link_target(self, from: io.Folder, source: Str) -> Text {
  target = system.decode_file_name(file_details.link_target_in(from, source))
  moved = @relocation else return target
  folder = paths.parent(source)
  if @home_folder is some(top) {
    moved.home_link_target("{top}/{folder}", target)
  } else {
    moved.link_target(folder, target)
  }
}

pub fn make_link(to: io.Folder, path: Str, target: Str) {
  to.with_parent(path, (parent, name) => {
    bytes = system.raw_name_bytes(target)
    made = FileControl.any_link_in(bytes, parent.handle, system.raw_name_bytes(name))
    if made is :failed(reason) { fail reason }
  })
}

// Times are kept because build tools compare them. Owners aren't, so a set-ID bit would lend out
// the rights of whoever runs the hunt, and is dropped from files.
pub fn copy_metadata(found: unix.Metadata, to: io.Folder, path: Str) {
  mode = match found.kind {
    :link => none
    :folder => some(found.mode)
    else => some(found.mode & 0o1777)
  }

  file_details.set_metadata(
    to,
    path,
    mode: mode,
    modified: found.modified,
    accessed: found.accessed,
  )
}
