// Copies a tree with its modes, times, symbolic links and hard links.
import file_details
import io
import system
import unix
import /src/paths
import ./folders
import ./home { Spot }
import ./real_paths
import ./relocation { Relocation }

pub type Copier {
  skipped: Set<Text>,  // paths that are copied in another way
  // The first copy of each file that has several names, by the original's device and inode.
  first_copies: Map<(Int, Int), Text> = Map(),
  // Sockets and devices can't be copied.
  pub readonly left_out: List<Text> = [],
}

// The three ways to copy. Real files are only read, and their links are pointed at the copy.
type Origin =
  | scratch  // Links stay as they are, and what a setup has closed to its owner is opened up.
  | project(read Relocation)
  | home(read Relocation, Str)  // with the real path of the folder that's copied from

pub fn Copier.new(take skipped: Set<Text> = Set()) -> Copier { Copier { skipped } }

// Copies `path`, and all that's below it, from one scratch folder to the same place in another,
// which has to be free.
pub fn Copier.copy_scratch(edit self, from: io.Folder, to: io.Folder, path: Str) {
  @copy_as(:scratch, from, path, to, path)
}

// Fills one scratch folder from another.
pub fn Copier.copy_scratch_contents(edit self, from: io.Folder, to: io.Folder) {
  @copy_below(:scratch, from, "", to, "")
}

pub fn Copier.copy_project(edit self, relocation: Relocation, from: io.Folder, to: io.Folder) {
  @copy_as(:project(relocation), from, "", to, "")
}

// Fills `to` with the relocation's spots, and returns the paths that were left out.
pub fn copy_home(relocation: Relocation, to: io.Folder) -> List<Text> {
  var copier = Copier()

  // What's in a folder goes first, since the folder then gets its mode and times.
  for spot in reverse relocation.spots {
    path = spot.place
    if path.is_empty() { continue }
    if path.cut_last('/') is (folder, some(_)) {
      to.make_folders(folder, mode: folders.owner_edits, durable: false)
    }

    if spot.fill is :copies {
      copier.copy_from_home(relocation, spot.real, to, path)
    } else {
      finish_way(spot, relocation, to, path)
    }

    copier.skipped.add(path)
  }

  copier.left_out
}

fn Copier.copy_from_home(edit self, relocation: Relocation, real: Str, to: io.Folder, path: Str) {
  (folder, name) = if real_paths.is_folder(real) { (real, none) } else { real.cut_last('/') }
  from = io.Folder.open_to_read(system.any_path("{folder}/"))
  @copy_as(:home(relocation, folder), from, name else "", to, path)
}

fn finish_way(spot: Spot, relocation: Relocation, to: io.Folder, path: Str) {
  real = system.any_path("{spot.real}/")
  if spot.fill is :links {
    taken = to.list_names(path)
    for name in io.list_names(real).filter(name => not taken.has(name)) {
      make_link(to, "{path}/{name}", relocation.home_link_target("", "{spot.real}/{name}"))
    }
  }

  found = file_details.metadata(real, follow: true) else fail io.error(real, :missing)
  copy_metadata(found, to, path)
}

fn Copier.copy_below(
  edit self,
  origin: Origin,
  from: io.Folder,
  source: Str,
  to: io.Folder,
  path: Str,
) fails io.Error {
  for name in from.list_names(source) {
    @copy_as(origin, from, paths.join(source, name), to, paths.join(path, name))
  }
}

fn Copier.copy_as(edit self, origin: Origin, from: io.Folder, source: Str, to: io.Folder, path: Str)
    fails io.Error {
  if @skipped.has(path) { return }
  folders.check_canceled(from)
  found = file_details.metadata_in(from, source) else fail from.error(source, :missing)
  is_real = origin is not :scratch
  match found.kind {
    :folder => {
      if not path.is_empty() {
        to.make_folders(path, mode: folders.owner_edits, durable: false)
      }

      if is_real or (found.mode & folders.owner_lists) == folders.owner_lists {
        @copy_below(origin, from, source, to, path)
      } else {
        folders.with_rights(
          from,
          source,
          folders.owner_lists,
          () => @copy_below(origin, from, source, to, path),
        )
      }
    }
    :file if is_real => @copy_file(from.open(source), to, path, found)
    :file => @copy_file(folders.open(from, source), to, path, found)
    :link => make_link(to, path, origin.link_target(from, source))
    :pipe => to.with_parent(path, (parent, name) => {
      made = FileControl.make_pipe_in(parent.handle, system.raw_name_bytes(name), 0o600)
      if made is :failed(reason) { fail reason }
    })
    :socket | :char_device | :block_device | :unknown => return @left_out.push(path)
  }

  copy_metadata(found, to, path)
}

pub fn Copier.copy_file(edit self, from: io.File, to: io.Folder, path: Str, found: unix.Metadata) {
  if found.links > 1 {
    identity = (found.device, found.inode)
    if @first_copies.get(identity) is some(first) { return make_hard_link(to, first, path) }

    @first_copies[identity] = path
  }

  file = to.create_new(path, none, mode: 0o600)
  copy_bytes(from, file)
  file.close()
}

fn make_hard_link(to: io.Folder, first: Str, path: Str) {
  file_details.make_hard_link_in(to, first, path) catch io.Error { reason: :denied, .. } {
    folders.with_way_open(to, first, () => file_details.make_hard_link_in(to, first, path))
  }
}

// Fills an empty file. Zeros are left as holes, since a sparse file may be larger than the disk.
pub fn copy_bytes(from: io.File, to: io.File) {
  var at = 0
  from.read_with(chunk => {
    if chunk.count(byte => byte != 0) > 0 { to.write_at(at, chunk) }
    at += chunk.size
  })

  to.resize(at)
}

fn Origin.link_target(self, from: io.Folder, source: Str) -> Text {
  target = system.decode_file_name(file_details.link_target_in(from, source))
  folder = paths.parent(source)
  match self {
    :scratch => target
    :project(relocation) => relocation.link_target(folder, target)
    :home(relocation, top) => relocation.home_link_target("{top}/{folder}", target)
  }
}

pub fn make_link(to: io.Folder, path: Str, target: Str) {
  to.with_parent(path, (parent, name) => {
    bytes = system.raw_name_bytes(target)
    made = FileControl.any_link_in(bytes, parent.handle, system.raw_name_bytes(name))
    if made is :failed(reason) { fail reason }
  })
}

// Times are kept because build tools compare them. Owners aren't, so a set-ID bit would lend out
// the rights of whoever runs the hunt, and is dropped from files.
pub fn copy_metadata(found: unix.Metadata, to: io.Folder, path: Str) {
  mode = match found.kind {
    :link => none
    :folder => some(found.mode)
    else => some(found.mode & 0o1777)
  }

  file_details.set_metadata(
    to,
    path,
    mode: mode,
    modified: found.modified,
    accessed: found.accessed,
  )
}
