// Gives the project's copy git repositories of its own, in which nothing leads git back to a real
// one. A .git may be a file or a link that names another folder, or have links inside it.
import file_details
import io
import system
import unix
import /src/git
import /src/paths
import ./copying { Copier }
import ./folders
import ./git_files { GitFiles }
import ./real_paths { contents, follow, has, metadata, resolve }
import ./relocation { Relocation }

// Copies the project to `to`, which is in the scratch folder whose real path is `store`. Returns
// the paths that were left out.
pub fn copy_project(
  relocation: Relocation,
  from: io.Folder,
  to: io.Folder,
  store: Text,
) -> List<Text> {
  files = GitFiles.find(relocation, from)
  listing = Listing.of(files, store)
  var copier = Copier(listing.skipped)
  for place, item in listing.items { item.copy_to(to, place, edit copier) }
  if files.moved is some(top) and top.is_split {
    to.save(".git/commondir", "shared\n", durable: false)
  }

  copier.copy_project(relocation, from, to)
  for place, item in listing.items {
    folders.check_canceled(to)
    copying.copy_metadata(item.found, to, place)
  }

  copier.left_out
}

// Git's part of the copy, by place, and the places that the rest of the copying has to pass over.
data Listing { items: Map<Text, Item> = Map(), skipped: Set<Text> = Set() }

fn Listing.of(files: GitFiles, store: Text) -> Listing {
  var listing = Listing {}
  if files.moved is some(top) {
    listing.skipped.add(".git")
    role: Role = if top.is_linked() { :common } else { :whole }
    Part { files, source: top.common, place: top.common_place(), role }.list([store], edit listing)
    if top.is_linked() {
      Part { files, source: top.own, place: ".git", role: :own }.list([store], edit listing)
    }
  }

  for place in files.git_folders {
    if listing.has_settled(place) { continue }
    Part { files, source: files.real(place), place }.list([store], edit listing)
  }

  for folder, named in files.pointers { listing.add_pointer(files, folder, named) }
  listing
}

fn Listing.has_settled(self, place: Str) -> Bool {
  @items.has(place)
    or @skipped.has(place)
    or paths.folders_above(place).any(folder => @skipped.has(folder))
}

// A .git file that leads out of the project is copied like any other.
fn Listing.add_pointer(edit self, files: GitFiles, folder: Str, named: Str) {
  place = "{folder}/.git"
  path = files.path_for_copy(files.real(folder), folder, named) else return
  if @has_settled(place) { return }

  source = follow("", files.real(place))
  found = metadata(source) else fail io.error(system.any_path(source), :missing)
  if path == named and source == files.real(place) { return }
  @items[place] = Item { source, found, form: :rewritten("gitdir: {path}\n") }
  @skipped.add(place)
}

// One name in the copy, and the real file, folder or link that it's made from.
data Item { source: Text, found: unix.Metadata, form: Form }

type Form = folder | file | link_to(Text) | rewritten(Text)

fn Item.copy_to(self, to: io.Folder, place: Str, edit copier: Copier) {
  folders.check_canceled(to)
  match @form {
    :folder => if not place.is_empty() {
      to.make_folders(place, mode: folders.owner_edits, durable: false)
    }
    :link_to(target) => copying.make_link(to, place, target)
    :rewritten(text) => {
      to.make_folders(place.cut_last('/').0, mode: folders.owner_edits, durable: false)
      to.save(place, system.raw_name_bytes(text), durable: false)
    }
    :file => copier.copy_file(io.open(system.any_path(@source)), to, place, @found)
  }
}

// One of git's folders. A `path` in its methods is below its top.
type Part { files: read GitFiles, source: Text, place: Text, role: Role = :whole }

// If the project is a linked worktree, its own folder and the common one are merged.
type Role = whole | own | common

fn Part.place_of(self, path: Str) -> Text { paths.join(@place, path) }

// `open` has the folders that are being listed or filled, so that none is copied into itself.
fn Part.list(self, open: [Text], edit listing: Listing) fails io.Error {
  @list_below(@source, "", open, edit listing)
}

fn Part.list_below(self, source: Str, path: Str, open: [Text], edit listing: Listing)
    fails io.Error {
  place = @place_of(path)
  wanted = if @is_wanted(source, path) { @item(source, path) } else { none }

  // A folder that stays put may have a worktree in it, which is copied with the rest.
  stays_put = wanted is some(kept) and kept.form is :folder and kept.source == @files.real(place)
  if not stays_put { listing.skipped.add(place) }

  item = wanted else return
  if item.form is not :folder {
    listing.items[place] = item
    return
  }

  if not path.is_empty() {
    // Worktrees are often kept in a bare repository's folder.
    is_circular = open.any(folder => paths.holds(item.source, folder))
    if is_circular or has(item.source, ".git") { return }

    if is_record(path) or git_files.is_git_folder(item.source) {
      return Part { files: @files, source: item.source, place }.list(open, edit listing)
    }
  }

  listing.items[place] = item
  for name in io.list_names(system.any_path(item.source)) {
    if name == ".git" { continue }  // It's another repository's, and is listed by itself.
    below = paths.join(path, name)
    @list_below("{item.source}/{name}", below, open + [item.source], edit listing)
  }
}

// Whether it's the folder that a repository keeps for one of its linked worktrees.
fn is_record(path: Str) -> Bool { path.cut_last('/') is ("worktrees", some(_)) }

fn Part.is_wanted(self, source: Str, path: Str) -> Bool {
  if is_record(path) {
    return @files.worktree_for_copy(follow("", source), @place_of(path)) is not none
  }

  match @role {
    :whole => true
    :common => git.is_shared(path)
    :own => path is not "commondir" | "gitdir" | "locked"
  }
}

// Git writes through links, so most are replaced by what they lead to, which may be nothing.
fn Part.item(self, source: Str, path: Str) -> Item? fails io.Error {
  found = file_details.metadata(system.any_path(source), follow: false)
    else fail io.error(system.any_path(source), :missing)
  rewritten = @rewritten(source, path)
  form: Form = match found.kind {
    :folder => :folder
    :file => if rewritten is some(text) { :rewritten(text) } else { :file }
    :link if rewritten is none and @link_target(source, path) is some(target) => :link_to(target)
    :link => return @item(try resolve("", source), path)
    :pipe | :socket | :char_device | :block_device | :unknown => return none
  }

  Item { source, found, form }
}

// Returns none unless the file needs to change.
fn Part.rewritten(self, source: Str, path: Str) -> Text? {
  if path is not "config" | "config.worktree" | "objects/info/alternates" | "gitdir" | "commondir" {
    return none
  }

  was = try contents(source)
  now = match path {
    "gitdir" => "{try @files.worktree_for_copy(@source, @place)}\n"
    "commondir" => "{try @common_folder(git.named_path(was))}\n"
    "objects/info/alternates" => git.alternates_for_copy(was, line => @alternate(line))
    else => git.config_for_copy(was, @role is not :whole, tree => {
      @files.path_for_copy(@source, @place, tree) == tree
    })
  }

  if now == was { none } else { now }
}

// A worktree's record is two levels down in its repository, wherever the copy of that is.
fn Part.common_folder(self, named: Str) -> Text? {
  is_above = follow(@source, named) == follow(@source, "../..")
  if is_above { "../.." } else { @files.path_for_copy(@source, @place, named) }
}

fn Part.alternate(self, line: Str) -> Text {
  objects = follow(@source, "objects")
  @files.path_for_copy(objects, @place_of("objects"), line)
    else @files.relocation.whole_path(paths.from_folder(objects, line))
}

// A link stays one if it's a symbolic ref, if it leads to the project's copy or to a file that
// --home copied, or if it's a hook, which may look for files beside its target. A folder
// that --home copied could have links to the real repository in it.
fn Part.link_target(self, source: Str, path: Str) -> Text? {
  relocation = @files.relocation
  target = system.decode_file_name(file_details.link_target(system.any_path(source)))
  if target.starts_with("refs/") { return target }

  has_copy = resolve("", source) is some(real)
    and (relocation.inner_place(real) is not none
      or (relocation.is_copied(real) and metadata(real)?.kind is some(:file)))
  if not has_copy and not path.starts_with("hooks/") { return none }

  place = @place_of(path)
  if relocation.inner_place(source) == place[..] {
    relocation.link_target(place.cut_last('/').0, target)
  } else {
    relocation.whole_path(paths.from_folder(paths.parent(source), target))
  }
}
