// Gives the project's copy a git repository of its own, in which nothing leads git back to the real
// one. Its .git may be a file or a link that names another folder, or have links inside it.
import file_details
import io
import system
import unix
import /src/git
import ./copying { Copier }
import ./folders
import ./relocation { Relocation }

pub type Repository {
  relocation: Relocation,
  // Both are absolute, with links resolved. They differ for a linked worktree, which has a folder
  // for its branch and index, and shares the rest.
  own: Text,
  common: Text,
  pub readonly place: Text,  // where its copy goes, below the project's top
}

// The repository that the .git at the project's top leads to, if any.
pub fn find(relocation: Relocation) -> Repository? {
  pointer = contents("{relocation.project}/.git") else "gitdir: .git"
  named = git.named_path(try pointer.strip_prefix("gitdir: "))
  own = try resolve(relocation.project, named)
  common = try resolve(own, git.named_path(contents("{own}/commondir") else "."))
  if not (has(own, "HEAD") and has(common, "objects") and has(common, "refs")) { return none }

  // One that's in the project stays where it is, if the copy's .git will lead there.
  stays = own == common and relocation.leads_to_copy("", named)
  place: Text = if stays and relocation.inner_path(own) is some(inner) { inner } else { ".git" }
  Repository { relocation, own, common, place }
}

// Returns none if the path leads nowhere, for git as for the hunter.
fn resolve(folder: Str, path: Str) -> Text? {
  whole = system.any_path(if path.starts_with("/") { copy path } else { "{folder}/{path}" })
  io.real_path(whole) catch io.Error { reason: :missing | :not_folder | :invalid | :denied, .. } {
    return none
  }
}

fn metadata(path: Str) -> unix.Metadata? {
  file_details.metadata(
    system.any_path(path),
    follow: false,
  ) catch io.Error { reason: :denied, .. } {
    none
  }
}

fn has(folder: Str, name: Str) -> Bool { metadata("{folder}/{name}") is not none }

// Returns none unless the path leads to a file.
fn contents(path: Str) -> Text? {
  real = try resolve("", path)
  if metadata(real)?.kind is not some(:file) { return none }
  system.decode_file_name(io.read(system.any_path(real)))
}

// Copies it to its place in `to`, the project's copy, which is in the scratch folder `store`.
pub fn Repository.copy_to(self, to: io.Folder, store: Text, edit copier: Copier) {
  // Two sets of reftables can't be merged as files can, so that copy stays a linked worktree.
  is_split = @is_linked() and has(@own, "reftable")
  common_place: Text = if is_split { "{@place}/shared" } else { copy @place }
  var items = Map<Text, Item>()
  Part { repository: self, source: @common, place: common_place }.list(store, edit items)
  if @is_linked() {
    Part { repository: self, source: @own, place: @place }.list(store, edit items)
  }

  for place, item in items { item.copy_to(to, place, edit copier) }
  if is_split { to.save("{@place}/commondir", "shared\n", durable: false) }
  for place, item in items {
    folders.check_canceled(to)
    copying.copy_metadata(item.found, to, place)
  }
}

fn Repository.is_linked(self) -> Bool { @own != @common }

// One name in the copy, and the real file, folder or link that it's made from.
data Item { source: Text, found: unix.Metadata, form: Form }

type Form = folder | file | link_to(Text) | rewritten(Text)

fn Item.copy_to(self, to: io.Folder, place: Str, edit copier: Copier) {
  folders.check_canceled(to)
  match @form {
    :folder => to.make_folders(place, mode: folders.owner_edits, durable: false)
    :link_to(target) => copying.make_link(to, place, target)
    :rewritten(text) => to.save(place, system.raw_name_bytes(text), durable: false)
    :file => copier.copy_file(io.open(system.any_path(@source)), to, place, @found)
  }
}

// The repository's own folder or its common one. A `path` in its methods is below its top.
type Part { repository: Repository, source: Text, place: Text }

fn Part.place_of(self, path: Str) -> Text { "{@place}/{path}".trim_suffix("/") }

fn Part.list(self, store: Text, edit items: Map<Text, Item>) {
  @list_below(@source, "", [store], edit items)
}

// `open` has the folders that are being listed or filled, so that none is copied into itself.
fn Part.list_below(self, source: Str, path: Str, open: [Text], edit items: Map<Text, Item>)
    fails io.Error {
  item = @item(source, path) else return
  if item.form is not :folder {
    items[@place_of(path)] = item
    return
  }

  // Worktrees are often kept in a bare repository's folder.
  is_circular = open.any(folder => "{folder}/".starts_with("{item.source.trim_suffix("/")}/"))
  if not path.is_empty() and (is_circular or has(item.source, ".git")) { return }

  items[@place_of(path)] = item
  for name in io.list_names(system.any_path(item.source)) {
    below = folders.join(path, name)
    if @is_wanted(below) {
      @list_below("{item.source}/{name}", below, open + [item.source], edit items)
    }
  }
}

fn Part.is_wanted(self, path: Str) -> Bool {
  // Git follows the record of another worktree to repair or remove it.
  if path.cut_last('/') is ("worktrees", some(_)) {
    named = git.named_path(contents("{@source}/{path}/gitdir") else return false)
    relocation = @repository.relocation
    return relocation.inner_path(@source) == @place[..]
      and relocation.leads_to_copy(@place_of(path), named)
  }

  if not @repository.is_linked() { return true }
  if @source == @repository.common { return git.is_shared(path) }
  path != "commondir" and path != "gitdir" and path != "locked"
}

// Git writes through links, so most are replaced by what they lead to, which may be nothing.
fn Part.item(self, source: Str, path: Str) -> Item? fails io.Error {
  found = file_details.metadata(system.any_path(source), follow: false)
    else fail io.error(system.any_path(source), :missing)
  rewritten = @rewritten(source, path)
  form: Form = match found.kind {
    :folder => :folder
    :file => if rewritten is some(text) { :rewritten(text) } else { :file }
    :link if rewritten is none and @link_target(source, path) is some(target) => :link_to(target)
    :link => return @item(try resolve("", source), path)
    :pipe | :socket | :char_device | :block_device | :unknown => return none
  }

  Item { source, found, form }
}

// Returns none unless the file needs to change.
fn Part.rewritten(self, source: Str, path: Str) -> Text? {
  is_config = path == "config" or path == "config.worktree"
  if not is_config and path != "objects/info/alternates" { return none }

  was = try contents(source)
  now = if is_config {
    git.config_for_copy(was, @repository.is_linked())
  } else {
    git.alternates_for_copy(was, line => @repository.relocation.word("{@source}/objects/{line}"))
  }

  if now == was { none } else { now }
}

// A link stays one if it's a symbolic ref, if it leads to the project's copy or to a file that
// --home copied, or if it's a hook, which may look for files beside its target. A folder
// that --home copied could have links to the real repository in it.
fn Part.link_target(self, source: Str, path: Str) -> Text? {
  relocation = @repository.relocation
  target = system.decode_file_name(file_details.link_target(system.any_path(source)))
  if target.starts_with("refs/") { return target }

  has_copy = resolve("", source) is some(real)
    and (relocation.inner_path(real) is not none
      or (relocation.is_copied(real) and metadata(real)?.kind is some(:file)))
  if not has_copy and not path.starts_with("hooks/") { return none }

  folder = source.cut_last('/').0
  place = @place_of(path)
  if relocation.inner_path(source) == place[..] {
    relocation.link_target(place.cut_last('/').0, target)
  } else {
    relocation.word(if target.starts_with("/") { target } else { "{folder}/{target}" })
  }
}
