// Finds git's folders and .git files in the real project, and works out what the paths in them have
// to be in its copy. A place is below the copy's top.
import io
import /src/git
import /src/paths
import ./folders
import ./real_paths { contents, follow, has, resolve }
import ./relocation { Relocation }

// The real paths of a repository. They differ for a linked worktree, which has a folder for its
// branch and index, and shares the rest.
pub data Repository {
  own: Text,
  common: Text,
  // Two sets of reftables can't be merged as files can, so that copy stays a linked worktree.
  is_split: Bool,
}

pub type GitFiles {
  pub readonly relocation: Relocation,
  // The one that the top's .git leads to, if it has to be copied to ./.git. All others stay put.
  pub readonly moved: Repository?,
  // The place of each of git's folders, before those that are inside it.
  pub readonly git_folders: List<Text> = [],
  // The path that each deeper .git file names, by the place of the folder that it's in.
  pub readonly pointers: Map<Text, Text> = Map(),
}

pub fn GitFiles.find(relocation: Relocation, project: io.Folder) -> GitFiles {
  var found = GitFiles { relocation, moved: moved_repository(relocation) }
  found.search(project, "")
  found
}

fn moved_repository(relocation: Relocation) -> Repository? {
  named = pointer_in(relocation.project) else ".git"
  own = try resolve(relocation.project, named)
  common = try resolve(own, named_in("{own}/commondir") else ".")
  if not (has(own, "HEAD") and has(common, "objects") and has(common, "refs")) { return none }

  // One that's in the project stays where it is, if the copy's .git will lead there.
  stays = own == common and own != relocation.project and relocation.leads_to_copy("", named)
  if stays { return none }
  Repository { own, common, is_split: own != common and has(own, "reftable") }
}

fn GitFiles.search(edit self, project: io.Folder, place: Str) fails io.Error {
  folders.check_canceled(project)
  entries = project.list(place)
  real = @real(place)
  if entries.any(entry => entry.name == "HEAD") and is_git_folder(real) { @git_folders.push(place) }
  for entry in entries {
    if entry.stat.kind is :folder {
      @search(project, paths.join(place, entry.name))
    } else if entry.name == ".git" and not place.is_empty() and pointer_in(real) is some(named) {
      @pointers[place] = named
    }
  }
}

pub fn GitFiles.real(self, place: Str) -> Text { paths.join(@relocation.project, place) }

// Takes a path that git follows from the real `folder`, whose copy is at `place`. Returns what it
// has to be there, or none unless it leads into the project.
pub fn GitFiles.path_for_copy(self, folder: Str, place: Str, named: Str) -> Text? {
  real = follow(folder, named)
  inner = try paths.place_in(@relocation.project, real)
  if @moved is some(top) and top.place_of(real) is some(moved) { return @relocation.in_copy(moved) }

  is_right = folder == @real(place) and @relocation.leads_to_copy(place, named)
  if is_right { copy named } else { @relocation.in_copy(inner) }
}

// What the copy of a worktree's record has to name as that worktree's .git. Returns none unless
// both are in the project, since git follows the record to repair or remove the worktree.
pub fn GitFiles.worktree_for_copy(self, record: Str, place: Str) -> Text? {
  if @relocation.inner_place(record) is none or @moved?.own == record { return none }
  named = named_in("{record}/gitdir")
  if named is some(path) and @path_for_copy(record, place, path) is some(inner) { return inner }

  // A worktree that was moved or copied into the project by hand works, whatever its record says.
  for folder, pointer in @pointers {
    if follow(@real(folder), pointer) == record { return @relocation.in_copy("{folder}/.git") }
  }

  none
}

pub fn Repository.is_linked(self) -> Bool { @own != @common }

pub fn Repository.common_place(self) -> Str {
  if @is_split { ".git/shared" } else { ".git" }
}

// Where a real path moves to, if it belongs to one of the repository's submodules or worktrees.
fn Repository.place_of(self, real: Str) -> Text? {
  if paths.place_in("{@own}/modules", real) is some(inner) {
    return paths.join(".git/modules", inner)
  }

  paths.join("{@common_place()}/worktrees", try paths.place_in("{@common}/worktrees", real))
}

pub fn is_git_folder(real: Str) -> Bool {
  has(real, "HEAD") and (has(real, "commondir") or (has(real, "objects") and has(real, "refs")))
}

// The path that a folder's .git names, if that's a file.
fn pointer_in(folder: Str) -> Text? {
  copy (try (try named_in("{folder}/.git")).strip_prefix("gitdir: "))
}

fn named_in(file: Str) -> Text? { copy git.named_path(try contents(file)) }
