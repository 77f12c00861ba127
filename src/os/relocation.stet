// Points paths that lead into the real project, or into what --home copies, at the scratch copies,
// so that a test doesn't write to the real ones through a link, an argument or a variable.
import /src/paths
import /src/values
import ./home { Fill, Spot }
import ./real_paths

// The paths are real ones.
pub data Relocation {
  project: Text,
  project_copy: Text,
  spots: List<Spot> = [],
  home_copy: Text = "",  // where the spots go
}

// What has the path in it. A .. after a name that isn't there may climb from a folder that the
// setup will make.
table Holder   | climbs_from_nothing: Bool {
  whole_path   | false
  project_link | false
  value        | true
  home_link    | true
}

// Returns a command's word as it should be for the copy. It's a value, and so is what follows a =.
pub fn Relocation.word(self, word: Str) -> Text {
  at = values.path_after_equals(word) else return @value(word)
  moved = "{@value(word[..at - 1])}={@value(word[at..])}"
  if moved == word { @value(word) } else { moved }  // The = may be in a folder's name.
}

// Returns a variable's value as it should be for the copy.
pub fn Relocation.value(self, value: Str) -> Text {
  spans = values.full_paths(value)
  var moved = "", done = 0
  for span in spans {
    moved.add(value[done..span.start])
    moved.add(@redirect("", value[span.start..span.end], :value))
    done = span.end
  }

  moved.add(value[done..])
  if moved != value { return moved }

  // It may instead be one path, which has a colon in it before it reaches what's copied.
  first = spans.first() else return moved
  beginning = value[first.start..first.end]
  if @whole_path(beginning) != beginning { return moved }
  "{value[..first.start]}{@whole_path(value[first.start..])}"
}

// Takes a full path, in which a colon is like any other character.
pub fn Relocation.whole_path(self, path: Str) -> Text { @redirect("", path, :whole_path) }

// Returns the target for the copy of a link that's in `folder`, a path below the project's top.
pub fn Relocation.link_target(self, folder: Str, target: Str) -> Text {
  @redirect("{@project}/{folder}", target, :project_link)
}

// Returns the target for the copy of a link that's in the real `folder`. Unlike one in the project,
// it never leads to the real home.
pub fn Relocation.home_link_target(self, folder: Str, target: Str) -> Text {
  @redirect(folder, target, :home_link)
}

// Whether a path from `folder` leads into the project, and from the copy into the copy.
pub fn Relocation.leads_to_copy(self, folder: Str, path: Str) -> Bool {
  not paths.is_full(path)
    and @link_target(folder, path) == path
    and paths.holds(@project, real_paths.follow(@project, paths.join(folder, path)))
}

// The place of a real path in the project, or none if it's the top or lies outside.
pub fn Relocation.inner_place(self, real: Str) -> Text? {
  place = try paths.place_in(@project, real)
  if place.is_empty() { none } else { place }
}

// The full path of a place in the project's copy.
pub fn Relocation.in_copy(self, place: Str) -> Text { paths.join(@project_copy, place) }

// Follows a path from `start`, and rewrites it up to the last place where it enters what's copied
// or climbs out of that. The rest is kept, since each link in there has a copy of its own.
fn Relocation.redirect(self, start: Str, path: Str, holder: Holder) -> Text {
  is_full = paths.is_full(path)
  steps = path.split('/').map(name => copy name)
  folder = paths.start_of(start, path)
  var here = real_paths.follow("", folder), names = List<Text>(), is_moved = false
  for at, name in steps {
    if name == ".." and not holder.climbs_from_nothing and not real_paths.is_folder(here) {
      names.extend(steps[at..])
      break
    }

    next = real_paths.follow(here, name)
    leaves = name == ".." and @has_other_parent(here, holder)
    copies = @copies_of(next)
    entered: Text? = if copies.is_empty() {
      is_in_home = (is_moved or not is_full) and @is_mirrored(here)
      if holder is :home_link and (leaves or not is_in_home) { @same_place(next) } else { none }
    } else if leaves or not @is_copied(here) {
      @choose(copies, "{folder}/{steps[..=at].join("/")}")
    } else {
      none
    }

    if entered is some(place) {
      (names, is_moved) = ([place], true)
    } else if leaves {
      (names, is_moved) = ([copy next], false)
    } else {
      names.push(name)
    }

    here = next
  }

  if is_full and not is_moved { return copy path }
  if names == [""] { "/" } else { names.join("/") }
}

// Whether a .. could lead somewhere else in a trial than it does from this real folder.
fn Relocation.has_other_parent(self, real: Str, holder: Holder) -> Bool {
  real == @project
    or @spots.any(spot => spot.real == real)
    or (holder is :home_link and not @is_copied(real))
}

pub fn Relocation.is_copied(self, real: Str) -> Bool { not @copies_of(real).is_empty() }

fn Relocation.copies_of(self, real: Str) -> List<Text> {
  if paths.place_in(@project, real) is some(place) {
    [@in_copy(place)]
  } else {
    @in_spots(real, :copies)
  }
}

// Where a real path of the home would be in HOME, if it isn't copied.
fn Relocation.same_place(self, real: Str) -> Text? { copy (try @in_spots(real, :nothing).first()) }

// Whether a link in HOME that has come this far is still in HOME.
fn Relocation.is_mirrored(self, real: Str) -> Bool {
  not paths.holds(@project, real) and (@is_copied(real) or @same_place(real) is not none)
}

fn Relocation.in_spots(self, real: Str, fill: Fill) -> List<Text> {
  @spots.filter_map(spot => {
    if spot.fill == fill {
      paths.join(@home_copy, paths.join(spot.place, try paths.place_in(spot.real, real)))
    } else {
      none
    }
  })
}

// Two PATHs may lead to one thing, and then a path goes to the copy that it names.
fn Relocation.choose(self, copies: [Text], path: Str) -> Text {
  if copies.size > 1 and home.place_of(path, @spots[0].real) is some(place) {
    named = paths.join(@home_copy, place)
    if copies.has(named) { return named }
  }

  copies[0]
}
