// Points paths that lead into the real project, or into what --home copies, at the scratch copies,
// so that a test doesn't write to the real ones through a link, an argument or a variable.
import /src/areas { Layout }
import /src/paths
import /src/values
import ./home { Fill, Spot }
import ./real_paths

// The paths are real ones.
pub data Relocation {
  project: Text,
  project_copy: Text,
  spots: List<Spot> = [],
  home_copy: Text = "",  // where the spots go
}

// The forms of path that are pointed at the copy, and how they differ.
// - `climbs_from_nothing`: a .. after a name that isn't there is followed, since the setup may make
//   that folder. Otherwise the rest of the path is kept as it is.
// - `avoids_home`: where it leads to a part of the home that isn't copied, it goes to the same
//   place in HOME. Otherwise it still reaches the real one.
table Form     | climbs_from_nothing: Bool | avoids_home: Bool {
  whole_path   | false                     | false  // a full path that may have colons in it
  project_link | false                     | false  // the target of a link in the project
  listed_path  | true                      | false  // a full path between colons, or in a URL
  home_link    | true                      | true   // the target of a link in what --home copies
}

// Takes the project's real path, and those that --home was given. Fails if one can't be copied.
pub fn Relocation.new(take project: Text, home_paths: [Text], layout: Layout) -> Relocation {
  spots = home.plan(home_paths, project, layout.stage)
  Relocation {
    project,
    project_copy: layout.full_path(:project),
    spots,
    home_copy: layout.full_path(:home),
  }
}

// Returns a command's word as it should be for the copy. It's a value, and so is what follows a =.
pub fn Relocation.word(self, word: Str) -> Text {
  at = values.path_after_equals(word) else return @value(word)
  moved = "{@value(word[..at - 1])}={@value(word[at..])}"
  if moved == word { @value(word) } else { moved }  // The = may be in a folder's name.
}

// Returns a variable's value as it should be for the copy.
pub fn Relocation.value(self, value: Str) -> Text {
  spans = values.full_paths(value)
  var moved = "", done = 0
  for span in spans {
    moved.add(value[done..span.start])
    moved.add(@redirect("", value[span.start..span.end], :listed_path))
    done = span.end
  }

  moved.add(value[done..])
  if moved != value { return moved }

  // It may instead be one path, which has a colon in it before it reaches what's copied.
  first = spans.first() else return moved
  beginning = value[first.start..first.end]
  if @whole_path(beginning) != beginning { return moved }
  "{value[..first.start]}{@whole_path(value[first.start..])}"
}

// Takes a full path, in which a colon is like any other character.
pub fn Relocation.whole_path(self, path: Str) -> Text { @redirect("", path, :whole_path) }

// Returns the target for the copy of a link that's in `folder`, a path below the project's top.
pub fn Relocation.link_target(self, folder: Str, target: Str) -> Text {
  @redirect("{@project}/{folder}", target, :project_link)
}

// Returns the target for the copy of a link that's in the real `folder`. Unlike one in the project,
// it never leads to the real home.
pub fn Relocation.home_link_target(self, folder: Str, target: Str) -> Text {
  @redirect(folder, target, :home_link)
}

// Whether a path from `folder` leads into the project, and from the copy into the copy.
pub fn Relocation.leads_to_copy(self, folder: Str, path: Str) -> Bool {
  not paths.is_full(path)
    and @link_target(folder, path) == path
    and paths.holds(@project, real_paths.follow(@project, paths.join(folder, path)))
}

// The place of a real path in the project, or none if it's the top or lies outside.
pub fn Relocation.inner_place(self, real: Str) -> Text? {
  place = try paths.place_in(@project, real)
  if place.is_empty() { none } else { place }
}

// The full path of a place in the project's copy.
pub fn Relocation.in_copy(self, place: Str) -> Text { paths.join(@project_copy, place) }

// Follows a path that's written in `folder`, and rewrites it up to the last place where it enters
// what's copied or climbs out of that. The rest is kept, since each link in there has a copy of its
// own.
fn Relocation.redirect(self, folder: Str, path: Str, form: Form) -> Text {
  names = path.split('/').map(name => copy name)
  var walk = Walk(self, folder, path, form)
  for at, name in names {
    if walk.is_stuck_at(name) {
      walk.for_copy.extend(names[at..])
      break
    }

    walk.step(name)
  }

  // A full path that ends outside means the same in a trial, even if it went through the project.
  if walk.is_full and not walk.is_in_scratch { return copy path }
  if walk.for_copy == [""] { "/" } else { walk.for_copy.join("/") }
}

pub fn Relocation.is_copied(self, real: Str) -> Bool { not @copies_of(real).is_empty() }

fn Relocation.copies_of(self, real: Str) -> List<Text> {
  if paths.place_in(@project, real) is some(place) {
    [@in_copy(place)]
  } else {
    @in_spots(real, :copies)
  }
}

// Where a real path of the home would be in HOME, if it isn't copied.
fn Relocation.same_place(self, real: Str) -> Text? { copy (try @in_spots(real, :nothing).first()) }

fn Relocation.in_spots(self, real: Str, fill: Fill) -> List<Text> {
  @spots.filter_map(spot => {
    if spot.fill == fill {
      paths.join(@home_copy, paths.join(spot.place, try paths.place_in(spot.real, real)))
    } else {
      none
    }
  })
}

// Two PATHs may lead to one thing, and then a path goes to the copy that it names.
fn Relocation.choose(self, copies: [Text], path: Str) -> Text {
  if copies.size > 1 and home.place_of(path, @spots[0].real) is some(place) {
    named = paths.join(@home_copy, place)
    if copies.has(named) { return named }
  }

  copies[0]
}

// A path that's being followed one name at a time.
type Walk {
  relocation: read Relocation,
  form: Form,
  is_full: Bool,
  written: Text,                // the way so far, as a full path with no link resolved
  here: Text,                   // the real path that it leads to
  for_copy: List<Text> = [],    // the same way for a trial, to be joined by slashes
  is_in_scratch: Bool = false,  // whether that begins with a scratch folder
}

fn Walk.new(relocation: Relocation, folder: Str, path: Str, form: Form) -> Walk {
  start = paths.start_of(folder, path)
  here = real_paths.follow("", start)
  Walk { relocation, form, is_full: paths.is_full(path), written: copy start, here }
}

fn Walk.is_stuck_at(self, name: Str) -> Bool {
  name == ".." and not @form.climbs_from_nothing and not real_paths.is_folder(@here)
}

// A name is kept if a trial can follow it too. If not, the way begins again from where it leads.
fn Walk.step(edit self, name: Str) {
  @written += "/{name}"
  next = real_paths.follow(@here, name)
  climbs_out = name == ".." and @has_other_parent()
  if @entry_to_scratch(next, climbs_out) is some(entry) {
    (@for_copy, @is_in_scratch) = ([entry], true)
  } else if climbs_out {
    (@for_copy, @is_in_scratch) = ([copy next], false)
  } else {
    @for_copy.push(name)
  }

  @here = next
}

// Whether a .. could lead somewhere else in a trial than it does from here.
fn Walk.has_other_parent(self) -> Bool {
  @here == @relocation.project
    or @relocation.spots.any(spot => spot.real == @here)
    or (@form.avoids_home and not @relocation.is_copied(@here))
}

// The scratch path that stands for the real `next`. Returns none if there's no such thing, or if a
// trial gets there from here by itself.
fn Walk.entry_to_scratch(self, next: Str, climbs_out: Bool) -> Text? {
  copies = @relocation.copies_of(next)
  if not copies.is_empty() {
    enters_copy = climbs_out or not @relocation.is_copied(@here)
    return if enters_copy { @relocation.choose(copies, @written) } else { none }
  }

  enters_home = @form.avoids_home and (climbs_out or not @is_in_home())
  if enters_home { @relocation.same_place(next) } else { none }
}

// Whether a link in HOME that has come this far is still in HOME. A relative one begins there.
fn Walk.is_in_home(self) -> Bool {
  (@is_in_scratch or not @is_full)
    and not paths.holds(@relocation.project, @here)
    and (@relocation.is_copied(@here) or @relocation.same_place(@here) is not none)
}
