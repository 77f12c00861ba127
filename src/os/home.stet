// Works out what --home puts in the trials' HOME, and refuses a PATH that can't be copied.
import file_details
import io
import system
import /src/areas { part_after }
import /src/changes
import /src/trials { Trouble }
import ./real_paths

// A PATH, or a folder on the way to one. Its `place` is what follows HOME, such as /.cache/go, and
// `real` is where that leads in the real home.
pub data Spot { place: Text, real: Text, fill: Fill }

// What a spot holds, apart from other spots.
pub type Fill =
  | nothing  // It's only on the way.
  | copies
  | links  // It takes the place of a link that was to be copied, so it leads on as that would.

// Returns each folder before what's in it, so HOME is the first, and leaves out what's copied with
// another anyway. `project` and `stage` are real paths.
pub fn plan(paths: [Text], project: Str, stage: Str) -> List<Spot> {
  first = paths.first() else return []
  home = real_home() else fail refusal(first, "HOME doesn't name a folder")
  var wanted = Set<Text>(), places = Set<Text>()
  for path in paths {
    place = place_of(path, home) else fail refusal(path, "it isn't below your home")
    way = changes.folders_above(place).map(folder => copy folder) + [copy place]
    if way.any(step => part_after(project, real_paths.follow(home, step)) is not none) {
      fail refusal(path, "it's the project, or lies in it")
    }

    real = real_paths.follow(home, place)
    if part_after(real, project) is not none { fail refusal(path, "it holds the project") }
    if part_after(real, stage) is not none { fail refusal(path, "it holds the temporary folder") }
    if not can_be_copied(path, home) { continue }

    wanted.add(place)
    places.extend(way)
  }

  var spots = List<Spot>()
  for place in places.keys().sorted() {
    real = real_paths.follow(home, place)
    var fill = Fill.nothing
    if spots.last_where(spot => part_after(spot.place, place) is not none) is some(outer) {
      is_link = real != "{outer.real}{place[outer.place.size..]}"
      if outer.fill is :copies and not is_link { continue }
      if outer.fill is not :nothing { fill = :links }
    }

    spots.push(Spot { place, real, fill: if wanted.has(place) { :copies } else { fill } })
  }

  spots
}

fn refusal(path: Str, reason: Str) -> Trouble { Trouble { message: "--home {path}: {reason}" } }

fn real_home() -> Text? {
  real = io.real_path(system.any_path(try Env.get("HOME"))) catch _ { return none }
  copy real.trim_suffix("/")
}

// Once a path has reached the home, its names are kept as they're written, even those of links.
pub fn place_of(path: Str, home: Str) -> Text? {
  var here: Text = if path.starts_with("/") { "" } else { home }
  var place = part_after(home, here)
  for name in path.split('/') {
    if real_paths.stays(name) { continue }
    here = real_paths.follow(here, name)
    written = place.map(was => if name == ".." { copy was.cut_last('/').0 } else { "{was}/{name}" })
    leads_here = written is some(next) and real_paths.follow(home, next) == here
    place = if leads_here { written } else { part_after(home, here) }
  }

  if place == "" { none } else { place }
}

fn can_be_copied(path: Str, home: Str) -> Bool {
  whole = system.any_path(if path.starts_with("/") { copy path } else { "{home}/{path}" })
  looked = file_details.metadata(whole, follow: true) catch e { fail refusal(path, "{e.reason}") }
  found = looked else fail refusal(path, "no such file or folder")
  if found.kind is :file | :folder | :pipe { return true }

  Log.line("--home {path} is a socket or a device, so it isn't copied")
  false
}
