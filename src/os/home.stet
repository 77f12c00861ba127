// Works out what --home puts in the trials' HOME, and refuses a PATH that can't be copied.
import file_details
import io
import system
import /src/paths
import /src/trials { Trouble }
import ./real_paths

// A PATH, or a folder on the way to one. Its `place` is below HOME, such as .cache/go, and `real`
// is where that leads in the real home.
pub data Spot { place: Text, real: Text, fill: Fill }

// What a spot holds, apart from other spots.
pub type Fill =
  | nothing  // It's only on the way.
  | copies
  | links  // It takes the place of a link that was to be copied, so it leads on as that would.

// Returns each folder before what's in it, so HOME is the first, and leaves out what's copied with
// another anyway. `project` and `stage` are real paths.
pub fn plan(given: [Text], project: Str, stage: Str) -> List<Spot> {
  first = given.first() else return []
  home = real_home() else fail refusal(first, "HOME doesn't name a folder")
  var wanted = Set<Text>(), places = Set<Text>()
  for path in given {
    place = place_of(path, home) else fail refusal(path, "it isn't below your home")
    way: List<Text> = [""] + paths.folders_above(place).map(folder => copy folder) + [copy place]
    if way.any(step => paths.holds(project, real_paths.follow(home, step))) {
      fail refusal(path, "it's the project, or lies in it")
    }

    real = real_paths.follow(home, place)
    if paths.holds(real, project) { fail refusal(path, "it holds the project") }
    if paths.holds(real, stage) { fail refusal(path, "it holds the temporary folder") }
    if not can_be_copied(path, home) { continue }

    wanted.add(place)
    places.extend(way)
  }

  var spots = List<Spot>()
  for place in places.keys().sorted() {
    real = real_paths.follow(home, place)
    var fill = Fill.nothing
    if spots.last_where(spot => paths.holds(spot.place, place)) is some(outer) {
      is_link = paths.place_in(outer.real, real) != paths.place_in(outer.place, place)
      if outer.fill is :copies and not is_link { continue }
      if outer.fill is not :nothing { fill = :links }
    }

    spots.push(Spot { place, real, fill: if wanted.has(place) { :copies } else { fill } })
  }

  spots
}

fn refusal(path: Str, reason: Str) -> Trouble { Trouble { message: "--home {path}: {reason}" } }

fn real_home() -> Text? {
  real = io.real_path(system.any_path(try Env.get("HOME"))) catch _ { return none }
  copy real.trim_suffix("/")
}

// Once a path has reached the home, its names are kept as they're written, even those of links.
pub fn place_of(path: Str, home: Str) -> Text? {
  var here = copy paths.start_of(home, path)
  var place = paths.place_in(home, here)
  for name in path.split('/') {
    if real_paths.stays(name) { continue }
    here = real_paths.follow(here, name)
    written =
      place.map(was => if name == ".." { copy paths.parent(was) } else { paths.join(was, name) })
    leads_here = written is some(next) and real_paths.follow(home, next) == here
    place = if leads_here { written } else { paths.place_in(home, here) }
  }

  if place == "" { none } else { place }
}

fn can_be_copied(path: Str, home: Str) -> Bool {
  whole = system.any_path(paths.from_folder(home, path))
  looked = file_details.metadata(whole, follow: true) catch e { fail refusal(path, "{e.reason}") }
  found = looked else fail refusal(path, "no such file or folder")
  if found.kind is :file | :folder | :pipe { return true }

  Log.line("--home {path} is a socket or a device, so it isn't copied")
  false
}
