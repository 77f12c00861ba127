// Hunts in which one test leaves many files in new folders.
import ./areas { Layout }
import ./leftovers { Leftover }
import ./order { Order }
import ./polluters { Journal, PollutedLab, Polluter }
import ./report
import ./samples { new_file, whole_hunt }

// Paths are below $HOME. One that ends in a slash is a folder, and # is a number that varies. The
// victim fails if it finds more than `tolerated` of the `harmful` ones.
type Crowd {
  left: List<Text>,
  harmful: Set<Text>,
  tolerated: Int = 0,
  trigger: Text? = none,   // It only minds them if this is there too.
  required: Text? = none,  // It also fails if this has been removed.
}

fn file_in_trial(path: Str, trial: Int) -> Leftover {
  new_file("home/{path.replace("#", "{trial}")}")
}

Crowd is Polluter {
  fn leaves(self, trial: Int) -> List<Leftover> { @left.map(path => file_in_trial(path, trial)) }

  fn fails_victim(self, trial: Int, kept: Set<Leftover>) -> Bool {
    found = Set.of(@left.filter(path => kept.has(file_in_trial(path, trial))))
    is_minded = if @trigger is some(path) { found.has(path) } else { true }
    is_harmed = found.intersection(@harmful).size > @tolerated
      or (@required is some(path) and not found.has(path))
    is_minded and is_harmed
  }
}

// What each CAUSE names, and how many other leftovers the report counts.
data Summary { causes: List<List<Text>>, others: Int }

fn report_on(crowd: Crowd) -> Text {
  order = Order { earlier: ["export"], victim: "check" }
  layout = Layout { stage: "/stage", project_name: "app" }
  report.write(whole_hunt(PollutedLab(crowd), 1, 5), order, 5, layout)
}

fn summary_of(crowd: Crowd) -> Summary {
  text = report_on(crowd)
  var causes = List<List<Text>>(), others = 0
  for line in text.lines() {
    if line.starts_with("CAUSE") { causes.push([]) }
    if line.strip_prefix("  $HOME/") is some(rest) {
      causes[causes.size - 1].push(
        "{rest.cut(':').0}{if rest.ends_with("folder") { "/" } else { "" }}"
      )
    }

    if line.contains("other leftover") {
      others = line.cut(' ').0.replace(",", "").to_int() else panic("expected a count")
    }
  }

  Summary { causes: causes.map(cause => cause.sorted()).sorted(), others }
}

fn files(folder: Str, count: Size) -> List<Text> {
  List.filled_by(count, at => "{folder}{at.zero_pad(4)}")
}

fn expect_few_trials() { expect Journal.ran.calls.size < 200 }

table Place | folder: Str {
  home      | ""
  out       | "out/"
  pages     | "out/pages/"
  old_pages | "out/pages/old/"
  images    | "out/images/"
  cache     | "cache/"
}

type Count = Int where 0 <= it <= 13
data Batch { place: Place, harmful: Count, harmless: Count }
type Batches = List<Batch> where it.size <= 3

// The model. More than ten in a new folder make way for the deepest one that holds them all.
fn in_place_of(harmful: [Text], folders: [Text]) -> List<Text> {
  var named = copy harmful
  for top in ["out/", "cache/"] {
    inside = harmful.filter(path => path.starts_with(top))
    if inside.size <= 10 { continue }
    holders = folders.filter(folder => inside.all(path => path.starts_with(folder)))
    named.retain(path => not path.starts_with(top))
    named.push(holders.max_by(folder => folder.size) else panic("the top holds them all"))
  }

  named.sorted()
}

test "wherever the harmful files are, no more than ten in a new folder are named" (
  first: Place,
  batches: Batches,
) {
  folders: List<Text> = Place.all[1..].map(place => copy place.folder)
  var harmful: List<Text> = ["{first.folder}first"], harmless = List<Text>()
  for at, batch in batches {
    harmful += files(batch.place.folder, batch.harmful).map(path => "{path}-bad{at}")
    harmless += files(batch.place.folder, batch.harmless).map(path => "{path}-good{at}")
  }

  left = folders + harmful + harmless
  named = in_place_of(harmful, folders)
  others = left.count(path => not named.any(cause => path.starts_with(cause)))
  expect summary_of(Crowd { left, harmful: Set.of(harmful) }) == Summary { causes: [named], others }
}

test "a thousand files take few trials, however the harmful ones are spread" {
  set_time_limit(120s)
  (step, count) = each((1, 1000), (2, 500), (10, 100), (90, 11), (2, 11), (10, 11))
  all = files("out/", 1000)
  harmful = Set.of(List.filled_by(count, at => all[at * step]))
  crowd = Crowd { left: all + ["out/"], harmful }
  expect summary_of(crowd) == Summary { causes: [["out/"]], others: 0 }
  expect_few_trials()
}

test "so do several folders in which every other file is harmful" {
  folders: List<Text> = ["a/", "b/", "c/", "d/"]
  all = folders.flat_map(folder => files(folder, 125))
  crowd = Crowd { left: folders + all + all.map(path => "{path}.log"), harmful: Set.of(all) }
  expect summary_of(crowd) == Summary { causes: [folders], others: 0 }
  expect_few_trials()
}

test "a folder of many small folders is named, whether they or their files matter" {
  folders = files("out/", 100).map(path => "{path}/")
  inside = folders.map(folder => "{folder}index")
  crowd = Crowd { left: folders + inside + ["out/"], harmful: Set.of(each(folders, inside)) }
  expect summary_of(crowd) == Summary { causes: [["out/"]], others: 0 }
  expect_few_trials()
}

test "a folder is named once, though any large part of its files would do" {
  all = files("out/", 100)
  crowd = Crowd { left: all + ["out/"], harmful: Set.of(all), tolerated: each(1, 50, 89) }
  expect summary_of(crowd) == Summary { causes: [["out/"]], others: 0 }
  expect_few_trials()
}

test "files whose names vary are counted one by one" {
  count = each(10, 11)
  all = files("out/#x", count)
  summary = summary_of(Crowd { left: all + ["out/"], harmful: Set.of(all) })
  if count == 10 {
    expect summary.causes.map(cause => cause.size) == [10] and summary.others == 1
  } else {
    expect summary == Summary { causes: [["out/"]], others: 0 }
  }
}

test "one file that would do is named as well as its folder" {
  (all, trigger) = (files("out/", 30), each("out/!first", "out/last"))
  crowd = Crowd { left: all + ["out/", trigger], harmful: Set.of(all), trigger }
  expect summary_of(crowd) == Summary { causes: [["out/"], [trigger]], others: 0 }
}

test "a folder isn't named if the victim fails without it" {
  folder = each("out/", "out/pages/")
  all = files(folder, 12)
  left = all + ["out/", "out/pages/", "marker"]
  crowd = Crowd { left, harmful: Set.of(all), trigger: "marker", required: "out/" }
  named: List<Text> = if folder == "out/" { all } else { [folder] }
  expect summary_of(crowd).causes == [["marker"], named]
}

test "what's in a folder that matters itself isn't counted among the others" {
  left = files("out/", each(0, 3, 30)) + ["out/", "outer"]
  crowd = Crowd { left, harmful: Set.of(["out/"]) }
  expect summary_of(crowd) == Summary { causes: [["out/"]], others: 1 }
}

type Few = Int where 0 <= it <= 4

test "a heading only promises that removing what's under it cures the test, and it does" (
  tolerated: Few,
  excess: Few,
  has_trigger: Bool,
) {
  all = files("", tolerated + excess + 1)
  trigger: Text? = if has_trigger { "trigger" } else { none }
  crowd = Crowd { left: all + ["trigger"], harmful: Set.of(all), tolerated, trigger }
  text = report_on(crowd)
  causes = text.split_text("\n\n").filter(paragraph => paragraph.starts_with("CAUSE"))
  expect not causes.is_empty()
  for cause in causes {
    lines = cause.lines()
    listed = lines.filter_map(line => (try line.strip_prefix("  $HOME/")).cut(':').0)
    promise: Text = if listed.size == 1 {
      ""
    } else {
      " it passes once these {listed.size} are removed:"
    }

    expect lines[0].cut(':').1 == promise[..]

    cured = Crowd { ..crowd, left: crowd.left.filter(path => not listed.has(path)) }
    expect not cured.fails_victim(1, Set.of(cured.leaves(1)))
  }
}
