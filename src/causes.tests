import ./polluters { Journal, PollutedLab, Polluter, patterns_of }
import ./samples { daemon, new_file }
import ./trials { Pace }

// The guilty test leaves `names`, where # becomes a number that changes every `period` trials and a
// name that begins with ! is a process. The victim fails if all of any one of `harmful` is kept.
type Mess {
  names: List<Text>,
  harmful: List<List<Text>>,
  period: Int = 1,
  odd_trial: Int? = none,  // This one ends the other way.
}

fn Mess.leftover(self, name: Str, trial: Int) -> Leftover {
  numbered = name.replace("#", "{trial / @period}")
  if numbered.starts_with("!") { daemon(numbered) } else { new_file(numbered) }
}

Mess is Polluter {
  fn leaves(self, trial: Int) -> List<Leftover> { @names.map(name => @leftover(name, trial)) }

  fn fails_victim(self, trial: Int, kept: Set<Leftover>) -> Bool {
    is_harmed = @harmful.any(set => set.all(name => kept.has(@leftover(name, trial))))
    is_harmed != (@odd_trial == trial)
  }
}

fn diagnosis_in(mess: Mess, pace: Pace = :as_ordered) -> Diagnosis {
  var bench = Bench.new(PollutedLab(mess), 1, 3), so_far: Diagnosis? = none
  found = diagnose(edit bench, Plan { tests: [0], pace }, edit so_far)
  expect Journal.ran.calls.all(call => call.args.has_selection)
  found
}

fn explanation_in(mess: Mess) -> Explanation { diagnosis_in(mess).explanation }

// The leftovers that a report would name.
fn named_in(mess: Mess) -> List<Leftover> { diagnosis_in(mess).named() }

fn cures_in(mess: Mess) -> List<List<Text>> { patterns_of(explanation_in(mess)) }

const several: List<Text> = ["a", "b", "c", "!d", "e/", "e/f", "e/g"]

test "the one leftover that matters is named" {
  name = each("a", "c", "!d", "e/f")
  expect cures_in(Mess { names: several, harmful: [[name]] }) == [[name]]
  mess = Mess { names: several, harmful: [[name]] }
  expect named_in(mess) == [mess.leftover(name, 1)]
}

test "a folder is named only if it matters itself" {
  expect cures_in(Mess { names: several, harmful: [["e/"]] }) == [["e"]]
}

test "leftovers that fail it only together are each a cure" {
  expect cures_in(Mess { names: several, harmful: [["a", "!d"]] }) == [["!d"], ["a"]]
}

test "leftovers that are each enough make one cure" {
  expect cures_in(Mess { names: several, harmful: [["a"], ["e/g"]] }) == [["a", "e/g"]]
}

test "a failure that no leftover explains names none" {
  expect explanation_in(Mess { names: each(several, []), harmful: [[]] }) is :untracked
}

test "a name that varies is followed, however seldom it changes" {
  names: List<Text> = ["a", "job-#.lock", "log-#", "!worker #"]
  found = cures_in(Mess { names, harmful: [["job-#.lock"]], period: each(1..12) })
  expect found == [["job-*.lock"]]
}

test "all the leftovers that share the cause's key are named, and no other" {
  names: List<Text> = ["job-1#.lock", "log-#", "job-2#.lock"]
  named = named_in(Mess { names, harmful: [["job-2#.lock"]], period: 2 })
  paths = named.filter_map(leftover => if leftover.thing is :file(c) { some(c.path) } else { none })
  expect paths.map(path => copy path[..5]) == ["job-1", "job-2"]
}

test "one odd result never gets an innocent leftover named" {
  mess = Mess { names: several, harmful: [["b"]], odd_trial: each(1..20) }
  found = cures_in(mess) catch Unsteady(_) { [] }
  expect found.is_empty() or found == [["b"]]
}

test "trials with and without a leftover pause alike, though the victim keeps getting slower" {
  expect diagnosis_in(Mess { names: several, harmful: [["a"]] }, :slow).named() == [new_file("a")]

  // The first trial only learns the leftovers' names.
  expect Set.of(Journal.ran.calls[1..].map(call => call.args.pauses[0])).keys() == [20ms]
}

table Name | text: Str {
  a        | "a"
  b        | "b"
  c        | "c"
  d        | "!d"
}

// The model: a cure works if it takes something from each harmful set.
test "each cure works, and has nothing to spare" (first: Name, sets: List<(Name, Name)>) {
  harmful: List<List<Text>> =
    [[first.text]] + sets.map(((one, other)) => [copy one.text, copy other.text].list())
  found = cures_in(Mess { names: several, harmful })
  expect not found.is_empty()
  for cure in found {
    expect harmful.all(set => set.any(name => cure.has(name)))
    for spare in cure {
      expect not harmful.all(set => set.any(name => name != spare and cure.has(name)))
    }
  }
}
