import ./samples { daemon, new_file }
import ./trials { Outcome, Pace, Ran }

// The guilty tests leave `left`, where # becomes a number that changes every `period` trials and a
// name that begins with ! is a process. The victim fails if all of any one of `harmful` is kept.
type FakeLab {
  left: List<Text>,
  harmful: List<List<Text>>,
  period: Int = 1,
  odd_trial: Int? = none,  // This one ends the other way.
  trial_count: Int = 0,
}

port Journal {
  paused(length: Duration)
}

fn FakeLab.leftover(self, name: Str) -> Leftover {
  numbered = name.replace("#", "{@trial_count / @period}")
  if numbered.starts_with("!") { daemon(numbered) } else { new_file(numbered) }
}

FakeLab is Lab {
  fn run(edit self, _tests: [Int], pauses: [Duration], selection: Selection?) -> Replay {
    Journal.paused(pauses[0])
    @trial_count += 1
    chosen = selection else panic("every trial here has a selection")
    survey = chosen.apply(@left.map(name => @leftover(name)))
    is_harmed = @harmful.any(set => set.all(name => survey.kept.has(@leftover(name))))
    outcome: Outcome = if is_harmed != (@odd_trial == @trial_count) { :exited(1) } else { :passed }
    earlier = [Ran { outcome: :passed }]
    Replay { outcome, output: "", earlier, survey, victim_length: 10ms * @trial_count }
  }
}

fn diagnosis_in(lab: FakeLab, pace: Pace = :as_ordered) -> Diagnosis {
  var bench = Bench.new(lab, 1, 3), so_far: Diagnosis? = none
  diagnose(edit bench, Plan { tests: [0], pace }, edit so_far)
}

fn explanation_in(lab: FakeLab) -> Explanation { diagnosis_in(lab).explanation }

// The leftovers that a report would name.
fn named_in(lab: FakeLab) -> List<Leftover> { diagnosis_in(lab).named() }

// Each cure's patterns.
fn cures_in(lab: FakeLab) -> List<List<Text>> {
  :cures(cures) = explanation_in(lab) else return []
  cures.map(cure => cure.findings.map(finding => finding.cause.key.pattern).sorted()).sorted()
}

const several: List<Text> = ["a", "b", "c", "!d", "e/", "e/f", "e/g"]

test "the one leftover that matters is named" {
  name = each("a", "c", "!d", "e/f")
  expect cures_in(FakeLab { left: several, harmful: [[name]] }) == [[name]]
  lab = FakeLab { left: several, harmful: [[name]] }
  expect named_in(lab) == [lab.leftover(name)]
}

test "a folder is named only if it matters itself" {
  expect cures_in(FakeLab { left: several, harmful: [["e/"]] }) == [["e"]]
}

test "leftovers that fail it only together are each a cure" {
  expect cures_in(FakeLab { left: several, harmful: [["a", "!d"]] }) == [["!d"], ["a"]]
}

test "leftovers that are each enough make one cure" {
  expect cures_in(FakeLab { left: several, harmful: [["a"], ["e/g"]] }) == [["a", "e/g"]]
}

test "a failure that no leftover explains names none" {
  expect explanation_in(FakeLab { left: each(several, []), harmful: [[]] }) is :untracked
}

test "a name that varies is followed, however seldom it changes" {
  left: List<Text> = ["a", "job-#.lock", "log-#", "!worker #"]
  found = cures_in(FakeLab { left, harmful: [["job-#.lock"]], period: each(1..12) })
  expect found == [["job-*.lock"]]
}

test "all the leftovers that share the cause's key are named, and no other" {
  left: List<Text> = ["job-1#.lock", "log-#", "job-2#.lock"]
  named = named_in(FakeLab { left, harmful: [["job-2#.lock"]], period: 2 })
  paths = named.filter_map(leftover => if leftover.thing is :file(c) { some(c.path) } else { none })
  expect paths.map(path => copy path[..5]) == ["job-1", "job-2"]
}

test "one odd result never gets an innocent leftover named" {
  lab = FakeLab { left: several, harmful: [["b"]], odd_trial: each(1..20) }
  found = cures_in(lab) catch Unsteady(_) { [] }
  expect found.is_empty() or found == [["b"]]
}

test "trials with and without a leftover pause alike, though the victim keeps getting slower" {
  expect diagnosis_in(FakeLab { left: several, harmful: [["a"]] }, :slow).named() == [new_file("a")]

  // The first trial only learns the leftovers' names.
  expect Set.of(Journal.paused.calls[1..].map(call => call.args.length)).keys() == [20ms]
}

table Name | text: Str {
  a        | "a"
  b        | "b"
  c        | "c"
  d        | "!d"
}

// The model: a cure works if it takes something from each harmful set.
test "each cure works, and has nothing to spare" (first: Name, sets: List<(Name, Name)>) {
  harmful: List<List<Text>> =
    [[first.text]] + sets.map(((one, other)) => [copy one.text, copy other.text].list())
  found = cures_in(FakeLab { left: several, harmful })
  expect not found.is_empty()
  for cure in found {
    expect harmful.all(set => set.any(name => cure.has(name)))
    for spare in cure {
      expect not harmful.all(set => set.any(name => name != spare and cure.has(name)))
    }
  }
}
