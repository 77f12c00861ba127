// Hunts in which the leftovers' names differ from one trial to the next.
import ./causes { Explanation }
import ./leftovers { Leftover, Selection }
import ./samples { daemon, new_file, whole_hunt }
import ./trials { Lab, Outcome, Ran, Replay }

// Each of these has a beginning or an end in common with another, or nothing at all.
table Name  | text: Str {
  red       | "red"
  green     | "green"
  cache     | "__pycache__"
  temporary | "tmp1_"
  job       | "job-1.lock"
  other_job | "job-2.log"
  log       | "red.log"
}

table Place | folder: Str {
  tmp       | "tmp/"
  locks     | "project/app/locks/"
  logs      | "project/app/logs/"
  inner     | "project/app/logs/old/"
  process   | "/bin/"
}

type Names = List<Name> where 1 <= it.size <= 4

// A leftover that takes these names in turn.
data Left { place: Place, names: Names }

fn Left.in_trial(self, trial: Int) -> Leftover {
  path = "{@place.folder}{@names[trial % @names.size].text}"
  if @place is :process { daemon(path) } else { new_file(path) }
}

fn Left.varies(self) -> Bool { @names.any(name => name != @names[0]) }

type VaryingLab {
  cause: Left,
  moves: List<Place> = [],  // The cause takes these places in turn, after its own.
  harmless: List<Left>,
  is_untracked: Bool = false,  // The victim fails even without the cause.
  trial_count: Int = 0,
}

VaryingLab is Lab {
  fn run(edit self, tests: [Int], _pauses: [Duration], selection: Selection?) -> Replay {
    if tests.is_empty() { return Replay { outcome: :passed, output: "", earlier: [] } }

    @trial_count += 1
    places = [@cause.place].list() + @moves
    cause = Left { ..@cause, place: places[@trial_count % places.size] }.in_trial(@trial_count)
    left = Set.of(@harmless.map(other => other.in_trial(@trial_count)) + [cause]).keys()
    survey = (selection else Selection.nothing()).apply(left)
    outcome: Outcome = if @is_untracked or survey.kept.has(cause) { :exited(1) } else { :passed }
    Replay { outcome, output: "", earlier: [Ran { outcome: :passed }], survey }
  }
}

fn explanation_in(lab: VaryingLab) -> Explanation {
  :polluted(pollution) = whole_hunt(lab, 1, 5) else panic("expected a culprit")
  pollution.diagnosis.explanation
}

// README.md's limit is for another name that varies in the same folder. One that the cause
// sometimes has is the same file then.
fn is_apart(other: Left, cause: Left) -> Bool {
  other.place != cause.place or not (other.varies() or cause.names.has(other.names[0]))
}

test "whatever else is left, a cause whose name varies is named, and nothing else is" (
  cause: Left,
  others: List<Left>,
) {
  lab = VaryingLab { cause, harmless: others.filter(other => is_apart(other, cause)) }
  :cures([cure]) = explanation_in(lab) else panic("expected one cause")
  [finding] = cure.findings else panic("expected one leftover")
  expect finding.examples.size == 1
  expect List.filled_by(cause.names.size, trial => cause.in_trial(trial)).has(finding.examples[0])
}

type Places = List<Place> where it.size <= 3

test "the failure is put down to something untracked just if no leftover is to blame" (
  cause: Left,
  moves: Places,
  harmless: List<Left>,
  is_untracked: Bool,
) {
  lab = VaryingLab { cause, moves, harmless, is_untracked }
  expect (explanation_in(lab) is :untracked) == is_untracked
}

// Each trial leaves all of these but one, which is a different one each time.
type GappedLab { names: List<Text>, harmful: List<Text>, trial_count: Int = 0 }

port Journal {
  ran()
}

GappedLab is Lab {
  fn run(edit self, tests: [Int], _pauses: [Duration], selection: Selection?) -> Replay {
    Journal.ran()
    if tests.is_empty() { return Replay { outcome: :passed, output: "", earlier: [] } }

    @trial_count += 1
    gap = @names[@trial_count % @names.size]
    left = @names.filter(name => name != gap).map(name => new_file(name)) + [new_file("x")]
    survey = (selection else Selection.nothing()).apply(left)
    is_harmed = @harmful.any(name => survey.kept.has(new_file(name)))
    outcome: Outcome = if is_harmed { :exited(1) } else { :passed }
    Replay { outcome, output: "", earlier: [Ran { outcome: :passed }], survey }
  }
}

fn patterns_in(lab: GappedLab) -> List<Text> {
  :polluted(pollution) = whole_hunt(lab, 1, 5) else panic("expected a culprit")
  :cures(cures) = pollution.diagnosis.explanation else return []
  cures.flat_map(cure => cure.findings.map(finding => finding.cause.key.pattern))
}

test "a cache that lacks another folder each time doesn't keep starting the search again" {
  names = List.filled_by(256, at => "cache/{at / 16}/{at % 16}/")
  expect patterns_in(GappedLab { names, harmful: ["x"] }) == ["x"]
  expect Journal.ran.calls.size < 100
}

test "harmful files that are each sometimes missing are tried as one" {
  names = List.filled_by(each(2..=5), at => "locks/job-{at}")
  expect patterns_in(GappedLab { names, harmful: names }) == ["locks/job-*"]
}
