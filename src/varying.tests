// Hunts in which the leftovers' names differ from one trial to the next.
import ./leftovers { Leftover }
import ./polluters { Journal, Polluter, explanation_of, patterns_of }
import ./samples { daemon, new_file }

// Each of these has a beginning or an end in common with another, or nothing at all.
table Name  | text: Str {
  red       | "red"
  green     | "green"
  cache     | "__pycache__"
  temporary | "tmp1_"
  job       | "job-1.lock"
  other_job | "job-2.log"
  log       | "red.log"
}

table Place | folder: Str {
  tmp       | "tmp/"
  locks     | "project/app/locks/"
  logs      | "project/app/logs/"
  inner     | "project/app/logs/old/"
  process   | "/bin/"
}

type Names = List<Name> where 1 <= it.size <= 4

// A leftover that takes these names in turn.
data Left { place: Place, names: Names }

fn Left.in_trial(self, trial: Int) -> Leftover {
  path = "{@place.folder}{@names[trial % @names.size].text}"
  if @place is :process { daemon(path) } else { new_file(path) }
}

fn Left.varies(self) -> Bool { @names.any(name => name != @names[0]) }

type Varying {
  cause: Left,
  moves: List<Place> = [],  // The cause takes these places in turn, after its own.
  harmless: List<Left>,
  is_untracked: Bool = false,  // The victim fails even without the cause.
}

fn Varying.cause_in(self, trial: Int) -> Leftover {
  places = [@cause.place].list() + @moves
  Left { ..@cause, place: places[trial % places.size] }.in_trial(trial)
}

Varying is Polluter {
  fn leaves(self, trial: Int) -> List<Leftover> {
    Set.of(@harmless.map(other => other.in_trial(trial)) + [@cause_in(trial)]).keys()
  }

  fn fails_victim(self, trial: Int, kept: Set<Leftover>) -> Bool {
    @is_untracked or kept.has(@cause_in(trial))
  }
}

// README.md's limit is for another name that varies in the same folder. One that the cause
// sometimes has is the same file then.
fn is_apart(other: Left, cause: Left) -> Bool {
  other.place != cause.place or not (other.varies() or cause.names.has(other.names[0]))
}

test "whatever else is left, a cause whose name varies is named, and nothing else is" (
  cause: Left,
  others: List<Left>,
) {
  polluter = Varying { cause, harmless: others.filter(other => is_apart(other, cause)) }
  :cures([cure]) = explanation_of(polluter) else panic("expected one cause")
  [finding] = cure.findings else panic("expected one leftover")
  expect finding.examples.size == 1
  expect List.filled_by(cause.names.size, trial => cause.in_trial(trial)).has(finding.examples[0])
}

type Places = List<Place> where it.size <= 3

test "the failure is put down to something untracked just if no leftover is to blame" (
  cause: Left,
  moves: Places,
  harmless: List<Left>,
  is_untracked: Bool,
) {
  polluter = Varying { cause, moves, harmless, is_untracked }
  expect (explanation_of(polluter) is :untracked) == is_untracked
}

// Each trial leaves all of these but one, which is a different one each time.
type Gapped { names: List<Text>, harmful: List<Text> }

Gapped is Polluter {
  fn leaves(self, trial: Int) -> List<Leftover> {
    gap = @names[trial % @names.size]
    @names.filter(name => name != gap).map(name => new_file(name)) + [new_file("x")]
  }

  fn fails_victim(self, _trial: Int, kept: Set<Leftover>) -> Bool {
    @harmful.any(name => kept.has(new_file(name)))
  }
}

test "a cache that lacks another folder each time doesn't keep starting the search again" {
  names = List.filled_by(256, at => "cache/{at / 16}/{at % 16}/")
  expect patterns_of(explanation_of(Gapped { names, harmful: ["x"] })) == [["x"]]
  expect Journal.ran.calls.size < 100
}

test "harmful files that are each sometimes missing are tried as one" {
  names = List.filled_by(each(2..=5), at => "locks/job-{at}")
  expect patterns_of(explanation_of(Gapped { names, harmful: names })) == [["locks/job-*"]]
}
