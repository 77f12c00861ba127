// Finds which of several guilty tests left each leftover. A lab only sees when something appeared,
// and one test's process may act while another test runs.
import ./bench { Bench }
import ./leftovers { Key, Leftover, Vocabulary }
import ./trials { Lab, Plan }

// The tests that were seen to make each leftover, by its key without a test.
pub type Makers { vocabulary: Vocabulary, by_key: Map<Key, List<Int>> = Map() }

pub fn Makers.unknown() -> Makers { Makers { vocabulary: Vocabulary.of([]) } }

// Replays the guilty tests with each one's processes given their time before the next starts. What
// they make may not last that long, so it also stops after each test in turn.
pub fn trace<L: Lab>(edit bench: Bench<L>, guilty: Plan, take vocabulary: Vocabulary) -> Makers {
  var makers = Makers { vocabulary }
  if not bench.timeline.leaves_process(guilty.tests[..guilty.tests.size - 1]) { return makers }

  for count in 1..=guilty.tests.size {
    for leftover in bench.survey_uncounted(guilty, count) {
      edit tests = makers.by_key.get_or_insert(makers.vocabulary.key(leftover).without_test(), [])
      for test in leftover.tests { tests.push_unique(test) }
    }
  }

  makers
}

// The same leftovers, each with the tests that made it.
pub fn Makers.corrected(self, leftovers: [Leftover]) -> List<Leftover> {
  claim result.map(leftover => leftover.thing) == leftovers.map(leftover => leftover.thing)

  leftovers.map(leftover => Leftover { thing: leftover.thing, tests: @tests_of(leftover) })
}

fn Makers.tests_of(self, leftover: Leftover) -> List<Int> {
  key = @vocabulary.key(leftover)
  tests = @by_key.get(key.without_test()) else return leftover.tests

  // Several tests may each leave a process, or a file with a random name, that looks like this.
  if key.origin?.test is some(test) and tests.has(test) { leftover.tests } else { tests.sorted() }
}
