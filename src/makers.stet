// Finds which of several guilty tests left each leftover. A lab only sees when something appeared,
// and one test's process may act while another test runs.
import ./bench { Bench }
import ./leftovers { Key, Leftover, Vocabulary }
import ./trials { Lab, Plan }

// The tests that were seen to make each leftover, by its key without a test.
pub type Makers { vocabulary: Vocabulary, by_key: Map<Key, List<Int>> = Map() }

// Replays the guilty tests with each one's processes given their time before the next starts. What
// they make may not last that long, so it also stops after each test in turn.
pub fn trace<L: Lab>(edit bench: Bench<L>, guilty: Plan, take vocabulary: Vocabulary) -> Makers {
  var makers = Makers { vocabulary }
  if not bench.timeline.leaves_process(guilty.tests[..guilty.tests.size - 1]) { return makers }

  for count in 1..=guilty.tests.size {
    for leftover in bench.survey(guilty, count) {
      edit tests = makers.by_key.get_or_insert(makers.vocabulary.key(leftover).without_test(), [])
      for test in leftover.tests { tests.push_unique(test) }
    }
  }

  makers
}

pub fn Makers.correct(self, edit leftovers: [Leftover]) {
  for edit leftover in leftovers {
    key = @vocabulary.key(leftover)
    tests = @by_key.get(key.without_test()) else continue

    // Several tests may each leave a process, or a file with a random name, that looks like this.
    if key.origin?.test is some(test) and tests.has(test) { continue }
    leftover.tests = tests.sorted()
  }
}
