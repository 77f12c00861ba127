// Leaving a test out of a trial also takes away its time, which another test's process may need
// before it does its harm. So a pause stands in for the tests that are left out.
import ./trials { Replay }

// README.md covers what a process does within 5 s. The rest keeps the limit itself from being a
// race.
const longest_pause = 5.5s

pub type Timeline {
  earlier_count: Size,
  lengths: Map<Int, Duration> = Map(),  // of each test, in the first run of the whole order
}

pub fn Timeline.new(earlier_count: Size) -> Timeline { Timeline { earlier_count } }

pub fn Timeline.note(edit self, tests: [Int], replay: Replay) {
  for at, ran in replay.earlier { _ = @lengths.get_or_insert(tests[at], ran.length) }
}

// The pause after each of `tests`.
pub fn Timeline.pauses(self, tests: [Int]) -> List<Duration> {
  List.filled_by(tests.size, at => @pause(tests[at], tests.get(at + 1) else @earlier_count))
}

// Stands in for the tests between these two.
fn Timeline.pause(self, after: Int, before: Int) -> Duration {
  var total = 0s
  for test in after + 1..before {
    total += @lengths.get(test) else panic("the whole order is run before any part of it")
  }

  min(total, longest_pause)
}
