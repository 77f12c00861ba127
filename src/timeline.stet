// Leaving a test out of a trial also takes away its time, which another test's process may need
// before it does its harm. So a pause stands in for the tests that are left out.
import ./trials { Plan, Pace, Replay }

// README.md covers what a process does within 5 s. The rest keeps the limit itself from being a
// race.
const longest_pause = 5.5s

// A test's first run is in the whole order.
data Lengths { first: Duration, longest: Duration }

pub type Timeline {
  earlier_count: Size,
  lengths: Map<Int, Lengths> = Map(),
  victim_longest: Duration = 0s,
  process_leavers: Set<Int> = Set(),
}

pub fn Timeline.new(earlier_count: Size) -> Timeline { Timeline { earlier_count } }

pub fn Timeline.note(edit self, tests: [Int], replay: Replay) {
  @victim_longest = max(@victim_longest, replay.victim_length)
  for at, ran in replay.earlier {
    if ran.left_process { @process_leavers.add(tests[at]) }
    edit lengths = @lengths.get_or_insert(tests[at], Lengths { first: ran.length, longest: 0s })
    lengths.longest = max(lengths.longest, ran.length)
  }
}

// Whether any of these has been seen to leave a process. If not, pauses make no difference.
pub fn Timeline.leaves_process(self, tests: [Int]) -> Bool {
  tests.any(test => @process_leavers.has(test))
}

// The pause after each of the plan's tests.
pub fn Timeline.pauses(self, plan: Plan) -> List<Duration> {
  List.filled_by(plan.tests.size, at => @pause(plan.tests[at], plan.tests.get(at + 1), plan.pace))
}

// Keeps the tests apart: a process is given all its time until the victim, and more, before the
// next test starts.
pub fn Timeline.pauses_apart(self, plan: Plan) -> List<Duration> {
  var pauses = @pauses(plan)
  for at in 0..plan.tests.size - 1 {
    test = plan.tests[at]
    if @process_leavers.has(test) { pauses[at] = max(pauses[at], @pause(test, none, :slow)) }
  }

  pauses
}

// Stands in for the tests between these two. With no `next`, it lasts until the victim.
fn Timeline.pause(self, after: Int, next: Int?, pace: Pace) -> Duration {
  var first = 0s, longest = if next is none { @victim_longest } else { 0s }
  for test in after + 1..(next else @earlier_count) {
    lengths = @lengths.get(test) else panic("the whole order is run before any part of it")
    first += lengths.first
    longest += lengths.longest
  }

  match pace {
    :as_ordered => min(first, longest_pause)
    :slow => min(longest * 2, longest_pause)
    :hurried => 0s
    :slowest => if next == after + 1 { 0s } else { longest_pause }
  }
}
