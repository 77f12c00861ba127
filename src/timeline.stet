// Leaving a test out of a trial also takes away its time, which another test's process may need
// before it does its harm. So a pause stands in for the tests that are left out.
import ./evidence
import ./trials { Plan, Pace, Replay }

// README.md covers what a process does within 5 s. The rest keeps the limit itself from being a
// race.
const longest_pause = 5.5s

// A test's first run is in the whole order.
data Lengths {
  first: Duration,
  longest: Duration = 0s,
  latest: Duration = 0s,
  as_suspect: Duration? = none,
}

pub type Timeline {
  earlier_count: Size,
  lengths: Map<Int, Lengths> = Map(),
  victim_longest: Duration = 0s,
  process_leavers: Set<Int> = Set(),
}

pub fn Timeline.new(earlier_count: Size) -> Timeline { Timeline { earlier_count } }

pub fn Timeline.note(edit self, tests: [Int], replay: Replay) {
  @victim_longest = max(@victim_longest, replay.victim_length)
  for at, ran in replay.earlier {
    if ran.left_process { @process_leavers.add(tests[at]) }
    edit lengths = @lengths.get_or_insert(tests[at], Lengths { first: ran.length })
    lengths.longest = max(lengths.longest, ran.length)
    lengths.latest = ran.length
  }
}

// If a pause of this length turns out to do in the suspect's place, later trials will need it too.
pub fn Timeline.note_suspect(edit self, test: Int, length: Duration) {
  @lengths[test] = Lengths { ..@lengths_of(test), as_suspect: length }
}

// Whether any of these has been seen to leave a process. If not, pauses make no difference.
pub fn Timeline.leaves_process(self, tests: [Int]) -> Bool {
  tests.any(test => @process_leavers.has(test))
}

// The pause after each of the plan's tests.
pub fn Timeline.pauses(self, plan: Plan) -> List<Duration> {
  List.filled_by(plan.tests.size, at => @pause(plan.tests[at], plan.tests.get(at + 1), plan.pace))
}

// The pauses for a trial like one that had these `pauses`, but without its test at `at`, which took
// `length`. That test's time goes to the pause before it. The slow paces may add to that.
pub fn Timeline.pauses_without(
  self,
  plan: Plan,
  pauses: [Duration],
  at: Int,
  length: Duration,
) -> List<Duration> {
  require 0 <= at < pauses.size and pauses.size == plan.tests.size
  claim evidence.stands_in(at, length, plan.pace, pauses, result)

  var fewer = pauses[..at] + pauses[at + 1..]
  if at == 0 { return fewer }

  fewer[at - 1] = min(pauses[at - 1] + length + pauses[at], longest_pause)
  if plan.pace is :slow | :slowest {
    fewer[at - 1] =
      max(fewer[at - 1], @pause(plan.tests[at - 1], plan.tests.get(at + 1), plan.pace))
  }

  fewer
}

// The pauses for a trial of only the plan's first `count` tests. The last stands in for the rest of
// the plan. The others keep the tests apart, by giving a process more than all its time at once.
pub fn Timeline.pauses_apart(self, plan: Plan, count: Int) -> List<Duration> {
  require 1 <= count <= plan.tests.size

  var pauses = @pauses(plan), rest = pauses[count - 1]
  for at in count..plan.tests.size { rest += @lengths_of(plan.tests[at]).latest + pauses[at] }
  pauses.truncate(count - 1)
  for at, test in plan.tests[..count - 1] {
    if @process_leavers.has(test) { pauses[at] = max(pauses[at], @pause(test, none, :slow)) }
  }

  pauses + [min(rest, longest_pause)]
}

fn Timeline.lengths_of(self, test: Int) -> Lengths {
  @lengths.get(test) else panic("the whole order is run before any part of it")
}

// Stands in for the tests between these two. With no `next`, it lasts until the victim.
fn Timeline.pause(self, after: Int, next: Int?, pace: Pace) -> Duration {
  var first = 0s, retimed = 0s, longest = if next is none { @victim_longest } else { 0s }
  for test in after + 1..(next else @earlier_count) {
    lengths = @lengths_of(test)
    first += lengths.first
    retimed += lengths.as_suspect else lengths.first
    longest += lengths.longest
  }

  match pace {
    :as_ordered => min(first, longest_pause)
    :slow => min(longest * 2, longest_pause)
    :hurried => 0s
    :slowest => if next == after + 1 { 0s } else { longest_pause }
    :retimed => min(retimed, longest_pause)
  }
}
