import ./trials { Ran }

fn Timeline.note_all(edit self, lengths: [Duration]) {
  earlier = lengths.map(length => Ran { outcome: :passed, length })
  @note(List.filled_by(lengths.size, at => at), Replay {
    outcome: :passed,
    output: "",
    earlier,
    victim_length: 50ms,
  })
}

fn sample() -> Timeline {
  var timeline = Timeline(5)
  timeline.note_all([1ms, 20ms, 300ms, 1h, 4ms])
  timeline
}

test "a pause takes as long as the tests that it stands in for" {
  expect sample().pauses(Plan { tests: [0, 3] }) == [320ms, 4ms]
  expect sample().pauses(Plan { tests: [2, 3, 4] }) == [0s, 0s, 0s]
}

test "the whole order runs as it is, even before it has been timed" {
  expect Timeline(3).pauses(Plan { tests: [0, 1, 2] }) == [0s, 0s, 0s]
}

test "a slow test isn't waited out beyond the limit" {
  expect sample().pauses(Plan { tests: [1], pace: each(:as_ordered, :slow, :slowest, :retimed) })
    == [5.5s]
}

test "each pace has its own pauses" {
  var timeline = sample()
  timeline.note_all([1ms, 30ms, 100ms, 1h, 4ms])
  timeline.note_suspect(1, 70ms)
  (pace, expected) = each(
    (Pace.as_ordered, [320ms, 0s, 0s]),
    (Pace.slow, [660ms, 0s, 100ms]),
    (Pace.hurried, [0s, 0s, 0s]),
    (Pace.slowest, [5.5s, 0s, 5.5s]),
    (Pace.retimed, [370ms, 0s, 0s]),
  )

  expect timeline.pauses(Plan { tests: [0, 3, 4], pace }) == expected
}

test "a trial that stops short gives its processes the time that the rest would have" {
  expect sample().pauses_apart(Plan { tests: [0, 2, 4], pace: :hurried }, 1) == [304ms]
  expect sample().pauses_apart(Plan { tests: [0, 2, 4] }, 2) == [20ms, 5.5s]
}

test "a suspect's own time is made up for at every pace, and not the time that it first took" {
  (pace, pauses, expected) = each(
    (Pace.as_ordered, [20ms, 0s, 4ms], [720ms, 4ms]),
    (Pace.retimed, [20ms, 0s, 4ms], [720ms, 4ms]),
    (Pace.hurried, [0s, 0s, 0s], [700ms, 0s]),
    (Pace.slow, [40ms, 0s, 108ms], [740ms, 108ms]),
    (Pace.slowest, [5.5s, 0s, 5.5s], [5.5s, 5.5s]),
  )

  expect sample().pauses_without(Plan { tests: [0, 2, 3], pace }, pauses, 1, 700ms) == expected
}

test "the slow pace still allows twice the longest that a suspect has taken" {
  plan = Plan { tests: [1, 2, 3], pace: :slow }
  expect sample().pauses_without(plan, [0s, 0s, 108ms], 1, 1ms) == [600ms, 108ms]
}
