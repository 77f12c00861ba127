import ./trials { Ran }

fn Timeline.note_all(edit self, lengths: [Duration]) {
  earlier = lengths.map(length => Ran { outcome: :passed, length })
  @note(List.filled_by(lengths.size, at => at), Replay { outcome: :passed, output: "", earlier })
}

fn sample() -> Timeline {
  var timeline = Timeline(5)
  timeline.note_all([1ms, 20ms, 300ms, 1h, 4ms])
  timeline
}

test "a pause takes as long as the tests that it stands in for" {
  expect sample().pauses([0, 3]) == [320ms, 4ms]
  expect sample().pauses([2, 3, 4]) == [0s, 0s, 0s]
}

test "the whole order runs as it is, even before it has been timed" {
  expect Timeline(3).pauses([0, 1, 2]) == [0s, 0s, 0s]
}

test "a slow test isn't waited out beyond the limit" { expect sample().pauses([1]) == [5.5s] }
