fn numbers(count: Size) -> List<Int> { List.filled_by(count, at => at) }

fn questions_to_find(guilty: [Int], count: Size) -> Int {
  var questions = 0
  found = smallest(numbers(count), tried => {
    questions += 1
    guilty.all(item => tried.has(item))
  })

  expect found == guilty
  questions
}

test "one or two of a thousand take few questions" {
  expect questions_to_find([each(0, 1, 500, 999)], 1000) <= 13
  expect questions_to_find([3, 977], 1000) <= 25
}

test "a long run takes a few questions for each item" {
  expect questions_to_find(numbers(100), 1000) <= 3 * 100 + 25
}

test "of two items that are each enough, the first is found" {
  expect smallest(numbers(10), tried => tried.has(2) or tried.has(7)) == [2]
}

// Each bit of `answers` is the answer for one subset of five items, so this covers rules in which
// one item cancels another.
test "whatever the rule, the result is enough and no item can be dropped" (answers: [Bool; 32]) {
  found = smallest(numbers(5), tried => answer(answers, tried))
  expect answer(answers, found) and found.is_sorted()
  for dropped in found {
    expect not answer(answers, found.filter(item => item != dropped))
  }
}

fn answer(answers: [Bool], subset: [Int]) -> Bool {
  subset.size == 5 or answers[subset.sum(item => 1 << item)]
}
