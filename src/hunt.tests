import random
import ./samples { pollution_of, whole_hunt }
import ./trials { Outcome, Ran }
import ./leftovers { Selection }

// A suite that's described by which of its tests matter.
type OrderLab {
  guilty_sets: List<List<Int>> = [],  // The victim fails after all the tests of any one of these.
  escapee: Int? = none,               // Once this test has run, the victim always fails.
  percent_alone: Int = 0,
  percent_polluted: Int = 100,
  has_escaped: Bool = false,
  rng: random.Rng = random.new(1),
}

OrderLab is Lab {
  fn run(edit self, tests: [Int], _pauses: [Duration], _selection: Selection?) -> Replay {
    if tests.any(test => @escapee == test) { @has_escaped = true }
    is_polluted = @has_escaped or @guilty_sets.any(set => set.all(test => tests.has(test)))
    percent = if is_polluted { @percent_polluted } else { @percent_alone }
    outcome: Outcome = if @rng.below(100) < percent { :exited(1) } else { :passed }
    Replay { outcome, output: "", earlier: tests.map(_ => Ran { outcome: :passed }) }
  }
}

fn pollution_in(lab: OrderLab) -> Pollution { pollution_of(whole_hunt(lab, 40, 3)) }

fn Pollution.tests(self) -> List<Int> { @culprits.map(culprit => culprit.test) }

type Position = Int where 0 <= it < 40

test "every test that the failure takes is named, and no other" (
  first: Position,
  more: List<Position>,
) {
  guilty: List<Int> = Set.of(more.first_items(3) + [first]).keys().map(at => Int(at)).sorted()
  pollution = pollution_in(OrderLab { guilty_sets: [guilty] })
  expect pollution.tests() == guilty and not pollution.fails_without_culprits
  expect pollution.culprits.all(culprit => culprit.failures.size == 3 and culprit.passes.size == 3)
}

test "a second polluter is noticed" {
  pollution = pollution_in(OrderLab { guilty_sets: [[30], [7]] })
  expect pollution.tests() == [7] and pollution.fails_without_culprits
}

test "a failure that doesn't depend on the order blames nobody" {
  expect whole_hunt(OrderLab { percent_alone: 100 }, 40, 3) is :fails_alone(_)
  expect whole_hunt(OrderLab {}, each(0, 40), 3) is :never_fails(_)
}

test "state that outlives a trial blames nobody" {
  expect whole_hunt(OrderLab { escapee: 17 }, 40, 3) is :escaped
}

test "a test that fails at random never gets another blamed" {
  percent = each(10, 30, 50, 70, 90)
  var random_count = 0
  for seed in 0..200 {
    verdict = whole_hunt(OrderLab { percent_alone: percent, rng: random.new(u64(seed)) }, 40, 5)
    expect verdict is not :polluted(_)
    if verdict is :random(_) { random_count += 1 }
  }

  // The rest passed every run or failed every run, which a tenth of a chance often allows.
  expect random_count >= if percent == 10 or percent == 90 { 70 } else { 160 }
}

test "pollution that only sometimes bites is called random, with its counts" {
  :random(found) = whole_hunt(OrderLab { guilty_sets: [[5]], percent_polluted: 50 }, 40, 10)
    else panic("expected a random failure")
  expect found.alone.failures == 0 and found.tests.has(5)
  expect 0 < found.after_tests.failures < found.after_tests.runs
}
