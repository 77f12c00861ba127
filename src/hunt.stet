// The hunt: check that the failure comes from the order, find the tests that it needs, and then
// their leftovers.
import ./bench { Bench, Repeats, Tally, Unsteady }
import ./causes { Diagnosis }
import ./evidence { Culprit, Trial }
import ./search
import ./trials { Lab, Plan, Replay }

pub type Verdict =
  | fails_alone(Replay)
  | never_fails(Replay)  // with a replay of the whole order
  | random(Randomness)
  | escaped  // It used to pass alone, and now it never does.
  | polluted(Pollution)

// `tests` are those after which the victim both passed and failed. There may be none.
pub data Randomness { alone: Tally, tests: List<Int>, after_tests: Tally }

pub data Pollution {
  culprits: List<Culprit>,
  diagnosis: Diagnosis,
  example: Replay,  // the culprits and then the victim
  fails_without_culprits: Bool,
}

const alone = Plan { tests: [] }

pub fn hunt<L: Lab>(take lab: L, earlier_count: Size, repeats: Repeats) -> Verdict {
  var bench = Bench.new(lab, earlier_count, repeats)
  first = repeat(edit bench, alone) catch Unsteady(_) {
    return :random(measure_randomness(edit bench, alone))
  }

  if first.outcome is not :passed { return :fails_alone(first) }
  hunt_in_order(edit bench, List.filled_by(earlier_count, at => at)) catch Unsteady(unsteady) {
    explain_unsteadiness(edit bench, unsteady.plan)
  }
}

// Runs a plan until it has been run `repeats` times, and at least once more.
fn repeat<L: Lab>(edit bench: Bench<L>, plan: Plan) -> Replay {
  loop {
    replay = bench.run(plan)
    if bench.tally(plan).runs >= bench.repeats { return replay }
  }
}

fn hunt_in_order<L: Lab>(edit bench: Bench<L>, all_tests: [Int]) -> Verdict {
  // The whole order is the slowest trial, so one failure is enough to go on with.
  whole = Plan { tests: copy all_tests }
  if not bench.is_failing(whole) { return :never_fails(repeat(edit bench, whole)) }

  guilty = search.smallest(all_tests, tests => bench.is_failing(Plan { tests: copy tests }))
  culprits = convict(edit bench, Plan { tests: guilty })
  example = bench.run(Plan { tests: guilty })
  diagnosis = causes.diagnose(edit bench, guilty)
  others = Plan { tests: all_tests.filter(test => not guilty.has(test)) }
  fails_without_culprits = bench.is_failing(others)
  :polluted(Pollution { culprits, diagnosis, example, fails_without_culprits })
}

// The search may have been lucky, so its trials don't count as evidence. The new ones take turns,
// so that a change in the machine can't pass for a difference between the plans.
fn convict<L: Lab>(edit bench: Bench<L>, guilty: Plan) -> List<Culprit> {
  var failures = List<Trial>(), passes = List.filled(guilty.tests.size, List<Trial>())
  for _ in 0..bench.repeats {
    failures.push(bench.trial(guilty))
    for at, test in guilty.tests { passes[at].push(bench.trial(guilty.without_test(test))) }
  }

  // With several culprits, none of those trials ran the victim alone.
  _ = bench.run(alone)
  List.filled_by(guilty.tests.size, at => {
    Culprit.of(guilty.tests[at], failures, passes[at])
      else panic("the search ran each of these plans, and the bench saw them end the same way")
  })
}

// The victim passed every time alone at first. If it now fails every time, a test has changed
// something that a clean start doesn't reset.
fn explain_unsteadiness<L: Lab>(edit bench: Bench<L>, plan: Plan) -> Verdict {
  failures_before = bench.tally(alone).failures
  for _ in 0..bench.repeats { bench.sample(alone) }
  if bench.tally(alone).failures - failures_before == bench.repeats { return :escaped }
  :random(measure_randomness(edit bench, plan))
}

fn measure_randomness<L: Lab>(edit bench: Bench<L>, plan: Plan) -> Randomness {
  for _ in 0..bench.repeats { bench.sample(plan) }
  Randomness { alone: bench.tally(alone), tests: plan.tests, after_tests: bench.tally(plan) }
}
