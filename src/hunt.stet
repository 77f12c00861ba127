// The hunt: check that the failure comes from the order, find the tests that it needs, and then
// their leftovers.
import ./bench { Bench, Repeats, Tally, Unsteady }
import ./causes { Diagnosis, HeldUp }
import ./evidence { Culprit, Trial }
import ./makers { Makers }
import ./search
import ./trials { Lab, Pace, Plan, Replay, Trouble }

pub type Verdict =
  | fails_alone(Replay)
  | never_fails(Replay)  // with a replay of the whole order
  | random(Randomness)
  | escaped  // It used to pass alone, and now it never does.
  | polluted(Pollution)

// `tests` are those after which the victim both passed and failed. There may be none.
pub data Randomness { alone: Tally, tests: List<Int>, after_tests: Tally }

pub data Pollution {
  culprits: List<Culprit>,
  diagnosis: Diagnosis,
  example: Replay,  // the culprits and then the victim
  fails_without_culprits: Bool,
}

// The victim failed `repeats` times after just the culprits, and passed as often without any one of
// them. The causes were tried after those same tests.
pub spec fn Pollution.is_shown(self, repeats: Int) -> Bool {
  tests = @culprits.map(culprit => culprit.test)
  @diagnosis.explanation.is_shown(tests, repeats)
    and every culprit in @culprits { culprit.is_shown(tests, repeats) }
}

// What a hunt has found so far, in case it's stopped. Later trials may overturn it.
pub data Progress { culprits: List<Culprit> = [], diagnosis: Diagnosis? = none }

// It takes as much to be blamed here as in a verdict.
pub spec fn Progress.is_shown(self, repeats: Int) -> Bool {
  tests = @culprits.map(culprit => culprit.test)
  causes.are_shown(@diagnosis, tests, repeats)
    and every culprit in @culprits { culprit.is_shown(tests, repeats) }
}

fn Pollution.progress(self) -> Progress { Progress { culprits: @culprits, diagnosis: @diagnosis } }

const alone = Plan { tests: [] }

// Before a race is excused, the whole order has to fail this many times --repeats in a row.
const repeats_after_race = 4

pub fn hunt<L: Lab>(
  take lab: L,
  earlier_count: Size,
  repeats: Repeats,
  edit progress: Progress,
) -> Verdict {
  claim progress.is_shown(repeats)
  claim if succeeds and result is :polluted(pollution) { pollution.is_shown(repeats) }

  progress = Progress {}
  all_tests = List.filled_by(earlier_count, at => at)
  var bench = Bench.new(lab, earlier_count, repeats)
  verdict = hunt_once(edit bench, all_tests, edit progress)
  if verdict is not :never_fails(_) or not bench.timeline.leaves_process(all_tests) {
    return verdict
  }

  // The process may have ended during the hunter's own pause. No trial so far says anything about
  // those without it, so they get a new bench.
  var hasty_lab = bench.into_lab()
  if not hasty_lab.drop_default_settle() { return verdict }
  var hasty = Bench.new(hasty_lab, earlier_count, repeats)
  hunt_once(edit hasty, all_tests, edit progress)
}

fn hunt_once<L: Lab>(edit bench: Bench<L>, all_tests: [Int], edit progress: Progress) -> Verdict {
  proved require progress.is_shown(bench.repeats)
  claim progress.is_shown(old bench.repeats)
  claim if succeeds and result is :polluted(pollution) { pollution.is_shown(old bench.repeats) }

  first = repeat(edit bench, alone) catch Unsteady(_) {
    return :random(measure_randomness(edit bench, alone))
  }

  if first.outcome is not :passed { return :fails_alone(first) }
  hunt_in_order(edit bench, all_tests, edit progress) catch Unsteady(unsteady) {
    progress = Progress {}
    explain_unsteadiness(edit bench, unsteady.plan)
  }
}

// Runs a plan until it has been run `repeats` times, and at least once more.
fn repeat<L: Lab>(edit bench: Bench<L>, plan: Plan) -> Replay {
  loop {
    replay = bench.run_counted(plan)
    if bench.tally(plan).runs >= bench.repeats { return replay }
  }
}

fn hunt_in_order<L: Lab>(
  edit bench: Bench<L>,
  all_tests: [Int],
  edit progress: Progress,
) -> Verdict {
  proved require progress.is_shown(bench.repeats)
  claim progress.is_shown(old bench.repeats)
  claim if succeeds and result is :polluted(pollution) { pollution.is_shown(old bench.repeats) }

  // The whole order is the slowest trial, so one failure is enough to go on with.
  whole = Plan { tests: copy all_tests }
  if not bench.is_failing(whole) { return :never_fails(repeat(edit bench, whole)) }

  guilty = search.smallest(all_tests, tests => bench.is_failing(Plan { tests: copy tests }))
  :polluted(
    if bench.timeline.leaves_process(guilty) {
      investigate_at_steady_pace(edit bench, whole, guilty, edit progress)
    } else {
      investigate(edit bench, whole, Plan { tests: guilty }, edit progress)
    }
  )
}

// A pause is never quite as long as the tests that it replaces, so a trial can race with a process
// even though the whole order doesn't, or the other way round. It's the whole order that says
// whether the failure is random. While that keeps failing, a race only calls for another pace.
fn investigate_at_steady_pace<L: Lab>(
  edit bench: Bench<L>,
  whole: Plan,
  suspects: [Int],
  edit progress: Progress,
) -> Pollution {
  proved require progress.is_shown(bench.repeats)
  claim progress.is_shown(old bench.repeats)
  claim if succeeds { result.is_shown(old bench.repeats) }

  for _ in 0..bench.repeats { _ = bench.run_counted(whole) }

  var guilty = without_waiting_tests(edit bench, suspects)
  var race: Unsteady? = none, unexplained: Pollution? = none
  for pace in Pace.all {
    if not is_failing_at(edit bench, guilty, pace) { continue }
    if pace is not :as_ordered { rule_out_chance(edit bench, whole) }

    plan = Plan {
      tests: search.smallest(guilty, tests => is_failing_at(edit bench, tests, pace)),
      pace,
    }

    pollution = investigate(edit bench, whole, plan, edit progress) catch Unsteady(unsteady) {
      if unsteady.plan.tests.is_empty() { fail unsteady }

      // These have been enough for a failure, so no other test can be needed.
      guilty = unsteady.plan.tests
      if race is none { race = unsteady }
      progress = unexplained.map(earlier => earlier.progress()) else Progress {}
      continue
    }

    if pollution.diagnosis.explanation is :cures(_) | :untracked | :missed { return pollution }
    unexplained = pollution
  }

  unexplained else fail (race else panic("the guilty tests failed at some pace"))
}

fn rule_out_chance<L: Lab>(edit bench: Bench<L>, whole: Plan) {
  claim bench.repeats == old bench.repeats

  while bench.tally(whole).runs <= repeats_after_race * bench.repeats {
    _ = bench.run_counted(whole)
  }
}

// A test that waits for a process always gives it enough time, which its own pause may not. So each
// suspect has to be needed at the slow pace too. One that leaves nothing by itself is the likeliest
// to be waiting, and is worth waiting out the whole limit for.
fn without_waiting_tests<L: Lab>(edit bench: Bench<L>, suspects: [Int]) -> List<Int> {
  tidy = suspects[1..].filter(test => bench.survey_uncounted(Plan { tests: [test] }, 1).is_empty())
  search.smallest(suspects, tests => {
    is_failing_at(edit bench, tests, :as_ordered)
      or is_failing_at(edit bench, tests, :slow)
      or (tidy.any(test => not tests.has(test)) and is_failing_at(edit bench, tests, :slowest))
  })
}

fn is_failing_at<L: Lab>(edit bench: Bench<L>, tests: [Int], pace: Pace) -> Bool {
  bench.is_failing(Plan { tests: copy tests, pace })
}

fn investigate<L: Lab>(
  edit bench: Bench<L>,
  whole: Plan,
  guilty: Plan,
  edit progress: Progress,
) -> Pollution {
  proved require progress.is_shown(bench.repeats)
  claim bench.repeats == old bench.repeats and progress.is_shown(bench.repeats)
  claim if succeeds { result.is_shown(bench.repeats) }

  culprits = convict(edit bench, guilty)
  progress = Progress { culprits }
  example = bench.run_counted(guilty)
  diagnosis = diagnose_at_best_pace(edit bench, guilty, edit progress.diagnosis) catch HeldUp(_) {
    progress = Progress {}
    rule_out_chance(edit bench, whole)
    progress = Progress { culprits }
    diagnose_quickly(edit bench, guilty, edit progress.diagnosis)
  }

  progress.diagnosis = diagnosis
  others = Plan { tests: whole.tests.filter(test => not guilty.tests.has(test)) }
  fails_without_culprits = bench.is_failing(others)
  Pollution { culprits, diagnosis, example, fails_without_culprits }
}

// A process may do its harm only while the victim runs, and then it's all that there is to remove.
// At the slow pace it has acted by then, and the report can say what it did.
fn diagnose_at_best_pace<L: Lab>(
  edit bench: Bench<L>,
  guilty: Plan,
  edit so_far: Diagnosis?,
) -> Diagnosis {
  proved require causes.are_shown(so_far, guilty.tests, bench.repeats)

  first = causes.diagnose(edit bench, guilty, edit so_far)
  if guilty.pace is not :as_ordered or not first.names_process_without_lock() { return first }

  slow = Plan { ..guilty, pace: :slow }
  if not bench.is_failing(slow) { return first }
  second = causes.diagnose(edit bench, slow, edit so_far) catch e {
    match e {
      Unsteady(_) | HeldUp(_) => return first
      Trouble(trouble) => fail trouble
    }
  }

  if second.explanation is :cures(_) { second } else { first }
}

// Processes can be listed and killed in a moment, however many files there are.
fn diagnose_quickly<L: Lab>(
  edit bench: Bench<L>,
  guilty: Plan,
  edit so_far: Diagnosis?,
) -> Diagnosis {
  proved require causes.are_shown(so_far, guilty.tests, bench.repeats)

  found = causes.diagnose(edit bench, guilty, edit so_far, :processes) catch HeldUp(_) {
    Diagnosis { explanation: :brief, scope: :processes, leftovers: [], makers: Makers.unknown() }
  }

  if found.explanation is :cures(_) { found } else { Diagnosis { ..found, explanation: :brief } }
}

// The search may have been lucky, so its trials don't count as evidence. The new ones take turns,
// so that a change in the machine can't pass for a difference between the plans.
fn convict<L: Lab>(edit bench: Bench<L>, guilty: Plan) -> List<Culprit> {
  claim bench.repeats == old bench.repeats
  claim if succeeds { result.map(culprit => culprit.test) == guilty.tests }
  claim if succeeds {
    every culprit in result { culprit.is_shown(guilty.tests, bench.repeats) }
  }

  pauses = bench.timeline.pauses(guilty)
  var failures = List<Trial>(), passes = List.filled(guilty.tests.size, List<Trial>())
  for round in 0..bench.repeats {
    invariant bench.repeats == old bench.repeats and failures.size == round
    invariant every trial in failures { trial.plan == guilty and guilty.remove.is_empty() }
    invariant passes.size == guilty.tests.size
    invariant every i, test in guilty.tests { evidence.is_timed_alike(test, failures, passes[i]) }

    failure = bench.counted_trial(guilty, pauses)
    for at, test in guilty.tests {
      invariant bench.repeats == old bench.repeats and passes.size == guilty.tests.size
      invariant every i, other in guilty.tests {
        evidence.is_timed_alike(
          other,
          if i < at { failures + [failure] } else { failures },
          passes[i],
        )
      }

      passes[at].push(bench.counted_trial_without(failure, test))
    }

    failures.push(failure)
  }

  // With several culprits, none of those trials ran the victim alone.
  _ = bench.run_counted(alone)
  List.filled_by(guilty.tests.size, at => {
    Culprit.of(guilty.tests[at], failures, passes[at])
      else panic("the search ran each of these plans, and the bench saw them end the same way")
  })
}

// The victim passed every time alone at first. If it now fails every time, a test has changed
// something that a clean start doesn't reset.
fn explain_unsteadiness<L: Lab>(edit bench: Bench<L>, plan: Plan) -> Verdict {
  failures_before = bench.tally(alone).failures
  for _ in 0..bench.repeats { bench.run_counted_unchecked(alone) }
  if bench.tally(alone).failures - failures_before == bench.repeats { return :escaped }
  :random(measure_randomness(edit bench, plan))
}

fn measure_randomness<L: Lab>(edit bench: Bench<L>, plan: Plan) -> Randomness {
  for _ in 0..bench.repeats { bench.run_counted_unchecked(plan) }
  Randomness { alone: bench.tally(alone), tests: plan.tests, after_tests: bench.tally(plan) }
}
