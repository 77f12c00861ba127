// What it takes to blame something. A report can only name what this module has made.
import ./leftovers { Key, Leftover, Vocabulary }
import ./trials { Outcome, Pace, Plan }

pub data Trial {
  number: Int,  // its place among all of the hunt's trials, from 1
  plan: Plan,
  pauses: List<Duration>,  // the one that the lab was given after each test
  outcome: Outcome,
  lengths: List<Duration> = [],  // how long each test took
  earlier: List<Outcome> = [],   // how each test ended
  kept: List<Key> = [],          // leftovers that were seen, and left for the victim
  removed: List<Key> = [],       // leftovers that were seen, and removed
  holdup: Duration = 0s,         // how long the victim waited while they were removed
}

// An earlier test that the failure needs.
pub type Culprit {
  pub readonly test: Int,
  pub readonly failures: List<Trial>,
  pub readonly passes: List<Trial>,
}
  claim convicts_test(@test, @failures, @passes)
  claim is_timed_alike(@test, @failures, @passes)

// The victim failed repeatedly after the test, and passed repeatedly when nothing else differed.
spec fn convicts_test(test: Int, failures: [Trial], passes: [Trial]) -> Bool {
  are_repeats(failures)
    and are_repeats(passes)
    and every trial in failures { trial.outcome is not :passed and trial.plan.tests.has(test) }
    and every trial in passes { trial.outcome is :passed and not trial.plan.tests.has(test) }
    and every failure in failures {
      every pass in passes {
        pass.plan.tests == failure.plan.tests.filter(other => other != test)
          and pass.plan.remove == failure.plan.remove
          and pass.plan.pace == failure.plan.pace
      }
    }
}

pub spec fn Culprit.is_shown(self, tests: [Int], repeats: Int) -> Bool {
  @failures.size == repeats and @passes.size == repeats and every failure in @failures {
    failure.plan.tests == tests and failure.plan.remove.is_empty()
  }
}

// The test isn't blamed for letting time pass, as each pass made up for it in the failure before.
pub spec fn is_timed_alike(test: Int, failures: [Trial], passes: [Trial]) -> Bool {
  failures.size == passes.size
    and every round in 0..passes.size { gives_same_time(test, failures[round], passes[round]) }
}

pub spec fn gives_same_time(test: Int, present: Trial, absent: Trial) -> Bool {
  present.plan.tests.find(test) is some(at)
    and present.lengths.get(at) is some(length)
    and stands_in(at, length, present.plan.pace, present.pauses, absent.pauses)
}

// The other tests keep their pauses, but the one before `at` also gets the time of the test there
// and of its pause, up to README.md's 5.5 s. Only a slow pace may give it more.
pub spec fn stands_in(
  at: Int,
  length: Duration,
  pace: Pace,
  present: [Duration],
  absent: [Duration],
) -> Bool {
  if not (0 <= at < present.size and absent.size == present.size - 1) { return false }
  if absent[at..] != present[at + 1..] { return false }
  if at == 0 { return true }

  owed = min(present[at - 1] + length + present[at], 5.5s)
  absent[..at - 1] == present[..at - 1]
    and if pace is :slow | :slowest { absent[at - 1] >= owed } else { absent[at - 1] == owed }
}

pub fn Culprit.of(test: Int, failures: [Trial], passes: [Trial]) -> Culprit? {
  proved require is_timed_alike(test, failures, passes)
  claim (result is not none) == convicts_test(test, failures, passes)
  claim if result is some(culprit) {
    culprit.test == test and culprit.failures == failures and culprit.passes == passes
  }

  is_convicted = is_contrast(failures, passes)
    and failures.all(trial => trial.plan.tests.has(test))
    and passes.all(trial => not trial.plan.tests.has(test))
    and failures.all(failure => passes.all(pass => pass.plan == failure.plan.without_test(test)))
  if is_convicted {
    Culprit { test, failures: copy failures, passes: copy passes }
  } else {
    none
  }
}

// A leftover that the failure needs.
pub type Cause {
  pub readonly key: Key,
  pub readonly failures: List<Trial>,
  pub readonly passes: List<Trial>,
}
  claim convicts_leftover(@key, @failures, @passes)

// The victim failed repeatedly with the leftover there, and passed repeatedly when it was removed
// and nothing else differed.
spec fn convicts_leftover(key: Key, failures: [Trial], passes: [Trial]) -> Bool {
  are_repeats(failures)
    and are_repeats(passes)
    and every trial in failures { trial.outcome is not :passed and trial.kept.has(key) }
    and every trial in passes {
      trial.outcome is :passed and trial.removed.has(key) and not trial.kept.has(key)
    }
    and every failure in failures {
      every pass in passes {
        failure.plan.tests == pass.plan.tests
          and failure.plan.pace == pass.plan.pace
          and failure.pauses == pass.pauses
          and failure.plan.remove == pass.plan.remove.filter(other => other != key)
      }
    }
    and waited_as_long(failures, passes)
}

// The time that a leftover takes to remove isn't what made the difference.
spec fn waited_as_long(failures: [Trial], passes: [Trial]) -> Bool {
  failures.size == passes.size
    and every round in 0..passes.size { failures[round].holdup >= passes[round].holdup }
}

pub fn Cause.of(key: Key, failures: [Trial], passes: [Trial]) -> Cause? {
  claim (result is not none) == convicts_leftover(key, failures, passes)
  claim if result is some(cause) {
    cause.key == key and cause.failures == failures and cause.passes == passes
  }

  is_convicted = is_contrast(failures, passes)
    and failures.all(trial => trial.kept.has(key))
    and passes.all(trial => trial.removed.has(key) and not trial.kept.has(key))
    and failures.all(failure => passes.all(pass => failure.plan == pass.plan.keeping(key)))
    and failures.all(failure => passes.all(pass => failure.pauses == pass.pauses))
    and is_held_up_as_long(failures, passes)
  if is_convicted { Cause { key, failures: copy failures, passes: copy passes } } else { none }
}

// A cause, with the leftovers that had its key in one trial. They're what a report names.
pub type Finding {
  pub readonly cause: Cause,
  pub readonly examples: List<Leftover>,
  pub readonly vocabulary: ProofOnly<Vocabulary>,
}
  claim not @examples.is_empty()
  claim every example in @examples { @vocabulary.key(example) == @cause.key }

// The vocabulary has to be the one that the cause's trials used.
pub fn Finding.of(take cause: Cause, leftovers: [Leftover], vocabulary: Vocabulary) -> Finding {
  claim identical(result.cause, old cause) and identical(result.vocabulary, vocabulary)

  // None is left out, so nobody removes what's named and finds that the test still fails.
  claim every leftover in leftovers {
    result.examples.has(leftover) == (vocabulary.key(leftover) == result.cause.key)
  }

  claim every example in result.examples { leftovers.has(example) }

  examples = leftovers.filter(leftover => vocabulary.key(leftover) == cause.key)
  if examples.is_empty() { panic("each suspect is the key of a leftover") }
  Finding { cause, examples, vocabulary: proof_only(vocabulary) }
}

// There are at least two, and none is counted twice.
spec fn are_repeats(trials: [Trial]) -> Bool {
  trials.size >= 2 and every at in 1..trials.size { trials[at - 1].number < trials[at].number }
}

fn is_contrast(failures: [Trial], passes: [Trial]) -> Bool {
  is_series(failures)
    and failures.all(trial => trial.outcome is not :passed)
    and is_series(passes)
    and passes.all(trial => trial.outcome is :passed)
}

fn is_series(trials: [Trial]) -> Bool {
  claim result == are_repeats(trials)

  for at in 1..trials.size {
    if trials[at].number <= trials[at - 1].number { return false }
  }

  trials.size >= 2
}

fn is_held_up_as_long(failures: [Trial], passes: [Trial]) -> Bool {
  claim result == waited_as_long(failures, passes)

  if failures.size != passes.size { return false }
  for round, pass in passes {
    if failures[round].holdup < pass.holdup { return false }
  }

  true
}
