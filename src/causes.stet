// Finds which of the guilty tests' leftovers matter, by removing them before the victim runs.
import ./bench { Bench, Unsteady }
import ./crowds
import ./evidence { Cause, Finding, Trial }
import ./keying { Keying }
import ./leftovers { Key, Leftover, Scope, Selection, Targets, folders_holding, new_folders }
import ./makers { Makers }
import ./trials { Lab, Plan, Replay }

// The victim passes once all of these are removed, and fails if any one is put back.
pub data Cure { findings: List<Finding> }

pub type Explanation =
  | cures(List<Cure>)  // Any one will do, so the failure takes something from each.
  | untracked          // It fails even with every leftover removed.
  | missed             // It passes then, but not if only those that were recognized are removed.
  | unsteady           // The trials disagreed.
  | brief              // It passes if it's held up for as long as finding the cause takes.

// Its leftovers have the tests that the lab gave them, which `makers` corrects for a report.
pub data Diagnosis {
  explanation: Explanation,
  scope: Scope,
  leftovers: List<Leftover>,
  makers: Makers,
}

// The victim passed with nothing removed. A process may just have finished while the hunter was
// busy, so this doesn't show that the failure is random.
pub data HeldUp {}

// The leftovers that are named as causes.
pub fn Diagnosis.named(self) -> List<Leftover> {
  :cures(cures) = @explanation else return []
  cures.flat_map(cure => cure.findings.flat_map(finding => finding.examples))
}

// How many leftovers are neither named nor in a folder that is.
pub fn Diagnosis.count_others(self) -> Int {
  named = Set.of(@named())
  folders = new_folders(named.keys())
  @leftovers.count(leftover => not named.has(leftover) and not leftover.is_in_any(folders))
}

pub fn Diagnosis.names_process_without_lock(self) -> Bool {
  @named().any(leftover => {
    leftover.thing is :processes(family) and family.members().all(member => member.locks.is_empty())
  })
}

pub spec fn Explanation.is_shown(self, tests: [Int], repeats: Int) -> Bool {
  if self is :cures(cures) {
    every cure in cures { cure.is_shown(tests, repeats) }
  } else {
    true
  }
}

pub spec fn are_shown(so_far: Diagnosis?, tests: [Int], repeats: Int) -> Bool {
  if so_far is some(found) { found.explanation.is_shown(tests, repeats) } else { true }
}

// After these tests, the victim passed `repeats` times with just this cure's causes removed, and
// failed as often with any one of them put back.
spec fn Cure.is_shown(self, tests: [Int], repeats: Int) -> Bool {
  keys = @findings.map(finding => finding.cause.key)
  every finding in @findings {
    finding.cause.failures.size == repeats
      and finding.cause.passes.size == repeats
      and every pass in finding.cause.passes {
        pass.plan.tests == tests and pass.plan.remove == keys
      }
  }
}

// The pauses are fixed at the start, since the timeline changes with each trial.
type Study {
  guilty: Plan,
  scope: Scope,
  pauses: List<Duration>,
  keying: Keying,
  // The longest that a removal has taken. Each trial waits that long, or else a leftover could be
  // blamed for being slow to remove.
  holdup: Duration = 0s,
}
  claim every method { @guilty == old @guilty }

// A trial has outdated the search's keys, so it has been broken off.
data KeysChanged {}

// The victim is known to fail in the `guilty` plan, which removes nothing. Each time that it finds
// a cause, it puts all that it has found in `so_far`.
pub fn diagnose<L: Lab>(
  edit bench: Bench<L>,
  guilty: Plan,
  edit so_far: Diagnosis?,
  scope: Scope = :everything,
) -> Diagnosis {
  proved require are_shown(so_far, guilty.tests, bench.repeats)
  claim bench.repeats == old bench.repeats and are_shown(so_far, guilty.tests, bench.repeats)
  claim if succeeds { result.explanation.is_shown(guilty.tests, bench.repeats) }

  first = bench.run_uncounted(guilty.tests, bench.timeline.pauses(guilty), Selection.nothing(scope))
  count(edit bench, guilty, first)
  pauses = bench.timeline.pauses(guilty)
  var study = Study { guilty, scope, pauses, keying: Keying(first.survey.kept) }
  loop {
    found = study.search(edit bench, edit so_far) catch KeysChanged(_) { continue }
    if not study.keying.is_outdated_by_result(found) { return found }
  }
}

fn Study.search<L: Lab>(edit self, edit bench: Bench<L>, edit so_far: Diagnosis?) -> Diagnosis {
  proved require are_shown(so_far, @guilty.tests, bench.repeats)
  claim bench.repeats == old bench.repeats and are_shown(so_far, @guilty.tests, bench.repeats)
  claim if succeeds { result.explanation.is_shown(@guilty.tests, bench.repeats) }

  leftovers = @start(edit bench)

  // This comes first, so that a cause can be reported as soon as it's found.
  makers = makers.trace(edit bench, @guilty, @keying.vocabulary)
  explanation = @explain(edit bench, leftovers, makers, edit so_far) catch Unsteady(unsteady) {
    // With nothing removed, it's the case against the tests themselves that has collapsed.
    if unsteady.plan.remove.is_empty() { fail unsteady }
    :unsteady
  }

  Diagnosis { explanation, scope: @scope, leftovers, makers }
}

// Returns the leftovers to search, and gives them their keys.
fn Study.start<L: Lab>(edit self, edit bench: Bench<L>) -> List<Leftover> {
  claim bench.repeats == old bench.repeats

  bench.forget_removals()
  replay = @run_uncounted(edit bench, [])
  count(edit bench, @plan([]), replay)
  @keying.start_search(replay.survey.kept)
  replay.survey.kept
}

// Taking a few leftovers away stays close to the failure that the programmer saw. Keeping only a
// few could make a state that no test leaves, in which the victim fails for some other reason.
fn Study.explain<L: Lab>(
  edit self,
  edit bench: Bench<L>,
  leftovers: [Leftover],
  makers: Makers,
  edit so_far: Diagnosis?,
) -> Explanation {
  proved require are_shown(so_far, @guilty.tests, bench.repeats)
  claim bench.repeats == old bench.repeats and are_shown(so_far, @guilty.tests, bench.repeats)
  claim if succeeds { result.is_shown(@guilty.tests, bench.repeats) }

  vocabulary = copy @keying.vocabulary
  var suspects = vocabulary.keys(leftovers), cures = List<Cure>()
  while @is_cured_by(edit bench, suspects) {
    proposal =
      crowds.propose(suspects, leftovers, vocabulary, tried => @is_cured_by(edit bench, tried))

    // Removing the folder that a cause is in would cure it too, and tell us nothing.
    needed = vocabulary.having(proposal.keys + proposal.replaced, leftovers)
    var cleared = needed + folders_holding(needed, leftovers)

    // Nor would another crowd in a folder that has been named.
    earlier = cures.flat_map(cure => cure.findings.map(finding => finding.cause.key))
    repeated = vocabulary.having(proposal.keys.filter(key => earlier.has(key)), leftovers)
    if repeated.is_empty() {
      cures.push(@confirm(edit bench, proposal.keys, leftovers) else return :unsteady)
      so_far = Diagnosis {
        explanation: :cures(cures),
        scope: @scope,
        leftovers: copy leftovers,
        makers,
      }
    } else {
      folders = new_folders(repeated)
      cleared += leftovers.filter(inner => inner.is_in_any(folders))
    }

    cleared_keys = Set.of(vocabulary.keys(cleared))
    suspects.retain(key => not cleared_keys.has(key))
  }

  if not cures.is_empty() { return :cures(cures) }
  if @fails_with_nothing_left(edit bench) { :untracked } else { :missed }
}

// Removing every key isn't enough to go by, since a leftover may get a new one in each trial.
fn Study.fails_with_nothing_left<L: Lab>(self, edit bench: Bench<L>) -> Bool {
  claim bench.repeats == old bench.repeats

  replay = bench.run_uncounted(@guilty.tests, @pauses, @selection(:all_left))
  if replay.survey.removed.is_empty() { count(edit bench, @plan([]), replay) }
  replay.outcome is not :passed
}

fn Study.is_cured_by<L: Lab>(edit self, edit bench: Bench<L>, keys: [Key]) -> Bool {
  plan = @plan(keys)
  if bench.tally(plan).runs == 0 { _ = @run_counted(edit bench, keys) }
  bench.tally(plan).failures == 0
}

// Runs fresh trials in turn, without the whole cure and then with each part of it put back.
// Returns none if a leftover wasn't there each time.
fn Study.confirm<L: Lab>(
  edit self,
  edit bench: Bench<L>,
  keys: [Key],
  leftovers: [Leftover],
) -> Cure? {
  claim bench.repeats == old bench.repeats
  claim if succeeds and result is some(cure) { cure.is_shown(@guilty.tests, bench.repeats) }
  claim if succeeds and result is some(cure) {
    every finding in cure.findings { identical(finding.vocabulary, @keying.vocabulary) }
  }

  cured = @plan(keys)
  var passes = List<Trial>(), failures = List.filled(keys.size, List<Trial>())
  for round in 0..bench.repeats {
    invariant every pass in passes { pass.plan == cured }

    passes.push(@counted_trial(edit bench, cured, keys))
    for at, key in keys {
      invariant every i, trials in failures {
        trials.size == if i < at { round + 1 } else { round }
      }

      failures[at].push(@counted_trial(edit bench, cured.keeping(key), [key]))
    }
  }

  var findings = List<Finding>()
  for at, key in keys {
    invariant findings.map(finding => finding.cause.key) == keys[..at]
    invariant every finding in findings {
      finding.cause.failures.size == bench.repeats and finding.cause.passes == passes
    }

    cause = try Cause.of(key, failures[at], passes)
    findings.push(Finding.of(cause, leftovers, @keying.vocabulary))
  }

  Cure { findings }
}

// Notes what became of the `watched` leftovers.
fn Study.counted_trial<L: Lab>(
  edit self,
  edit bench: Bench<L>,
  plan: Plan,
  watched: [Key],
) -> Trial {
  claim bench.repeats == old bench.repeats
  claim if succeeds { result.plan == plan }

  replay = @run_counted(edit bench, plan.remove)
  kept = Set.of(@keying.vocabulary.keys(replay.survey.kept))
  removed = Set.of(@keying.vocabulary.keys(replay.survey.removed))
  Trial {
    number: bench.trial_number,
    plan,
    pauses: @pauses,
    outcome: replay.outcome,
    kept: watched.filter(key => kept.has(key)),
    removed: watched.filter(key => removed.has(key)),
    holdup: @holdup,
  }
}

fn Study.plan(self, keys: [Key]) -> Plan { Plan { ..@guilty, remove: copy keys } }

fn Study.selection(self, take targets: Targets) -> Selection {
  Selection { targets, scope: @scope, least_length: @holdup }
}

fn Study.run_uncounted<L: Lab>(edit self, edit bench: Bench<L>, keys: [Key]) -> Replay {
  replay = bench.run_uncounted(
    @guilty.tests,
    @pauses,
    @selection(:keyed(@keying.vocabulary, Set.of(keys))),
  )
  @holdup = max(@holdup, replay.removal_length)
  @keying.learn_from(replay.survey)
  replay
}

fn Study.run_counted<L: Lab>(edit self, edit bench: Bench<L>, keys: [Key]) -> Replay {
  replay = @run_uncounted(edit bench, keys)
  if @keying.is_outdated_by_trial(replay.survey) {
    // With nothing to remove, the keys made no difference to it.
    if keys.is_empty() { count(edit bench, @plan([]), replay) }
    fail KeysChanged {}
  }

  count(edit bench, @plan(keys), replay)
  replay
}

// Like the bench's own, but a pass with nothing removed may be put down to the holdup.
fn count<L: Lab>(edit bench: Bench<L>, plan: Plan, replay: Replay) {
  claim bench.repeats == old bench.repeats

  is_surprise = plan.remove.is_empty() and replay.outcome is :passed
  if is_surprise and bench.timeline.leaves_process(plan.tests) { fail HeldUp {} }
  bench.count(plan, replay.outcome)
}
