// Runs trials in a lab and keeps count, so that a trial which ends both ways is always noticed.
//
// A counted trial goes into its plan's tally, and fails with `Unsteady` if that plan has now ended
// both ways. An uncounted one leaves the tallies alone, though its caller may `count` it later.
import ./evidence { Trial }
import ./leftovers { Leftover, Selection }
import ./timeline { Timeline }
import ./trials { Lab, Outcome, Plan, Replay }

pub type Repeats = Int where it >= 2, "has to be at least 2"

pub data Tally { runs: Int = 0, failures: Int = 0 }

// The same plan has both passed and failed.
pub data Unsteady { plan: Plan }

pub type Bench<L: Lab> {
  lab: L,
  pub readonly repeats: Repeats,
  pub readonly timeline: Timeline,
  pub readonly trial_number: Int = 0,  // the latest trial's, whether or not it was counted
  tallies: Map<Plan, Tally> = Map(),
}
  claim every method { @repeats == old @repeats }

pub fn Bench.new(take lab: L, earlier_count: Size, repeats: Repeats) -> Bench<L> {
  Bench { lab, repeats, timeline: Timeline(earlier_count) }
}

pub fn Bench.into_lab(take self) -> L { take @lab }

pub fn Bench.tally(self, plan: Plan) -> Tally { @tallies.get(counted_as(plan)) else Tally {} }

// The victim alone is the same trial at any pace.
fn counted_as(plan: Plan) -> Plan {
  if plan.tests.is_empty() { Plan { ..plan, pace: :as_ordered } } else { plan }
}

// It's the selection that says what to remove.
pub fn Bench.run_uncounted(
  edit self,
  tests: [Int],
  pauses: [Duration],
  selection: Selection?,
) -> Replay {
  @trial_number += 1
  replay = @lab.run(tests, pauses, selection)
  @timeline.note(tests, replay)
  replay
}

// What a plan's first tests leave, when none starts until earlier processes have had their time.
pub fn Bench.survey_uncounted(edit self, plan: Plan, count: Int) -> List<Leftover> {
  @trial_number += 1
  @lab.run(
    plan.tests[..count],
    @timeline.pauses_apart(plan, count),
    Selection.nothing(),
  ).survey.kept
}

fn Bench.count_unchecked(edit self, plan: Plan, outcome: Outcome) {
  edit tally = @tallies.get_or_insert(counted_as(plan), Tally {})
  tally.runs += 1
  if outcome is not :passed { tally.failures += 1 }
}

pub fn Bench.count(edit self, plan: Plan, outcome: Outcome) {
  @count_unchecked(plan, outcome)
  tally = @tally(plan)
  if 0 < tally.failures < tally.runs { fail Unsteady { plan } }
}

// For when the keys of leftovers, or the trials that remove them, have changed.
pub fn Bench.forget_removals(edit self) { @tallies.retain((plan, _) => plan.remove.is_empty()) }

// Never fails with `Unsteady`, so it can measure how often a plan fails.
pub fn Bench.run_counted_unchecked(edit self, plan: Plan) {
  require plan.remove.is_empty()

  @count_unchecked(plan, @run_uncounted(plan.tests, @timeline.pauses(plan), none).outcome)
}

pub fn Bench.run_counted(edit self, plan: Plan) -> Replay {
  require plan.remove.is_empty()

  replay = @run_uncounted(plan.tests, @timeline.pauses(plan), none)
  @count(plan, replay.outcome)
  replay
}

// A fresh trial, to be used as evidence.
pub fn Bench.counted_trial(edit self, plan: Plan, pauses: [Duration]) -> Trial {
  require plan.remove.is_empty()
  claim if succeeds { result.plan == plan and result.pauses == pauses }

  replay = @run_uncounted(plan.tests, pauses, none)
  @count(plan, replay.outcome)
  Trial {
    number: @trial_number,
    plan,
    pauses: copy pauses,
    outcome: replay.outcome,
    lengths: replay.earlier.map(ran => ran.length),
    earlier: replay.earlier.map(ran => ran.outcome),
  }
}

// Runs a trial again without one of its tests, and with a pause for as long as that test took.
pub fn Bench.counted_trial_without(edit self, trial: Trial, test: Int) -> Trial {
  claim if succeeds { evidence.gives_same_time(test, trial, result) }

  at = trial.plan.tests.find(test) else panic("the suspect is one of the trial's tests")
  pauses = @timeline.pauses_without(trial.plan, trial.pauses, at, trial.lengths[at])
  @timeline.note_suspect(test, trial.lengths[at])
  @counted_trial(trial.plan.without_test(test), pauses)
}

// Whether the victim fails, for a search. It runs a counted trial, unless the plan has had one.
pub fn Bench.is_failing(edit self, plan: Plan) -> Bool {
  if @tally(plan).runs == 0 { _ = @run_counted(plan) }
  @tally(plan).failures > 0
}
