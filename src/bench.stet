// Runs trials in a lab and keeps count, so that a trial which ends both ways is always noticed.
import ./evidence { Trial }
import ./leftovers { Selection }
import ./trials { Lab, Plan, Replay }

pub type Repeats = Int where it >= 2, "has to be at least 2"

pub data Tally { runs: Int = 0, failures: Int = 0 }

// The same plan has both passed and failed.
pub data Unsteady { plan: Plan }

pub type Bench<L: Lab> { lab: L, pub readonly repeats: Repeats, tallies: Map<Plan, Tally> = Map() }

pub fn Bench.new(take lab: L, repeats: Repeats) -> Bench<L> { Bench { lab, repeats } }

pub fn Bench.tally(self, plan: Plan) -> Tally { @tallies.get(plan) else Tally {} }

// Runs a trial and counts it, however earlier ones ended.
pub fn Bench.sample(edit self, plan: Plan, selection: Selection? = none) -> Replay {
  replay = @lab.run(plan.tests, selection)
  edit tally = @tallies.get_or_insert(plan, Tally {})
  tally.runs += 1
  if replay.outcome is not :passed { tally.failures += 1 }
  replay
}

// Like `sample`, but fails if this plan has ever ended the other way.
pub fn Bench.run(edit self, plan: Plan, selection: Selection? = none) -> Replay {
  replay = @sample(plan, selection)
  tally = @tally(plan)
  if 0 < tally.failures < tally.runs { fail Unsteady { plan } }
  replay
}

// A fresh trial, to be used as evidence.
pub fn Bench.trial(edit self, plan: Plan) -> Trial { Trial { plan, outcome: @run(plan).outcome } }

// Whether the victim fails, for a search. It only runs a plan that hasn't been tried.
pub fn Bench.is_failing(edit self, plan: Plan) -> Bool {
  if not @tallies.has(plan) { _ = @run(plan) }
  @tally(plan).failures > 0
}
