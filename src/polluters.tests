// A fake lab with one earlier test. A polluter says what that leaves, and when the victim fails.
import ./causes { Explanation }
import ./leftovers { Leftover, Selection }
import ./samples { pollution_of, whole_hunt }
import ./trials { Lab, Outcome, Ran, Replay }

// `trial` counts the trials in which the test has run, from 1.
pub trait Polluter {
  leaves(self, trial: Int) -> List<Leftover>
  fails_victim(self, trial: Int, kept: Set<Leftover>) -> Bool
}

pub port Journal {
  ran(pauses: List<Duration>, has_selection: Bool)
}

// The victim gets slower in each trial.
pub type PollutedLab<P: Polluter> { polluter: P, trial_count: Int = 0 }

pub fn PollutedLab.new(take polluter: P) -> PollutedLab<P> { PollutedLab { polluter } }

pub PollutedLab<P: Polluter> is Lab {
  fn run(edit self, tests: [Int], pauses: [Duration], selection: Selection?) -> Replay {
    Journal.ran(copy pauses, selection is not none)
    if tests.is_empty() { return Replay { outcome: :passed, output: "", earlier: [] } }

    @trial_count += 1
    survey = (selection else Selection.nothing()).apply(@polluter.leaves(@trial_count))
    is_harmed = @polluter.fails_victim(@trial_count, Set.of(survey.kept))
    outcome: Outcome = if is_harmed { :exited(1) } else { :passed }
    earlier = [Ran { outcome: :passed }]
    Replay { outcome, output: "", earlier, survey, victim_length: 10ms * @trial_count }
  }
}

// What a whole hunt makes of it, with five repeats.
pub fn explanation_of<P: Polluter>(take polluter: P) -> Explanation {
  pollution_of(whole_hunt(PollutedLab(polluter), 1, 5)).diagnosis.explanation
}

// Each cure's patterns.
pub fn patterns_of(explanation: Explanation) -> List<List<Text>> {
  :cures(cures) = explanation else return []
  cures.map(cure => cure.findings.map(finding => finding.cause.key.pattern).sorted()).sorted()
}
