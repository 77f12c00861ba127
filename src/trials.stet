// A trial runs some of the earlier tests and then the victim, from a clean start.
import ./leftovers { Key, Selection, Survey }

pub type Outcome = passed | exited(Int) | killed(Int) | timed_out | not_started(Text)

// `tests` are positions in the order's earlier tests, ascending. What they leave is kept for the
// victim, apart from `remove`.
pub data Plan { tests: List<Int>, remove: List<Key> = [], pace: Pace = :as_ordered }

// How long leftover processes are given in place of the tests that a plan leaves out.
pub type Pace =
  | as_ordered  // as long as those tests took in the whole order
  | slow        // twice the longest that they've taken, counting the victim too
  | hurried     // no time
  | slowest     // all that the limit allows
  | retimed     // like as_ordered, but a former suspect's length is the one that it was tried at

// How one earlier test went. Its length includes the pause that --settle adds.
pub data Ran { outcome: Outcome, length: Duration = 0s, left_process: Bool = false }

// What a lab saw of one trial.
pub data Replay {
  outcome: Outcome,            // the victim's
  output: Text,                // the end of what the victim printed
  earlier: List<Ran>,          // one for each test that ran before it
  survey: Survey = Survey {},  // what they left, if there was a selection
  victim_length: Duration = 0s,
  removal_length: Duration = 0s,  // without any wait for the selection's least length
}

// Runs trials. The real one is in os/scratch_lab.stet.
pub trait Lab {
  // Each test is followed by its pause, for as long as any leftover process is running. With a
  // selection, it tracks what each test leaves, and removes those before the victim runs.
  run(edit self, tests: [Int], pauses: [Duration], selection: Selection?) -> Replay fails Trouble

  // Gives up the pause after a test that leaves a process, unless the programmer has asked for it.
  // Returns whether it did.
  drop_default_settle(edit self) -> Bool { false }
}

// Something kept a trial from being run or cleaned up, so the hunt can't go on.
pub data Trouble {
  message: Text,
  output: List<Text> = [],      // lines to show below it
  is_in_cleanup: Bool = false,  // so a process or a file may remain
}

pub fn Outcome.describe(self) -> Text {
  match self {
    :passed => "passed"
    :exited(code) => "exited with {code}"
    :killed(signal) => "was killed by signal {signal}"
    :timed_out => "timed out"
    :not_started(reason) => "couldn't be started ({reason})"
  }
}

pub fn Plan.without_test(self, test: Int) -> Plan {
  Plan { ..self, tests: @tests.filter(other => other != test) }
}

pub fn Plan.keeping(self, key: Key) -> Plan {
  Plan { ..self, remove: @remove.filter(other => other != key) }
}
