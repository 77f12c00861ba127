// A trial runs some of the earlier tests and then the victim, from a clean start.

pub type Outcome = passed | exited(Int) | killed(Int) | timed_out

// Something kept a trial from being run or cleaned up, so the hunt can't go on.
pub data Trouble { message: Text }

pub fn Outcome.describe(self) -> Text {
  match self {
    :passed => "passed"
    :exited(code) => "exited with {code}"
    :killed(signal) => "was killed by signal {signal}"
    :timed_out => "timed out"
  }
}
