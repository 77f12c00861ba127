// What it takes to blame something. A report can only name what this module has made.
import ./trials { Outcome, Plan }

pub data Trial { plan: Plan, outcome: Outcome }

// An earlier test that the failure needs.
pub type Culprit {
  pub readonly test: Int,
  pub readonly failures: List<Trial>,
  pub readonly passes: List<Trial>,
}
  claim convicts_test(@test, @failures, @passes)

// The victim failed repeatedly after the test, and passed repeatedly when nothing else differed.
spec fn convicts_test(test: Int, failures: [Trial], passes: [Trial]) -> Bool {
  failures.size >= 2
    and passes.size >= 2
    and every trial in failures { trial.outcome is not :passed and trial.plan.tests.has(test) }
    and every trial in passes { trial.outcome is :passed and not trial.plan.tests.has(test) }
    and every failure in failures {
      every pass in passes {
        pass.plan.tests == failure.plan.tests.filter(other => other != test)
      }
    }
}

pub fn Culprit.of(test: Int, failures: [Trial], passes: [Trial]) -> Culprit? {
  claim (result is not none) == convicts_test(test, failures, passes)
  claim if result is some(culprit) {
    culprit.test == test and culprit.failures == failures and culprit.passes == passes
  }

  is_convicted = is_contrast(failures, passes)
    and failures.all(trial => trial.plan.tests.has(test))
    and passes.all(trial => not trial.plan.tests.has(test))
    and failures.all(failure => passes.all(pass => pass.plan == failure.plan.without_test(test)))
  if is_convicted {
    Culprit { test, failures: copy failures, passes: copy passes }
  } else {
    none
  }
}

fn is_contrast(failures: [Trial], passes: [Trial]) -> Bool {
  failures.size >= 2
    and failures.all(trial => trial.outcome is not :passed)
    and passes.size >= 2
    and passes.all(trial => trial.outcome is :passed)
}
