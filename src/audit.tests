// Checks each verdict against a journal of what the lab really ran. The claims only see the hunt's
// own records.
import ./areas { Layout }
import ./causes { Diagnosis }
import ./evidence { Culprit, Trial }
import ./hunt { Pollution, Verdict }
import ./leftovers { Leftover, Selection, Survey }
import ./order { Order }
import ./report
import ./samples { daemon, new_file, pollution_of, progress_after, whole_hunt }
import ./trials { Lab, Outcome, Ran, Replay }

data Entry { tests: List<Int>, pauses: List<Duration>, replay: Replay }

port Journal {
  note(entry: Entry)
}

const test_count = 6

type Test = Int where 0 <= it < test_count
type Repeats = Int where 2 <= it <= 4
type TrialNumber = Int where 1 <= it <= 80

// Every test leaves a file. The victim fails if it finds those of all the guilty tests.
type Suite {
  guilty: List<Test>,
  with_process: List<Test>,
  odd_trials: List<TrialNumber>,  // These end the other way.
}

type NotingLab { suite: Suite, trial_count: Int = 0 }

fn file_of(test: Int) -> Leftover { new_file("home/file{test}", test) }

NotingLab is Lab {
  fn run(edit self, tests: [Int], pauses: [Duration], selection: Selection?) -> Replay {
    @trial_count += 1
    leavers = tests.filter(test => @suite.with_process.any(other => other == test))
    left = leavers.map(test => daemon("worker{test}", test)) + tests.map(test => file_of(test))
    survey = if selection is some(chosen) { chosen.apply(left) } else { Survey { kept: left } }
    is_harmed = @suite.guilty.all(test => survey.kept.has(file_of(test)))
    is_odd = @suite.odd_trials.any(number => number == @trial_count)

    // No two runs take the same time.
    length = 1ms * @trial_count
    replay = Replay {
      outcome: if is_harmed != is_odd { :exited(1) } else { :passed },
      output: "",
      earlier: tests.map(test => {
        Ran { outcome: :passed, length: length * (test + 1), left_process: leavers.has(test) }
      }),
      survey,
      victim_length: length,
    }

    Journal.note(Entry { tests: copy tests, pauses: copy pauses, replay })
    replay
  }
}

fn journal() -> List<Entry> { Journal.note.calls.map(call => call.args.entry) }

fn expect_true_record(trial: Trial, entry: Entry) {
  expect trial.plan.tests == entry.tests and trial.pauses == entry.pauses
  expect trial.outcome == entry.replay.outcome
  expect trial.plan.remove.size == entry.replay.survey.removed.size
}

fn expect_true_evidence(pollution: Pollution, entries: [Entry]) {
  expect not pollution.culprits.is_empty() and pollution.example.outcome is not :passed
  for culprit in pollution.culprits {
    for trial in culprit.failures + culprit.passes {
      entry = entries[trial.number - 1]
      expect_true_record(trial, entry)
      expect trial.lengths == entry.replay.earlier.map(ran => ran.length)
      expect trial.earlier == entry.replay.earlier.map(ran => ran.outcome)
    }
  }

  expect_true_causes(pollution.diagnosis, entries)
}

fn expect_true_causes(diagnosis: Diagnosis, entries: [Entry]) {
  :cures(cures) = diagnosis.explanation else return
  for finding in cures.flat_map(cure => cure.findings) {
    for trial in finding.cause.failures + finding.cause.passes {
      entry = entries[trial.number - 1]
      expect_true_record(trial, entry)
      survey = entry.replay.survey
      seen = if trial.outcome is :passed { survey.removed } else { survey.kept }
      expect finding.examples.all(example => seen.has(example))
    }
  }
}

fn outcomes_after(tests: [Int], entries: [Entry]) -> List<Outcome> {
  entries.filter(entry => entry.tests == tests).map(entry => entry.replay.outcome)
}

// With no process there's no race to excuse one, so this counts the search's trials too.
fn expect_no_contrary_trial(culprits: [Culprit], entries: [Entry]) {
  whole = entries.filter(entry => entry.replay.survey.removed.is_empty())
  guilty = culprits.map(culprit => culprit.test)
  expect not outcomes_after(guilty, whole).has(:passed)
  for test in guilty {
    expect not outcomes_after(guilty.filter(other => other != test), whole).has(:exited(1))
  }
}

test "whichever trials end oddly, a verdict only says what the lab saw" (
  suite: Suite,
  repeats: Repeats,
) {
  verdict = whole_hunt(NotingLab { suite }, test_count, repeats)
  entries = journal()
  alone = outcomes_after([], entries)
  match verdict {
    :polluted(pollution) => {
      expect alone.size > repeats and alone.all(outcome => outcome is :passed)
      expect_true_evidence(pollution, entries)
      if suite.with_process.is_empty() { expect_no_contrary_trial(pollution.culprits, entries) }
    }
    :fails_alone(_) => expect alone == List.filled(repeats, Outcome.exited(1))
    :never_fails(_) => {
      expect entries.all(entry => entry.replay.outcome is :passed)
      expect entries.count(entry => entry.tests.size == test_count) >= repeats
    }
    :random(found) => {
      outcomes = outcomes_after(found.tests, entries)
      expect outcomes.has(:passed) and outcomes.has(:exited(1))
      expect 0 < found.after_tests.failures < found.after_tests.runs <= outcomes.size
      expect found.alone.runs == alone.size
        and found.alone.failures == alone.count(outcome => outcome is not :passed)
    }
    :escaped => {
      expect alone[0] is :passed and alone.last_items(repeats).all(outcome => outcome is :exited(1))
    }
  }
}

const named_tests = Order {
  earlier: List.filled_by(test_count, test => "test{test}"),
  victim: "victim",
}

const layout = Layout { stage: "/stage", project_name: "app" }

fn report_on(verdict: Verdict, repeats: Repeats) -> Text {
  report.write(verdict, named_tests, repeats, layout)
}

test "a report names the guilty tests and their files, with true counts, and nothing else" (
  first: Test,
  more: List<Test>,
  with_process: List<Test>,
  repeats: Repeats,
) {
  suite = Suite { guilty: more + [first], with_process, odd_trials: [] }
  text = report_on(whole_hunt(NotingLab { suite }, test_count, repeats), repeats)
  counts =
    "    failed {repeats} of {repeats} runs with it, passed {repeats} of {repeats} without it\n"
  expect text.starts_with("POLLUTED") and not text.contains("worker")
  for test in 0..test_count {
    name = "test{test} (#{test + 1})"
    if suite.guilty.any(other => other == test) {
      expect text.contains("\n  {name}\n{counts}")
      expect text.contains(":\n  $HOME/file{test}: new file\n    left by {name}\n{counts}")
    } else {
      expect not text.contains("test{test}") and not text.contains("file{test}")
    }
  }
}

test "a stopped hunt no longer blames a test that a later trial has cleared" {
  odd_trial = TrialNumber(each(1..=25))
  suite = Suite { guilty: [2], with_process: [], odd_trials: [odd_trial] }
  progress = progress_after(odd_trial + each(0, 1), NotingLab { suite }, test_count, 2) else return
  if progress.culprits.is_empty() { return }
  expect_no_contrary_trial(progress.culprits, journal())
}

test "a stopped hunt only names a cause that the lab's trials bear out" {
  odd_trial = TrialNumber(each(1..=45))
  suite = Suite { guilty: [1, 4], with_process: each([], [1]), odd_trials: [odd_trial] }
  progress =
    progress_after(odd_trial + each(0, 1, 8), NotingLab { suite }, test_count, 2) else return
  diagnosis = progress.diagnosis else return
  expect not progress.culprits.is_empty()
  expect_true_causes(diagnosis, journal())
}

test "a hunt that's stopped in its last trial names no cause that has been overturned" {
  lab = NotingLab {
    suite: Suite { guilty: [1, 4], with_process: [], odd_trials: [TrialNumber(each(1..=45))] },
  }

  verdict = whole_hunt(lab, test_count, 2)
  named = if verdict is :polluted(pollution) { pollution.diagnosis.named() } else { [] }
  progress = progress_after(journal().size - 1, lab, test_count, 2) else panic("expected a stop")
  expect (progress.diagnosis.map(diagnosis => diagnosis.named()) else []) == named
}

test "a stopped hunt has each of the usual paragraphs as soon as its trials are done" (
  first: Test,
  more: List<Test>,
  with_process: List<Test>,
  repeats: Repeats,
  trial_count: TrialNumber,
) {
  lab = NotingLab { suite: Suite { guilty: more + [first], with_process, odd_trials: [] } }
  progress = progress_after(trial_count, lab, test_count, repeats) else return
  pollution = pollution_of(whole_hunt(lab, test_count, repeats))
  :cures(cures) = pollution.diagnosis.explanation else panic("expected causes")
  usual = report_on(:polluted(pollution), repeats).split_text("\n\n").map(part => copy part)

  // The victim is run alone once more, after the last of their trials.
  is_convicted =
    pollution.culprits.all(culprit => culprit.passes.all(pass => pass.number < trial_count))
  var expected: Text = if is_convicted { "{usual[0]}\n\n" } else { "" }
  trials_of = cures.map(
    cure => cure.findings.flat_map(finding => finding.cause.failures + finding.cause.passes)
  )
  found = trials_of.count(trials => trials.all(trial => trial.number <= trial_count))
  for number in 1..=found {
    heading: Text = if found == 1 { "CAUSE" } else { "CAUSE {number} of {found}" }
    expected += "{heading}:{usual[number].cut(':').1 else panic("expected a heading")}\n\n"
  }

  expect report.write_progress(progress, named_tests, repeats, layout) == expected
}
