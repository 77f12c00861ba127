// Words a verdict for the programmer.
import printf
import ./areas { Layout }
import ./bench { Repeats, Tally }
import ./causes { Cure, Diagnosis }
import ./evidence { Culprit, Finding }
import ./hunt { Pollution, Progress, Randomness, Verdict }
import ./leftovers { Leftover, Scope }
import ./makers { Makers }
import ./order { Order }
import ./processes { Process }
import ./trials { Outcome, Replay, Trouble }

pub const out_of_time = "OUT OF TIME: the hunt didn't finish. Give it a longer --max-time.\n"

const output_lines = 8
const listed_at_most = 10

type Report {
  order: Order,
  repeats: Repeats,
  layout: Layout,
  scope: Scope = :everything,
  text: Text = "",
}

pub fn write(verdict: Verdict, order: Order, repeats: Repeats, layout: Layout) -> Text {
  var report = Report { order, repeats, layout }
  match verdict {
    :fails_alone(replay) => report.add_fails_alone(replay)
    :never_fails(replay) => report.add_never_fails(replay)
    :random(randomness) => report.add_random(randomness)
    :escaped => report.add_escaped()
    :polluted(pollution) => report.add_pollution(pollution)
  }

  report.text
}

// The paragraphs that come before `out_of_time`.
pub fn write_progress(progress: Progress, order: Order, repeats: Repeats, layout: Layout) -> Text {
  var report = Report { order, repeats, layout }
  if progress.culprits.first() is some(first) {
    latest = first.failures.last() else panic("a culprit has failures")
    report.add_culprits(progress.culprits, latest.earlier)
    report.line()
  }

  if progress.diagnosis is some(diagnosis) and diagnosis.explanation is :cures(cures) {
    report.scope = diagnosis.scope
    report.add_cures(cures, diagnosis)
    report.line()
  }

  report.text
}

// Names and output come from the tests, and mustn't control the terminal.
fn Report.line(edit self, line: Str = "") {
  @text.add("{printf.replace_control_chars(@layout.abbreviate(line))}\n")
}

fn Report.add_fails_alone(edit self, replay: Replay) {
  @line("FAILS ALONE: {@order.victim} failed all {@repeats} runs with no test before it.")
  @line(
    "Check that the command works in a copy of the project. --home and --setup can give it what it needs."
  )
  @add_failure(replay)
}

fn Report.add_never_fails(edit self, replay: Replay) {
  @line("NOT REPRODUCED: {@order.victim} passed every run, alone and after the whole order.")
  @line("The failure may be rare (try more --repeats), or need the tests to share one process.")
  failed = replay.earlier.count(ran => ran.outcome is not :passed)
  if failed > 0 {
    @line("Of the earlier tests, {failed} didn't pass. Check their names.")
  }
}

fn Report.add_random(edit self, randomness: Randomness) {
  @line("RANDOM: {@order.victim} both passed and failed in identical trials, so nothing is blamed.")
  @line("  Alone, it {failed_runs(randomness.alone)}.")
  if randomness.tests.is_empty() { return }
  @line("  It {failed_runs(randomness.after_tests)} after {@names_in_brief(randomness.tests)}.")
}

fn failed_runs(tally: Tally) -> Text { "failed {tally.failures} of {tally.runs} runs" }

fn Report.add_escaped(edit self) {
  @line("OUTSIDE STATE: {@order.victim} passed alone at first, and now fails alone every time.")
  @line("A test has most likely changed something outside the scratch folders, such as a file that")
  @line("it names in /tmp, or a database. No later trial could start clean, so nothing is blamed.")
}

fn Report.add_pollution(edit self, pollution: Pollution) {
  @add_culprits(pollution.culprits, pollution.example.earlier.map(ran => ran.outcome))
  @scope = pollution.diagnosis.scope
  @add_diagnosis(pollution.diagnosis)
  if @scope is :processes {
    @line()
    @line("Only processes were tried, since the harm was over before files could be.")
  }

  @add_failure(pollution.example)
  if pollution.fails_without_culprits {
    @line()
    @line("It also failed in a run of the order without the above. Hunt again once that's fixed.")
  }
}

// `outcomes` says how each culprit itself ended.
fn Report.add_culprits(edit self, culprits: [Culprit], outcomes: [Outcome]) {
  count = culprits.size
  if count == 1 {
    @line("POLLUTED: {@order.victim} passes alone, and fails after this test:")
  } else {
    @line("POLLUTED: {@order.victim} passes alone, and fails after these {count} tests together:")
  }

  for at, culprit in culprits {
    @line("  {@test_name(culprit.test)}")
    @line("    {counts(culprit.failures.size, culprit.passes.size)}")
    outcome = outcomes[at]
    if outcome is not :passed { @line("    this test itself {outcome.describe()}") }
  }
}

fn Report.add_diagnosis(edit self, diagnosis: Diagnosis) {
  @line()
  match diagnosis.explanation {
    :cures(cures) => {
      @add_cures(cures, diagnosis)
      return @sum_up(cures, diagnosis)
    }
    :untracked => {
      @line("NO CAUSE FOUND: it still failed with every leftover removed. Look for something that")
      @line("isn't tracked, such as a file's time, or state outside the scratch folders.")
    }
    :missed | :unsteady =>
      @line("NO CAUSE FOUND: removing leftovers gave different results from run to run.")
    :brief => {
      @line("NO CAUSE FOUND: it passed when it was held up to compare or remove files. Look for a")
      @line("process whose harm is soon over, such as one that removes its own file as it stops.")
    }
  }

  if diagnosis.leftovers.is_empty() { return }
  @line("What was left:")
  @add_leftovers(diagnosis.makers.corrected(diagnosis.leftovers))
}

fn Report.add_cures(edit self, cures: [Cure], diagnosis: Diagnosis) {
  locked = Set.of(diagnosis.named().flat_map(leftover => locked_paths(leftover)))
  for at, cure in cures {
    if at > 0 { @line() }
    heading: Text = if cures.size == 1 { "CAUSE" } else { "CAUSE {at + 1} of {cures.size}" }
    count = cure.findings.size
    promise: Text = if count == 1 { "" } else { " it passes once these {count} are removed:" }
    @line("{heading}:{promise}")
    for finding in cure.findings { @add_finding(finding, diagnosis.makers, locked) }
  }
}

fn Report.sum_up(edit self, cures: [Cure], diagnosis: Diagnosis) {
  others = diagnosis.count_others()
  if cures.size > 1 or others > 0 { @line() }
  if cures.size > 1 {
    @line("The failure takes these causes together, so removing any one ends it.")
  }

  if others > 0 {
    counted = others.with_noun("other leftover", "other leftovers")
    @line("{counted} needn't be removed for it to pass.")
  }
}

fn Report.add_finding(edit self, finding: Finding, makers: Makers, locked: Set<Text>) {
  @add_leftovers(makers.corrected(finding.examples))
  count = finding.examples.size
  if count > 1 {
    @line("    these {count} can't be told apart between runs, so were tried as one")
  }

  for example in finding.examples.first_items(1) {
    :file(change) = example.thing else continue
    pattern = finding.cause.key.pattern
    if pattern != change.path {
      @line("    its name varies, as {@layout.shown_path(pattern)}")
    }

    if locked.has(change.path) {
      @line("    it may matter only because a process above locks it")
    }
  }

  @line("    {counts(finding.cause.failures.size, finding.cause.passes.size)}")
}

fn locked_paths(leftover: Leftover) -> List<Text> {
  :processes(family) = leftover.thing else return []
  family.members().flat_map(process => process.locks.filter_map(path => path))
}

fn Report.add_leftovers(edit self, leftovers: [Leftover]) {
  for leftover in leftovers.first_items(listed_at_most) { @add_leftover(leftover) }
  @add_rest("  ", leftovers.size)
}

fn Report.add_rest(edit self, indent: Str, count: Int) {
  if count > listed_at_most { @line("{indent}and {count - listed_at_most} more") }
}

fn Report.add_leftover(edit self, leftover: Leftover) {
  match leftover.thing {
    :file(change) => @line("  {@layout.shown_path(change.path)}: {change.describe()}")
    :processes(family) => {
      @line("  process {@describe_process(family.head)}")
      for below in family.descendants.first_items(listed_at_most) {
        @line("    and under it {@describe_process(below)}")
      }

      @add_rest("    ", family.descendants.size)
    }
  }

  @line("    left by {@names_in_brief(leftover.tests)}")
}

fn Report.describe_process(self, process: Process) -> Text {
  var text = "`{process.command}`"
  if process.is_detached { text += ", detached" }
  if process.locks.is_empty() { return text }
  fates = if @scope is :everything { "deleted" } else { "new, deleted" }
  other_file = "a file that's {fates} or outside the scratch folders"
  files = process.locks.map(lock => if lock is some(path) {
    @layout.shown_path(path)
  } else {
    other_file
  })

  "{text}, holding a lock on {files.join(" and ")}"
}

fn counts(failures: Int, passes: Int) -> Text {
  "failed {failures} of {failures} runs with it, passed {passes} of {passes} without it"
}

fn Report.add_failure(edit self, replay: Replay) {
  lines = quote_output(replay.output, @layout)
  ending = if lines.is_empty() { "." } else { ", and its output ended:" }
  @line()
  @line("When it failed, it {replay.outcome.describe()}{ending}")
  for line in lines { @line(line) }
}

pub fn failed_setup(outcome: Outcome, output: Str, layout: Layout) -> Trouble {
  lines = quote_output(output, layout)
  ending = if lines.is_empty() { "" } else { ", and its output ended:" }
  Trouble { message: "the setup {outcome.describe()}{ending}", output: lines }
}

fn quote_output(output: Str, layout: Layout) -> List<Text> {
  shorter = layout.abbreviate(output)
  lines = shorter.trim_end().lines()
  lines.last_items(output_lines)
    .map(line => "  | {printf.replace_control_chars(line.replace("\t", "    "))}")
}

fn Report.test_name(self, test: Int) -> Text { "{@order.earlier[test]} (#{test + 1})" }

fn Report.names_in_brief(self, tests: [Int]) -> Text {
  if tests.size <= 3 { return tests.map(test => @test_name(test)).join(", ") }
  "{tests.size} tests, from {@test_name(tests[0])} to {@test_name(tests[tests.size - 1])}"
}
