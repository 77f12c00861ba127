// Hunts on a simulated clock, in suites whose leftover processes act late. Times are milliseconds.
import ./hunt { Progress, Verdict }
import ./leftovers { Leftover, Scope, Selection, Survey }
import ./samples { daemon, new_file, pollution_of, progress_after, whole_hunt }
import ./trials { Lab, Outcome, Ran, Replay }

type Delay = Int where 0 <= it <= 5000  // README.md's limit
type Length = Int where 0 <= it <= 3000

// A process that makes a file after `delay`, and removes it again if it has a `lifetime`.
data Worker { delay: Delay, lifetime: Length? = none, stays: Bool = true }

type Test =
  | idle(Length)    // only lets time pass
  | waiter          // lets time pass until each process has made its file
  | client          // waits like that, and then makes a file
  | writer(Length)  // makes a file as it ends
  | worker(Worker)  // ends at once, and leaves its process

type Tests = List<Test> where it.size <= 10

// The victim fails if, as it ends, it finds the file of every test that makes one.
type TimedLab {
  tests: List<Test>,
  settle: Int = 200,
  is_settle_given: Bool = true,
  victim_length: Int = 0,
  survey_length: Int = 0,         // Looking for leftovers holds up the victim.
  extra_delays: List<Int> = [0],  // Processes take these in turn, and are that much later.
  process_count: Int = 0,
}

const never_ms = 1_000_000_000

// When a test's file is there, and until when its process runs.
data Span { test: Int, from: Int, to: Int = never_ms, exit: Int = 0 }

// One trial. Like the real lab, it only knows when a file appeared, and not who made it.
type Run { now: Int = 0, spans: List<Span> = [], seen_after: Map<Int, Int> = Map() }

fn Run.start(edit self, test: Int, worker: Worker, extra_delay: Int) {
  from = @now + worker.delay + extra_delay
  to = if worker.lifetime is some(length) { from + length } else { never_ms }
  exit = if worker.stays { never_ms } else if worker.lifetime is none { from } else { to }
  @spans.push(Span { test, from, to, exit })
}

// When every file will have been made.
fn Run.ready(self) -> Int { max(@spans.map(span => span.from).max() else 0, @now) }

fn Run.pass(edit self, length: Int, charged_to: Int) {
  @now += length
  for span in @spans {
    if span.from <= @now { _ = @seen_after.get_or_insert(span.test, charged_to) }
  }
}

fn Run.pause(edit self, length: Int) {
  last_exit = @spans.map(span => span.exit).max() else return
  latest = @spans.last_where(span => span.exit > 0) else return
  if last_exit > @now { @pass(min(length, last_exit - @now), latest.test) }
}

fn Run.file(self, span: Span) -> Leftover? {
  if @now >= span.to { return none }
  new_file("file{span.test}", try @seen_after.get(span.test))
}

fn Run.process(self, span: Span) -> Leftover? {
  if @now < span.exit { daemon("worker{span.test}", span.test) } else { none }
}

fn Run.leftovers(self) -> List<Leftover> {
  @spans.filter_map(span => @process(span)) + @spans.filter_map(span => @file(span))
}

fn Run.has_file(self, span: Span, survey: Survey, later: Int) -> Bool {
  if @file(span) is some(file) and survey.removed.has(file) { return false }
  is_killed = @process(span) is some(process) and survey.removed.has(process)
  span.from <= (if is_killed { @now } else { @now + later }) < span.to
}

TimedLab is Lab {
  fn run(edit self, tests: [Int], pauses: [Duration], selection: Selection?) -> Replay {
    var run = Run {}, earlier = List<Ran>()
    for at, test in tests {
      length: Int = match @tests[test] {
        :idle(length) => length
        :waiter => run.ready() - run.now
        :client => {
          run.spans.push(Span { test, from: run.ready() })
          run.ready() - run.now
        }
        :writer(length) => {
          run.spans.push(Span { test, from: run.now + length })
          length
        }
        :worker(worker) => {
          run.start(test, worker, @extra_delays[@process_count % @extra_delays.size])
          @process_count += 1
          @settle
        }
      }

      run.pass(length, test)
      left_process = @tests[test] is :worker(_)
      earlier.push(Ran { outcome: :passed, length: Duration.from_ms(length), left_process })
      run.pause(pauses[at].ms())
    }

    sees_files = selection?.scope == Scope.everything
    if sees_files and tests.last() is some(last) { run.pass(@survey_length, last) }
    seen = run.leftovers().filter(leftover => sees_files or leftover.thing is :processes(_))
    survey = if selection is some(chosen) { chosen.apply(seen) } else { Survey {} }
    found = run.spans.count(span => run.has_file(span, survey, @victim_length))
    outcome: Outcome = if found == @makers().size { :exited(1) } else { :passed }
    Replay { outcome, output: "", earlier, survey, victim_length: Duration.from_ms(@victim_length) }
  }

  fn drop_default_settle(edit self) -> Bool {
    if not @is_settle_given { @settle = 0 }
    not @is_settle_given
  }
}

fn TimedLab.all(self) -> List<Int> { List.filled_by(@tests.size, at => at) }

fn TimedLab.makers(self) -> List<Int> {
  @all().filter(test => @tests[test] is :client | :writer(_) | :worker(_))
}

fn TimedLab.fails_in_order(self) -> Bool {
  var lab = copy self
  lab.run(@all(), @tests.map(_ => 0s), none).outcome is not :passed
}

fn TimedLab.verdict(self) -> Verdict { whole_hunt(self, @tests.size, 2) }

fn expect_right_report(lab: TimedLab) { expect_right_verdict(lab.verdict(), lab) }

fn expect_right_verdict(verdict: Verdict, lab: TimedLab) {
  if not lab.fails_in_order() {
    expect verdict is :never_fails(_)
    return
  }

  pollution = pollution_of(verdict)
  expect pollution.culprits.map(culprit => culprit.test) == lab.makers()
  expect pollution.diagnosis.explanation is :cures(_) and not pollution.fails_without_culprits
  named = pollution.diagnosis.makers.corrected(pollution.diagnosis.named())
  for leftover in pollution.diagnosis.makers.corrected(pollution.diagnosis.leftovers) + named {
    [test] = leftover.tests else panic("expected one maker")
    expect leftover == new_file("file{test}", test) or leftover == daemon("worker{test}", test)
  }

  // A file that stays is the cause, even if it's only made while the victim runs. If delays vary,
  // they can happen to be long in just the trials that remove the process, and it's named instead.
  is_brief = lab.tests.any(test => test is :worker(Worker { lifetime: some(_), .. }))
  if not is_brief and lab.extra_delays.size == 1 {
    files = lab.makers().map(test => new_file("file{test}", test))
    expect Set.of(named) == Set.of(files)
  }
}

test "whenever processes act, the tests that make the files are blamed, and no other" (
  before: Tests,
  worker: Worker,
  after: Tests,
  victim_length: Length,
) {
  tests = before.first_items(2) + [Test.worker(worker)] + after
  expect_right_report(TimedLab { tests, settle: each(0, 200), victim_length })
}

test "that holds at each point in a file's life, up to the limit" {
  delay = each(0, 200, 201, 700, 4999, 5000)
  worker = Worker { delay, lifetime: each(none, some(500)), stays: each(true, false) }
  idle = List.filled(each(0, 1, 3, 8, 24, 25, 60), Test.idle(200))
  expect_right_report(TimedLab { tests: [Test.worker(worker)].list() + idle })
}

test "a pause that nobody asked for never hides a failure" (
  before: Tests,
  worker: Worker,
  after: Tests,
  victim_length: Length,
) {
  tests = before.first_items(2) + [Test.worker(worker)] + after
  lab = TimedLab { tests, is_settle_given: false, victim_length }
  by_hand = TimedLab { tests, settle: 0, victim_length }
  expect_right_verdict(lab.verdict(), if lab.fails_in_order() { lab } else { by_hand })
}

test "a test that waits for a process isn't blamed, however its delay varies" (
  first: Delay,
  more: List<Delay>,
) {
  extra_delays: List<Int> = (more + [first]).map(delay => Int(delay))
  tests: List<Test> = [:worker(Worker { delay: 0 }), :waiter]
  expect_right_report(TimedLab { tests, extra_delays })
}

test "a steady failure isn't called random, though a process is now and then far later" {
  var extra_delays = List.filled_by(each(5, 20), at => at % 2)
  extra_delays[each(0..extra_delays.size)] = each(803, 4000)
  tests: List<Test> = [:worker(Worker { delay: 1000 }), :waiter]
  expect_right_report(TimedLab { tests, extra_delays })
}

test "a process that barely outlives the order is found, though looking for it takes time" {
  tests: List<Test> = [:worker(Worker { delay: 0, lifetime: 410, stays: false }), :idle(200)]
  expect_right_report(TimedLab { tests, survey_length: 50 })
}

test "a process that only sometimes acts in time is a random failure" {
  var extra_delays = List.filled(each(2, 3, 4), 0)
  extra_delays[each(0..extra_delays.size)] = each(150, 1000, 4000)
  tests: List<Test> = [:worker(Worker { delay: 500 }), :idle(200), :idle(200)]
  expect TimedLab { tests, extra_delays }.verdict() is :random(_)
}

test "a test that has only ever had to wait a moment isn't blamed" {
  tests: List<Test> = [:worker(Worker { delay: 0 }), :waiter]
  expect_right_report(TimedLab { tests, extra_delays: [0, 201, 0, 201, 203] })
}

test "a guilty test that waits for a process isn't said to have left its file" {
  var extra_delays = List.filled(each(2..6), 0)
  extra_delays[each(0..extra_delays.size)] = each(1, 200)
  tests: List<Test> = [:worker(Worker { delay: 700 }), :client]
  expect_right_report(TimedLab { tests, extra_delays })
}

test "a brief file is traced to its maker at the slow pace too" {
  (delay, lifetime, idle, victim_length) = each((2, 4, 0, 1), (7, 7, 3, 2))
  brief = Worker { delay, lifetime, stays: false }
  last = Worker { delay: 1, stays: false }
  tests: List<Test> = [:worker(brief), :idle(idle), :client, :worker(last)]
  expect_right_report(TimedLab { tests, settle: 0, victim_length })
}

// The waiter's first length is too short to take its place, and twice its length outlasts the file.
test "a test that waits for a brief file isn't blamed, though the first wait was unlike the rest" {
  extra_delays = [0].list() + List.filled(200, 500)
  tests: List<Test> = [:worker(Worker { delay: 700, lifetime: 100 }), :waiter]
  expect_right_report(TimedLab { tests, extra_delays })
}

test "a file that's gone before it can be seen isn't a random failure" {
  tests: List<Test> = [:worker(Worker { delay: 0, lifetime: 300, stays: false })]
  pollution = pollution_of(TimedLab { tests, survey_length: 500 }.verdict())
  expect pollution.diagnosis.explanation is :brief
}

// What the hunt has found before each of its trials.
fn TimedLab.stages(self) -> List<Progress> {
  var stages = List<Progress>()
  while progress_after(stages.size, self, @tests.size, 2) is some(progress) {
    stages.push(progress)
  }

  stages
}

fn TimedLab.blamed_in_turn(self) -> List<List<Int>> {
  var blamed = @stages().map(progress => progress.culprits.map(culprit => culprit.test))
  blamed.dedup()
  blamed
}

test "a hunt that's stopped has what its second hunt found" {
  tests: List<Test> = [:worker(Worker { delay: 0, lifetime: 100, stays: false })]
  expect TimedLab { tests, is_settle_given: false }.blamed_in_turn() == [[], [0]]
}

test "a stopped hunt blames nobody while it's making sure that a pass was no chance" {
  tests: List<Test> = [:worker(Worker { delay: 0, lifetime: 300, stays: false })]
  expect TimedLab { tests, survey_length: 500 }.blamed_in_turn() == [[], [0], [], [0]]
}

// The causes that a report would name, each time that they change.
fn TimedLab.named_in_turn(self) -> List<List<Leftover>> {
  var named = @stages().map(progress => {
    progress.diagnosis.map(found => found.makers.corrected(found.named())) else []
  })

  named.dedup()
  named
}

test "a stopped hunt says who left a cause, even if it appeared during another test" {
  tests: List<Test> = [:worker(Worker { delay: 700 }), :writer(1000), :idle(0)]
  (late, written) = (new_file("file0", 0), new_file("file1", 1))
  expect TimedLab { tests }.named_in_turn() == [[], [written], [written, late]]
}

test "a stopped hunt names a process until it has found what that did" {
  tests: List<Test> = [:worker(Worker { delay: 700 }), :idle(0)]
  expect TimedLab { tests, victim_length: 1000 }.named_in_turn()
    == [[], [daemon("worker0", 0)], [new_file("file0", 0)]]
}
