// Runs trials for real, each in a new copy of the master on the stage.
import io
import system
import tasks
import /src/areas { Layout }
import /src/leftovers { Selection }
import /src/order { Order }
import /src/paths
import /src/trials { Lab, Ran, Replay, Trouble }
import ./children
import ./master
import ./relocation { Relocation }
import ./scratch
import ./setup
import ./stage { Stage }
import ./tracking { Removal, Tracker }
import ./variables

const default_settle = 200ms

pub data Suite {
  order: Order,
  command: List<Text>,
  home_paths: List<Text>,
  setup: Text?,
  timeout: Duration,
  settle: Duration?,
}

pub type ScratchLab {
  suite: Suite,
  stage: Stage,
  relocation: Relocation,
  is_quiet: Bool,
  trial_count: Int = 0,
}

// Lends `work` a lab, and removes its folders afterward.
pub fn with_lab<T: Owned>(
  project: Path,
  suite: Suite,
  is_quiet: Bool,
  work: fn(take ScratchLab) -> T fails Trouble,
) -> T fails Trouble {
  {
    // The library's io.is_within needs the right to write in both.
    temporary = io.real_path(io.temp_folder())
    if paths.holds(io.real_path(project), temporary) {
      fail Trouble { message: "the temporary folder is inside the project: set TMPDIR to another" }
    }

    scratch.with_folder(store => scratch.with_folder(top => {
      lab = ScratchLab(project, store, top, suite, is_quiet)
      if suite.setup is some(command) { setup.run(lab.stage, command) }
      work(lab)
    }))
  } catch io.Error(e) {
    fail Trouble { message: "{e}" }
  }
}

// `store` is the scratch folder for the master, and `top` is the stage's.
fn ScratchLab.new(
  project: Path,
  store: Path,
  top: Path,
  suite: Suite,
  is_quiet: Bool,
) -> ScratchLab {
  real_project = io.real_path(project)
  project_name = real_project.cut_last('/').1 else panic("a real path begins with a slash")
  layout = Layout { stage: io.real_path(top), project_name }
  relocation = Relocation(real_project, suite.home_paths, layout)
  stage = Stage {
    master: master.prepare(project, store, layout, relocation),
    folder: io.Folder.open_to_edit(top),
    variables: variables.changed(layout, relocation),
    layout,
  }

  ScratchLab { suite, stage, relocation, is_quiet }
}

pub fn ScratchLab.layout(self) -> Layout { @stage.layout }

pub ScratchLab is Lab {
  fn run(edit self, tests: [Int], pauses: [Duration], selection: Selection?) -> Replay {
    // However a trial ends, it's cleaned up, and the hunt only goes on if that worked.
    claim after ScratchLab.replay failed _ { Stage.clean_up called }
    claim if succeeds {
      after ScratchLab.replay returned _ { Stage.clean_up returned _ }
    }

    replay = @replay(tests, pauses, selection) catch e {
      @stage.clean_up()
      match e {
        Trouble(trouble) => fail trouble
        io.Error(error) => fail Trouble { message: "{error}" }
      }
    }

    @stage.clean_up()
    @trial_count += 1
    if not @is_quiet { log_trial(@trial_count, replay) }
    replay
  }

  fn drop_default_settle(edit self) -> Bool {
    if @suite.settle is not none { return false }
    @suite.settle = 0s
    if not @is_quiet {
      Log.line("it hasn't failed, so hunting again with --settle 0s")
    }

    true
  }
}

fn log_trial(number: Int, replay: Replay) {
  var setup = "after {replay.earlier.size.with_noun("test", "tests")}"
  removed = replay.survey.removed.size
  if removed > 0 {
    setup += ", less {removed.with_noun("leftover", "leftovers")}"
  }

  Log.line(system.unquoted_line("trial {number}: {setup}, it {replay.outcome.describe()}"))
}

fn ScratchLab.replay(self, tests: [Int], pauses: [Duration], selection: Selection?) -> Replay {
  @stage.fill()
  var tracker: Tracker? = if selection is some(chosen) { Tracker(@stage, chosen) } else { none }
  earlier = @run_earlier_tests(tests, pauses, edit tracker)
  removal = if edit tracker is some(tracking) { tracking.remove(tests.last()) } else { Removal {} }

  began = Clock.monotonic()
  children.Ended { outcome, output, .. } = @run_test(@suite.order.victim, keeps_output: true)
  victim_length = Clock.monotonic() - began
  if tests.is_empty() and outcome is :not_started(reason) {
    fail Trouble { message: "can't run {reason}" }
  }

  Replay {
    outcome,
    output,
    earlier,
    survey: removal.survey,
    victim_length,
    removal_length: removal.length,
  }
}

// Each is followed by its pause. What appears during one is put down to the latest test that has
// left a process.
fn ScratchLab.run_earlier_tests(
  self,
  tests: [Int],
  pauses: [Duration],
  edit tracker: Tracker?,
) -> List<Ran> {
  var earlier = List<Ran>(), process_leaver: Int? = none
  for at, test in tests {
    (ran, session) = @run_earlier_test(test)
    earlier.push(ran)
    if ran.left_process { process_leaver = test }

    // This is asked first, since a process could act and exit while the tracker looks.
    needs_pause = pauses[at] > 0s and children.may_have_orphans()
    pause_end = Clock.monotonic() + pauses[at]
    if edit tracker is some(tracking) { tracking.record(test, session) }
    if not needs_pause { continue }

    children.wait_for_orphans(pause_end)
    if edit tracker is some(tracking) { tracking.record(process_leaver else test, none) }
  }

  earlier
}

// A process that a test has only just started needs a moment to take its locks and write its files.
// Returns the test's session too.
fn ScratchLab.run_earlier_test(self, test: Int) -> (Ran, Int?) {
  began = Clock.monotonic()
  ended = @run_test(@suite.order.earlier[test], keeps_output: false)
  left_process = ended.left_process
  if left_process { _ = tasks.sleep(@suite.settle else default_settle) }
  _ = children.reap()
  (Ran { outcome: ended.outcome, length: Clock.monotonic() - began, left_process }, ended.session)
}

fn ScratchLab.run_test(self, name: Str, keeps_output: Bool) -> children.Ended {
  words = command_for(@suite.command, name).map(word => @relocation.word(word))
  @stage.run(words, keeps_output, @suite.timeout)
}

fn command_for(command: [Text], name: Str) -> List<Text> {
  has_slot = command.any(word => word.contains("\{}"))
  if has_slot { command.map(word => word.replace("\{}", name)) } else { command + [copy name] }
}

expect command_for(["go", "-run=^\{}$", "\{}"], "a b") == ["go", "-run=^a b$", "a b"]
expect command_for(["sh", "run"], "\{}") == ["sh", "run", "\{}"]
