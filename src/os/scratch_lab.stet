// Runs trials for real. The project is copied once, to a master that no test is told about, so the
// programmer can go on editing it. Each trial gets a new copy of the master, always at one path.
// A setup runs at that path too, and what it leaves becomes the master.
import exec
import io
import system
import tasks
import /src/areas { Layout }
import /src/leftovers { Selection, Survey }
import /src/order { Order }
import /src/paths
import /src/report
import /src/trials { Lab, Ran, Replay, Trouble }
import ./children
import ./copying { Copier }
import ./folders
import ./master
import ./relocation { Relocation }
import ./scratch
import ./tracking { Tracker }
import ./variables

const default_settle = 200ms

pub data Suite {
  order: Order,
  command: List<Text>,
  home_paths: List<Text>,
  setup: Text?,
  timeout: Duration,
  settle: Duration?,
}

pub type ScratchLab {
  suite: Suite,
  master: io.Folder,
  stage: io.Folder,  // where trials run
  pub readonly layout: Layout,
  relocation: Relocation,
  variables: List<exec.EnvVar>,
  is_quiet: Bool,
  trial_count: Int = 0,
}

// Lends `work` a lab, and removes its folders afterward.
pub fn with_lab<T: Owned>(
  project: Path,
  suite: Suite,
  is_quiet: Bool,
  work: fn(take ScratchLab) -> T fails Trouble,
) -> T fails Trouble {
  {
    // The library's io.is_within needs the right to write in both.
    temporary = io.real_path(io.temp_folder())
    if paths.holds(io.real_path(project), temporary) {
      fail Trouble { message: "the temporary folder is inside the project: set TMPDIR to another" }
    }

    scratch.with_folder(store => scratch.with_folder(stage => {
      lab = ScratchLab(project, store, stage, suite, is_quiet)
      if suite.setup is some(command) { lab.set_up(command) }
      work(lab)
    }))
  } catch io.Error(e) {
    fail Trouble { message: "{e}" }
  }
}

fn ScratchLab.new(
  project: Path,
  store: Path,
  stage: Path,
  suite: Suite,
  is_quiet: Bool,
) -> ScratchLab {
  real_project = io.real_path(project)
  project_name = real_project.cut_last('/').1 else panic("a real path begins with a slash")
  layout = Layout { stage: io.real_path(stage), project_name }
  relocation = Relocation(real_project, suite.home_paths, layout)
  ScratchLab {
    suite,
    master: master.prepare(project, store, layout, relocation),
    stage: io.Folder.open_to_edit(stage),
    layout,
    relocation,
    variables: variables.changed(layout, relocation),
    is_quiet,
  }
}

fn ScratchLab.set_up(self, command: Text) {
  // However the setup ends, it's cleaned up, and the hunt only begins if both have worked.
  claim after ScratchLab.run_setup failed _ { ScratchLab.clean_up called }
  claim if succeeds {
    ScratchLab.run_setup returned _
      and after ScratchLab.run_setup returned _ { ScratchLab.clean_up returned _ }
  }

  @run_setup(command) catch e {
    @clean_up()
    fail e
  }

  @clean_up()
}

fn ScratchLab.run_setup(self, command: Text) {
  // What it left is only kept if it passed, and once no process is left to change it.
  claim if succeeds {
    last children.run_test returned ended and ended.outcome is :passed
  }

  claim before master.refill(_, _, _) { last Exec.adopted returned :ok(pids) and pids.is_empty() }

  @fill_stage()
  ended = @run_command(["sh", "-c", command], keeps_output: true, timeout: forever)
  if ended.outcome is not :passed {
    fail report.failed_setup(ended.outcome, ended.output, @layout)
  }

  children.kill_orphans(_ => false)
  master.refill(@master, @stage, @layout)
}

fn ScratchLab.fill_stage(self) {
  var copier = Copier()
  copier.copy_scratch_contents(@master, @stage)
}

pub ScratchLab is Lab {
  fn run(edit self, tests: [Int], pauses: [Duration], selection: Selection?) -> Replay {
    // However a trial ends, it's cleaned up, and the hunt only goes on if that worked.
    claim after ScratchLab.replay failed _ { ScratchLab.clean_up called }
    claim if succeeds {
      after ScratchLab.replay returned _ { ScratchLab.clean_up returned _ }
    }

    replay = @replay(tests, pauses, selection) catch e {
      @clean_up()
      match e {
        Trouble(trouble) => fail trouble
        io.Error(error) => fail Trouble { message: "{error}" }
      }
    }

    @clean_up()
    @trial_count += 1
    if not @is_quiet { log_trial(@trial_count, replay) }
    replay
  }

  fn drop_default_settle(edit self) -> Bool {
    if @suite.settle is not none { return false }
    @suite.settle = 0s
    if not @is_quiet {
      Log.line("it hasn't failed, so hunting again with --settle 0s")
    }

    true
  }
}

fn log_trial(number: Int, replay: Replay) {
  var setup = "after {replay.earlier.size.with_noun("test", "tests")}"
  removed = replay.survey.removed.size
  if removed > 0 {
    setup += ", less {removed.with_noun("leftover", "leftovers")}"
  }

  Log.line(system.unquoted_line("trial {number}: {setup}, it {replay.outcome.describe()}"))
}

// Processes go first, or they could write to the folder as it's emptied.
fn ScratchLab.clean_up(self) {
  claim before folders.empty(_) { last Exec.adopted returned :ok(pids) and pids.is_empty() }
  claim if succeeds {
    any folders.empty(folder) returned _ { folder.name == @stage.name }
  }

  children.kill_orphans(_ => false)
  folders.empty(@stage) catch e {
    fail Trouble { message: "can't clean up after a trial: {e}", is_in_cleanup: true }
  }
}

fn ScratchLab.replay(self, tests: [Int], pauses: [Duration], selection: Selection?) -> Replay {
  var earlier = List<Ran>(), survey = Survey {}, removal_length = 0s
  @fill_stage()

  if selection is some(chosen) {
    var tracker = Tracker(@stage, chosen.scope), process_leaver: Int? = none
    for at, test in tests {
      (ran, session) = @run_earlier_test(test)
      earlier.push(ran)
      if ran.left_process { process_leaver = test }

      // This is asked first, since a process could act and exit while the tracker looks.
      needs_pause = pauses[at] > 0s and children.may_have_orphans()
      pause_end = Clock.monotonic() + pauses[at]
      tracker.record(@stage, test, session)
      if needs_pause {
        children.wait_for_orphans(pause_end)
        tracker.record(@stage, process_leaver else test, none)
      }
    }

    if chosen.is_total and tests.last() is some(test) { tracker.stop_processes(@stage, test) }

    removal_began = Clock.monotonic()
    survey = tracker.remove(chosen, @master, @stage)
    removal_length = Clock.monotonic() - removal_began
    if removal_length < chosen.least_length {
      _ = tasks.sleep(chosen.least_length - removal_length)
    }
  } else {
    for at, test in tests {
      earlier.push(@run_earlier_test(test).0)
      children.wait_for_orphans(Clock.monotonic() + pauses[at])
    }
  }

  began = Clock.monotonic()
  children.Ended { outcome, output, .. } = @run_test(@suite.order.victim, keeps_output: true)
  victim_length = Clock.monotonic() - began
  if tests.is_empty() and outcome is :not_started(reason) {
    fail Trouble { message: "can't run {reason}" }
  }

  Replay { outcome, output, earlier, survey, victim_length, removal_length }
}

// A process that a test has only just started needs a moment to take its locks and write its files.
// Returns the test's session too.
fn ScratchLab.run_earlier_test(self, test: Int) -> (Ran, Int?) {
  began = Clock.monotonic()
  ended = @run_test(@suite.order.earlier[test], keeps_output: false)
  left_process = ended.left_process
  if left_process { _ = tasks.sleep(@suite.settle else default_settle) }
  _ = children.reap()
  (Ran { outcome: ended.outcome, length: Clock.monotonic() - began, left_process }, ended.session)
}

fn ScratchLab.run_test(self, name: Str, keeps_output: Bool) -> children.Ended {
  words = command_for(@suite.command, name).map(word => @relocation.word(word))
  @run_command(words, keeps_output, @suite.timeout)
}

fn ScratchLab.run_command(
  self,
  take words: List<Text>,
  keeps_output: Bool,
  timeout: Duration,
) -> children.Ended {
  children.run_test(children.TestRun {
    words,
    folder: system.any_path(@relocation.project_copy),
    variables: @variables,
    keeps_output,
    timeout,
  })
}

fn command_for(command: [Text], name: Str) -> List<Text> {
  has_slot = command.any(word => word.contains("\{}"))
  if has_slot { command.map(word => word.replace("\{}", name)) } else { command + [copy name] }
}

expect command_for(["go", "-run=^\{}$", "\{}"], "a b") == ["go", "-run=^a b$", "a b"]
expect command_for(["sh", "run"], "\{}") == ["sh", "run", "\{}"]
