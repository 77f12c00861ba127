import cli
import exec
import io
import sockets
import system
import tasks
import unix
import ./areas { Layout }
import ./bench { Repeats }
import ./hunt { Progress, Verdict }
import ./order
import ./os/children
import ./os/scratch_lab { Suite }
import ./report
import ./trials { Trouble }

// Finds the earlier test, and the leftover file or process, that makes a later test fail.
data Options {
  project: cli.File,  // the project's folder, which is only read
  order: cli.File,  // a file that lists the tests in the failing order, one on each line
  command: Words,  // after --, runs one test. Its name replaces {}, or else is added at the end
  victim: Text?,  // the test that fails, if it isn't the last in ORDER
  home: List<Text>,  // a file or folder of your home, to copy to the same place in the trials' HOME
  setup: Text?,  // run by sh -c in the copy, once. Every trial starts from what it leaves
  repeats: Repeats = 5,  // how often a result has to repeat before it's believed
  timeout: Timeout = 2m,  // a test that takes longer is killed, and has failed
  max_time: Timeout?,  // stop the whole hunt after this long, and report what it has found so far
  settle: Pause?,  // the least pause after a test that leaves a process (200ms, or else 0s)
  quiet: Bool,  // don't print each trial on standard error
}

type Words = List<Text> where it.size > 0
type Timeout = Duration where it > 0s, "has to be more than 0s"
type Pause = Duration where it >= 0s, "can't be negative"

Options is cli.Cli {
  project as "PROJECT",
  order as "ORDER",
  command as "COMMAND",
  victim as "--victim TEST",
  home as "--home PATH",
  setup as "--setup COMMAND",
  quiet as "-q --quiet"
}

data Ending { report: Text, exit_code: u8 }

// What a report calls the tests and the folders, which is known once the lab is ready.
data Names { tests: order.Order, layout: Layout }

type Attempt = finished(Ending) | broke_off(Trouble)

// A leftover process is only signaled once it's certain that every orphan comes from a test, and
// nothing signals a process by its ID alone.
claim before Exec.signal_adopted(_, _) { children.take_charge returned true }
claim never uses ProcessControl

// After an interrupt, removing the copies of a large project can take this long.
const cleanup_time = 5m

fn read_order(path: Path, victim: Text?) -> order.Order {
  order.parse(io.read(path), victim) catch e {
    match e {
      order.OrderError(problem) => fail Trouble { message: problem.message }
      io.Error(problem) => fail Trouble { message: "{problem}" }
    }
  }
}

fn run(options: Options) -> u8 {
  // The second copy keeps to --max-time by itself.
  if not children.take_charge() { return children.hand_over(cleanup_time) }

  ending = hunt_in_time(options)
  io.write_stdout(ending.report) catch e { fail Trouble { message: "the report was lost: {e}" } }
  ending.exit_code
}

// Cleaning up doesn't notice the deadline, so it can't change how a hunt has already ended.
fn hunt_in_time(options: Options) -> Ending {
  // Running out of time doesn't lower the bar for what's blamed.
  claim before report.write_progress(found, _, _, _) { found.is_shown(options.repeats) }

  var names: Names? = none, progress = Progress {}
  attempt = tasks.within(options.max_time else forever, () => {
    Attempt.finished(hunt_to_end(options, edit names, edit progress)) catch e {
      Attempt.broke_off(e)
    }
  })

  match attempt {
    :whole(:finished(ending)) | :cut_short(:finished(ending)) => ending
    :cut_short(:broke_off(trouble)) if not tasks.is_canceled() => {
      if trouble.is_in_cleanup { complain(trouble) }
      found = names.map(
        known => report.write_progress(progress, known.tests, options.repeats, known.layout)
      )
      Ending { report: (found else "") + report.out_of_time, exit_code: 3 }
    }
    :whole(:broke_off(trouble)) | :cut_short(:broke_off(trouble)) => fail trouble
  }
}

fn hunt_to_end(options: Options, edit names: Names?, edit progress: Progress) -> Ending {
  claim if (old progress).is_shown(options.repeats) { progress.is_shown(options.repeats) }

  // What's blamed was enough, with nothing to spare, in as many trials as --repeats asks for.
  claim before report.write(verdict, _, _, _) {
    if verdict is :polluted(pollution) { pollution.is_shown(options.repeats) }
  }

  tests = read_order(options.order.path(), options.victim)
  suite = Suite {
    order: tests,
    command: options.command,
    home_paths: options.home,
    setup: options.setup,
    timeout: options.timeout,
    settle: options.settle,
  }

  (layout, verdict) = scratch_lab.with_lab(options.project.path(), suite, options.quiet, lab => {
    names = Names { tests, layout: lab.layout() }
    (lab.layout(), hunt.hunt(lab, tests.earlier.size, options.repeats, edit progress))
  })

  has_cause = verdict is :polluted(pollution) and pollution.diagnosis.explanation is :cures(_)
  Ending {
    report: report.write(verdict, tests, options.repeats, layout),
    exit_code: if has_cause { 0 } else { 1 },
  }
}

fn complain(trouble: Trouble) {
  Log.line("pollution-hunter: {system.unquoted_line(trouble.message)}")
  for line in trouble.output { io.print_error(line) }
}

fn main() -> u8 {
  options = cli.read<Options>("pollution-hunter") catch e { return cli.report(e) }
  (exit_code, received) = sockets.until_signal([:int, :term, :hup, :quit], cleanup_time, () => {
    run(options) catch e {
      complain(if tasks.is_canceled() { Trouble { message: "interrupted" } } else { e })
      2
    }
  })

  if received is some(signal) { Signals.exit_with_signal(signal) }
  exit_code
}
