import exec { FakeExec, FakeStreams, Script, Scripts }
import system { FakeDisk }
import unix { FakeProcess }

with Exec, Scripts = FakeExec.new(), Net = FakeStreams.new(), Process = FakeProcess.new()
with FileInfo = FakeDisk.new()

fn outcome_of(script: Script) -> Outcome {
  Exec.register("check", script)
  expect take_charge()
  run_check().outcome
}

fn run_check() -> Ended {
  run_test(TestRun {
    words: ["check", "a"],
    folder: ".",
    variables: [],
    keeps_output: true,
    timeout: 1s,
  })
}

test "a test's exit code is its outcome" {
  (code, outcome) = each((0, Outcome.passed), (3, Outcome.exited(3)))
  expect outcome_of(Script { code, steps: [:sleep(500ms)] }) == outcome
}

type Repeats = Int where 0 <= it <= 50_000
data Burst { repeats: Repeats, is_error: Bool, pauses: Bool }
type Bursts = List<Burst> where it.size <= 4

test "however much a test prints, it ends as it would have, and the end is kept" (
  bursts: Bursts,
  hangs: Bool,
) {
  var steps = List<exec.ScriptStep>(), all = ""
  for at, burst in bursts {
    text = "{at}\n".repeat(burst.repeats)
    all.add(text)
    steps.push(if burst.is_error { :stderr(text) } else { :stdout(text) })
    if burst.pauses { steps.push(:sleep(15ms)) }
  }

  if hangs { steps.push(:sleep(1h)) }
  Exec.register("check", Script { code: 3, steps })
  expect take_charge()
  ended = run_check()
  expect ended.outcome == if hangs { Outcome.timed_out } else { Outcome.exited(3) }
  expect ended.output == all.last_bytes(4096)
}

test "a test that hangs is killed" {
  expect outcome_of(Script { steps: [:sleep(1h)], ignores_signals: true }) == :timed_out
  expect Exec.signals.has(:kill)
}

test "no test is started after a deadline, even one that only cut a pause short" {
  Exec.register("check", Script {})
  expect take_charge()
  expect tasks.limit_waits(each(0s, 100ms), () => {
    _ = tasks.sleep(200ms)
    run_check()
  }) fails Trouble { message: "interrupted", .. }

  expect Exec.spawn never called
}

test "a test that a deadline cuts off is killed at once, and has no outcome" {
  Exec.register("check", Script { steps: [:sleep(1h)], ignores_signals: true })
  expect take_charge()
  (began, limit) = (Clock.monotonic(), each(105ms, 999ms, 1s))
  expect tasks.limit_waits(limit, run_check) fails Trouble { message: "interrupted", .. }
  expect Exec.signals.has(:kill) and Clock.monotonic() - began < limit + 100ms
}

// The signals are lost, and the test then ends by itself, as if they had been slow to work.
fn outcome_if_dying_takes(length: Duration) -> Outcome {
  for _ in 0..3 { Exec.signal.answer_next(:done) }
  outcome_of(Script { steps: [:sleep(1s + length)] })
}

test "a killed test that takes seconds to write out its files has just timed out" {
  expect outcome_if_dying_takes(3s) == :timed_out
}

type Seconds = Int where 0 <= it <= 60

test "a hunt gives up on a killed test only if it's still there after 30 s" (seconds: Seconds) {
  length = 1s * seconds + 500ms
  if length < 30s {
    expect outcome_if_dying_takes(length) == :timed_out
  } else {
    expect outcome_if_dying_takes(length) fails Trouble {
      message: "a test can't be killed",
      output: [],
      is_in_cleanup: true,
    }
  }
}

test "a test that can't be started has failed" {
  expect outcome_of(Script { runnable: false }) == :not_started("check: it isn't a program")
}

test "whatever keeps a test from starting, it has failed, unless the machine is at fault" {
  reason = each(system.FsError.all)
  Exec.spawn.answer_next(:failed(reason))

  // ETXTBSY
  if reason is :busy {
    FileInfo.take_cause.answer_next(unix.SystemError { number: 26 })
  }

  if reason is :too_many | :full | :other | :canceled | :unsupported {
    expect outcome_of(Script {}) fails Trouble { .. }
  } else {
    expect outcome_of(Script {}) is :not_started(_)
  }
}

test "a test isn't said to have failed because the machine is out of processes" {
  Exec.spawn.answer_next(:failed(:busy))
  FileInfo.take_cause.answer_next(unix.SystemError { number: 11 })  // EAGAIN
  expect outcome_of(Script {}) fails Trouble { .. }
}

test "a test's process is noticed, even with the ID of an earlier one that has exited" {
  Exec.register("check", Script { steps: [:sleep(500ms)] })
  expect take_charge()
  (is_replaced, running) = (each(true, false), exec.Orphan { pid: 10, is_running: true })
  Exec.orphans = [running]
  (ended, _) = tasks.all(
    () => run_check(),
    () => if is_replaced {
      for orphan in [exec.Orphan { pid: 10 }, running] {
        _ = tasks.sleep(100ms)
        Exec.orphans = [orphan]
      }
    },
  )

  expect ended.left_process == is_replaced
}

test "orphans are killed and reaped, unless they're spared" {
  expect take_charge()
  Exec.orphans = [
    exec.Orphan { pid: 10, is_running: true, ignores_signals: true },
    exec.Orphan { pid: 11, is_running: true },
    exec.Orphan { pid: 12 },
  ]

  kill_orphans(pid => pid == 11)
  expect Exec.orphans.map(orphan => orphan.pid) == [11] and Exec.signals == [:kill]
}

test "a pause lasts only while an orphan is running" {
  expect take_charge()
  (is_running, expected) = each((true, 305ms), (false, 0s))
  if is_running { Exec.orphans = [exec.Orphan { pid: 10, is_running }] }
  began = Clock.monotonic()
  wait_for_orphans(began + 305ms)
  expect Clock.monotonic() - began == expected
}

test "a hunter that was born with children doesn't take charge" {
  Exec.orphans = [exec.Orphan { pid: 10, is_running: each(true, false) }]
  expect not take_charge() and Exec.signals.is_empty()
}

test "nor does a container's init" {
  Process.own_pid = 1
  expect not take_charge()
}
