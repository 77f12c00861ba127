// Starts tests and kills what they leave running. No other module may start or signal a process.
//
// The hunter is a subreaper, so a process that loses its parent becomes the hunter's child however
// it has detached. Only the hunter's own children are ever signaled, and a tree is killed from the
// top down. The kernel can't reuse a child's ID until its parent has reaped it, so a signal can't
// reach a stranger.
import exec
import system
import tasks
import unix
import /src/trials { Outcome, Trouble }
import ./output { Output }

const reap_interval = 10ms

// A killed process is normally gone at once, but it may first have to write out its files. One that
// has become another user never goes.
const kill_patience = 30s

pub data TestRun {
  words: List<Text>,  // the program and its arguments
  folder: Path,
  variables: List<exec.EnvVar>,
  keeps_output: Bool,
  timeout: Duration,
}

// Each test leads a session, whose ID is the test's process ID.
pub data Ended {
  outcome: Outcome,
  session: Int?,
  left_process: Bool = false,
  output: Text = "",  // the end of it, if it was kept
}

// Starts adopting orphans, and returns whether each of them will come from a test. That isn't so if
// this process was born with children, as after `server & exec pollution-hunter`, or if it's a
// container's init, which adopts everybody's.
pub fn take_charge() -> Bool {
  claim if succeeds and result {
    Exec.adopt_orphans returned :done and last Exec.adopted returned :ok(pids) and pids.is_empty()
  }

  if Exec.adopt_orphans() is :failed(reason) {
    fail Trouble { message: "can't track processes, which takes Linux's /proc: {reason}" }
  }

  Process.pid() != 1 and orphans().is_empty() and reap().is_empty()
}

// Runs the whole hunt in a new copy of this program, which has no children, and returns its exit
// code. If this task is canceled, the copy is interrupted, and has `grace` to clean up.
pub fn hand_over(grace: Duration) -> u8 {
  options = exec.Start {
    input: :inherit,
    output: :inherit,
    error: :inherit,
    passes_inherited_fds: true,  // The order may be a shell's <(command).
    parent_death_signal: :hup,
  }

  arguments = Env.args().map(argument => "{argument}")
  :started(child) = exec.start(exec.any_program("/proc/self/exe", arguments), options)
    else fail Trouble { message: "can't start a second copy of this program" }
  var ended = exec.wait_for_end(child)
  if ended is :timed_out {
    ended = tasks.uncanceled(forever, () => exec.stop(child, :term, grace))
  }

  :exited(code) = ended else fail Trouble { message: "the hunt was killed" }
  u8(code)
}

// Fails if the hunt is stopped first, since that says nothing about the test.
pub fn run_test(test: TestRun) -> Ended {
  // A session of its own keeps a test's `kill 0` away from the hunter.
  options = exec.Start {
    folder: test.folder,
    settings: test.variables,
    group: :new_session,
    output: if test.keeps_output { :pipe } else { :discard },
    error: :same_as_output,
  }

  var known = Set.of(orphans())
  check_canceled()

  // An earlier test may have removed the program or changed its mode, which is pollution too.
  program = test.words[0]
  child = match exec.start(exec.any_program(program, test.words[1..]), options) {
    :started(started) => started
    :not_runnable => return not_started("{program}: it isn't a program")
    :failed(reason) if is_machine_at_fault(reason) => {
      fail Trouble { message: "can't run {program}: {reason}" }
    }
    :failed(reason) => return not_started("{program}: {reason}")
  }

  session = Exec.pid(child)
  var printed = Output(Exec.stream(child, :output))
  outcome = wait_for_test(child, test.timeout, edit known, edit printed)
  printed.finish()
  check_canceled()
  Ended {
    outcome,
    session,
    left_process: orphans().any(pid => not known.has(pid)),
    output: system.decode_file_name(printed.end),
  }
}

fn check_canceled() {
  if not tasks.yield_now() { fail Trouble { message: "interrupted" } }
}

// Being busy means either that the system refused a new process, or that the program is open to be
// written.
fn is_machine_at_fault(reason: system.FsError) -> Bool {
  if reason is :busy { return FileInfo.take_cause(reason)?.name() != "ETXTBSY" }
  reason is :too_many | :full | :other | :canceled | :unsupported
}

fn not_started(reason: Str) -> Ended { Ended { outcome: :not_started(reason), session: none } }

// Takes the orphans that it reaps out of `known`, since a new process may get one's ID.
fn wait_for_test(
  child: exec.Child,
  timeout: Duration,
  edit known: Set<Int>,
  edit printed: Output,
) -> Outcome {
  deadline = Clock.monotonic() + timeout
  loop {
    (_, ended) = tasks.race(
      () => printed.follow(),
      () => tasks.limit_waits(reap_interval, () => exec.wait_for_end(child)),
    )

    // A test that stops a daemon may wait for its ID to vanish, as it would under init.
    for pid in reap() { _ = known.swap_remove(pid) }
    match ended {
      :exited(0) => return :passed
      :exited(code) => return :exited(code)
      :killed(signal) => return :killed(signal)
      :gone => panic("nothing else waits for a test")
      :timed_out => {}
    }

    if tasks.is_canceled() or Clock.monotonic() >= deadline { break }
  }

  // This waits a second longer than it's told to.
  if exec.stop(child, :kill, kill_patience - 1s) is :timed_out {
    fail Trouble { message: "a test can't be killed", is_in_cleanup: true }
  }

  :timed_out
}

// Returns the orphans that had exited.
pub fn reap() -> List<Int> {
  var reaped = List<Int>()
  loop {
    match Exec.reap() {
      :exited(pid, _) | :killed(pid, _) => reaped.push(pid)
      :none_exited | :busy => return reaped
      :failed(reason) => fail Trouble { message: "can't reap a process: {reason}" }
    }
  }
}

// The running processes that the hunter has adopted.
fn orphans() -> List<Int> {
  match Exec.adopted() {
    :ok(pids) => pids
    :failed(reason) => fail Trouble { message: "can't list the leftover processes: {reason}" }
  }
}

// One that exited during the listing may have left children that weren't listed.
pub fn may_have_orphans() -> Bool { not orphans().is_empty() or not reap().is_empty() }

// Waits until the deadline, or until no orphan is left to do anything.
pub fn wait_for_orphans(deadline: MonotonicTime) {
  while Clock.monotonic() < deadline and may_have_orphans() {
    if tasks.sleep(min(reap_interval, deadline - Clock.monotonic())) is not :woke {
      fail Trouble { message: "interrupted" }
    }

    _ = reap()
  }
}

// Kills each orphan that isn't spared, and each that this leaves in turn, and returns once they're
// gone. It sends SIGKILL, since a process that tidied up would remove other leftovers too.
pub fn kill_orphans<E>(is_spared: fn(Int) -> Bool fails E | Trouble) {
  // It only signals a process that the system has just listed as the hunter's own child.
  claim before Exec.signal_adopted(pid, _) {
    last Exec.adopted returned :ok(pids) and pids.has(pid)
  } except [is_spared]

  deadline = Clock.monotonic() + kill_patience
  loop {
    var survivor: Int? = none
    for pid in orphans() {
      if is_spared(pid) { continue }
      survivor = pid

      // If this fails, the process has just exited, or else it's listed again until the deadline.
      _ = Exec.signal_adopted(pid, :kill)
    }

    // One that exited during the listing may have left children that weren't listed.
    has_reaped = not reap().is_empty()
    if survivor is none and not has_reaped { return }
    if survivor is some(pid) and Clock.monotonic() >= deadline {
      fail Trouble {
        message: "process {pid}, which a test left running, can't be killed",
        is_in_cleanup: true,
      }
    }

    _ = tasks.uncanceled(1s, () => tasks.sleep(1ms))
  }
}
