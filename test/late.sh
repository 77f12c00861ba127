#!/bin/sh
# Leftover processes that act late or live briefly, with the whole report for each.
set -eu
. "$(dirname "$0")/helpers.sh"

# Takes the expected exit code, and the expected report as input.
expect_report() {
  expect_exit "$1" timeout 10 "$PROGRAM" -q --repeats 2 --settle 10ms app order -- sh
  expect_whole_report
}

begin "a process that writes a file late, and stays"
add worker '(sleep 0.08; touch ~/worker.pid; exec sleep 20) &'
add idle 'sleep 0.2'
add check 'test ! -e ~/worker.pid'
expect_report 0 <<'END'
POLLUTED: check passes alone, and fails after this test:
  worker (#1)
    failed 2 of 2 runs with it, passed 2 of 2 without it

CAUSE:
  $HOME/worker.pid: new file
    left by worker (#1)
    failed 2 of 2 runs with it, passed 2 of 2 without it

1 other leftover needn't be removed for it to pass.

When it failed, it exited with 1.
END

begin "a process that changes a file late, and exits"
echo one > app/config
add quick true
add flush '(sleep 0.08; echo two > config) &'
add idle 'sleep 0.2'
add check 'grep -q one config'
expect_report 0 <<'END'
POLLUTED: check passes alone, and fails after this test:
  flush (#2)
    failed 2 of 2 runs with it, passed 2 of 2 without it

CAUSE:
  ./config: contents changed
    left by flush (#2)
    failed 2 of 2 runs with it, passed 2 of 2 without it

When it failed, it exited with 1.
END

begin "a process that takes a lock late"
echo rows > app/db
add serve '(sleep 0.08; exec 9< db; flock 9; exec sleep 20) &'
add idle 'sleep 0.2'
add check 'flock -n db true'
expect_report 0 <<'END'
POLLUTED: check passes alone, and fails after this test:
  serve (#1)
    failed 2 of 2 runs with it, passed 2 of 2 without it

CAUSE:
  process `sleep 20`, holding a lock on ./db
    left by serve (#1)
    failed 2 of 2 runs with it, passed 2 of 2 without it

When it failed, it exited with 1.
END

begin "a process that holds a lock while it briefly lives"
echo rows > app/db
add quick true
add serve 'exec 9< db; flock 9; sleep 2 &'
add quick true
add check 'flock -n db true'
expect_report 0 <<'END'
POLLUTED: check passes alone, and fails after this test:
  serve (#2)
    failed 2 of 2 runs with it, passed 2 of 2 without it

CAUSE:
  process `sleep 2`, holding a lock on ./db
    left by serve (#2)
    failed 2 of 2 runs with it, passed 2 of 2 without it

When it failed, it exited with 1.
END

begin "a process that acts after the whole order is over"
add worker '(sleep 3; touch ~/worker.pid) &'
add quick true
add check 'test ! -e ~/worker.pid'
expect_report 1 <<'END'
NOT REPRODUCED: check passed every run, alone and after the whole order.
The failure may be rare (try more --repeats), or need the tests to share one process.
END

begin "a process that does nothing"
add serve 'sleep 20 &'
add export 'touch report.txt'
add check 'test ! -e report.txt'
expect_report 0 <<'END'
POLLUTED: check passes alone, and fails after this test:
  export (#2)
    failed 2 of 2 runs with it, passed 2 of 2 without it

CAUSE:
  ./report.txt: new file
    left by export (#2)
    failed 2 of 2 runs with it, passed 2 of 2 without it

When it failed, it exited with 1.
END

begin "a process that's over within the default --settle"
echo rows > app/db
add serve 'exec 9< db; flock 9; sleep 0.15 &'
add check 'flock -n db true'
expect_exit 0 "$PROGRAM" -q --repeats 2 app order -- sh
expect_whole_report <<'END'
POLLUTED: check passes alone, and fails after this test:
  serve (#1)
    failed 2 of 2 runs with it, passed 2 of 2 without it

CAUSE:
  process `sleep 0.15`, holding a lock on ./db
    left by serve (#1)
    failed 2 of 2 runs with it, passed 2 of 2 without it

When it failed, it exited with 1.
END

case_name="the same process, with a --settle that's given"
expect_exit 1 "$PROGRAM" -q --repeats 2 --settle 200ms app order -- sh
expect_whole_report <<'END'
NOT REPRODUCED: check passed every run, alone and after the whole order.
The failure may be rare (try more --repeats), or need the tests to share one process.
END

begin "an order that leaves no process is only hunted once"
add quick true
add check true
expect_exit 1 "$PROGRAM" --repeats 2 app order -- sh
[ "$(grep -c '^trial' err)" = 4 ] || die "expected four trials"
