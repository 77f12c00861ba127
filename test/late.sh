#!/bin/sh
# Leftover processes that act late or live briefly, with the whole report for each.
set -eu
. "$(dirname "$0")/helpers.sh"

# Takes the expected exit code.
hunt_briefly() {
  expect_exit "$1" timeout 10 "$PROGRAM" -q --repeats 2 --settle 10ms app order -- sh
}

begin "a process that writes a file late, and stays"
add worker '(sleep 0.08; touch ~/worker.pid; exec sleep 20) &'
add idle 'sleep 0.2'
add check 'test ! -e ~/worker.pid'
hunt_briefly 0
expect_only_cause 2 "worker (#1)" '$HOME/worker.pid: new file' "1 other leftover"

begin "a process that changes a file late, and exits"
echo one > app/config
add quick true
add flush '(sleep 0.08; echo two > config) &'
add idle 'sleep 0.2'
add check 'grep -q one config'
hunt_briefly 0
expect_only_cause 2 "flush (#2)" './config: contents changed'

begin "a process that takes a lock late"
echo rows > app/db
add serve '(sleep 0.08; exec 9< db; flock 9; exec sleep 20) &'
add idle 'sleep 0.2'
add check 'flock -n db true'
hunt_briefly 0
expect_only_cause 2 "serve (#1)" 'process `sleep 20`, holding a lock on ./db'

begin "a process that holds a lock while it briefly lives"
echo rows > app/db
add quick true
add serve 'exec 9< db; flock 9; sleep 2 &'
add quick true
add check 'flock -n db true'
hunt_briefly 0
expect_only_cause 2 "serve (#2)" 'process `sleep 2`, holding a lock on ./db'

begin "a process that acts after the whole order is over"
add worker '(sleep 3; touch ~/worker.pid) &'
add quick true
add check 'test ! -e ~/worker.pid'
hunt_briefly 1
expect_not_reproduced

begin "a process that does nothing"
add serve 'sleep 20 &'
add export 'touch report.txt'
add check 'test ! -e report.txt'
hunt_briefly 0
expect_only_cause 2 "export (#2)" './report.txt: new file'

begin "a process that's over within the default --settle"
echo rows > app/db
add serve 'exec 9< db; flock 9; sleep 0.15 &'
add check 'flock -n db true'
expect_exit 0 "$PROGRAM" -q --repeats 2 app order -- sh
expect_only_cause 2 "serve (#1)" 'process `sleep 0.15`, holding a lock on ./db'

case_name="the same process, with a --settle that's given"
expect_exit 1 "$PROGRAM" -q --repeats 2 --settle 200ms app order -- sh
expect_not_reproduced

begin "an order that leaves no process is only hunted once"
add quick true
add check true
expect_exit 1 "$PROGRAM" --repeats 2 app order -- sh
[ "$(grep -c '^trial' err)" = 4 ] || die "expected four trials"
