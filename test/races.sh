#!/bin/sh
# Leftover processes whose timing decides whether the victim fails.
set -eu
. "$(dirname "$0")/helpers.sh"

# Shell code that counts its own runs, and prints whether this is an odd one.
is_odd_run="echo >> '$here/outside/runs'; echo \$((\$(wc -l < '$here/outside/runs') % 2))"

begin "a test that waits for a process whose delay varies"
add worker "touch ~/starting; odd=\$($is_odd_run); (sleep 0.\$((3 - 2 * odd)); touch ~/ready) &"
add waiter 'while [ -e ~/starting ] && [ ! -e ~/ready ]; do sleep 0.01; done'
add victim 'test ! -e ~/ready'
hunt 0 --settle 10ms
says "fails after this test:"
says '$HOME/ready: new file'
never_says waiter

begin "a process that only acts in time on every other run"
add worker "odd=\$($is_odd_run); (sleep \$((4 - 4 * odd)).1; touch ~/ready) &"
add idle 'sleep 0.4'
add victim 'test ! -e ~/ready'
hunt 1 --settle 10ms
says RANDOM

begin "a victim that a late file only fails on every other run"
add worker '(sleep 0.1; touch ~/ready; exec sleep 50) &'
add idle 'sleep 0.4'
add victim "test ! -e ~/ready || test \$($is_odd_run) = 0"
hunt 1 --settle 10ms
says RANDOM

begin "a lock that's taken late and soon released"
echo > app/db
add serve '(sleep 0.1; exec 9< db; flock 9; exec sleep 2) &'
add idle 'sleep 0.4'
add victim 'flock -n db true'
hunt 0 --settle 10ms
says 'process `sleep 2`, holding a lock on ./db'
never_says idle

begin "a process that acts while the victim runs"
add worker '(sleep 0.2; touch ~/ready) &'
add victim 'sleep 0.5; test ! -e ~/ready'
expect_exit 0 "$PROGRAM" --repeats 2 --settle 10ms app order -- sh
says '$HOME/ready: new file'
says "left by worker (#1)"
