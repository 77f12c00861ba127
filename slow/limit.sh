#!/bin/sh
# Late processes at their real size. This takes about three minutes, so the gate doesn't run it.
# Run it in an empty folder, with the built program's path in PROGRAM.
set -eu
. "$(dirname "$0")/../test/helpers.sh"

# Takes the process's delay, the length of each of eight idle tests, and then any options.
expect_worker() {
  begin "a process that acts after $1 s"
  add worker "(sleep $1; touch ~/worker.pid; exec sleep 20) &"
  for _ in $(seq 8); do add idle "sleep $2"; done
  add check 'test ! -e ~/worker.pid'
  shift 2
  expect_exit 0 "$PROGRAM" "$@" app order -- sh
  says '$HOME/worker.pid: new file'
  says "left by worker (#1)"
  never_says idle
}

expect_worker 0.7 0.2
expect_worker 5 0.8 --repeats 2 --settle 0s
