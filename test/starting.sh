#!/bin/sh
# Processes that are still starting when their test ends, with no --settle to give them time.
set -eu
. "$(dirname "$0")/helpers.sh"

# Takes the code that starts `sleep 50`, and then any words to run the hunter with.
expect_named() {
  echo rows > app/db
  add serve "exec 9< db; flock 9; $1"
  add check 'flock -n db true'
  shift
  expect_exit 0 "$@" "$PROGRAM" -q --repeats 2 --settle 0s app order -- nice -n 19 sh
  expect_only_cause 2 "serve (#1)" 'process `sleep 50`, holding a lock on ./db'
}

# A few milliseconds of work.
work='i=0; while [ $i -lt 1500 ]; do i=$((i + 1)); done'

begin "a process that takes a moment to run its program"
expect_named "($work; exec sleep 50) &"

# On one core, a process of low priority hardly runs until the hunter lets it.
core=$(sed -n 's/^Cpus_allowed_list:[^0-9]*\([0-9]*\).*/\1/p' /proc/self/status)
for start in \
  'sleep 50 &' \
  'env nohup sleep 50 &' \
  'sh -c "exec sleep 50" &' \
  '(sleep 50 &) &' \
  "($work; (sleep 50 &) &) &" \
  "(cat db; exec sleep 50) &" \
  "(($work); exec sleep 50) &"
do
  begin "$start"
  expect_named "$start"
  begin "$start on one core"
  expect_named "$start" taskset -c "$core"
done

begin "a process that never rests"
echo rows > app/db
add serve 'exec 9< db; flock 9; while :; do :; done &'
add check 'flock -n db true'
hunt 0 --settle 0s --max-time 30s
says 'process `sh serve`, holding a lock on ./db'
