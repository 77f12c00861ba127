#!/bin/sh
# --max-time stops a hunt whatever it's doing, and changes nothing about one that finishes in time.
set -eu
. "$(dirname "$0")/helpers.sh"

# Runs a hunter whose limit is 1s. It then has a second to stop, and has little to clean up.
expect_prompt_stop() {
  began=$(date +%s%3N)
  code=0
  timeout -s KILL 20 "$@" > out 2> err || code=$?
  length=$(($(date +%s%3N) - began))
  [ $code = 3 ] || die "expected exit code 3, but got $code"
  [ $length -ge 1000 ] && [ $length -le 2000 ] || die "it stopped after $length ms"
  echo "$out_of_time" | expect_whole_report
  [ ! -s err ] || die "running out of time isn't an error"
  expect_tidy
}

hunt_for_a_second() {
  expect_prompt_stop "$PROGRAM" -q --repeats 2 --max-time 1s "$@" app order -- sh
}

# Takes a case's name, and what its first test does.
begin_export() {
  begin "$1"
  add idle "$2"
  add export 'touch report.txt'
  add check 'test ! -e report.txt'
}

begin_export "a hunt that finishes in time" true
hunt 0 --repeats 2 --max-time 10m
expect_only_cause 2 "export (#2)" './report.txt: new file'

begin_export "--timeout still applies" 'exec sleep 30'
hunt 0 --repeats 2 --max-time 10m --timeout 500ms
expect_only_cause 2 "export (#2)" './report.txt: new file'

begin_export "a setup that fails in time" true
hunt 2 --max-time 10m --setup 'echo no compiler; exit 7'
complains "no compiler"
expect_whole_report < /dev/null

begin_export "no time at all" true
hunt 2 --max-time 0s --setup "touch '$here/outside/ran'"
complains "--max-time"
[ ! -s out ] && [ ! -e outside/ran ] || die "something was run"

begin_export "in a test that ignores signals" "trap '' TERM HUP INT; setsid sleep 30 & sleep 30"
hunt_for_a_second

begin "in a victim that keeps printing"
add victim yes
hunt_for_a_second

begin "in the last run that FAILS ALONE would take"
add victim "if [ -e '$here/outside/ran' ]; then sleep 30; fi; touch '$here/outside/ran'; false"
hunt_for_a_second

begin_export "in the setup" true
hunt_for_a_second --setup 'sleep 30'

begin "in a pause, after which no test starts"
add idle 'sleep 30 &'
add next ": > '$here/outside/started'"
add victim true
hunt_for_a_second --settle 30s
[ ! -e outside/started ] || die "a test was started"

begin_export "in a hunter that was born with a child" 'sleep 30'
expect_prompt_stop sh -c 'sleep 1 & exec "$PROGRAM" -q --max-time 1s app order -- sh'

begin "while waiting for the order"
mkfifo outside/order
expect_prompt_stop "$PROGRAM" --max-time 1s app outside/order -- sh
expect_prompt_stop "$PROGRAM" --max-time 1s app outside/order -- sh 7<> outside/order
