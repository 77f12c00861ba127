#!/bin/sh
# What a process does while another guilty test runs is still left by the test that started it.
set -eu
. "$(dirname "$0")/helpers.sh"

hunt_pair() {
  expect_exit 0 "$PROGRAM" --repeats 2 --settle 10ms app order -- sh
  says "fails after these 2 tests together"
  never_says idle
}

# Takes a leftover's line in the report, and the tests that have to be given as having left it.
left_by() {
  grep -A1 -F -- "$1" out | grep -qxF "    left by $2" || die "expected $1 to be left by $2"
}

begin "a file that appears during another guilty test"
add worker '(sleep 0.1; touch ~/one) &'
add second 'sleep 0.3; touch ~/two'
add victim 'test ! -e ~/one || test ! -e ~/two'
hunt_pair
left_by '$HOME/one: new file' "worker (#1)"
left_by '$HOME/two: new file' "second (#2)"

begin "two processes that act late"
add first '(sleep 0.1; mktemp ~/one.XXXXXX) &'
add second '(sleep 0.1; touch ~/two) &'
add idle 'sleep 0.3'
add victim '! ls ~/one.* ~/two'
hunt_pair
left_by '$HOME/one.' "first (#1)"
left_by '$HOME/two: new file' "second (#2)"

begin "a process that acts late on what another test left"
add worker '(until [ -e seed ]; do sleep 0.01; done; sleep 0.15; touch weed) &'
add second 'touch seed'
add idle 'sleep 0.4'
add victim 'test ! -e weed'
hunt_pair
left_by './weed: new file' "worker (#1)"
