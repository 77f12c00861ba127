#!/bin/sh
# A test may print without end. That takes no room, and changes nothing about how it ends.
set -eu
. "$(dirname "$0")/helpers.sh"

# Shell code for a victim, which notes the kilobytes in the scratch folders, and the most memory
# that the hunter has had.
measure="du -sk '$here/scratch' | cut -f 1 >> '$here/outside/sizes'
awk '/^VmHWM/ { print \$2 }' /proc/\$PPID/status >> '$here/outside/sizes'"

expect_little_room() {
  largest=$(sort -n outside/sizes | tail -n 1)
  [ "$largest" -lt 16000 ] || die "it took $largest KB"
}

# Takes what the victim does once it's polluted, and then any options.
hunt_noisy() {
  begin "a victim that runs: $1"
  add export 'touch report.txt'
  add check "test -e report.txt || exit 0; measure() { $measure; }
$1"
  shift
  expect_exit 0 timeout 100 "$PROGRAM" -q --repeats 2 "$@" app order -- sh
  says "  ./report.txt: new file"
  expect_little_room
}

hunt_noisy 'yes retrying | head -n 2000000; measure; seq 8; sleep 200 & exit 3'
expect_whole_report <<END
$(one_cause 2 "export (#1)" './report.txt: new file')

When it failed, it exited with 3, and its output ended:
  | 1
  | 2
  | 3
  | 4
  | 5
  | 6
  | 7
  | 8
END

# Each prints 50 MB or more, in another way.
for noise in \
  'yes | head -c 50000000 >&2' \
  'yes | head -c 50000000 > /dev/stderr' \
  'head -c 50000000 /dev/zero' \
  'for _ in 1 2 3 4 5; do setsid head -c 10000000 /dev/zero & done; wait'; do
  hunt_noisy "$noise; measure; printf '\\nlast\\n'; exit 3"
  says "it exited with 3, and its output ended:"
  [ "$(tail -n 1 out)" = "  | last" ] || die "expected the report to end with the last line"
done

hunt_noisy 'measure; (while sleep 0.1; do measure; done) & exec yes' --timeout 1s
says "it timed out, and its output ended:"
says "  | y"

hunt_noisy 'setsid timeout 200 yes & sleep 0.2; measure; exit 3'
says "it exited with 3"

hunt_noisy 'echo last; exec > /dev/null 2>&1; sleep 0.2; measure; exit 3'
says "it exited with 3, and its output ended:"
says "  | last"

begin "an earlier test and a passing victim that print"
add export "yes | head -c 50000000; $measure"
add check "yes | head -c 50000000; $measure"
hunt 1
says "NOT REPRODUCED"
never_says "didn't pass"
expect_little_room
