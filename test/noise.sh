#!/bin/sh
# A test may print without end. That takes no room, and changes nothing about how it ends.
set -eu
. "$(dirname "$0")/helpers.sh"

# Shell code for a victim, which notes the kilobytes in the scratch folders, and the most memory that
# the hunter has had.
measure="du -sk '$here/scratch' | cut -f 1 >> '$here/outside/sizes'
awk '/^VmHWM/ { print \$2 }' /proc/\$PPID/status >> '$here/outside/sizes'"

# Takes what the victim does once it's polluted, and then any options.
hunt_noisy() {
  begin "a victim that runs: $1"
  add export 'touch report.txt'
  add check "test -e report.txt || exit 0; measure() { $measure; }
$1"
  shift
  expect_exit 0 timeout 100 "$PROGRAM" -q --repeats 2 "$@" app order -- sh
  says "  ./report.txt: new file"
  largest=$(sort -n outside/sizes | tail -n 1)
  [ "$largest" -lt 16000 ] || die "it took $largest KB"
}

hunt_noisy 'yes retrying | head -n 2000000; measure; seq 8; sleep 200 & exit 3'
expect_whole_report <<'END'
POLLUTED: check passes alone, and fails after this test:
  export (#1)
    failed 2 of 2 runs with it, passed 2 of 2 without it

CAUSE:
  ./report.txt: new file
    left by export (#1)
    failed 2 of 2 runs with it, passed 2 of 2 without it

When it failed, it exited with 3, and its output ended:
  | 1
  | 2
  | 3
  | 4
  | 5
  | 6
  | 7
  | 8
END
