#!/bin/sh
# A hunt that runs out of time reports what it has found so far. In each case one trial hangs.
set -eu
. "$(dirname "$0")/helpers.sh"

begin "the guilty test, but no cause yet"
add_harmless 1
add export "touch report.txt; echo > '$here/outside/exported'; exit 4"
add check "if rm '$here/outside/exported' && [ ! -e report.txt ]; then sleep 60; fi
test ! -e report.txt"
hunt 3 --max-time 5s
expect_whole_report <<END
POLLUTED: check passes alone, and fails after this test:
  export (#2)
    failed 3 of 3 runs with it, passed 3 of 3 without it
    this test itself exited with 4

$out_of_time
END

begin "one cause of two"
add export 'touch first second unrelated'
add check "if [ -e '$here/outside/cured' ] && [ ! -e first ]; then sleep 60; fi
if [ -e first ] && [ ! -e second ]; then touch '$here/outside/cured'; fi
test ! -e first || test ! -e second"
hunt 3 --max-time 5s
expect_whole_report <<END
POLLUTED: check passes alone, and fails after this test:
  export (#1)
    failed 3 of 3 runs with it, passed 3 of 3 without it

CAUSE:
  ./second: new file
    left by export (#1)
    failed 3 of 3 runs with it, passed 3 of 3 without it

$out_of_time
END

begin "every cause, but not the last run of the order without the guilty test"
add serve 'touch unrelated; exec 9> "$TMPDIR/db.lock"; flock 9; setsid sleep 60 &'
add stall '[ -e unrelated ] || sleep 60'
add migrate 'flock -n "$TMPDIR/db.lock" true'
hunt 3 --max-time 15s --settle 50ms
expect_whole_report <<END
POLLUTED: migrate passes alone, and fails after this test:
  serve (#1)
    failed 3 of 3 runs with it, passed 3 of 3 without it

CAUSE 1 of 2:
  process \`sleep 60\`, detached, holding a lock on \$TMPDIR/db.lock
    left by serve (#1)
    failed 3 of 3 runs with it, passed 3 of 3 without it

CAUSE 2 of 2:
  \$TMPDIR/db.lock: new file
    left by serve (#1)
    it may matter only because a process above locks it
    failed 3 of 3 runs with it, passed 3 of 3 without it

$out_of_time
END
