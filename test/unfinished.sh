#!/bin/sh
# A hunt that runs out of time reports what it has found so far. In each case one trial hangs.
set -eu
. "$(dirname "$0")/helpers.sh"

begin "the guilty test, but no cause yet"
add_harmless 1
add export "touch report.txt; echo > '$here/outside/exported'; exit 4"
add check "if rm '$here/outside/exported' && [ ! -e report.txt ]; then sleep 60; fi
test ! -e report.txt"
hunt 3 --max-time 5s
expect_whole_report <<END
POLLUTED: check passes alone, and fails after this test:
  export (#2)
    failed 3 of 3 runs with it, passed 3 of 3 without it
    this test itself exited with 4

$out_of_time
END
