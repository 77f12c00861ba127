#!/bin/sh
# The copy has the name of the project's real folder, and reports show it as a dot.
set -eu
. "$(dirname "$0")/helpers.sh"

begin "a project that's called home"
mkdir outside/home
echo 'touch report.txt' > outside/home/export
echo 'test "$(basename "$(pwd -P)")" = home && test ! -e ~/check && test ! -e report.txt' \
  > outside/home/check
printf 'export\ncheck\n' > order
expect_exit 0 "$PROGRAM" -q --repeats 2 outside/home/. order -- sh
expect_whole_report <<'END'
POLLUTED: check passes alone, and fails after this test:
  export (#1)
    failed 2 of 2 runs with it, passed 2 of 2 without it

CAUSE:
  ./report.txt: new file
    left by export (#1)
    failed 2 of 2 runs with it, passed 2 of 2 without it

When it failed, it exited with 1.
END
