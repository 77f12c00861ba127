#!/bin/sh
# Each verdict, from real tests.
set -eu
. "$(dirname "$0")/helpers.sh"

begin "one polluter"
add_harmless 6
add polluter 'touch "$HOME/marker"'
add_harmless 6
add victim 'echo "looking for the marker"; test ! -e "$HOME/marker"'
add later 'exit 1'
hunt 0 --victim victim
says "POLLUTED: victim passes alone, and fails after this test:"
says "  polluter (#7)"
says "  | looking for the marker"
never_says harmless

begin "two tests together"
add first 'touch "$TMPDIR/one"'
add_harmless 5
add second 'touch two; exit 3'
add victim '! { test -e "$TMPDIR/one" && test -e two; }'
hunt 0
says "fails after these 2 tests together"
says "  first (#1)"
says "  second (#7)"
says "this test itself exited with 3"
says "The failure takes these causes together"

begin "two polluters that are each enough"
add first 'touch marker'
add second 'touch marker'
add victim 'test ! -e marker'
hunt 0
says "  first (#1)"
says "It also failed in a run of the order without the above."

begin "the whole report"
add polluter 'touch marker noise'
add victim 'ls "$PWD/marker" || exit 0; exit 4'
hunt 0
expect_whole_report <<'END'
POLLUTED: victim passes alone, and fails after this test:
  polluter (#1)
    failed 3 of 3 runs with it, passed 3 of 3 without it

CAUSE:
  ./marker: new file
    left by polluter (#1)
    failed 3 of 3 runs with it, passed 3 of 3 without it

1 other leftover needn't be removed for it to pass.

When it failed, it exited with 4, and its output ended:
  | ./marker
END

begin "a polluter whose leftovers don't explain it"
add polluter 'touch victim noise'
add victim 'test -n "$(find victim -mtime +1)"'
touch -d 2001-01-01 app/victim
hunt 1
says "  polluter (#1)"
says "NO CAUSE FOUND: it still failed with every leftover removed."
says "  ./noise: new file"

begin "fails alone"
add_harmless 2
add victim 'kill -SEGV $$'
hunt 1
says "FAILS ALONE"
says "was killed by signal 11"

begin "fails alone for want of a build"
add idle true
add check 'test -e build/app'
hunt 1
expect_whole_report <<'END'
FAILS ALONE: check failed all 3 runs with no test before it.
Check that the command works in a copy of the project. --home and --setup can give it what it needs.

When it failed, it exited with 1.
END

begin "never fails"
add_harmless 2
echo misspelled >> order
add victim true
hunt 1
says "NOT REPRODUCED"
says "Of the earlier tests, 1 didn't pass."

begin "random"
add_harmless 2
add victim "echo >> '$here/outside/runs'; test \$((\$(wc -l < '$here/outside/runs') % 3)) != 0"
hunt 1
says "RANDOM"
says "Alone, it failed 2 of 6 runs."

begin "state outside the scratch folders"
add_harmless 2
add polluter "touch '$here/outside/marker'"
add victim "test ! -e '$here/outside/marker'"
hunt 1
says "OUTSIDE STATE"

begin "trouble"
add victim true
expect_exit 2 "$PROGRAM" app order -- ./no-such-runner
complains "can't run ./no-such-runner: no such file or folder"
expect_exit 2 "$PROGRAM" no-such-project order -- sh
complains "no such file or folder"
expect_exit 2 "$PROGRAM" . order -- sh
complains "the temporary folder is inside the project"
