#!/bin/sh
# Reports that say more than one guilty test and one cause, each written out in full.
set -eu
. "$(dirname "$0")/helpers.sh"

begin "two guilty tests, each with a cause of its own"
add login 'touch ~/token'
add idle true
add seed 'touch "$TMPDIR/rows"'
add check 'test ! -e ~/token || test ! -e "$TMPDIR/rows"'
hunt 0 -q --repeats 2
expect_whole_report <<'END'
POLLUTED: check passes alone, and fails after these 2 tests together:
  login (#1)
    failed 2 of 2 runs with it, passed 2 of 2 without it
  seed (#3)
    failed 2 of 2 runs with it, passed 2 of 2 without it

CAUSE 1 of 2:
  $TMPDIR/rows: new file
    left by seed (#3)
    failed 2 of 2 runs with it, passed 2 of 2 without it

CAUSE 2 of 2:
  $HOME/token: new file
    left by login (#1)
    failed 2 of 2 runs with it, passed 2 of 2 without it

The failure takes these causes together, so removing any one ends it.

When it failed, it exited with 1.
END

begin "a victim that's listed twice, after a guilty test that fails too"
printf 'check\n\n' > order
add export 'touch report.txt; exit 4'
add check 'test ! -e report.txt && test ! -e other.txt'
add later 'touch other.txt'
hunt 0 -q --repeats 2 --victim check
expect_whole_report <<'END'
POLLUTED: check passes alone, and fails after this test:
  export (#2)
    failed 2 of 2 runs with it, passed 2 of 2 without it
    this test itself exited with 4

CAUSE:
  ./report.txt: new file
    left by export (#2)
    failed 2 of 2 runs with it, passed 2 of 2 without it

When it failed, it exited with 1.
END

begin "a deleted folder, and a second polluter"
mkdir -p app/data/deep
echo one > app/data/deep/rows
add purge 'rm -r data'
add export 'touch report.txt'
add check 'test -e data/deep/rows && test ! -e report.txt'
hunt 0 -q --repeats 2
expect_whole_report <<'END'
POLLUTED: check passes alone, and fails after this test:
  purge (#1)
    failed 2 of 2 runs with it, passed 2 of 2 without it

CAUSE:
  ./data: deleted folder
    left by purge (#1)
    failed 2 of 2 runs with it, passed 2 of 2 without it

When it failed, it exited with 1.

It also failed in a run of the order without the above. Hunt again once that's fixed.
END

begin "a file's time, which isn't tracked"
echo one > app/config
add age 'touch -d @1000000000 config; touch notes.txt'
add check 'test "$(stat -c %Y config)" != 1000000000'
hunt 1 -q --repeats 2
expect_whole_report <<'END'
POLLUTED: check passes alone, and fails after this test:
  age (#1)
    failed 2 of 2 runs with it, passed 2 of 2 without it

NO CAUSE FOUND: it still failed with every leftover removed. Look for something that
isn't tracked, such as a file's time, or state outside the scratch folders.
What was left:
  ./notes.txt: new file
    left by age (#1)

When it failed, it exited with 1.
END

begin "a mode and a link that the setup gave"
echo one > app/config
add switch 'chmod 755 config; ln -sfn v2 current'
add check 'test ! -x config || test "$(readlink current)" = v1'
hunt 0 -q --repeats 2 --setup 'chmod 644 config; ln -s v1 current'
expect_whole_report <<'END'
POLLUTED: check passes alone, and fails after this test:
  switch (#1)
    failed 2 of 2 runs with it, passed 2 of 2 without it

CAUSE 1 of 2:
  ./current: link changed from v1 to v2
    left by switch (#1)
    failed 2 of 2 runs with it, passed 2 of 2 without it

CAUSE 2 of 2:
  ./config: mode changed from 644 to 755
    left by switch (#1)
    failed 2 of 2 runs with it, passed 2 of 2 without it

The failure takes these causes together, so removing any one ends it.

When it failed, it exited with 1.
END

begin "a daemon with a child, and the file that they lock"
add serve 'setsid flock "$TMPDIR/db.lock" sleep 20 &
until [ -e "$TMPDIR/db.lock" ]; do sleep 0.01; done'
add check 'flock -n "$TMPDIR/db.lock" true'
hunt 0 -q --repeats 2 --settle 50ms
expect_whole_report <<'END'
POLLUTED: check passes alone, and fails after this test:
  serve (#1)
    failed 2 of 2 runs with it, passed 2 of 2 without it

CAUSE 1 of 2:
  process `flock $TMPDIR/db.lock sleep 20`, detached, holding a lock on $TMPDIR/db.lock
    and under it `sleep 20`, detached, holding a lock on $TMPDIR/db.lock
    left by serve (#1)
    failed 2 of 2 runs with it, passed 2 of 2 without it

CAUSE 2 of 2:
  $TMPDIR/db.lock: new file
    left by serve (#1)
    it may matter only because a process above locks it
    failed 2 of 2 runs with it, passed 2 of 2 without it

The failure takes these causes together, so removing any one ends it.

When it failed, it exited with 1.
END

begin "a victim that prints, and then times out"
add export 'touch busy'
add check 'test -e busy || exit 0
echo "waiting for $(pwd -P)/busy"
exec sleep 20'
hunt 0 -q --repeats 2 --timeout 300ms
expect_whole_report <<'END'
POLLUTED: check passes alone, and fails after this test:
  export (#1)
    failed 2 of 2 runs with it, passed 2 of 2 without it

CAUSE:
  ./busy: new file
    left by export (#1)
    failed 2 of 2 runs with it, passed 2 of 2 without it

When it failed, it timed out, and its output ended:
  | waiting for ./busy
END

begin "a misspelled test"
echo 'touch report.txt' > app/export
echo exprot > order
add check 'test ! -e report.txt'
hunt 1 -q --repeats 2
expect_whole_report <<'END'
NOT REPRODUCED: check passed every run, alone and after the whole order.
The failure may be rare (try more --repeats), or need the tests to share one process.
Of the earlier tests, 1 didn't pass. Check their names.
END
