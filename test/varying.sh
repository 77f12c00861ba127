#!/bin/sh
# A cause whose name varies is found, whatever else the test leaves.
set -eu
. "$(dirname "$0")/helpers.sh"

# Takes a pattern for the line of the only cause, and then any options.
hunt_varying() {
  pattern=$1
  shift
  expect_exit 0 "$PROGRAM" "$@" app order -- sh {}
  expect_first_cause "$pattern"
  [ "$(grep '^CAUSE' out)" = CAUSE: ] || die "expected one cause, with one leftover"
}

begin "a name that other leftovers always have"
mkdir app/locks
add a 'mkdir logs; touch logs/red logs/green logs/blue; touch locks/$(shuf -n1 -e red green blue)'
add v 'test -z "$(ls locks)"'
hunt_varying './locks/*' --repeats 10

begin "a temporary file beside a Python cache"
add a 'mkdir __pycache__; touch "$TMPDIR/tmp$(tr -dc a-z0-9_ < /dev/urandom | head -c8)"'
add v 'test -z "$(ls "$TMPDIR")"'
for _ in $(seq 40); do hunt_varying '$TMPDIR/tmp*'; done

# The victim passes once all that's left has really been removed.
expect_missed() {
  expect_exit 1 "$PROGRAM" --repeats 2 --settle 50ms app order -- sh {}
  says "NO CAUSE FOUND: removing leftovers gave different results from run to run."
}

count_runs="echo >> '$here/outside/runs'; runs=\$(wc -l < '$here/outside/runs')"

begin "a daemon whose command has more slashes each time"
touch app/db.lock
echo 'sleep 50' > app/server
add a "$count_runs; exec 9< db.lock; flock 9; sh server --token \$(seq -s / \$runs) &"
add v 'flock -n db.lock true'
expect_missed

begin "a worker that writes more files while they're being compared"
mkdir app/spool
truncate -s 20M app/vendor
add a '(for _ in $(seq 20000); do mktemp spool/job.XXXXXX; done) &'
add v 'test -z "$(ls spool)"'
expect_missed
