#!/bin/sh
# A cause whose name varies is found, whatever else the test leaves.
set -eu
. "$(dirname "$0")/helpers.sh"

# Takes how the only cause's line begins.
expect_one_cause() {
  [ "$(grep -A 1 '^CAUSE' out | cut -c "1-$((${#1} + 2))")" = "$(printf 'CAUSE:\n  %s' "$1")" ] \
    || die "expected one cause: $1"
}

begin "a name that other leftovers always have"
mkdir app/locks
add a 'mkdir logs; touch logs/red logs/green logs/blue; touch locks/$(shuf -n1 -e red green blue)'
add v 'test -z "$(ls locks)"'
expect_exit 0 "$PROGRAM" --repeats 10 app order -- sh {}
expect_one_cause ./locks/

begin "a temporary file beside a Python cache"
add a 'mkdir __pycache__; touch "$TMPDIR/tmp$(tr -dc a-z0-9_ < /dev/urandom | head -c8)"'
add v 'test -z "$(ls "$TMPDIR")"'
for _ in $(seq 40); do
  expect_exit 0 "$PROGRAM" app order -- sh {}
  expect_one_cause '$TMPDIR/tmp'
done
