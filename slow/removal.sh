#!/bin/sh
# A leftover that takes so long to remove that a lock is released meanwhile.
set -eu
. "$(dirname "$0")/../test/helpers.sh"

begin "a deleted folder that's slow to put back, beside a brief lock"
mkdir app/fixtures
(cd app/fixtures && seq 30000 | xargs touch)
echo > app/db
add serve 'rm -r fixtures; exec 9< db; flock 9; sleep 0.5 &'
add victim 'flock -n db true'
expect_exit 0 "$PROGRAM" --repeats 2 app order -- sh
says 'process `sleep 0.5`, holding a lock on ./db'
never_says fixtures
