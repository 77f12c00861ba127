#!/bin/sh
# A victim that waits for a lock. This has a script to itself because each failure takes a timeout.
set -eu
. "$(dirname "$0")/helpers.sh"

begin "a victim that hangs on a lock, whose file was also changed"
echo > app/db
add polluter 'exec 9>> db; flock 9; echo row >&9; sleep 53 &'
add victim 'flock db true'
hunt 0 --timeout 2s
says 'process `sleep 53`, holding a lock on ./db'
says "it timed out"
never_says "contents changed"
