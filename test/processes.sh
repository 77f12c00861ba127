#!/bin/sh
# Leftover processes, from real tests. Each ends by itself within a minute, in case the hunter fails.
set -eu
. "$(dirname "$0")/helpers.sh"

# Shell code that waits until someone has locked a file.
await_lock() { echo "while flock -n $1 true; do sleep 0.01; done"; }

begin "a detached process that holds a lock"
add_harmless 2
add polluter "sleep 50 &
setsid env -i HOME=\"\$HOME\" flock \"\$TMPDIR/db.lock\" sleep 51 &
$(await_lock '"$TMPDIR/db.lock"')"
add victim 'flock -n "$TMPDIR/db.lock" true'
hunt 0
says 'process `flock $TMPDIR/db.lock sleep 51`, detached, holding a lock on $TMPDIR/db.lock'
says 'and under it `sleep 51`'
says "left by polluter (#3)"
says "it may matter only because a process above locks it"
never_says "sleep 50"

begin "a lock outside the scratch folders"
add polluter "exec 9> '$here/outside/lock'; flock 9; sleep 52 &"
add victim "flock -n '$here/outside/lock' true"
hunt 0
says "process \`sleep 52\`, holding a lock on a file that's deleted or outside the scratch folders"
says "CAUSE:"

begin "a process that's known by its ID, beside one that isn't to blame"
add polluter 'sleep 54 & echo $! > ~/other; (setsid sh -c "sleep 55; : $$" & echo $! > ~/pid)'
add victim 'test ! -e ~/other || kill -0 "$(cat ~/other)"; ! kill -0 "$(cat ~/pid)"'
hunt 0
says 'process `sh -c sleep 55; : '
never_says "sleep 54"

begin "a test that waits for the daemon that it has stopped"
add_harmless 1
add victim '(sleep 56 & echo $! > pid); kill "$(cat pid)"; while kill -0 "$(cat pid)"; do :; done'
hunt 1 --timeout 20s
says "NOT REPRODUCED"

begin "a process that would tidy up if it were asked to stop"
add polluter 'touch marker; (trap "rm marker; exit" TERM HUP INT; sleep 50 & wait) &'
add victim 'test ! -e marker'
hunt 0
says "CAUSE:"
says './marker: new file'
never_says "process"
