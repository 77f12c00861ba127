#!/bin/sh
# The kernel gives the IDs of a test and of its daemon to strangers, in the middle of a trial.
set -eu
scripts=$(dirname "$0")
. "$scripts/helpers.sh"

if [ "$(cat /proc/sys/kernel/pid_max)" -gt 131072 ] || ! command -v python3 > /dev/null; then
  echo "it needs python3, and a kernel.pid_max that's low enough to use up" > "$SKIP_FILE"
  exit 0
fi

# The hunter has seen serve and both of its daemons by the time that stop frees two of their IDs.
begin "strangers with the IDs of a test and of its daemon"
add serve 'setsid sleep 100 & echo $$ $! > ids
exec 9> lock; flock 9; setsid sleep 51 &'
add stop "touch stopped; read test daemon < ids; kill \$daemon; while kill -0 \$daemon; do :; done
if [ \$((\$(wc -l < '$here/err') + 1)) = \"\$(cat '$here/outside/trial')\" ]; then
  cp ids '$here/outside/ids'; cat ids > '$here/outside/freed'; cat '$here/outside/taken'
fi"
add victim 'test ! -e stopped || flock -n lock true'

# Reusing an ID takes seconds, so it's only done in the first trial that kills a chosen leftover.
# That trial's cleanup and all the later trials then meet the strangers too.
hunt 0 --repeats 2
says 'process `sleep 51`, detached, holding a lock on ./lock'
mv out expected
sed -n 's/^trial \([0-9]*\): .*, less .*/\1/p' err | head -n 1 > outside/trial

mkfifo outside/freed outside/taken
python3 "$scripts/take_ids.py" outside/freed outside/taken > strangers &
trap 'kill $(cat strangers) 2> /dev/null || true' EXIT
hunt 0 --repeats 2
wait
grep -q "^trial $(cat outside/trial): .*, less " err || die "the IDs were reused in another trial"
[ "$(sort strangers)" = "$(tr ' ' '\n' < outside/ids | sort)" ] || die "an ID wasn't reused"
expect_strangers_alive
diff expected out || die "the strangers changed the report"
