#!/bin/sh
# The hunter leaves other people's processes alone, and cleans up after itself when it's interrupted.
set -eu
. "$(dirname "$0")/helpers.sh"

trap 'kill $(cat strangers) 2> /dev/null || true' EXIT
: > strangers

daemon_project() {
  begin "$1"
  add polluter 'exec 9> lock; flock 9; setsid sleep 57 &'
  add victim 'flock -n lock true'
}

daemon_project "a stranger with the same command"
sleep 57 &
echo $! >> strangers
hunt 0
expect_strangers_alive

# The second stranger is started, and loses its parent, only once trials are under way.
daemon_project "strangers among the hunter's own children"
echo "touch '$here/outside/begun'; until [ -e '$here/outside/orphaned' ]; do sleep 0.01; done" \
  >> app/polluter
expect_exit 0 timeout 100 sh -c '
  sleep 58 & echo $! >> strangers
  (
    timeout 50 sh -c "until [ -e outside/begun ]; do sleep 0.01; done"
    (sleep 59 & echo $! >> strangers)
    touch outside/orphaned
  ) &
  exec "$PROGRAM" --repeats 2 app /dev/fd/7 -- sh 7< order'
says 'process `sleep 57`'
[ "$(wc -l < strangers)" = 3 ] || die "a stranger didn't start"
expect_strangers_alive

daemon_project "two hunts at once"
"$PROGRAM" -q --repeats 2 app order -- sh > other &
other=$!
"$PROGRAM" -q --repeats 2 app order -- sh > out 2> err
wait $other
diff other out
says 'process `sleep 57`'
expect_tidy

# Takes a signal, and shell code to run first in the process that becomes the hunter.
interrupt() {
  begin "interrupted by $1 after: $2"
  add polluter "mkdir shut; touch shut/in; chmod 0 shut; setsid sleep 60 &
trap '' TERM; touch '$here/outside/begun'; sleep 60"
  add victim true
  sh -c "$2; exec env --default-signal \"\$PROGRAM\" app order -- sh" > out 2> err &
  hunter=$!
  await '[ -e outside/begun ]'
  kill -"$1" $hunter
  code=0
  wait $hunter || code=$?
  [ $code = $((128 + $1)) ] || die "expected to end by the signal, but got $code"
  if [ "$1" = 9 ]; then await '[ -z "$(ls -A scratch)" ]'; fi
  [ ! -s out ] || die "an interrupted hunt gave a verdict"
  expect_tidy
}

interrupt 1 :
interrupt 2 :
interrupt 15 :
interrupt 15 'sleep 61 & echo $! >> strangers'
interrupt 9 'sleep 62 & echo $! >> strangers'

begin "interrupted while the project is being copied"
add victim true
(cd app && seq 5000 | xargs touch)
env --default-signal "$PROGRAM" app order -- sh > out 2> err &
hunter=$!
await '[ -n "$(ls -A scratch)" ]'
kill $hunter
code=0
wait $hunter || code=$?
[ $code = 143 ] || die "expected to end by the signal, but got $code"
expect_tidy

# The fourth trial is the first to leave a test out.
begin "interrupted during a pause"
add polluter 'touch marker; setsid sleep 60 &'
add idle 'sleep 3'
add victim 'test ! -e marker'
env --default-signal "$PROGRAM" --repeats 2 app order -- sh > out 2> err &
hunter=$!
await 'grep -q "^trial 3" err'
sleep 0.5
kill $hunter
code=0
wait $hunter || code=$?
[ $code = 143 ] || die "expected to end by the signal, but got $code"
[ ! -s out ] || die "an interrupted hunt gave a verdict"
expect_tidy
