#!/bin/sh
# --setup runs once, and every trial starts from just what it left.
set -eu
. "$(dirname "$0")/helpers.sh"

begin "a setup that fills all four folders"
add idle true
add export 'touch build/report.txt'
add check 'cat build/app ~/cache "$TMPDIR/seed" "$XDG_RUNTIME_DIR/key"; test ! -e build/report.txt'
hunt 0 --setup 'mkdir build; touch build/app ~/cache "$TMPDIR/seed" "$XDG_RUNTIME_DIR/key"'
expect_only_cause 3 "export (#2)" "./build/report.txt: new file"

begin "a test deletes what the setup made"
add reset 'rm ~/.apprc'
add check 'test -e ~/.apprc'
hunt 0 --setup 'echo one > ~/.apprc'
expect_only_cause 3 "reset (#1)" '$HOME/.apprc: deleted file'

begin "a test undoes what the setup did"
echo raw > app/config
echo old > app/stale
add reset 'echo raw > config'
add check 'grep -q ready config; test ! -e stale'
hunt 0 --setup 'echo ready > config; rm stale'
expect_only_cause 3 "reset (#1)" "./config: contents changed"

begin "a slow setup, whose full paths and times are kept"
add mark 'touch mine/mark'
add check 'test "$(cat where)" = "$(pwd -P)"; test where -ef ~/twin
test "$(stat -c %.9Y where . "$TMPDIR" | uniq)" = 1000000000.123456789; test ! -e ~/mark'
hunt 0 --timeout 1s --setup 'sleep 1.3; pwd -P > where; ln -s "$HOME" mine; ln where ~/twin
touch -d @1000000000.123456789 where . "$TMPDIR"'
expect_only_cause 3 "mark (#1)" '$HOME/mark: new file'

begin "the setup's processes are killed, and its output isn't shown"
echo rows > app/db
add idle true
add check "flock -n db true; flock -n '$here/outside/lock' true"
hunt 1 -q --setup "echo starting; exec 9< db 8> '$here/outside/lock'; flock 9; flock 8
setsid sleep 20 & timeout 20 sh -c 'while :; do mkdir busy; rmdir busy; done' &"
expect_not_reproduced
[ ! -s err ] || die "expected nothing on standard error"

begin "it runs once, with a test's variables, though there are two hunts"
add serve 'sleep 20 &'
add check 'env | sort | diff - ~/variables'
hunt 1 --setup "echo ran >> '$here/outside/runs'; env | sort > ~/variables"
says "NOT REPRODUCED"
complains "hunting again with --settle 0s"
[ "$(cat outside/runs)" = ran ] || die "expected one run of the setup"

begin "no trial changes the next one's start, even through a hard link from outside"
echo one > outside/value
add check "grep one value; rm -r ~/made; test -L \"\$TMPDIR\"; test ! -e \"\$XDG_RUNTIME_DIR\"
echo two > '$here/outside/value'"
hunt 1 --setup "ln '$here/outside/value' value; mkdir ~/made
rmdir \"\$TMPDIR\" \"\$XDG_RUNTIME_DIR\"; ln -s ~ \"\$TMPDIR\""
says "NOT REPRODUCED"

# Takes a setup, and reads all that's expected on standard error.
expect_failure() {
  begin "a setup that fails: $1"
  add check "touch '$here/outside/ran'"
  hunt 2 -q --setup "$1"
  [ ! -s out ] && [ ! -e outside/ran ] || die "the hunt went on"
  diff - err || die "expected another error"
}

expect_failure 'echo missing_$((40 + 2)); exit 3' <<'END'
pollution-hunter: the setup exited with 3, and its output ended:
  | missing_42
END

expect_failure 'setsid sleep 20 & kill -9 $$' <<'END'
pollution-hunter: the setup was killed by signal 9
END

expect_failure 'yes | head -c 50000000; seq 6; echo ~/gone >&2
awk "/^VmHWM/ { print (\$2 < 16000 ? \"small\" : \$2) }" /proc/$PPID/status; false' <<'END'
pollution-hunter: the setup exited with 1, and its output ended:
  | 1
  | 2
  | 3
  | 4
  | 5
  | 6
  | $HOME/gone
  | small
END

for signal in 2 15; do
  begin "a setup that's interrupted by $signal"
  add check true
  env --default-signal "$PROGRAM" app order \
    --setup "setsid sleep 60 & trap '' TERM; touch '$here/outside/begun'; sleep 60" \
    -- sh > out 2> err &
  hunter=$!
  await '[ -e outside/begun ]'
  kill -$signal $hunter
  code=0
  wait $hunter || code=$?
  [ $code = $((128 + signal)) ] || die "expected to end by the signal, but got $code"
  [ ! -s out ] || die "an interrupted hunt gave a verdict"
  expect_tidy
done
