#!/bin/sh
# Every trial starts clean, and the real project and home are left alone, whatever the tests do.
set -eu
. "$(dirname "$0")/helpers.sh"

begin "no file or process reaches the next trial"
cat > app/runner <<END
#!/bin/sh
# The victim ends each trial, so the test that runs after it has to find a clean start.
cd "\$(dirname "\$0")"
if rm "$here/outside/ended" 2> /dev/null; then
  [ -z "\$(ls -A "\$HOME")\$(ls -A "\$TMPDIR")" ] || touch "$here/outside/dirty"
  [ -e data ] && [ ! -e mark ] || touch "$here/outside/dirty"
  flock -n "$here/outside/lock" true || touch "$here/outside/dirty"
  echo >> "$here/outside/trials"
fi
touch mark
if [ "\$1" = victim ]; then touch "$here/outside/ended"; fi
exec sh "\$1"
END
chmod +x app/runner
touch app/data outside/ended
add stubborn "exec 9> '$here/outside/lock'; flock 9; touch ~/a \"\$TMPDIR/b\"; rm data
(trap '' TERM HUP INT; exec setsid sleep 50) &
sleep 50 & kill -STOP \$!
setsid timeout 50 sh -c 'while :; do sleep 1 & touch \"\$TMPDIR/beat\"; sleep 0.01; done' &
kill 0"
add polluter 'touch marker'
add victim 'test ! -e marker'
expect_exit 0 "$PROGRAM" --repeats 2 app order -- "$here/app/runner"
[ ! -e outside/dirty ] || die "a trial started dirty"
[ "$(wc -l < outside/trials)" = "$(grep -c '^trial' err)" ] || die "a trial wasn't checked"

begin "links and variables don't lead to the real folders"
mkdir app/data
echo one > app/data/value
ln -s "$here/app/data" app/absolute
ln -s ../app/data/value app/out-and-back
add polluter 'echo two > absolute/value; echo three > out-and-back
mkdir -p "${XDG_CACHE_HOME:-$HOME/.cache}/x"'
add victim 'grep one data/value'
expect_exit 0 env XDG_CACHE_HOME="$HOME" "$PROGRAM" --repeats 2 app order -- sh
says "./data/value: contents changed"

begin "a link that leaves by another link, and comes back"
echo one > app/value
ln -s .. app/up
ln -s up/app/value app/current
add polluter 'echo two > current'
add victim 'grep one value'
hunt 0
says "./value: contents changed"

begin "a full path through a link that a test changes"
mkdir app/one app/two
touch app/one/file
ln -s one app/current
ln -s "$here/app/current/file" app/file
add polluter 'ln -sfn two current'
add victim 'test -e file'
hunt 0
says "./current: link changed from one to two"

begin "an option that names the project"
echo one > app/value
add polluter 'echo two > "${1#--root=}/value"'
add victim 'grep one value'
expect_exit 0 "$PROGRAM" --repeats 2 app order -- sh {} "--root=$here/app"
says "./value: contents changed"

begin "a test that swaps its folders for links to real ones"
mkdir app/data
echo one > app/data/value
echo precious > outside/value
add polluter "rm -r data ~; ln -s '$here/outside' data; ln -s '$here/outside' ~"
add victim 'grep one data/value'
hunt 0
says "./data: folder replaced by a link to $here/outside"
[ "$(cat outside/value)" = precious ] || die "a file outside was changed"

begin "a test's variables and input are the trial's own"
add victim 'top=$(dirname "$(dirname "$PWD")")
for folder in "$HOME" "$TMPDIR" "$TMP" "$TEMP" "$XDG_RUNTIME_DIR"; do
  test -d "$folder"; test "$(dirname "$folder")" = "$top"
done
test -z "${XDG_CONFIG_HOME+set}${XDG_CACHE_HOME+set}${XDG_DATA_HOME+set}${XDG_STATE_HOME+set}"
test "$(readlink /proc/$$/fd/0)" = /dev/null'
expect_exit 1 env TMP="$HOME" TEMP="$HOME" XDG_RUNTIME_DIR="$HOME" XDG_CONFIG_HOME="$HOME" \
  XDG_CACHE_HOME="$HOME" XDG_DATA_HOME="$HOME" XDG_STATE_HOME="$HOME" \
  "$PROGRAM" --repeats 2 app order -- sh < order
says "NOT REPRODUCED"

begin "an edit to the project during the hunt reaches no trial"
add victim "test ! -e edit; touch '$here/app/edit'"
"$PROGRAM" --repeats 2 app order -- sh > out 2> err || true
[ -e app/edit ] || die "the project wasn't edited"
says "NOT REPRODUCED"

# Takes the temporary folder, and the folder that holds a project. The victim swaps whatever its
# output goes to for a link. If that were a file, the hunter's next write would land in the project.
expect_write_avoided() {
  begin "a test that points the hunter's own file at $2, with TMPDIR=$1"
  mkdir "$2/app"
  echo precious > "$2/app/config"
  echo "ln -sf '$2/app/config' \"\$(readlink /proc/\$\$/fd/1)\"" > "$2/app/victim"
  echo victim > order
  code=0
  TMPDIR=$1 "$PROGRAM" "$2/app" order -- sh > out 2> err || code=$?
  [ "$(cat "$2/app/config")" = precious ] || die "the project was changed"
  [ $code = 1 ] || die "expected exit code 1, but got $code"
  says "NOT REPRODUCED"
  rm -r "$2/app"
  expect_tidy
}

checkout=$(mktemp -d /tmp/checkout.XXXXXX)
trap 'rm -rf "$checkout"' EXIT
expect_write_avoided /tmp "$checkout"
expect_write_avoided "$TMPDIR" "$checkout"
expect_write_avoided "$checkout" "$checkout"

begin "a hunt with no TMPDIR"
add polluter "touch marker; echo \"\$HOME\" > '$here/outside/home'"
add victim 'test ! -e marker'
expect_exit 0 env -u TMPDIR "$PROGRAM" --repeats 2 app order -- sh
stage=$(dirname "$(cat outside/home)")
[ "$(dirname "$stage")" = /tmp ] && [ ! -e "$stage" ] || die "expected $stage to be gone from /tmp"

# Root ignores modes, so it gives up the right to.
as_owner=
if [ "$(id -u)" = 0 ]; then as_owner="setpriv --bounding-set=-dac_override,-dac_read_search"; fi
if $as_owner true 2> /dev/null; then
  begin "files and folders that even their owner can't open"
  mkdir app/shut
  echo one > app/shut/value
  add polluter 'echo two > shut/value; touch shut/new; mkdir -p ~/a/b; touch ~/a/b/c
chmod 0 ~/a/b/c ~/a/b shut/new; chmod 400 ~/a shut/value; chmod 500 shut'
  add victim 'grep one shut/value'
  expect_exit 0 $as_owner "$PROGRAM" --repeats 2 app order -- sh
  says "./shut/value: contents changed, mode changed from"
  says "CAUSE:"
  says "5 other leftovers"

  for harm in 'chmod 600 value; echo two > value; chmod 0 value' 'rm -f value'; do
    begin "a setup that leaves such files, and a test that runs: $harm"
    add polluter "chmod 700 shut; (cd shut; $harm); chmod 0 shut"
    add victim 'test "$(stat -c %a shut)" = 0; chmod 700 shut ~/shut
test shut/twin -ef ~/shut/twin
test "$(stat -c %a shut/value)" = 0; chmod 400 shut/value; grep one shut/value'
    expect_exit 0 $as_owner "$PROGRAM" --repeats 2 app order --setup 'mkdir shut ~/shut
echo one > shut/value; touch shut/twin; ln shut/twin ~/shut; chmod 0 shut/* shut ~/shut' -- sh
    says "CAUSE:"
    says "  ./shut/value: "
    never_says "other leftover"
  done
fi
