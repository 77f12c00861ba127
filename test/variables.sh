#!/bin/sh
# A variable that leads into the project is pointed at the copy, and no other is changed.
set -eu
. "$(dirname "$0")/helpers.sh"

begin "a test that finds the project through a search path"
mkdir app/bin app/lib
printf '#!/bin/sh\ntouch "$0.ran"; rm "$0.ran"; exec sh "$1"\n' > app/bin/runner
chmod +x app/bin/runner
add polluter 'touch "${SEARCH#*:}/cache"'
add victim 'test ! -e "${SEARCH#*:}/cache"'
expect_exit 0 env SEARCH="/usr/lib:$here/app/lib" PATH="$here/app/bin:$PATH" \
  "$PROGRAM" --repeats 2 app order -- runner
says "./lib/cache: new file"

begin "each kind of value"
mkdir app/inner
ln -s ../app outside/link
add victim 'set -x
test "$LD_LIBRARY_PATH" = ":$PWD/build::$PWD/inner/:"
test "$BYTES" = "$PWD/$(printf "\377:\376")"
test "$BESIDE" = "${WAS#-}"
test "$LOG" = /dev/stdin
grep -qzx "PWD=$(pwd -P)" /proc/$$/environ
test "$TMP" = "$TMPDIR"
test -z "${OLDPWD+set}${XDG_CACHE_HOME+set}${GIT_DIR+set}${STET_OTHER+set}"'
beside="$here/app2:$here//./app2/:$here/app/../app2:app:-I$here/app:$here/app lib:$HOME"
expect_exit 1 env -C app/inner LD_LIBRARY_PATH=":$here/app/build::$here/outside/link/inner/:" \
  BYTES="$here/app/$(printf '\377:\376')" BESIDE="$beside" WAS="-$beside" LOG=/dev/stdin \
  PWD="$here/app/inner" OLDPWD="$here/app" TMP="$here/app" XDG_CACHE_HOME="$here/app" \
  GIT_DIR="$here/app/.git" STET_OTHER="$here/app" \
  "$PROGRAM" --repeats 2 .. ../../order -- sh < app/victim
says "NOT REPRODUCED"

begin "a list in a word of the command"
add polluter 'touch "${DATA%%:*}/x"'
add victim 'test ! -e "${DATA%%:*}/x"'
expect_exit 0 "$PROGRAM" --repeats 2 app order -- env DATA="$here/app:/usr/share" sh {}
says "POLLUTED"
says "  ./x: new file"

begin "a URL in a word of the command"
add polluter 'touch "${1#--db=sqlite:///}"'
add victim 'test ! -e "${1#--db=sqlite:///}"'
expect_exit 0 "$PROGRAM" --repeats 2 app order -- sh {} "--db=sqlite:///$here/app/test.db"
says "  ./test.db: new file"

# Takes a value, and shell code for what a test should get in a variable, as a word and after a =.
expect_value() {
  begin "the value $1"
  add victim "set -x; test \"\$VALUE\" = \"$2\"; test \"\$1\" = \"$2\"; test \"\$2\" = \"--to=$2\""
  expect_exit 1 env VALUE="$1" "$PROGRAM" --repeats 2 app order -- sh {} "$1" "--to=$1"
  says "NOT REPRODUCED"
}

expect_value "$here/app/src:/usr/share:$here/app/lib" '$PWD/src:/usr/share:$PWD/lib'
expect_value "sqlite:///$here/app/test.db?timeout=5" 'sqlite:///$PWD/test.db?timeout=5'
expect_value "file://$here/app/docs" 'file://$PWD/docs'

# The victim's text isn't rewritten, so it has the real path.
expect_value "http:/$here/app:8000/v1" "http:/$here/app:8000/v1"

begin "lists and URLs that don't lead into the project"
add export 'touch report.txt'
add check 'test "$API" = http://app:8000/v1; test "$DB" = sqlite:////usr/share/test.db
test "$DIRS" = /usr/share::lib:/usr//lib/; test "$1" = --docs=file:///usr/share/doc
test ! -e report.txt'
expect_exit 0 "$PROGRAM" -q --repeats 2 app order -- env API=http://app:8000/v1 \
  DB=sqlite:////usr/share/test.db DIRS=/usr/share::lib:/usr//lib/ sh {} --docs=file:///usr/share/doc
expect_only_cause 2 "export (#1)" './report.txt: new file'
