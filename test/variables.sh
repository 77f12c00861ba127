#!/bin/sh
# A variable that leads into the project is pointed at the copy, and no other is changed.
set -eu
. "$(dirname "$0")/helpers.sh"

begin "a test that finds the project through a search path"
mkdir app/bin app/lib
printf '#!/bin/sh\ntouch "$0.ran"; rm "$0.ran"; exec sh "$1"\n' > app/bin/runner
chmod +x app/bin/runner
add polluter 'touch "${SEARCH#*:}/cache"'
add victim 'test ! -e "${SEARCH#*:}/cache"'
expect_exit 0 env SEARCH="/usr/lib:$here/app/lib" PATH="$here/app/bin:$PATH" \
  "$PROGRAM" --repeats 2 app order -- runner
says "./lib/cache: new file"

begin "each kind of value"
mkdir app/inner
ln -s ../app outside/link
add victim 'set -x
test "$LD_LIBRARY_PATH" = ":$PWD/build::$PWD/inner/:"
test "$BYTES" = "$PWD/$(printf "\377:\376")"
test "$BESIDE" = "${WAS#-}"
test "$LOG" = /dev/stdin
grep -qzx "PWD=$(pwd -P)" /proc/$$/environ
test "$TMP" = "$TMPDIR"
test -z "${OLDPWD+set}${XDG_CACHE_HOME+set}${GIT_DIR+set}${STET_OTHER+set}"'
beside="$here/app2:$here//./app2/:$here/app/../app2:app:-I$here/app:$here/app lib:$HOME"
expect_exit 1 env -C app/inner LD_LIBRARY_PATH=":$here/app/build::$here/outside/link/inner/:" \
  BYTES="$here/app/$(printf '\377:\376')" BESIDE="$beside" WAS="-$beside" LOG=/dev/stdin \
  PWD="$here/app/inner" OLDPWD="$here/app" TMP="$here/app" XDG_CACHE_HOME="$here/app" \
  GIT_DIR="$here/app/.git" STET_OTHER="$here/app" \
  "$PROGRAM" --repeats 2 .. ../../order -- sh < app/victim
says "NOT REPRODUCED"
