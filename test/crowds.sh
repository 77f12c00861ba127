#!/bin/sh
# A new folder with many leftovers in it.
set -eu
. "$(dirname "$0")/helpers.sh"

# Takes what the victim checks, the cause, and the count of other leftovers.
hunt_in_crowd() {
  begin "a folder of 100 files, and a victim that runs: $1"
  add export 'mkdir -p out/pages; for i in $(seq 100); do : > out/pages/f$i; done'
  add check "$1"
  expect_exit 0 "$PROGRAM" -q --repeats 2 app order -- sh
  expect_only_cause 2 "export (#1)" "$2" "$3"
}

hunt_in_crowd 'test ! -e out/pages/f42' './out/pages/f42: new file' '101 other leftovers'
hunt_in_crowd 'test -z "$(ls out/pages 2> /dev/null)"' './out/pages: new folder' '1 other leftover'

begin "a folder of 1,000 files"
add export 'mkdir out; cd out; seq 1000 | xargs touch'
add check 'test -z "$(ls out 2> /dev/null)"'
expect_exit 0 "$PROGRAM" app order -- sh
says './out: new folder'
never_says "other leftover"
[ "$(grep -c '^trial' err)" -lt 200 ] || die "it took too many trials"
