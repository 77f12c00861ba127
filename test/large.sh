#!/bin/sh
# A long order, and a polluter that leaves thousands of files and many processes.
set -eu
. "$(dirname "$0")/helpers.sh"

begin "a large hunt"
echo true > app/harmless
yes harmless | head -n 700 >> order
add polluter 'mkdir ~/cache; cd ~/cache; seq 2000 | xargs touch; for n in $(seq 50); do sleep 50.$n & done'
yes harmless | head -n 300 >> order
add victim 'test ! -e ~/cache/1234'
expect_exit 0 "$PROGRAM" --repeats 2 app order -- sh
says "  polluter (#701)"
says '$HOME/cache/1234: new file'
says "2,050 other leftovers"
[ "$(grep -c '^trial' err)" -le 50 ] || die "it took too many trials"
