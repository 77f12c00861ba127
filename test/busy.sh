#!/bin/sh
# Daemons that change files without pause, even while those are being removed. Each stops by itself,
# in case the hunter fails.
set -eu
. "$(dirname "$0")/helpers.sh"

fill_spool='mkdir spool; for i in $(seq 0 49); do : > spool/job$i; done'

# Takes what the daemon does over and over, and what it does first.
write_daemon() {
  echo "${2-}
i=0; while [ \$i -lt 2000000 ]; do i=\$((i+1)); $1; done" > app/work
}

hunt_quickly() {
  expect_exit 0 "$PROGRAM" -q --repeats 2 --settle 50ms app order -- sh
}

begin "a busy daemon that holds a lock"
echo > app/db.lock
write_daemon 'true > spool/job$((i%50))'
add serve "$fill_spool
exec 9< db.lock; flock 9; sh work 2> /dev/null &"
add check 'flock -n db.lock true'
hunt_quickly
expect_only_cause 2 "serve (#1)" 'process `sh work`, holding a lock on ./db.lock' "51 other leftovers"

begin "a busy daemon's folder"
write_daemon 'true > spool/job$((i%50))'
add serve "$fill_spool
sh work 2> /dev/null &"
add check 'test ! -e spool'
hunt_quickly
expect_only_cause 2 "serve (#1)" './spool: new folder' "1 other leftover"
