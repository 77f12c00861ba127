#!/bin/sh
# The hunter's own work holds up the victim. slow/removal.sh has the case of a slow removal.
set -eu
. "$(dirname "$0")/helpers.sh"

# It takes seconds to read the disk image, by when the lock has been released.
begin "a lock that's released while the hunter compares files"
echo > app/db
add serve 'truncate -s 10G ~/disk.img; exec 9< db; flock 9; sleep 0.8 &'
add victim 'flock -n db true'
expect_exit 0 "$PROGRAM" --repeats 2 --settle 10ms app order -- sh
says 'process `sleep 0.8`, holding a lock on ./db'
never_says disk.img
