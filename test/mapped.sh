#!/bin/sh
# On tmpfs, a write through a mapping that has been read leaves the file's times as they were.
set -eu
. "$(dirname "$0")/helpers.sh"

if ! command -v python3 > /dev/null || ! memory=$(mktemp -d /dev/shm/mapped.XXXXXX); then
  echo "it needs python3 and /dev/shm" > "$SKIP_FILE"
  exit 0
fi
trap 'rm -rf "$memory"' EXIT

begin "a file that's changed through a mapping"
echo 1 > app/counter
head -c 10000000 /dev/zero > app/large  # By the time that this is copied, counter isn't brand new.
for n in $(seq 9); do cp app/large "app/large$n"; done
python=$(python3 -c 'import sys; print(sys.executable)')
add polluter "'$python' -c 'import mmap, os; mmap.mmap(os.open(\"counter\", os.O_RDWR), 0)[0] += 1'"
add victim 'grep 1 counter'
expect_exit 0 env TMPDIR="$memory" "$PROGRAM" --repeats 2 app order -- sh
says "./counter: contents changed"
