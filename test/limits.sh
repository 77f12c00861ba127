#!/bin/sh
# The hunter isn't allowed to write outside its scratch folders. No test can make it try, so this
# builds a program that does, under the hunter's own package.stet.
set -eu
tests=$(dirname "$0")
mkdir -p probe/src
cp "$tests/../package.stet" probe
mkdir probe/src/os
cat > probe/src/main.stet <<'END'
import ./os/children

fn main() { children.write_target() }
END
cat > probe/src/os/children.stet <<'END'
import io
import system

pub fn write_target() {
  target = Env.get("TARGET") else panic("the script sets it")
  io.open_to_write(system.any_path(target.trim())).add("written")
}
END
(cd probe && stet build src/main.stet --dev -o write)

. "$tests/helpers.sh"
checkout=$(mktemp -d /tmp/checkout.XXXXXX)
own=$(mktemp -d /tmp/hunt.scratch-XXXXXX)
trap 'rm -rf "$checkout" "$own"' EXIT

# Takes the temporary folder and a file.
write() {
  TMPDIR=$1 TARGET=$2 probe/write app order > out 2> err
}

# Takes the temporary folder, and a scratch folder that a hunt could have there.
expect_confined() {
  begin "writing with TMPDIR=$1"
  mkdir -p "$2"
  ln -s "$here/app" "$2/link"
  write "$1" "$2/file" && [ -s "$2/file" ] || die "it can't write in its scratch folder"
  for folder in app outside "$HOME" "$TMPDIR" "$checkout" "$2/link"; do
    if write "$1" "$folder/file" || [ -e "$folder/file" ]; then die "it may write in $folder"; fi
    complains denied
  done
}

expect_confined /tmp "$own"
expect_confined "$TMPDIR" "$TMPDIR/hunt.scratch/one"
expect_confined "$checkout" "$checkout/hunt.scratch/one"

begin "no other place is allowed"
sed -n 's/^ *may edit //p' probe/package.stet > out
echo '$TMPDIR/hunt.scratch, /tmp/hunt.scratch*' | diff - out || die "the limit has changed"
