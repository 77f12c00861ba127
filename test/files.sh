#!/bin/sh
# Each kind of leftover file, from real tests.
set -eu
. "$(dirname "$0")/helpers.sh"

# Takes what the polluter does, what the victim checks, and what the report has to say. The polluter
# leaves other files too.
hunt_among_noise() {
  begin "$1"
  mkdir -p app/data/deep
  echo one > app/data/deep/value
  echo one > app/config
  echo one > app/twin
  chmod 644 app/config app/twin
  ln -s config app/current
  add_harmless 2
  add polluter "mktemp; echo noise > \"\$HOME/noise\"; $1"
  add victim "$2"
  hunt 0
  says "  $3"
  says "left by polluter (#3)"
  says "CAUSE"
  never_says noise
}

hunt_among_noise 'mkdir -p ~/.config/app; touch ~/.config/app/rc' 'test ! -e ~/.config/app/rc' \
  '$HOME/.config/app/rc: new file'
hunt_among_noise 'mkdir build; touch build/a build/b' 'mkdir build' './build: new folder'
hunt_among_noise 'echo two > config; touch -r twin config' 'grep one config' './config: contents changed'
hunt_among_noise 'chmod 755 config' 'test ! -x config' './config: mode changed from 644 to 755'
hunt_among_noise 'ln -sf data current' 'test -f current' './current: link changed from config to data'
hunt_among_noise 'ln -f config twin' 'echo two > config; grep one twin' './twin: hard links changed from 1 to 2'
hunt_among_noise 'rm -r data' 'cat data/deep/value' './data: deleted folder'
hunt_among_noise 'rm config; mkdir config' 'cat config' './config: file replaced by a folder'
hunt_among_noise 'mkfifo "$XDG_RUNTIME_DIR/p"' 'test ! -e "$XDG_RUNTIME_DIR/p"' '$XDG_RUNTIME_DIR/p: new named pipe'
hunt_among_noise 'touch ../beside' 'test ! -e ../beside' '../beside: new file'
hunt_among_noise 'touch "$(printf "a\033b\377")"' '! ls a?b?' './a�b�: new file'

begin "a name that's random"
add polluter 'mktemp; mktemp -t cache-XXXXXX; d=$(mktemp -d); touch "$d/ok" "$d/job-$$.lock"'
add victim '! ls "$TMPDIR"/*/*.lock'
hunt 0
says 'its name varies, as $TMPDIR/tmp.*/job-*.lock'
says "CAUSE:"
says "4 other leftovers"

begin "files that are each enough"
add polluter 'touch a.lock b.lock noise'
add victim '! ls ./*.lock'
hunt 0
says "CAUSE: it passes once these 2 are removed:"
never_says noise

begin "three files, of which any two fail it"
add export 'touch A B C'
add check 'test $(ls A B C 2> /dev/null | wc -l) -lt 2'
expect_exit 0 "$PROGRAM" -q --repeats 2 app order -- sh
expect_whole_report <<'END'
POLLUTED: check passes alone, and fails after this test:
  export (#1)
    failed 2 of 2 runs with it, passed 2 of 2 without it

CAUSE: it passes once these 2 are removed:
  ./C: new file
    left by export (#1)
    failed 2 of 2 runs with it, passed 2 of 2 without it
  ./B: new file
    left by export (#1)
    failed 2 of 2 runs with it, passed 2 of 2 without it

1 other leftover needn't be removed for it to pass.

When it failed, it exited with 1.
END

begin "a file that fails it beside either of two others"
add export 'touch A B C'
add check 'test ! -e C || { test ! -e A && test ! -e B; }'
expect_exit 0 "$PROGRAM" -q --repeats 2 app order -- sh
expect_whole_report <<'END'
POLLUTED: check passes alone, and fails after this test:
  export (#1)
    failed 2 of 2 runs with it, passed 2 of 2 without it

CAUSE 1 of 2:
  ./C: new file
    left by export (#1)
    failed 2 of 2 runs with it, passed 2 of 2 without it

CAUSE 2 of 2: it passes once these 2 are removed:
  ./B: new file
    left by export (#1)
    failed 2 of 2 runs with it, passed 2 of 2 without it
  ./A: new file
    left by export (#1)
    failed 2 of 2 runs with it, passed 2 of 2 without it

The failure takes these causes together, so removing any one ends it.

When it failed, it exited with 1.
END

begin "one test passes on what another left"
add first 'touch seed'
add second 'if [ -e seed ]; then touch weed; fi'
add victim 'test ! -e weed'
hunt 0
says "fails after these 2 tests together"
says "./weed: new file"
says "left by second (#2)"
never_says ./seed

begin "a polluter that keeps the victim from starting"
printf '#!/bin/sh\nchmod 644 victim\n' > app/polluter
printf '#!/bin/sh\n' > app/victim
chmod 755 app/polluter app/victim
printf 'polluter\nvictim\n' > order
expect_exit 0 "$PROGRAM" app order -- ./{}
says "./victim: mode changed from 755 to 644"
says "it couldn't be started (./victim: "

begin "a victim that never starts has no output"
printf '#!/bin/sh\nrm victim\n' > app/polluter
printf '#!/bin/sh\necho all is well\n' > app/victim
chmod 755 app/polluter app/victim
printf 'polluter\nvictim\n' > order
expect_exit 0 "$PROGRAM" app order -- ./{}
says "./victim: deleted file"
never_says "all is well"

# Takes what the polluter does to the victim's program, and the cause.
expect_unstartable() {
  begin "a victim that can't be started after: $1"
  printf '#!/bin/sh\n%s\n' "$1" > app/polluter
  printf '#!/bin/sh\n' > app/victim
  chmod 755 app/polluter app/victim
  printf 'polluter\nvictim\n' > order
  expect_exit 0 "$PROGRAM" --repeats 2 app order -- ./{}
  says "  $2"
  says "it couldn't be started (./victim: "
}

expect_unstartable 'exec 3>> victim; sleep 50 &' 'process `sleep 50`'
expect_unstartable 'rm victim; ln -s victim victim' './victim: file replaced by a link to victim'
