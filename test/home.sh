#!/bin/sh
# --home gives the trials copies, and nothing that's done to those reaches the real home.
set -eu
. "$(dirname "$0")/helpers.sh"

export HOME="$here/me"

# HOME is a link, as it is on some machines.
begin_at_home() {
  begin "$1"
  mkdir -p outside/me/.tool outside/me/dots/git outside/disk/go
  ln -sfn outside/me me
  for file in .tool/value dots/rc dots/git/config dots/git/ignore; do echo one > ~/$file; done
}

# Like `hunt`, but the home and the other disk have to stay as they were too.
hunt_at_home() { sparing_outside hunt "$@"; }

begin_at_home "a test changes a copy, which the setup saw first"
add polluter 'echo three > ~/.tool/value'
add victim 'test "$(echo $(cat ~/.tool/value))" = "one two"; test "$(ls -A ~)" = .tool'
hunt_at_home 0 --setup 'echo two >> ~/.tool/value' --home .tool
says '  $HOME/.tool/value: contents changed'
never_says "other leftover"

begin_at_home "a PATH that is a link, or passes through one"
ln -s dots/rc ~/.rc
ln -s ../disk ~/.cache
echo one > outside/disk/go/built
ln outside/disk/go/built ~/.tool/twin
touch outside/disk/other
chmod 750 outside/disk
touch -d @1000000000 outside/disk outside/disk/go outside/disk/go/built
add victim 'cd; test ! -L .rc; test ! -L .cache; test ! -e .cache/other; test ! -e dots
test "$(stat -c %Y .cache .cache/go .cache/go/built | uniq)" = 1000000000
test "$(stat -c %a .cache)" = 750; test .tool/twin -ef .cache/go/built
for file in .rc .cache/go/built; do grep one $file; echo two > $file; done'
hunt_at_home 1 --home ~/.rc --home "$here/outside/me/.cache/go/" --home .tool
says "NOT REPRODUCED"

for paths in '.tool .tool/git/config dots' 'dots/git .tool/git/config .tool/value .tool .tool' \
  '.tool .tool/git' '.tool/git/ignore .tool/git .tool'; do
  begin_at_home "paths that overlap: $paths"
  ln -s ../dots/git ~/.tool/git
  add victim 'cd ~/.tool
for file in value git/config git/ignore; do grep one $file; echo two > $file; done'
  hunt_at_home 1 $(printf -- '--home %s ' $paths)
  says "NOT REPRODUCED"
done

begin_at_home "links in the copy"
echo one > app/value
echo shared > outside/disk/value
ln -s "$here/app/value" ~/.tool/project
ln -s ../dots/rc ~/.tool/uncopied
ln -s ~/new outside/disk/back
ln -s ../../disk/back ~/.tool/new
ln -s ../../disk/value ~/.tool/disk
add victim 'echo two > ~/.tool/project; grep two value; cd
test ! -e .tool/uncopied; mkdir dots; echo two > .tool/uncopied; grep two dots/rc
echo two > .tool/new; grep two new; grep shared .tool/disk'
hunt_at_home 1 --home .tool
says "NOT REPRODUCED"

begin_at_home "a variable, a word and the project's links that lead into the copy"
mkdir -p app/.git/objects app/.git/refs
touch app/.git/HEAD
ln -s ~/.tool/value app/.git/description
ln -s ../me/.tool app/tool
cat > ~/.tool/victim <<END
set -ex
test "\$0" = ~/.tool/victim
test "\$SEARCH" = "$HOME/dots:\$HOME/.tool/new:$HOME/.tool2"
test tool -ef ~/.tool
test .git/description -ef ~/.tool/value
END
echo ~/.tool/victim > order
SEARCH=$HOME/dots:$HOME/.tool/new:$HOME/.tool2 hunt_at_home 1 --home .tool
says "NOT REPRODUCED"

begin_at_home "an edit to the home during the hunt reaches no trial"
name=$(printf 'a b,\377')
echo one > ~/"$name"
add victim "grep one ~/'$name'; echo two > '$HOME/$name'"
hunt 1 --home "$name"
says "NOT REPRODUCED"

begin_at_home "a PATH that leads to a device"
ln -s /dev/null ~/.history
add victim 'test ! -e ~/.history; test "$LOG" = /dev/null'
LOG=/dev/null hunt_at_home 1 --home .history
says "NOT REPRODUCED"
complains "is a socket or a device"

begin_at_home "paths that are refused"
ln -s "$here/app" ~/project
ln -s "$here" ~/all
ln -s "$TMPDIR" ~/tmp
ln -s circle ~/circle
add victim "touch '$here/outside/ran'"
for path in no_such_entry circle . "$HOME" ../disk "$here/outside/disk" project project/victim \
  all tmp; do
  hunt_at_home 2 -q --home .tool --home "$path" --setup "touch '$here/outside/ran'"
  complains "--home $path: "
  [ ! -s out ] || die "expected no report"
done
