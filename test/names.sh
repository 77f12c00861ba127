#!/bin/sh
# The copy has the name of the project's real folder, and reports show it as a dot.
set -eu
. "$(dirname "$0")/helpers.sh"

begin "a project that's called home"
mkdir outside/home
echo 'touch report.txt' > outside/home/export
echo 'test "$(basename "$(pwd -P)")" = home && test ! -e ~/check && test ! -e report.txt' \
  > outside/home/check
printf 'export\ncheck\n' > order
expect_exit 0 "$PROGRAM" -q --repeats 2 outside/home/. order -- sh
expect_only_cause 2 "export (#1)" './report.txt: new file'

# Takes the folder's name, a folder to start in, and how PROJECT is written there.
expect_name_kept() {
  begin "a project called $1, given as $3"
  rmdir app
  mkdir -p "outside/$1/inner"
  ln -s "outside/$1" app
  ln -s inner "app/link"
  add polluter 'touch marker ~/marker ../beside'
  add victim 'test "$(basename "$(pwd -P)")" = "$NAME"; test -d "../$NAME/link"; test ! -e ~/victim
test -e marker && test -e ~/marker && test -e ../beside || exit 0
echo "$(pwd -P)/marker"; exit 1'
  expect_exit 0 env -C "$2" NAME="$1" "$PROGRAM" --repeats 2 "$3" "$here/order" -- sh
  for path in ./marker '$HOME/marker' ../beside; do says "  $path: new file"; done
  says "  | ./marker"
}

for project in app app/ app/. app/inner/.. outside/shop// "$here/app"; do
  expect_name_kept shop . "$project"
done
expect_name_kept shop app .
expect_name_kept shop app/inner ..

for name in home tmp run project master .shop 'a {} *' "$(printf 'a\tb\033\377')" \
  "$(printf '%0255d' 0)"; do
  expect_name_kept "$name" . app
done
