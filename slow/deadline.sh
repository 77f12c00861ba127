#!/bin/sh
# The time runs out while the hunter works out what to try next, among many names that vary.
set -eu
. "$(dirname "$0")/../test/helpers.sh"

# Takes a case's name, and what its guilty test does in the home folder. Once all of that has been
# removed for the first time, the victim waits until just before the limit, and passes.
expect_prompt_stop() {
  begin "$1"
  add litter "echo > '$here/outside/littered'; cd; $2"
  limit=$(($(date +%s%3N) + 60000))
  add victim "rm '$here/outside/littered' || exit 0
test -z \"\$(find ~ -type f | head -n 1)\"
echo > '$here/outside/waited'
while [ \$(date +%s%3N) -lt $((limit - 100)) ]; do sleep 0.01; done"
  hunt 3 --repeats 2 --max-time 60s
  late=$(($(date +%s%3N) - limit))
  [ -e outside/waited ] || die "the hunt didn't get far enough"
  [ $late -le 1000 ] || die "it stopped $late ms late"
}

expect_prompt_stop "many files" 'seq -f "tmp.$$x%g" 30000 | xargs touch'
expect_prompt_stop "many folders" \
  'seq -f "tmp.$$x%g" 15000 | xargs mkdir; seq -f "tmp.$$x%g/file" 15000 | xargs touch'
