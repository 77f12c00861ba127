# Shared by the scripts in this folder, which each start in an empty folder with the built program
# in $PROGRAM. A sample project is a folder of shell scripts, one for each test.

here=$(pwd -P)
mkdir scratch real-home
export TMPDIR="$here/scratch" HOME="$here/real-home"

die() {
  echo "$case_name: $*"
  tail -n 40 out err
  exit 1
}

# Starts a case, with an empty project and an empty order.
begin() {
  case_name=$1
  rm -rf app outside
  mkdir app outside
  : > order
}

# Adds a test to the project and to the order.
add() {
  printf 'set -e\n%s\n' "$2" > "app/$1"
  echo "$1" >> order
}

# Adds that many tests which do nothing.
add_harmless() {
  for _ in $(seq "$1"); do add "harmless$(wc -l < order)" true; done
}

folder_state() {
  (cd "$1" && ls -lAR --time-style=full-iso . && find . -type f -exec cksum {} +) | cksum
}

# Whatever the verdict, a hunt leaves nothing behind. Each test's processes have its HOME.
expect_tidy() {
  [ -z "$(ls -A scratch)" ] || die "scratch folders remain: $(ls -A scratch)"
  [ -z "$(ls -A real-home)" ] || die "the real home was changed"
  for variables in /proc/[0-9]*/environ; do
    if grep -qsF "HOME=$here/scratch/" "$variables"; then die "a process remains: $variables"; fi
  done
}

# Runs a command, which has to exit with the given code and leave the project as it was.
expect_exit() {
  expected_code=$1
  shift
  state=$(folder_state app)
  code=0
  "$@" > out 2> err || code=$?
  [ "$code" = "$expected_code" ] || die "expected exit code $expected_code, but got $code"
  [ "$state" = "$(folder_state app)" ] || die "the project was changed"
  expect_tidy
}

# Hunts in the project. Takes the expected exit code, and then any options.
hunt() {
  expected_code=$1
  shift
  expect_exit "$expected_code" "$PROGRAM" --repeats 3 "$@" app order -- sh {}
}

# Runs one of these hunts, which has to leave the folder `outside` as it was too.
sparing_outside() {
  outside_state=$(folder_state outside)
  "$@"
  [ "$outside_state" = "$(folder_state outside)" ] || die "a real file outside the project changed"
}

# Compares the whole report with its input.
expect_whole_report() {
  diff - out || die "expected another report"
}

# Prints how a report begins if one test and one leftover fail a victim that's called check. Takes
# the repeats, that test and the leftover's line.
one_cause() {
  cat <<END
POLLUTED: check passes alone, and fails after this test:
  $2
    failed $1 of $1 runs with it, passed $1 of $1 without it

CAUSE:
  $3
    left by $2
    failed $1 of $1 runs with it, passed $1 of $1 without it
END
}

# Compares the whole report with such a one, for a victim that exits with 1 and prints nothing.
# Takes the same, and then any count of other leftovers, such as "2 other leftovers".
expect_only_cause() {
  expect_whole_report <<END
$(
  one_cause "$1" "$2" "$3"
  if [ $# = 4 ]; then printf '\n%s\n' "$4 needn't be removed for it to pass."; fi
)

When it failed, it exited with 1.
END
}

expect_not_reproduced() {
  expect_whole_report <<'END'
NOT REPRODUCED: check passed every run, alone and after the whole order.
The failure may be rare (try more --repeats), or need the tests to share one process.
END
}

# For a report that differs from hunt to hunt. Takes a shell pattern for its first cause's line.
expect_first_cause() {
  case $(grep -m 1 -A 1 '^CAUSE' out | tail -n 1) in
    "  "$1) ;;
    *) die "expected the cause: $1" ;;
  esac
}

# The file `strangers` lists processes that aren't the hunter's.
expect_strangers_alive() {
  for pid in $(cat strangers); do
    grep -q '^State:.*sleeping' "/proc/$pid/status" || die "stranger $pid was killed"
  done
}

await() {
  for _ in $(seq 600); do
    if eval "$1"; then return; fi
    sleep 0.05
  done
  die "gave up waiting for: $1"
}

says() {
  grep -qF -- "$1" out || die "expected the report to say: $1"
}

never_says() {
  if grep -qF -- "$1" out; then die "expected the report not to say: $1"; fi
}

complains() {
  grep -qF -- "$1" err || die "expected the error: $1"
}

out_of_time="OUT OF TIME: the hunt didn't finish. Give it a longer --max-time."
