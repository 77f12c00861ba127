#!/bin/sh
# Whatever a daemon keeps doing to the files that are being removed or put back, the hunt ends with
# its report. Perl makes these calls much faster than a shell can.
set -eu
. "$(dirname "$0")/helpers.sh"

if ! command -v perl > /dev/null; then
  echo "perl isn't installed" > "$SKIP_FILE"
  exit 0
fi

# Takes what the daemon does over and over, and what the victim needs.
hunt_beside_daemon() {
  begin "a daemon that runs: $1; and a victim that runs: $2"
  mkdir -p app/data/deep
  for file in db.lock state data/a data/deep/b; do echo first > "app/$file"; done
  cat > app/work <<END
alarm 50;
sub put { open(my \$file, '>', \$_[0]) or return 0; print \$file \$i; 1 }
for (\$i = 0; ; \$i++) { \$n = \$i % 50; $1 }
END
  add serve 'mkdir -p spool/inner; for i in $(seq 0 49); do : > spool/job$i; done
exec 9< db.lock; flock 9; perl work 2> /dev/null &
until grep -qa ^perl /proc/$!/cmdline; do :; done'
  add check "$2"
  expect_exit 0 "$PROGRAM" --repeats 2 --settle 50ms app order -- sh
}

failures=0
daemon='process `perl work`, holding a lock on ./db.lock'

for work in \
  'put("spool/job$n")' \
  'put("spool/inner/job$n")' \
  'chdir "spool" unless $i; put("job$n") or die' \
  'put("spool/new$n"); rename "spool/new$n", "spool/job$n"' \
  'mkdir "spool/job$n.d"; put("spool/job$n.d/a"); unlink "spool/job$n.d/a"; rmdir "spool/job$n.d"'; do
  (
    hunt_beside_daemon "$work" 'flock -n db.lock true'
    expect_first_cause "$daemon"
    says "CAUSE:"
    hunt_beside_daemon "$work" 'test ! -e spool'
    expect_first_cause './spool: new folder'
    says "CAUSE:"
  ) || failures=$((failures + 1))
done

# The last dies without its folder, which may then be a second cause.
for work in \
  'mkdir "spool"; put("spool/job$n")' \
  'unlink "state"; put("state")' \
  'put("new"); rename "new", "state"' \
  'unlink "state"; mkdir "state"; put("state/a"); unlink "state/a"; rmdir "state"; symlink "data", "state"' \
  'unlink "data/a", "data/deep/b"; rmdir "data/deep"; rmdir "data"' \
  'put("spool/job$n") or die'; do
  (
    hunt_beside_daemon "$work" 'flock -n db.lock true'
    expect_first_cause "$daemon"
  ) || failures=$((failures + 1))
done

[ $failures = 0 ]
