# Shared by the scripts that run git, after helpers.sh. It skips the script if there's no git, and
# keeps the machine's own settings out of it.

if ! command -v git > /dev/null; then
  echo "git isn't installed" > "$SKIP_FILE"
  exit 0
fi

unset $(git rev-parse --local-env-vars)
export GIT_CONFIG_NOSYSTEM=1 GIT_AUTHOR_NAME=me GIT_AUTHOR_EMAIL=me@example.com \
  GIT_COMMITTER_NAME=me GIT_COMMITTER_EMAIL=me@example.com

# Makes a repository with a commit and a tag. Takes its folder, and then any options for git init.
repository() {
  git init -q -b main "$@"
  echo one > "$1/file"
  touch "$1/empty"
  git -C "$1" add file empty
  git -C "$1" commit -q -m first
  git -C "$1" tag v1
}

# Takes the expected exit code, and then any variables for the hunter. No real repository or
# worktree may change, whether it's in the project or outside it.
hunt_beside_repository() {
  expected_code=$1
  shift
  sparing_outside expect_exit "$expected_code" env "$@" "$PROGRAM" --repeats 2 app order -- sh
}

# Hunts with the script `vandal` as the only test, which has to pass each time. It compares what the
# script `look` prints in the copy with the file `expected`. Takes any variables for the hunter.
hunt_as_vandal() {
  (cd app && sh "$here/look") > expected 2> err || die "git doesn't work in the project itself"
  echo "$here/vandal" > order
  hunt_beside_repository 1 "$@"
  says "NOT REPRODUCED"
}
