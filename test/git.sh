#!/bin/sh
# What tests do with git is tracked, and stays out of the real repository.
set -eu
. "$(dirname "$0")/helpers.sh"
use_git

hunt_beside_repository() {
  repository_state=$(folder_state outside)
  expect_exit 0 "$PROGRAM" -q --repeats 2 app order -- sh
  [ "$repository_state" = "$(folder_state outside)" ] || die "the real repository was changed"
}

begin "a commit and a tag in a linked worktree"
git init -q -b main outside/main
git -C outside/main commit -q --allow-empty -m first
git -C outside/main worktree add -q -b feat ../../app
add commit 'git commit --allow-empty -m second'
add tag 'git tag v9'
add check 'test -z "$(git tag)"'
hunt_beside_repository
says "  tag (#2)"
says "  ./.git/refs/tags/v9: new file"

# Takes a folder to make a repository in, and a line for its settings.
make_repository() {
  mkdir -p "$1/objects/info" "$1/refs"
  printf '[core]\n\trepositoryformatversion = 0\n\tbare = false\n\t%s\n' "$2" > "$1/config"
}

expect_setting_blamed() {
  add idle true
  add setup 'git config test.mode on'
  add check 'test "$(git symbolic-ref --short HEAD)" = feat
test "$(git rev-parse --show-toplevel)" = "$(pwd -P)"
! git config test.mode > /dev/null'
  hunt_beside_repository
  expect_whole_report <<'END'
POLLUTED: check passes alone, and fails after this test:
  setup (#2)
    failed 2 of 2 runs with it, passed 2 of 2 without it

CAUSE:
  ./.git/config: contents changed
    left by setup (#2)
    failed 2 of 2 runs with it, passed 2 of 2 without it

When it failed, it exited with 1.
END
}

begin "a setting in a linked worktree, whose paths are relative"
make_repository outside/.git ''
mkdir -p outside/.git/worktrees/app
echo 'ref: refs/heads/main' > outside/.git/HEAD
echo 'ref: refs/heads/feat' > outside/.git/worktrees/app/HEAD
echo ../.. > outside/.git/worktrees/app/commondir
echo ../../../../app/.git > outside/.git/worktrees/app/gitdir
echo 'gitdir: ../outside/.git/worktrees/app' > app/.git
expect_setting_blamed

begin "a setting in a separate git folder"
make_repository outside 'worktree = ../app'
echo 'ref: refs/heads/feat' > outside/HEAD
echo 'gitdir: ../outside' > app/.git
expect_setting_blamed
