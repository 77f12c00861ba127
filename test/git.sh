#!/bin/sh
# What tests do with git is tracked, and stays out of the real repository.
set -eu
. "$(dirname "$0")/helpers.sh"
. "$(dirname "$0")/git_helpers.sh"

begin "a commit and a tag in a linked worktree"
git init -q -b main outside/main
git -C outside/main commit -q --allow-empty -m first
git -C outside/main worktree add -q -b feat ../../app
add commit 'git commit --allow-empty -m second'
add tag 'git tag v9'
add check 'test -z "$(git tag)"'
hunt_beside_repository 0
says "  tag (#2)"
says "  ./.git/refs/tags/v9: new file"

# Writes one by hand, all but its HEAD. Takes the folder, and a line for its settings.
write_git_folder() {
  mkdir -p "$1/objects/info" "$1/refs"
  printf '[core]\n\trepositoryformatversion = 0\n\tbare = false\n\t%s\n' "$2" > "$1/config"
}

expect_setting_blamed() {
  add idle true
  add setup 'git config test.mode on'
  add check 'test "$(git symbolic-ref --short HEAD)" = feat
test "$(git rev-parse --show-toplevel)" = "$(pwd -P)"
! git config test.mode > /dev/null'
  hunt_beside_repository 0
  expect_only_cause 2 "setup (#2)" './.git/config: contents changed'
}

begin "a setting in a linked worktree, whose paths are relative"
write_git_folder outside/.git ''
mkdir -p outside/.git/worktrees/app
echo 'ref: refs/heads/main' > outside/.git/HEAD
echo 'ref: refs/heads/feat' > outside/.git/worktrees/app/HEAD
echo ../.. > outside/.git/worktrees/app/commondir
echo ../../../../app/.git > outside/.git/worktrees/app/gitdir
echo 'gitdir: ../outside/.git/worktrees/app' > app/.git
expect_setting_blamed

begin "a setting in a separate git folder"
write_git_folder outside 'worktree = ../app'
echo 'ref: refs/heads/feat' > outside/HEAD
echo 'gitdir: ../outside' > app/.git
expect_setting_blamed

# Takes the victim, which runs after a commit in a worktree inside the project.
hunt_after_inner_commit() {
  begin "a commit in a worktree inside the project, and a victim that runs: $1"
  git init -q -b main app
  git -C app commit -q --allow-empty -m first
  git -C app worktree add -q .worktrees/f
  add commit 'git -C .worktrees/f commit --allow-empty -m x; touch x'
  add check "$1"
  hunt 0
  says "  commit (#1)"
  [ "$(git -C app rev-list --count f)" = 1 ] || die "the real branch has moved"
}

hunt_after_inner_commit 'test ! -e x'
says "  ./x: new file"

hunt_after_inner_commit 'test "$(git -C .worktrees/f rev-list --count HEAD)" = 1'
says "  ./.git/refs/heads/f: contents changed"

begin "a setting in a worktree inside the project, whose paths are relative"
write_git_folder app/.git ''
mkdir -p app/.git/worktrees/f app/.worktrees/f
echo 'ref: refs/heads/main' > app/.git/HEAD
echo 'ref: refs/heads/f' > app/.git/worktrees/f/HEAD
echo ../.. > app/.git/worktrees/f/commondir
echo ../../../.worktrees/f/.git > app/.git/worktrees/f/gitdir
echo 'gitdir: ../../.git/worktrees/f' > app/.worktrees/f/.git
add export 'git -C .worktrees/f config test.mode on'
add check 'test "$(git -C .worktrees/f symbolic-ref --short HEAD)" = f
! git config test.mode > /dev/null'
hunt_beside_repository 0
expect_only_cause 2 "export (#1)" './.git/config: contents changed'
