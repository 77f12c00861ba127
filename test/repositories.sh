#!/bin/sh
# However a project is tied to its repository, git sees the same in the copy as in the project, and
# nothing that it does there reaches the real one or the next trial.
set -eu
. "$(dirname "$0")/helpers.sh"
. "$(dirname "$0")/git_helpers.sh"

cat > look <<'END'
set -e
git symbolic-ref -q HEAD || git rev-parse HEAD
git for-each-ref
git log --format=%H
git reflog --format=%gs
git stash list
git diff --cached
git --no-optional-locks status
git config test.mode || true
git hook run --ignore-missing post-commit 2>&1
test "$(git rev-parse --show-toplevel)" = "$(pwd -P)"
END

# It only passes if it finds what's expected, and then it changes all that it can.
cat > vandal <<END
set -ex
sh "$here/look" > "\$TMPDIR/seen"
diff "$here/expected" "\$TMPDIR/seen"
git init
git worktree repair || true
for tree in \$(git worktree list --porcelain | sed -n 's/^worktree //p' | tail -n +2); do
  git worktree remove --force "\$tree" || true
done
git config test.mode on
echo more >> file
git stash
git commit --allow-empty -m more
git tag v9
git checkout -b other
git gc --prune=now
git clean -fdx
END

worktree() {
  repository outside/main
  git -C outside/main worktree add -q "$@" ../../app
}

# Takes any variables for the hunter.
expect_own_repository() {
  echo stashed >> app/file
  git -C app stash -q
  echo staged >> app/file
  git -C app add file
  touch app/untracked
  hunt_as_vandal "$@"
}

begin "a linked worktree, beside another, while the main one is busy"
worktree -b feat
git -C outside/main worktree add -q ../sibling
git -C outside/main bisect start HEAD > /dev/null
git -C outside/main commit -q --allow-empty -m second
git -C outside/main rev-parse HEAD > outside/main/.git/MERGE_HEAD
touch outside/main/.git/index.lock
git -C app update-ref refs/worktree/mine HEAD
expect_own_repository

begin "a linked worktree with no branch, whose hook is a link"
worktree --detach
printf '#!/bin/sh\ncat "$(dirname "$(readlink -f "$0")")/file"\n' > outside/main/hook
chmod +x outside/main/hook
mkdir -p outside/main/.git/hooks
ln -s ../../hook outside/main/.git/hooks/post-commit
expect_own_repository

begin "a linked worktree with settings of its own"
worktree -b feat
git -C app config extensions.worktreeConfig true
git -C app config --worktree core.worktree "$here/app"
git -C outside/main config --worktree test.mode main
expect_own_repository

begin "a linked worktree of a bare repository, inside which it lies"
repository outside/main
git clone -q --bare outside/main outside/bare
git -C outside/bare worktree add -q feat
rmdir app
ln -s outside/bare/feat app
expect_own_repository

# Git before 2.45 has no reftables, so this only tries the layout that they call for.
begin "a linked worktree that seems to have reftables"
worktree -b feat
mkdir -p outside/main/.git/worktrees/app/reftable
expect_own_repository

begin "a hunt that git has started, as from a hook"
worktree -b feat
own=$here/outside/main/.git/worktrees/app
expect_own_repository GIT_DIR="$own" GIT_INDEX_FILE="$own/index" GIT_WORK_TREE="$here/app" \
  GIT_COMMON_DIR="$own/../.." GIT_OBJECT_DIRECTORY="$own/../../objects" \
  GIT_CONFIG="$own/../../config"

begin "a submodule"
repository outside/library
repository outside/main
git -C outside/main -c protocol.file.allow=always submodule -q add ../library library
rmdir app
ln -s outside/main/library app
expect_own_repository

for store in outside/store app/store; do
  begin "a separate git folder, $store"
  repository app --separate-git-dir "$store"
  echo store > "$store/info/exclude"
  git -C app config core.worktree "$here/app"
  expect_own_repository
done

for store in ../outside/store store; do
  begin "a link to $store"
  repository app
  mv app/.git "app/$store"
  ln -s "$store" app/.git
  echo store > app/.git/info/exclude
  expect_own_repository
done

begin "a link to a file that names the repository"
repository app --separate-git-dir outside/store
rm app/.git
printf 'gitdir: ../outside/store\r\n' > outside/pointer
ln -s ../outside/pointer app/.git
expect_own_repository

begin "a repository that borrows objects by a relative path"
repository outside/main
git clone -q --shared --separate-git-dir outside/store outside/main app
echo ../../main/.git/objects > outside/store/objects/info/alternates
expect_own_repository

begin "a .git folder made of links, one of which leads nowhere yet, and one in a circle"
repository app
for part in config objects refs; do mv "app/.git/$part" outside; done
for part in config objects refs packed-refs; do ln -s "../../outside/$part" app/.git; done
ln -s . outside/objects/again
ln -sf refs/heads/main app/.git/HEAD
expect_own_repository

begin "an ordinary checkout that has a linked worktree"
repository app
git -C app worktree add -q ../outside/linked
expect_own_repository

begin "a project with no .git, and a temporary folder in the repository around it"
git init -q .
add victim '! git rev-parse --git-dir'
hunt 1
says "NOT REPRODUCED"
rm -rf .git

for contents in 'gitdir: ../gone' "gitdir: $here/outside" 'gitdir: .git' 'gitdir: ' other; do
  begin "a .git file that leads to no repository: $contents"
  echo "$contents" > app/.git
  add victim "cmp .git '$here/app/.git'"
  hunt 1
  says "NOT REPRODUCED"
done

for target in "$here/gone" "$here/outside" .git; do
  begin "a .git link that leads to no repository: $target"
  ln -s "$target" app/.git
  add victim "test \"\$(readlink .git)\" = '$target'"
  hunt 1
  says "NOT REPRODUCED"
done
