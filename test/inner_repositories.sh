#!/bin/sh
# Wherever a repository lies in the project, and however it's tied to its worktrees, git sees the
# same in each of their copies, and nothing that it does there reaches a real one or the next trial.
set -eu
. "$(dirname "$0")/helpers.sh"
. "$(dirname "$0")/git_helpers.sh"

# It looks in each of the project's working folders, which the file `trees` lists.
cat > look <<END
set -e
for tree in \$(cat "$here/trees"); do (
  cd "\$tree"
  git symbolic-ref -q HEAD || git rev-parse HEAD
  git for-each-ref
  git diff --cached
  git --no-optional-locks status
  git config test.mode || true
  test "\$(git rev-parse --show-toplevel)" = "\$(pwd -P)"
) done
END

# It only passes if it finds what's expected, and if the working folders of one repository still
# share it. It changes all that it can.
cat > vandal <<END
set -ex
sh "$here/look" > "\$TMPDIR/seen"
diff "$here/expected" "\$TMPDIR/seen"
git -C "\$(head -n 1 "$here/trees")" tag shared
for tree in \$(cat "$here/trees"); do git -C "\$tree" rev-parse -q --verify shared; done
for tree in \$(cat "$here/trees"); do (
  cd "\$tree"
  git config test.mode on
  echo more >> file
  git commit -a -m more
  git hash-object -w --stdin < /dev/null
  git reset --hard HEAD^
  git gc --prune=now
  git worktree repair || true
) done
for tree in \$(cat "$here/trees"); do
  for other in \$(git -C "\$tree" worktree list --porcelain | sed -n 's/^worktree //p'); do
    git -C "\$tree" worktree remove --force "\$other" || true
  done
done
END

# Makes a repository of some kind. Sets `main` to a folder in which git finds it, and `trees` to its
# working folders, from the project's top.
repository_of_kind() {
  main=sub trees=sub
  repository outside/origin
  case $1 in
    top) repository app; main=. trees=. ;;
    top_apart) repository app --separate-git-dir app/store; main=. trees=. ;;
    top_linked)
      git clone -q --bare outside/origin outside/bare
      git -C outside/bare worktree add -q ../../app
      mv outside/bare app/store
      git -C app/store worktree repair 2> /dev/null
      main=. trees=.
      ;;
    top_bare) git clone -q --bare outside/origin app; main=. trees= ;;
    bare) git clone -q --bare outside/origin app/sub; trees= ;;
    nested) repository app/sub ;;
    apart)
      repository app/sub --separate-git-dir app/store
      git -C app/sub config core.worktree "$here/app/sub"
      ;;
    submodule | submodule_by_full_path)
      repository app
      git -C app -c protocol.file.allow=always submodule -q add ../outside/origin sub
      if [ "$1" = submodule_by_full_path ]; then
        git -C app/sub config core.worktree "$here/app/sub"
        echo "gitdir: $here/app/.git/modules/sub" > app/sub/.git
      fi
      ;;
    made_of_links)
      repository app/sub
      for part in config objects refs; do
        mv "app/sub/.git/$part" outside
        ln -s "$here/outside/$part" app/sub/.git
      done
      ;;
    borrowing)
      repository app/lender
      git clone -q --shared app/lender app/sub
      touch -d 2001-01-01 app/lender/.git/objects/*/*
      ;;
  esac

  # Records of outside worktrees aren't copied, which git would notice if it looked in here.
  if [ -d app/store/info ]; then echo store > app/store/info/exclude; fi
}

# Gives the repository a worktree of some kind.
add_worktree() {
  tree=$here/app/$1
  case $1 in
    outside | moved_in) tree=$here/outside/$1 ;;
    in_git_folder) tree=$(git -C "app/$main" rev-parse --path-format=absolute --git-common-dir)/$1 ;;
  esac
  git -C "app/$main" worktree add -q "$tree"
  record=$(git -C "$tree" rev-parse --absolute-git-dir)
  case $1 in
    outside) return ;;
    moved_in) cp -a "$tree" app; tree=$here/app/$1 ;;
    relative) echo "gitdir: $(realpath --relative-to="$tree" "$record")" > "$tree/.git" ;;
    by_link) echo "gitdir: $here/link/${record#"$here/app/"}" > "$tree/.git" ;;
    by_full_paths)
      realpath "$record/../.." > "$record/commondir"
      git -C "app/$main" config extensions.worktreeConfig true
      git -C "app/$main" config --unset core.worktree || true
      git -C "app/$main" config --unset core.bare || true
      git -C "$tree" config --worktree core.worktree "$tree"
      ;;
  esac
  trees="$trees ${tree#"$here/app/"}"
}

ln -s app link
failures=0
for kind in top top_apart top_linked top_bare bare nested apart submodule submodule_by_full_path \
  made_of_links borrowing; do
  for worktrees in outside 'inside relative by_link moved_in' by_full_paths in_git_folder; do
    begin "a repository that's $kind, with worktrees that are $worktrees"
    repository_of_kind $kind
    for worktree in $worktrees; do add_worktree "$worktree"; done
    [ -n "$trees" ] || add_worktree inside
    echo $trees | tr ' ' '\n' > trees
    for tree in $trees; do
      echo "staged in $tree" >> "app/$tree/file"
      git -C "app/$tree" add file
    done

    (hunt_as_vandal) || failures=$((failures + 1))
  done
done

[ $failures = 0 ]
