# Reviews

## 2027-01-07, at cf7b7a2

I read the code and ran the built program, as root. I tried odd names, orders and times, deleted
scratch folders, daemons that hold locks or keep writing, git checkouts, variables, `--home`,
`nohup`, 200 GB sparse files, and many or deep leftovers. `--max-time` held with an order from a
stalled pipe, with a victim that floods its output, and at 285 drawn deadlines in a hunt with a
setup, `--home`, git and a lock. I didn't try reused IDs or files closed to their owner.

Unless it says otherwise, each case is `pollution-hunter app order -- sh {}`, where the order lists
the scripts `a` and then `v`.

### Bugs, worst first

**1. Git in a worktree that lies inside the project changes the real repository.**
- Input: `app` is a repository, in which `git worktree add .worktrees/f` has been run. `a` is
  `git -C .worktrees/f commit --allow-empty -m x; touch x`, and `v` is `test ! -e x`.
- Right: the real repository is unchanged, and no trial sees another's commits (NOTES.md, rule 9).
  README.md's limit is for a deeper `.git` that leads *out of* the project. This one leads to
  `app/.git/worktrees/f`.
- Seen: the real branch `f` went from 1 commit to 21. The report was the usual one, with no warning.

**2. A URL in a variable is corrupted.**
- Input: `DATABASE_URL=sqlite:///$PWD/app/test.db`, so with four slashes, which is the usual way to
  give SQLite a full path. Both tests open that database and create the same table.
- Right: tests get a URL that's still valid and names the copy, and the report is POLLUTED with
  `./test.db: new file`, as it is with `sqlite:///test.db`.
- Seen: tests got `sqlite:/…/project/app/test.db`, with one slash, and the report was FAILS ALONE.
  `file://` and `unix://` lose their slashes too.
- A host's name is also taken for a path, if the project is a top-level folder of that name, as
  `/app` often is in a container. With the project at `/NAME`, `API=http://NAME:8000/v1` became
  `http:/…/project/NAME:8000/v1`. It should be left alone.

**3. A daemon that's busy writing in a new folder ends the hunt with no report.**
- Input: the project has an empty `db.lock`, `v` is `flock -n db.lock true`, and `a` is
  ```sh
  mkdir spool
  flock db.lock sh -c 'i=0; while :; do i=$((i+1)); : > spool/job$((i%50)); done' &
  ```
- Right: POLLUTED, with the process that holds the lock as the CAUSE. That's the spec's main case.
- Seen, in 3 of 3 hunts: exit code 2 after 41 trials, nothing on standard output, and
  `"…/app/spool": the folder isn't empty`. It also happened with no lock, where the new folder was
  the cause. Daemons that paused for 1 ms or more between files were hunted correctly.

**4. One deep leftover folder makes a hunt take minutes.**
- Input: `a` is `mkdir -p $(printf 'd/%.0s' $(seq 1000)); touch x`, as a test of a recursion limit
  or a runaway copy might leave, and `v` is `test ! -e x`.
- Right: seconds. The hunt has 41 trials, and running `a` and then `rm -rf d` takes 0.1 s.
- Seen: the right report after 139 s. At a depth of 3,000 it had done 21 trials after 280 s, and
  `--max-time 15s` ended after 30 s.

**5. `--max-time` can end with exit code 2 and no report, if a leftover process holds a file lease.**
- Input: `--max-time 12s`. The project has a file `f`, and `v` is `timeout 0.2 cat f`. `a` leaves a
  process that ignores SIGIO, takes a write lease on `f` (`F_SETLEASE`, `F_WRLCK`) and sleeps.
- Right: the POLLUTED paragraph, the OUT OF TIME line and exit code 3, as with `--max-time 5s`.
  With `--max-time 100s` it finishes, and names the process.
- Seen, with 9s, 12s, 15s and 20s: just at the deadline, exit code 2, nothing on standard output,
  and `"…/app/f": it's busy`.

### For the owner to decide

- **"Each of these 2 is enough" may not be so.** If `a` is `touch A B C`, and `v` fails when C is
  there or both A and B are, the report says that of C and B, though B does no harm without A. If
  `v` fails on any two of three files, it says so of two, though neither is enough. Removing what's
  named does cure it. Should the heading say "remove all of these"?
- **Many leftovers in a folder that isn't new are tried one by one.** If `v` needs an existing
  `uploads/` to be empty, 100 files there took 736 trials, and were all listed. With 1,000 in
  `$TMPDIR`, I stopped it after 3,312 trials and 280 s. Should such a crowd be tried as one too?
- **README.md's Go example writes to the real home if `GOPATH` is set.** With `GOPATH=$HOME/go` and
  `--home go/pkg/mod`, a test's `touch $GOPATH/pkg/mod/x` made that file in the real folder, of
  which there was a copy. It's within the limit for a variable that names an uncopied part of the
  home, but nothing warns of it.
- **`XDG_CONFIG_HOME` is unset even if `--home` copied what it names.** So a test that needs its
  settings there FAILS ALONE. NOTES.md says that it's unset, but README.md says that variables
  follow the copy.
- **A clean checkout looks changed to git's plumbing.** A victim that runs
  `git diff-index --quiet HEAD` passes in the real project, and FAILS ALONE in the copy.
