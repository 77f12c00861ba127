# Reviews

## 2027-01-07, at cf7b7a2

I read the code and ran the built program, as root. I tried odd names, orders and times, deleted
scratch folders, daemons that hold locks or keep writing, git checkouts, variables, `--home`,
`nohup`, 200 GB sparse files, and many or deep leftovers. `--max-time` held with an order from a
stalled pipe, with a victim that floods its output, and at 285 drawn deadlines in a hunt with a
setup, `--home`, git and a lock. I didn't try reused IDs or files closed to their owner.

Unless it says otherwise, each case is `pollution-hunter app order -- sh {}`, where the order lists
the scripts `a` and then `v`.

### Bugs, worst first

**1. Git in a worktree that lies inside the project changes the real repository.**
- Input: `app` is a repository, in which `git worktree add .worktrees/f` has been run. `a` is
  `git -C .worktrees/f commit --allow-empty -m x; touch x`, and `v` is `test ! -e x`.
- Right: the real repository is unchanged, and no trial sees another's commits (NOTES.md, rule 9).
  README.md's limit is for a deeper `.git` that leads *out of* the project. This one leads to
  `app/.git/worktrees/f`.
- Seen: the real branch `f` went from 1 commit to 21. The report was the usual one, with no warning.

**2. A URL in a variable is corrupted.**
- Input: `DATABASE_URL=sqlite:///$PWD/app/test.db`, so with four slashes, which is the usual way to
  give SQLite a full path. Both tests open that database and create the same table.
- Right: tests get a URL that's still valid and names the copy, and the report is POLLUTED with
  `./test.db: new file`, as it is with `sqlite:///test.db`.
- Seen: tests got `sqlite:/…/project/app/test.db`, with one slash, and the report was FAILS ALONE.
  `file://` and `unix://` lose their slashes too.
- A host's name is also taken for a path, if the project is a top-level folder of that name, as
  `/app` often is in a container. With the project at `/NAME`, `API=http://NAME:8000/v1` became
  `http:/…/project/NAME:8000/v1`. It should be left alone.

**3. A daemon that's busy writing in a new folder ends the hunt with no report.**
- Input: the project has an empty `db.lock`, `v` is `flock -n db.lock true`, and `a` is
  ```sh
  mkdir spool
  flock db.lock sh -c 'i=0; while :; do i=$((i+1)); : > spool/job$((i%50)); done' &
  ```
- Right: POLLUTED, with the process that holds the lock as the CAUSE. That's the spec's main case.
- Seen, in 3 of 3 hunts: exit code 2 after 41 trials, nothing on standard output, and
  `"…/app/spool": the folder isn't empty`. It also happened with no lock, where the new folder was
  the cause. Daemons that paused for 1 ms or more between files were hunted correctly.

**4. One deep leftover folder makes a hunt take minutes.**
- Input: `a` is `mkdir -p $(printf 'd/%.0s' $(seq 1000)); touch x`, as a test of a recursion limit
  or a runaway copy might leave, and `v` is `test ! -e x`.
- Right: seconds. The hunt has 41 trials, and running `a` and then `rm -rf d` takes 0.1 s.
- Seen: the right report after 139 s. At a depth of 3,000 it had done 21 trials after 280 s, and
  `--max-time 15s` ended after 30 s.

**5. `--max-time` can end with exit code 2 and no report, if a leftover process holds a file lease.**
- Input: `--max-time 12s`. The project has a file `f`, and `v` is `timeout 0.2 cat f`. `a` leaves a
  process that ignores SIGIO, takes a write lease on `f` (`F_SETLEASE`, `F_WRLCK`) and sleeps.
- Right: the POLLUTED paragraph, the OUT OF TIME line and exit code 3, as with `--max-time 5s`.
  With `--max-time 100s` it finishes, and names the process.
- Seen, with 9s, 12s, 15s and 20s: just at the deadline, exit code 2, nothing on standard output,
  and `"…/app/f": it's busy`.

### For the owner to decide

- **"Each of these 2 is enough" may not be so.** If `a` is `touch A B C`, and `v` fails when C is
  there or both A and B are, the report says that of C and B, though B does no harm without A. If
  `v` fails on any two of three files, it says so of two, though neither is enough. Removing what's
  named does cure it. Should the heading say "remove all of these"?
- **Many leftovers in a folder that isn't new are tried one by one.** If `v` needs an existing
  `uploads/` to be empty, 100 files there took 736 trials, and were all listed. With 1,000 in
  `$TMPDIR`, I stopped it after 3,312 trials and 280 s. Should such a crowd be tried as one too?
- **README.md's Go example writes to the real home if `GOPATH` is set.** With `GOPATH=$HOME/go` and
  `--home go/pkg/mod`, a test's `touch $GOPATH/pkg/mod/x` made that file in the real folder, of
  which there was a copy. It's within the limit for a variable that names an uncopied part of the
  home, but nothing warns of it.
- **`XDG_CONFIG_HOME` is unset even if `--home` copied what it names.** So a test that needs its
  settings there FAILS ALONE. NOTES.md says that it's unset, but README.md says that variables
  follow the copy.
- **A clean checkout looks changed to git's plumbing.** A victim that runs
  `git diff-index --quiet HEAD` passes in the real project, and FAILS ALONE in the copy.

## 2027-01-07, second review, at 592c54e

I read the code again and ran the built program, looking where the first review didn't: names that
vary between runs, paths in the test command, submodules, and a worker that writes during the
comparison. Its five bugs aren't repeated here, and the code hasn't changed since.

These gave the right answer: files and folders closed to their owner (without root's right to ignore
modes), times in 1902 and 2400, linked pipes, a project or `$TMPDIR` replaced by a link, a hunt
inside a hunt, an order of 3,000 tests, 200 leftover processes, a victim that blocks on a lock or
pollutes itself, and a test that commits. A polluter that acts 7 times in 10 was called RANDOM in 40
of 40 hunts. Nothing was left after repeated interrupts or a closed error pipe. I only read the code
for reused IDs.

Unless it says otherwise, each case is `pollution-hunter app order -- sh {}`, where the order lists
the scripts `a` and then `v`.

### Bugs, worst first

**1. A list of paths in the test command still leads to the real project.**
- Input: `-- env DATA=$PWD/app:/usr/share sh {}`. `a` is `touch "${DATA%%:*}/x"`, and `v` is
  `test ! -e "${DATA%%:*}/x"`.
- Right: POLLUTED with `./x: new file`, and the project unchanged (NOTES.md, rule 5). The path
  follows a `=`, and README.md says that paths between colons follow the copy, and "so are the words
  of the test command". It's right with `env DATA=$PWD/app`, or if the same list is exported.
- Seen: `x` was made in the real `app`, and the report was OUTSIDE STATE. With
  `-- env PYTHONPATH=$PWD/app/src:$PWD/app/lib python3 {}`, the tests likewise imported from the
  real `lib`, and left their `cache.db` there.

**2. A Python test's temporary file is missed in one hunt in four.**
- Input: `-- python3 {}`, with `PYTHONDONTWRITEBYTECODE` unset. The project has a `helper.py` that
  does nothing. `a` is `import helper, tempfile; tempfile.mkstemp()`, and `v` is
  `import os; assert not os.listdir(os.environ["TMPDIR"])`.
- Right: the file in `$TMPDIR` is the CAUSE every time. It was in 40 of 40 hunts with `python3 -B`,
  which only keeps `a` from leaving a harmless `__pycache__`.
- Seen: NO CAUSE FOUND and exit code 1 in 10 of 40 hunts. Nine said that removing leftovers gave
  different results, and one that "it still failed with every leftover removed", which is untrue.
- It was missed in 10 of 10 hunts when the name that varies is one that other leftovers always have.
  There the project has an empty `locks`, `v` is `test -z "$(ls locks)"`, and `a` is
  `mkdir logs; touch logs/red logs/green logs/blue; touch locks/$(shuf -n1 -e red green blue)`.

**3. A daemon that holds a lock is missed if it's given a random base64 token.**
- Input: the project has an empty `db.lock`, and a script `server` that is `sleep 60`. `v` is
  `flock -n db.lock true`, and `a` is
  `flock db.lock sh server --token "$(head -c 32 /dev/urandom | base64)" &`.
- Right: that process is the CAUSE, which is the spec's main case. It is if the token goes through
  `tr / _`.
- Seen, in 4 of 4 hunts: exit code 1, and "NO CAUSE FOUND: it still failed with every leftover
  removed. Look for something that isn't tracked". Killing the one leftover does cure it.

**4. In a larger project, the files of a worker that's still writing are missed.**
- Input: the project has an empty `spool`, and 10,000 small files in `vendor`. `v` is
  `test -z "$(ls spool)"`, and `a` is `(while :; do mktemp spool/job.XXXXXX; sleep 0.05; done) &`.
- Right: a CAUSE that names the worker and its files. With both gone, `v` passes.
- Seen, in 3 of 3 hunts: exit code 1, and the same untrue "it still failed with every leftover
  removed". With 1,000 files in `vendor` and `sleep 0.02`, that was 1 hunt in 3. With no `vendor`,
  the files were named.

**5. Git in the copy can break a real worktree of a submodule.** Few tests would do this.
- Input: `app` is a repository with the submodule `sub`, and `git -C sub worktree add ../../wt` has
  been run in it. `a` is `git -C sub worktree repair; touch x`, and `v` is `test ! -e x`.
- Right: `wt` is unchanged. NOTES.md says that the copy has no record of a worktree outside it.
  README.md's limit doesn't apply, since `sub/.git` is a relative path that stays in the project.
- Seen: exit code 0, and the real `wt/.git` now named the deleted scratch folder. So `git status` in
  `wt` said "fatal: not a git repository".

**6. A harmless cache with random keys makes a hunt take 15 times as many trials.**
- Input: `v` is `test ! -e x`. `a` makes `x`, and 1,500 empty files `cache/KK/KEY`, where KEY is a
  new `uuid4().hex` and KK is its first two digits.
- Right: about 42 trials and 5 s, as when the keys are the same in each run.
- Seen: the right report after 333, 583 and 626 trials, in 29 to 72 s, and with 1,700 files after 726
  trials and 99 s. That's with tests that take almost no time. Each trial runs both.

### For the owner to decide

- **A test whose leftover is cleared before the victim's turn can be the one that's blamed.** Take
  `touch x`, `rm x` and `touch y`, and a victim that fails on either file. The report blames the
  first test and `x`, though only `y` is there in the real order. It does end with "Hunt again".
  README.md gives this limit only under late processes.
- **A leftover that signals its parent ends the hunt.** An orphan's parent is the hunter, where
  outside a hunt it would usually be init. `os.kill(os.getppid(), SIGUSR1)`, which is how some
  servers say that they're ready, killed it with no report, and both scratch folders remained. A
  SIGUSR1 from outside left a test's daemon running too. README.md warns only of `kill -9` and
  crashes.
- **Files deleted from a folder that's made again are tried one by one.** After
  `rm -rf fixtures; mkdir fixtures`, with a victim that needs all 100 of them, the hunt took 736
  trials. It's the first review's question about crowds, for deletions.
