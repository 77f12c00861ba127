# Notes

## Rules that must always hold
1. A test, a leftover or a folder is blamed only if my test failed every time with it and passed
   every time without it, `--repeats` times each, with everything else the same. So, within
   README.md's limits on late processes, a test that only lets time pass for another's process is
   never blamed, nor said to have left anything.
2. A failure that takes several tests names them all. A random failure is called random, and within
   those same limits, one that a late process causes every time after the whole order isn't.
3. The hunter never signals a process that its own runs didn't start, even if an ID is reused.
4. Every trial starts clean, from just what was copied and what the setup left, and that is never
   blamed. No file or process from one trial is there in the next, nor anything that git did in it.
5. The hunter never changes my project, my home folder or anything else outside its scratch folders.
   Nor does a test that writes to what `--home` copied, even through its links. Git, run in the
   copy, never changes the repository that my project belongs to, one that's in my project, or their
   worktrees. README.md gives the limits, for a path that goes on from where a link leads, a `.git`
   below the top and a push.
6. When the hunt ends, even by Ctrl-C or SIGTERM, none of its processes or scratch folders remain.
7. No test is started once the time is up.
8. Pointing a word or a variable at the copy changes only its paths into what was copied.
9. The report says that my test still failed with every leftover removed only if that's so.

## Other rules that a user would notice

### Tests and their folders
- Blank lines in the order are skipped. A name may be listed twice, and `--victim` means its last
  line. A report numbers tests by their place in the order.
- A test fails if it exits with anything but 0, is killed, times out or can't be started. An earlier
  test's failure doesn't stop a trial. A victim that can't be started even alone is an error.
- Scratch folders are `/tmp/hunt.scratch-*`, or else are in `$TMPDIR/hunt.scratch`, which the last
  hunt to end removes. If that's a link or another user's, the hunt is refused. So two users who
  hunt at once can share /tmp, but no other temporary folder.
- The victim's output and errors go to one pipe, of which the last 4 KB are kept, so they never take
  more than 16 MB. Its end isn't delayed by a process that holds the pipe. Other tests' are dropped.
- Tests get /dev/null as their input, and no terminal. The `XDG_*_HOME` variables are unset.

### The copy, and paths into it
- The project is copied once, when the hunt begins, so later edits don't count. It's refused if the
  temporary folder is inside it.
- The copy has the name of the project's folder, with links resolved. Nothing else is beside it.
- The copy keeps modes, times, named pipes and both kinds of link. It drops owners, extended
  attributes, files' set-ID bits, sockets and devices. Long runs of zeros become holes.
- A full path is pointed at the copy even if only the setup will make it, but not if it climbs out
  again by `..`. What's written through a project's link to somewhere else isn't tracked.
- A word of the command is treated as a variable's value is, and so is what follows its `=`.
- In a URL, exactly two slashes after the scheme begin a host. With three or more, the path is
  pointed at the copy. The scheme, the number of slashes and whatever follows the path are kept.
- In a list, a colon followed by a full path ends a URL, as in `http://host:80:/app` or
  `http://host/v1:/app`. Straight after a host's name it doesn't, as in `ssh://host:/app`.
- A value that begins like `//app:8000` or Bazel's `//app:test` doesn't name the folder `/app`.

### `--home` and `--setup`
- `--home` refuses a PATH that's missing, isn't below my home, is or passes through the project, or
  holds the project or the temporary folder.
- A PATH is copied once. If it is or passes through a link, what that leads to is copied. The
  folders on the way to it keep their modes and times. Two PATHs that lead to one thing get a copy
  each.
- A link inside a PATH that leads to an uncopied part of my home is pointed at the same place in
  `HOME`, even if nothing is there.
- If one PATH passes through a link that's inside another, that link becomes a folder. It holds the
  copy, and a link for each other name that was there.
- For the links in what `--home` copied, a folder on the way to a PATH counts as part of my home,
  even if it's a link to another disk. A link to a name in my home goes to that name in `HOME`,
  unless the name is a link to something that's copied.
- The setup has no `--timeout`, and its input is /dev/null. Any process that it leaves is killed. If
  it fails, the last eight lines of its last 4 KB are shown.
- What the setup left in the four folders is copied as the project is, so its times are kept, and
  its sockets are dropped with a line on standard error.
- If `--setup` is given twice, only the last is run.

### Git
- If the `.git` at the project's top is a file or a link that leads to a repository elsewhere, as in
  a linked worktree or a submodule, each trial gets a copy of that repository. Git sees the same
  branch, commits, tags and staged changes there, and what a test leaves in it is shown under
  `./.git`.
- A worktree, submodule or other repository inside the project uses the trial's copy of its
  repository, if that's in the project too. So a commit in `.worktrees/f` is shown under `./.git`.
- Any folder in the project that has `HEAD`, and either `commondir` or both `objects` and `refs`, is
  taken for one of git's, even if it's only a test's data.
- No repository in the copy has a record of a worktree outside the copy, or a `core.worktree` other
  than a plain relative path that stays in it. A link in one that leads out of the project is
  replaced by what it leads to, unless it's a hook or leads to a file that `--home` copied. That
  goes for an ordinary `.git` folder too. Borrowed objects (alternates) are read where they are,
  unless they've been copied.
- The project's own repository stays where it is, if it's in the project and `.git` is a link or a
  relative path to it. So does any other that's in the project. If a linked worktree has reftables,
  what it shares with the others is in `./.git/shared`.
- `GIT_DIR` and git's other variables that name a part of a repository are unset, and git doesn't
  look for one above the scratch folders.

### Processes and pauses
- Files and processes are compared after each test when the guilty tests are replayed. Trials that
  only bisect the order skip that, as it couldn't change their result.
- Before it compares them, the hunter lets a process that's still starting come to rest or do 20 ms
  of work, even with `--settle 0s`, so that it's named by the program that it runs. That wait lasts
  half a second at most.
- If there's a second hunt, with `--settle 0s`, its report is the one that's given.
- Each test is timed in the whole order. While a leftover process is running, a trial pauses in
  place of the tests that it leaves out, for up to 5.5 s at a stretch. With no such process it never
  does.
- If a guilty test leaves a process, the whole order is run `--repeats` more times, and one pass
  makes the failure random. If shorter trials disagree, it has to fail more than four times
  `--repeats` in all, and they're then tried with longer pauses, with none, or with the
  pause that has taken a suspect's place.
- After a guilty test that leaves a process, another is only blamed if a pause of twice its length
  can't take its place. If it leaves nothing by itself, the pause is the whole limit.
- In the trials that convict a test, a pause takes its place for as long as it has just taken, up to
  5.5 s. If longer pauses are being tried, it may be longer.
- What a process does late is left by the test that started it. A file that it keeps changing is
  also said to be left by the other guilty tests that run meanwhile.
- If a process does its harm while the victim runs, the report names what it did, provided that the
  victim still fails when it starts later. Otherwise it names the process.
- A process that a test asks an existing service to start isn't the hunter's, so it's neither
  tracked nor killed. One that's the hunter's but can't be killed within 30 s ends the hunt.

### Leftovers and causes
- Times and owners aren't compared. All that has changed about one path is one leftover, and so is a
  deleted folder, or a process with its descendants. Removing a new folder removes its contents.
- Leftovers are removed just before the victim runs. A process is killed with SIGKILL. The victim
  always waits as long as the slowest removal so far, so nothing is blamed for being slow to remove.
- While a process is running, a new folder is removed by moving it out of the four folders, so one
  that's working inside it carries on. If a process dies for want of that folder, the folder may be
  named as a second cause. What a process changes again while it's being undone is left as it is.
- If a guilty test leaves a process, and the victim passes once it's held up to compare or remove
  files, the whole order has to fail more than four times `--repeats`. Then only processes are
  tried, and the report says so.
- A path or a command that's left in every run is matched exactly. Any other name is matched by the
  beginning and end that such names in its own folder have had in every run, up to one of `._-=:` or
  a space. Folders whose own names vary count as one, if they're side by side.
- One test's leftovers whose names differ only in a part that varies between runs are tried as one.
- Before it says that the victim failed with every leftover removed, the hunter runs one more trial.
  That kills every process, compares the files again, and removes all changes, whatever their names.
- Where more than ten leftovers in a new folder would have to be removed, those in its subfolders
  count too, and so does each of those that are tried as one. The deepest new folder that does as
  well is named. If the victim still fails without the folder, they're named themselves. If a few
  others in it would do instead, they're another cause.
- What's in a named folder isn't counted among the "other leftovers".
- If several tests each pollute the victim by themselves, the earliest is named, and the report says
  that there's more to find.
- Pollution that only sometimes fails the victim is reported as random, with its counts.

### Running out of time
- `--max-time` counts from the hunter's start, so it covers waiting for an order that comes from a
  pipe, the copying, the setup, every pause and any second hunt. A test that `--max-time` cuts off
  has neither passed nor failed, and its trial doesn't count.
- A hunt has finished in time if its last test has, or if an error such as a failed setup has ended
  it, however long cleaning up then takes.
- If cleaning up fails once the time is up, standard error says so, and the report is still OUT OF
  TIME, with exit code 3. An interrupt ends the hunt with no report.
- Before OUT OF TIME, causes are numbered as if there were no others, though a longer hunt may find
  more. If nothing has been found, that line is the whole report.
- For OUT OF TIME, a cause is found once it has had all its repeats, and the guilty tests once the
  victim has then passed alone again. Either is dropped if later trials overturn it, and is left out
  while the whole order is repeated because the victim passed when it was held up. If causes are
  sought again, with longer pauses or because a name has turned out to vary, the first that's found
  replaces the earlier ones.
