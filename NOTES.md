# Notes

## Open questions about the spec
- **What does "private temporary folder" cover?** We take it to be `$TMPDIR`. A test that writes to
  `/tmp` by name, or to a database, reaches the real one, and no trial can clean that up. The hunter
  reports it when it notices.
- **Is a test that hangs a failure?** We say yes, since waiting for a leftover lock is how many
  victims fail. That takes a time limit, which the spec doesn't give: see `--timeout`.

## Rules that must always hold
1. A test or a leftover is blamed only if my test failed every time with it and passed every time
   without it, at least twice each, with everything else the same.
2. A random failure is called random, and a failure that takes several tests names them all.
3. The hunter never signals a process that its own runs didn't start, even if an ID is reused.
4. Every trial starts clean: no file or process from one trial is there in the next.
5. The hunter never changes my project, my home folder or anything else outside its scratch folders.
6. When the hunt ends, even by Ctrl-C, none of its processes or scratch folders remain.
