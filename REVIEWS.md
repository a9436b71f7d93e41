# Reviews

## 2027-01-07, of commit 60c66f0
One bug was found.

### Bug: names that differ only in trailing spaces become one test, and a break passes as flaky
Two cases of a test that's named for its input, here the empty string and a space:

    $ printf '1 passed rejects \n1 passed rejects  \n2 passed rejects \n2 failed rejects  \n' | streaks db add
    added 4 results of 1 test
    $ streaks db build 2
    mixed rejects
    $ streaks db triage 2
    flaky, began at build 2, last seen at 2: rejects
    0 new, 0 maybe-new, 0 worse, 0 old, 1 flaky, 0 stale, 0 fixed, 0 untested

**The right answer** is two tests, one passed and one failed, and a `new` failure with exit code 4.
README.md says that a name is the rest of the line. NOTES.md says that names are compared byte by byte,
and that a build is mixed exactly when the test both passed and failed.

**The program** exits with 0, and still does after two more builds like build 2. `history 'rejects '`
says that no test has that name. A trailing tab or a second CR is lost in the same way. A test in
src/batch.tests expects blanks around a name to go, so this may be meant, but no document allows it.

### For the owner to decide
Each of these was seen. They look deliberate or outside the rules, but could hurt a user.
1. **A sealed file that's replaced by another sound one goes unnoticed.** Add `1 passed a`, then
   `2 failed a`, and copy the first file over the second. `check` passes, and `began a` says
   `not failing`. README.md warns against such a copy, but doesn't list it as a loss that can't be noticed.
2. **Losing the marker along with the newest file** gives the same two answers. README.md lists this.
3. **A late failure may never raise an alarm.** `triage 2` exits with 0 while `a` is untested. Once
   `2 failed a` and `3 failed a` arrive, `triage 3` calls it `old`, with 0. The owner has accepted this.
4. **A cut line is only refused at the end of a file.** If `cat` joins `2 passed lo` to another job's
   `2 failed pay`, a passing test `lo2 failed pay` is stored for good. `triage 2` exits with 0.
5. **`add` doesn't notice a damaged file until it merges it.** With the only file cut to 10 bytes,
   `merge` exits with 0, and so do the next seven adds. `check` reports it at once.
6. **With `--trim t/`, storing `a` changes what `a` means.** If `t/a` is failing and `a` passes,
   `began a --trim t/` says `not failing: a`. See the first question in NOTES.md.
7. **Two names can look alike,** though their bytes differ. `a` with a zero-width space after it isn't
   quoted, and nor is either spelling of `café`.
8. **A sealed file that's a link out of the store's folder is denied,** with exit code 3 and advice about
   package.stet that a user can't follow. A link to the whole folder works.

### What was tried, and held
- 28,800 queries on 400 random stores matched a separate model, written from the documents and tickets.
  They covered all five queries and their options, late and repeated batches, merges, builds up to
  2^63 - 1, files of several blocks, and names with quotes, controls, dashes and repeated prefixes.
- Three writers and a reader ran at once, with 583 kills. None of 1,273 reported batches was lost, no
  batch was partial, and the store never looked damaged. 64 busy readers didn't hold up an add.
- Every flipped bit and every cut of three small sealed files and the marker was reported, and so was
  the loss of each sealed file.
- Linked and nested stores, odd paths, other files in the folder, input from pipes and links, the same
  input twice, the program piped into itself, a full or closed output, and bad options.
- 50,000 tests on 1,000 builds, as two interleaved batches, newest first: under 5 s an add, and 0.3 s a
  query or merge. Three million streaks of one test, a 30 MB name, and 1,000 names that only repeat
  PREFIX each took under a second.

Power cuts, a failing disk and stores shared by several users weren't tried.

## 2027-01-07, a second review, of commit 3755b95
This looked where the first didn't. One small bug was found, which loses no results.

The first review's bug is still there, and affects leading spaces too: `1 passed  a` and `1 failed a`
give `mixed a`.

### Bug: a store whose path ends in `/.` is refused, with the exit code for damage
A script gets such a path from `"$root/$folder"` when the folder is `.`.

    $ echo '1 failed a' | streaks db add
    added 1 result of 1 test
    $ streaks db/. check
    streaks: "(an invalid path, such as one with a name that's empty, . or .., or contains a slash)": the path or the operation is invalid

**The right answer** is `1 test, 2 streaks, 1 file, 35 bytes`, with exit code 0, since `db/.` is the
folder db. `db/`, `db/./`, `db/sub/..` and a lone `.` all work.

**The program** exits with 3, which README.md keeps for a damaged store or a failing disk. So do `add`,
`began` and `merge`. `streaks new/. add` makes the folder, and then fails in the same way.

### For the owner to decide
Each of these was seen. They look deliberate or outside the rules, but could hurt a user.
1. **A test that always passes on some rerun never raises an alarm.** After a pass on build 1, `a`
   failed nine runs in ten on each of builds 2 to 100. All 99 triages exit with 0, and the last still
   calls it `flaky`, since mixed builds don't count toward the three `failed` ones.
2. **One mistyped build number hides failures from `began` for good.** With `1 passed a`, `2 failed a`,
   `3 failed a` and `20270107 passed a`, `began` lists nothing, and a result can't be taken back.
   `began a --at 3` and `triage 2` still find the failure.
3. **A build that lost nearly all its jobs doesn't stop a release.** If one test of 50,000 ran,
   `triage` prints `49999 untested`, and exits with 0, as README.md says it will.
4. **`add` doesn't always notice that its input changed as it was read.** A file of 50,000 results for
   build 1 was rewritten in place with as many for build 2, while a read was delayed. `add` stored 1,280
   of the old and 48,720 of the new, and exited with 0. A line that's appended meanwhile is left out
   without warning. A file that's emptied meanwhile is refused.
5. **A merged file's mode goes by the umask of whoever merges.** Files that were set to 0600 come back as
   0644. Under `umask 077`, a merge leaves the whole history at 0600, which would shut out other users.
6. **A failing disk under an input file gives exit code 1,** as bad input does, where README.md gives 3
   for a failing disk. Nothing is stored, but a script that only retries on 3 would drop that batch.

### What was tried, and held
- A failing disk: 3,422 runs, each with an error, an early end of file or SIGTERM injected by strace, at
  each file call in turn of a first add, an add that merges, merges and four queries. No fault in the
  store lost a reported batch, stored part of one or gave a wrong answer, and the next add and merge
  always cleared up. A real limit on file size was handled as well.
- Backups and README.md's steps for carrying on without one: 300 stores, with killed merges, 846 restores
  and 3,426 losses of one to three files. Every loss of results was reported, and the steps always worked.
- 500 adds at once, each allowed 32 open files. A lock held for 12 s, signals while `add` reads, a copy
  of a store by hard links, and a marker that's a folder, a pipe or a link.
- Stores and tests that are named like commands or options, a NUL in a name, other spellings of the
  store's path, and standard input that's closed, a folder or partly read.
- 50,000 input files in one add took 0.4 s. 1,500 adds of 50,000 tests, with 20 renamed on each build,
  took at most 0.15 s each, and queries then took under 0.05 s, with `--trim` or without.

Real power cuts and a second user weren't tried. A trace of `add` shows each file and its folder being
synced before the report, and before any file is removed.
