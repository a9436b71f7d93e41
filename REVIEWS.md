# Reviews

## 2027-01-07, of commit 60c66f0
One bug was found.

### Bug: names that differ only in trailing spaces become one test, and a break passes as flaky
Two cases of a test that's named for its input, here the empty string and a space:

    $ printf '1 passed rejects \n1 passed rejects  \n2 passed rejects \n2 failed rejects  \n' | streaks db add
    added 4 results of 1 test
    $ streaks db build 2
    mixed rejects
    $ streaks db triage 2
    flaky, began at build 2, last seen at 2: rejects
    0 new, 0 maybe-new, 0 worse, 0 old, 1 flaky, 0 stale, 0 fixed, 0 untested

**The right answer** is two tests, one passed and one failed, and a `new` failure with exit code 4.
README.md says that a name is the rest of the line. NOTES.md says that names are compared byte by byte,
and that a build is mixed exactly when the test both passed and failed.

**The program** exits with 0, and still does after two more builds like build 2. `history 'rejects '`
says that no test has that name. A trailing tab or a second CR is lost in the same way. A test in
src/batch.tests expects blanks around a name to go, so this may be meant, but no document allows it.

### For the owner to decide
Each of these was seen. They look deliberate or outside the rules, but could hurt a user.
1. **A sealed file that's replaced by another sound one goes unnoticed.** Add `1 passed a`, then
   `2 failed a`, and copy the first file over the second. `check` passes, and `began a` says
   `not failing`. README.md warns against such a copy, but doesn't list it as a loss that can't be noticed.
2. **Losing the marker along with the newest file** gives the same two answers. README.md lists this.
3. **A late failure may never raise an alarm.** `triage 2` exits with 0 while `a` is untested. Once
   `2 failed a` and `3 failed a` arrive, `triage 3` calls it `old`, with 0. The owner has accepted this.
4. **A cut line is only refused at the end of a file.** If `cat` joins `2 passed lo` to another job's
   `2 failed pay`, a passing test `lo2 failed pay` is stored for good. `triage 2` exits with 0.
5. **`add` doesn't notice a damaged file until it merges it.** With the only file cut to 10 bytes,
   `merge` exits with 0, and so do the next seven adds. `check` reports it at once.
6. **With `--trim t/`, storing `a` changes what `a` means.** If `t/a` is failing and `a` passes,
   `began a --trim t/` says `not failing: a`. See the first question in NOTES.md.
7. **Two names can look alike,** though their bytes differ. `a` with a zero-width space after it isn't
   quoted, and nor is either spelling of `café`.
8. **A sealed file that's a link out of the store's folder is denied,** with exit code 3 and advice about
   package.stet that a user can't follow. A link to the whole folder works.

### What was tried, and held
- 28,800 queries on 400 random stores matched a separate model, written from the documents and tickets.
  They covered all five queries and their options, late and repeated batches, merges, builds up to
  2^63 - 1, files of several blocks, and names with quotes, controls, dashes and repeated prefixes.
- Three writers and a reader ran at once, with 583 kills. None of 1,273 reported batches was lost, no
  batch was partial, and the store never looked damaged. 64 busy readers didn't hold up an add.
- Every flipped bit and every cut of three small sealed files and the marker was reported, and so was
  the loss of each sealed file.
- Linked and nested stores, odd paths, other files in the folder, input from pipes and links, the same
  input twice, the program piped into itself, a full or closed output, and bad options.
- 50,000 tests on 1,000 builds, as two interleaved batches, newest first: under 5 s an add, and 0.3 s a
  query or merge. Three million streaks of one test, a 30 MB name, and 1,000 names that only repeat
  PREFIX each took under a second.

Power cuts, a failing disk and stores shared by several users weren't tried.
