# Notes

## Rules that must always hold
1. Every test's outcome on every build is what was reported for it, whatever order the results
   arrived in, however often, and however the files were merged. It's mixed exactly when the test both
   passed and failed, so no rerun hides a failure.
2. A failure's start is never pinned on one build when the builds before it went untested. The range
   has every build that could be to blame, and no other.
3. A build that wasn't run never counts as a flip, and never hides one.
4. The store grows with the changes of outcome, and not with the number of builds.
5. Results that were accepted survive a kill, a power cut, a failing disk and other commands that run
   meanwhile, and none of those makes a sound store look damaged, or a file replaced. One command's
   results are stored all together or not at all. No file is skipped or removed just because another's
   name covers its numbers.
6. A damaged file is reported. Once `add` has reported results, so is the loss or replacement of any
   sealed file that they depend on. None of these is read as other results or a shorter history, and no
   later add or merge makes a replaced file pass for sound. README.md lists the losses and replacements
   that can't be noticed.
7. Tests whose names differ in any byte are never stored as one, or printed alike. A printed name finds
   its test, and no name can control a terminal.
8. `--trim` changes only how names are written. An answer has the same tests in the same order, with
   the same builds and counts.
9. `triage` puts every failing test in exactly one group. A failure is never excused as flaky if it has
   three `failed` builds, and never called new if it could have begun on BASE or earlier.
10. No failure becomes old without an alarm: one that's `old` was new, maybe-new, worse or old as of
    BASE. This goes by the results that are stored now.

## Other rules that a user would notice

### Input
- A build is a whole number from 0 to 2^63 - 1. A byte-order mark before it is refused.
- Names are UTF-8, and are compared byte by byte. A CR or a form feed is part of a name, even at its
  start.
- A last line with no newline refuses the whole batch, since half a name could pass for another test's.
- A line of just whitespace is ignored. An `add` with no results stores nothing and doesn't look at the
  store, so it reports no loss or damage.

### Answers
- A skipped build is untested. It widens the range of a failure's start, and is never a flip. If a
  test was skipped and also ran on one build, the run decides the outcome.
- A mixed build can begin a failure or carry one on. Only a build on which the test just passed ends it.
- If a test never passed before its failure, the start is given as "at or before" the first failure,
  unless that's build 0.
- `flips` ranks by a count over the builds that are asked about, and not by a rate. It leaves out tests
  that never flip. With `--from`, it doesn't compare the first build with an earlier one.
- A failure's three `failed` builds needn't be in a row. Mixed builds don't count toward them, and nor
  do those of an earlier failure.
- If a fixed test failed again between BASE and BUILD, even on a mixed build, the fix that's printed
  is the last one. A test that both broke and was mended after BASE isn't listed.
- A test that was `stale` as of BASE and has passed since is `fixed`, however much it used to flip.
- A query that meets damage partway may have printed some lines before it exits with 3, unless it's
  `triage`.
- A query whose output pipe is closed, as by `head`, ends quietly with 141.

### Arguments
- A store's path may end in `/` or `/.`, and means the same folder.
- How a TEST argument is unquoted doesn't depend on the store. `"a\u{9}b"` means a, tab, b, even if
  there's no such test and another has just that spelling as its name.
- No name begins with a PREFIX that isn't UTF-8, so `--trim` never cuts a character in two.
- The message for an unknown test gives TEST as it was typed, without adding PREFIX.

### The store
- `add` prints its line once the results are durable. If that line can't be printed, or the merge
  after it fails, it exits with 3, and the results are still stored.
- If `add` seals its results but can't save the marker, it exits with 3 and prints no line. Queries
  see those results, and the next add or merge marks them.
- `add` only reports a damaged or replaced file if it goes on to merge that file. It does open any file
  that has no fingerprint yet, and stores nothing if the system won't let it read one.
- If several runs of batches are missing, only the oldest is named.
- Anyone who may write in the store's folder can replace the marker, whoever saved it last.
- A query or a merge opens all of its files at once. If merges keep failing until there are more than
  the system lets it open, that limit has to be raised for one merge.
- Other files in the store's folder are left alone.
