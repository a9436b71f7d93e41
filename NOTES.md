# Notes

## Open questions about the spec
1. May a file be renamed to just the name of a lost one, to carry on with no backup? Say that
   000001-000002.streaks is lost, and an old 000001-000001.streaks is renamed to cover batch 2. The folder
   is then just as if the merged file had been overwritten. Rule 16 outranks the step, so the file is
   reported as replaced, and README.md says to go one number further.
2. Should a standard input that's closed, or only open for writing, give exit code 1? Stet reports it just
   as it does an I/O error, so it gives 3. A needless retry does less harm than a dropped batch.

## Rules that must always hold
1. Every test's outcome on every build is what was reported for it, whatever order the results
   arrived in, however often, and however the files were merged.
2. A build is mixed exactly when the test both passed and failed on it. No rerun hides a failure.
3. A failure's start is never pinned on one build when the builds before it went untested. The range
   has every build that could be to blame, and no other.
4. A build that wasn't run never counts as a flip, and never hides one.
5. Results that were accepted survive a crash, a power cut and other commands that run meanwhile.
   One command's results are stored all together or not at all. No file is skipped or removed just
   because another's name covers its numbers.
6. A damaged file is reported, and never read as other results.
7. The store grows with the changes of outcome, and not with the number of builds.
8. Once `add` has reported results, losing any sealed file that they depend on is reported, and never
   read as a shorter history. README.md lists the losses that can't be noticed.
9. A kill, a power cut or a failing disk never makes a sound store look damaged, or a file replaced.
10. No two tests print alike, a printed name finds its test, and no name can control a terminal.
11. `triage` puts every failing test in exactly one group, and never excuses a failure with three
    `failed` builds as flaky.
12. A failure is never called new if it could have begun on BASE or earlier.
13. No failure becomes old without an alarm: one that's `old` was new, maybe-new, worse or old as of
    BASE. This goes by the results that are stored now.
14. `--trim` changes only how names are written. An answer has the same tests in the same order, with
    the same builds and counts.
15. Tests whose names differ in any byte are never stored as one.
16. Once `add` has reported results, replacing a sealed file that they depend on is reported, and never
    read as other results. No later add or merge makes it pass for sound. README.md lists the
    replacements that can't be noticed.

## Other rules that a user would notice
- A build is a whole number from 0 to 2^63 - 1. An unused number is an untested build.
- A mixed build doesn't end a failure. The test did fail there, so it can begin a failure or carry one
  on. Only a build on which the test just passed ends it.
- The count of flips is the fewest that could explain the results, since the order of a mixed build's
  runs isn't known. Passed, mixed, failed is 1. Passed, mixed, passed is 2.
- A skipped build is untested. It widens the range of a failure's start, and is never a flip. If a
  test was skipped and also ran on one build, the run decides the outcome.
- "Most often" is a count of flips over the builds that are asked about, and not a rate.
- One bad line refuses the whole batch. So does a last line with no newline, since half a name could
  pass for another test's. Blank lines are ignored, and input with no results stores nothing.
- A CR or a form feed is part of a name, even at its start, but a line of just whitespace is blank. A
  byte-order mark before the build is refused.
- Names are UTF-8, and are compared byte by byte.
- How a TEST argument is unquoted doesn't depend on the store. `"a\u{9}b"` means a, tab, b, even if
  there's no such test and another has just that spelling as its name.
- No name begins with a PREFIX that isn't UTF-8, so `--trim` never cuts a character in two.
- The message for an unknown test gives TEST as it was typed, without adding PREFIX.
- A result can't be taken back. A test that failed the last time it ran is failing until it passes.
- If a test never passed before its failure, the start is given as "at or before" the first failure,
  unless that's build 0.
- `flips` leaves out tests that never flip, and breaks ties by name. With `--from`, it doesn't
  compare the first build with an earlier one.
- A failure's three `failed` builds needn't be in a row. Mixed builds don't count toward them, and nor
  do those of an earlier failure.
- If a fixed test failed again between BASE and BUILD, even on a mixed build, the fix that's printed
  is the last one. A test that both broke and was mended after BASE isn't listed.
- A test that was `stale` as of BASE and has passed since is `fixed`, however much it used to flip.
- `triage` prints nothing until it has read the whole store, so damage leaves its output empty.
- `add` prints its line once the results are durable. If that line can't be printed, or the merge
  after it fails, it exits with 3, and the results are still stored.
- If `add` seals its results but can't save the marker, it exits with 3 and prints no line. Queries
  see those results, and the next add or merge marks them.
- `add` only reports a damaged or replaced file if it goes on to merge that file. It does open any file
  that has no fingerprint yet, and stores nothing if the system won't let it read one.
- If several runs of batches are missing, only the oldest is named.
- An `add` with no results doesn't look at the store, so it reports no loss or damage.
- Anyone who may write in the store's folder can replace the marker, whoever saved it last.
- A query that meets damage partway may have printed some lines before it exits with 3.
- A query whose output pipe is closed, as by `head`, ends quietly with 141.
- A query or a merge opens all of its files at once. If merges keep failing until there are more than
  the system lets it open, that limit has to be raised for one merge.
- A store's path may end in `/` or `/.`, and means the same folder.
- Other files in the store's folder are left alone.
