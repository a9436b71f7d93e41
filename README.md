# streaks

`streaks` keeps the results of a project's tests on every numbered build, and answers questions about them:
- What did this build break, and what was already failing or flaky?
- On which build did this test begin to fail?
- Which tests flip between passing and failing most often?
- How has this test done over time, and how did every test do on this build?

A *streak* is a run of consecutive builds on which a test had the same outcome, such as "passed on builds
1 to 900". Most tests behave as they did last time, so the store keeps just their streaks, and stays small
even with 50,000 tests. Results can arrive late, twice or in any order.

## Getting started
Build the program with `stet release -o out/streaks`.

Each command starts with the store's folder, which is db here. `add` reads lines of the form
`BUILD OUTCOME TEST`, where the outcome is `passed`, `failed` or `skipped`, and the test's name is the rest
of the line:

    $ printf '1 passed login\n2 passed login\n6 failed login\n1 passed search\n' | out/streaks db add
    added 4 results of 2 tests
    $ out/streaks db began login
    began in builds 3-6, last seen at 6: login

The answer is a range, because login wasn't tested on builds 3 to 5. A late result narrows it. This batch
also has a rerun in which search failed on build 1. It had passed there too, so that build is now `mixed`:

    $ printf '3 passed login\n1 failed search\n2 passed search\n3 failed search\n' | out/streaks db add
    added 4 results of 2 tests
    $ out/streaks db began
    began in builds 4-6, last seen at 6: login
    began at build 3, last seen at 3: search
    $ out/streaks db history login
    1-3 passed
    4-5 not-run
    6 failed
    $ out/streaks db build 1
    passed login
    mixed search
    $ out/streaks db flips
    2 search
    1 login

Before you release build 6, ask what has broken since build 3. There's a new failure, so `triage` raises
an alarm by exiting with 4:

    $ out/streaks db triage 6 --since 3
    new, began in builds 4-6, last seen at 6: login
    flaky, began at build 3, last seen at 3: search
    1 new, 0 maybe-new, 0 worse, 0 old, 1 flaky, 0 stale, 0 fixed, 1 untested

## Commands
Each `add` *seals* its batch of results, which means that it saves them in a new file that never changes.
The files' streaks are stitched together as they're read or merged. Commands may run at the same time, and
it's always safe to add the same results again.

| `streaks STORE …` | What it does |
|-|-|
| `add [FILE...]` | Seals the files, or standard input, as one batch. It creates the store if need be, and merges files once there are more than eight. |
| `history TEST` | Prints a test's streaks, from its first result to its last. |
| `build NUMBER` | Prints every test's outcome on a build. It's `mixed` if the test both passed and failed. |
| `began [TEST] [--at BUILD]` | Prints where a test's failure began, or every failing test's. `--at` ignores later builds, to find a failure that has been mended. |
| `flips [--top N] [--from BUILD] [--to BUILD]` | Prints the tests that flip most, ten by default, each after its number of flips. |
| `triage BUILD [--since BASE] [--window N] [--all]` | Prints what's new, old, flaky and fixed on a build, as described below. |
| `merge` | Merges all the sealed files into one. It reports any damage as `check` does, even if there's only one file. |
| `check` | Reads every file for damage, and prints the store's size. |

A *flip* is a change from passing to failing, or back. The order of a mixed build's runs isn't known, so
`flips` counts the fewest that could explain the results. Passed, mixed, failed is one flip, and passed,
mixed, passed is two.

The exit code is 1 for bad input or an unknown test or store, 2 for a bad command line, 3 for a
damaged store or a failing disk, and 4 for an alarm from `triage`. An input that's missing, forbidden or a
folder gives 1. An I/O error in reading one gives 3, and so does a standard input that's closed or only
open for writing. Either way, nothing is stored.

## Triaging a build
`triage BUILD` says whether anything has broken since BASE, which is the number before BUILD by default.
Results after BUILD are ignored. A build's window is the N build numbers that end with it, 50 by
default. Each test that `began --at BUILD` lists goes in the first group that fits its failure:

| Group | The failure |
|-|-|
| `stale` | was last seen before BUILD's window, as when a test is deleted. These are always counted, but only listed with `--all`. |
| `flaky` | has fewer than three `failed` builds, and the test has a mixed build or at least three flips in the window of the build where it was last seen. |
| `new` | must have begun after BASE. |
| `maybe-new` | was first seen after BASE, but could have begun on it or earlier. |
| `worse` | was flaky or stale as of BASE. |
| `old` | is any other. |

A test is `fixed` if it was failing as of BASE, wasn't flaky then, and isn't failing now. Its line
gives the builds from just after its latest failure to the next pass, as in `fixed in builds 6-8: print`.
The groups are printed in the order of the counts, each in the order of its names.

The exit code is 4 if any test is new, maybe-new or worse, so a script can stop a release. It's 1 if no
test ran on BUILD. A skipped test didn't run. A stale failure never stops a release, even if it was
first seen after BASE, since a deleted test can never pass.

`untested` counts the tests that ran in BUILD's window but not on BUILD, which may mean a late or lost
job. It doesn't change the exit code. A late failure is judged by the results that are stored now, so
it can be `old` on the next build, though nobody saw an alarm. So triage the build again once its
results are in, or give `--since` the last build that was triaged with all of its results.

## Tests' names
The spaces and tabs after the outcome only separate it from the name, so a name can't begin with either.
Everything from there to the line's LF or CR LF is the name, including any spaces at its end.

A name is printed in double quotes if it begins with one, begins or ends with a space, or has a
character that could control a terminal. Inside the quotes, such a character is written as in
`"a\u{1b}b"`, a double quote as `\"` and a backslash as `\\`. Spaces stay as they are, as in
`"rejects "`. A TEST that's exactly how a name is printed means that name, and any other is taken as it
stands. Put `--` before one that looks like an option, such as `--help`. Lines of input are never
unquoted.

### Leaving a prefix off names
`build`, `began`, `flips`, `triage` and `history` take `--trim PREFIX`, which leaves PREFIX off the
front of the names in an answer:

    $ printf '1 passed smoke/boot\n1 failed tests/unit/login\n1 passed tests/web/pay\n' | out/streaks paths add
    added 3 results of 3 tests
    $ out/streaks paths build 1 --trim tests/unit/
    passed smoke/boot
    failed login
    passed tests/web/pay

- It isn't a filter, and order and ties still go by the full names.
- PREFIX is plain text, taken as it stands. It comes off once, and what's left is quoted if need be.
- A name is printed whole if nothing would be left of it, or if it would pass for another stored
  test, even one that isn't in the answer. So if both `t/a` and `a` are stored, `--trim t/` changes
  neither.
- `history TEST` and `began TEST` accept TEST with PREFIX or without. If it could mean two tests, it
  means the one that's printed that way with the same `--trim`.

## Limits
- Number your builds without gaps. An unused number counts as an untested build, so it widens a
  failure's range and splits every test's streak. With only even numbers, 200 builds of 50,000 passing
  tests take 40 MB, where consecutive ones take under 1 MB.
- Give `add` each job's file, since `cat` can join a line that was cut short to the next job's first line.
  An input mustn't change while it's read.
- `add` doesn't look for damage in the store, so run `check` to find it.
- A test that always passes on some rerun stays flaky, and raises no alarm.
- A result can't be taken back. A pass on a mistyped, far later build hides that test's failures from
  `began`, unless `--at` is given.
- New and merged files take their mode from the umask.
- A sealed file can't be a link that leads out of the store's folder.

## Size and speed
With 50,000 tests and 1,100 builds, of which one test in a hundred was flaky, the merged store took
770 KB. Adding a build took about 50 ms, a query about one test 2 ms, and one about all tests 30 ms.
One batch of 50 million results took 6 s and 21 MB in order, or 15 s and 620 MB with its builds
shuffled. `triage` takes about as long as `began` and `flips` together, even with the largest window.

A query takes about as long with `--trim` as without. Listing every test can take twice as long if most
names are stored both with PREFIX and without.

## The files, and recovering from damage
A sealed file never changes, and is named for the batches that it holds, as 000001-000009.streaks
is. Beside them is a marker, newest-batch, which records the newest batch's number and each file's
fingerprint. src/sealed.stet, src/block.stet and src/marker.stet give the formats. A whole store can
be copied or moved.

If the names leave a gap or stop short of the marker, a file is reported as missing, and nothing is
answered or changed until it's put back. If a file doesn't match the fingerprint for its name, it's
reported as replaced by every query, `check` and `merge`, until the right one is put back. `add` still
stores results meanwhile.

Earlier versions wrote no marker, or one with no fingerprints. Such a store opens, and gets them from
its next add of results or merge. Those versions may then call the marker damaged.

Never copy a backup over a sound file. If its name has been taken, name it for the next free
batch. Files whose numbers overlap are all read. If some cover all of another's, as they may after a
killed merge, the next add or merge combines every file under one more number. Until then, `check`
leaves the covered ones out of the store's size. It never counts the marker.

### Carrying on with no backup
1. Delete any sealed file that's damaged or has been replaced.
2. If batches are reported as missing, rename a file next to them so that its numbers cover them. For
   `none has batch 4-5`, 000001-000003.streaks becomes 000001-000005.streaks. If no sealed file is
   left, delete newest-batch instead.
3. Add the lost results again. Until then, answers leave them out.

If step 2 gives a file just the name that a lost one had, it's reported as replaced. Don't delete it,
but raise its last number by one more.

If newest-batch is damaged, delete it, and run `merge` to make another.

### Losses that can't be noticed
- The marker's own, since the store then looks like an earlier version's. That loses no results.
- The newest files', while there's no marker. So if the whole folder is lost or emptied, it looks
  like a store that was never made.
- That of files which are newer than the marker. They're left by an add that was stopped before it
  reported, by an earlier version, or by putting an old marker back. Nor is it noticed if the whole
  folder is replaced by an older copy.
- That of a file whose numbers are all in other files' names. It only has results of its own if files
  were renamed or copied in by hand, so run `merge` after doing that.

### Replacements that can't be noticed
- That of a file whose name has no fingerprint yet. The next add of results or merge takes whatever
  it finds there as the right file. There's none yet for:
  - any file, while the marker is missing or is an earlier version's;
  - a file that's newer than the marker, as after an add or merge that was stopped, or after putting an
    old marker back;
  - a file that was renamed or copied in by hand, so run `merge` after doing that;
  - a file whose index was already damaged when its fingerprint was to be taken.
- That of a file together with the marker, by ones that match each other.
- That by a file with the same fingerprint. It's made from the blocks' checksums, so it misses about one
  accident in four billion, and any deliberate forgery.

## What's proved
In short, it's proved that:
- streaks give each build just the outcome that was reported, in whatever order the results arrive or are
  merged;
- an intact sealed file reads back as it was encoded, and no sealed file is removed until a merge that
  opened it has been saved;
- the range in which a failure began, the count of flips and the groups of `triage` follow their rules;
- quoting gives no two names the same spelling, and leaves no character that could control a terminal.

The proofs are about the parts of the program. Joining those parts into a command is only tested: that
`add` and `merge` save every result, and that a query gets the right options, uses all the files that it
opened, goes through every test and prints what it found. Surviving a kill, a power cut or a failing disk
is only tested too.

The proofs cover every input, but don't say that a command finishes. It could still hang, run out of
memory, or stop at one of the program's checks on itself.

In the full list below, a *history* is one test's streaks, an *entry* is a name with its history, and a
*scan* is a pass through all the stored tests.

**Outcomes**
- Each line's result goes to the test that it names, and to no other. A batch has each of its tests
  once, in the order of their names. Nothing comes off the end of a name but its line's LF or CR LF.
  The rest of splitting a line into build, outcome and name is only tested.
- Runs that are recorded in any order give each build just the outcome that they report. It's mixed
  exactly when the test both passed and failed.
- Merging two histories combines their outcomes on every build, and gives no more streaks than the two
  had together. The order of merges, and repeating one, make no difference.
- A streak ends only where the outcome changes.

**Files,** provided that the disk gives back the bytes that were written. A read may still fail.
- A sealed file reads back as the entries that were encoded, in order or by name, however many blocks
  it has. It's never reported as damaged.
- Looking a test up combines what every open file has for it. A scan does the same for each test in
  the order of their names, and skips and repeats none. At any point, it can tell whether a name is in
  any of those files, without losing its place.
- A file that holds what a scan gave can take the place of the scanned files, and no outcome changes.
- An entry takes at most its name, 30 bytes, and 11 bytes for each streak, however many builds it has.

It's only tested that `add` and `merge` encode every entry, and save all of those bytes. So it isn't
proved from end to end that they lose no result.

**Writing and removing**
- The files that a query sets out to open include every sealed file in the folder.
- A store only opens if its files' names leave no gap and reach the marker. Batches are only reported
  as missing if no name has them. A file's name reads back as the batches that it was named for.
- The marker is brought up to the new file before an add succeeds, and before a merge removes anything.
  It never goes down, or past the files that have been saved.
- A marker's bytes read back as the same number and fingerprints, and an unreadable marker is never
  taken for a missing one. Saving those bytes is only tested.
- No query or merge takes results from a file if the marker has another fingerprint for its name.
  A query never refuses intact files that match the marker as replaced.
- An add keeps the marker's fingerprint for every file in the folder, and a merge for every file that it
  spares. Each records one for the file that it writes. It's only tested that this is the one which the
  file reads back with, and that files which had none get one.
- A new batch is numbered after all the others. A merged file never takes another's name. Its name
  covers the batches of the files that were opened for it, and no other stored batch.
- A sealed file is only removed by a merge that opened it, and only once that merge has been saved.
- Only adding and merging change files. Before they list the folder, both take an exclusive lock on
  it and then sync it, and both ask for a sealed file to be saved durably. A query waits for the same
  lock. That it's held for long enough is only tested.
- `add` stores at most one batch, and none if a line didn't parse or a file couldn't be opened. That it
  reads every line of every file into that batch is only tested.
- `add` reports results as added only after the save has succeeded. It then goes on to see if a merge
  is due, even if the report couldn't be printed.

**Failures and flips**
- A failure's range starts just after the last pass, or at build 0 if there was none, and ends at the
  first failure after it. All the other builds in it are untested. A mixed build counts as a failure here.
- A test that has failed, and hasn't passed since, is always found to be failing.
- The count of flips equals a count made build by build, in which an untested build changes nothing.
  It's zero unless the test has both passed and failed, and never zero if it has.
- That count is the fewest flips that could explain the results. No number or order of runs within
  the builds has fewer, and one has just that many.
- A ranking is in order of flips and then of names. It has as many tests as were asked for, if there
  are that many, repeats none, and leaves out none that should come before one that it shows.

**Triage**
- Every failing test is in exactly one group, the first that fits. A test is fixed, or counts as
  untested, just as described above. A fix's range runs from just after the latest failure to the next
  pass.
- A failure with three `failed` builds is never flaky.
- A failure is only new if the test passed on BASE or later, or if BUILD is 0.
- An old failure was new, maybe-new, worse or old as of BASE, given the same results and the same N.
- If a test is `failed` on BUILD, and was never failed or mixed before, it's new or maybe-new.
- A triage that succeeds chooses the code 4 if any test is new, maybe-new or worse, and otherwise 0.
  That the program then exits with that code is only tested.
- The report isn't printed if the store couldn't be opened, or a test couldn't be read.

Refusing a build on which no test ran, and counting each group's tests, are only tested.

**Names**
- A name is spelled as described above, with no character that Stet's library calls unsafe to print:
  controls, line and paragraph separators, direction marks and its stand-ins for invalid bytes.
- That spelling reads back as the same name, so no two names share one, though two may look alike on a
  screen. A TEST that isn't such a spelling is taken as it stands.

That each query spells and reads names in this way is only tested.

**Leaving a prefix off,** given a set of stored names in memory
- PREFIX comes off the front of a name, once, unless that would leave nothing, or the name that another
  stored test is shown by. No two stored tests end up with the same name.
- The name that a test ends up with finds that test.
- TEST means either the name as given, or that name with PREFIX in front. If either is stored, it means
  one that is.

The queries look names up in the files, and not in such a set. So these rules are only tested for the
queries themselves, as is the rule that `--trim` changes nothing else in an answer.

## What's checked as it runs
- Each index and block that's read is compared with its checksum, and a block's names and streaks have
  to be in order. CRC-32C finds accidents. It misses about one random change in four billion, and any
  deliberate one.
- Each file's fingerprint is checked as a query or a merge opens it.
- Entries have to come in the order of their names as they're sealed. If not, the command stops before
  the file appears.

## What's only tested
- The command line, reading input, passing each query its options, and the printed answers are tested by
  comparing the whole program with a model that keeps every result in a list. That asks every query with
  and without its options, on files of several blocks, builds up to the largest, and merges that `add`
  sets off.
- In simulation, adds and merges survive a kill, a power cut, a failing disk and each other, and a merge
  clears away what a killed one left.
- In simulation, none of those faults makes a sound store look damaged, or lets a later loss or
  replacement of files hide results that were reported.
- Tests expect damage to be reported for each flipped bit and each cut of a small file and of the
  marker, and for some in large blocks. They expect `merge` to report the damage that `check` does.
- The bytes on disk are compared with examples of today's format that were worked by hand.
- test/scale.sh runs 50,000 tests on 200 builds, from several jobs at once.
