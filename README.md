# streaks

A store for test results that keeps only where outcomes change. Results can arrive late, twice or in
any order. Each batch is sealed in a file of its own, and the files' streaks are stitched together
as they're read or merged.

## Running it
`stet release -o out/streaks` builds it. A line of input is `BUILD OUTCOME TEST`, where the outcome
is `passed`, `failed` or `skipped`, and the test's name is the rest of the line. Here the folder db
is the store:

    $ printf '1 passed login\n2 passed login\n6 failed login\n1 passed search\n' | out/streaks db add
    added 4 results of 2 tests
    $ out/streaks db began login
    began in builds 3-6, last seen at 6: login
    $ printf '3 passed login\n1 failed search\n2 passed search\n3 failed search\n' | out/streaks db add
    added 4 results of 2 tests
    $ out/streaks db history login
    1-3 passed
    4-5 not-run
    6 failed
    $ out/streaks db build 1
    passed login
    mixed search
    $ out/streaks db began
    began in builds 4-6, last seen at 6: login
    began at build 3, last seen at 3: search
    $ out/streaks db flips
    2 search
    1 login

| `streaks STORE …` | What it does |
|-|-|
| `add [FILE...]` | Seals the files, or standard input, as one batch. It creates the store if need be, and merges files once there are more than eight. |
| `history TEST` | Prints a test's streaks, from its first result to its last. |
| `build NUMBER` | Prints every test's outcome on a build. It's `mixed` if the test both passed and failed. |
| `began [TEST] [--at BUILD]` | Prints where a test's failure began, or every failing test's. `--at` ignores later builds, to find a failure that has been mended. |
| `flips [--top N] [--from BUILD] [--to BUILD]` | Prints the tests that flip most, ten by default, each after its number of flips. |
| `merge` | Merges all the sealed files into one. |
| `check` | Reads every file for damage, and prints the store's size. |

The exit code is 1 for bad input or an unknown test or store, 2 for a bad command line, and 3 for a
damaged store or a failing disk. Commands may run at the same time, and it's always safe to add the
same results again.

With 50,000 tests and 1,100 builds, of which one test in a hundred was flaky, the merged store took
770 KB. Adding a build took about 50 ms, a query about one test 2 ms, and one about all tests 30 ms.
One batch of 50 million results took 6 s and 21 MB in order, or 15 s and 620 MB with its builds
shuffled.

## The files
A sealed file never changes, and is named for the batches that it holds, as 000001-000009.streaks
is. src/sealed.stet and src/block.stet give the format. A gap in the numbers is reported as a
missing file. If someone deletes the newest, the store reads as it did before those batches.

If a file is damaged and there's no backup, delete it, rename the next one so that its numbers cover
the gap, and add the lost results again.

## What's proved
These hold for one test's streaks in memory, whatever the input:
- Runs that are recorded in any order give each build just the outcome that they report. It's mixed
  exactly when the test both passed and failed.
- A merge combines the outcomes on every build, and has no more streaks than its two inputs. The
  order of merges, and repeating one, make no difference. A streak ends only where the outcome changes.
- A failure's range starts just after the last pass, or at build 0 if there was none, and ends at the
  first failure after it. All the other builds in it are untested. No standing failure is missed.
- The count of flips equals a count made build by build, in which an untested build changes nothing.
  It's zero unless the test has both passed and failed, and never zero if it has.

A ranking is proved to be in order of flips, and to leave out no test that flips more than one that
it shows. Going by their names, the files that are chosen for reading are proved to cover every
batch, and a gap is only reported if there is one.

## What's only tested
- Parsing input, the file format, matching up tests across files, and the printed answers. The whole
  program is compared with a model that keeps every result in a list.
- That adds and merges survive a kill, a power cut, a failing disk and each other, in simulation.
- That a mixed build counts as the fewest flips that could explain it.
- 50,000 tests on 200 builds, from several jobs at once, in test/scale.sh.

Checksums, and the order of names and streaks, are checked on each block that's read.
