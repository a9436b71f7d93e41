#!/bin/sh
# Runs every command at the spec's size: 50,000 tests on each of 200 builds. The builds arrive
# newest first, from four jobs at once, while another job asks questions and merges.
set -eu

# Every test passes, but for one that flips on each build and one that breaks after a gap.
results() {
  awk -v first="$1" -v last="$2" 'BEGIN {
    for (build = last; build >= first; build--) for (test = 0; test < 50000; test++) {
      if (test == 7 && build > 150 && build < 154) continue
      failed = (test == 7 && build >= 154) || (test == 49999 && build % 2)
      printf "%d %s suite_%03d::case_%d\n", build, failed ? "failed" : "passed", test / 100, test
    }
  }'
}

expect_output() {
  printf "$1" > expected
  shift
  "$PROGRAM" db "$@" > out
  diff expected out
}

results 181 200 | "$PROGRAM" db add > /dev/null
jobs=
for job in 0 1 2 3; do
  (
    for turn in 8 7 6 5 4 3 2 1 0; do
      first=$((turn * 20 + job * 5 + 1))
      results $first $((first + 4)) | "$PROGRAM" db add > /dev/null
    done
  ) &
  jobs="$jobs $!"
done
for _ in 1 2 3 4 5 6 7 8 9 10; do
  [ "$("$PROGRAM" db build 200 | grep -c '^passed')" = 49999 ]
  "$PROGRAM" db merge
done
for job in $jobs; do wait "$job"; done
[ "$(ls -A db | grep -cvx newest-batch)" -le 8 ]

expect_answers() {
  expect_output '1-200 passed\n' history suite_250::case_25000
  expect_output '1-150 passed\n151-153 not-run\n154-200 failed\n' history suite_000::case_7
  expect_output 'began in builds 151-154, last seen at 200: suite_000::case_7\n' began
  expect_output '199 suite_499::case_49999\n1 suite_000::case_7\n' flips
  old='old, began in builds 151-154, last seen at 199: suite_000::case_7\n'
  flaky='flaky, began at build 199, last seen at 199: suite_499::case_49999\n'
  counts='0 new, 0 maybe-new, 0 worse, 1 old, 1 flaky, 0 stale, 0 fixed, 0 untested\n'
  expect_output "$old$flaky$counts" triage 199
  expect_output "$old$flaky$counts" triage 199 --window 9223372036854775807
  status=0
  "$PROGRAM" db triage 200 --since 150 > out || status=$?
  [ $status = 4 ]
  grep -qx 'new, began in builds 151-154, last seen at 200: suite_000::case_7' out

  expect_output '1-200 passed\n' history 250::case_25000 --trim suite_
  for query in 'build 200' began flips 'triage 199'; do
    "$PROGRAM" db $query | sed 's/ suite_/ /' > expected
    "$PROGRAM" db $query --trim suite_ > out
    cmp expected out
  done
}

expect_answers
"$PROGRAM" db merge
expect_answers

# Each test has a streak for build 0 and one more, and the two that fail add 199 and 2. So ten
# million results take under 12 bytes for each test.
"$PROGRAM" db check | grep -q '^50,000 tests, 100,201 streaks, 1 file, '
[ "$(cat db/* | wc -c)" -lt 600000 ]
