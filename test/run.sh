#!/bin/sh
# Runs the built program, $PROGRAM, on a real disk. It starts in an empty folder.
set -eu

# Runs the program on the store db, and compares what it prints with the first argument.
expect_output() {
  printf "$1" > expected
  shift
  "$PROGRAM" db "$@" > out
  diff expected out
}

printf '1 passed a\n2 passed a\n5 failed a\n' > nightly
expect_output 'added 3 results of 1 test\n' add nightly
printf '3 passed a\n5 passed a\n' | expect_output 'added 2 results of 1 test\n' add
expect_output '1-3 passed\n4 not-run\n5 mixed\n' history a
expect_output 'mixed a\n' build 5
expect_output '' merge
[ "$(ls -A db)" = 000001-000002.streaks ]
expect_output '1-3 passed\n4 not-run\n5 mixed\n' history a
