#!/bin/sh
# Runs the built program, $PROGRAM, on a real disk. It starts in an empty folder.
set -eu

# Runs the program on the store db, and compares what it prints with the first argument.
expect_output() {
  printf "$1" > expected
  shift
  "$PROGRAM" db "$@" > out
  diff expected out
}

printf '1 passed a\n2 passed a\n5 failed a\n' > nightly
expect_output 'added 3 results of 1 test\n' add nightly
printf '3 passed a\n5 passed a\n' | expect_output 'added 2 results of 1 test\n' add
expect_output '1-3 passed\n4 not-run\n5 mixed\n' history a
expect_output 'mixed a\n' build 5
expect_output '' merge
[ "$(ls -A db)" = "$(printf '000001-000002.streaks\nnewest-batch')" ]
expect_output '1-3 passed\n4 not-run\n5 mixed\n' history a

# A name is looked up by its bytes. The runtime spells an argument's byte 0xff as U+10FEFF, and
# escapes a real U+10FEFF in turn. The simulated machine doesn't, so that's tested here.
private_use=$(printf 'b\364\217\273\277')
echo "0 failed $private_use" | expect_output 'added 1 result of 1 test\n' add
expect_output '0 failed\n' history "$private_use"
expect_output 'began at build 0, last seen at 0: "b\\u{10feff}"\n' began "$private_use"
expect_output '0 failed\n' history '"b\u{10feff}"'
status=0
"$PROGRAM" db history "$(printf 'b\377')" 2> complaint || status=$?
[ $status = 1 ]
grep -q '^streaks: no test is named' complaint

# So is a prefix, and one that stops inside a character changes nothing.
echo "0 passed ${private_use}c" | expect_output 'added 1 result of 1 test\n' add
expect_output 'not failing: c\n' began c --trim "$private_use"
expect_output 'not failing: "b\\u{10feff}c"\n' began "${private_use}c" --trim "$(printf 'b\364')"
