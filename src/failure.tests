import ./samples { drawn }

fn latest(picture: Str) -> (Int, Int, Int)? {
  as_of(drawn(picture), Int.max_value())
    .map(found => (found.earliest, found.first_seen, found.last_seen))
}

test "a failure right after a pass has one build to blame" { expect latest("FPPFF") == (3, 3, 4) }

test "builds that weren't run or were skipped widen the range" {
  expect latest("P.s.F") == (1, 4, 4)
  expect latest("..F") == (0, 2, 2)
}

test "neither a gap nor a mixed build ends a failure" {
  expect latest("PF.FMFs") == (1, 1, 5)
  expect latest("PMF") == (1, 1, 2)
}

test "a test that has passed since, or has never failed, isn't failing" {
  expect latest(each("", "s", "PP", "FP", "MP.s")) is none
}

test "a failure that has been mended is found by a build that it covered" {
  expect as_of(drawn("P.FFFP"), 3) == Failure { earliest: 1, first_seen: 2, last_seen: 3 }
  expect as_of(drawn("P.FFFP"), 1) is none
}

test "a fix is found from the results up to a build" {
  expect latest_fix(drawn("PF.PPFP"), 4) == Fix { earliest: 2, first_pass: 3 }
  expect latest_fix(drawn("PF.PPFP"), each(0, 2, 5)) is none
}
