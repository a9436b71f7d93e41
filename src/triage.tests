import ./samples { drawn }

// Asks about the picture's last build.
fn finding(picture: Str, since: Int? = none, window: Window = 50) -> Finding? {
  build = picture.size - 1
  assess(drawn(picture), Question { build, base: since else (build - 1), window })
}

fn group(picture: Str, since: Int? = none, window: Window = 50) -> Group? {
  if finding(picture, since, window) is some(:failing(found, _)) { found } else { none }
}

fn fixed_in(earliest: Build, first_pass: Build) -> Finding { :fixed(Fix { earliest, first_pass }) }

test "a failure is new only if every build that could have begun it is after the base" {
  expect group(each("F", "PF")) == :new
  expect group("P.sFF", since: 0) == :new
  expect group(each(".F", "P.F", "PsF")) == :maybe_new
  expect group("P.sFF", since: each(1, 2)) == :maybe_new
  expect group(each("P.sFF", "PF.", "FF")) == :old
}

test "a failure is stale once it's out of the window, whatever else it is" {
  expect group("PF..", window: 3) == :old
  expect group(each("PF..", "PMss"), since: each(0, 2), window: 2) == :stale
  expect group("PF", window: each(1, Int.max_value())) == :new
}

test "a mixed build or three flips in the window make a failure flaky" {
  expect group(each("M", "PM", "MPF", "PFPF", "P.FsP.FF")) == :flaky
  expect group("FPF") == :new
  expect group(each("MPPF", "PFPF"), window: 4) == :flaky
  expect group(each("MPPF", "PFPF"), window: 3) == :new
}

test "flakiness goes by the window of the build where the failure was last seen" {
  expect group(each("MPPF...", "PFPF..."), window: 4) == :flaky
}

test "a failure's third failed build ends its excuse, and mixed or earlier ones don't count" {
  expect group(each("MFF", "FMMMF", "FFFPFPFF")) == :flaky
  expect group(each("MFFF", "FMF.sF", "PFPFFF")) == :worse
  expect group("PFPFFF", since: 2) == :new
  expect group(each("MFFFF", "FFFM")) == :old
}

test "a failure is worse when it comes back from stale, or its flips leave the window" {
  expect group("PF..F", window: 2) == :worse
  expect group("PF..F", window: 3) == :old
  expect group("PFPFF", window: 4) == :worse
}

test "a fix lies between the latest failure and the first pass after it" {
  expect finding("FP") == fixed_in(1, 1)
  expect finding("F.sP.P", since: 1) == fixed_in(1, 3)
  expect finding(each("FPFsP", "FPM.P"), since: 0) == fixed_in(3, 4)
}

test "a test isn't fixed unless it was failing as of the base, and wasn't flaky" {
  expect finding(each("P", "FPP", "MP", "PFPFP")) is none
  expect finding("PFFFP", since: 0) is none
}

test "a stale test that passes is fixed, even if it was once flaky" {
  expect finding("M..P", window: 3) is none
  expect finding("M..P", window: 2) == fixed_in(1, 3)
}
