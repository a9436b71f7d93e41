// What happened to one test on one build, and how two reports of that combine.

pub table Outcome | word: Str {
  not_run         | "not-run"
  skipped         | "skipped"
  passed          | "passed"
  failed          | "failed"
  mixed           | "mixed"
}

pub fn Outcome.has_pass(self) -> Bool { self is :passed | :mixed }

pub fn Outcome.has_failure(self) -> Bool { self is :failed | :mixed }

// The outcome of a build for which both `a` and `b` were reported.
pub table combine(a: Outcome, b: Outcome) -> Outcome {
  :not_run | _        => b
  _        | :not_run => a
  :skipped | _        => b
  _        | :skipped => a
  :passed  | :passed  => :passed
  :failed  | :failed  => :failed
  _        | _        => :mixed
}

// No report is hidden by another, and none is made up.
pub proof fn combining_keeps_every_report(a: Outcome, b: Outcome) {
  claim combine(a, b).has_pass() == (a.has_pass() or b.has_pass())
  claim combine(a, b).has_failure() == (a.has_failure() or b.has_failure())
  claim (combine(a, b) == :mixed) == (combine(a, b).has_pass() and combine(a, b).has_failure())
  claim (combine(a, b) == :not_run) == (a == :not_run and b == :not_run)
}

expect combine(:passed, :failed) == :mixed
expect combine(:mixed, :passed) == :mixed
expect combine(:skipped, :failed) == :failed
expect combine(:skipped, :not_run) == :skipped
