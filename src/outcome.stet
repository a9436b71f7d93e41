// What happened to one test on one build, and how two reports of that combine.

// `code` stands for the outcome in sealed files, so it must never change.
pub table Outcome | word: Str | code: u8 {
  not_run         | "not-run" | 0
  skipped         | "skipped" | 1
  passed          | "passed"  | 2
  failed          | "failed"  | 3
  mixed           | "mixed"   | 4
}

pub fn Outcome.from_code(code: u8) -> Outcome? {
  claim every outcome: Outcome { (result == outcome) == (outcome.code == code) }

  try Outcome.all.first_where(outcome => outcome.code == code)
}

pub fn Outcome.has_pass(self) -> Bool { self is :passed | :mixed }

pub fn Outcome.has_failure(self) -> Bool { self is :failed | :mixed }

pub fn Outcome.has_run(self) -> Bool { self is :passed | :failed | :mixed }

pub spec fn Outcome.is_untested(self) -> Bool { self is :not_run | :skipped }

// The outcome of a build for which both `a` and `b` were reported.
pub table combine(a: Outcome, b: Outcome) -> Outcome {
  :not_run | _        => b
  _        | :not_run => a
  :skipped | _        => b
  _        | :skipped => a
  :passed  | :passed  => :passed
  :failed  | :failed  => :failed
  _        | _        => :mixed
}

// No report is hidden by another, and none is made up.
pub proof fn combining_keeps_every_report(a: Outcome, b: Outcome) {
  claim combine(a, b).has_pass() == (a.has_pass() or b.has_pass())
  claim combine(a, b).has_failure() == (a.has_failure() or b.has_failure())
  claim (combine(a, b) == :mixed) == (combine(a, b).has_pass() and combine(a, b).has_failure())
  claim (combine(a, b) == :not_run) == (a == :not_run and b == :not_run)
}

expect combine(:passed, :failed) == :mixed
expect combine(:mixed, :passed) == :mixed
expect combine(:skipped, :failed) == :failed
expect combine(:skipped, :not_run) == :skipped
