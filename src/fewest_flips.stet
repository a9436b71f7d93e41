// Proves that `count` gives the fewest flips that could explain a history. This goes by the runs
// themselves, and not by the rule that `flips_through` states for mixed builds.
//
// An explanation lists each build's runs in the order that they happened, with true for a pass.
// A build may have any number of them.
part of flips

spec fn explains(builds: [List<Bool>], history: History) -> Bool {
  every build, runs in builds {
    runs.has(true) == history.at(build).has_pass()
      and runs.has(false) == history.at(build).has_failure()
  }
}

spec fn all_runs(builds: [List<Bool>]) -> List<Bool> { builds.flat_map(runs => runs) }

// How many runs differ from the one before.
spec fn changes(runs: [Bool]) -> Int {
  claim result >= 0

  last = runs.size - 1
  if last < 1 { 0 } else { changes(runs[..last]) + Int(runs[last - 1] != runs[last]) }
}

// However the runs really went, the test flipped at least as often as it's said to.
pub proof fn no_explanation_has_fewer_flips(history: History, builds: [List<Bool>]) {
  require builds.size == end_of(history.streaks) + 1, explains(builds, history)

  claim count(history) <= changes(all_runs(builds))

  flips_are_needed(history, builds)
}

// And they could have gone so that it flipped just that often.
pub proof fn an_explanation_has_just_those_flips(history: History) {
  spec last = end_of(history.streaks)
  spec builds = simplest(history, last, side_after(history, last) == :passing)
  claim builds.size == last + 1 and explains(builds, history)
  claim count(history) == changes(all_runs(builds))

  flips_are_enough(history, last, side_after(history, last) == :passing)
}

// Runs that end on the other side have paid for that with one more flip.
proof fn flips_are_needed(history: History, builds: [List<Bool>]) {
  require explains(builds, history)

  spec runs = all_runs(builds)
  spec side = side_after(history, builds.size - 1)
  claim if runs.is_empty() { side == :unknown }
  claim changes(runs)
    >= flips_through(history, builds.size - 1)
      + Int(runs.last() is some(run) and not side.allows(run))

  if builds.last() is some(latest) {
    spec earlier = builds[..builds.size - 1]
    flips_are_needed(history, earlier)
    changes_across(all_runs(earlier), latest)
    changes_within(latest)
  }
}

spec fn Side.allows(self, is_pass: Bool) -> Bool {
  self == :unknown or (self == :passing) == is_pass
}

// The explanation up to `last` that ends with a pass, or else with a failure. It's built backward,
// since the best order for mixed builds at the very start depends on what comes after them.
spec fn simplest(history: History, last: Int, ends_with_pass: Bool) -> List<List<Bool>> {
  claim result.size == max(last + 1, 0)

  if last < 0 { return [] }
  simplest(history, last - 1, ends_before(history, last, ends_with_pass))
    + [simplest_runs(history.at(last), ends_with_pass)]
}

spec fn simplest_runs(outcome: Outcome, ends_with_pass: Bool) -> List<Bool> {
  match outcome {
    :not_run | :skipped => []
    :passed => [true]
    :failed => [false]
    :mixed => [not ends_with_pass, ends_with_pass]
  }
}

// Whether the runs before `build` should end with a pass.
spec fn ends_before(history: History, build: Int, ends_with_pass: Bool) -> Bool {
  match side_after(history, build - 1) {
    :passing => true
    :failing => false
    :unknown => ends_with_pass != (history.at(build) == :mixed)
  }
}

proof fn flips_are_enough(history: History, last: Int, ends_with_pass: Bool) {
  require side_after(history, last).allows(ends_with_pass)

  spec builds = simplest(history, last, ends_with_pass)
  spec runs = all_runs(builds)
  claim explains(builds, history)
  claim changes(runs) == flips_through(history, last)
  claim if runs.last() is some(run) {
    run == ends_with_pass
  } else {
    side_after(history, last) == :unknown
  }

  if last >= 0 {
    spec before = ends_before(history, last, ends_with_pass)
    flips_are_enough(history, last - 1, before)
  }
}

proof fn changes_across(a: [Bool], b: [Bool]) {
  claim changes(a + b)
    == changes(a) + changes(b) + Int(a.size > 0 and b.size > 0 and a[a.size - 1] != b[0])

  if b.size > 0 { changes_across(a, b[..b.size - 1]) }
}

// It takes a flip to have both a pass and a failure, and another to end as it began.
proof fn changes_within(runs: [Bool]) {
  claim if runs.has(true) and runs.has(false) {
    changes(runs) >= if runs[0] == runs[runs.size - 1] { 2 } else { 1 }
  }

  if runs.size > 0 { changes_within(runs[..runs.size - 1]) }
}
