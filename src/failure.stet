// Where a test's failure began and ended. It lasts until a build on which the test only passed.
import ./history { Build, History }

// It began on one of the builds from `earliest` to `first_seen`.
pub data Failure { earliest: Build, first_seen: Build, last_seen: Build }

// The failure that stood at `build`, going by the results up to there.
pub fn as_of(history: History, build: Build) -> Failure? {
  claim if result is some(failure) {
    is_start(history, failure) and is_standing(history, failure, build)
  }

  // A failure is only left out if the test has passed since.
  claim if result is none {
    every failed in 0..=build {
      if history.at(failed).has_failure() {
        any later in failed..=build { history.at(later) == :passed }
      }
    }
  }

  known = history.within(0, build)
  streaks = known.streaks
  last_failing = try streaks.find_last_where(streak => streak.outcome.has_failure())
  last_pass = streaks.find_last_where(streak => streak.outcome == :passed)
  since = if last_pass is some(at) { at + 1 } else { 0 }
  if last_failing < since { return none }

  var first_failing = since
  while not streaks[first_failing].outcome.has_failure() { first_failing += 1 }
  Failure {
    earliest: known.start_of(since),
    first_seen: known.start_of(first_failing),
    last_seen: streaks[last_failing].last,
  }
}

// The range runs from just after a pass to the first failure, over only untested builds.
spec fn is_start(history: History, failure: Failure) -> Bool {
  failure.earliest <= failure.first_seen
    and (failure.earliest == 0 or history.at(failure.earliest - 1) == :passed)
    and history.at(failure.first_seen).has_failure()
    and every build in failure.earliest..failure.first_seen { history.at(build).is_untested() }
}

// Up to `now`, the test hasn't passed since the failure began, or been run since it was last seen.
spec fn is_standing(history: History, failure: Failure, now: Int) -> Bool {
  failure.first_seen <= failure.last_seen <= now
    and history.at(failure.last_seen).has_failure()
    and every build in failure.first_seen..=now {
      history.at(build) != :passed
        and (build <= failure.last_seen or history.at(build).is_untested())
    }
}

// Nobody's build is blamed when the one before it could be at fault.
pub proof fn never_blames_after_a_gap(history: History, build: Build) {
  claim if as_of(history, build) is some(failure) and failure.first_seen > 0 {
    (failure.earliest == failure.first_seen) == (history.at(failure.first_seen - 1) == :passed)
  }
}

// The fix is in one of the builds from `earliest` to `first_pass`.
pub data Fix { earliest: Build, first_pass: Build }

// What ended the latest failure up to `build`. Returns none if there was none, or it still stands.
pub fn latest_fix(history: History, build: Build) -> Fix? {
  claim if result is some(fix) { is_latest_fix(history, fix, build) }

  // Every failure either stands or has been fixed.
  claim if result is none and as_of(history, build) is none {
    every earlier in 0..=build { not history.at(earlier).has_failure() }
  }

  known = history.within(0, build)
  streaks = known.streaks
  since = (try streaks.find_last_where(streak => streak.outcome.has_failure())) + 1
  spec last_seen = streaks[since - 1].last
  prove known.at(last_seen).has_failure()
  prove every later in last_seen..=build {
    if known.at(later) == :passed {
      any streak in streaks[since..] { streak.outcome == :passed }
    }
  }

  untested = try streaks[since..].find_where(streak => streak.outcome == :passed)
  prove known.at(known.start_of(since + untested)) == :passed
  Fix { earliest: known.start_of(since), first_pass: known.start_of(since + untested) }
}

// The range runs from just after a failure to a pass, over only untested builds, and the test
// hasn't failed again up to `now`.
pub spec fn is_latest_fix(history: History, fix: Fix, now: Int) -> Bool {
  1 <= fix.earliest <= fix.first_pass <= now
    and history.at(fix.earliest - 1).has_failure()
    and history.at(fix.first_pass) == :passed
    and (every build in fix.earliest..fix.first_pass { history.at(build).is_untested() })
    and every build in fix.first_pass..=now { not history.at(build).has_failure() }
}
