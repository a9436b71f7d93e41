// What somebody who lets triage stop or pass a release relies on. These go by the outcomes of the
// builds, and not by the rules for the groups.
part of triage

// Three failed builds are never excused as flaky, until the test passes.
pub proof fn three_failed_builds_are_not_flaky(
  history: History,
  question: Question,
  a: Build,
  b: Build,
  c: Build,
) {
  require a < b < c <= question.build
  require history.at(a) == :failed, history.at(b) == :failed, history.at(c) == :failed
  require every build in a..=question.build { history.at(build) != :passed }

  claim assess(history, question) is some(:failing(group, _)) and group != :flaky

  if failure.as_of(history, question.build) is some(found) {
    // Each of the three builds adds to the count of those before it.
    failed_builds_grow(history, found.first_seen, a, b - 1)
    failed_builds_grow(history, found.first_seen, b, c - 1)
    failed_builds_grow(history, found.first_seen, c, found.last_seen)
  }
}

proof fn failed_builds_grow(history: History, first: Int, failed: Int, last: Int) {
  require first <= failed <= last, history.at(failed) == :failed

  claim history.builds_with(:failed, first, last) > history.builds_with(:failed, first, failed - 1)
  decreases last - failed

  if failed < last { failed_builds_grow(history, first, failed, last - 1) }
}

// The builds after the base are only blamed if the test was seen to pass on the base or since.
pub proof fn a_new_failure_follows_a_pass(history: History, question: Question) {
  claim if assess(history, question) is some(:failing(:new, found)) and question.base >= 0 {
    any build in question.base..found.first_seen { history.at(build) == :passed }
  }
}

// However the base was triaged, an old failure was an alarm there, or was old already.
pub proof fn no_failure_becomes_old_quietly(history: History, now: Question, before: Question) {
  require before.build == now.base, before.window == now.window

  claim if assess(history, now) is some(:failing(:old, found)) {
    assess(history, before) is some(:failing(:new | :maybe_new | :worse | :old, earlier))
      and earlier.first_seen == found.first_seen
  }
}

// A test's first failure is always an alarm, however many untested builds came before it.
pub proof fn a_first_failure_is_an_alarm(history: History, question: Question) {
  require history.at(question.build) == :failed
  require every build in 0..question.build { not history.at(build).has_failure() }

  claim assess(history, question) is some(:failing(:new | :maybe_new, _))

  if history.within(window_start(question.build, question.window), question.build) returns recent {
    // There were no flips before this build, so the window has at most one.
    flips.flips_take_a_pass_and_a_failure(recent, question.build - 1)
  }
}
