// Counts how often a test went from passing to failing or back, and ranks tests by that.
part fewest_flips

import ./history { Build, History, end_of }
import ./outcome { Outcome }

// How the test's latest run went.
table Side | opposite: Side {
  unknown  | :unknown
  passing  | :failing
  failing  | :passing
}

// The rule, a build at a time. A mixed build's runs are taken in the order that needs the fewest
// flips: first the side that the test was on, and then the other.
spec fn side_after(history: History, build: Int) -> Side {
  if build < 0 { return :unknown }
  match history.at(build) {
    :not_run | :skipped => side_after(history, build - 1)
    :passed => :passing
    :failed => :failing
    :mixed => side_after(history, build - 1).opposite
  }
}

pub spec fn flips_through(history: History, build: Int) -> Int {
  claim 0 <= result <= max(build + 1, 0)

  if build < 0 { return 0 }
  is_flip = match history.at(build) {
    :not_run | :skipped => false
    :passed => side_after(history, build - 1) == :failing
    :failed => side_after(history, build - 1) == :passing
    :mixed => true
  }

  flips_through(history, build - 1) + Int(is_flip)
}

// Takes a step for each streak, and not for each build.
pub fn count(history: History) -> u64 {
  claim Int(result) == flips_through(history, end_of(history.streaks))

  var flips: u64 = 0, side = Side.unknown
  for at, streak in history.streaks {
    invariant Int(flips) == flips_through(history, end_of(history.streaks[..at]))
    invariant side == side_after(history, end_of(history.streaks[..at]))

    first = history.start_of(at)
    proof across_streak(history, first, streak.last, streak.outcome)
    match streak.outcome {
      :not_run | :skipped => {}
      :passed => {
        if side == :failing { flips += 1 }
        side = :passing
      }
      :failed => {
        if side == :passing { flips += 1 }
        side = :failing
      }
      :mixed => {
        length = u64(streak.last - first) + 1
        flips += length
        if length % 2 == 1 { side = side.opposite }
      }
    }
  }

  flips
}

// Only a streak's first build can change anything, unless it's mixed, when each of them flips.
proof fn across_streak(history: History, first: Int, last: Int, outcome: Outcome) {
  require 0 <= first <= last, every build in first..=last { history.at(build) == outcome }

  claim flips_through(history, last)
    == flips_through(history, first) + if outcome == :mixed { last - first } else { 0 }
  claim side_after(history, last)
    == if outcome == :mixed and (last - first) % 2 == 1 {
      side_after(history, first).opposite
    } else {
      side_after(history, first)
    }

  if first < last { across_streak(history, first, last - 1, outcome) }
}

// Gaps alone never make a test look flaky, and never clear one that has both passed and failed.
pub proof fn flips_take_a_pass_and_a_failure(history: History, last: Int) {
  claim (flips_through(history, last) > 0)
    == (has_passed(history, last) and has_failed(history, last))
  claim if flips_through(history, last) == 0 {
    (side_after(history, last) == :passing) == has_passed(history, last)
      and (side_after(history, last) == :failing) == has_failed(history, last)
  }

  if last >= 0 { flips_take_a_pass_and_a_failure(history, last - 1) }
}

spec fn has_passed(history: History, last: Int) -> Bool {
  any build in 0..=last { history.at(build).has_pass() }
}

spec fn has_failed(history: History, last: Int) -> Bool {
  any build in 0..=last { history.at(build).has_failure() }
}

pub data Ranked { test: Text, flips: u64 }

// The `top` tests that flip most, with ties in the order of their names.
pub fn rank(take tests: List<Ranked>, top: Int) -> List<Ranked> {
  require top >= 0

  claim result.size == min(top, (old tests).size)
  claim every later in 0..result.size {
    every earlier in 0..later { not outranks(result[later], result[earlier]) }
  }

  // No test is made up, or shown more often than it was given.
  claim every shown in result { (old tests).has(shown) }
  claim every shown in result { result.count_of(shown) <= (old tests).count_of(shown) }

  // None that's left out has a better right to a place than one that's shown.
  claim every other in old tests {
    result.count_of(other) == (old tests).count_of(other)
      or every shown in result { not outranks(other, shown) }
  }

  tests.sort_with((a, b) => a.flips > b.flips or (a.flips == b.flips and a.test < b.test))
  tests.truncate(top)
  tests
}

spec fn outranks(a: Ranked, b: Ranked) -> Bool {
  if a.flips == b.flips { a.test < b.test } else { a.flips > b.flips }
}
