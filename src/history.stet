// One test's outcome on every build, kept as streaks.
import ./outcome { Outcome, combine }

pub type Build = Int where it >= 0

// Builds in a row that have one outcome. A streak starts just after the one before it, or at
// build 0, so only its end is kept.
pub data Streak { last: Build, outcome: Outcome }

// The test wasn't run on any build after the last streak.
pub type History { pub readonly streaks: List<Streak> = [] }
  claim is_stitched(@streaks) and has_no_idle_end(@streaks)

pub data Entry { test: Text, history: History }

// What a list of streaks says about one build.
pub spec fn outcome_in(streaks: [Streak], build: Int) -> Outcome {
  if streaks.find_where(streak => build <= streak.last) is some(at) {
    streaks[at].outcome
  } else {
    :not_run
  }
}

pub spec fn History.at(self, build: Int) -> Outcome { outcome_in(@streaks, build) }

// The streaks are in order, and each ends only where the outcome changes.
spec fn is_stitched(streaks: [Streak]) -> Bool {
  (every j in 0..streaks.size {
    every i in 0..j { streaks[i].last < streaks[j].last }
  }) and every i in 1..streaks.size { streaks[i - 1].outcome != streaks[i].outcome }
}

spec fn has_no_idle_end(streaks: [Streak]) -> Bool {
  streaks.size == 0 or streaks[streaks.size - 1].outcome != :not_run
}

// The last build that the streaks cover, or -1 if there are none.
pub fn end_of(streaks: [Streak]) -> Int {
  if streaks.last() is some(streak) { streak.last } else { -1 }
}

// The first build of the streak at `at`.
pub fn History.start_of(self, at: Size) -> Build {
  require at < @streaks.size

  if at == 0 { 0 } else { @streaks[at - 1].last + 1 }
}

// Gives `outcome` to the builds after the streaks' end, up to `last`.
fn stitch(edit streaks: List<Streak>, last: Build, outcome: Outcome) {
  proved require is_stitched(streaks) and end_of(streaks) < last

  claim is_stitched(streaks)
  claim streaks.last() == Streak { last, outcome }
  claim every build: Build {
    outcome_in(streaks, build)
      == if end_of(old streaks) < build <= last { outcome } else { outcome_in(old streaks, build) }
  }

  if streaks.size > 0 and streaks[streaks.size - 1].outcome == outcome {
    streaks[streaks.size - 1].last = last
  } else {
    streaks.push(Streak { last, outcome })
  }
}

pub fn History.new() -> History {
  claim every build: Build { result.at(build) == :not_run }

  History {}
}

// For streaks that come from a file. Returns none unless they're as a history would keep them.
pub fn History.of(take streaks: List<Streak>) -> History? {
  claim (result is not none) == (is_stitched(old streaks) and has_no_idle_end(old streaks))
  claim if result is some(history) { history.streaks == old streaks }

  for at in 1..streaks.size {
    if streaks[at - 1].last >= streaks[at].last { return none }
    if streaks[at - 1].outcome == streaks[at].outcome { return none }
  }

  if streaks.last()?.outcome == :not_run { return none }
  History { streaks }
}

pub fn History.outcome_on(self, build: Build) -> Outcome {
  claim result == @at(build)

  at = @streaks.partition_point(streak => streak.last < build)
  streak_or_idle(@streaks, at).outcome
}

// Gives an outcome to the builds from `first` to `last`, which are later than all the others.
pub fn History.append(edit self, first: Build, last: Build, outcome: Outcome) {
  require end_of(@streaks) < first <= last, outcome != :not_run

  claim end_of(@streaks) == last
  claim every build: Build {
    @at(build) == if first <= build <= last { outcome } else { (old self).at(build) }
  }

  if end_of(@streaks) < first - 1 { stitch(edit @streaks, first - 1, :not_run) }
  stitch(edit @streaks, last, outcome)
}

// The history as it would be if only the builds from `first` to `last` had been run.
pub fn History.within(self, first: Build, last: Build) -> History {
  claim every build: Build {
    result.at(build) == if first <= build <= last { @at(build) } else { :not_run }
  }

  var kept = History.new()
  for at, streak in @streaks {
    invariant end_of(kept.streaks) <= end_of(@streaks[..at])

    from = max(@start_of(at), first)
    to = min(streak.last, last)
    if from <= to and streak.outcome != :not_run { kept.append(from, to, streak.outcome) }
  }

  kept
}

// How many of the builds from `first` to `last` have the outcome.
pub fn History.count_builds(self, outcome: Outcome, first: Build, last: Build) -> u64 {
  require outcome != :not_run

  claim Int(result) == @builds_with(outcome, first, last)

  var count: u64 = 0
  for at, streak in @streaks {
    invariant Int(count) == @builds_with(outcome, first, min(end_of(@streaks[..at]), last))

    from = max(@start_of(at), first)
    to = min(streak.last, last)
    proof counts_across(self, outcome, first, from, to, streak.outcome)
    if from <= to and streak.outcome == outcome { count += u64(to - from) + 1 }
  }

  count
}

// The same count, a build at a time.
pub spec fn History.builds_with(self, outcome: Outcome, first: Int, last: Int) -> Int {
  claim 0 <= result <= max(last - first + 1, 0)
  claim (result > 0) == any build in first..=last { @at(build) == outcome }
  decreases max(last - first + 1, 0)

  if last < first {
    0
  } else {
    @builds_with(outcome, first, last - 1) + Int(@at(last) == outcome)
  }
}

// Builds in a row that are `alike` either all count, or none does.
proof fn counts_across(
  history: History,
  outcome: Outcome,
  first: Int,
  from: Int,
  to: Int,
  alike: Outcome,
) {
  require first <= from, every build in from..=to { history.at(build) == alike }

  claim if from <= to {
    history.builds_with(outcome, first, to)
      == history.builds_with(outcome, first, from - 1)
        + if alike == outcome { to - from + 1 } else { 0 }
  }

  decreases max(to - from, 0)

  if from < to { counts_across(history, outcome, first, from, to - 1, alike) }
}

// Combines two histories a streak at a time, however many builds each streak has.
pub fn merge(a: History, b: History) -> History {
  claim every build: Build { result.at(build) == combine(a.at(build), b.at(build)) }
  claim result.streaks.size <= a.streaks.size + b.streaks.size

  var streaks = List<Streak>(), in_a = 0, in_b = 0
  while in_a < a.streaks.size or in_b < b.streaks.size {
    invariant 0 <= in_a <= a.streaks.size and 0 <= in_b <= b.streaks.size
    invariant is_stitched(streaks) and streaks.size <= in_a + in_b
    invariant is_next(a.streaks, in_a, end_of(streaks))
      and is_next(b.streaks, in_b, end_of(streaks))
    invariant in_a < a.streaks.size or in_b < b.streaks.size or has_no_idle_end(streaks)
    invariant every build: Build {
      if build <= end_of(streaks) {
        outcome_in(streaks, build) == combine(a.at(build), b.at(build))
      }
    }

    from_a = streak_or_idle(a.streaks, in_a)
    from_b = streak_or_idle(b.streaks, in_b)
    last = min(from_a.last, from_b.last)
    stitch(edit streaks, last, combine(from_a.outcome, from_b.outcome))
    if in_a < a.streaks.size and from_a.last == last { in_a += 1 }
    if in_b < b.streaks.size and from_b.last == last { in_b += 1 }
  }

  History { streaks }
}

// After its last streak, a history goes on as one endless streak of builds that weren't run.
fn streak_or_idle(streaks: [Streak], at: Size) -> Streak {
  streaks.get(at) else Streak { last: Int.max_value(), outcome: :not_run }
}

// The streak at `at` is the first one that goes past the build `done`.
spec fn is_next(streaks: [Streak], at: Int, done: Int) -> Bool {
  every i in 0..streaks.size { (i < at) == (streaks[i].last <= done) }
}

// The same outcomes always have the same streaks, however they were put together.
pub proof fn outcomes_decide_streaks(a: History, b: History) {
  require every build: Build { a.at(build) == b.at(build) }

  claim a.streaks == b.streaks

  streaks_agree(a, b, max(a.streaks.size, b.streaks.size))
}

proof fn streaks_agree(a: History, b: History, count: Int) {
  require count >= 0, every build: Build { a.at(build) == b.at(build) }

  claim every i in 0..count { a.streaks.get(i) == b.streaks.get(i) }

  if count > 0 {
    streaks_agree(a, b, count - 1)
    if a.streaks.get(count - 1) is some(streak) { prove a.at(streak.last) == streak.outcome }
    if b.streaks.get(count - 1) is some(streak) { prove b.at(streak.last) == streak.outcome }
    if a.streaks.get(count) is some(streak) {
      prove a.at(a.streaks[count - 1].last + 1) == streak.outcome
    }

    if b.streaks.get(count) is some(streak) {
      prove b.at(b.streaks[count - 1].last + 1) == streak.outcome
    }
  }
}

// Neither the order of merges nor a repeated one makes any difference.
pub proof fn merging_ignores_order(a: History, b: History) {
  claim merge(a, b) == merge(b, a) by { outcomes_decide_streaks(merge(a, b), merge(b, a)) }
  claim merge(a, a) == a by { outcomes_decide_streaks(merge(a, a), a) }
}

// Nor does it matter which two of three histories are merged first.
pub proof fn merging_ignores_grouping(a: History, b: History, c: History) {
  claim if merge(merge(a, b), c) returns left and merge(a, merge(b, c)) returns right {
    left == right
  }

  if merge(merge(a, b), c) returns left and merge(a, merge(b, c)) returns right {
    outcomes_decide_streaks(left, right)
  }
}
