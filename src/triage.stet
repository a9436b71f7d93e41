// Sorts a build's failing tests into groups, to tell what it broke from what was already wrong.
part triage_guarantees

import ./failure { Failure, Fix }
import ./flips
import ./history { Build, Entry, History }

const failed_builds_to_confirm = 3
const flips_to_be_flaky = 3

// How many build numbers a window has.
pub type Window = Int where it >= 1

// Compares `build` with `base`, which is -1 for the time before build 0.
pub data Question { build: Build, base: Int, window: Window } where -1 <= base < build

// In the order that they're printed.
pub table Group | word: Str   | is_alarm: Bool {
  new           | "new"       | true
  maybe_new     | "maybe-new" | true
  worse         | "worse"     | true
  old           | "old"       | false
  flaky         | "flaky"     | false
  stale         | "stale"     | false
}

pub type Finding = failing(Group, Failure) | fixed(Fix)

pub data Row { test: Text, finding: Finding }

// The answer for the tests that have been added, in their order.
pub type Triage {
  question: Question,
  pub readonly rows: List<Row> = [],
  pub readonly untested: Int = 0,
  pub readonly has_any_run: Bool = false,
}

pub fn Triage.new(question: Question) -> Triage {
  claim result.question == question
  claim result.rows.is_empty() and result.untested == 0 and not result.has_any_run

  Triage { question }
}

pub fn Triage.add(edit self, entry: Entry) {
  claim @question == old @question
  claim match assess(entry.history, @question) {
    some(finding) => @rows == old @rows + [Row { test: entry.test, finding }]
    none => @rows == old @rows
  }

  spec asked = old @question
  spec ran_on_build = not entry.history.at(asked.build).is_untested()
  spec ran_in_window = any earlier in 0..=asked.build {
    asked.build - earlier < asked.window and not entry.history.at(earlier).is_untested()
  }

  claim @has_any_run == (old @has_any_run or ran_on_build)
  claim @untested == old @untested + Int(ran_in_window and not ran_on_build)

  if assess(entry.history, @question) is some(finding) {
    @rows.push(Row { test: entry.test, finding })
  }

  build = @question.build
  if entry.history.outcome_on(build).has_run() {
    @has_any_run = true
  } else if ran_between(entry.history, window_start(build, @question.window), build) {
    @untested += 1
  }
}

pub fn Triage.has_alarm(self) -> Bool {
  claim result == any row in @rows { row.finding is :failing(:new | :maybe_new | :worse, _) }

  @rows.any(row => row.finding is :failing(group, _) and group.is_alarm)
}

// Returns none if there's nothing to say about the test.
fn assess(history: History, question: Question) -> Finding? {
  // Just the failing tests are in a group.
  claim match failure.as_of(history, question.build) {
    some(found) => result == :failing(group_of(history, found, question), found)
    none => result is not some(:failing(_, _))
  }

  claim (result is some(:fixed(_)))
    == (failure.as_of(history, question.build) is none
      and question.base >= 0
      and failure.as_of(history, question.base) is some(earlier)
      and excuse(history, earlier, question.base, question.window) != :flaky)
  claim if result is some(:fixed(fix)) { failure.is_latest_fix(history, fix, question.build) }

  if failure.as_of(history, question.build) is some(found) {
    return :failing(group_of(history, found, question), found)
  }

  base = try Build.of(question.base)
  earlier = try failure.as_of(history, base)
  if excuse(history, earlier, base, question.window) == :flaky { return none }
  :fixed(failure.latest_fix(history, question.build) else panic("the failure has ended"))
}

// `found` is the failure that stands at the question's build.
fn group_of(history: History, found: Failure, question: Question) -> Group {
  claim match excuse(history, found, question.build, question.window) {
    some(group) => result == group
    none => match result {
      :new => question.base < found.earliest
      :maybe_new => found.earliest <= question.base < found.first_seen
      :worse | :old => found.first_seen <= question.base
        and failure.as_of(history, question.base) is some(earlier)
        and (result == :old) == (excuse(history, earlier, question.base, question.window) is none)
      :flaky | :stale => false
    }
  }

  if excuse(history, found, question.build, question.window) is some(group) { return group }
  if found.earliest > question.base { return :new }
  if found.first_seen > question.base { return :maybe_new }

  earlier = failure.as_of(history, question.base) else panic("it had been seen by then")
  if excuse(history, earlier, question.base, question.window) is none { :old } else { :worse }
}

// The group of the failure that stands at `build`, if it's one of the two that need no base.
fn excuse(history: History, found: Failure, build: Build, window: Window) -> Group? {
  spec is_stale = build - found.last_seen >= window
  claim result is none | some(:stale | :flaky)
  claim (result == :stale) == is_stale
  claim (result == :flaky) == (not is_stale and is_flaky(history, found, window))

  if found.last_seen < window_start(build, window) { return :stale }
  if is_flaky(history, found, window) { :flaky } else { none }
}

fn is_flaky(history: History, found: Failure, window: Window) -> Bool {
  spec start = max(found.last_seen - window + 1, 0)
  claim result
    == (history.builds_with(:failed, found.first_seen, found.last_seen) < 3
      and ((any build in start..=found.last_seen { history.at(build) == :mixed })
        or flips.count(history.within(start, found.last_seen)) >= 3))

  failed_builds = history.count_builds(:failed, found.first_seen, found.last_seen)
  if failed_builds >= failed_builds_to_confirm { return false }

  first = window_start(found.last_seen, window)
  history.count_builds(:mixed, first, found.last_seen) > 0
    or flips.count(history.within(first, found.last_seen)) >= flips_to_be_flaky
}

fn ran_between(history: History, first: Build, last: Build) -> Bool {
  claim result == any build in first..=last { not history.at(build).is_untested() }

  history.within(first, last).streaks.any(streak => streak.outcome.has_run())
}

fn window_start(last: Build, window: Window) -> Build { max(last - (window - 1), 0) }
