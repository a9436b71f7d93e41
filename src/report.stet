// The lines that the queries print. Names come last, as they do in the input.
import ./failure { Failure, Fix }
import ./flips { Ranked }
import ./history { History }
import ./names
import ./outcome { Outcome }
import ./snapshot { Summary }
import ./triage { Group, Triage }

// A line for each streak, from the test's first result to its last.
pub fn streak_lines(history: History) -> Text {
  var lines = ""
  for at, streak in history.streaks {
    if at == 0 and streak.outcome == :not_run { continue }
    lines.add("{range_text(history.start_of(at), streak.last)} {streak.outcome.word}\n")
  }

  lines
}

pub fn outcome_line(test: Str, outcome: Outcome) -> Text {
  "{outcome.word} {names.printed(test)}\n"
}

pub fn failure_line(test: Str, failure: Failure) -> Text {
  start = if failure.earliest == failure.first_seen {
    "at build {failure.first_seen}"
  } else if failure.earliest == 0 {
    "at or before build {failure.first_seen}"
  } else {
    "in builds {failure.earliest}-{failure.first_seen}"
  }

  "began {start}, last seen at {failure.last_seen}: {names.printed(test)}\n"
}

pub fn not_failing_line(test: Str) -> Text { "not failing: {names.printed(test)}\n" }

// `name_of` gives the name to show for a stored one, before any quoting.
pub fn ranking_lines<E>(ranking: [Ranked], name_of: fn(Str) -> Str fails E) -> Text {
  ranking.map(ranked => "{ranked.flips} {names.printed(name_of(ranked.test))}\n").join("")
}

pub fn triage_lines<E>(triage: Triage, lists_stale: Bool, name_of: fn(Str) -> Str fails E) -> Text {
  var lines = "", counts = ""
  for group in Group.all {
    var count = 0
    for row in triage.rows {
      if row.finding is :failing(its_group, failure) and its_group == group {
        count += 1
        if group == :stale and not lists_stale { continue }
        lines.add("{group.word}, {failure_line(name_of(row.test), failure)}")
      }
    }

    counts.add("{count} {group.word}, ")
  }

  var fixed = 0
  for row in triage.rows {
    if row.finding is :fixed(fix) {
      fixed += 1
      lines.add(fix_line(name_of(row.test), fix))
    }
  }

  lines + "{counts}{fixed} fixed, {triage.untested} untested\n"
}

fn fix_line(test: Str, fix: Fix) -> Text {
  place = if fix.earliest == fix.first_pass { "at build" } else { "in builds" }
  "fixed {place} {range_text(fix.earliest, fix.first_pass)}: {names.printed(test)}\n"
}

pub fn summary_line(summary: Summary) -> Text {
  tests = summary.tests.with_noun("test", "tests")
  streaks = summary.streaks.with_noun("streak", "streaks")
  files = summary.files.with_noun("file", "files")
  "{tests}, {streaks}, {files}, {summary.bytes.with_commas()} bytes\n"
}

pub fn range_text(first: Int, last: Int) -> Text {
  if first == last { "{first}" } else { "{first}-{last}" }
}
