// The lines that the queries print. Names come last, as they do in the input. Each `name` is the
// one to show, with any prefix already off, and is only quoted here.
import ./failure { Failure, Fix }
import ./history { History }
import ./names
import ./outcome { Outcome }
import ./snapshot { Summary }
import ./triage { Finding, Group, Row, Triage }

// A line for each streak, from the test's first result to its last.
pub fn streak_lines(history: History) -> Text {
  var lines = ""
  for at, streak in history.streaks {
    if at == 0 and streak.outcome == :not_run { continue }
    lines.add("{range_text(history.start_of(at), streak.last)} {streak.outcome.word}\n")
  }

  lines
}

pub fn outcome_line(name: Str, outcome: Outcome) -> Text {
  "{outcome.word} {names.printed(name)}\n"
}

pub fn failure_line(name: Str, failure: Failure) -> Text {
  start = if failure.earliest == failure.first_seen {
    "at build {failure.first_seen}"
  } else if failure.earliest == 0 {
    "at or before build {failure.first_seen}"
  } else {
    "in builds {failure.earliest}-{failure.first_seen}"
  }

  "began {start}, last seen at {failure.last_seen}: {names.printed(name)}\n"
}

pub fn not_failing_line(name: Str) -> Text { "not failing: {names.printed(name)}\n" }

pub fn flips_line(name: Str, flips: u64) -> Text { "{flips} {names.printed(name)}\n" }

// The rows that get a line, in order: each group in turn, and then the fixed tests.
pub fn listed_rows(triage: Triage, lists_stale: Bool) -> List<read Row> {
  var groups = List.filled(Group.all.size, List<read Row>()), fixed = List<read Row>()
  for row in triage.rows {
    match row.finding {
      :failing(group, _) => if group != :stale or lists_stale { groups[Int(group)].push(row) }
      :fixed(_) => fixed.push(row)
    }
  }

  groups.join([]) + fixed
}

pub fn finding_line(name: Str, finding: Finding) -> Text {
  match finding {
    :failing(group, failure) => "{group.word}, {failure_line(name, failure)}"
    :fixed(fix) => fix_line(name, fix)
  }
}

fn fix_line(name: Str, fix: Fix) -> Text {
  place = if fix.earliest == fix.first_pass { "at build" } else { "in builds" }
  "fixed {place} {range_text(fix.earliest, fix.first_pass)}: {names.printed(name)}\n"
}

pub fn counts_line(triage: Triage) -> Text {
  var counts = List.filled(Group.all.size, 0), fixed = 0
  for row in triage.rows {
    match row.finding {
      :failing(group, _) => counts[Int(group)] += 1
      :fixed(_) => fixed += 1
    }
  }

  groups = Group.all.map(group => "{counts[Int(group)]} {group.word}")
  "{groups.join(", ")}, {fixed} fixed, {triage.untested} untested\n"
}

pub fn summary_line(summary: Summary) -> Text {
  tests = summary.tests.with_noun("test", "tests")
  streaks = summary.streaks.with_noun("streak", "streaks")
  files = summary.files.with_noun("file", "files")
  "{tests}, {streaks}, {files}, {summary.bytes.with_commas()} bytes\n"
}

pub fn range_text(first: Int, last: Int) -> Text {
  if first == last { "{first}" } else { "{first}-{last}" }
}
