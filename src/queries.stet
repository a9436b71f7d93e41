// Each query opens the store, works out its answer and prints it.
import io
import ./failure
import ./flips { Ranked }
import ./history { Build, Entry, History }
import ./naming { Naming }
import ./report
import ./snapshot { Scan, Snapshot }
import ./store
import ./triage { Question, Triage }

pub data UnknownTest { argument: Text }
pub data UntestedBuild { build: Build }

pub fn print_history(folder: Path, argument: Str, naming: Naming) {
  var snapshot = store.open(folder)
  entry = entry_named(edit snapshot, argument, naming)
  print_text(report.streak_lines(entry.history))
}

pub fn print_outcomes(folder: Path, build: Build, naming: Naming) {
  print_each_test(folder, naming, history => some(history.outcome_on(build)), report.outcome_line)
}

pub fn print_failure(folder: Path, argument: Str, build: Build, naming: Naming) {
  var snapshot = store.open(folder)
  entry = entry_named(edit snapshot, argument, naming)
  name = naming.shown(entry.test, edit snapshot)
  print_text(match failure.as_of(entry.history, build) {
    some(found) => report.failure_line(name, found)
    none => report.not_failing_line(name)
  })
}

pub fn print_failures(folder: Path, build: Build, naming: Naming) {
  print_each_test(folder, naming, history => failure.as_of(history, build), report.failure_line)
}

pub fn print_ranking(folder: Path, first: Build, last: Build, top: Int, naming: Naming) {
  require first <= last, top >= 0

  var scan = store.open(folder).scan(), flaky = List<Ranked>()
  while scan.next() is some(entry) {
    count = flips.count(entry.history.within(first, last))
    if count > 0 { flaky.push(Ranked { test: entry.test, flips: count }) }
  }

  var lines = ""
  for ranked in flips.rank(flaky, top) {
    lines.add(report.flips_line(naming.shown(ranked.test, edit scan), ranked.flips))
  }

  print_text(lines)
}

// Returns the answer that it printed.
pub fn print_triage(folder: Path, question: Question, lists_stale: Bool, naming: Naming) -> Triage {
  // A store that couldn't be read to its end never looks like a clean build.
  claim before print_text(_) {
    store.open(folder) returned _ and Scan.next never failed and Scan.has_test never failed
  }

  var scan = store.open(folder).scan(), answer = Triage.new(question)
  while scan.next() is some(entry) { answer.add(entry) }
  if not answer.has_any_run { fail UntestedBuild { build: question.build } }

  var lines = ""
  for row in report.listed_rows(answer, lists_stale) {
    lines.add(report.finding_line(naming.shown(row.test, edit scan), row.finding))
  }

  print_text(lines + report.counts_line(answer))
  answer
}

pub fn print_summary(folder: Path) { print_text(report.summary_line(store.open(folder).check())) }

fn entry_named(edit snapshot: Snapshot, argument: Str, naming: Naming) -> Entry {
  test = naming.meant_by(argument, edit snapshot) else fail UnknownTest { argument }
  history = snapshot.find(test) else fail UnknownTest { argument }
  Entry { test, history }
}

// Prints a line for each test that has an answer.
fn print_each_test<T>(
  folder: Path,
  naming: Naming,
  answer_for: fn(History) -> T?,
  line_for: fn(Str, T) -> Text,
) {
  var scan = store.open(folder).scan()
  io.with_stdout(
    print => while scan.next() is some(entry) {
      answer = answer_for(entry.history) else continue
      print(line_for(naming.shown(entry.test, edit scan), answer))
    }
  )
}

fn print_text(text: Str) { io.with_stdout(print => print(text)) }
