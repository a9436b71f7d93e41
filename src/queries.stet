// Each query opens the store, works out its answer and prints it.
import io
import system
import ./failure
import ./flips { Ranked }
import ./history { Build, Entry, History }
import ./names
import ./report
import ./snapshot { Scan, Snapshot }
import ./store
import ./triage { Question, Triage }
import ./trim

pub data UnknownTest { argument: Text }
pub data UntestedBuild { build: Build }

pub fn print_history(folder: Path, argument: Str, prefix: Str) {
  entry = entry_named(store.open(folder), argument, prefix)
  print_text(report.streak_lines(entry.history))
}

pub fn print_outcomes(folder: Path, build: Build, prefix: Str) {
  print_each_test(folder, prefix, history => some(history.outcome_on(build)), report.outcome_line)
}

pub fn print_failure(folder: Path, argument: Str, build: Build, prefix: Str) {
  snapshot = store.open(folder)
  entry = entry_named(snapshot, argument, prefix)
  name = trim.shortened(entry.test, prefix, other => snapshot.find(other) is not none)
  print_text(match failure.as_of(entry.history, build) {
    some(found) => report.failure_line(name, found)
    none => report.not_failing_line(name)
  })
}

pub fn print_failures(folder: Path, build: Build, prefix: Str) {
  print_each_test(folder, prefix, history => failure.as_of(history, build), report.failure_line)
}

pub fn print_ranking(folder: Path, first: Build, last: Build, top: Int, prefix: Str) {
  require first <= last, top >= 0

  var scan = store.open(folder).scan(), flaky = List<Ranked>()
  while scan.next() is some(entry) {
    count = flips.count(entry.history.within(first, last))
    if count > 0 { flaky.push(Ranked { test: entry.test, flips: count }) }
  }

  ranking = flips.rank(flaky, top)
  print_text(report.ranking_lines(ranking, test => short_name(test, prefix, edit scan)))
}

// Returns the answer that it printed.
pub fn print_triage(folder: Path, question: Question, lists_stale: Bool, prefix: Str) -> Triage {
  // A store that couldn't be read to its end never looks like a clean build.
  claim before print_text(_) {
    store.open(folder) returned _ and Scan.next never failed and Scan.has never failed
  }

  var scan = store.open(folder).scan(), answer = Triage.new(question)
  while scan.next() is some(entry) { answer.add(entry) }
  if not answer.has_any_run { fail UntestedBuild { build: question.build } }

  print_text(report.triage_lines(answer, lists_stale, test => short_name(test, prefix, edit scan)))
  answer
}

pub fn print_summary(folder: Path) { print_text(report.summary_line(store.open(folder).check())) }

// The runtime escapes some of an argument's bytes, and a stored name has none escaped.
// Returns none if the argument isn't UTF-8.
pub fn as_typed(argument: Str) -> Text? { system.raw_name_bytes(argument).into_text() }

fn entry_named(snapshot: Snapshot, argument: Str, prefix: Str) -> Entry {
  if as_typed(argument) is some(spelling) {
    test = trim.restored(names.meant_by(spelling), prefix, name => snapshot.find(name) is not none)
    if snapshot.find(test) is some(history) { return Entry { test, history } }
  }

  fail UnknownTest { argument }
}

fn short_name(test: Str, prefix: Str, edit scan: Scan) -> Str {
  trim.shortened(test, prefix, name => scan.has(name))
}

// Prints a line for each test that has an answer.
fn print_each_test<T>(
  folder: Path,
  prefix: Str,
  answer_for: fn(History) -> T?,
  line_for: fn(Str, T) -> Text,
) {
  var scan = store.open(folder).scan()
  io.with_stdout(
    print => while scan.next() is some(entry) {
      answer = answer_for(entry.history) else continue
      print(line_for(short_name(entry.test, prefix, edit scan), answer))
    }
  )
}

fn print_text(text: Str) { io.with_stdout(print => print(text)) }
