// streaks STORE COMMAND: the command that drives the store.
must only panic explicitly

import cli
import io
import streams
import system
import ./batch { Batch }
import ./failure
import ./flips { Ranked }
import ./history { Build, Entry }
import ./layout
import ./names
import ./report
import ./sealed
import ./store
import ./triage { Question, Window }

// Keeps test results as streaks, in the folder STORE.
data Options { store: cli.File, command: Command }

type Command =
  | add(files: List<cli.File>)  // seal "BUILD OUTCOME TEST" lines, from files or standard input
  | history(test: cli.AnyText)  // print a test's streaks
  | build(number: Build)  // print every test's outcome on one build
  | began(test: cli.AnyText?, Began)  // print where a test's failure began, or every failing test's
  | flips(Flips)  // rank the tests that flip most often
  // print what's new, old, flaky and fixed on a build,
  // and exit with 4 if any failure is new, maybe-new or worse
  | triage(Triage)
  | merge  // merge all the sealed files into one
  | check  // read every file, and print the store's size

data Began {
  at: Build?,  // answer as of this build, and not the latest
}

data Flips {
  top: Top = 10,    // print at most this many tests
  from: Build = 0,  // leave out the builds before this one
  to: Build?,       // leave out the builds after this one
} where from <= (to else from), "--from is after --to"

type Top = Int where it >= 1

data Triage {
  build: Build,
  since: Build?,        // compare with this build, and not the one before BUILD
  window: Window = 50,  // look at this many builds for flaky, stale and untested tests
  all: Bool,            // list the stale tests too
} where (since else -1) < build, "--since isn't before BUILD"

Options is cli.Cli { store as "STORE", command as "COMMAND" }
Began is cli.Cli { at as "--at BUILD" }
Flips is cli.Cli { top as "--top N", from as "--from BUILD", to as "--to BUILD" }

Triage is cli.Cli {
  build as "BUILD", since as "--since BASE", window as "--window N"
}

// The input or the question was at fault, and nothing was changed.
data Refused { message: Text }

// A query, or a command that's added later, can't change a file in any other way.
claim never uses files except [files.read, io.lock, store.add, store.compact]

// Returns the exit code.
fn run(folder: Path, command: Command) -> u8 {
  claim if command is not :add(_) { store.add never called }
  claim if command is not :add(_) | :merge { store.compact never called }

  match command {
    :add(files) => add_results(folder, files)
    :history(test) => print_text(report.streak_lines(entry_named(folder, test.text()).history))
    :build(number) => print_each_test(folder, entry => report.outcome_line(entry, number))
    :began(test, options) => print_failures(folder, test?.text(), options.at else Int.max_value())
    :flips(options) => print_ranking(folder, options)
    :triage(options) => return print_triage(folder, options)
    :merge => store.compact(folder, :everything)
    :check => print_text(report.summary_line(store.open(folder).check()))
  }

  0
}

// All of the input is read first, so that a slow or bad one holds no lock and stores nothing.
fn add_results(folder: Path, files: [cli.File]) {
  // The results are stored together, and not at all if a line was refused or couldn't be read.
  claim store.add.calls.size <= 1
  claim before store.add(_, stored) {
    Batch.add_line never failed
      and io.reader never failed
      and read_results never failed
      and last Batch.entries returned entries
      and stored == entries
  }

  // They're only reported as added once they're stored.
  claim never uses Stdout except [io.write_stdout]
  claim before io.write_stdout(_) {
    last Batch.entries returned entries and (entries.is_empty() or store.add(folder, _) returned _)
  }

  // Whatever fails after a batch is stored, its file isn't left to pile up with the others.
  claim after store.add(_, _) returned _ { store.compact(folder, _) called }

  var results = Batch.new()
  {
    if files.is_empty() { read_results(io.stdin(), edit results) }
    for file in files { read_results(io.reader(file.path()), edit results) }
  } catch io.Error(problem) {
    fail Refused { message: "{problem}" }
  }

  entries = results.entries()
  test_count = entries.size
  if test_count > 0 { store.add(folder, entries) }
  added = results.result_count.with_noun("result", "results")

  // A buffered print would end the program at a closed pipe, before the merge.
  var lost_output: io.Error? = none
  io.write_stdout("added {added} of {test_count.with_noun("test", "tests")}\n") catch problem {
    lost_output = problem
  }

  // This comes after the report, since the results are safe even if the merge fails.
  if test_count > 0 { store.compact(folder, :if_due) }
  if lost_output is some(problem) { fail problem }
}

fn read_results(take input: io.Reader, edit results: Batch) {
  var lines = streams.LineReader.new(system.no_limit)
  while lines.next(() => input.next()) catch streams.LineTooLong(_) { panic("there's no limit") } {
    results.add_line(lines.line_with_ending()) catch problem {
      fail Refused { message: "{input.name}, line {lines.number}: {problem.message}" }
    }
  }
}

fn print_failures(folder: Path, test: Str?, build: Build) {
  if test is some(name) {
    entry = entry_named(folder, name)
    print_text(match failure.as_of(entry.history, build) {
      some(found) => report.failure_line(entry.test, found)
      none => report.not_failing_line(entry.test)
    })
  } else {
    print_each_test(folder, entry => match failure.as_of(entry.history, build) {
      some(found) => report.failure_line(entry.test, found)
      none => ""
    })
  }
}

fn print_ranking(folder: Path, options: Flips) {
  last = options.to else Int.max_value()
  var flaky = List<Ranked>()
  for entry in store.open(folder).scan() {
    count = flips.count(entry.history.within(options.from, last))
    if count > 0 { flaky.push(Ranked { test: entry.test, flips: count }) }
  }

  print_text(report.ranking_lines(flips.rank(flaky, options.top)))
}

// Returns the exit code.
fn print_triage(folder: Path, options: Triage) -> u8 {
  // A store that couldn't be read to its end never looks like a clean build.
  claim before print_text(_) {
    store.open(folder) returned _ and store.Scan.next never failed
  }

  claim if succeeds {
    last triage.Triage.has_alarm returned has_alarm and result == if has_alarm { 4 } else { 0 }
  }

  build = options.build
  question = Question { build, base: options.since else (build - 1), window: options.window }
  var answer = triage.Triage.new(question)
  for entry in store.open(folder).scan() { answer.add(entry) }
  if not answer.has_any_run { fail Refused { message: "no test ran on build {build}" } }

  print_text(report.triage_lines(answer, lists_stale: options.all))
  if answer.has_alarm() { 4 } else { 0 }
}

// The runtime escapes some of an argument's bytes, and a stored name has none escaped.
fn entry_named(folder: Path, argument: Str) -> Entry {
  snapshot = store.open(folder)
  if system.raw_name_bytes(argument).into_text() is some(spelling) {
    test = names.meant_by(spelling)
    if snapshot.find(test) is some(history) { return Entry { test, history } }
  }

  fail Refused { message: "no test is named \"{argument}\"" }
}

fn print_each_test(folder: Path, lines_for: fn(Entry) -> Text) {
  io.with_stdout(print => for entry in store.open(folder).scan() { print(lines_for(entry)) })
}

fn print_text(text: Str) { io.with_stdout(print => print(text)) }

fn complain(exit_code: u8, message: Str) -> u8 {
  io.report(exit_code, "streaks: {system.unquoted_line(message)}")
}

fn main() -> u8 {
  options = cli.read<Options>("streaks") catch e { return cli.report(e) }
  run(options.store.path(), options.command) catch e {
    match e {
      Refused(refusal) => complain(1, refusal.message)
      store.NoResults(_) => complain(1, "no results are stored in \"{options.store.text()}\"")
      sealed.Damaged(damage) => complain(3, "\"{damage.file}\" is damaged")
      layout.MissingBatches(gap) => {
        batches = report.range_text(gap.span.first, gap.span.last)
        complain(3, "a sealed file is missing: none has batch {batches}")
      }
      layout.OutOfNumbers(_) =>
        complain(3, "the sealed files' names leave no number for another batch")
      io.Error(problem) => complain(3, "{problem}")
    }
  }
}
