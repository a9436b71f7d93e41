// streaks STORE COMMAND: the command that drives the store.
must only panic explicitly

import cli
import io
import streams
import system
import ./batch { Batch }
import ./failure
import ./flips { Ranked }
import ./history { Build, Entry, History }
import ./layout
import ./names
import ./report
import ./sealed
import ./snapshot { Scan, Snapshot }
import ./store
import ./triage { Question, Window }
import ./trim

// Keeps test results as streaks, in the folder STORE.
// history, build, began, flips and triage take --trim PREFIX, to leave PREFIX off tests' names.
data Options { store: cli.File, command: Command }

type Command =
  | add(files: List<cli.File>)  // seal "BUILD OUTCOME TEST" lines, from files or standard input
  | history(test: cli.AnyText, HistoryOptions)  // print a test's streaks
  | build(number: Build, BuildOptions)  // print every test's outcome on one build
  | began(test: cli.AnyText?, Began)  // print where a test's failure began, or every failing test's
  | flips(Flips)  // rank the tests that flip most often
  // print what's new, old, flaky and fixed on a build,
  // and exit with 4 if any failure is new, maybe-new or worse
  | triage(Triage)
  | merge  // merge all the sealed files into one
  | check  // read every file, and print the store's size

data HistoryOptions {
  trim: cli.AnyText?,  // accept TEST without PREFIX
}

data BuildOptions {
  trim: cli.AnyText?,  // leave PREFIX off the front of names
}

data Began {
  at: Build?,          // answer as of this build, and not the latest
  trim: cli.AnyText?,  // leave PREFIX off the front of names, and accept TEST without it
}

data Flips {
  top: Top = 10,       // print at most this many tests
  from: Build = 0,     // leave out the builds before this one
  to: Build?,          // leave out the builds after this one
  trim: cli.AnyText?,  // leave PREFIX off the front of names
} where from <= (to else from), "--from is after --to"

type Top = Int where it >= 1

data Triage {
  build: Build,
  since: Build?,        // compare with this build, and not the one before BUILD
  window: Window = 50,  // look at this many builds for flaky, stale and untested tests
  all: Bool,            // list the stale tests too
  trim: cli.AnyText?,   // leave PREFIX off the front of names
} where (since else -1) < build, "--since isn't before BUILD"

Options is cli.Cli { store as "STORE", command as "COMMAND" }
HistoryOptions is cli.Cli { trim as "--trim PREFIX" }
BuildOptions is cli.Cli { trim as "--trim PREFIX" }
Began is cli.Cli { at as "--at BUILD", trim as "--trim PREFIX" }

Flips is cli.Cli {
  top as "--top N", from as "--from BUILD", to as "--to BUILD", trim as "--trim PREFIX"
}

Triage is cli.Cli {
  build as "BUILD", since as "--since BASE", window as "--window N", trim as "--trim PREFIX"
}

// The input or the question was at fault, and nothing was changed.
data Refused { message: Text }

// A query, or a command that's added later, can't change a file in any other way.
claim never uses files except [files.read, io.lock, store.add, store.compact]

// Returns the exit code.
fn run(folder: Path, command: Command) -> u8 {
  claim if command is not :add(_) { store.add never called }
  claim if command is not :add(_) | :merge { store.compact never called }

  match command {
    :add(files) => add_results(folder, files)
    :history(test, options) => {
      entry = entry_named(store.open(folder), test.text(), prefix_of(options.trim))
      print_text(report.streak_lines(entry.history))
    }
    :build(number, options) => print_outcomes(folder, number, prefix_of(options.trim))
    :began(test, options) => print_failures(folder, test?.text(), options)
    :flips(options) => print_ranking(folder, options)
    :triage(options) => return print_triage(folder, options)
    :merge => store.compact(folder, :everything)
    :check => print_text(report.summary_line(store.open(folder).check()))
  }

  0
}

// All of the input is read first, so that a slow or bad one holds no lock and stores nothing.
fn add_results(folder: Path, files: [cli.File]) {
  // The results are stored together, and not at all if a line was refused or couldn't be read.
  claim store.add.calls.size <= 1
  claim before store.add(_, stored) {
    Batch.add_line never failed
      and io.reader never failed
      and read_results never failed
      and last Batch.entries returned entries
      and stored == entries
  }

  // They're only reported as added once they're stored.
  claim never uses Stdout except [io.write_stdout]
  claim before io.write_stdout(_) {
    last Batch.entries returned entries and (entries.is_empty() or store.add(folder, _) returned _)
  }

  // Whatever fails after a batch is stored, its file isn't left to pile up with the others.
  claim after store.add(_, _) returned _ { store.compact(folder, _) called }

  var results = Batch.new()
  {
    if files.is_empty() { read_results(io.stdin(), edit results) }
    for file in files { read_results(io.reader(file.path()), edit results) }
  } catch io.Error(problem) {
    // A failing disk gives `:other`. The input may be good then, so it's worth another try.
    if problem.reason == :other { fail problem }
    fail Refused { message: "{problem}" }
  }

  entries = results.entries()
  test_count = entries.size
  if test_count > 0 { store.add(folder, entries) }
  added = results.result_count.with_noun("result", "results")

  // A buffered print would end the program at a closed pipe, before the merge.
  var lost_output: io.Error? = none
  io.write_stdout("added {added} of {test_count.with_noun("test", "tests")}\n") catch problem {
    lost_output = problem
  }

  // This comes after the report, since the results are safe even if the merge fails.
  if test_count > 0 { store.compact(folder, :if_due) }
  if lost_output is some(problem) { fail problem }
}

fn read_results(take input: io.Reader, edit results: Batch) {
  var lines = streams.LineReader.new(system.no_limit)
  while lines.next(() => input.next()) catch streams.LineTooLong(_) { panic("there's no limit") } {
    results.add_line(lines.line_with_ending()) catch problem {
      fail Refused { message: "{input.name}, line {lines.number}: {problem.message}" }
    }
  }
}

fn print_outcomes(folder: Path, build: Build, prefix: Str) {
  print_each_test(folder, prefix, history => some(history.outcome_on(build)), report.outcome_line)
}

fn print_failures(folder: Path, test: Str?, options: Began) {
  build = options.at else Int.max_value()
  prefix = prefix_of(options.trim)
  if test is some(argument) {
    snapshot = store.open(folder)
    entry = entry_named(snapshot, argument, prefix)
    name = trim.shortened(entry.test, prefix, other => snapshot.find(other) is not none)
    print_text(match failure.as_of(entry.history, build) {
      some(found) => report.failure_line(name, found)
      none => report.not_failing_line(name)
    })
  } else {
    print_each_test(folder, prefix, history => failure.as_of(history, build), report.failure_line)
  }
}

fn print_ranking(folder: Path, options: Flips) {
  last = options.to else Int.max_value()
  var scan = store.open(folder).scan(), flaky = List<Ranked>()
  while scan.next() is some(entry) {
    count = flips.count(entry.history.within(options.from, last))
    if count > 0 { flaky.push(Ranked { test: entry.test, flips: count }) }
  }

  prefix = prefix_of(options.trim)
  ranking = flips.rank(flaky, options.top)
  print_text(report.ranking_lines(ranking, test => short_name(test, prefix, edit scan)))
}

// Returns the exit code.
fn print_triage(folder: Path, options: Triage) -> u8 {
  // A store that couldn't be read to its end never looks like a clean build.
  claim before print_text(_) {
    store.open(folder) returned _ and Scan.next never failed and Scan.has never failed
  }

  claim if succeeds {
    last triage.Triage.has_alarm returned has_alarm and result == if has_alarm { 4 } else { 0 }
  }

  build = options.build
  question = Question { build, base: options.since else (build - 1), window: options.window }
  var scan = store.open(folder).scan(), answer = triage.Triage.new(question)
  while scan.next() is some(entry) { answer.add(entry) }
  if not answer.has_any_run { fail Refused { message: "no test ran on build {build}" } }

  prefix = prefix_of(options.trim)
  print_text(report.triage_lines(answer, options.all, test => short_name(test, prefix, edit scan)))
  if answer.has_alarm() { 4 } else { 0 }
}

// The runtime escapes some of an argument's bytes, and a stored name has none escaped.
// Returns none if the argument isn't UTF-8.
fn as_typed(argument: Str) -> Text? { system.raw_name_bytes(argument).into_text() }

// No name begins with a prefix that isn't UTF-8, so it does what an empty one does.
fn prefix_of(option: cli.AnyText?) -> Text { as_typed(option?.text() else "") else "" }

fn entry_named(snapshot: Snapshot, argument: Str, prefix: Str) -> Entry {
  if as_typed(argument) is some(spelling) {
    test = trim.restored(names.meant_by(spelling), prefix, name => snapshot.find(name) is not none)
    if snapshot.find(test) is some(history) { return Entry { test, history } }
  }

  fail Refused { message: "no test is named \"{argument}\"" }
}

fn short_name(test: Str, prefix: Str, edit scan: Scan) -> Str {
  trim.shortened(test, prefix, name => scan.has(name))
}

// Prints a line for each test that has an answer.
fn print_each_test<T>(
  folder: Path,
  prefix: Str,
  answer_for: fn(History) -> T?,
  line_for: fn(Str, T) -> Text,
) {
  var scan = store.open(folder).scan()
  io.with_stdout(
    print => while scan.next() is some(entry) {
      answer = answer_for(entry.history) else continue
      print(line_for(short_name(entry.test, prefix, edit scan), answer))
    }
  )
}

fn print_text(text: Str) { io.with_stdout(print => print(text)) }

fn complain(exit_code: u8, message: Str) -> u8 {
  io.report(exit_code, "streaks: {system.unquoted_line(message)}")
}

// Takes "db/." as "db". No name can be added to a Path that ends in "/.", since Stet reserves
// "/./".
fn folder_of(argument: cli.File) -> Path {
  if not argument.text().ends_with("/.") { return argument.path() }
  parts = argument.setting().split_settings("/")
  first = parts.first() else panic("a split has at least one part")
  var folder: system.Setting = if first.is_empty() { "/" } else { first }
  for name in parts[1..] {
    if name != "." { folder = folder.join_path(name) }
  }

  "{folder}"
}

fn main() -> u8 {
  options = cli.read<Options>("streaks") catch e { return cli.report(e) }
  run(folder_of(options.store), options.command) catch e {
    match e {
      Refused(refusal) => complain(1, refusal.message)
      store.NoResults(_) => complain(1, "no results are stored in \"{options.store.text()}\"")
      sealed.Damaged(damage) => complain(3, "\"{damage.file}\" is damaged")
      store.Replaced(replaced) =>
        complain(3, "\"{replaced.file}\" has been replaced by another file")
      layout.MissingBatches(gap) => {
        batches = report.range_text(gap.span.first, gap.span.last)
        complain(3, "a sealed file is missing: none has batch {batches}")
      }
      layout.OutOfNumbers(_) =>
        complain(3, "the sealed files' names leave no number for another batch")
      io.Error(problem) => complain(3, "{problem}")
    }
  }
}
