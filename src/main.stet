// streaks STORE COMMAND: reads the command line, and turns failures into messages and exit codes.
must only panic explicitly

import cli
import io
import system
import ./history { Build }
import ./intake
import ./layout
import ./naming { Naming }
import ./queries
import ./report
import ./sealed
import ./store
import ./triage { Question, Triage, Window }

const max_build = Int.max_value()

// Keeps test results as streaks, in the folder STORE.
// history, build, began, flips and triage take --trim PREFIX, to leave PREFIX off tests' names.
data Options { store: cli.File, command: Command }

type Command =
  | add(files: List<cli.File>)  // seal "BUILD OUTCOME TEST" lines, from files or standard input
  | history(test: cli.AnyText, HistoryOptions)  // print a test's streaks
  | build(number: Build, BuildOptions)  // print every test's outcome on one build
  // print where a test's failure began, or every failing test's
  | began(test: cli.AnyText?, BeganOptions)
  | flips(FlipsOptions)  // rank the tests that flip most often
  // print what's new, old, flaky and fixed on a build,
  // and exit with 4 if any failure is new, maybe-new or worse
  | triage(TriageOptions)
  | merge  // merge all the sealed files into one
  | check  // read every file, and print the store's size

data HistoryOptions {
  trim: cli.AnyText?,  // accept TEST without PREFIX
}

data BuildOptions {
  trim: cli.AnyText?,  // leave PREFIX off the front of names
}

data BeganOptions {
  at: Build?,          // answer as of this build, and not the latest
  trim: cli.AnyText?,  // leave PREFIX off the front of names, and accept TEST without it
}

data FlipsOptions {
  top: Top = 10,       // print at most this many tests
  from: Build = 0,     // leave out the builds before this one
  to: Build?,          // leave out the builds after this one
  trim: cli.AnyText?,  // leave PREFIX off the front of names
} where from <= (to else from), "--from is after --to"

type Top = Int where it >= 1

data TriageOptions {
  build: Build,
  since: Build?,        // compare with this build, and not the one before BUILD
  window: Window = 50,  // look at this many builds for flaky, stale and untested tests
  all: Bool,            // list the stale tests too
  trim: cli.AnyText?,   // leave PREFIX off the front of names
} where (since else -1) < build, "--since isn't before BUILD"

Options is cli.Cli { store as "STORE", command as "COMMAND" }
HistoryOptions is cli.Cli { trim as "--trim PREFIX" }
BuildOptions is cli.Cli { trim as "--trim PREFIX" }
BeganOptions is cli.Cli { at as "--at BUILD", trim as "--trim PREFIX" }

FlipsOptions is cli.Cli {
  top as "--top N", from as "--from BUILD", to as "--to BUILD", trim as "--trim PREFIX"
}

TriageOptions is cli.Cli {
  build as "BUILD", since as "--since BASE", window as "--window N", trim as "--trim PREFIX"
}

// A query, or a command that's added later, can't change a file in any other way.
claim never uses files except [files.read, io.lock, store.add, store.compact]

// Returns the exit code.
fn run(folder: Path, command: Command) -> u8 {
  claim if command is not :add(_) { store.add never called }
  claim if command is not :add(_) | :merge { store.compact never called }

  match command {
    :add(files) => intake.add_results(folder, files.map(file => file.path()))
    :history(test, options) => queries.print_history(folder, test.text(), naming_for(options.trim))
    :build(number, options) => queries.print_outcomes(folder, number, naming_for(options.trim))
    :began(some(test), options) => queries.print_failure(
      folder,
      test.text(),
      options.at else max_build,
      naming_for(options.trim),
    )
    :began(none, options) =>
      queries.print_failures(folder, options.at else max_build, naming_for(options.trim))
    :flips(options) => {
      last = options.to else max_build
      queries.print_ranking(folder, options.from, last, options.top, naming_for(options.trim))
    }
    :triage(options) => return run_triage(folder, options)
    :merge => store.compact(folder, :everything)
    :check => queries.print_summary(folder)
  }

  0
}

// Returns the exit code.
fn run_triage(folder: Path, options: TriageOptions) -> u8 {
  claim if succeeds {
    last Triage.has_alarm returned has_alarm and result == if has_alarm { 4 } else { 0 }
  }

  build = options.build
  question = Question { build, base: options.since else (build - 1), window: options.window }
  answer = queries.print_triage(folder, question, options.all, naming_for(options.trim))
  if answer.has_alarm() { 4 } else { 0 }
}

fn naming_for(trim: cli.AnyText?) -> Naming { Naming.new(trim?.text() else "") }

fn complain(exit_code: u8, message: Str) -> u8 {
  io.report(exit_code, "streaks: {system.unquoted_line(message)}")
}

// Takes "db/." as "db". No name can be added to a Path that ends in "/.", since Stet reserves
// "/./".
fn folder_of(argument: cli.File) -> Path {
  if not argument.text().ends_with("/.") { return argument.path() }
  parts = argument.setting().split_settings("/")
  first = parts.first() else panic("a split has at least one part")
  var folder: system.Setting = if first.is_empty() { "/" } else { first }
  for name in parts[1..] {
    if name != "." { folder = folder.join_path(name) }
  }

  "{folder}"
}

fn main() -> u8 {
  options = cli.read<Options>("streaks") catch e { return cli.report(e) }
  run(folder_of(options.store), options.command) catch e {
    match e {
      intake.BadInput(bad) => complain(1, bad.message)
      queries.UnknownTest(unknown) => complain(1, "no test is named \"{unknown.argument}\"")
      queries.UntestedBuild(untested) => complain(1, "no test ran on build {untested.build}")
      store.NoResults(_) => complain(1, "no results are stored in \"{options.store.text()}\"")
      sealed.Damaged(damage) => complain(3, "\"{damage.file}\" is damaged")
      store.Replaced(replaced) =>
        complain(3, "\"{replaced.file}\" has been replaced by another file")
      layout.MissingBatches(gap) => {
        batches = report.range_text(gap.span.first, gap.span.last)
        complain(3, "a sealed file is missing: none has batch {batches}")
      }
      layout.OutOfNumbers(_) =>
        complain(3, "the sealed files' names leave no number for another batch")
      io.Error(problem) => complain(3, "{problem}")
    }
  }
}
