// The `add` command: reads results, stores them as one batch and reports that.
import io
import streams
import system
import ./batch { Batch }
import ./store

// The input was at fault, and nothing was stored.
pub data BadInput { message: Text }

// All of the input is read first, so that a slow or bad one holds no lock and stores nothing.
pub fn add_results(folder: Path, files: [Path]) {
  // The results are stored together, and not at all if a line was refused or couldn't be read.
  claim store.add.calls.size <= 1
  claim before store.add(_, stored) {
    Batch.add_line never failed
      and io.reader never failed
      and read_results never failed
      and last Batch.entries returned entries
      and stored == entries
  }

  // They're only reported as added once they're stored.
  claim never uses Stdout except [io.write_stdout]
  claim before io.write_stdout(_) {
    last Batch.entries returned entries and (entries.is_empty() or store.add(folder, _) returned _)
  }

  // Whatever fails after a batch is stored, its file isn't left to pile up with the others.
  claim after store.add(_, _) returned _ { store.compact(folder, _) called }

  var results = Batch.new()
  {
    if files.is_empty() { read_results(io.stdin(), edit results) }
    for file in files { read_results(io.reader(file), edit results) }
  } catch io.Error(problem) {
    // A failing disk gives `:other`. The input may be good then, so it's worth another try.
    if problem.reason == :other { fail problem }
    fail BadInput { message: "{problem}" }
  }

  entries = results.entries()
  test_count = entries.size
  if test_count > 0 { store.add(folder, entries) }
  added = results.result_count.with_noun("result", "results")

  // A buffered print would end the program at a closed pipe, before the merge.
  var lost_output: io.Error? = none
  io.write_stdout("added {added} of {test_count.with_noun("test", "tests")}\n") catch problem {
    lost_output = problem
  }

  // This comes after the report, since the results are safe even if the merge fails.
  if test_count > 0 { store.compact(folder, :if_due) }
  if lost_output is some(problem) { fail problem }
}

fn read_results(take input: io.Reader, edit results: Batch) {
  var lines = streams.LineReader.new(system.no_limit)
  while lines.next(() => input.next()) catch streams.LineTooLong(_) { panic("there's no limit") } {
    results.add_line(lines.line_with_ending()) catch problem {
      fail BadInput { message: "{input.name}, line {lines.number}: {problem.message}" }
    }
  }
}
