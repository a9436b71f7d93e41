// Reads lines of results, and gathers them by test until they're sealed.
import ./block
import ./history { Build, Entry }
import ./outcome { Outcome }
import ./recorder { Recorder, Run, outcome_of }

pub table BadLine | message: Str {
  cut_short       | "the line has no newline, so the input may have been cut short"
  not_utf8        | "the line isn't UTF-8"
  bad_build       | "the build has to be a whole number from 0 to 9223372036854775807"
  bad_outcome     | "the outcome has to be passed, failed or skipped"
  no_test         | "the test's name is missing"
}

pub type Batch { recorders: Map<Text, Recorder> = Map(), pub readonly result_count: Int = 0 }
  claim every test, recorder in @recorders { test != "" and not recorder.runs.is_empty() }

const blank = ascii_set(" \t")

// The runs that have been added for a test.
pub spec fn Batch.runs_of(self, test: Str) -> [Run] {
  if @recorders.get(test) is some(recorder) { recorder.runs } else { [] }
}

pub fn Batch.new() -> Batch {
  claim every test: Text { result.runs_of(test).is_empty() }

  Batch {}
}

pub fn Batch.add_line(edit self, line: [u8]) {
  // A result goes to the test that its line names, and to no other.
  claim if parse_line(line) returns some(parsed) {
    succeeds and every test: Text {
      @runs_of(test)
        == (old self).runs_of(test) + if test == parsed.test { [parsed.run] } else { [] }
    }
  } else {
    identical(self, old self)
  }

  // A bad line is never passed over.
  claim succeeds == (parse_line(line) returns _)

  parsed = parse_line(line) else return
  @recorders.get_or_insert_by(parsed.test, () => Recorder.new()).record(parsed.run)
  @result_count += 1
}

// Each test's history, in the order of their names.
pub fn Batch.entries(self) -> List<Entry> {
  claim block.are_in_order("", result)
  claim every test: Text {
    (any entry in result { entry.test == test }) == not @runs_of(test).is_empty()
  }

  claim every entry in result {
    every build: Build {
      entry.history.at(build) == outcome_of(@runs_of(entry.test), build)
    }
  }

  var entries = @recorders.map((test, recorder) => Entry { test, history: recorder.finish() })
  entries.sort_by(entry => entry.test[..])
  entries
}

data ResultLine { test: Str, run: Run }

// Takes "BUILD OUTCOME TEST" or a blank line, with its newline. A job that's killed as it writes
// leaves half a name, which could pass for another test's.
fn parse_line(line: [u8]) -> ResultLine? {
  // Nothing comes off the end of a name but the line's LF or CR LF.
  claim if succeeds and result is some(parsed) {
    line.ends_with(parsed.test.bytes + if line.ends_with("\r\n") { ['\r', '\n'] } else { ['\n'] })
  }

  body = line.strip_suffix("\r\n") else line.strip_suffix("\n") else fail BadLine.cut_short
  text = body.trim_start().utf8() else fail BadLine.not_utf8
  if text.is_empty() { return none }

  (number, after_number) = first_word(text)
  (word, test) = first_word(after_number.trim_start())
  build = parse_build(number) else fail BadLine.bad_build
  outcome = parse_outcome(word) else fail BadLine.bad_outcome
  if test.is_empty() { fail BadLine.no_test }
  ResultLine { test, run: Run { build, outcome } }
}

fn first_word(text: Str) -> (Str, Str) {
  // Only spaces and tabs are dropped between the word and the rest.
  claim text.starts_with(result.0) and text.ends_with(result.1)
  claim every at in result.0.size..text.size - result.1.size { text[at] is ' ' | '\t' }

  end = text.find_in(blank) else text.size
  (text[..end], text[end..].trim_start_chars(blank))
}

fn parse_build(digits: Str) -> Build? { Build.of(try digits.parse_digits(10)) }

table parse_outcome(word: Str) -> Outcome? {
  "passed"  => :passed
  "failed"  => :failed
  "skipped" => :skipped
  else      => none
}
