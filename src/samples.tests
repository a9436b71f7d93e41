// Histories for tests, drawn with a character for each build from 0: P passed, F failed,
// M mixed, s skipped, and a dot for a build that wasn't run.
import ./history { History }
import ./outcome { Outcome }

pub fn history_of(outcomes: [Outcome]) -> History {
  var built = History.new()
  for build, outcome in outcomes {
    if outcome != :not_run { built.append(build, build, outcome) }
  }

  built
}

pub fn drawn(picture: Str) -> History { history_of(picture.bytes.map(outcome_for)) }

// The lines of input that give each named test the history in its picture.
pub fn results_of(pictures: [(Str, Str)]) -> Text {
  var lines = ""
  for (name, picture) in pictures {
    for build, letter in picture.bytes {
      outcome = outcome_for(letter)
      if outcome is :failed | :mixed { lines.add("{build} failed {name}\n") }
      if outcome is :passed | :mixed { lines.add("{build} passed {name}\n") }
      if outcome == :skipped { lines.add("{build} skipped {name}\n") }
    }
  }

  lines
}

fn outcome_for(letter: u8) -> Outcome {
  match letter {
    'P' => :passed
    'F' => :failed
    'M' => :mixed
    's' => :skipped
    '.' => :not_run
    else => panic("a picture has an unknown letter")
  }
}
