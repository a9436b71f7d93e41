// Histories for tests, drawn with a character for each build from 0: P passed, F failed,
// M mixed, s skipped, and a dot for a build that wasn't run.
import ./history { History }
import ./outcome { Outcome }

pub fn history_of(outcomes: [Outcome]) -> History {
  var built = History.new()
  for build, outcome in outcomes {
    if outcome != :not_run { built.append(build, build, outcome) }
  }

  built
}

pub fn drawn(picture: Str) -> History {
  history_of(picture.bytes.map(letter => match letter {
    'P' => Outcome.passed
    'F' => Outcome.failed
    'M' => Outcome.mixed
    's' => Outcome.skipped
    '.' => Outcome.not_run
    else => panic("a picture has an unknown letter")
  }))
}
