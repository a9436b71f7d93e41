import random
import ./samples { drawn }

fn recorded(runs: [Run]) -> History {
  var recorder = Recorder.new()
  for run in runs { recorder.record(run) }
  recorder.finish()
}

test "late results and reruns fill in the gaps" {
  runs = [
    Run { build: 4, outcome: :failed },
    Run { build: 1, outcome: :passed },
    Run { build: 2, outcome: :skipped },
    Run { build: 4, outcome: :passed },
    Run { build: 2, outcome: :passed },
  ]
  expect recorded(runs) == drawn(".PP.M")
}

test "shuffled and repeated runs give the same streaks" (runs: List<Run>, seed: u64) {
  var shuffled = runs + runs, rng = random.new(seed)
  rng.shuffle(edit shuffled)
  expect recorded(shuffled) == recorded(runs)
}

test "a long history that arrives backward is held as a streak, and not as its runs" {
  var recorder = Recorder.new()
  for build in reverse 0..10_000 {
    recorder.record(Run { build, outcome: :passed })
    expect recorder.late.size < 16 and recorder.history.streaks.size <= 2
  }

  expect recorder.finish().streaks.size == 1
}
