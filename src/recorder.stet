// Turns one test's results into its history, in whatever order they come.
import ./history { Build, History, end_of, merge }
import ./outcome { Outcome, combine }

// One run of a test.
pub data Run { build: Build, outcome: Outcome } where outcome is :passed | :failed | :skipped

// The outcome that some runs give a build.
pub spec fn outcome_of(runs: [Run], build: Int) -> Outcome {
  passed = runs.any(run => run.build == build and run.outcome == :passed)
  failed = runs.any(run => run.build == build and run.outcome == :failed)
  skipped = runs.any(run => run.build == build and run.outcome == :skipped)
  if passed and failed { return :mixed }
  if passed { return :passed }
  if failed { return :failed }
  if skipped { :skipped } else { :not_run }
}

// A run that comes in order only extends the history. The others wait in `late` until there are
// enough of them to pay for a merge, so that no order of arrival takes quadratic time.
pub type Recorder {
  history: History = History.new(),
  late: List<Run> = [],
  pub readonly runs: ProofOnly<List<Run>> = proof_only([]),
}
  claim every build: Build {
    combine(@history.at(build), outcome_of(@late, build)) == outcome_of(@runs, build)
  }

const fewest_late_runs_to_merge = 16

pub fn Recorder.new() -> Recorder {
  claim result.runs.is_empty()

  Recorder {}
}

pub fn Recorder.record(edit self, run: Run) {
  claim @runs == old @runs + [run]

  @runs = proof_only(@runs + [run])
  if end_of(@history.streaks) < run.build {
    @history.append(run.build, run.build, run.outcome)
    return
  }

  @late.push(run)
  if @late.size >= max(@history.streaks.size, fewest_late_runs_to_merge) {
    @history = merge(@history, history_from(@late))
    @late.clear()
  }
}

pub fn Recorder.finish(self) -> History {
  claim every build: Build { result.at(build) == outcome_of(@runs, build) }

  merge(@history, history_from(@late))
}

// A merge sort, in which the merges also stitch.
fn history_from(runs: [Run]) -> History {
  claim every build: Build { result.at(build) == outcome_of(runs, build) }

  if runs.size > 1 {
    half = runs.size / 2
    return merge(history_from(runs[..half]), history_from(runs[half..]))
  }

  var single = History.new()
  if runs.first() is some(run) { single.append(run.build, run.build, run.outcome) }
  single
}
