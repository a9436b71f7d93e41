// Compares the whole program with a model that keeps every result in a plain list, and works each
// answer out a build at a time. The model calls none of the program's code.
import server/scenarios { CommandResult, run_command }
import ./main

// There are few tests and builds, so that results often overlap.
type Test = a | b
type Build = Int where 0 <= it <= last_build
type Verdict = passed | failed | skipped
data Result { test: Test, build: Build, verdict: Verdict }
type Step = add(Result, List<Result>) | merge

const last_build = 7

// The test's outcome on each build.
fn outcomes_of(results: [Result], test: Test) -> List<Text> {
  List.filled_by(last_build + 1, build => {
    verdicts =
      results.filter(one => one.test == test and one.build == build).map(one => one.verdict)
    match (verdicts.has(:passed), verdicts.has(:failed)) {
      (true, true) => "mixed"
      (true, false) => "passed"
      (false, true) => "failed"
      (false, false) => if verdicts.is_empty() { "not-run" } else { "skipped" }
    }
  })
}

fn history_lines(outcomes: [Text]) -> Text {
  var lines = "", first = 0
  for streak in outcomes.chunks_by(outcome => outcome[..]) {
    last = first + streak.size - 1
    if streak[0] != "not-run" or (first > 0 and last < last_build) {
      lines.add(
        if first == last { "{first} {streak[0]}\n" } else { "{first}-{last} {streak[0]}\n" }
      )
    }

    first = last + 1
  }

  lines
}

fn began_line(outcomes: [Text], test: Test) -> Text {
  var suspect = 0, failures = List<Int>()
  for build, outcome in outcomes {
    if outcome is "failed" | "mixed" { failures.push(build) }
    if outcome == "passed" {
      suspect = build + 1
      failures.clear()
    }
  }

  first = failures.first() else return ""
  ending = "{first}, last seen at {failures[failures.size - 1]}: {test.name}\n"
  if suspect == first { return "began at build {ending}" }
  if suspect == 0 {
    "began at or before build {ending}"
  } else {
    "began in builds {suspect}-{ending}"
  }
}

// Keeps the fewest flips that could leave the test passing, and the fewest that could leave it
// failing. 99 stands for impossible.
fn fewest_flips(outcomes: [Text]) -> Int {
  var passing = 0, failing = 0
  for outcome in outcomes {
    to_pass = min(passing, failing + 1)
    to_fail = min(failing, passing + 1)
    match outcome {
      "passed" => (passing, failing) = (to_pass, 99)
      "failed" => (passing, failing) = (99, to_fail)
      "mixed" => (passing, failing) = (to_fail + 1, to_pass + 1)
      else => {}
    }
  }

  min(passing, failing)
}

fn expect_output(arguments: Str, expected: Str) {
  expect run_command("db {arguments}") == CommandResult { stdout: expected }
}

fn expect_answers(results: [Result], from: Build, to: Build) {
  var on_build = "", began = "", ranking = List<(Int, Text)>()
  for test in Test.all.filter(test => results.any(one => one.test == test)) {
    outcomes = outcomes_of(results, test)
    expect_output("history {test.name}", history_lines(outcomes))
    on_build.add("{outcomes[from]} {test.name}\n")
    began.add(began_line(outcomes[..to + 1], test))
    flips = fewest_flips(outcomes[from..to + 1])
    if flips > 0 { ranking.push((-flips, "{flips} {test.name}\n")) }
  }

  expect_output("build {from}", on_build)
  expect_output("began --at {to}", began)
  expect_output("flips --from {from} --to {to}", ranking.sorted().map(row => row.1).join(""))
}

test "every answer matches the model's" (steps: List<Step>, one: Build, other: Build)
    with scenarios {
  scenarios.run(main.main, autostart: false, () => {
    var results = List<Result>()
    for step in steps {
      match step {
        :add(first, rest) => {
          batch = [first] + rest
          lines = batch.map(run => "{run.build} {run.verdict.name} {run.test.name}\n")
          expect run_command("db add", lines.join("")).exit_code == 0
          results.extend(batch)
        }
        :merge => if not results.is_empty() { expect_output("merge", "") }
      }

      if not results.is_empty() { expect_answers(results, min(one, other), max(one, other)) }
    }
  })
}
