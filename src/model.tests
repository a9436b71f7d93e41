// Compares the whole program with a model that keeps every result in a plain list, and works each
// answer out a build at a time. The model calls none of the program's code.
import random
import server/scenarios { CommandResult, run_command }
import ./main

// There are few tests and builds, so that results often overlap. A long name fills a block, so a
// file has up to three, and which tests share one varies from file to file.
table Test   | start: Str | is_long: Bool {  // in the order of their names
  short      | "a"        | false
  tabbed     | "a\tb"     | false
  spaced     | "a b"      | false
  long       | "a b"      | true
  grave      | "è"        | false
  long_acute | "é"        | true
  last       | "ü"        | false
}

fn Test.text(self) -> Text {
  if @is_long { @start + "x".repeat(16 << 10) } else { @start }
}

fn Test.shown(self) -> Text {
  if self == :tabbed { `"a\u{9}b"` } else { @text() }
}

const max_build = Int.max_value()
const builds_that_run: List<Int> = [0, 1, 2, 3, 4, 134, 135, max_build - 1, max_build]

// The first, a middle and the last build of each gap between those. They stand for all of it.
const builds_in_gaps: List<Int> = [5, 100, 133, 136, 1 << 40, max_build - 2]
const builds: List<Int> = (builds_that_run + builds_in_gaps).sorted()

type Place = Int where 0 <= it < 15    // in `builds`
type RunPlace = Int where 0 <= it < 9  // in `builds_that_run`
type Verdict = passed | failed | skipped
data Result { test: Test, place: RunPlace, verdict: Verdict }
type Step = add(Result, List<Result>) | merge

// The values of the options, each of which may be left out.
data Question { one: Place?, other: Place?, top: Top? }
type Top = Int where 1 <= it <= 7

fn Result.build(self) -> Int { builds_that_run[@place] }

// The test's outcome on each of `builds`.
fn outcomes_of(results: [Result], test: Test) -> List<Text> {
  builds.map(build => {
    verdicts =
      results.filter(one => one.test == test and one.build() == build).map(one => one.verdict)
    match (verdicts.has(:passed), verdicts.has(:failed)) {
      (true, true) => "mixed"
      (true, false) => "passed"
      (false, true) => "failed"
      (false, false) => if verdicts.is_empty() { "not-run" } else { "skipped" }
    }
  })
}

// The streaks, up to the test's last result.
fn streak_lines(outcomes: [Text]) -> List<Text> {
  var lines = List<Text>(), at = 0
  for streak in outcomes.chunks_by(outcome => outcome[..]) {
    (first, last) = (builds[at], builds[at + streak.size - 1])
    if streak[0] != "not-run" or last < max_build {
      lines.push(
        if first == last { "{first} {streak[0]}\n" } else { "{first}-{last} {streak[0]}\n" }
      )
    }

    at += streak.size
  }

  lines
}

fn began_line(outcomes: [Text], name: Str) -> Text? {
  var last_pass = -1, failures = List<Int>()
  for at, outcome in outcomes {
    if outcome is "failed" | "mixed" { failures.push(builds[at]) }
    if outcome == "passed" {
      last_pass = builds[at]
      failures.clear()
    }
  }

  first = try failures.first()
  suspect = last_pass + 1
  ending = "{first}, last seen at {failures[failures.size - 1]}: {name}\n"
  if suspect == first { return "began at build {ending}" }
  if suspect == 0 {
    "began at or before build {ending}"
  } else {
    "began in builds {suspect}-{ending}"
  }
}

// Keeps the fewest flips that could leave the test passing, and the fewest that could leave it
// failing. 99 stands for impossible.
fn fewest_flips(outcomes: [Text]) -> Int {
  var passing = 0, failing = 0
  for outcome in outcomes {
    to_pass = min(passing, failing + 1)
    to_fail = min(failing, passing + 1)
    match outcome {
      "passed" => (passing, failing) = (to_pass, 99)
      "failed" => (passing, failing) = (99, to_fail)
      "mixed" => (passing, failing) = (to_fail + 1, to_pass + 1)
      else => {}
    }
  }

  min(passing, failing)
}

fn expect_output(arguments: Str, expected: Str) {
  expect run_command("db {arguments}") == CommandResult { stdout: expected }
}

fn option(name: Str, value: Int?) -> Text {
  if value is some(number) { " --{name} {number}" } else { "" }
}

fn expect_answers(results: [Result], question: Question) {
  var from = question.one, to = question.other
  if (from else 0) > (to else builds.size) { swap(edit from, edit to) }
  (start, end) = (from else 0, (to else builds.size - 1) + 1)
  (from_build, to_build) = (from.map(at => builds[at]), to.map(at => builds[at]))

  var on_build = ""
  var began = ""
  var ranking = List<(Int, Text, Text)>()
  var test_count = 0
  var streak_count = 0
  for test in Test.all {
    name = test.shown()
    if not results.any(one => one.test == test) {
      expect run_command("db history '{name}'").exit_code == 1
      expect run_command("db began '{name}'").exit_code == 1
      continue
    }

    outcomes = outcomes_of(results, test)
    streaks = streak_lines(outcomes)
    expect_output("history '{name}'", streaks[Int(outcomes[0] == "not-run")..].join(""))
    failure = began_line(outcomes[..end], name)
    expect_output("began '{name}'{option("at", to_build)}", failure else "not failing: {name}\n")

    on_build.add("{outcomes[start]} {name}\n")
    began.add(failure else "")
    flips = fewest_flips(outcomes[start..end])
    if flips > 0 { ranking.push((-flips, test.text(), "{flips} {name}\n")) }
    test_count += 1
    streak_count += streaks.size
  }

  expect_output("build {builds[start]}", on_build)
  expect_output("began{option("at", to_build)}", began)
  expect_output(
    "flips{option("from", from_build)}{option("to", to_build)}{option("top", question.top)}",
    ranking.sorted().first_items(question.top else 10).map(row => row.2).join(""),
  )
  expect run_command("db check").stdout.starts_with(
    "{test_count.with_noun("test", "tests")}, {streak_count.with_noun("streak", "streaks")}, "
  )
}

fn add_batch(batch: [Result]) {
  lines = batch.map(run => "{run.build()} {run.verdict.name} {run.test.text()}\n")
  expect run_command("db add", lines.join("")).exit_code == 0
}

test "every answer matches the model's" (steps: List<Step>, question: Question) with scenarios {
  scenarios.run(main.main, autostart: false, () => {
    var results = List<Result>()
    for step in steps {
      match step {
        :add(first, rest) => {
          add_batch([first] + rest)
          results.extend([first] + rest)
        }
        :merge => if not results.is_empty() { expect_output("merge", "") }
      }

      if not results.is_empty() { expect_answers(results, question) }
    }
  })
}

// Generated steps seldom get to nine files, or give every test enough results to flip.
test "they still match after the merges that adds set off" (seed: u64, question: Question)
    with scenarios {
  scenarios.run(main.main, autostart: false, () => {
    var results = List<Result>(), rng = random.new(seed)
    for count in 1..=18 {
      batch = List.filled_by(1 + rng.below(4), _ => Result {
        test: Test.all[rng.below(Test.all.size)],
        place: rng.below(builds_that_run.size),
        verdict: Verdict.all[rng.below(Verdict.all.size)],
      })

      add_batch(batch)
      results.extend(batch)
      if count is 8 | 9 | 18 { expect_answers(results, question) }
    }
  })
}
