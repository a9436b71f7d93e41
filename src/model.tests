// Compares the whole program with a model that keeps every result in a plain list, and works each
// answer out a build at a time. The model calls none of the program's code.
import random
import server/scenarios { CommandResult, run_command }
import ./main

// There are few tests and builds, so that results often overlap. A long name fills a block, so a
// file has up to three, and which tests share one varies from file to file.
table Test   | start: Str | is_long: Bool {  // in the order of their names
  short      | "a"        | false
  tabbed     | "a\tb"     | false
  padded     | "a "       | false
  spaced     | "a b"      | false
  long       | "a b"      | true
  doubled    | "aa"       | false
  tripled    | "aaa"      | false
  prefixed   | "aü"       | false
  grave      | "è"        | false
  long_acute | "é"        | true
  last       | "ü"        | false
}

fn Test.text(self) -> Text {
  if @is_long { @start + "x".repeat(16 << 10) } else { @start }
}

// With "a" off, some names would be empty or another test's.
table Prefix | text: Str {
  letter     | "a"
  tabbed     | "a\t"
  accented   | "é"
  unused     | "b"
  empty      | ""
}

// The stored tests take turns, shortest first. Each drops the prefix if that leaves a free name.
fn Test.shown(self, results: [Result], trim: Prefix?) -> Text {
  var taken: List<Text> = [""], shown = @text()
  for test in Test.all.sorted_by(test => test.text().size) {
    if not results.any(one => one.test == test) { continue }
    whole = test.text()
    rest: Text = whole.trim_prefix(trim?.text else "")
    name = if taken.has(rest) { whole } else { rest }
    if test == self { shown = name }
    taken.push(name)
  }

  is_quoted = shown.has('\t') or shown.trim_chars(" ") != shown
  if is_quoted { `"` + shown.replace("\t", `\u{9}`) + `"` } else { shown }
}

const max_build = Int.max_value()
const builds_that_run: List<Int> = [0, 1, 2, 3, 4, 134, 135, max_build - 1, max_build]

// The first, a middle and the last build of each gap between those. They stand for all of it.
const builds_in_gaps: List<Int> = [5, 100, 133, 136, 1 << 40, max_build - 2]
const builds: List<Int> = (builds_that_run + builds_in_gaps).sorted()

type Place = Int where 0 <= it < 15    // in `builds`
type RunPlace = Int where 0 <= it < 9  // in `builds_that_run`
type Verdict = passed | failed | skipped
data Result { test: Test, place: RunPlace, verdict: Verdict }
type Step = add(Result, List<Result>) | merge

// The values of the options, each of which may be left out.
data Question {
  one: Place?,
  other: Place?,
  top: Top?,
  window: WindowPlace?,
  lists_all: Bool,
  trim: Prefix?,
}

type Top = Int where 1 <= it <= 10

// Some of these reach just across a gap, and some stop just short.
const windows: List<Int> = [
  1,
  2,
  3,
  4,
  130,
  131,
  132,
  134,
  max_build - 135,
  max_build - 2,
  max_build,
]

type WindowPlace = Int where 0 <= it < 11  // in `windows`

fn Result.build(self) -> Int { builds_that_run[@place] }

// The test's outcome on each of `builds`.
fn outcomes_of(results: [Result], test: Test) -> List<Text> {
  builds.map(build => {
    verdicts =
      results.filter(one => one.test == test and one.build() == build).map(one => one.verdict)
    match (verdicts.has(:passed), verdicts.has(:failed)) {
      (true, true) => "mixed"
      (true, false) => "passed"
      (false, true) => "failed"
      (false, false) => if verdicts.is_empty() { "not-run" } else { "skipped" }
    }
  })
}

// The streaks, up to the test's last result.
fn streak_lines(outcomes: [Text]) -> List<Text> {
  var lines = List<Text>(), at = 0
  for streak in outcomes.chunks_by(outcome => outcome[..]) {
    (first, last) = (builds[at], builds[at + streak.size - 1])
    if streak[0] != "not-run" or last < max_build {
      lines.push(
        if first == last { "{first} {streak[0]}\n" } else { "{first}-{last} {streak[0]}\n" }
      )
    }

    at += streak.size
  }

  lines
}

// The last build that passed, or -1, and those that have had a failure since.
fn since_last_pass(outcomes: [Text]) -> (Int, List<Int>) {
  var last_pass = -1, failures = List<Int>()
  for at, outcome in outcomes {
    if outcome is "failed" | "mixed" { failures.push(builds[at]) }
    if outcome == "passed" {
      last_pass = builds[at]
      failures.clear()
    }
  }

  (last_pass, failures)
}

fn began_line(outcomes: [Text], name: Str) -> Text? {
  (last_pass, failures) = since_last_pass(outcomes)
  first = try failures.first()
  suspect = last_pass + 1
  ending = "{first}, last seen at {failures[failures.size - 1]}: {name}\n"
  if suspect == first { return "began at build {ending}" }
  if suspect == 0 {
    "began at or before build {ending}"
  } else {
    "began in builds {suspect}-{ending}"
  }
}

// Keeps the fewest flips that could leave the test passing, and the fewest that could leave it
// failing. 99 stands for impossible.
fn fewest_flips(outcomes: [Text]) -> Int {
  var passing = 0, failing = 0
  for outcome in outcomes {
    to_pass = min(passing, failing + 1)
    to_fail = min(failing, passing + 1)
    match outcome {
      "passed" => (passing, failing) = (to_pass, 99)
      "failed" => (passing, failing) = (99, to_fail)
      "mixed" => (passing, failing) = (to_fail + 1, to_pass + 1)
      else => {}
    }
  }

  min(passing, failing)
}

// The outcomes of the builds after `after`, up to `last`.
fn between(outcomes: [Text], after: Int, last: Int) -> [Text] {
  outcomes[builds.count(build => build <= after)..builds.count(build => build <= last)]
}

fn has_run(outcomes: [Text]) -> Bool {
  outcomes.any(outcome => outcome is "passed" | "failed" | "mixed")
}

fn group_at(outcomes: [Text], build: Int, base: Int, window: Int) -> Text? {
  (last_pass, failures) = since_last_pass(between(outcomes, -1, build))
  last_seen = try failures.last()
  if build - last_seen >= window { return "stale" }

  failed = between(outcomes, last_pass, build).count(outcome => outcome == "failed")
  recent = between(outcomes, last_seen - window, last_seen)
  if failed < 3 and (recent.has("mixed") or fewest_flips(recent) >= 3) { return "flaky" }
  if last_pass >= base { return "new" }
  if failures[0] > base { return "maybe-new" }
  if group_at(outcomes, base, -1, window) is some("flaky" | "stale") { "worse" } else { "old" }
}

// The test's group and its line, if it has them.
fn triage_row(outcomes: [Text], name: Str, build: Int, base: Int, window: Int) -> (Text, Text)? {
  known = between(outcomes, -1, build)
  if group_at(outcomes, build, base, window) is some(group) {
    return (group, "{group}, {try began_line(known, name)}")
  }

  if group_at(outcomes, base, -1, window) is none | some("flaky") { return none }
  var at = try known.find_last_where(outcome => outcome is "failed" | "mixed")
  first = builds[at] + 1
  while known[at] != "passed" { at += 1 }
  place = if first == builds[at] { "at build {first}" } else { "in builds {first}-{builds[at]}" }
  ("fixed", "fixed {place}: {name}\n")
}

fn expect_output(arguments: Str, expected: Str) {
  expect run_command("db {arguments}") == CommandResult { stdout: expected }
}

fn option(name: Str, value: Int?) -> Text {
  if value is some(number) { " --{name} {number}" } else { "" }
}

fn trim_option(question: Question) -> Text {
  if question.trim is some(prefix) { " --trim '{prefix.text}'" } else { "" }
}

fn expect_triage(results: [Result], build: Int, since: Int?, question: Question) {
  given_window = question.window.map(at => windows[at])
  all = if question.lists_all { " --all" } else { "" }
  options = option("since", since) + option("window", given_window) + all + trim_option(question)
  answer = run_command("db triage {build}{options}")
  (base, window) = (since else (build - 1), given_window else 50)
  if base >= build {
    expect answer.exit_code == 2 and answer.stdout == ""
    return
  }

  if not results.any(one => one.build() == build and one.verdict != :skipped) {
    expect answer
      == CommandResult { exit_code: 1, stderr: "streaks: no test ran on build {build}\n" }
    return
  }

  var rows = List<(Text, Text)>(), untested = 0
  for test in Test.all {
    outcomes = outcomes_of(results, test)
    name = test.shown(results, question.trim)
    if triage_row(outcomes, name, build, base, window) is some(row) { rows.push(row) }
    if has_run(between(outcomes, build - 1, build)) { continue }
    if has_run(between(outcomes, build - window, build)) { untested += 1 }
  }

  var listing = "", counts = ""
  for group in "new maybe-new worse old flaky stale fixed".words() {
    lines = rows.filter(row => row.0 == group).map(row => row.1)
    if group != "stale" or question.lists_all { listing.add(lines.join("")) }
    counts.add("{lines.size} {group}, ")
  }

  exit_code = if rows.any(row => row.0 is "new" | "maybe-new" | "worse") { 4 } else { 0 }
  expect answer == CommandResult { exit_code, stdout: "{listing}{counts}{untested} untested\n" }
}

fn expect_answers(results: [Result], question: Question) {
  var from = question.one, to = question.other
  if (from else 0) > (to else builds.size) { swap(edit from, edit to) }
  (start, end) = (from else 0, (to else builds.size - 1) + 1)
  (from_build, to_build) = (from.map(at => builds[at]), to.map(at => builds[at]))
  trim = trim_option(question)
  stored = Test.all.filter(test => results.any(one => one.test == test))

  var on_build = ""
  var began = ""
  var ranking = List<(Int, Text, Text)>()
  var test_count = 0
  var streak_count = 0
  for test in Test.all {
    name = test.shown(results, question.trim)
    if not stored.has(test) {
      // Its name may still be another test's, without the prefix.
      is_short = stored.any(other => other.text() == (question.trim?.text else "") + test.text())
      for query in ["history", "began"] {
        expect run_command("db {query} '{name}'{trim}").exit_code == if is_short { 0 } else { 1 }
      }

      continue
    }

    outcomes = outcomes_of(results, test)
    streaks = streak_lines(outcomes)
    expect_output("history '{name}'{trim}", streaks[Int(outcomes[0] == "not-run")..].join(""))
    failure = began_line(outcomes[..end], name)
    expect_output(
      "began '{name}'{trim}{option("at", to_build)}",
      failure else "not failing: {name}\n",
    )

    on_build.add("{outcomes[start]} {name}\n")
    began.add(failure else "")
    flips = fewest_flips(outcomes[start..end])
    if flips > 0 { ranking.push((-flips, test.text(), "{flips} {name}\n")) }
    test_count += 1
    streak_count += streaks.size
  }

  expect_output("build {builds[start]}{trim}", on_build)
  expect_output("began{trim}{option("at", to_build)}", began)
  expect_output(
    "flips{trim}{option("from", from_build)}{option("to", to_build)}{option("top", question.top)}",
    ranking.sorted().first_items(question.top else 10).map(row => row.2).join(""),
  )
  expect_triage(results, builds[end - 1], from_build, question)
  expect run_command("db check").stdout.starts_with(
    "{test_count.with_noun("test", "tests")}, {streak_count.with_noun("streak", "streaks")}, "
  )
}

fn add_batch(batch: [Result]) {
  lines = batch.map(run => "{run.build()} {run.verdict.name} {run.test.text()}\n")
  expect run_command("db add", lines.join("")).exit_code == 0
}

test "every answer matches the model's" (steps: List<Step>, question: Question) with scenarios {
  scenarios.run(main.main, autostart: false, () => {
    var results = List<Result>()
    for step in steps {
      match step {
        :add(first, rest) => {
          add_batch([first] + rest)
          results.extend([first] + rest)
        }
        :merge => if not results.is_empty() { expect_output("merge", "") }
      }

      if not results.is_empty() { expect_answers(results, question) }
    }
  })
}

// Generated steps seldom get to nine files, or give every test enough results to flip.
test "they still match after the merges that adds set off" (seed: u64, question: Question)
    with scenarios {
  scenarios.run(main.main, autostart: false, () => {
    var results = List<Result>(), rng = random.new(seed)
    for count in 1..=18 {
      batch = List.filled_by(1 + rng.below(4), _ => Result {
        test: Test.all[rng.below(Test.all.size)],
        place: rng.below(builds_that_run.size),
        verdict: Verdict.all[rng.below(Verdict.all.size)],
      })

      add_batch(batch)
      results.extend(batch)
      if count is 8 | 9 | 18 { expect_answers(results, question) }
    }
  })
}

test "they match with every prefix, when all of the tests but one are stored" with scenarios {
  scenarios.run(main.main, autostart: false, () => {
    missing = each(Test.all)
    var results = List<Result>()
    for test in Test.all.filter(test => test != missing) {
      results.push(Result { test, place: 0, verdict: :passed })
      results.push(Result { test, place: 8, verdict: :failed })
    }

    add_batch(results)
    for trim in Prefix.all {
      question = Question {
        one: none,
        other: none,
        top: none,
        window: none,
        lists_all: false,
        trim,
      }

      expect_answers(results, question)
    }
  })
}

// It takes a result on most builds for a test to be flaky by its flips, or to get worse.
test "triage matches the model's on every build of busy histories" (seed: u64, question: Question)
    with scenarios {
  scenarios.run(main.main, autostart: false, () => {
    reports: List<List<Verdict>> = [
      [],
      [:skipped],
      [:passed],
      [:passed],
      [:failed],
      [:failed],
      [:failed],
      [:passed, :failed],
    ]
    var results = List<Result>(), rng = random.new(seed)
    for test in Test.all.filter(test => not test.is_long) {
      for place in 0..builds_that_run.size {
        for verdict in reports[rng.below(reports.size)] {
          results.push(Result { test, place, verdict })
        }
      }
    }

    add_batch(results)
    for at, build in builds {
      expect_triage(results, build, none, question)
      if at > 0 {
        expect_triage(results, build, builds[rng.below(at)], question)
      }
    }
  })
}
