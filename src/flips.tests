import ./history { Streak }
import ./samples { drawn, history_of }

test "a build that wasn't run or was skipped is no flip, and hides none" {
  expect count(drawn("..P.sP.")) == 0
  expect count(drawn("F.F")) == 0
  expect count(drawn("P.sF.P")) == 2
}

test "a mixed build is a flip, and may take another to undo" {
  expect count(drawn("M")) == 1
  expect count(drawn("PMF")) == 1
  expect count(drawn("PMP")) == 2
  expect count(drawn("PMMP")) == 2
  expect count(drawn("PMMF")) == 3
}

test "a streak of every build is counted without being expanded" {
  endless = History.of([Streak { last: Int.max_value(), outcome: :mixed }]) else panic("is valid")
  expect count(endless) == 1 << 63
}

fn changes_in(runs: [Bool]) -> Int {
  var changes = 0
  for at in 1..runs.size { changes += Int(runs[at] != runs[at - 1]) }
  changes
}

// Tries both orders for the runs of each mixed build.
fn fewest_flips(outcomes: [Outcome], runs: [Bool]) -> Int {
  outcome = outcomes.first() else return changes_in(runs)
  rest = outcomes[1..]
  match outcome {
    :not_run | :skipped => fewest_flips(rest, runs)
    :passed => fewest_flips(rest, runs + [true])
    :failed => fewest_flips(rest, runs + [false])
    :mixed =>
      min(fewest_flips(rest, runs + [true, false]), fewest_flips(rest, runs + [false, true]))
  }
}

test "the count is the fewest flips that could explain the results" (outcomes: [Outcome; 10]) {
  expect Int(count(history_of(outcomes))) == fewest_flips(outcomes, [])
}

test "the most flips come first, and a tie goes by name" {
  a = Ranked { test: "a", flips: 2 }
  b = Ranked { test: "b", flips: 2 }
  c = Ranked { test: "c", flips: 10 }
  expect rank([b, c, a], 5) == [c, a, b]
  expect rank([b, c, a], 2) == [c, a]
}

test "a tie for the last place goes to the first name, byte by byte" {
  tied = ["é", "b", "B", "ab", "a"].map(name => Ranked { test: name, flips: 3 })
  expect rank(tied, 4).map(ranked => ranked.test) == ["B", "a", "ab", "b"]
}
