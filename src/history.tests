import ./samples { drawn, history_of }

test "only changes of outcome are kept" {
  expect drawn("..PPPPFF").streaks == [
    Streak { last: 1, outcome: :not_run },
    Streak { last: 5, outcome: :passed },
    Streak { last: 7, outcome: :failed },
  ]
}

test "a late result stitches two streaks into one" {
  expect merge(drawn("PP.PP"), drawn("..P")).streaks == [Streak { last: 4, outcome: :passed }]
}

test "a rerun that disagrees makes just that build mixed" {
  expect merge(drawn("PFFFs"), drawn("..P.P..s")) == drawn("PFMFP..s")
}

test "streaks are merged without being expanded" {
  top = Int.max_value()
  long = History { streaks: [Streak { last: top, outcome: :passed }] }
  var rerun = History.new()
  rerun.append(top - 1, top - 1, :failed)
  expect merge(long, rerun).streaks == [
    Streak { last: top - 2, outcome: :passed },
    Streak { last: top - 1, outcome: :mixed },
    Streak { last: top, outcome: :passed },
  ]
}

test "a merge agrees with combining each build" (pairs: List<(Outcome, Outcome)>) {
  merged = merge(history_of(pairs.map(pair => pair.0)), history_of(pairs.map(pair => pair.1)))
  for build, (a, b) in pairs { expect merged.outcome_on(build) == combine(a, b) }
  expect merged.outcome_on(pairs.size) == :not_run
}

test "a window cuts the streaks at its edges" {
  expect drawn("PPFF.sPP").within(1, 4) == drawn(".PFF")
  expect drawn("PPFF").within(3, Int.max_value()) == drawn("...F")
  expect drawn("PPFF").within(3, 2) == drawn("")
}

test "an outcome's builds are counted in a range, without being expanded" {
  expect drawn("FFM.FPFF").count_builds(:failed, 1, 6) == 3
  expect drawn("FFM.FPFF").count_builds(:mixed, 3, 99) == 0
  endless = History { streaks: [Streak { last: Int.max_value(), outcome: :failed }] }
  expect endless.count_builds(:failed, 0, Int.max_value()) == 1 << 63
}
