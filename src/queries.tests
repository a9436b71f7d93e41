// What the queries answer, through the real main.
import server/scenarios { run_command, write_file }
import ./samples { results_of }
import ./tool { complaint, expect_lines, expect_triage, late, printed, with_tool }

fn add_builds_to_triage() {
  results = results_of([
    ("login", ".PPPPPPPF"),
    ("upload", ".PPPPP.sF"),
    ("search", ".PMPPPFFF"),
    ("export", ".PPFFFFFF"),
    ("cart", ".PFPPPPPF"),
    ("retry", ".PPPPPPPM"),
    ("legacy", ".PF"),
    ("print", ".PPPFF..P"),
    ("timer", ".PPPPPPMP"),
    ("a\tb", "........F"),
    ("boot", "FPPPPPPPPs"),
  ])
  expect printed("db add", results) == "added 77 results of 11 tests\n"
}

test "late results and reruns are stitched into a test's history" with scenarios {
  with_tool(() => {
    expect printed("db add nightly") == "added 5 results of 2 tests\n"
    expect printed("db history a") == "1-2 passed\n3-4 not-run\n5 failed\n"
    expect printed("db add", late) == "added 3 results of 2 tests\n"
    expect printed("db history a") == "1-3 passed\n4 not-run\n5 mixed\n"
    expect printed("db build 2") == "passed a\nskipped b\nnot-run c\n"
  })
}

test "late results narrow down where a failure began" with scenarios {
  with_tool(() => {
    _ = printed("db add nightly")
    expect printed("db began a") == "began in builds 3-5, last seen at 5: a\n"
    _ = printed("db add late rerun")
    expect printed("db began a") == "began in builds 4-5, last seen at 6: a\n"
    _ = printed("db add", "4 passed a\n7 passed b\n")
    expect printed("db began")
      == "began at build 5, last seen at 6: a\nbegan at or before build 3, last seen at 3: c\n"
    expect printed("db began b") == "not failing: b\n"
    expect printed("db began --at 2") == "began at or before build 1, last seen at 1: b\n"
    expect printed("db began a --at 4") == "not failing: a\n"
  })
}

test "tests are ranked by their flips, in all builds or in some" with scenarios {
  with_tool(() => {
    _ = printed("db add nightly late rerun")
    expect printed("db flips") == "1 a\n1 b\n"
    _ = printed("db add", "3 passed b\n9 failed b\n")
    expect printed("db flips") == "2 b\n1 a\n"
    expect printed("db flips --top 1") == "2 b\n"
    expect printed("db flips --from 6") == ""
    expect printed("db flips --from 1 --to 4") == "1 b\n"
    expect run_command("db flips --from 2 --to 1").exit_code == 2
  })
}

test "ten tests are ranked unless --top says otherwise" with scenarios {
  with_tool(() => {
    names = "a b c d e f g h i j k".words().list()
    _ = printed("db add", names.map(name => "1 passed {name}\n2 failed {name}\n").join(""))
    lines = names.map(name => "1 {name}\n")
    expect printed("db flips") == lines[..10].join("")
    expect printed("db flips --top 11") == lines.join("")
    expect run_command("db flips --top 0").exit_code == 2
  })
}

test "a query with no last build goes up to the largest" with scenarios {
  with_tool(() => {
    last = Int.max_value()
    _ = printed("db add", "0 passed a\n{last} failed a\n")
    expect printed("db flips") == "1 a\n"
    expect printed(each("db began", "db began a"))
      == "began in builds 1-{last}, last seen at {last}: a\n"
  })
}

test "triage prints the groups in order, and then their counts" with scenarios {
  with_tool(() => {
    add_builds_to_triage()
    expect_triage("8", exit_code: 4, lines: [
      "new, began at build 8, last seen at 8: login",
      `maybe-new, began at or before build 8, last seen at 8: "a\u{9}b"`,
      "maybe-new, began in builds 6-8, last seen at 8: upload",
      "worse, began at build 6, last seen at 8: search",
      "old, began at build 3, last seen at 8: export",
      "old, began at build 2, last seen at 2: legacy",
      "flaky, began at build 8, last seen at 8: cart",
      "flaky, began at build 8, last seen at 8: retry",
      "fixed in builds 6-8: print",
      "1 new, 2 maybe-new, 1 worse, 2 old, 2 flaky, 0 stale, 1 fixed, 1 untested",
    ])
  })
}

test "triage takes a base and a window, and lists stale tests only with --all" with scenarios {
  with_tool(() => {
    add_builds_to_triage()
    expect_triage("8 --since 5 --window 6", exit_code: 4, lines: [
      "new, began at build 8, last seen at 8: cart",
      "new, began at build 8, last seen at 8: login",
      "new, began at build 6, last seen at 8: search",
      "new, began in builds 6-8, last seen at 8: upload",
      `maybe-new, began at or before build 8, last seen at 8: "a\u{9}b"`,
      "old, began at build 3, last seen at 8: export",
      "flaky, began at build 8, last seen at 8: retry",
      "fixed in builds 6-8: print",
      "4 new, 1 maybe-new, 0 worse, 1 old, 1 flaky, 1 stale, 1 fixed, 0 untested",
    ])
    expect_triage("5 --window 3 --all", exit_code: 0, lines: [
      "old, began at build 3, last seen at 5: export",
      "old, began at build 4, last seen at 5: print",
      "stale, began at build 2, last seen at 2: legacy",
      "0 new, 0 maybe-new, 0 worse, 2 old, 0 flaky, 1 stale, 0 fixed, 0 untested",
    ])
  })
}

test "triage ignores later results, and nothing was failing before build 0" with scenarios {
  with_tool(() => {
    add_builds_to_triage()
    expect_triage("3", exit_code: 4, lines: [
      "new, began at build 3, last seen at 3: export",
      "old, began at build 2, last seen at 2: legacy",
      "fixed at build 3: cart",
      "1 new, 0 maybe-new, 0 worse, 1 old, 0 flaky, 0 stale, 1 fixed, 1 untested",
    ])
    expect_triage("0", exit_code: 4, lines: [
      "new, began at build 0, last seen at 0: boot",
      "1 new, 0 maybe-new, 0 worse, 0 old, 0 flaky, 0 stale, 0 fixed, 0 untested",
    ])
  })
}

test "triage refuses a build on which no test ran, and a bad base or window" with scenarios {
  with_tool(() => {
    expect run_command("db triage 8") == complaint(1, "no results are stored in \"db\"")
    add_builds_to_triage()
    for build in [9, 80] {
      expect run_command("db triage {build}") == complaint(1, "no test ran on build {build}")
    }

    for arguments in [
      "",
      "-1",
      "8 --since 8",
      "8 --since 9",
      "0 --since 0",
      "0 --since -1",
      "8 --window 0",
      "8 --window 9223372036854775808",
    ] {
      outcome = run_command("db triage {arguments}")
      expect outcome.exit_code == 2 and outcome.stdout == ""
    }
  })
}

test "only a new, maybe-new or worse test makes triage exit with 4" with scenarios {
  with_tool(() => {
    (picture, exit_code) = each(
      ("PPPF", 4),
      ("PP.F", 4),
      ("MFFF", 4),
      ("PPFF", 0),
      ("PPPM", 0),
      ("F...", 0),
      ("PPFP", 0),
    )
    _ = printed("db add", results_of([("a", picture), ("b", "PPPP")]))
    expect run_command("db triage 3 --window 3").exit_code == exit_code
  })
}

test "a stale failure raises no alarm, even if it was first seen after the base" with scenarios {
  with_tool(() => {
    _ = printed("db add", results_of([("a", "PF"), ("b", "PPPP")]))
    expect_triage("3 --since 0 --window 2", exit_code: 0, lines: [
      "0 new, 0 maybe-new, 0 worse, 0 old, 0 flaky, 1 stale, 0 fixed, 0 untested",
    ])
  })
}

test "a late failure is judged by the results that are stored now" with scenarios {
  with_tool(() => {
    _ = printed("db add", results_of([("a", "P"), ("b", "PP")]))
    expect run_command("db triage 1").exit_code == 0
    _ = printed("db add", results_of([("a", ".FF"), ("b", "..P")]))
    expect_triage("2", exit_code: 0, lines: [
      "old, began at build 1, last seen at 2: a",
      "0 new, 0 maybe-new, 0 worse, 1 old, 0 flaky, 0 stale, 0 fixed, 0 untested",
    ])
  })
}

test "a window has 50 builds by default, and counts have no commas" with scenarios {
  with_tool(() => {
    lost_job = List.filled_by(1000, number => "2 passed lost{number}\n").join("")
    _ = printed("db add", "1 failed a\n2 failed b\n51 passed c\n" + lost_job)
    expect_triage("51", exit_code: 0, lines: [
      "old, began at or before build 2, last seen at 2: b",
      "0 new, 0 maybe-new, 0 worse, 1 old, 0 flaky, 1 stale, 0 fixed, 1001 untested",
    ])
  })
}

test "a merge changes the files, and not the streaks" with scenarios {
  with_tool(() => {
    expect run_command("db merge") == complaint(1, "no results are stored in \"db\"")
    for file in ["nightly", "late", "rerun"] { _ = printed("db add {file}") }
    expect printed("db check") == "3 tests, 10 streaks, 3 files, 139 bytes\n"
    expect printed("db merge") == ""
    expect printed("db check") == "3 tests, 10 streaks, 1 file, 59 bytes\n"
    expect printed("db history a") == "1-3 passed\n4 not-run\n5 mixed\n6 failed\n"
  })
}

test "after a merge, the answers have every batch that was accepted, and none that was refused"
    with scenarios {
  with_tool(() => {
    write_file("first", results_of([("a", ".PP..FF.P"), ("b", ".PF.P")]))
    write_file("second", "3 skipped a\r\n\r\n5 passed a\r\n6 failed b\r\n")
    expect printed("db add first second") == "added 11 results of 2 tests\n"
    expect printed("db add", "4 skipped b\n2 passed a\n") == "added 2 results of 2 tests\n"

    write_file("good", "4 passed a\n")
    write_file("bad", "7 passed a\n7 broke b\n")
    expect run_command("db add good bad")
      == complaint(1, "bad, line 2: the outcome has to be passed, failed or skipped")

    expect printed("db merge") == ""
    expect printed("db history a")
      == "1-2 passed\n3 skipped\n4 not-run\n5 mixed\n6 failed\n7 not-run\n8 passed\n"
    expect_lines("began --at 7", [
      "began in builds 3-5, last seen at 6: a",
      "began in builds 5-6, last seen at 6: b",
    ])
    expect printed("db flips --from 2 --to 6") == "2 b\n1 a\n"
    expect printed("db check") == "2 tests, 15 streaks, 1 file, 65 bytes\n"
  })
}

test "a question that can't be answered is refused" with scenarios {
  with_tool(() => {
    _ = printed("db add nightly")
    expect run_command("db history z") == complaint(1, "no test is named \"z\"")
    expect run_command("db build -1").exit_code == 2
  })
}
