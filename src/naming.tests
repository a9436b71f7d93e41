// How names are quoted, trimmed and found again, through the real main.
import printf
import server/scenarios { run_command }
import ./samples { results_of }
import ./tool { complaint, expect_lines, expect_triage, files_on_disk, printed, with_tool }

// Characters that aren't safe to print, and text that could be mistaken for a spelling of them.
table Piece   | text: Str {
  letter      | "a"
  accented    | "é"
  quote       | `"`
  backslash   | `\`
  brace       | "}"
  replacement | "\u{fffd}"
  spelled     | `\u{1b}`
  quoted      | `"\u{1b}"`
  null        | "\0"
  tab         | "a\ta"
  space       | "a "
  escape      | "\u{1b}"
  c1_control  | "\u{9b}"
  direction   | "\u{202e}"
}

type Names = List<(Piece, List<Piece>)> where 1 <= it.size <= 12

fn names_of(drawn: Names) -> List<Text> {
  drawn.map(((first, rest)) => first.text + rest.map(piece => piece.text).join(""))
}

fn expect_names_told_apart(tests: [Text], options: Str = "") {
  names = Set.of(tests).keys().sorted()

  // Each test fails on a build of its own.
  _ = printed("db add", List.filled_by(names.size, at => "{at} failed {names[at]}\n").join(""))
  listing = printed("db build {names.size} {options}")
  shown = listing.lines().map(line => line.trim_prefix("not-run "))
  expect shown.size == names.size
  for at, name in shown {
    expect not shown[..at].has(name)
    expect name != "" and printf.replace_control_chars(name) == name
    expect printed("db history '{name}' {options}") == "{at} failed\n"
    expect printed("db began '{name}' {options}").ends_with("last seen at {at}: {name}\n")
  }
}

fn add_long_names() {
  results = results_of([
    ("smoke/boot", ".PFF"),
    ("tests/unit/auth.py::login", ".PPF"),
    ("tests/unit/cart.py::total", ".FFP"),
    ("tests/web/pay.py::card", ".PMM"),
  ])
  expect printed("db add", results) == "added 14 results of 4 tests\n"
}

test "a name may start with a dash, and can't control the terminal" with scenarios {
  with_tool(() => {
    _ = printed("db add", "0 passed -x y\n0 failed a\u{1b}[2J\n")
    expect printed("db history '-x y'") == "0 passed\n"
    expect printed("db build 0") == "passed -x y\n" + `failed "a\u{1b}[2J"` + "\n"
  })
}

test "a name that isn't safe to print is quoted, and is found by that spelling" with scenarios {
  with_tool(() => {
    results = "1 passed a\tb\n2 failed a\tb\n1 failed a\u{1b}b\n2 passed a\u{1b}b\n2 passed a b\n"
      + "2 failed \"q\" c\\d\n2 passed t[\\n] \"é\"\n2 skipped z\u{202e}y\n"
    expect printed("db add", results) == "added 8 results of 6 tests\n"
    lines = [
      `failed "\"q\" c\\d"`,
      `failed "a\u{9}b"`,
      `passed "a\u{1b}b"`,
      `passed a b`,
      `passed t[\n] "é"`,
      `skipped "z\u{202e}y"`,
    ]
    expect printed("db build 2") == lines.join("\n") + "\n"
    expect printed(each(`db history '"a\u{1b}b"'`, "db history 'a\u{1b}b'"))
      == "1 failed\n2 passed\n"
    expect printed(`db began '"q" c\d'`)
      == `began at or before build 2, last seen at 2: "\"q\" c\\d"` + "\n"
    expect run_command(`db history '"a b"'`) == complaint(1, `no test is named ""a b""`)
  })
}

test "a printed name never stands for a test that's only spelled like it" with scenarios {
  with_tool(() => {
    _ = printed("db add", `1 passed "a\u{9}b"` + "\n")
    expect run_command(`db history '"a\u{9}b"'`) == complaint(1, `no test is named ""a\u{9}b""`)
    expect printed(`db began '"\"a\\u{9}b\""'`) == `not failing: "\"a\\u{9}b\""` + "\n"
  })
}

test "a tie in flips goes by the stored names, and not the printed ones" with scenarios {
  with_tool(() => {
    _ = printed("db add", "1 passed a\n2 failed a\n1 passed a\tb\n2 failed a\tb\n")
    expect printed("db flips") == "1 a\n" + `1 "a\u{9}b"` + "\n"
  })
}

test "a name that looks like an option is found after --" with scenarios {
  with_tool(() => {
    name = each("--help", "--at", "--trim", "--")
    _ = printed("db add", "1 passed {name}\n")
    expect printed("db began -- {name}") == "not failing: {name}\n"
  })
}

test "no two tests print alike, and a printed name is safe and finds its test" (drawn: Names)
    with scenarios {
  with_tool(() => expect_names_told_apart(names_of(drawn)))
}

test "--trim tells apart names that differ only in how often they begin with the prefix" (
  drawn: Names,
  has_repeats: [Bool; 4],
) with scenarios {
  prefix = each("a", `"`, "\u{1b}")
  var names: List<Text> = ["a"]
  for count, is_stored in has_repeats {
    if is_stored {
      names.append(names_of(drawn).map(name => prefix.repeat(count) + name))
    }
  }

  with_tool(() => expect_names_told_apart(names, "--trim '{prefix}'"))
}

test "--trim leaves a prefix off names, and keeps the other tests and the order" with scenarios {
  with_tool(() => {
    add_long_names()
    expect_lines("began --trim tests/unit/", [
      "began at build 2, last seen at 3: smoke/boot",
      "began at build 3, last seen at 3: auth.py::login",
      "began at build 2, last seen at 3: tests/web/pay.py::card",
    ])
    expect_lines("build 3 --trim tests/", [
      "failed smoke/boot",
      "failed unit/auth.py::login",
      "passed unit/cart.py::total",
      "mixed web/pay.py::card",
    ])
    expect_lines("flips --top 3 --trim tests/unit/", [
      "2 tests/web/pay.py::card",
      "1 smoke/boot",
      "1 auth.py::login",
    ])
    expect_triage("3 --trim tests/unit/", exit_code: 4, lines: [
      "new, began at build 3, last seen at 3: auth.py::login",
      "old, began at build 2, last seen at 3: smoke/boot",
      "flaky, began at build 2, last seen at 3: tests/web/pay.py::card",
      "fixed at build 3: cart.py::total",
      "1 new, 0 maybe-new, 0 worse, 1 old, 1 flaky, 0 stale, 1 fixed, 0 untested",
    ])
    for prefix in ["unit/", "''", `'"tests/"'`, "'t*'", "--all"] {
      expect_lines("build 1 --trim {prefix}", [
        "passed smoke/boot",
        "passed tests/unit/auth.py::login",
        "failed tests/unit/cart.py::total",
        "passed tests/web/pay.py::card",
      ])
    }
  })
}

test "with --trim, a test is found with its prefix or without" with scenarios {
  with_tool(() => {
    add_long_names()
    for name in ["auth.py::login", "tests/unit/auth.py::login"] {
      expect_lines("history {name} --trim tests/unit/", ["1-2 passed", "3 failed"])
    }

    for name in ["total", "tests/unit/cart.py::total"] {
      expect_lines("began {name} --trim tests/unit/cart.py::", ["not failing: total"])
    }

    expect_lines("history smoke/boot --trim tests/", ["1 passed", "2-3 failed"])
    for query in ["history", "began"] {
      expect run_command("db {query} boot --trim tests/") == complaint(1, `no test is named "boot"`)
    }
  })
}

test "only the queries take --trim, and their help describes it" with scenarios {
  with_tool(() => {
    add_long_names()
    before = files_on_disk()
    for command in ["add", "add nightly", "merge", "check"] {
      outcome = run_command("db {command} --trim tests/")
      expect outcome.exit_code == 2 and outcome.stdout == ""
    }

    expect files_on_disk() == before
    for query in ["", "history", "build", "began", "flips", "triage"] {
      expect printed("db {query} --help").contains("--trim PREFIX")
    }
  })
}

test "a name keeps its prefix rather than pass for a test that isn't in the answer" with scenarios {
  with_tool(() => {
    // The other test's name may come before the prefix or after it.
    name = each("a", "z")
    _ = printed("db add", results_of([(name, "PPP"), ("t/{name}", "PFP")]))
    began = "began at build 1, last seen at 1: t/{name}"
    expect_lines("began --at 1 --trim t/", [began])
    expect_lines("began t/{name} --at 1 --trim t/", [began])
    expect_lines("began {name} --at 1 --trim t/", ["not failing: {name}"])
    expect_lines("flips --trim t/", ["2 t/{name}"])
    expect run_command("db triage 1 --trim t/").stdout.starts_with("new, {began}\n")
    expect printed("db triage 2 --trim t/").starts_with("fixed at build 2: t/{name}\n")
  })
}

test "the prefix comes off the stored name, and what's left is quoted if need be" with scenarios {
  with_tool(() => {
    (name, prefix, shown) = each(
      ("t/a\tb", "t/", `"a\u{9}b"`),
      ("t\ta", "t\t", "a"),
      ("t\ta", `"t\u{9}"`, `"t\u{9}a"`),
      ("t\ta", `"t`, `"t\u{9}a"`),
      (`t/"a\u{9}b"`, "t/", `"\"a\\u{9}b\""`),
      ("t a", "t", `" a"`),
      ("t/a ", "t/", `"a "`),
      ("-x-y", "-x", "-y"),
      ("t/", "t/", "t/"),
    )
    _ = printed("db add", "0 passed {name}\n")
    expect_lines("build 0 --trim '{prefix}'", ["passed {shown}"])
    expect_lines("began '{shown}' --trim '{prefix}'", ["not failing: {shown}"])
  })
}

test "names that differ only in how they end are different tests" with scenarios {
  with_tool(() => {
    results = "1 passed rejects \n1 passed rejects  \n1 passed rejects a\n \t\n"
      + "2 passed rejects \r\n2 failed rejects  \n2 passed \t rejects a\n"
      + "2 passed rejects\t\n2 passed rejects\r\r\n"
    expect printed("db add", results) == "added 8 results of 5 tests\n"
    expect_triage("2", exit_code: 4, lines: [
      `new, began at build 2, last seen at 2: "rejects  "`,
      "1 new, 0 maybe-new, 0 worse, 0 old, 0 flaky, 0 stale, 0 fixed, 0 untested",
    ])
    expect_lines(`history '"rejects "'`, ["1-2 passed"])
    expect_lines("began 'rejects  '", [`began at build 2, last seen at 2: "rejects  "`])
    expect_lines("build 2 --trim rejects", [
      `passed "\u{9}"`,
      `passed "\u{d}"`,
      `passed " "`,
      `failed "  "`,
      `passed " a"`,
    ])
  })
}
