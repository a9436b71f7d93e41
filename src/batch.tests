import ./samples { drawn }

fn read(lines: [Str]) -> List<Entry> {
  var batch = Batch.new()
  for line in lines { batch.add_line(line) }
  batch.entries()
}

test "results are gathered by test, in the order of the names" {
  expect read(["2 failed b\n", "1 skipped a\n", "\n", "0 passed b\n", "2 passed b\n"])
    == [Entry { test: "a", history: drawn(".s") }, Entry { test: "b", history: drawn("P.M") }]
}

test "a name is the rest of its line, without the blanks before it" {
  expect read([" 1\tpassed   adds  1 and é \r\n"])
    == [Entry { test: "adds  1 and é ", history: drawn(".P") }]
}

test "a blank line is ignored" {
  expect read([each("\n", "\r\n", " \t\n", "\r\r\n", "\u{c} \r\n")]).is_empty()
}

test "the largest build is accepted" {
  expect read(["9223372036854775807 failed a\n"])[0].history.outcome_on(Int.max_value()) == :failed
}

test "a line that isn't a result is refused" {
  expect read(["1 passed test_par"]) fails :cut_short
  expect read(["{each("-1", "+1", "1.5", "x", "9223372036854775808")} passed a\n"]) fails :bad_build
  expect read(["1 {each("mixed", "not-run", "PASSED", "")} a\n"]) fails :bad_outcome
  expect read(["1 passed{each("", " ", " \t ")}{each("\n", "\r\n")}"]) fails :no_test

  var batch = Batch.new()
  expect batch.add_line(concat(["1 passed ", [0xff], "\n"])) fails :not_utf8
}

type Blanks = List<Bool> where it.size > 0

fn spelled(blanks: Blanks) -> Text {
  blanks.map(is_tab => if is_tab { "\t" } else { " " }).join("")
}

test "any result reads as it was written" (
  run: Run,
  middle: Text,
  first_gap: Blanks,
  second_gap: Blanks,
) {
  test = "<{middle.replace("\n", " ")}>"
  line = "{run.build}{spelled(first_gap)}{run.outcome.word}{spelled(second_gap)}{test}\n"
  expect parse_line(line) == ResultLine { test, run }
}

// Characters that some idea of whitespace would take off a name.
table Edge       | text: Str {
  letter         | "a"
  space          | " "
  tab            | "\t"
  cr             | "\r"
  vertical_tab   | "\u{b}"
  form_feed      | "\u{c}"
  null           | "\0"
  no_break_space | "\u{a0}"
  order_mark     | "\u{feff}"
}

test "every name is stored byte for byte, whatever it begins or ends with" (
  drawn_lines: List<(Blanks, List<Edge>, Bool)>,
) {
  var batch = Batch.new(), names = Set<Text>()
  for (gap, edges, has_cr) in drawn_lines {
    if edges.first() is none | some(:space | :tab) { continue }
    name = edges.map(edge => edge.text).join("")
    ending = if has_cr or name.ends_with("\r") { "\r\n" } else { "\n" }
    batch.add_line("1 passed{spelled(gap)}{name}{ending}")
    names.add(name)
  }

  expect batch.entries().map(entry => entry.test) == names.keys().sorted()
}
