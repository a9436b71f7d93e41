import ./samples { drawn, history_of }

fn written(entries: [Entry]) -> List<u8> {
  var out = List<u8>(), previous = ""
  for entry in entries {
    put_entry(edit out, previous, entry)
    previous = entry.test
  }

  out
}

test "the format, worked by hand" {
  entries = [
    Entry { test: "ab", history: drawn(".PPPF") },
    Entry { test: "ac", history: drawn("sM") },
  ]
  bytes: List<u8> = [0, 2, 'a', 'b', 3, 0, 0, 2, 2, 3, 0, 1, 1, 'c', 2, 1, 0, 4, 0]
  expect written(entries) == bytes
  expect read_entries(bytes, "") == entries
}

test "entries read back as they were written" (tests: Map<Text, List<Outcome>>) {
  entries = tests
    .map((name, outcomes) => Entry { test: "é{name}", history: history_of(outcomes) })
    .sorted_by(entry => entry.test[..])
  expect read_entries(written(entries), "") == entries
}

test "names may share half a character, and a streak may have every build" {
  endless = History.of([Streak { last: Int.max_value(), outcome: :mixed }]) else panic("is valid")
  entries = [Entry { test: "è", history: endless }, Entry { test: "é", history: drawn("P") }]
  expect read_entries(written(entries), "") == entries
}

const largest_u64: List<u8> = [255, 255, 255, 255, 255, 255, 255, 255, 255, 1]

test "bytes that no writer makes are refused" {
  expect read_entries([0, 1, 'a', 1, 2], "") fails Malformed {}  // It's cut short.
  expect read_entries([0, 1, 'a', 1, 2, 0], "a") fails Malformed {}  // The name is repeated.
  expect read_entries([1, 1, 'a', 1, 2, 0], "") fails Malformed {}  // There's nothing to share.
  expect read_entries([0, 1, 255, 1, 2, 0], "") fails Malformed {}  // The name isn't UTF-8.
  expect read_entries([0, 1, 'a', 1, 5, 0], "") fails Malformed {}  // No outcome has that code.
  expect read_entries([0, 1, 'a', 2, 2, 0, 2, 0], "") fails Malformed {}  // It isn't stitched.
  expect read_entries([0, 1, 'a', 1, 0, 0], "") fails Malformed {}  // It ends with no run.
  expect read_entries(concat([[0, 1, 'a', 1, 2], largest_u64]), "") fails Malformed {}
}
