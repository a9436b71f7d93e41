import system { FakeDisk }
import ./outcome { Outcome }
import ./samples { drawn, history_of }

with Fs, Disk, FileInfo, FileControl = FakeDisk.new()

fn seal(entries: [Entry], block_size: Size) {
  var left = entries.reversed()
  fingerprint = write("file", block_size, () => left.pop())
  expect open("file").fingerprint == fingerprint
}

fn read_all() -> List<Entry> {
  var reader = open("file"), entries = List<Entry>()
  while reader.next() is some(entry) { entries.push(entry) }
  entries
}

fn sample() -> List<Entry> {
  [
    Entry { test: "net.dial", history: drawn("PPF") },
    Entry { test: "net.listen", history: drawn(".s") },
    Entry { test: "parse", history: drawn("M") },
  ]
}

test "the format, worked by hand" {
  seal([Entry { test: "a", history: drawn("P") }], full_block_size)
  bytes: List<u8> = [0, 1, 'a', 1, 2, 0]
  index = concat([[6], crc.crc32c(0, bytes).le_bytes(), [1, 'a']])
  footer = concat([[7, 0, 0, 0, 0, 0, 0, 0], crc.crc32c(0, index).le_bytes(), "STREAKS1"])
  expect io.read("file") == bytes + index + footer
  expect open("file").fingerprint == crc.crc64(0, index)
}

test "every test is read in order and found by name, whatever the size of a block" (
  tests: Map<u8, List<Outcome>>,
  block_size: u8,
) {
  entries = tests
    .map((number, outcomes) => Entry { test: "t{number}", history: history_of(outcomes) })
    .sorted_by(entry => entry.test[..])
  seal(entries, block_size)
  expect read_all() == entries

  var reader = open("file")
  expect reader.find("") is none
  expect not reader.has("")
  for entry in entries {
    expect reader.find(entry.test) == entry.history
    expect reader.find("{entry.test}!") is none
    expect reader.has(entry.test)
    expect not reader.has("{entry.test}!")
  }
}

test "whether a test is there doesn't depend on what was asked before" (
  stored: Set<u8>,
  asked: List<u8>,
  block_size: u8,
) {
  tests = stored.keys().map(number => "t{number}").sorted()
  seal(tests.map(test => Entry { test, history: drawn("P") }), block_size)
  var reader = open("file")
  for number in asked {
    expect reader.has("t{number}") == stored.has(number)
    for test in tests { expect reader.has(test) }
  }
}

test "asking whether a test is there reads no block twice, and reports damage" {
  seal(sample(), 20)
  var reader = open("file")
  expect reader.has("net.listen")

  // From here on, any block that's read is damaged.
  for edit byte in Fs.files["file"] { byte ^= 1 }
  expect reader.has("net.dial")
  expect not reader.has("net.e")
  expect reader.has("parse") fails Damaged { file: "file" }
}

test "an entry that's far larger than a block reads back, and damage in it is reported" {
  entries = [Entry { test: "flaky", history: drawn("PF".repeat(40_000)) }] + sample()
  seal(entries, full_block_size)
  expect read_all() == entries
  expect open("file").find("flaky") == entries[0].history

  // This turns one streak's outcome from passed to skipped, which only the checksum shows.
  bytes = io.read("file")
  at = bytes[..100_000].find_last(Outcome.passed.code) else panic("every other streak passed")
  Fs.files["file"][at] = Outcome.skipped.code
  expect read_all() fails Damaged { file: "file" }
}

test "a flip of any bit is reported" {
  seal(sample(), 20)
  whole = io.read("file")
  for bit in 0..whole.size * 8 {
    var bytes = copy whole
    bytes[bit / 8] ^= u8(1 << (bit % 8))
    Fs.files["file"] = bytes
    expect read_all() fails Damaged { file: "file" }
  }
}

test "a flip of any bit never makes a lookup wrong, or hides a test" {
  seal(sample(), 20)
  whole = io.read("file")
  for bit in 0..whole.size * 8 {
    var bytes = copy whole, refusals = 0
    bytes[bit / 8] ^= u8(1 << (bit % 8))
    Fs.files["file"] = bytes
    for entry in sample() {
      found = open("file").find(entry.test) catch Damaged(_) {
        refusals += 1
        continue
      }

      expect found == entry.history
    }

    expect refusals > 0
  }
}

test "two whole blocks that have changed places are reported" {
  seal([Entry { test: "a", history: drawn("P") }, Entry { test: "b", history: drawn("F") }], 1)
  whole = io.read("file")
  Fs.files["file"] = whole[6..12] + whole[..6] + whole[12..]
  expect read_all() fails Damaged { file: "file" }
  expect open("file").find(each("a", "b")) fails Damaged { file: "file" }
}

test "a file that has lost its start or its end is reported" {
  seal(sample(), 20)
  whole = io.read("file")
  for size in 0..whole.size {
    for part in [whole.first_items(size), whole.last_items(size)] {
      Fs.files["file"] = copy part
      expect read_all() fails Damaged { file: "file" }
    }
  }
}

test "a change to one outcome in any block changes the fingerprint" {
  var entries = ["a", "b", "c"].map(test => Entry { test, history: drawn("F") })
  block_size = each(1, full_block_size)
  seal(entries, block_size)
  before = open("file").fingerprint
  entries[each(0..3)].history = drawn("P")
  seal(entries, block_size)
  expect open("file").fingerprint != before
}
