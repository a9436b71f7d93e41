// The bytes of a block, which has entries in the order of their tests' names. Numbers are LEB128.
//
//     entry  = bytes shared with the name before, size of the rest, the rest, count, streak...
//     streak = the outcome's code in one byte, the number of builds less one
must only panic explicitly

import cursor { Cursor }
import leb128
import ./history { Build, Entry, History, Streak, end_of }
import ./outcome { Outcome }

pub type Malformed {}

// `previous` is the name of the entry before, even if that's in another block, or else "".
pub fn put_entry(edit out: List<u8>, previous: Str, entry: Entry) {
  shared = common_prefix_size(previous, entry.test)
  leb128.put(edit out, u64(shared))
  cursor.put_length_prefixed(edit out, entry.test.bytes[shared..])

  streaks = entry.history.streaks
  leb128.put(edit out, u64(streaks.size))
  for at, streak in streaks {
    out.push(streak.outcome.code)
    leb128.put(edit out, u64(streak.last - entry.history.start_of(at)))
  }
}

// `previous` is the last name in the block before, or "" for the first block.
pub fn read_entries(block: [u8], previous: Str) -> List<Entry> {
  var input = cursor.new(block), entries = List<Entry>()
  while not input.is_at_end() {
    before: Str = if entries.last() is some(entry) { entry.test } else { previous }
    entry = read_entry(edit input, before) catch cursor.Error(_) { fail Malformed {} }
    entries.push(entry)
  }

  entries
}

fn read_entry(edit input: Cursor, previous: Str) -> Entry {
  shared = previous.bytes.slice(0, input.varint_size()) else fail Malformed {}
  test = concat([shared, input.length_prefixed()]).into_text() else fail Malformed {}
  if test <= previous { fail Malformed {} }
  Entry { test, history: read_history(edit input) }
}

fn read_history(edit input: Cursor) -> History {
  var streaks = List<Streak>()
  for _ in 0..input.varint_size() {
    outcome = Outcome.from_code(input.u8()) else fail Malformed {}
    last = Build.of(i128(end_of(streaks)) + 1 + i128(input.varint())) else fail Malformed {}
    streaks.push(Streak { last, outcome })
  }

  History.of(streaks) else fail Malformed {}
}

fn common_prefix_size(a: [u8], b: [u8]) -> Size {
  var size = 0
  while size < a.size and size < b.size and a[size] == b[size] { size += 1 }
  size
}
