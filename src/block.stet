// The bytes of a block, which has entries in the order of their tests' names. Numbers are LEB128.
//
//     entry  = bytes shared with the name before, size of the rest, the rest, count, streak...
//     streak = the outcome's code in one byte, the number of builds less one
import cursor { Cursor }
import leb128
import ./history { Build, Entry, History, Streak, end_of }
import ./outcome { Outcome }

pub data Malformed {}

// `previous` is the name of the entry before, even if that's in another block, or else "".
pub fn put_entry(edit out: List<u8>, previous: Str, entry: Entry) {
  claim out == old out + entry_bytes(previous, entry)

  shared = common_prefix_size(previous, entry.test)
  leb128.put(edit out, u64(shared))
  cursor.put_length_prefixed(edit out, entry.test.bytes[shared..])

  streaks = entry.history.streaks
  leb128.put(edit out, u64(streaks.size))
  spec start = out
  for at, streak in streaks {
    invariant out == start + streaks_bytes(streaks[..at])

    out.push(streak.outcome.code)
    leb128.put(edit out, u64(streak.last - entry.history.start_of(at)))
  }
}

// `previous` is the last name in the block before, or "" for the first block.
pub fn read_entries(block: [u8], previous: Str) -> List<Entry> {
  claim if succeeds { are_in_order(previous, result) }

  // What was written is never refused, and reads back the same.
  claim every written: List<Entry> {
    if are_in_order(previous, written) and block == bytes_of(previous, written) {
      succeeds and result == written
    }
  }

  var input = cursor.new(block), entries = List<Entry>()
  while not input.is_at_end() {
    invariant every written: List<Entry> {
      if are_in_order(previous, written) and block == bytes_of(previous, written) {
        entries.is_prefix_of(written) and block == bytes_of(previous, entries) + input.rest
      }
    }

    prove every written: List<Entry> {
      if entries.size < written.size {
        bytes_of(previous, written).starts_with(bytes_of(previous, written[..entries.size + 1]))
      }
    } by {
      entries_start(previous, written, entries.size + 1)
    }

    before: Str = if entries.last() is some(entry) { entry.test } else { previous }
    entry = read_entry(edit input, before) catch cursor.Error(_) { fail Malformed {} }
    entries.push(entry)
  }

  entries
}

fn read_entry(edit input: Cursor, previous: Str) -> Entry {
  claim if succeeds { previous < result.test }
  claim every entry: Entry {
    if previous < entry.test and (old input.rest).starts_with(entry_bytes(previous, entry)) {
      succeeds and result == entry and old input.rest == entry_bytes(previous, entry) + input.rest
    }
  }

  shared = previous.bytes.slice(0, input.varint_size()) else fail Malformed {}
  test = concat([shared, input.length_prefixed()]).into_text() else fail Malformed {}
  if test <= previous { fail Malformed {} }
  Entry { test, history: read_history(edit input) }
}

fn read_history(edit input: Cursor) -> History {
  claim every history: History {
    if (old input.rest).starts_with(history_bytes(history)) {
      succeeds and result == history and old input.rest == history_bytes(history) + input.rest
    }
  }

  var streaks = List<Streak>()
  count = input.varint_size()
  for at in 0..count {
    invariant every history: History {
      if (old input.rest).starts_with(history_bytes(history)) {
        count == history.streaks.size
          and streaks == history.streaks[..at]
          and old input.rest == leb128.encoding(count) + streaks_bytes(streaks) + input.rest
      }
    }

    prove every history: History {
      if at < history.streaks.size {
        streaks_bytes(history.streaks).starts_with(streaks_bytes(history.streaks[..at + 1]))
      }
    } by {
      streaks_start(history.streaks, at + 1)
    }

    outcome = Outcome.from_code(input.u8()) else fail Malformed {}
    last = Build.of(i128(end_of(streaks)) + 1 + i128(input.varint())) else fail Malformed {}
    streaks.push(Streak { last, outcome })
  }

  History.of(streaks) else fail Malformed {}
}

fn common_prefix_size(a: [u8], b: [u8]) -> Size {
  claim result == shared_size(a, b)

  var size = 0
  while size < a.size and size < b.size and a[size] == b[size] { size += 1 }
  size
}

// ## The format, for proofs

// `previous` is the name before the first of the entries.
pub spec fn bytes_of(previous: Str, entries: [Entry]) -> List<u8> {
  claim result.size >= entries.size

  last = entries.last() else return []
  earlier = entries[..entries.size - 1]
  bytes_of(previous, earlier) + entry_bytes(last_name(previous, earlier), last)
}

pub spec fn last_name(previous: Str, entries: [Entry]) -> Str {
  if entries.last() is some(entry) { entry.test } else { previous }
}

// The names are in order, with no repeats, and all come after `previous`.
pub spec fn are_in_order(previous: Str, entries: [Entry]) -> Bool {
  every j in 0..entries.size {
    previous < entries[j].test and every i in 0..j { entries[i].test < entries[j].test }
  }
}

pub spec fn entry_bytes(previous: Str, entry: Entry) -> List<u8> {
  name_bytes(previous, entry.test) + history_bytes(entry.history)
}

spec fn name_bytes(previous: Str, name: Str) -> List<u8> {
  shared = shared_size(previous, name)
  leb128.encoding(shared) + leb128.encoding(name.size - shared) + name.bytes[shared..]
}

spec fn shared_size(a: [u8], b: [u8]) -> Int {
  claim 0 <= result <= min(a.size, b.size) and a[..result] == b[..result]
  claim result == min(a.size, b.size) or a[result] != b[result]

  if a.size > 0 and b.size > 0 and a[0] == b[0] { 1 + shared_size(a[1..], b[1..]) } else { 0 }
}

spec fn history_bytes(history: History) -> List<u8> {
  leb128.encoding(history.streaks.size) + streaks_bytes(history.streaks)
}

spec fn streaks_bytes(streaks: [Streak]) -> List<u8> {
  last = streaks.last() else return []
  earlier = streaks[..streaks.size - 1]
  streaks_bytes(earlier) + streak_bytes(earlier.last()?.last else -1, last)
}

spec fn streak_bytes(done: Int, streak: Streak) -> List<u8> {
  [streak.outcome.code] + leb128.encoding(max(streak.last - done - 1, 0))
}

// An entry's size depends on its name and its streaks, however many builds those have.
pub proof fn size_goes_by_streaks(previous: Str, entry: Entry) {
  claim entry_bytes(previous, entry).size <= entry.test.size + 30 + 11 * entry.history.streaks.size

  number_size(u64(shared_size(previous, entry.test)))
  streaks_size(entry.history.streaks)
}

proof fn streaks_size(streaks: [Streak]) {
  claim streaks_bytes(streaks).size <= 11 * streaks.size

  if streaks.last() is some(last) {
    spec earlier = streaks[..streaks.size - 1]
    streaks_size(earlier)
    number_size(u64(max(last.last - (earlier.last()?.last else -1) - 1, 0)))
  }
}

proof fn number_size(number: u64) { claim leb128.encoding(Int(number)).size <= leb128.max_size }

// Entries have the same bytes, wherever they're cut into blocks.
pub proof fn bytes_join(previous: Str, a: [Entry], b: [Entry]) {
  claim bytes_of(previous, a + b) == bytes_of(previous, a) + bytes_of(last_name(previous, a), b)

  if b.size > 0 { bytes_join(previous, a, b[..b.size - 1]) }
}

proof fn entries_start(previous: Str, entries: [Entry], count: Int) {
  require 0 <= count <= entries.size

  claim bytes_of(previous, entries).starts_with(bytes_of(previous, entries[..count]))

  if count < entries.size { entries_start(previous, entries[..entries.size - 1], count) }
}

proof fn streaks_start(streaks: [Streak], count: Int) {
  require 0 <= count <= streaks.size

  claim streaks_bytes(streaks).starts_with(streaks_bytes(streaks[..count]))

  if count < streaks.size { streaks_start(streaks[..streaks.size - 1], count) }
}
