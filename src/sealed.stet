// A sealed file, which has entries in the order of their tests' names, and never changes.
//
//     file   = block..., index, footer
//     index  = for each block: its size (LEB128), its CRC-32C, its last name (after its size)
//     footer = the index's size in 8 bytes, the index's CRC-32C, "STREAKS1"
//
// Numbers of a fixed width are little-endian. A scan holds the index and one block in memory.
part sealed_contents

import crc
import cursor
import io
import leb128
import ./block
import ./history { Entry, History }

const magic = "STREAKS1"
const footer_size = 8 + 4 + magic.size

// A block ends with the entry that takes it to this size.
const full_block_size = 16 << 10

pub data Damaged { file: Text }

// Tells one sound file from another. It's the CRC-64 of the index, which has every block's
// checksum, so it costs no more reading.
pub type Fingerprint = u64

// Seals what `next` returns, until that's none. The file appears whole and durable, or not at all.
pub fn write<E>(
  path: Path,
  block_size: Size = full_block_size,
  next: fn() -> Entry? fails E,
) -> Fingerprint {
  claim before io.save_with(to, durable, _) { to == path and durable }
  claim if succeeds { io.save_with returned _ }

  var encoder = Encoder.new(block_size)
  io.save_with(path, add => {
    while next() is some(entry) {
      if encoder.add(entry) is some(full_block) { add(full_block) }
    }

    add(encoder.finish())
  })

  fingerprint_of(encoder.index)
}

// Turns entries into a file's bytes, a block at a time. `output` is all that it has returned.
type Encoder {
  block_size: Size,
  pending: List<u8> = [],
  index: List<u8> = [],
  previous: Text = "",
  contents: ProofOnly<Contents> = proof_only(Contents { entries: [], ends: [] }),
  output: ProofOnly<List<u8>> = proof_only([]),
}
  claim @contents.is_well_formed()
  claim @previous == block.last_name("", @contents.entries)
  claim @output == @contents.bytes_before(@contents.ends.size)
  claim @output + @pending == block.bytes_of("", @contents.entries)
  claim @index == @contents.index_bytes(@contents.ends.size)

fn Encoder.new(block_size: Size) -> Encoder {
  claim result.contents.entries.is_empty() and result.output.is_empty()

  Encoder { block_size }
}

// Returns the block, if the entry fills it.
fn Encoder.add(edit self, take entry: Entry) -> List<u8>? {
  claim @contents.entries == old @contents.entries + [old entry]
  claim @output == old @output + (result else [])

  if entry.test <= @previous { panic("entries have to come in the order of their names") }
  block.put_entry(edit @pending, @previous, entry)
  @contents = proof_only(Contents { entries: @contents.entries + [entry], ends: @contents.ends })
  proof index_is_kept(old @contents, @contents, @contents.ends.size)
  @previous = entry.test
  if @pending.size >= @block_size { @end_block() } else { none }
}

fn Encoder.end_block(edit self) -> List<u8> {
  claim @contents.is_complete() and @contents.entries == old @contents.entries
  claim @output == old @output + result and @pending.is_empty()

  spec done = @contents.start_of(@contents.ends.size)
  proof block.bytes_join("", @contents.entries[..done], @contents.entries[done..])
  if @pending.is_empty() { return [] }
  leb128.put(edit @index, u64(@pending.size))
  @index.put_le32(checksum_of(@pending))
  cursor.put_length_prefixed(edit @index, @previous)
  @contents = proof_only(@contents.with_block_ended())
  @output = proof_only(@output + @pending)
  proof index_is_kept(old @contents, @contents, old @contents.ends.size)
  proof block_follows(@contents, old @contents.ends.size)
  prove @contents.block_bytes(old @contents.ends.size) == @pending
  prove @contents.name_before(@contents.ends.size) == @previous
  prove @index == old @index + @contents.row_bytes(old @contents.ends.size)
  replace(edit @pending, [])
}

// Returns the rest of the file.
fn Encoder.finish(edit self) -> List<u8> {
  claim @contents.is_complete() and @contents.entries == old @contents.entries
  claim old @output + result == @contents.bytes()

  last_block = @end_block()
  concat([last_block, @index, u64(@index.size).le_bytes(), checksum_of(@index).le_bytes(), magic])
}

fn checksum_of(bytes: [u8]) -> u32 { crc.crc32c(0, bytes) }

fn fingerprint_of(index: [u8]) -> Fingerprint { crc.crc64(0, index) }

data IndexRow { offset: Size, size: Size, checksum: u32, last_test: Text }

// The file has no name from `start` up to just before `end`.
data Gap { start: Text = "", end: Text = "" }

// `unread` is the rest of the block that `next` is in, from last to first. `names` has the names in
// each block that `has` has read, and `gap` is where it last found nothing.
pub type Reader {
  file: io.File,
  index: List<IndexRow>,
  pub readonly fingerprint: Fingerprint,
  next_block: Size = 0,
  unread: List<Entry> = [],
  names: Map<Int, List<Text>> = Map(),
  gap: Gap = Gap {},
}

pub fn open(path: Path) -> Reader {
  claim never uses files except [files.read]
  claim if succeeds { result.name() == path.display() }
  claim every contents: Contents {
    if holds(path.display(), contents) {
      fails io.Error
        or (succeeds and result.is_at(contents, 0) and result.fingerprint == contents.fingerprint())
    }
  }

  file = io.open(path)
  (index, fingerprint) = read_index(file)
  Reader { file, index, fingerprint }
}

fn read_index(file: io.File) -> (List<IndexRow>, Fingerprint) {
  claim every contents: Contents {
    if holds(file.name, contents) {
      fails io.Error
        or (succeeds
          and contents.has_rows(result.0, contents.ends.size)
          and result.1 == contents.fingerprint())
    }
  }

  footer_at = Size.of(file.size() - footer_size) else fail damage_in(file)
  footer_bytes = file.read_exact(footer_at, footer_size) else fail damage_in(file)

  // An intact file gives just the footer that was written.
  prove every contents: Contents {
    if holds(file.name, contents) {
      footer_bytes == footer_for(contents.index_bytes(contents.ends.size))
    }
  }

  (index_size, checksum) = parse_footer(footer_bytes) else fail damage_in(file)
  if index_size > u64(footer_at) { fail damage_in(file) }

  index_at = footer_at - Int(index_size)
  bytes = read_checked(file, index_at, Int(index_size), checksum)

  // And that leads to its index.
  prove every contents: Contents {
    if holds(file.name, contents) { contents.has_index(bytes, index_at) }
  }

  rows = parse_index(bytes, index_at) else fail damage_in(file)
  (rows, fingerprint_of(bytes))
}

// Returns the index's size and its checksum.
fn parse_footer(footer: [u8]) -> (u64, u32)? {
  claim every index: List<u8> {
    if footer == footer_for(index) { result == (u64(index.size), checksum_of(index)) }
  }

  if not footer.ends_with(magic) { return none }
  (try footer.le64(0), try footer.le32(8))
}

// Returns none unless the blocks fill the file up to `index_at`.
fn parse_index(bytes: [u8], index_at: Size) -> List<IndexRow>? {
  claim every contents: Contents {
    if contents.has_index(bytes, index_at) {
      result is some(rows) and contents.has_rows(rows, contents.ends.size)
    }
  }

  var input = cursor.new(bytes), index = List<IndexRow>(), offset = 0
  while not input.is_at_end() {
    invariant every contents: Contents {
      if contents.has_index(bytes, index_at) {
        index.size <= contents.ends.size
          and contents.has_rows(index, index.size)
          and offset == contents.bytes_before(index.size).size
          and bytes == contents.index_bytes(index.size) + input.rest
      }
    }

    prove every contents: Contents {
      if contents.has_index(bytes, index_at) {
        index.size < contents.ends.size
          and input.rest.starts_with(contents.row_bytes(index.size))
          and offset + contents.block_bytes(index.size).size
            == contents.bytes_before(index.size + 1).size
          and contents.bytes_before(index.size + 1).size <= index_at
      }
    } by {
      index_starts(contents, index.size + 1, contents.ends.size)
      block_is_in_file(contents, index.size)
    }

    row = read_row(edit input, offset) catch _ { return none }
    if row.size > index_at - offset { return none }
    offset += row.size
    index.push(row)
  }

  // Every row takes some bytes, so none is left when they run out.
  prove every contents: Contents {
    if contents.has_index(bytes, index_at) { index.size == contents.ends.size }
  } by {
    index_starts(contents, min(index.size + 1, contents.ends.size), contents.ends.size)
  }

  if offset == index_at { index } else { none }
}

fn read_row(edit input: cursor.Cursor, offset: Size) -> IndexRow {
  claim if succeeds { result.offset == offset }
  claim every bytes: List<u8> {
    every last_test: Text {
      if (old input.rest).starts_with(row_for(bytes, last_test)) {
        succeeds
          and result
            == IndexRow { offset, size: bytes.size, checksum: checksum_of(bytes), last_test }
          and old input.rest == row_for(bytes, last_test) + input.rest
      }
    }
  }

  size = input.varint_size()
  checksum = input.le32()
  last_test = input.length_prefixed().utf8() else fail block.Malformed {}
  IndexRow { offset, size, checksum, last_test }
}

pub fn Reader.size(self) -> Size { @file.size() }

// Reads only the block that could have the test.
pub fn Reader.find(self, test: Str) -> History? {
  claim never uses files except [files.read]
  claim every contents: Contents {
    if @is_for(contents) and holds(@name(), contents) {
      fails io.Error or (succeeds and result == contents.history_of(test))
    }
  }

  at = @index.partition_point(row => row.last_test < test)
  if at == @index.size { return none }
  entries = @read_block(at)
  entries.first_where(entry => entry.test == test)?.history
}

// However many tests it's asked about, it reads no block twice.
pub fn Reader.has(edit self, test: Str) -> Bool {
  claim never uses files except [files.read]
  claim @name() == (old self).name()
  claim every contents: Contents {
    if (old self).is_for(contents) and holds(@name(), contents) {
      fails io.Error
        or (succeeds
          and result == (contents.history_of(test) is not none)
          and @is_at(contents, (old self).position_in(contents)))
    }
  }

  // Names that are asked about in order mostly fall in the same gap.
  if @gap.start <= test < @gap.end { return false }

  at = @index.partition_point(row => row.last_test < test)
  if at == @index.size { return false }
  if not @names.has(at) { @names[at] = @read_block(at).map(entry => entry.test) }
  names = @names.get(at) else panic("the block has been read")
  prove every contents: Contents {
    if (old self).is_for(contents) and holds(@name(), contents) {
      @remembers(contents) and contents.has_names(at, names)
    }
  }

  next = names.get(names.partition_point(name => name < test))
    else panic("the block's last name isn't before the test")
  prove every contents: Contents {
    if (old self).is_for(contents) and holds(@name(), contents) {
      test <= next
        and (any entry in contents.entries { entry.test == next })
        and every entry in contents.entries { entry.test < test or next <= entry.test }
    }
  }

  if next == test { return true }
  @gap = Gap { start: test, end: next }
  false
}

pub fn Reader.next(edit self) -> Entry? {
  claim never uses files except [files.read]
  claim @name() == (old self).name()
  claim every contents: Contents {
    if (old self).is_for(contents) and holds(@name(), contents) {
      spec position = (old self).position_in(contents)
      fails io.Error
        or (succeeds
          and result == contents.entries.get(position)
          and @is_at(contents, position + Int(result is not none)))
    }
  }

  if @unread.is_empty() and @next_block < @index.size {
    @unread = @read_block(@next_block)
    @unread.reverse()
    @next_block += 1
  }

  @unread.pop()
}

fn Reader.read_block(self, at: Size) -> List<Entry> {
  require at < @index.size

  claim every contents: Contents {
    if @is_for(contents) and holds(@name(), contents) {
      fails io.Error or (succeeds and result == contents.entries_in(at))
    }
  }

  prove every contents: Contents {
    if @is_for(contents) {
      appears_at(contents.bytes(), contents.block_bytes(at), @index[at].offset)
    }
  } by {
    block_is_in_file(contents, at)
  }

  row = @index[at]
  previous: Str = if at > 0 { @index[at - 1].last_test } else { "" }
  bytes = read_checked(@file, row.offset, row.size, row.checksum)

  // An intact file gives just the block that was written there.
  prove every contents: Contents {
    if @is_for(contents) and holds(@name(), contents) {
      contents.has_block(at, bytes, previous, row.last_test)
    }
  }

  parse_block(bytes, previous, row.last_test) else fail damage_in(@file)
}

// Returns none unless the names come after `previous`, and end with `last_test`.
fn parse_block(bytes: [u8], previous: Str, last_test: Str) -> List<Entry>? {
  claim every contents: Contents {
    every at in 0..contents.ends.size {
      if contents.has_block(at, bytes, previous, last_test) {
        result is some(entries) and entries == contents.entries_in(at)
      }
    }
  }

  prove every contents: Contents {
    every at in 0..contents.ends.size {
      if contents.has_block(at, bytes, previous, last_test) {
        block.are_in_order(previous, contents.entries_in(at))
          and contents.entries_in(at).size <= bytes.size
      }
    }
  }

  entries = block.read_entries(bytes, previous) catch _ { return none }
  if entries.last()?.test == last_test { entries } else { none }
}

fn read_checked(file: io.File, offset: Int, size: Int, checksum: u32) -> List<u8> {
  claim if succeeds { checksum_of(result) == checksum }

  bytes = file.read_exact(offset, size) else fail damage_in(file)
  if checksum_of(bytes) != checksum { fail damage_in(file) }
  bytes
}

fn damage_in(file: io.File) -> Damaged { Damaged { file: file.name } }
