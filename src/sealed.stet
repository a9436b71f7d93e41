// A sealed file, which has entries in the order of their tests' names, and never changes.
//
//     file   = block..., index, footer
//     index  = for each block: its size (LEB128), its CRC-32C, its last name (after its size)
//     footer = the index's size in 8 bytes, the index's CRC-32C, "STREAKS1"
//
// Numbers of a fixed width are little-endian. A reader holds the index and one block in memory.
must only panic explicitly

part sealed_contents

import crc
import cursor
import io
import leb128
import ./block
import ./history { Entry, History }

const magic = "STREAKS1"
const footer_size = 8 + 4 + magic.size

// A block ends with the entry that takes it to this size.
const full_block_size = 16 << 10

pub data Damaged { file: Text }

// Seals what `next` returns, until that's none. The file appears whole and durable, or not at all.
pub fn write<E>(path: Path, block_size: Size = full_block_size, next: fn() -> Entry? fails E) {
  io.save_with(path, add => {
    var encoder = Encoder.new(block_size)
    while next() is some(entry) {
      if encoder.add(entry) is some(full_block) { add(full_block) }
    }

    add(encoder.finish())
  })
}

// Turns entries into a file's bytes, a block at a time. `output` is all that it has returned.
type Encoder {
  block_size: Size,
  pending: List<u8> = [],
  index: List<u8> = [],
  previous: Text = "",
  contents: ProofOnly<Contents> = proof_only(Contents { entries: [], ends: [] }),
  output: ProofOnly<List<u8>> = proof_only([]),
}
  claim @contents.is_well_formed()
  claim @previous == block.last_name("", @contents.entries)
  claim @output == @contents.bytes_before(@contents.ends.size)
  claim @output + @pending == block.bytes_of("", @contents.entries)
  claim @index == @contents.index_bytes(@contents.ends.size)

fn Encoder.new(block_size: Size) -> Encoder {
  claim result.contents.entries.is_empty() and result.output.is_empty()

  Encoder { block_size }
}

// Returns the block, if the entry fills it.
fn Encoder.add(edit self, entry: Entry) -> List<u8>? {
  claim @contents.entries == old @contents.entries + [entry]
  claim @output == old @output + (result else [])

  if entry.test <= @previous { panic("entries have to come in the order of their names") }
  block.put_entry(edit @pending, @previous, entry)
  @previous = entry.test
  @contents = proof_only(Contents { entries: @contents.entries + [entry], ends: @contents.ends })
  proof index_is_kept(old @contents, @contents, @contents.ends.size)
  if @pending.size >= @block_size { @end_block() } else { none }
}

fn Encoder.end_block(edit self) -> List<u8> {
  claim @contents.is_complete() and @contents.entries == old @contents.entries
  claim @output == old @output + result and @pending.is_empty()

  spec done = @contents.start_of(@contents.ends.size)
  proof block.bytes_join("", @contents.entries[..done], @contents.entries[done..])
  if @pending.is_empty() { return [] }
  leb128.put(edit @index, u64(@pending.size))
  @index.put_le32(checksum_of(@pending))
  cursor.put_length_prefixed(edit @index, @previous)
  @contents = proof_only(@contents.with_block_ended())
  @output = proof_only(@output + @pending)
  proof index_is_kept(old @contents, @contents, old @contents.ends.size)
  proof block_follows(@contents, old @contents.ends.size)
  prove @contents.block_bytes(old @contents.ends.size) == @pending
  prove @contents.name_before(@contents.ends.size) == @previous
  prove @index == old @index + @contents.row_bytes(old @contents.ends.size)
  replace(edit @pending, [])
}

// Returns the rest of the file.
fn Encoder.finish(edit self) -> List<u8> {
  claim @contents.is_complete() and @contents.entries == old @contents.entries
  claim old @output + result == @contents.bytes()

  last_block = @end_block()
  concat([last_block, @index, u64(@index.size).le_bytes(), checksum_of(@index).le_bytes(), magic])
}

fn checksum_of(bytes: [u8]) -> u32 { crc.crc32c(0, bytes) }

data IndexRow { offset: Size, size: Size, checksum: u32, last_test: Text }

// `unread` is the rest of the block that `next` is in, from last to first.
pub type Reader {
  file: io.File,
  index: List<IndexRow>,
  next_block: Size = 0,
  unread: List<Entry> = [],
}

pub fn open(path: Path) -> Reader {
  file = io.open(path)
  index = read_index(file) catch cursor.Error(_) { fail damage_in(file) }
  Reader { file, index }
}

fn read_index(file: io.File) -> List<IndexRow> {
  footer_at = Size.of(file.size() - footer_size) else fail damage_in(file)
  footer_bytes = file.read_exact(footer_at, footer_size) else fail damage_in(file)
  var footer = cursor.new(footer_bytes)
  index_size = footer.le64()
  checksum = footer.le32()
  if footer.rest != magic.bytes or index_size > u64(footer_at) { fail damage_in(file) }

  index_at = footer_at - Int(index_size)
  bytes = read_checked(file, index_at, Int(index_size), checksum)
  var input = cursor.new(bytes), index = List<IndexRow>(), offset = 0
  while not input.is_at_end() {
    size = input.varint_size()
    if size > index_at - offset { fail damage_in(file) }
    block_checksum = input.le32()
    last_test = input.length_prefixed().utf8() else fail damage_in(file)
    index.push(IndexRow { offset, size, checksum: block_checksum, last_test })
    offset += size
  }

  if offset != index_at { fail damage_in(file) }
  index
}

pub fn Reader.size(self) -> Size { @file.size() }

// Reads only the block that could have the test.
pub fn Reader.find(self, test: Str) -> History? {
  at = @index.partition_point(row => row.last_test < test)
  if at == @index.size { return none }
  entries = @read_block(at)
  entries.first_where(entry => entry.test == test)?.history
}

pub fn Reader.next(edit self) -> Entry? {
  if @unread.is_empty() and @next_block < @index.size {
    @unread = @read_block(@next_block)
    @unread.reverse()
    @next_block += 1
  }

  @unread.pop()
}

fn Reader.read_block(self, at: Size) -> List<Entry> {
  require at < @index.size

  row = @index[at]
  previous: Str = if at > 0 { @index[at - 1].last_test } else { "" }
  bytes = read_checked(@file, row.offset, row.size, row.checksum)
  entries = block.read_entries(bytes, previous) catch _ { fail damage_in(@file) }
  if entries.last()?.test != row.last_test { fail damage_in(@file) }
  entries
}

fn read_checked(file: io.File, offset: Int, size: Int, checksum: u32) -> List<u8> {
  bytes = file.read_exact(offset, size) else fail damage_in(file)
  if checksum_of(bytes) != checksum { fail damage_in(file) }
  bytes
}

fn damage_in(file: io.File) -> Damaged { Damaged { file: file.name } }
