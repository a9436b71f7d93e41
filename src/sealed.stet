// A sealed file, which has entries in the order of their tests' names, and never changes.
//
//     file   = block..., index, footer
//     index  = for each block: its size (LEB128), its CRC-32C, its last name (after its size)
//     footer = the index's size in 8 bytes, the index's CRC-32C, "STREAKS1"
//
// Numbers of a fixed width are little-endian. A reader holds the index and one block in memory.
must only panic explicitly

import crc
import cursor
import io
import leb128
import ./block
import ./history { Entry, History }

const magic = "STREAKS1"
const footer_size = 8 + 4 + magic.size

// A block ends with the entry that takes it to this size.
const full_block_size = 16 << 10

pub data Damaged { file: Text }

// Seals what `next` returns, until that's none. The file appears whole and durable, or not at all.
pub fn write<E>(path: Path, block_size: Size = full_block_size, next: fn() -> Entry? fails E) {
  io.save_with(path, add => {
    var bytes = List<u8>(), index = List<u8>(), previous = ""
    while next() is some(entry) {
      if entry.test <= previous { panic("entries have to come in the order of their names") }
      block.put_entry(edit bytes, previous, entry)
      previous = entry.test
      if bytes.size >= block_size {
        add(bytes)
        put_index_row(edit index, bytes, previous)
        bytes.clear()
      }
    }

    if not bytes.is_empty() {
      add(bytes)
      put_index_row(edit index, bytes, previous)
    }

    add(concat([index, u64(index.size).le_bytes(), checksum_of(index).le_bytes(), magic]))
  })
}

fn put_index_row(edit index: List<u8>, bytes: [u8], last_test: Str) {
  leb128.put(edit index, u64(bytes.size))
  index.put_le32(checksum_of(bytes))
  cursor.put_length_prefixed(edit index, last_test)
}

fn checksum_of(bytes: [u8]) -> u32 { crc.crc32c(0, bytes) }

data IndexRow { offset: Size, size: Size, checksum: u32, last_test: Text }

// `unread` is the rest of the block that `next` is in, from last to first.
pub type Reader {
  file: io.File,
  index: List<IndexRow>,
  next_block: Size = 0,
  unread: List<Entry> = [],
}

pub fn open(path: Path) -> Reader {
  file = io.open(path)
  index = read_index(file) catch cursor.Error(_) { fail damage_in(file) }
  Reader { file, index }
}

fn read_index(file: io.File) -> List<IndexRow> {
  footer_at = Size.of(file.size() - footer_size) else fail damage_in(file)
  footer_bytes = file.read_exact(footer_at, footer_size) else fail damage_in(file)
  var footer = cursor.new(footer_bytes)
  index_size = footer.le64()
  checksum = footer.le32()
  if footer.rest != magic.bytes or index_size > u64(footer_at) { fail damage_in(file) }

  index_at = footer_at - Int(index_size)
  bytes = read_checked(file, index_at, Int(index_size), checksum)
  var input = cursor.new(bytes), index = List<IndexRow>(), offset = 0
  while not input.is_at_end() {
    size = input.varint_size()
    if size > index_at - offset { fail damage_in(file) }
    block_checksum = input.le32()
    last_test = input.length_prefixed().utf8() else fail damage_in(file)
    index.push(IndexRow { offset, size, checksum: block_checksum, last_test })
    offset += size
  }

  if offset != index_at { fail damage_in(file) }
  index
}

pub fn Reader.size(self) -> Size { @file.size() }

// Reads only the block that could have the test.
pub fn Reader.find(self, test: Str) -> History? {
  at = @index.partition_point(row => row.last_test < test)
  if at == @index.size { return none }
  entries = @read_block(at)
  entries.first_where(entry => entry.test == test)?.history
}

pub fn Reader.next(edit self) -> Entry? {
  if @unread.is_empty() and @next_block < @index.size {
    @unread = @read_block(@next_block)
    @unread.reverse()
    @next_block += 1
  }

  @unread.pop()
}

fn Reader.read_block(self, at: Size) -> List<Entry> {
  require at < @index.size

  row = @index[at]
  previous: Str = if at > 0 { @index[at - 1].last_test } else { "" }
  bytes = read_checked(@file, row.offset, row.size, row.checksum)
  entries = block.read_entries(bytes, previous) catch _ { fail damage_in(@file) }
  if entries.last()?.test != row.last_test { fail damage_in(@file) }
  entries
}

fn read_checked(file: io.File, offset: Int, size: Int, checksum: u32) -> List<u8> {
  bytes = file.read_exact(offset, size) else fail damage_in(file)
  if checksum_of(bytes) != checksum { fail damage_in(file) }
  bytes
}

fn damage_in(file: io.File) -> Damaged { Damaged { file: file.name } }
