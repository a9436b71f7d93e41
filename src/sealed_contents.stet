// What a sealed file holds, and the bytes that stand for that. Only claims and proofs use this.
part of sealed

// `ends` has, for each block, the number of entries up to its end.
pub spec data Contents { entries: List<Entry>, ends: List<Int> }

// The entries are in order, and no block is empty. Some may not be in a block yet.
spec fn Contents.is_well_formed(self) -> Bool {
  block.are_in_order("", @entries) and every j in 0..@ends.size {
    0 < @ends[j] <= @entries.size and every i in 0..j { @ends[i] < @ends[j] }
  }
}

spec fn Contents.is_complete(self) -> Bool {
  @is_well_formed() and @start_of(@ends.size) == @entries.size
}

spec fn Contents.with_block_ended(self) -> Contents {
  Contents { entries: @entries, ends: @ends + [@entries.size] }
}

// The number of entries before a block.
spec fn Contents.start_of(self, at: Int) -> Int {
  (@ends.get(at - 1) else 0).clamp(0, @entries.size)
}

spec fn Contents.name_before(self, at: Int) -> Str {
  block.last_name("", @entries[..@start_of(at)])
}

spec fn Contents.entries_in(self, at: Int) -> [Entry] {
  @entries[..@start_of(at + 1)][min(@start_of(at), @start_of(at + 1))..]
}

spec fn Contents.bytes_before(self, at: Int) -> List<u8> {
  block.bytes_of("", @entries[..@start_of(at)])
}

spec fn Contents.block_bytes(self, at: Int) -> List<u8> {
  block.bytes_of(@name_before(at), @entries_in(at))
}

spec fn Contents.row_bytes(self, at: Int) -> List<u8> {
  row_for(@block_bytes(at), @name_before(at + 1))
}

spec fn row_for(bytes: [u8], last_test: Str) -> List<u8> {
  leb128.encoding(bytes.size)
    + checksum_bytes(bytes)
    + leb128.encoding(last_test.size)
    + last_test.bytes
}

// The index's rows for the first `count` blocks.
spec fn Contents.index_bytes(self, count: Int) -> List<u8> {
  if count <= 0 { [] } else { @index_bytes(count - 1) + @row_bytes(count - 1) }
}

spec fn Contents.bytes(self) -> List<u8> {
  index = @index_bytes(@ends.size)
  block.bytes_of("", @entries) + index + footer_for(index)
}

pub spec fn Contents.fingerprint(self) -> Fingerprint { crc.crc64_of(0, @index_bytes(@ends.size)) }

spec fn footer_for(index: [u8]) -> List<u8> {
  (u64.of(index.size) else 0).le_bytes()[..] + checksum_bytes(index) + magic.bytes
}

spec fn checksum_bytes(bytes: [u8]) -> List<u8> { crc.crc32c_of(0, bytes).le_bytes()[..] }

// Every read of the file with this name has agreed with what was written for `contents`.
pub spec fn holds(name: Str, contents: Contents) -> Bool {
  contents.is_complete() and io.holds(name, contents.bytes())
}

pub spec fn Contents.history_of(self, test: Str) -> History? {
  @entries.first_where(entry => entry.test == test)?.history
}

spec fn Contents.has_index(self, bytes: [u8], index_at: Int) -> Bool {
  @is_complete()
    and bytes == @index_bytes(@ends.size)
    and index_at == block.bytes_of("", @entries).size
}

spec fn Contents.has_block(self, at: Int, bytes: [u8], previous: Str, last_test: Str) -> Bool {
  @is_complete()
    and bytes == @block_bytes(at)
    and previous == @name_before(at)
    and last_test == @name_before(at + 1)
}

spec fn Contents.has_names(self, at: Int, names: [Text]) -> Bool {
  names.size == @start_of(at + 1) - @start_of(at)
    and every i, name in names { name == @entries[@start_of(at) + i].test }
}

// The rows are those of the first `count` blocks.
spec fn Contents.has_rows(self, rows: [IndexRow], count: Int) -> Bool {
  rows.size == count and every at, row in rows {
    row.offset == @bytes_before(at).size
      and row.size == @block_bytes(at).size
      and row.checksum == crc.crc32c_of(0, @block_bytes(at))
      and row.last_test == @name_before(at + 1)
  }
}

pub spec fn Reader.name(self) -> Str { @file.name }

// The reader has the index of a file with these contents, and is somewhere among its entries.
pub spec fn Reader.is_for(self, contents: Contents) -> Bool {
  contents.is_complete()
    and contents.has_rows(@index, contents.ends.size)
    and @next_block <= @index.size
    and @position_in(contents) >= 0
    and @remembers(contents)
    and every at, entry in @unread {
      entry == contents.entries[contents.start_of(@next_block) - 1 - at]
    }
}

// What `has` has kept is true of these contents.
spec fn Reader.remembers(self, contents: Contents) -> Bool {
  (every entry in contents.entries { entry.test < @gap.start or @gap.end <= entry.test })
    and every at, names in @names { contents.has_names(at, names) }
}

// How many entries `next` has returned.
pub spec fn Reader.position_in(self, contents: Contents) -> Int {
  contents.start_of(@next_block) - @unread.size
}

pub spec fn Reader.is_at(self, contents: Contents, position: Int) -> Bool {
  @is_for(contents) and @position_in(contents) == position
}

// Adding entries and blocks doesn't change the rows of the earlier blocks.
proof fn index_is_kept(before: Contents, after: Contents, count: Int) {
  require before.is_well_formed(), count <= before.ends.size
  require before.entries.is_prefix_of(after.entries), before.ends.is_prefix_of(after.ends)

  claim after.index_bytes(count) == before.index_bytes(count)

  if count > 0 { index_is_kept(before, after, count - 1) }
}

// A block's bytes come straight after those of the blocks before it.
proof fn block_follows(contents: Contents, at: Int) {
  require contents.is_well_formed(), 0 <= at < contents.ends.size

  claim contents.bytes_before(at + 1) == contents.bytes_before(at) + contents.block_bytes(at)

  block.bytes_join("", contents.entries[..contents.start_of(at)], contents.entries_in(at))
}

proof fn block_is_in_file(contents: Contents, at: Int) {
  require contents.is_complete(), 0 <= at < contents.ends.size

  claim contents.bytes_before(at + 1) == contents.bytes_before(at) + contents.block_bytes(at)
  claim block.bytes_of("", contents.entries).starts_with(contents.bytes_before(at + 1))
  claim appears_at(contents.bytes(), contents.block_bytes(at), contents.bytes_before(at).size)

  block_follows(contents, at)
  spec end = contents.start_of(at + 1)
  block.bytes_join("", contents.entries[..end], contents.entries[end..])
}

proof fn index_starts(contents: Contents, count: Int, more: Int) {
  require count <= more

  claim contents.index_bytes(more).starts_with(contents.index_bytes(count))

  if count < more and more > 0 { index_starts(contents, count, more - 1) }
}
