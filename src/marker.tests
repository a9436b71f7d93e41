import file_details
import system { FakeDisk }

with Fs, Disk, FileInfo, FileControl = FakeDisk.new()

fn mark_new_store(batch: Int) {
  io.make_folders("db")
  expect load("db") == 0
  raise("db", batch)
}

test "a marker's bytes are those of the format" {
  mark_new_store(258)
  expect Fs.files["db/newest-batch"] == [2, 1, 0, 0, 0, 0, 0, 0, 0x0c, 0x64, 0x53, 0x76]
}

test "a marker only goes up" {
  mark_new_store(5)
  batch = each(4, 5, 6, Int.max_value())
  raise("db", batch)
  expect load("db") == max(batch, 5)
}

test "a marker that this user may not write is replaced all the same" {
  mark_new_store(1)
  file_details.chmod("db/newest-batch", 0o444)
  raise("db", 2)
  expect load("db") == 2
}

test "each flipped bit in a marker is reported" {
  mark_new_store(9)
  (at, bit) = (each(0..file_size), each(0..8))
  Fs.files["db/newest-batch"][at] ^= u8(1 << bit)
  expect load("db") fails Damaged { file: "db/newest-batch" }
}

test "a marker that's cut short, added to or wiped is reported" {
  mark_new_store(9)
  whole = Fs.files["db/newest-batch"]
  for damaged in List.filled_by(file_size, size => copy whole[..size])
      + [whole + [0], List.filled(file_size, u8(0)), List.filled(file_size, u8(0xff))] {
    Fs.files["db/newest-batch"] = damaged
    expect load("db") fails Damaged { file: "db/newest-batch" }
  }
}
