import file_details
import system { FakeDisk }

with Fs, Disk, FileInfo, FileControl = FakeDisk.new()

const samples: List<FileFingerprint> = [
  FileFingerprint { span: Span { first: 1, last: 2 }, fingerprint: 0x0807_0605_0403_0201 },
  FileFingerprint { span: Span { first: 3, last: 3 }, fingerprint: 0 },
]

fn mark_new_store(batch: Int, fingerprints: [FileFingerprint] = []) {
  io.make_folders("db")
  expect load("db") == Marker {}
  update("db", Marker { batch, fingerprints })
}

test "a marker's bytes are those of the format" {
  mark_new_store(258)
  expect Fs.files["db/newest-batch"] == [2, 1, 0, 0, 0, 0, 0, 0, 0x0c, 0x64, 0x53, 0x76]

  update("db", Marker { batch: 258, fingerprints: samples[..1] })
  numbers = concat([
    [2, 1, 0, 0, 0, 0, 0, 0],
    [1, 0, 0, 0, 0, 0, 0, 0],
    [2, 0, 0, 0, 0, 0, 0, 0],
    [1, 2, 3, 4, 5, 6, 7, 8],
  ])
  expect Fs.files["db/newest-batch"] == concat([numbers, crc.crc32c(0, numbers).le_bytes()])
}

test "a marker only goes up" {
  mark_new_store(5)
  batch = each(4, 5, 6, Int.max_value())
  update("db", Marker { batch, fingerprints: samples })
  expect load("db") == Marker { batch: max(batch, 5), fingerprints: samples }
}

test "a marker that this user may not write is replaced all the same" {
  mark_new_store(1)
  file_details.chmod("db/newest-batch", 0o444)
  update("db", Marker { batch: 2 })
  expect load("db").batch == 2
}

test "each flipped bit in a marker is reported" {
  mark_new_store(9, samples[..each(0, 2)])
  (at, bit) = (each(0..Fs.files["db/newest-batch"].size), each(0..8))
  Fs.files["db/newest-batch"][at] ^= u8(1 << bit)
  expect load("db") fails Damaged { file: "db/newest-batch" }
}

test "a marker that's cut short, added to or wiped is reported" {
  mark_new_store(9, samples[..each(0, 2)])
  whole = Fs.files["db/newest-batch"]
  for damaged in List.filled_by(whole.size, size => copy whole[..size])
      + [whole + [0], List.filled(whole.size, u8(0)), List.filled(whole.size, u8(0xff))] {
    Fs.files["db/newest-batch"] = damaged
    expect load("db") fails Damaged { file: "db/newest-batch" }
  }
}
