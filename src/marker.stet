// The file that records a store's newest batch, since no gap shows that the newest files are lost.
// It also has the sealed files' fingerprints, since nothing in a file ties it to its name.
//
//     file   = the batch's number, record..., the CRC-32C of all that in 4 bytes
//     record = a sealed file's first batch, its last batch, its fingerprint
//
// The other numbers take 8 bytes, and all are little-endian. Earlier versions wrote no records. The
// marker may be behind the sealed files, but never ahead of them.
import crc
import file_changes { SaveOptions }
import io
import ./layout { Span }
import ./sealed { Damaged, Fingerprint }

const file_name = "newest-batch"
const record_size = 3 * 8

// Which file belongs under a name.
pub data FileFingerprint { span: Span, fingerprint: Fingerprint }

pub data Marker { batch: Int = 0, fingerprints: List<FileFingerprint> = [] } where batch >= 0

// The marker for when a new file has been saved, which has the newest batch.
pub fn Marker.with_newest(self, span: Span, fingerprint: Fingerprint) -> Marker {
  Marker { batch: span.last, fingerprints: @fingerprints + [FileFingerprint { span, fingerprint }] }
}

pub fn Marker.without(self, removed: [Span]) -> Marker {
  Marker {
    batch: @batch,
    fingerprints: @fingerprints.filter(recorded => not removed.has(recorded.span)),
  }
}

fn path_in(folder: Path) -> Path { "{folder}/{file_name}" }

// Returns an empty marker if there's none, as in a new store or one from before there were markers.
pub fn load(folder: Path) -> Marker {
  // One that's damaged or can't be read is never taken for a missing one.
  claim if succeeds {
    (last io.read(path_in(folder), _) returned bytes and decode(bytes) == result)
      or (io.read(path_in(folder), _) failed io.Error { reason: :missing, .. }
        and result == Marker {})
  }

  path = path_in(folder)
  bytes = io.read(path) catch io.Error { reason: :missing, .. } { return Marker {} }
  decode(bytes) else fail Damaged { file: path.display() }
}

// The fingerprints are replaced by the wanted ones, but the batch never goes down. The caller holds
// the store's lock, and has made the batch's file durable.
pub fn update(folder: Path, wanted: Marker) {
  claim never uses files except [files.read, save]
  claim before save(_, bytes) {
    last load(folder) returned loaded
      and decode(bytes) is some(saved)
      and saved.batch == max(loaded.batch, wanted.batch)
      and saved.fingerprints == wanted.fingerprints
      and saved != loaded
  }

  claim if succeeds {
    (last load(folder) returned loaded
        and wanted.batch <= loaded.batch
        and wanted.fingerprints == loaded.fingerprints)
      or save(folder, _) returned _
  }

  loaded = load(folder)
  updated = Marker { ..wanted, batch: max(loaded.batch, wanted.batch) }
  if updated != loaded { save(folder, encode(updated)) }
}

// `io.save` would refuse to replace another user's marker, and anyone who may write in the folder
// can add results.
fn save(folder: Path, bytes: [u8]) {
  options = SaveOptions { mode: 0o666, overwrite: :any_file }
  opened = io.Folder.open_to_edit(folder)
  file_changes.save_many(saves => saves.stage(opened, file_name, options, add => add(bytes)))
}

fn encode(marker: Marker) -> List<u8> {
  claim decode(result) == marker

  var body = List<u8>()
  body.put_le64(u64(marker.batch))
  for at, recorded in marker.fingerprints {
    invariant is_body(body, marker.batch, marker.fingerprints[..at])

    body.put_le64(u64(recorded.span.first))
    body.put_le64(u64(recorded.span.last))
    body.put_le64(recorded.fingerprint)
  }

  concat([body, crc.crc32c(0, body).le_bytes()])
}

fn decode(bytes: [u8]) -> Marker? {
  body = try bytes.slice(0, bytes.size - 4)
  if bytes.le32(body.size) == crc.crc32c(0, body) { parse_body(body) } else { none }
}

fn parse_body(body: [u8]) -> Marker? {
  claim every marker: Marker {
    if is_body(body, marker.batch, marker.fingerprints) { result == marker }
  }

  if body.size % record_size != 8 { return none }
  var fingerprints = List<FileFingerprint>()
  for at in 0..body.size / record_size {
    start = 8 + at * record_size
    first = try Int.of(try body.le64(start))
    last = try Int.of(try body.le64(start + 8))
    if not (1 <= first <= last) { return none }
    fingerprints.push(FileFingerprint {
      span: Span { first, last },
      fingerprint: try body.le64(start + 16),
    })
  }

  Marker { batch: try Int.of(try body.le64(0)), fingerprints }
}

// The bytes before the checksum.
spec fn is_body(body: [u8], batch: Int, fingerprints: [FileFingerprint]) -> Bool {
  body.size == 8 + fingerprints.size * record_size
    and body.load_le64(0) == batch
    and every at, recorded in fingerprints {
      start = 8 + at * record_size
      body.load_le64(start) == recorded.span.first
        and body.load_le64(start + 8) == recorded.span.last
        and body.load_le64(start + 16) == recorded.fingerprint
    }
}

// No marker that the store writes is taken for a damaged one, or for another.
pub proof fn markers_read_back(marker: Marker) { claim decode(encode(marker)) == marker }
