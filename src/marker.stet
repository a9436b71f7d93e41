// The file that records a store's newest batch, since no gap shows that the newest files are lost.
//
//     file = the batch's number in 8 bytes, their CRC-32C
//
// Both are little-endian. The marker may be behind the sealed files, but never ahead of them.
import crc
import file_changes { SaveOptions }
import io
import ./sealed { Damaged }

const file_name = "newest-batch"
const file_size = 8 + 4

fn path_in(folder: Path) -> Path { "{folder}/{file_name}" }

// Returns 0 if there's no marker, as in a new store or one from before there were markers.
pub fn load(folder: Path) -> Int {
  // One that's damaged or can't be read is never taken for a missing one.
  claim if succeeds {
    (last io.read(path_in(folder), _) returned bytes and decode(bytes) == result)
      or (io.read(path_in(folder), _) failed io.Error { reason: :missing, .. } and result == 0)
  }

  path = path_in(folder)
  damage = Damaged { file: path.display() }
  bytes = io.read(path, max_bytes: file_size) catch problem {
    match problem.reason {
      :missing => return 0
      :too_large => fail damage
      else => fail problem
    }
  }

  decode(bytes) else fail damage
}

// The caller holds the store's lock, and has made the batch's file durable.
pub fn raise(folder: Path, batch: Int) {
  claim never uses files except [files.read, save]
  claim before save(_, bytes) {
    last load(folder) returned marked and marked < batch and decode(bytes) == batch
  }

  claim if succeeds {
    (last load(folder) returned marked and batch <= marked) or save(folder, _) returned _
  }

  if load(folder) < batch { save(folder, encode(batch)) }
}

// `io.save` would refuse to replace another user's marker, and anyone who may write in the folder
// can add results.
fn save(folder: Path, bytes: [u8]) {
  options = SaveOptions { mode: 0o666, overwrite: :any_file }
  opened = io.Folder.open_to_edit(folder)
  file_changes.save_many(saves => saves.stage(opened, file_name, options, add => add(bytes)))
}

fn encode(batch: Int) -> List<u8> {
  require batch >= 0

  number = u64(batch).le_bytes()
  concat([number, crc.crc32c(0, number).le_bytes()])
}

fn decode(bytes: [u8]) -> Int? {
  batch = try Int.of(try bytes.le64(0))
  if bytes == encode(batch) { batch } else { none }
}

// No marker that the store writes is taken for a damaged one, or for another batch.
pub proof fn markers_read_back(batch: Int) {
  require batch >= 0

  claim decode(encode(batch)) == batch
}
