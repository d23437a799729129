// What earlier surveys saw, and the file that keeps it.
import bytes { Bytes }
import io
import sha256
import ./history { History }
import ./listing { Listing }

pub data Job { history: History }

// A job is remembered after its folder is gone, since it may come back.
pub data Memory { jobs: Map<Text, Job> = Map() }

pub Memory is Bytes { is_saved = true }

pub fn Memory.record(edit self, name: Str, found: Listing) -> History {
  edit job = @jobs.get_or_insert(name, Job { history: History.new() })
  job.history.record(found)
  job.history
}

pub data Damaged {}

Damaged is Shown {
  fn text(self) -> LogLine {
    "the memory of earlier surveys is damaged, or is from a newer version"
  }
}

const checksum_size = 32

// Without the checksum, one flipped bit would pass for a replaced scan.
fn encode(memory: Memory) -> List<u8> {
  body = bytes.encode(memory)
  concat([sha256.sha256(body), body])
}

fn decode(saved: [u8]) -> Memory? {
  body = try saved.slice(checksum_size, saved.size)
  if not saved.starts_with(sha256.sha256(body)) { return none }
  bytes.try_decode<Memory>(body)
}

// Starting afresh after damage would let stale work pass as ready, so that's left to a person.
pub fn load(folder: Path) -> Memory {
  saved = io.read("{folder}/surveys") catch io.Error { reason: :missing, .. } { return Memory {} }
  decode(saved) else fail Damaged {}
}

pub fn save(folder: Path, memory: Memory) { io.save("{folder}/surveys", encode(memory)) }
