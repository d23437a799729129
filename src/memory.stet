// What earlier surveys saw, and the file that keeps it.
import bytes { Bytes }
import io
import sha256
import ./changes { Change }
import ./history { History }
import ./listing { Digest, Listing, Sighting }

pub data Job { history: History, last_read: Map<Text, Sighting> = Map() }

// A job is remembered after its folder is gone, since it may come back.
pub data Memory { jobs: Map<Text, Job> = Map() }

pub Memory is Bytes { is_saved = true }

// Returns what has changed in the job since the last survey.
pub fn Memory.record(edit self, name: Str, found: Listing) -> List<Change> {
  edit job = @jobs.get_or_insert(name, Job { history: History.new() })
  news = changes.take_in(edit job.last_read, job.history, found)
  job.history.record(found)
  news
}

// The jobs that had files at the last survey, and whose folders aren't among those found now.
pub fn Memory.departed(self, found: Map<Text, Listing>) -> List<Text> {
  @jobs.filter_map((name, job) => if found.has(name) or job.last_read.is_empty() {
    none
  } else {
    copy name
  })
}

// A new folder takes over the history of one that has just gone, if it has a scan of that job's and
// of no other. A scan is of one patient's mouth, where a design could be a stock shape.
pub fn Memory.follow_renames(edit self, found: Map<Text, Listing>) {
  var owners = Map<Digest, Set<Text>>()
  for name in @departed(found) {
    job = @jobs.get(name) else panic("a departed job is remembered")
    for digest in scans(job.last_read.values()) {
      _ = owners.get_or_insert(digest, Set()).add(name)
    }
  }

  var old_names = Set<Text>()
  for name, listing in found {
    if @jobs.has(name) { continue }
    candidates =
      Set.of(scans(listing.sightings).flat_map(digest => owners.get(digest)?.keys() else []))
    [old_name] = candidates.keys() else continue
    @jobs[name] = @jobs.get(old_name) else panic("a departed job is remembered")
    _ = old_names.add(old_name)
  }

  // This comes last, since one job may have been split into several folders.
  @jobs.retain((name, _) => not old_names.has(name))
}

fn scans(files: [Sighting]) -> List<Digest> {
  files.filter_map(file => if file.label.stage is :scan { file.digest } else { none })
}

pub data Damaged {}

Damaged is Shown {
  fn text(self) -> LogLine {
    "the memory of earlier surveys is damaged, or is from a newer version"
  }
}

const checksum_size = 32

// Without the checksum, one flipped bit would pass for a replaced scan.
fn encode(memory: Memory) -> List<u8> {
  body = bytes.encode(memory)
  concat([sha256.sha256(body), body])
}

fn decode(saved: [u8]) -> Memory? {
  body = try saved.slice(checksum_size, saved.size)
  if not saved.starts_with(sha256.sha256(body)) { return none }
  bytes.try_decode<Memory>(body)
}

// Starting afresh after damage would let stale work pass as ready, so that's left to a person.
pub fn load(folder: Path) -> Memory {
  saved = io.read("{folder}/surveys") catch io.Error { reason: :missing, .. } { return Memory {} }
  decode(saved) else fail Damaged {}
}

pub fn save(folder: Path, memory: Memory) { io.save("{folder}/surveys", encode(memory)) }
