// What earlier surveys saw, and the file that keeps it.
part proofs/memory

import bytes { Bytes }
import io
import sha256
import ./changes { Change }
import ./history { History, View }
import ./labels
import ./listing { Listing, Sighting, Undated }
import ./older_memory
import ./proper_names
import ./scope { Scope }
import ./teeth { Numbering }

pub data Job {
  history: History,
  last_read: Map<Text, Sighting> = Map(),
  other_names: Set<Text> = Set(),  // Its folder had these, and no survey has found them since.

  // These folders were unopened when a survey of this job alone followed its rename, and none has
  // covered them since. They may be other parts of the job that it was.
  possible_siblings: Set<Text> = Set(),
}

// Memories have this field under its older name.
pub Job is Bytes { possible_siblings as "rivals" }

// Returns what has changed in the job since the last survey.
pub fn Job.record(edit self, found: Listing) -> List<Change> {
  claim is_recorded(old @history, found, @history)
  claim @history.includes(old @history) and identical(@other_names, old @other_names)
  claim @history.ends_with(found) and @history.has_earliest_origins()
  claim if (old @history).has_true_origins() { @history.has_true_origins() }

  proper_names.recognize(edit @history, found.undated())
  news = changes.take_in(edit @last_read, @history, found)
  @history.record(found)
  news
}

// A job is remembered after its folder is gone, since it may come back.
pub data Memory {
  jobs: Map<Text, Job> = Map(),
  set_aside: List<History> = [],  // Each was a name's own, until a renamed job got that name back.
  needs_names: Bool = false,  // A survey had a names file, so one without would misread the jobs.
  edition: Int = 0,  // That of the built-in names by which its files have their aliases.
}

pub Memory is Bytes { is_saved = true }

pub fn Memory.record(edit self, name: Str, found: Listing) -> List<Change> {
  claim @keeps(old self)
  claim every other: Text {
    other == name or identical(@jobs.get(other), (old @jobs).get(other))
  }

  claim @has_names_of(old self)
  claim is_recorded((old self).history_of(name), found, @history_of(name))
  claim @history_of(name).includes((old self).history_of(name))
  claim @history_of(name).ends_with(found) and @history_of(name).has_earliest_origins()
  claim if (old self).has_true_origins() { @has_true_origins() }

  @jobs.get_or_insert(name, Job { history: History.new() }).record(found)
}

// Returns each job's changes.
pub fn Memory.record_all(edit self, found: Map<Text, Listing>) -> Map<Text, List<Change>> {
  claim @keeps(old self)
  claim if (old self).has_true_origins() { @has_true_origins() }
  claim every name, listing in found {
    is_recorded((old self).history_of(name), listing, @history_of(name))
      and @history_of(name).includes((old self).history_of(name))
      and @history_of(name).ends_with(listing)
      and @history_of(name).has_earliest_origins()
  }

  claim @has_names_of(old self)
  claim every name: Text {
    found.has(name) or identical(@jobs.get(name), (old @jobs).get(name))
  }

  var news = Map<Text, List<Change>>()
  for name, listing in found {
    // Each job's record keeps these, and leaves the other jobs alone.
    invariant @keeps(old self) and if (old self).has_true_origins() { @has_true_origins() }
    invariant every other, files in found {
      if _rest.has(other) {
        identical(@history_of(other), (old self).history_of(other))
      } else {
        is_recorded((old self).history_of(other), files, @history_of(other))
          and @history_of(other).includes((old self).history_of(other))
          and @history_of(other).ends_with(files)
          and @history_of(other).has_earliest_origins()
      }
    }

    spec before = self
    news[name] = @record(name, listing)
    proof keeping_carries_over(old self, before, self)
  }

  news
}

// The history that the name had is set aside. As a rule the job has all of it, but an earlier
// version of this program let the histories of two names drift apart.
pub fn Memory.put(edit self, name: Str, take job: Job) {
  claim @keeps(old self)
  claim identical(@jobs.get(name), some(job))
  claim every other: Text {
    other == name or identical(@jobs.get(other), (old @jobs).get(other))
  }

  if @jobs.put(name, job) is some(own) { @set_aside.push(own.history) }
}

// A name that's surveyed is no longer another job's to get back, nor its possible sibling.
pub fn Memory.note_names(edit self, found: Set<Text>, scope: Scope) {
  claim @keeps(old self)
  claim every name: Text { @has_same_record(old self, name) }

  for _, edit job in @jobs {
    job.other_names.retain(name => not (found.has(name) and scope.covers(name)))
    job.possible_siblings.retain(name => not scope.covers(name))
  }
}

// The jobs that had files at the last survey, read or not, and whose folders aren't found now.
pub fn Memory.departed(self, found: Map<Text, Listing>) -> List<Text> {
  claim every name: Text {
    result.has(name) == (@had_files(name) and not found.has(name))
  }

  @jobs.filter_map((name, job) => {
    if job.had_files() and not found.has(name) { copy name } else { none }
  })
}

// The old names of renamed jobs that still have their files, as a survey of one job may leave them.
pub fn Memory.uncleared_names(self) -> List<Text> {
  claim every name: Text { result.has(name) == @is_uncleared(name) }

  var former_names = Set<Text>()
  for _, job in @jobs {
    invariant every former: Text {
      former_names.has(former)
        == any name, done in @jobs { not _rest.has(name) and done.other_names.has(former) }
    }

    former_names.add_all(job.other_names)
  }

  former_names.keys().filter(name => @jobs[name].had_files())
}

fn Job.had_files(self) -> Bool { not @last_read.is_empty() or @history.latest() != View {} }

pub spec fn is_recorded(before: History, found: Listing, after: History) -> Bool {
  recorded(before, found) returns _ and identical(recorded(before, found), after)
}

pub spec fn Memory.history_of(self, name: Text) -> History {
  if @jobs.get(name) is some(job) { job.history } else { History.new() }
}

pub spec fn Memory.had_files(self, name: Text) -> Bool {
  @jobs.get(name) is some(job) and (not job.last_read.is_empty() or job.history.latest() != View {})
}

pub spec fn Memory.was_called(self, name: Text, former_name: Text) -> Bool {
  @jobs.get(name) is some(job) and job.other_names.has(former_name)
}

pub spec fn Memory.is_uncleared(self, name: Text) -> Bool {
  @had_files(name) and any _, job in @jobs { job.other_names.has(name) }
}

// The job has the same history in both, and the same files to list its next changes against.
pub spec fn Memory.has_same_record(self, other: Memory, name: Text) -> Bool {
  job = @jobs.get(name) else return not other.jobs.has(name)
  other.jobs.get(name) is some(twin)
    and identical(job.history, twin.history)
    and identical(job.last_read, twin.last_read)
}

pub spec fn Memory.has_names_of(self, other: Memory) -> Bool {
  every name: Text {
    every former: Text { @was_called(name, former) == other.was_called(name, former) }
  }
}

pub spec fn Memory.has_true_origins(self) -> Bool {
  every _, job in @jobs { job.history.has_true_origins() }
}

// Each history of the earlier memory is still under its name or has been set aside, and has only
// been added to.
pub spec fn Memory.keeps(self, earlier: Memory) -> Bool {
  earlier.set_aside.is_prefix_of(@set_aside) and every name, job in earlier.jobs {
    (@jobs.get(name) is some(now) and now.history.includes(job.history))
      or any aside in @set_aside { aside.includes(job.history) }
  }
}

pub data Damaged {}

Damaged is Shown {
  fn text(self) -> LogLine {
    "the memory of earlier surveys is damaged, or is from a newer version"
  }
}

const checksum_size = 32

// Without the checksum, one flipped bit would pass for a replaced scan.
fn encode(memory: Memory) -> List<u8> {
  body = bytes.encode(memory)
  concat([sha256.sha256(body), body])
}

fn decode(saved: [u8]) -> Memory? {
  body = try saved.slice(checksum_size, saved.size)
  if not saved.starts_with(sha256.sha256(body)) { return none }
  bytes.try_decode<Memory>(body)
}

// Starting afresh after damage would let stale work pass as ready, so that's left to a person.
pub fn load(folder: Path, numbering: Numbering) -> Memory {
  saved = io.read("{folder}/surveys") catch io.Error { reason: :missing, .. } {
    return Memory { edition: labels.edition }
  }

  var memory = decode(saved) else fail Damaged {}
  if memory.edition == labels.edition { return memory }
  for _, edit job in memory.jobs {
    older_memory.skip_paperwork(edit job)
    older_memory.renew_aliases(edit job, numbering)
  }

  memory.edition = labels.edition
  memory
}

pub fn save(folder: Path, memory: Memory) { io.save("{folder}/surveys", encode(memory)) }
