// Builds listings and histories for tests.
import sha256
import ./dates { Stamp }
import ./folders { Survey }
import ./history { History }
import ./labels
import ./listing { Gap, Listing, Sighting }
import ./main
import ./memory { Memory }
import ./report { Report }

pub const now = Moment.from_seconds(1_800_000_000)

// A file that's dated `age` before the survey. A negative age is in the future.
pub fn file(path: Str, contents: Str, age: Duration) -> Sighting {
  :labeled(label) = labels.read(path, :fdi) else panic("{path} has no label")
  stamp = Stamp { modified: now - age, landed: now, read_at: now }
  Sighting { path, label, digest: sha256.sha256(contents), stamp }
}

pub fn found(sightings: [Sighting], unread: [Str] = []) -> Listing {
  gaps = unread.map(path => {
    label = if labels.read(path, :fdi) is :labeled(known) { some(known) } else { none }
    Gap { path, label, problem: "can't be read" }
  })

  Listing { sightings: copy sightings, gaps }
}

pub fn history_of(surveys: [Listing]) -> History {
  var seen = History.new()
  for survey in surveys { seen.record(survey) }
  seen
}

pub fn survey(edit known: Memory, jobs: [(Text, Listing)]) -> Report {
  main.take_in(edit known, Survey { jobs: Map.of_pairs(copy jobs), loose_files: [] }, 2s)
}
