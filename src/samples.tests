// Builds listings and histories for tests, and spells out what comes of them.
import sha256
import ./crowns { Crown }
import ./dates { Stamp }
import ./folders { Survey }
import ./history { History }
import ./labels { Label, Naming, Stage }
import ./listing { Gap, Listing, Sighting }
import ./main
import ./memory { Memory }
import ./report { Report }
import ./teeth { Teeth }

pub const now = Moment.from_seconds(1_800_000_000)

// What the clock of the machine that writes a file says.
pub table Timing | error: Duration {
  right          | 0s
  ahead          | 100_000h
  behind         | -100_000h
}

// The date that a file is written with.
pub table Date | age: Duration {
  now          | 0s
  old          | 900h
  future       | -900h
}

pub fn label(stage: Stage, numbers: Teeth) -> Naming { :labeled(Label { stage, teeth: numbers }) }

// A file that's dated `age` before the survey. A negative age is in the future.
pub fn file(path: Str, contents: Str, age: Duration) -> Sighting {
  :labeled(known) = labels.read(path, :fdi) else panic("{path} has no label")
  stamp = Stamp { modified: now - age, landed: now, read_at: now }
  Sighting { path, label: known, digest: sha256.sha256(contents), stamp }
}

pub fn found(sightings: [Sighting], unread: [Str] = []) -> Listing {
  gaps = unread.map(path => Gap {
    path,
    label: labels.read(path, :fdi).label(),
    problem: "can't be read",
  })

  Listing { sightings: copy sightings, gaps }
}

pub fn history_of(surveys: [Listing]) -> History {
  var seen = History.new()
  for survey in surveys { seen.record(survey) }
  seen
}

pub fn survey(edit known: Memory, jobs: [(Text, Listing)]) -> Report {
  main.take_in(edit known, Survey { jobs: Map.of_pairs(copy jobs), loose_files: [] }, 2s)
}

// A crown's mark and step, as in "ready" or "stale design".
pub fn mark_of(crown: Crown) -> Text {
  if crown.step() is some(step) { "{crown.status()} {step}" } else { "{crown.status()}" }
}

// A crown's teeth, mark and step, as in "14+15 stale design".
pub fn row_of(crown: Crown) -> Text {
  numbers = crown.teeth.map(tooth => "{tooth}").join("+")
  "{numbers} {mark_of(crown)}"
}
