// Earlier versions of this program read some names differently.
import ./aliases
import ./history { History, View }
import ./labels { Label }
import ./listing { Contents, Gap, Listing, Sighting }
import ./memory { Job }
import ./teeth { Numbering }

// Gives each file the alias that it would have today, if a rule read it as it was last read. So a
// file that's now read differently has been renamed, and one that a rule still reads alike hasn't.
pub fn renew_aliases(edit job: Job, numbering: Numbering) {
  var readings = Map<Text, Label?>()
  for view in job.history.views {
    for file in view.unnamed { readings[file.path] = none }
    for file in view.files { readings[file.path] = file.label }
  }

  renames = Map.of_pairs(readings.filter_map((was, label) => {
    now = aliases.if_needed(aliases.path_of(was), label, numbering)
    if now == was { none } else { (copy was, now) }
  }))

  if renames.is_empty() { return }
  job.history.respell(renames)
  files = job.last_read.map((path, file) => Sighting { ..file, path: renames.get(path) else path })
  job.last_read = Map.of(files, file => (copy file.path, copy file))
}

// If a note or a picture was taken for work, the job's surveys are taken in anew with those files
// skipped. Dropping them wouldn't do, since one may have been renamed to real work, which then
// dates from it.
pub fn skip_paperwork(edit job: Job) {
  views = job.history.views
  if not views.any(view => view.files.any(file => labels.is_paperwork(file.path))) { return }

  var anew = Job { history: History.new() }
  for view in views { _ = anew.record(listing_of(view, job.history)) }
  job.history = anew.history
  job.last_read.retain((path, _) => not labels.is_paperwork(path))
}

// As much of a survey's listing as a history keeps.
fn listing_of(view: View, history: History) -> Listing {
  var found = Listing { gaps: view.unread.map(path => Gap { path, label: none, problem: "" }) }
  for file in view.unnamed {
    found.unnamed[file.path] =
      file.digest.map(digest => Contents { digest, stamp: history.unnamed_stamps[digest] })
  }

  for file in view.files {
    (path, digest, stamp) = (file.path, file.digest, file.first_labeled.stamp)
    if not labels.is_paperwork(path) {
      found.sightings.push(Sighting { path, label: file.label, digest, stamp })
    } else if not found.unnamed.has(path) {
      found.unnamed[path] = Contents { digest, stamp }
    }
  }

  found
}
