// Earlier versions of this program took a note or a picture for work, if its name gave a stage.
import ./history { History, View }
import ./labels
import ./listing { Contents, Gap, Listing, Sighting }
import ./memory { Job }

// If the job has such a record, its surveys are taken in anew with those files skipped. Dropping
// them wouldn't do, since one may have been renamed to real work, which then dates from it.
pub fn skip_paperwork(edit job: Job) {
  views = job.history.views
  if not views.any(view => view.files.any(file => labels.is_paperwork(file.path))) { return }

  var anew = Job { history: History.new() }
  for view in views { _ = anew.record(listing_of(view, job.history)) }
  job.history = anew.history
  job.last_read.retain((path, _) => not labels.is_paperwork(path))
}

// As much of a survey's listing as a history keeps.
fn listing_of(view: View, history: History) -> Listing {
  var found = Listing { gaps: view.unread.map(path => Gap { path, label: none, problem: "" }) }
  for file in view.unnamed {
    found.unnamed[file.path] =
      file.digest.map(digest => Contents { digest, stamp: history.unnamed_stamps[digest] })
  }

  for file in view.files {
    (path, digest, stamp) = (file.path, file.digest, file.origin.stamp)
    if not labels.is_paperwork(path) {
      found.sightings.push(Sighting { path, label: file.label, digest, stamp })
    } else if not found.unnamed.has(path) {
      found.unnamed[path] = Contents { digest, stamp }
    }
  }

  found
}
