// Follows a job whose folder has been renamed.
import ./crowns { Evidence }
import ./dates { Tolerance }
import ./labels { Stage }
import ./listing { Digest, Listing }
import ./memory { Job, Memory }
import ./teeth { Teeth }

// Lets each folder with a new name go on from the history of the gone job that fits it best.
pub fn follow(edit known: Memory, found: Map<Text, Listing>, tolerance: Tolerance) {
  var old_names = Set<Text>()
  for name, old_name in best_fits(known, found) {
    var job = copy known.jobs[old_name]
    _ = job.other_names.add(old_name)
    if edit known.jobs.get(name) is some(own) {
      // The folder has a name again that it once had. That name's own history stands, unless it
      // would miss stale work.
      if not job.other_names.has(name) { continue }
      own.other_names.add_all(job.other_names)
      if stale(own, found[name], tolerance).has_all(stale(job, found[name], tolerance)) { continue }
    }

    known.put(name, job)
    _ = old_names.add(old_name)
  }

  // These come last, since one job may have been split into several folders. An old name keeps its
  // history, but its files have moved, and so aren't reported as removed.
  for name in old_names { _ = known.record(name, Listing {}) }
  for _, edit job in known.jobs { job.other_names.retain(name => not found.has(name)) }
}

// For each folder that may have been renamed, the name of the gone job that fits it best, if any.
fn best_fits(known: Memory, found: Map<Text, Listing>) -> Map<Text, Text> {
  gone = known.jobs.keys().filter(name => not found.has(name))
  former_names = Set.of(gone.flat_map(name => known.jobs[name].other_names.keys()))
  arrived = found.keys().filter(name => not known.jobs.has(name) or former_names.has(name))
  var fits = Map<Text, Text>(), owners = Map<Digest, Set<Text>>()
  if arrived.is_empty() { return fits }

  for name in gone {
    for digest in ever_seen(known.jobs[name]) { _ = owners.get_or_insert(digest, Set()).add(name) }
  }

  for name in arrived {
    var shared = Map<Text, Int>()
    files = found[name].sightings.filter(file => identifies_job(file.label.stage))
    for digest in Set.of(files.map(file => file.digest)) {
      for owner in owners.get(digest) else continue { shared.increment(owner) }
    }

    most = shared.values().max() else continue
    tied = shared.keys().filter(owner => shared[owner] == most)

    // A job doesn't tie with itself under its other names.
    fits[name] = tied.first_where(owner => {
      tied.all(other => other == owner or known.jobs[owner].other_names.has(other))
    }) else continue
  }

  fits
}

// A scan or a milling file is for one patient's mouth, where a design could be a stock shape.
fn identifies_job(stage: Stage) -> Bool { stage is :scan | :milling }

fn ever_seen(job: Job) -> List<Digest> {
  job.history.unnamed_stamps.keys()
    + job.history.views.flat_map(view => view.files.filter_map(file => {
      if identifies_job(file.label.stage) { file.digest } else { none }
    }))
}

// The crowns that would be stale if this survey were added to this job.
fn stale(take job: Job, found: Listing, tolerance: Tolerance) -> Set<Teeth> {
  _ = job.record(found)
  crowns = Evidence { history: job.history, gaps: found.gaps, tolerance }.crowns()
  Set.of(crowns.filter(crown => crown.status() is :stale).map(crown => copy crown.teeth))
}
