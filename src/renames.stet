// Follows a job whose folder has been renamed.
import ./labels { Stage }
import ./listing { Digest, Listing }
import ./memory { Job, Memory }

// Lets each renamed folder go on from the history of the gone job that fits it best.
pub fn follow(edit known: Memory, found: Map<Text, Listing>) {
  claim known.keeps(old known)

  fits = best_fits(known, found)
  for name, old_name in fits {
    invariant known.keeps(old known)

    var job = copy known.jobs[old_name]
    _ = job.other_names.add(old_name)
    known.put(name, job)
  }

  // These come last, since one job may have been split into several folders. An old name keeps its
  // history, but its files have moved, and so aren't reported as removed.
  for _, old_name in fits {
    invariant known.keeps(old known)

    _ = known.record(old_name, Listing {})
  }

  known.note_names(found)
}

// For each folder that may have been renamed, the name of the gone job that fits it best, if any.
fn best_fits(known: Memory, found: Map<Text, Listing>) -> Map<Text, Text> {
  gone = known.jobs.keys().filter(name => not found.has(name))
  former_names = Set.of(gone.flat_map(name => known.jobs[name].other_names.keys()))
  arrived = found.keys().filter(name => not known.jobs.has(name) or former_names.has(name))
  var fits = Map<Text, Text>(), owners = Map<Digest, Set<Text>>()
  if arrived.is_empty() { return fits }

  for name in gone {
    for digest in ever_seen(known.jobs[name]) { _ = owners.get_or_insert(digest, Set()).add(name) }
  }

  for name in arrived {
    var shared = Map<Text, Int>()
    files = found[name].sightings.filter(file => identifies_job(file.label.stage))
    for digest in Set.of(files.map(file => file.digest)) {
      for owner in owners.get(digest) else continue {
        if may_follow(known, name, owner) { shared.increment(owner) }
      }
    }

    most = shared.values().max() else continue
    tied = shared.keys().filter(owner => shared[owner] == most)

    // A job doesn't tie with itself under its other names.
    fits[name] = tied.first_where(owner => {
      tied.all(other => other == owner or known.jobs[owner].other_names.has(other))
    }) else continue
  }

  fits
}

// A name that a survey has seen keeps its own history. So it goes on only from the job that was the
// last to have it, and took that history along.
fn may_follow(known: Memory, name: Str, old_name: Str) -> Bool {
  not known.jobs.has(name) or known.jobs[old_name].other_names.has(name)
}

// A scan or a milling file is for one patient's mouth, where a design could be a stock shape.
fn identifies_job(stage: Stage) -> Bool { stage is :scan | :milling }

fn ever_seen(job: Job) -> List<Digest> {
  job.history.unnamed_stamps.keys()
    + job.history.views.flat_map(view => view.files.filter_map(file => {
      if identifies_job(file.label.stage) { file.digest } else { none }
    }))
}
