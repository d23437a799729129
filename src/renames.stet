// Follows a job whose folder has been renamed.
part proofs/renames

import ./history { History }
import ./listing { Digest, Listing, Undated }
import ./memory { Memory }
import ./ownership { Owners, add_owner, had_with_notes, identifies_job, is_owner }
import ./scope { Scope }

// All that a job is followed by, so no date has a say in it. For each folder that the survey
// opened, `opened` has the different contents of its scans and milling files.
pub data Clues { opened: Map<Text, List<Digest>>, scope: Scope }

pub fn Clues.new(found: Map<Text, Listing>, scope: Scope = :all_jobs) -> Clues {
  claim every name: Text { result.opened.has(name) == found.has(name) }
  claim result.scope == scope

  opened = Map.of_pairs(found.map((name, listing) => (copy name, contents_of(listing.undated()))))
  Clues { opened, scope }
}

fn contents_of(found: Undated) -> List<Digest> {
  claim every digest: Digest {
    result.has(digest) == any file in found.files {
      file.digest == digest and file.label.stage is :scan | :milling
    }
  }

  files = found.files.filter(file => identifies_job(file.label.stage))
  Set.of(files.map(file => file.digest)).keys()
}

// Lets each renamed folder go on from the history of the gone job that fits it best.
pub fn follow(edit known: Memory, clues: Clues) {
  claim known.keeps(old known)
  claim if (old known).has_true_origins() { known.has_true_origins() }

  claim every name, _ in clues.opened { inherits(old known, clues, name, known.history_of(name)) }

  // A survey of one job touches no other name, but the gone one that it follows.
  claim if clues.scope is :one_job(job, _) and clues.has_only(job) {
    every other: Text {
      other == job
        or (other == source_of(old known, clues, job) and clues.is_gone(other))
        or known.has_same_record(old known, other)
    }
  }

  fits = best_fits(known, clues)
  old_names = names_to_clear(known, fits, clues.scope)
  hand_over(edit known, fits, clues.scope)

  // An old name keeps its history, but its files have moved, and so aren't reported as removed.
  // This comes after every folder has its history, since one job may have been split into several.
  _ = known.record_all(Map.of(old_names, name => (copy name, Listing {})))
  known.note_names(Set.of(clues.opened.keys()), clues.scope)
}

// Gives each renamed folder a copy of all that's known of its old name.
fn hand_over(edit known: Memory, fits: Map<Text, Text>, scope: Scope) {
  proved require every _, old_name in fits { known.jobs.has(old_name) and not fits.has(old_name) }
  claim known.keeps(old known)
  claim if (old known).has_true_origins() { known.has_true_origins() }
  claim every name: Text {
    identical(known.history_of(name), (old known).history_of(fits.get(name) else name))
  }

  claim every name: Text { fits.has(name) or known.has_same_record(old known, name) }

  for name, old_name in fits {
    invariant known.keeps(old known)
    invariant if (old known).has_true_origins() { known.has_true_origins() }
    invariant every other: Text {
      identical(
        known.history_of(other),
        (old known).history_of(if _rest.has(other) { other } else { fits.get(other) else other }),
      )
    }

    invariant every _, other in fits { known.jobs.has(other) }
    invariant every other: Text { fits.has(other) or known.has_same_record(old known, other) }

    var job = copy known.jobs[old_name]
    _ = job.other_names.add(old_name)
    job.possible_siblings.extend(unopened_heirs(known, old_name, scope))
    known.put(name, job)
  }
}

// The old names whose files are to be recorded as gone. A full survey clears them all. A survey of
// one job leaves its old name to a later survey, if an unopened folder may still go on from that.
fn names_to_clear(known: Memory, fits: Map<Text, Text>, scope: Scope) -> List<Text> {
  claim every name in result {
    scope.covers(name) or any _, old_name in fits { old_name == name }
  }

  claim every name: Text {
    (any _, old_name in fits { old_name == name })
      or result.has(name)
        == (known.is_uncleared(name) and scope.covers(name) and not fits.has(name))
  }

  from_earlier = known.uncleared_names().filter(name => scope.covers(name) and not fits.has(name))
  from_earlier + fits.values().filter(name => unopened_heirs(known, name, scope).is_empty())
}

// The folders that the survey didn't open, and that may turn out to be parts of this gone job.
fn unopened_heirs(known: Memory, old_name: Text, scope: Scope) -> List<Text> {
  scope.unopened().filter(name => may_follow(known, name, old_name))
}

// The name whose history a folder goes on from, which is its own unless it has been renamed.
pub fn source_of(known: Memory, clues: Clues, name: Text) -> Text {
  best_fits(known, clues).get(name) else name
}

// For each folder that may have been renamed, the name of the gone job that fits it best, if any.
fn best_fits(known: Memory, clues: Clues) -> Map<Text, Text> {
  claim every name, old_name in result {
    clues.opened.has(name) and fits_best(known, clues, name, old_name)
  }

  claim every name, _ in clues.opened {
    every old_name, _ in known.jobs {
      if fits_best(known, clues, name, old_name) { result.has(name) }
    }
  }

  unopened = Set.of(clues.scope.unopened())
  gone = known.jobs.keys().filter(name => not clues.opened.has(name) and not unopened.has(name))
  arrived = arrivals(known, clues, gone)
  var fits = Map<Text, Text>()
  if arrived.is_empty() { return fits }

  owners = owners_among(known, gone)
  for at, name in arrived {
    // The two claims hold of the folders so far.
    invariant every other, old_name in fits {
      clues.opened.has(other) and fits_best(known, clues, other, old_name)
    }

    invariant every other in arrived[..at] {
      every old_name, _ in known.jobs {
        if fits_best(known, clues, other, old_name) { fits.has(other) }
      }
    }

    if best_fit(known, clues, owners, name) is some(owner) { fits[name] = owner }
  }

  fits
}

// The folders whose names are new, or were last those of jobs that are gone.
fn arrivals(known: Memory, clues: Clues, gone: [Text]) -> List<Text> {
  proved require every name, _ in known.jobs {
    if clues.is_gone(name) { gone.has(name) }
  }

  claim every name in result { clues.opened.has(name) }
  claim every name, _ in clues.opened {
    every old_name, _ in known.jobs {
      if fits_best(known, clues, name, old_name) { result.has(name) }
    }
  }

  former_names = Set.of(gone.flat_map(name => known.jobs[name].other_names.keys()))
  clues.opened.keys().filter(name => not known.jobs.has(name) or former_names.has(name))
}

fn best_fit(known: Memory, clues: Clues, owners: Owners, name: Text) -> Text? {
  proved require every digest: Digest {
    every owner: Text {
      is_owner(owners, digest, owner)
        == (clues.is_gone(owner)
          and known.jobs.get(owner) is some(job)
          and had_with_notes(job.history, digest))
    }
  }

  claim if result is some(old_name) {
    fits_best(known, clues, name, old_name)
  } else {
    every old_name, _ in known.jobs { not fits_best(known, clues, name, old_name) }
  }

  digests = clues.opened[name]
  counts = count_shared(owners, digests)
  prove every owner: Text {
    (counts.get(owner) else 0)
      == if known.jobs.get(owner) is some(job) and clues.is_gone(owner) {
        digests.count(digest => had_with_notes(job.history, digest))
      } else {
        0
      }
  } by {
    if known.jobs.get(owner) is some(job) and clues.is_gone(owner) {
      prove every digest in digests {
        is_owner(owners, digest, owner) == had_with_notes(job.history, digest)
      }
    } else {
      prove every digest in digests { not is_owner(owners, digest, owner) }
    }
  }

  shared = counts.filter((owner, _) => may_follow(known, name, owner))
  prove every owner: Text {
    (shared.get(owner) else 0) == score(known, clues, name, owner)
  }

  prove every _, count in shared { count > 0 }
  prove every owner: Text {
    wins(known, shared, owner) == fits_best(known, clues, name, owner)
  }

  winner(known, shared)
}

fn owners_among(known: Memory, names: [Text]) -> Owners {
  claim every digest: Digest {
    every name: Text {
      is_owner(result, digest, name)
        == (names.has(name)
          and known.jobs.get(name) is some(job)
          and had_with_notes(job.history, digest))
    }
  }

  var owners = Owners()
  for name in names {
    add_owner(edit owners, name, ownership.contents_with_notes(known.jobs[name].history))
  }

  owners
}

// How many of these contents each job has had, if any.
fn count_shared(owners: Owners, digests: [Digest]) -> Map<Text, Int> {
  claim every name: Text {
    (result.get(name) else 0) == digests.count(digest => is_owner(owners, digest, name))
  }

  claim every _, count in result { count > 0 }

  var shared = Map<Text, Int>()
  for digest in digests {
    for owner in owners.get(digest) else continue { shared.increment(owner) }
  }

  shared
}

// A name that a survey has seen keeps its own history. So it goes on only from the job that was the
// last to have it, and took that history along. One part of a split job doesn't go on from another.
fn may_follow(known: Memory, name: Str, old_name: Str) -> Bool {
  job = known.jobs[old_name]
  (not known.jobs.has(name) or job.other_names.has(name)) and not job.possible_siblings.has(name)
}

// A job doesn't tie with itself under its other names.
fn winner(known: Memory, shared: Map<Text, Int>) -> Text? {
  proved require every name, _ in shared { known.jobs.has(name) }
  claim if result is some(name) {
    wins(known, shared, name)
  } else {
    every name, _ in shared { not wins(known, shared, name) }
  }

  most = try shared.values().max()
  tied = shared.keys().filter(owner => shared[owner] == most)
  tied.first_where(owner => {
    tied.all(other => other == owner or known.jobs[owner].other_names.has(other))
  })
}

// A folder goes on from its source's history. If that's its own name's, and a renamed job had left
// files there, they're first recorded as gone.
pub spec fn inherits(known: Memory, clues: Clues, name: Text, history: History) -> Bool {
  source = source_of(known, clues, name)
  earlier = known.history_of(source)
  if source == name and clues.scope.covers(name) and known.is_uncleared(name) {
    memory.is_recorded(earlier, Listing {}, history) and history.includes(earlier)
  } else {
    identical(history, earlier)
  }
}

// An unopened folder gives no clues, but it isn't gone.
pub spec fn Clues.is_gone(self, name: Text) -> Bool {
  not @opened.has(name) and not @scope.unopened().has(name)
}

pub spec fn Clues.has_only(self, job: Text) -> Bool {
  every name, _ in @opened { name == job }
}

// The job shares something with the folder, and more than any other job does.
spec fn fits_best(known: Memory, clues: Clues, name: Text, old_name: Text) -> Bool {
  job = known.jobs.get(old_name) else return false
  best = score(known, clues, name, old_name)
  best > 0 and every other, _ in known.jobs {
    score(known, clues, name, other) < best
      or (score(known, clues, name, other) == best
        and (other == old_name or job.other_names.has(other)))
  }
}

// How many of the folder's scans and milling files the job has had. It's 0 unless the job's folder
// is gone, and the name is new or was last that job's, and isn't one of its possible siblings.
spec fn score(known: Memory, clues: Clues, name: Text, old_name: Text) -> Int {
  job = known.jobs.get(old_name) else return 0
  digests = clues.opened.get(name) else return 0
  if not clues.is_gone(old_name) or (known.jobs.has(name) and not job.other_names.has(name)) {
    return 0
  }

  if job.possible_siblings.has(name) { return 0 }
  digests.count(digest => had_with_notes(job.history, digest))
}

spec fn wins(known: Memory, shared: Map<Text, Int>, name: Text) -> Bool {
  job = known.jobs.get(name) else return false
  best = shared.get(name) else return false
  every other, count in shared {
    count < best or (count == best and (other == name or job.other_names.has(other)))
  }
}
