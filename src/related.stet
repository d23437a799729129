// Finds the other jobs that have held one job's files, which may have been copied or moved.
part proofs/related

import ./history { History }
import ./listing { Digest }
import ./memory { Memory }
import ./ownership { Owners, had_without_notes, is_owner }

pub data Relative { name: Text, history: read History }

// For each contents, the jobs that are related to any other that has them now.
pub fn owners_in(known: Memory) -> Owners {
  claim is_index_of(known, result)

  var owners = Owners()
  for name, job in known.jobs {
    invariant every digest: Digest {
      every other: Text {
        is_owner(owners, digest, other)
          == (not _rest.has(other) and had_without_notes(known.history_of(other), digest))
      }
    }

    ownership.add_owner(edit owners, name, ownership.contents_without_notes(job.history))
  }

  owners
}

// The other jobs that have ever held one of this one's present scans or milling files, by name. Its
// own former names are left out, since it has all that was seen under them.
pub fn relatives_of(known: Memory, owners: Owners, name: Text) -> List<Relative> {
  from known
  proved require is_index_of(known, owners)
  claim are_relatives(known, name, result)

  related_names(known, owners, name)
    .map(other => Relative { name: other, history: known.jobs[other].history })
}

fn related_names(known: Memory, owners: Owners, name: Text) -> List<Text> {
  proved require is_index_of(known, owners)
  claim every other: Text { result.has(other) == is_related(known, name, other) }
  claim result.strictly_sorted((one, other) => one < other)

  job = known.jobs[name]
  var names = Set<Text>()
  clues = ownership.scans_and_millings(job.history.latest())
  for at, digest in clues {
    invariant every other: Text {
      names.has(other) == any clue in clues[..at] { is_owner(owners, clue, other) }
    }

    names.add_all(owners[digest])
  }

  names.retain(other => other != name and not job.other_names.has(other))
  names.keys().sorted()
}

pub spec fn is_index_of(known: Memory, owners: Owners) -> Bool {
  every digest: Digest {
    every name: Text {
      is_owner(owners, digest, name) == had_without_notes(known.history_of(name), digest)
    }
  }
}

pub spec fn is_related(known: Memory, name: Text, other: Text) -> Bool {
  other != name
    and not known.was_called(name, other)
    and any file in known.history_of(name).latest().files {
      (file.label.stage is :scan | :milling)
        and had_without_notes(known.history_of(other), file.digest)
    }
}

// These are all the job's relatives, with their histories, in name order.
pub spec fn are_relatives(known: Memory, name: Text, relatives: [Relative]) -> Bool {
  relatives.strictly_sorted((one, other) => one.name < other.name)
    and (every relative in relatives {
      identical(relative.history, known.history_of(relative.name))
    })
    and every other: Text {
      is_related(known, name, other) == any relative in relatives { relative.name == other }
    }
}
