// Tells changed contents from files that were merely copied again.
import ./aliases
import ./history { History }
import ./listing { Listing, Sighting }

pub type Kind = new | changed | recopied | removed

pub data Change { kind: Kind, path: Text }

// `before` is what was last read at the same path. `is_known` is whether the job has had these
// contents under any name.
fn kind_of(before: read Sighting?, now: Sighting, is_known: Bool) -> Kind? {
  claim (result == :changed) == (before is some(earlier) and earlier.digest != now.digest)

  earlier = before else return if is_known { :recopied } else { :new }
  if earlier.digest != now.digest { return :changed }

  // A copy that keeps its date still lands anew.
  is_touched =
    earlier.stamp.modified != now.stamp.modified or earlier.stamp.landed != now.stamp.landed
  if is_touched { :recopied } else { none }
}

// Compares a survey with the files as they were last read, and brings those up to date. A file that
// can't be read is neither changed nor removed. `history` doesn't have this survey yet.
pub fn take_in(
  edit last_read: Map<Text, Sighting>,
  history: History,
  found: Listing,
) -> List<Change> {
  var changes = List<Change>()
  for now in found.sightings {
    is_known = history.origin_of(now.label, now.digest) is not none
    if kind_of(last_read.get(now.path), now, is_known) is some(kind) {
      changes.push(Change { kind, path: aliases.path_of(now.path) })
    }

    last_read[now.path] = now
  }

  present = Set.of(found.sightings.map(now => copy now.path))
  for path in last_read.keys() {
    if present.has(path) or found.gaps.any(gap => listing.is_within(path, gap.path)) { continue }
    _ = last_read.swap_remove(path)
    changes.push(Change { kind: :removed, path: aliases.path_of(path) })
  }

  // A file that the rules now read differently is there twice.
  changes.sorted_by(change => (change.path[..], change.kind is not :removed))
}
