part of history

// Two surveys that differ only in the dates of contents that were seen before are recorded alike.
pub proof fn new_dates_are_ignored(history: History, one: Listing, other: Listing) {
  require one.gaps == other.gaps
    and unnamed_in(one) == unnamed_in(other)
    and one.sightings.size == other.sightings.size
  require every at, file in one.sightings {
    other.sightings[at] == Sighting { ..file, stamp: other.sightings[at].stamp }
      and (other.sightings[at].stamp == file.stamp or history.has_seen(file.label, file.digest))
  }

  claim history.view_of(one) == history.view_of(other)

  prove every at in 0..one.sightings.size {
    history.version_of(one.sightings[at], one) == history.version_of(other.sightings[at], other)
  }
}

// New dates on known contents add nothing to a history, even if those have no proper name.
pub proof fn known_dates_add_nothing(history: History, one: Listing, other: Listing) {
  require history.differs_in_known_dates(one, other)
  claim history.view_of(one) == history.view_of(other)
  claim history.newly_unnamed(one) == history.newly_unnamed(other)

  prove unnamed_in(one) == unnamed_in(other)

  new_dates_are_ignored(history, one, other)
}

pub proof fn known_dates_stay_known(
  earlier: History,
  later: History,
  one: Listing,
  other: Listing,
) {
  require earlier.differs_in_known_dates(one, other) and later.includes(earlier)
  claim later.differs_in_known_dates(one, other)
}
