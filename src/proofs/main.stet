part of main

// Two surveys that differ only in the dates of known contents, in any folders, renamed or not, give
// each folder the same crowns with the same findings, and leave it the same history. Nothing calls
// this, but a lemma can't use `take_in`, which edits its argument.
pub fn new_dates_change_no_mark(
  known: Memory,
  one: Survey,
  other: Survey,
  tolerance: Tolerance,
) -> ProofOnly<Bool> {
  proved require one.jobs.keys() == other.jobs.keys() and one.scope == other.scope
  proved require every name, listing in one.jobs {
    other.jobs.get(name) is some(redated)
      and inherited(known, one, name).differs_in_known_dates(listing, redated)
  }

  claim result

  var first = copy known, second = copy known
  (outcome, redated) = (take_in(edit first, one, tolerance), take_in(edit second, other, tolerance))
  prove every name, listing in one.jobs { listing.undated() == other.jobs[name].undated() }
  proof renames.dates_give_no_clues(one.jobs, other.jobs, one.scope)
  spec clues = Clues(one.jobs, one.scope)
  prove identical(clues, Clues(other.jobs, other.scope))
  spec followed = renames.followed(known, clues)
  prove every name, listing in one.jobs {
    followed.history_of(name).differs_in_known_dates(listing, other.jobs[name])
  } by {
    history.known_dates_stay_known(
      inherited(known, one, name),
      followed.history_of(name),
      listing,
      other.jobs[name],
    )
  }

  prove every name, listing in one.jobs {
    identical(first.history_of(name), second.history_of(name))
  } by {
    memory.new_dates_leave_no_trace(followed.history_of(name), listing, other.jobs[name])
  }

  prove every name: Text { identical(first.history_of(name), second.history_of(name)) }
  prove first.has_names_of(second)
  prove every name: Text {
    every these: List<Relative> {
      every those: List<Relative> {
        if related.are_relatives(first, name, these)
            and related.are_relatives(second, name, those) {
          identical(these, those)
        }
      }
    }
  } by {
    related.same_relatives(first, second, name, these, those)
  }

  spec is_alike = every name, _ in one.jobs {
    identical(first.history_of(name), second.history_of(name)) and any job in outcome.jobs {
      any twin in redated.jobs {
        job.name == name and twin.name == name and job.crowns == twin.crowns
      }
    }
  }

  proof_only(is_alike)
}
