part of memory

// What `Job.record` makes of a history, for claims that compare two surveys.
fn recorded(take history: History, found: Listing) -> History {
  var next = recognized(history, found.undated())
  next.record(found)
  next
}

fn recognized(take history: History, found: Undated) -> History {
  claim result.includes(old history)

  proper_names.recognize(edit history, found)
  history
}

pub proof fn new_dates_leave_no_trace(before: History, one: Listing, other: Listing) {
  require before.differs_in_known_dates(one, other)
  claim if recorded(before, one) returns first and recorded(before, other) returns second {
    identical(first, second)
  }

  prove one.undated() == other.undated()

  if recognized(before, one.undated()) returns named {
    history.known_dates_add_nothing(named, one, other)
  }
}

pub proof fn keeping_carries_over(first: Memory, second: Memory, third: Memory) {
  require second.keeps(first) and third.keeps(second)
  claim third.keeps(first)
}
