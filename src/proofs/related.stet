part of related

// A job's relatives depend on nothing in the memory but the histories and its own former names.
pub proof fn same_relatives(
  one: Memory,
  other: Memory,
  name: Text,
  these: [Relative],
  those: [Relative],
) {
  require every job: Text { identical(one.history_of(job), other.history_of(job)) }
  require every job: Text { one.was_called(name, job) == other.was_called(name, job) }
  require are_relatives(one, name, these) and are_relatives(other, name, those)
  claim identical(these, those)

  same_members_sorted(these, those, (first, second) => first.name < second.name)
}
