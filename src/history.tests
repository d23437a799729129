import ./samples { file, found, history_of, now }

fn dates(seen: History) -> List<Moment> {
  seen.latest().files.map(f => f.first_labeled.stamp.modified)
}

test "a new date on unchanged contents leaves the history as it was" {
  first = found([file("scan-14", "a", 5h)])
  touched = found([file("scan-14", "a", each(0s, 9h, -9h))])
  expect history_of([first, touched]) == history_of([first])
}

test "changed contents have a date of their own" {
  seen = history_of([found([file("scan-14", "a", 5h)]), found([file("scan-14", "b", 1h)])])
  expect dates(seen) == [now - 1h]
}

test "contents keep their first date through a rename, an absence or a replacement" {
  meanwhile = each(found([]), found([], ["scan-14"]), found([file("scan-14", "b", 2h)]))
  again = found([file(each("scan-14", "old/scan-14-v1", "scan-14-16"), "a", 0s)])
  expect dates(history_of([found([file("scan-14", "a", 5h)]), meanwhile, again])) == [now - 5h]
}

test "the same contents for another tooth or stage are new" {
  other = found([file(each("scan-15", "design-14"), "a", 1h)])
  expect dates(history_of([found([file("scan-14", "a", 5h)]), other])) == [now - 1h]
}

test "contents that are named for another tooth keep their first date" {
  first = found([file("scan-14", "a", 5h)])
  for (path, age) in [("scan-15", 5h), ("design-14", 1h)] {
    [later] =
      history_of([first, found([file(path, "a", 1h)])]).latest().files else panic("one file")
    expect later.first_seen().stamp.modified == now - age
  }
}

test "copies that are first seen together share the oldest date" {
  seen = history_of([found([file("scan-14 (2)", "a", 1h), file("scan-14", "a", 5h)])])
  expect dates(seen) == [now - 5h, now - 5h]
}

test "the three ways to ask about an unread path differ as the table in unread.stet says" {
  view = View {
    unread: ["scan-14", "closed", "scan-upper", "mill-14.part"],
    unnamed: [
      Unnamed { path: "scan-upper", digest: file("scan-14", "a", 0s).digest },
      Unnamed { path: "jaw", digest: none },
    ],
  }

  (path, answers) = each(
    ("scan-14", [true, true, true]),
    ("closed/scan-14", [true, true, true]),
    ("scan-upper", [true, false, false]),
    ("jaw", [false, true, true]),
    ("mill-14", [false, false, true]),
    ("design-14", [false, false, false]),
  )

  expect [
    view.has_gap_at(path),
    view.failed_to_read(path),
    view.failed_to_read_or_has_partial(path),
  ] == answers
}
