import ./samples { file, found }

// The changes that the last of these surveys finds.
fn after(surveys: [Listing]) -> Text {
  var last_read = Map<Text, Sighting>(), seen = History.new(), changes = List<Change>()
  for survey in surveys {
    changes = take_in(edit last_read, seen, survey)
    seen.record(survey)
  }

  changes.map(change => "{change.kind} {change.path}").join(", ")
}

fn first() -> Listing { found([file("scan-14", "a", 5h)]) }

test "contents decide whether a file has changed, and dates don't" {
  expect after([first()]) == "new scan-14"
  expect after([first(), first()]) == ""
  expect after([first(), found([file("scan-14", "b", each(5h, 1h))])]) == "changed scan-14"
  expect after([first(), found([file("scan-14", "a", each(9h, 1h))])]) == "recopied scan-14"
}

test "a copy that keeps its date is noticed" {
  var again = first()
  again.sightings[0].stamp.landed += 1h
  expect after([first(), again]) == "recopied scan-14"
}

test "known contents under another name are a copy" {
  expect after([first(), found([file("scan-14-v1", "a", 1h)])])
    == "removed scan-14, recopied scan-14-v1"
}

test "a removal is reported once" {
  expect after([first(), found([])]) == "removed scan-14"
  expect after([first(), found([]), found([])]) == ""
}

test "a file that couldn't be read is compared when it can be" {
  blind = found([], [each("scan-14", "")])
  expect after([first(), blind]) == ""
  expect after([first(), blind, found([file("scan-14", "b", 5h)])]) == "changed scan-14"
}
