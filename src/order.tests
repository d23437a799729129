import ./listing { Listing, Sighting }
import ./samples { file, found, history_of }

fn scan(contents: Str, age: Duration) -> Sighting { file("scan-14", contents, age) }

fn design(age: Duration) -> Sighting { file("design-14", "d", age) }

// Orders the first two files of the last survey.
fn after(surveys: [Listing], tolerance: Tolerance = 2s) -> Order {
  seen = history_of(surveys)
  of(seen.views, seen.latest().files[0], seen.latest().files[1], 14, tolerance)
}

test "a first survey has only the dates to go by" {
  expect after([found([scan("a", 2h), design(1h)])]) == :dated_first
  expect after([found([scan("a", 1h), design(2h)])]) == :dated_later
  expect after([found([scan("a", 1h), design(1h - 2s)])]) == :too_close
  expect after([found([scan("a", -1h), design(1h)])]) == :future
  expect after([found([scan("a", 1h), design(-1h)])]) == :future
}

test "surveying again doesn't settle anything" {
  close = found([scan("a", 1h), design(1h)])
  expect after([close, close]) == :too_close
}

test "an earlier survey of the scan alone settles close and future dates" {
  age = each(1h, -1h)
  expect after([found([scan("a", age)]), found([scan("a", age), design(each(1h, -1h))])])
    == :seen_first
}

test "a survey that couldn't see whether the design was there settles nothing" {
  blind = found([scan("a", 1h)], ["design-14"])
  expect after([blind, found([scan("a", 1h), design(1h)])]) == :too_close
}

test "a design that arrives after its scan but is dated before it is in doubt" {
  expect after([found([scan("a", 1h)]), found([scan("a", 1h), design(2h)])]) == :dates_disagree
}

test "a replaced scan is later than the design, whatever its date" {
  fresh = found([scan("b", each(9h, 1h, 0s, -9h)), design(each(1h, 0s))])
  expect after([found([scan("a", 2h), design(1h)]), fresh]) == :replaced
}

test "a scan that's added beside the old one is later than the design, whatever its date" {
  both = found([file("scan-14-v2", "b", 9h), design(1h), scan("a", 2h)])
  expect after([found([scan("a", 2h), design(1h)]), both]) == :replaced
}

test "a design is good again once its own scan is back" {
  first = found([scan("a", 2h), design(1h)])
  expect after([first, found([scan("b", 0s), design(1h)]), first]) == :dated_first
}

test "an old scan that's put back outdates a design that was made without it" {
  start = [found([scan("a", 3h)]), found([scan("b", 2h)])]
  back = found([scan("a", 3h), design(1h)])
  expect after(start + [found([scan("b", 2h), design(1h)]), back]) == :replaced
  expect after(start + [back]) == :put_back
}

test "a first scan that arrives after the design isn't trusted for its old date" {
  expect after([found([design(1h)]), found([scan("a", 2h), design(1h)])]) == :arrived_late
  expect after([found([design(1h)]), found([scan("a", 0s), design(1h)])]) == :dated_later
}

test "a scan that was only unreadable didn't arrive late" {
  blind = found([design(1h)], ["scan-14"])
  expect after([blind, found([scan("a", 2h), design(1h)])]) == :dated_first
}

test "a scan that was unreadable under a new name didn't arrive late" {
  (bite, moved) = (file("scan-14-bite", "b", 3h), file("scan-14-prep", "a", 2h))
  blind = found([bite, design(1h)], ["scan-14-prep"])
  expect after([
    found([scan("a", 2h), bite]),
    found([moved, bite]),
    blind,
    found([moved, design(1h), bite]),
  ]) == :seen_first
}

test "a fresh scan that reached the disk after the new design is in doubt" {
  var fresh = scan("b", 2h), made = design(1h)
  made.stamp.landed -= 1h
  expect after([found([scan("a", 3h)]), found([fresh, made])]) == :landed_later

  // A folder that's copied whole lands in any order.
  expect after([found([fresh, made])]) == :dated_first
}

test "a wider tolerance doesn't pass a fresh scan that reached the disk after the design" {
  var made = design(1h)
  made.stamp.landed -= 5m
  expect after([found([scan("a", 3h)]), found([scan("b", 2h), made])], 10m) == :landed_later
}
