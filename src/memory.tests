import ./samples { file, found }

fn sample() -> Memory {
  var memory = Memory {}
  _ = memory.record("1", found([file("scan-14", "a", 1h)], ["design-14"]))
  memory
}

test "a memory reads back, whatever its dates" {
  var scan = file("scan-14", "a", 0s), memory = sample()
  scan.stamp.modified = Moment.from_seconds(each(-576_460_752_303, -1, 576_460_752_303))
  _ = memory.record("2", found([scan]))
  expect decode(encode(memory)) == memory
}

test "a change to any byte, or a cut at any byte, is noticed" {
  saved = encode(sample())
  for at in 0..saved.size {
    var flipped = copy saved
    flipped[at] ^= 1
    expect decode(flipped) is none
    expect decode(saved[..at]) is none
  }
}

// The remembered jobs, after jobs 1 and 2 had these scans, and then `now` was found.
fn names_after(scans: [Str; 2], now: [(Text, Listing)]) -> List<Text> {
  var memory = Memory {}
  for at, scan in scans {
    _ = memory.record("{at + 1}", found([
      file("scan-14", scan, 2h),
      file("design-14", "stock {at}", 1h),
    ]))
  }

  memory.follow_renames(Map.of_pairs(copy now))
  memory.jobs.keys().sorted()
}

test "a new folder takes over only from the one departed job whose scan it has" {
  same_scan = found([file("scan-14", "a", 0s)])
  expect names_after(["a", "b"], [("new", same_scan)]) == ["2", "new"]
  expect names_after(["a", "b"], [("new", same_scan), ("1", same_scan)]) == ["1", "2"]
  expect names_after(["a", "b"], [("x", same_scan), ("y", same_scan)]) == ["2", "x", "y"]
  expect names_after(["a", "a"], [("new", same_scan)]) == ["1", "2"]
  expect names_after(["a", "b"], [("new", found([file("design-14", "stock 0", 1h)]))]) == ["1", "2"]
}
