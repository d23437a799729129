import ./samples { file, found }

fn sample() -> Memory {
  var memory = Memory {}
  _ = memory.record("1", found([file("scan-14", "a", 1h)], ["design-14"]))
  memory
}

test "a job departs even if none of its files could be read" {
  var memory = Memory {}
  _ = memory.record("unread", found([], ["scan-14"]))
  _ = memory.record("empty", found([]))
  expect memory.departed(Map()) == ["unread"]
}

test "a memory reads back, whatever its dates" {
  var scan = file("scan-14", "a", 0s), memory = sample()
  scan.stamp.modified = Moment.from_seconds(each(-576_460_752_303, -1, 576_460_752_303))
  _ = memory.record("2", found([scan]))
  expect decode(encode(memory)) == memory
}

test "a change to any byte, or a cut at any byte, is noticed" {
  saved = encode(sample())
  for at in 0..saved.size {
    var flipped = copy saved
    flipped[at] ^= 1
    expect decode(flipped) is none
    expect decode(saved[..at]) is none
  }
}
