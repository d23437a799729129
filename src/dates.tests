const noon = Moment.from_seconds(1_800_000_000)

fn dated(offset: Duration) -> Stamp {
  Stamp { modified: noon + offset, landed: noon, read_at: noon }
}

test "times are ordered only if they differ by more than the tolerance" {
  expect compare(dated(-2001ms), dated(0s), 2s) == :before
  expect compare(dated(0s), dated(-2001ms), 2s) == :after
  expect compare(dated(each(-2s, 0s)), dated(each(-2s, 0s)), 2s) == :too_close
  expect compare(dated(0s), dated(0s), 0s) == :too_close
}

test "a future date orders nothing" {
  future = dated(each(3s, 24h, 1_000_000h))
  expect compare(dated(-1h), future, 2s) == :future
  expect compare(future, dated(-1h), 2s) == :future
}

test "a date that was in the future when the file landed isn't trusted once it has passed" {
  expect Stamp { modified: noon + 1h, landed: noon, read_at: noon + 24h }.is_future()
}

test "a file server whose clock is ahead gives future dates" {
  expect Stamp { modified: noon + 1h, landed: noon + 1h, read_at: noon }.is_future()
}
