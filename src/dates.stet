// What two files' times can and can't say about which was made first.

// The tick of a FAT disk's clock, which is the coarsest in common use.
pub const coarsest_tick = 2s

pub type Tolerance = Duration where it >= 0s, "can't be negative"

pub data Stamp {
  modified: Moment,  // The file's date, which any program can set, by any machine's clock.
  landed: Moment,  // When this disk last changed the file (its ctime), which no copy carries over.
  read_at: Moment,  // When the survey read it.
}

// A date that's later than the file's arrival was in the future then, even if it has since passed.
pub fn Stamp.is_future(self) -> Bool {
  claim result == (@modified - @read_at > 2s or @modified - @landed > 2s)

  @modified - min(@read_at, @landed) > coarsest_tick
}

pub type DateOrder = before | after | too_close | future

pub fn compare(first: Stamp, second: Stamp, tolerance: Tolerance) -> DateOrder {
  spec is_usable = not first.is_future() and not second.is_future()
  claim (result is :future) == not is_usable
  claim (result is :before) == (is_usable and second.modified - first.modified > tolerance)
  claim (result is :after) == (is_usable and first.modified - second.modified > tolerance)

  if first.is_future() or second.is_future() { return :future }
  if second.modified - first.modified > tolerance { return :before }
  if first.modified - second.modified > tolerance { return :after }
  :too_close
}
