import ./listing { Listing, Sighting }
import ./samples { file, found, history_of, row_of }

// Each crown's teeth, mark and step, after these surveys.
fn marks(surveys: [Listing]) -> Text {
  gaps = surveys.last()?.gaps else panic("no survey")
  crowns = Evidence { history: history_of(surveys), gaps, tolerance: 2s }.crowns()
  crowns.map(row_of).join(", ")
}

fn scan() -> Sighting { file("scan-14", "s", 9h) }

fn design() -> Sighting { file("design-14", "d", 8h) }

fn mill() -> Sighting { file("mill-14", "m", 7h) }

fn finished() -> Listing { found([scan(), design(), mill()]) }

test "a fresh scan is worked through, step by step" {
  (scan2, design2) = (file("scan-14", "s2", 3h), file("design-14", "d2", 2h))
  var surveys: List<Listing> = [finished()]
  expect marks(surveys) == "14 ready"
  surveys.push(found([scan2, design(), mill()]))
  expect marks(surveys) == "14 stale design"
  surveys.push(found([scan2, design2, mill()]))
  expect marks(surveys) == "14 stale milling"
  surveys.push(found([scan2, design2, file("mill-14", "m2", 1h)]))
  expect marks(surveys) == "14 ready"
}

test "milling again from the old design doesn't help" {
  redone = found([file("scan-14", "s2", 3h), design(), file("mill-14", "m2", 1h)])
  expect marks([finished(), redone]) == "14 stale design"
}

test "a bridge is stale if any of its scans is replaced, and its neighbor isn't" {
  var files: List<Sighting> = [
    file("scan-14", "a", 9h),
    file("scan-15", "b", 9h),
    file("scan-16", "c", 9h),
    file("design-14-16", "d", 8h),
    file("mill-14-16", "m", 7h),
    file("scan-17", "a", 9h),
    file("design-17", "d", 8h),
    file("mill-17", "m", 7h),
  ]

  first = found(files)
  expect marks([first]) == "14+15+16 ready, 17 ready"
  at = each(0..3)
  files[at] = file(files[at].path, "fresh", each(99h, 9h, -9h))
  expect marks([first, found(files)]) == "14+15+16 stale design, 17 ready"
}

test "a crown depends on every scan of the design that it was milled from" {
  rest = [scan(), file("design-14+15", "d", 8h), mill(), file("mill-15", "m", 7h)]
  expect marks([found(rest + [file("scan-15", "b", 1h)])]) == "14 stale design, 15 stale design"
  expect marks([found(rest, ["scan-15"])]) == "14 uncertain scan, 15 uncertain scan"
}

test "a scan of a whole arch makes no crowns of the other teeth" {
  expect marks([found([file("scan-18-28", "s", 9h), design(), mill()])]) == "14 ready"
}

test "a crown that lacks a step is uncertain there, unless it's stale" {
  expect marks([found([])]) == ""
  expect marks([found([scan()])]) == "14 uncertain design"
  expect marks([found([scan(), design()])]) == "14 uncertain milling"
  expect marks([found([design(), mill()])]) == "14 uncertain scan"
  expect marks([found([file("scan-14", "s", 1h), each(design(), mill())])]) == "14 stale design"
}

test "a step that's surely stale is named before an earlier one that's only in doubt" {
  close = found([scan(), file("design-14", "d", 9h), file("mill-14", "m", 10h)])
  expect marks([close]) == "14 stale milling"
}

test "old scans and designs may be kept or cleared away, but an old milling file is reported" {
  redone = [
    file("scan-14-v2", "s2", 3h),
    file("design-14-v2", "d2", 2h),
    file("mill-14-v2", "m2", 1h),
  ]
  kept = found(redone + [scan(), design()])
  expect marks([finished(), kept]) == "14 ready"
  expect marks([finished(), kept, found(redone)]) == "14 ready"
  expect marks([finished(), found(redone + [mill()])]) == "14 stale milling"
}

test "an old design stays passed over while the newest can't be read" {
  rest = [file("scan-14", "s2", 3h), design(), file("mill-14", "m2", 1h)]
  redone: List<Listing> = [finished(), found(rest + [file("design-14-v2", "d2", 2h)])]
  locked = found(rest, ["design-14-v2"])
  expect marks(redone) == "14 ready"
  expect marks(redone + [locked]) == "14 uncertain design"

  // Once the newest has been removed, another file of its name doesn't stand in for it.
  expect marks(redone + [found(rest), locked]) == "14 stale design"
}

test "a note about a stale design doesn't pass for a new design" {
  old_design = file("design-14.stl", "d", 8h)
  later = [
    file("scan-14", "s2", 3h),
    file("design-14-notes.xml", "n", 2h),
    file("mill-14", "m2", 1h),
  ]
  expect marks([found([scan(), old_design]), found(later + [old_design])]) == "14 stale design"
}

test "a new design that gets its extension later passes the old one over" {
  (old_design, fresh) = (file("design-14.stl", "d", 8h), file("scan-14", "s2", 3h))
  saved = found([fresh, old_design, file("design-14-v2", "d2", 2h)])
  renamed = [fresh, old_design, file("design-14-v2.stl", "d2", 2h), file("mill-14", "m2", 1h)]
  expect marks([found([scan(), old_design]), saved, found(renamed)]) == "14 ready"
}

test "whatever they were called before, an old design gives way to one of its own extension" {
  (old_first, new_first) = (each("", ".stl", ".tmp"), each("", ".stl", ".tmp"))
  (old_now, new_now) = (each("", ".stl", ".bak"), each("", ".STL", ".xml"))
  (fresh, milled) = (file("scan-14", "s2", 3h), file("mill-14", "m2", 1h))
  old_design = file("design-14{old_first}", "d", 8h)
  mark = marks([
    found([scan(), old_design]),
    found([fresh, old_design, file("design-14-v2{new_first}", "d2", 2h)]),
    found([
      fresh,
      file("design-14{old_now}", "d", 8h),
      file("design-14-v2{new_now}", "d2", 2h),
      milled,
    ]),
  ])

  // Nor does renaming bring back a design that has been passed over.
  is_alike = old_now == new_now.lower_ascii() or old_first == new_first
  expect mark == if is_alike { "14 ready" } else { "14 stale design" }
}

test "work is in doubt once the newest scan that it may be from is removed" {
  both = found([file("scan-14-v0", "old", 20h), scan(), design(), mill()])
  expect marks([both, found([file("scan-14-v0", "old", 20h), design(), mill()])])
    == "14 uncertain design"
}

test "a removed scan leaves a doubt even if a survey couldn't read it, or the work" {
  old_scan = file("scan-14-v0", "old", 20h)
  rest = [old_scan, design(), mill()]
  locked = found(rest, ["scan-14"])
  expect marks([found([old_scan, scan()]), locked, found(rest)]) == "14 uncertain design"
  expect marks([locked, found(rest + [scan()]), found(rest)]) == "14 uncertain design"

  // Work that couldn't be read yet may be from any scan that was there meanwhile.
  unfinished = found([old_scan, scan()], [each("design-14", "design-14.part")])
  expect marks([unfinished, found(rest)]) == "14 uncertain design"

  // A file that could never be read, such as an abandoned download, leaves no doubt behind.
  expect marks([found([old_scan]), locked, found(rest)]) == "14 ready"
}

test "a gap makes its own crowns uncertain, and hides no staleness" {
  expect marks([finished(), found([scan(), mill()], ["design-14"])]) == "14 uncertain design"
  expect marks([finished(), found([], [""])]) == "14 uncertain scan"
  expect marks([found([scan(), design(), mill()], ["scan-21"])]) == "14 ready, 21 uncertain scan"

  fresh = found([file("scan-14", "s2", 99h), design(), mill()], ["scan-14-bite"])
  expect marks([finished(), fresh]) == "14 stale design"
}

test "work that's stale stays so, though its input also arrived while it couldn't be read" {
  writing = found([scan(), design()], ["mill-14"])
  expect marks([writing, found([scan(), file("design-14", "d2", 1h), mill()])])
    == "14 stale milling"
}

test "unread work is doubted only by a survey that saw today's input missing meanwhile" {
  (writing, fresh) = (found([scan(), design()], ["mill-14"]), file("design-14", "d2", 8h))
  done = found([scan(), fresh, mill()])
  expect marks([writing, done]) == "14 uncertain milling"
  expect marks([writing, found([scan(), fresh]), done]) == "14 ready"
  expect marks([found([scan(), design()], ["mill-14-v0"]), done]) == "14 ready"
  expect marks([found([scan()], ["mill-14"]), done]) == "14 ready"
  expect marks([
    found([scan(), file("design-14-v0", "d", 9h - 1m)], ["design-14", "mill-14"]),
    done,
  ]) == "14 ready"
}

test "an older copy of the finished work doesn't lift the doubt about unread work" {
  done = [scan(), file("design-14", "d2", 8h), file("mill-14-copy", "m", 7h + 1m), mill()]
  expect marks([found([scan(), design()], ["mill-14"]), found(done)]) == "14 uncertain milling"
}
