// Built-in names, and those that are easily misread.
import server/scenarios { CommandResult, write_file }
import ./helpers {
  has_line, in_lab, is_refused, put, put_crown, rename, rows, survey_and_wait, surveyed,
  surveyed_by,
}

test "a bridge named #3-#5 is stale if its middle tooth's scan is replaced" with scenarios {
  in_lab(() => {
    for tooth in 3..=5 { put("1/scan #{tooth}.stl", "scan of {tooth}", 3h) }
    put("1/design #3-#5.stl", "design", 2h)
    put("1/mill #3-#5.nc", "milling", 1h)
    _ = surveyed(" --numbering universal")
    put("1/scan #4.stl", "a fresh scan", 0s)
    expect has_line(surveyed(" --numbering universal"), "0 ready, 1 stale, 0 uncertain")
  })
}

test "a bridge named 3-5b has no clear teeth" with scenarios {
  in_lab(() => {
    write_file("jobs/1/scan-3-5.stl", "scan 1\n")
    write_file("jobs/1/mill-3-5b.nc", "mill 1\n")
    write_file("jobs/2/scan-14.3mf", "scan 2\n")
    write_file("jobs/3/scan-14.7z", "scan 3\n")
    expect survey_and_wait(" --numbering universal") == CommandResult {
      exit_code: 1,
      stdout: """
        JOB  TEETH  MARK       NEXT          WHY
        1    3+4+5  uncertain  check scan    mill-3-5b.nc has no clear tooth numbers after its stage
        2    14     uncertain  check design  tooth 14 has no design file
        3    14     uncertain  check design  tooth 14 has no design file

        This is the first survey, so it goes by dates alone.

        Not read:
          1/mill-3-5b.nc has no clear tooth numbers after its stage

        0 ready, 0 stale, 3 uncertain

        """,
    }
  })
}

test "a fresh PrepScan-14.stl outdates the design" with scenarios {
  in_lab(() => {
    put_crown("1", "14", 3h, 2h, 1h)
    _ = surveyed()
    put("1/PrepScan-14.stl", "a fresh scan", 3h)
    result = surveyed()
    why = "PrepScan-14.stl has contents that arrived after design-14.stl"
    expect has_line(result, "1 14 stale redo design {why}") and result.exit_code == 1
  })
}

test "a PrepScan is a scan, and notes and pictures are skipped" with scenarios {
  in_lab(() => {
    write_file("jobs/1/scan-14.stl", "scan 1\n")
    write_file("jobs/1/design-14.stl", "design 1\n")
    write_file("jobs/1/mill-14.nc", "mill 1\n")
    write_file("jobs/2/scan-14.stl", "scan 2\n")
    write_file("jobs/2/design-14.stl", "design 2\n")
    write_file("jobs/2/mill-14.nc", "mill 2\n")
    write_file("jobs/3/scan-14.stl", "scan 3\n")
    write_file("jobs/4/Primescan design-14.stl", "design 4\n")
    write_file("jobs/4/prep-14.stl", "prep 4\n")
    write_file("jobs/4/scanbody-14.stl", "body 4\n")
    write_file("jobs/5/UpperJawScan.stl", "arch 5\n")
    expect survey_and_wait() == CommandResult {
      exit_code: 1,
      stdout: """
        JOB  TEETH  MARK       NEXT          WHY
        1    14     uncertain  check design  scan-14.stl and design-14.stl are too close in time to order
        2    14     uncertain  check design  scan-14.stl and design-14.stl are too close in time to order
        3    14     uncertain  check design  tooth 14 has no design file
        4    14     uncertain  check scan    tooth 14 has no scan file

        This is the first survey, so it goes by dates alone.

        Not read:
          5/UpperJawScan.stl has no clear tooth numbers after its stage

        Skipped:
          4/prep-14.stl names no stage
          4/scanbody-14.stl names no stage

        0 ready, 0 stale, 4 uncertain

        """,
    }

    write_file("jobs/1/PrepScan-14.stl", "fresh scan 1\n")
    write_file("jobs/2/design-14-notes.txt", "shade A2\n")
    write_file("jobs/2/notes.txt", "due Friday\n")
    write_file("jobs/2/scan-14.JPG", "photo\n")
    write_file("jobs/2/scans/upper.png", "preview\n")
    write_file("jobs/3/design-14.stl", "design 3\n")
    write_file("jobs/3/mill-14-instructions.txt", "use zirconia\n")
    expect survey_and_wait() == CommandResult {
      exit_code: 1,
      stdout: """
        JOB  TEETH  MARK       NEXT           WHY
        1    14     stale      redo design    PrepScan-14.stl has contents that arrived after design-14.stl
        2    14     uncertain  check design   scan-14.stl and design-14.stl are too close in time to order
        3    14     uncertain  check milling  tooth 14 has no milling file
        4    14     uncertain  check scan     tooth 14 has no scan file

        Since the last survey:
          new       1/PrepScan-14.stl
          new       3/design-14.stl

        Not read:
          5/UpperJawScan.stl has no clear tooth numbers after its stage

        Skipped:
          2/design-14-notes.txt is a note or a picture
          2/notes.txt names no stage
          2/scan-14.JPG is a note or a picture
          2/scans/upper.png is a note or a picture
          3/mill-14-instructions.txt is a note or a picture
          4/prep-14.stl names no stage
          4/scanbody-14.stl names no stage

        0 ready, 1 stale, 3 uncertain

        """,
    }
  })
}

test "milling instructions are no milling file" with scenarios {
  in_lab(() => {
    put("1/scan-14.stl", "scan", 3h)
    put("1/design-14.stl", "design", 2h)
    put("1/mill-14-instructions.txt", "use zirconia", 1h)
    expect has_line(surveyed(), "1 14 uncertain check milling tooth 14 has no milling file")
  })
}

test "a fresh scan that's named for Mill Street Dental doesn't pass for later work" with scenarios {
  in_lab(() => {
    put_crown("1", "14", 3h, 2h, 1h)
    _ = surveyed()
    name = each(
      "Mill Street Dental rescan-14.stl",
      "Mill Street Dental scans/14.stl",
      "Smile Design rescan-14.stl",
    )

    put("1/{name}", "a fresh scan", 0s)
    result = if each(false, true) { surveyed_by([]) } else { surveyed(" --job 1") }
    expect rows(result) == ["1 14 uncertain check scan {name} names more than one stage"]
    expect has_line(result, "1/{name} names more than one stage") and result.exit_code == 1

    rename("jobs/1/{name}", "jobs/1/rescan-14.stl")
    why = "rescan-14.stl has contents that arrived after design-14.stl"
    expect rows(surveyed_by([])) == ["1 14 stale redo design {why}"]
  })
}

test "a fresh scan14v2.stl isn't skipped, and nor is one with an unusual space" with scenarios {
  in_lab(() => {
    put_crown("1", "14", 3h, 2h, 1h)
    _ = surveyed()
    name = each("scan14v2.stl", "rescan14b.stl", "rescan\u{a0}14.stl", "rescan\u{3000}14.stl")
    put("1/{name}", "a fresh scan", 0s)
    row = if name.is_ascii() {
      "1 14 uncertain check scan {name} has no clear tooth numbers after its stage"
    } else {
      "1 14 stale redo design {name} has contents that arrived after design-14.stl"
    }

    result = surveyed(" --job 1")
    expect rows(result) == [row] and result.exit_code == 1
  })
}

test "a fresh scan of three teeth leaves none of them ready, however it's named" with scenarios {
  in_lab(() => {
    for tooth in 14..=16 { put_crown("1", "{tooth}", 3h, 2h, 1h) }
    _ = surveyed()
    (name, totals) = each(
      ("rescan-14-thru-16.stl", "0 ready, 3 stale, 0 uncertain"),
      ("rescan 14 to16.stl", "0 ready, 0 stale, 3 uncertain"),
      ("rescan-14-prep15.stl", "0 ready, 0 stale, 3 uncertain"),
    )

    put("1/{name}", "a fresh scan", 0s)
    expect has_line(surveyed(), totals)
  })
}

test "names with two stages, stuck digits, odd spaces and range words lose no scan" with scenarios {
  in_lab(() => {
    write_file("jobs/1/Mill Street Dental scans/14.stl", "a\n")
    write_file("jobs/1/Smile Design PrepScan-14.stl", "b\n")
    write_file("jobs/1/scan-14 for design.pdf", "c\n")
    write_file("jobs/2/Primescan design-14.stl", "d\n")
    write_file("jobs/3/scan14v2.stl", "f\n")
    write_file("jobs/3/rescan14b.stl", "g\n")
    write_file("jobs/4/rescan\u{a0}14.stl", "h\n")
    write_file("jobs/5/rescan-14-thru-16.stl", "i\n")
    write_file("jobs/6/rescan 14 to16.stl", "j\n")
    write_file("jobs/6/rescan-14-prep15.stl", "k\n")
    write_file("jobs/7/designs/scan-14 rescan.stl", "e\n")
    expect survey_and_wait() == CommandResult {
      exit_code: 1,
      stdout: """
        JOB  TEETH     MARK       NEXT          WHY
        2    14        uncertain  check scan    tooth 14 has no scan file
        4    14        uncertain  check design  tooth 14 has no design file
        5    14+15+16  uncertain  check design  tooth 14 has no design file
                                                tooth 15 has no design file
                                                tooth 16 has no design file
        7    14        uncertain  check design  tooth 14 has no design file

        This is the first survey, so it goes by dates alone.

        Not read:
          1/Mill Street Dental scans/14.stl names more than one stage
          1/Smile Design PrepScan-14.stl names more than one stage
          3/rescan14b.stl has no clear tooth numbers after its stage
          3/scan14v2.stl has no clear tooth numbers after its stage
          6/rescan 14 to16.stl has no clear tooth numbers after its stage
          6/rescan-14-prep15.stl has no clear tooth numbers after its stage

        Skipped:
          1/scan-14 for design.pdf is a note or a picture

        0 ready, 0 stale, 4 uncertain

        """,
    }
  })
}

test "with universal numbers, range words, shades and odd spaces lose no scan" with scenarios {
  in_lab(() => {
    write_file("jobs/1/scan_3_through_5.stl", "a\n")
    write_file("jobs/2/scan-14-A2-v12.stl", "b\n")
    write_file("jobs/3/scan-3-to5.stl", "c\n")
    write_file("jobs/4/scan\u{3000}14.mp4", "d\n")
    expect survey_and_wait(" --numbering universal") == CommandResult {
      exit_code: 1,
      stdout: """
        JOB  TEETH  MARK       NEXT          WHY
        1    3+4+5  uncertain  check design  tooth 3 has no design file
                                             tooth 4 has no design file
                                             tooth 5 has no design file
        2    14     uncertain  check design  tooth 14 has no design file
        4    14     uncertain  check design  tooth 14 has no design file

        This is the first survey, so it goes by dates alone.

        Not read:
          3/scan-3-to5.stl has no clear tooth numbers after its stage

        0 ready, 0 stale, 3 uncertain

        """,
    }
  })
}

test "ranges and lists of teeth are read, and then a damaged memory is refused" with scenarios {
  in_lab(() => {
    write_file("jobs/1/scans/12-21.stl", "a\n")
    write_file("jobs/2/Scan_14+16 (2).PLY", "b\n")
    write_file("jobs/3/scan-14-44.stl", "c\n")
    write_file("jobs/.trash/scan-14.stl", "d\n")
    expect survey_and_wait() == CommandResult {
      exit_code: 1,
      stdout: """
        JOB  TEETH     MARK       NEXT          WHY
        1    11+12+21  uncertain  check design  tooth 11 has no design file
                                                tooth 12 has no design file
                                                tooth 21 has no design file
        2    14+16     uncertain  check design  tooth 14 has no design file
                                                tooth 16 has no design file

        This is the first survey, so it goes by dates alone.

        Not read:
          3/scan-14-44.stl has no clear tooth numbers after its stage

        0 ready, 0 stale, 2 uncertain

        """,
    }

    write_file("memory/surveys", "junk\n")
    expect is_refused(survey_and_wait(), "damaged")
  })
}
