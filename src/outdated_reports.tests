// Whole reports on outdated work that's easily taken for ready. The files that are written together
// are too close in time to order.
import server/scenarios { CommandResult, write_file }
import ./end_to_end/helpers { in_lab, survey_and_wait }

test "work whose input arrived while it couldn't be read is doubted, and so is a renumbered copy"
    with scenarios {
  in_lab(() => {
    write_file("jobs/1/scan-14.stl", "scan 1\n")
    write_file("jobs/2/scan-14.stl", "scan 2\n")
    write_file("jobs/3/scan-14.stl", "scan 3\n")
    write_file("jobs/3/design-14.stl", "design 3\n")
    write_file("jobs/3/mill-14.nc", "mill 3\n")
    write_file("jobs/5/scan-14.stl", "scan 5\n")
    expect survey_and_wait() == CommandResult {
      exit_code: 1,
      stdout: """
        JOB  TEETH  MARK       NEXT          WHY
        1    14     uncertain  check design  tooth 14 has no design file
        2    14     uncertain  check design  tooth 14 has no design file
        3    14     uncertain  check design  scan-14.stl and design-14.stl are too close in time to order
        5    14     uncertain  check design  tooth 14 has no design file

        This is the first survey, so it goes by dates alone.

        0 ready, 0 stale, 4 uncertain

        """,
    }

    write_file("jobs/1/design-14.stl", "design 1\n")
    write_file("jobs/2/design-14.stl", "")
    write_file("jobs/3/scan-14.stl", "fresh scan 3\n")
    write_file("jobs/4/scan-24.stl", "fresh scan 3\n")
    write_file("jobs/5/design-14.stl", "design 5\n")
    expect survey_and_wait() == CommandResult {
      exit_code: 1,
      stdout: """
        JOB  TEETH  MARK       NEXT           WHY
        1    14     uncertain  check milling  tooth 14 has no milling file
        2    14     uncertain  check design   design-14.stl is empty
        3    14     stale      redo design    scan-14.stl has contents that arrived after design-14.stl
        4    24     uncertain  check design   tooth 24 has no design file
        5    14     uncertain  check milling  tooth 14 has no milling file

        Since the last survey:
          new       1/design-14.stl
          changed   3/scan-14.stl
          new       4/scan-24.stl
          new       5/design-14.stl

        Not read:
          2/design-14.stl is empty

        0 ready, 1 stale, 4 uncertain

        """,
    }

    write_file("jobs/1/mill-14.nc", "")
    write_file("jobs/2/scan-14.stl", "fresh scan 2\n")
    write_file("jobs/4/design-24.stl", "design 3\n")
    write_file("jobs/5/mill-14.nc", "")
    expect survey_and_wait() == CommandResult {
      exit_code: 1,
      stdout: """
        JOB  TEETH  MARK       NEXT           WHY
        1    14     uncertain  check milling  mill-14.nc is empty
        2    14     uncertain  check design   design-14.stl is empty
        3    14     stale      redo design    scan-14.stl has contents that arrived after design-14.stl
        4    24     uncertain  check design   scan-24.stl wasn't there when design-24.stl was seen in job 3
        5    14     uncertain  check milling  mill-14.nc is empty

        Since the last survey:
          changed   2/scan-14.stl
          new       4/design-24.stl

        Not read:
          1/mill-14.nc is empty
          2/design-14.stl is empty
          5/mill-14.nc is empty

        0 ready, 1 stale, 4 uncertain

        """,
    }

    write_file("jobs/1/design-14.stl", "fresh design 1\n")
    write_file("jobs/2/design-14.stl", "design 2\n")
    write_file("jobs/4/mill-24.nc", "mill 3\n")
    write_file("jobs/5/mill-14.nc", "mill 5\n")
    expect survey_and_wait() == CommandResult {
      exit_code: 1,
      stdout: """
        JOB  TEETH  MARK       NEXT           WHY
        1    14     uncertain  check milling  mill-14.nc is empty
        2    14     uncertain  check design   scan-14.stl arrived while design-14.stl couldn't be read
        3    14     stale      redo design    scan-14.stl has contents that arrived after design-14.stl
        4    24     uncertain  check design   scan-24.stl wasn't there when design-24.stl was seen in job 3
        5    14     ready

        Since the last survey:
          changed   1/design-14.stl
          new       2/design-14.stl
          new       4/mill-24.nc
          new       5/mill-14.nc

        Not read:
          1/mill-14.nc is empty

        1 ready, 1 stale, 3 uncertain

        """,
    }

    write_file("jobs/1/mill-14.nc", "mill 1\n")
    expect survey_and_wait(" --job 1") == CommandResult {
      exit_code: 1,
      stdout: """
        JOB  TEETH  MARK       NEXT           WHY
        1    14     uncertain  check milling  design-14.stl arrived while mill-14.nc couldn't be read

        Since the last survey:
          new       1/mill-14.nc

        0 ready, 0 stale, 1 uncertain

        """,
    }

    write_file("jobs/1/mill-14.nc", "redone mill 1\n")
    write_file("jobs/2/mill-14.nc", "mill 2\n")
    write_file("jobs/5/Mill Street Dental rescan-14.stl", "fresh scan 5\n")
    expect survey_and_wait() == CommandResult {
      exit_code: 1,
      stdout: """
        JOB  TEETH  MARK       NEXT          WHY
        1    14     ready
        2    14     uncertain  check design  scan-14.stl arrived while design-14.stl couldn't be read
        3    14     stale      redo design   scan-14.stl has contents that arrived after design-14.stl
        4    24     uncertain  check design  scan-24.stl wasn't there when design-24.stl was seen in job 3
        5    14     uncertain  check scan    Mill Street Dental rescan-14.stl names more than one stage

        Since the last survey:
          changed   1/mill-14.nc
          new       2/mill-14.nc

        Not read:
          5/Mill Street Dental rescan-14.stl names more than one stage

        1 ready, 1 stale, 3 uncertain

        """,
    }
  })
}

test "names with two stages, stuck digits, odd spaces and range words lose no scan" with scenarios {
  in_lab(() => {
    write_file("jobs/1/Mill Street Dental scans/14.stl", "a\n")
    write_file("jobs/1/Smile Design PrepScan-14.stl", "b\n")
    write_file("jobs/1/scan-14 for design.pdf", "c\n")
    write_file("jobs/2/Primescan design-14.stl", "d\n")
    write_file("jobs/3/scan14v2.stl", "f\n")
    write_file("jobs/3/rescan14b.stl", "g\n")
    write_file("jobs/4/rescan\u{a0}14.stl", "h\n")
    write_file("jobs/5/rescan-14-thru-16.stl", "i\n")
    write_file("jobs/6/rescan 14 to16.stl", "j\n")
    write_file("jobs/6/rescan-14-prep15.stl", "k\n")
    write_file("jobs/7/designs/scan-14 rescan.stl", "e\n")
    expect survey_and_wait() == CommandResult {
      exit_code: 1,
      stdout: """
        JOB  TEETH     MARK       NEXT          WHY
        2    14        uncertain  check scan    tooth 14 has no scan file
        4    14        uncertain  check design  tooth 14 has no design file
        5    14+15+16  uncertain  check design  tooth 14 has no design file
                                                tooth 15 has no design file
                                                tooth 16 has no design file
        7    14        uncertain  check design  tooth 14 has no design file

        This is the first survey, so it goes by dates alone.

        Not read:
          1/Mill Street Dental scans/14.stl names more than one stage
          1/Smile Design PrepScan-14.stl names more than one stage
          3/rescan14b.stl has no clear tooth numbers after its stage
          3/scan14v2.stl has no clear tooth numbers after its stage
          6/rescan 14 to16.stl has no clear tooth numbers after its stage
          6/rescan-14-prep15.stl has no clear tooth numbers after its stage

        Skipped:
          1/scan-14 for design.pdf is a note or a picture

        0 ready, 0 stale, 4 uncertain

        """,
    }
  })
}

test "so it is with universal numbers" with scenarios {
  in_lab(() => {
    write_file("jobs/1/scan_3_through_5.stl", "a\n")
    write_file("jobs/2/scan-14-A2-v12.stl", "b\n")
    write_file("jobs/3/scan-3-to5.stl", "c\n")
    write_file("jobs/4/scan\u{3000}14.mp4", "d\n")
    expect survey_and_wait(" --numbering universal") == CommandResult {
      exit_code: 1,
      stdout: """
        JOB  TEETH  MARK       NEXT          WHY
        1    3+4+5  uncertain  check design  tooth 3 has no design file
                                             tooth 4 has no design file
                                             tooth 5 has no design file
        2    14     uncertain  check design  tooth 14 has no design file
        4    14     uncertain  check design  tooth 14 has no design file

        This is the first survey, so it goes by dates alone.

        Not read:
          3/scan-3-to5.stl has no clear tooth numbers after its stage

        0 ready, 0 stale, 3 uncertain

        """,
    }
  })
}
