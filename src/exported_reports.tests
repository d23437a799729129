// Whole reports on files that are named as a lab's equipment exports them.
import server/scenarios { CommandResult, write_file }
import ./end_to_end/helpers { in_lab, is_refused, survey_and_wait }

const rules = [
  `# Our exports`,
  `ignore old/*`,
  `ignore *.dcm`,
  "",
  `upper  *-UpperJaw.*`,
  `lower  *-LowerJaw.* `,
  `scan   prep {teeth}.ply`,
  `design *-{teeth}-*_cad.stl`,
  `mill   *-{teeth}.nc`,
  "",
]

test "exported files are followed from the jaws to a fresh scan" with scenarios {
  in_lab(() => {
    write_file("names.txt", rules.join("\r\n"))
    write_file("jobs/12/00012-UpperJaw.stl", "upper 12\n")
    write_file("jobs/12/00012-LowerJaw.stl", "lower 12\n")
    write_file("jobs/12/00012-UpperJaw.png", "preview\n")
    write_file("jobs/12/ct/001.dcm", "slice\n")
    write_file("jobs/13/2027-01-04_00013-003-lowerjaw.STL", "lower 13\n")
    write_file("jobs/14/prep 21.ply", "prep 14\n")
    expect survey_and_wait(" --names names.txt") == CommandResult {
      exit_code: 1,
      stdout: """
        JOB  TEETH  MARK       NEXT          WHY
        12   upper  uncertain  check design  the upper jaw has no design file
        12   lower  uncertain  check design  the lower jaw has no design file
        13   lower  uncertain  check design  the lower jaw has no design file
        14   21     uncertain  check design  tooth 21 has no design file

        This is the first survey, so it goes by dates alone.

        Skipped:
          12/00012-UpperJaw.png is a note or a picture

        0 ready, 0 stale, 4 uncertain

        """,
    }

    write_file("jobs/12/00012-14-crown_cad.stl", "design 12\n")
    write_file("jobs/13/2027-01-04_00013-003-35-37-bridge_cad.stl", "design 13\n")
    write_file("jobs/14/design-21.stl", "design 14\n")
    expect survey_and_wait(" --names names.txt") == CommandResult {
      exit_code: 1,
      stdout: """
        JOB  TEETH     MARK       NEXT           WHY
        12   14        uncertain  check milling  tooth 14 has no milling file
        13   35+36+37  uncertain  check milling  tooth 35 has no milling file
                                                 tooth 36 has no milling file
                                                 tooth 37 has no milling file
        14   21        uncertain  check milling  tooth 21 has no milling file

        Since the last survey:
          new       12/00012-14-crown_cad.stl
          new       13/2027-01-04_00013-003-35-37-bridge_cad.stl
          new       14/design-21.stl

        Skipped:
          12/00012-UpperJaw.png is a note or a picture

        0 ready, 0 stale, 3 uncertain

        """,
    }

    write_file("jobs/12/00012-14.nc", "mill 12\n")
    write_file("jobs/12/ct/002.dcm", "")
    write_file("jobs/12/old/00012-UpperJaw.stl", "another upper\n")
    write_file("jobs/13/2027-01-04_00013-003-35-37.nc", "mill 13\n")
    write_file("jobs/14/00014-21.nc", "mill 14\n")
    expect survey_and_wait(" --names names.txt") == CommandResult {
      exit_code: 0,
      stdout: """
        JOB  TEETH     MARK   NEXT  WHY
        12   14        ready
        13   35+36+37  ready
        14   21        ready

        Since the last survey:
          new       12/00012-14.nc
          new       13/2027-01-04_00013-003-35-37.nc
          new       14/00014-21.nc

        Skipped:
          12/00012-UpperJaw.png is a note or a picture

        3 ready, 0 stale, 0 uncertain

        """,
    }

    write_file("jobs/12/00012-LowerJaw.stl", "fresh lower 12\n")
    expect is_refused(survey_and_wait(), "needs --names")

    write_file("bad.txt", "# Our exports\n\nignore old/*\nmill *.nc\nbite *-TotalJaw.stl\n")
    expect is_refused(survey_and_wait(" --names bad.txt"), "line 4")

    write_file("jobs/13/2027-01-04_00013-003-lowerjaw.STL", "fresh lower 13\n")
    write_file("jobs/14/retake.ply", "fresh prep 14\n")
    expect survey_and_wait(" --names names.txt") == CommandResult {
      exit_code: 1,
      stdout: """
        JOB  TEETH     MARK       NEXT         WHY
        12   14        ready
        13   35+36+37  stale      redo design  2027-01-04_00013-003-lowerjaw.STL has contents that arrived after 2027-01-04_00013-003-35-37-bridge_cad.stl
        14   21        uncertain  check scan   retake.ply matches no rule

        Since the last survey:
          changed   12/00012-LowerJaw.stl
          changed   13/2027-01-04_00013-003-lowerjaw.STL

        Not read:
          14/retake.ply matches no rule

        Skipped:
          12/00012-UpperJaw.png is a note or a picture

        1 ready, 1 stale, 1 uncertain

        """,
    }
  })
}

test "a memory from before the rules goes on under them" with scenarios {
  in_lab(() => {
    write_file("jobs/1/00001-UpperJaw.stl", "upper 1\n")
    write_file("jobs/2/scan-30.stl", "scan 2\n")
    write_file("jobs/2/old/mill-30.nc", "old mill 2\n")
    expect survey_and_wait(" --numbering universal") == CommandResult {
      exit_code: 1,
      stdout: """
        JOB  TEETH  MARK       NEXT          WHY
        2    30     uncertain  check design  tooth 30 has no design file
                                             scan-30.stl and old/mill-30.nc are too close in time to order

        This is the first survey, so it goes by dates alone.

        Skipped:
          1/00001-UpperJaw.stl names no stage

        0 ready, 0 stale, 1 uncertain

        """,
    }

    write_file("names.txt", rules.join("\n"))
    write_file("jobs/1/00001-3-crown_cad.stl", "design 1\n")
    write_file("jobs/3/00003-40.nc", "mill 3\n")
    write_file("jobs/4/14-16.nc", "mill 4\n")
    write_file("jobs/4/notes.txt", "due Friday\n")
    expect survey_and_wait(" --names names.txt --numbering universal") == CommandResult {
      exit_code: 1,
      stdout: """
        JOB  TEETH  MARK       NEXT           WHY
        1    3      uncertain  check milling  tooth 3 has no milling file
        2    30     uncertain  check design   tooth 30 has no design file

        Since the last survey:
          new       1/00001-3-crown_cad.stl
          recopied  1/00001-UpperJaw.stl
          removed   2/old/mill-30.nc

        Not read:
          3/00003-40.nc has no clear tooth numbers
          4/14-16.nc matches no rule

        Skipped:
          4/notes.txt names no stage

        0 ready, 0 stale, 2 uncertain

        """,
    }
  })
}
