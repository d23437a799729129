// Whole reports on names that are easily misread. The files that are written together are too close
// in time to order.
import server/scenarios { CommandResult, write_file }
import ./end_to_end/helpers { in_lab, survey_and_wait }

test "a bridge named 3-5b has no clear teeth" with scenarios {
  in_lab(() => {
    write_file("jobs/1/scan-3-5.stl", "scan 1\n")
    write_file("jobs/1/mill-3-5b.nc", "mill 1\n")
    write_file("jobs/2/scan-14.3mf", "scan 2\n")
    write_file("jobs/3/scan-14.7z", "scan 3\n")
    expect survey_and_wait(" --numbering universal") == CommandResult {
      exit_code: 1,
      stdout: """
        JOB  TEETH  MARK       NEXT          WHY
        1    3+4+5  uncertain  check scan    mill-3-5b.nc has no clear tooth numbers after its stage
        2    14     uncertain  check design  tooth 14 has no design file
        3    14     uncertain  check design  tooth 14 has no design file

        This is the first survey, so it goes by dates alone.

        Not read:
          1/mill-3-5b.nc has no clear tooth numbers after its stage

        0 ready, 0 stale, 3 uncertain

        """,
    }
  })
}

test "a PrepScan is a scan, and notes and pictures are skipped" with scenarios {
  in_lab(() => {
    write_file("jobs/1/scan-14.stl", "scan 1\n")
    write_file("jobs/1/design-14.stl", "design 1\n")
    write_file("jobs/1/mill-14.nc", "mill 1\n")
    write_file("jobs/2/scan-14.stl", "scan 2\n")
    write_file("jobs/2/design-14.stl", "design 2\n")
    write_file("jobs/2/mill-14.nc", "mill 2\n")
    write_file("jobs/3/scan-14.stl", "scan 3\n")
    write_file("jobs/4/Primescan design-14.stl", "design 4\n")
    write_file("jobs/4/prep-14.stl", "prep 4\n")
    write_file("jobs/4/scanbody-14.stl", "body 4\n")
    write_file("jobs/5/UpperJawScan.stl", "arch 5\n")
    expect survey_and_wait() == CommandResult {
      exit_code: 1,
      stdout: """
        JOB  TEETH  MARK       NEXT          WHY
        1    14     uncertain  check design  scan-14.stl and design-14.stl are too close in time to order
        2    14     uncertain  check design  scan-14.stl and design-14.stl are too close in time to order
        3    14     uncertain  check design  tooth 14 has no design file
        4    14     uncertain  check scan    tooth 14 has no scan file

        This is the first survey, so it goes by dates alone.

        Not read:
          5/UpperJawScan.stl has no clear tooth numbers after its stage

        Skipped:
          4/prep-14.stl names no stage
          4/scanbody-14.stl names no stage

        0 ready, 0 stale, 4 uncertain

        """,
    }

    write_file("jobs/1/PrepScan-14.stl", "fresh scan 1\n")
    write_file("jobs/2/design-14-notes.txt", "shade A2\n")
    write_file("jobs/2/notes.txt", "due Friday\n")
    write_file("jobs/2/scan-14.JPG", "photo\n")
    write_file("jobs/2/scans/upper.png", "preview\n")
    write_file("jobs/3/design-14.stl", "design 3\n")
    write_file("jobs/3/mill-14-instructions.txt", "use zirconia\n")
    expect survey_and_wait() == CommandResult {
      exit_code: 1,
      stdout: """
        JOB  TEETH  MARK       NEXT           WHY
        1    14     stale      redo design    PrepScan-14.stl has contents that arrived after design-14.stl
        2    14     uncertain  check design   scan-14.stl and design-14.stl are too close in time to order
        3    14     uncertain  check milling  tooth 14 has no milling file
        4    14     uncertain  check scan     tooth 14 has no scan file

        Since the last survey:
          new       1/PrepScan-14.stl
          new       3/design-14.stl

        Not read:
          5/UpperJawScan.stl has no clear tooth numbers after its stage

        Skipped:
          2/design-14-notes.txt is a note or a picture
          2/notes.txt names no stage
          2/scan-14.JPG is a note or a picture
          2/scans/upper.png is a note or a picture
          3/mill-14-instructions.txt is a note or a picture
          4/prep-14.stl names no stage
          4/scanbody-14.stl names no stage

        0 ready, 1 stale, 3 uncertain

        """,
    }
  })
}
