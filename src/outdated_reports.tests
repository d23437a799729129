// Whole reports on outdated work that's easily taken for ready. The files that are written together
// are too close in time to order.
import server/scenarios { CommandResult, write_file }
import ./end_to_end/helpers { in_lab, survey_and_wait }

test "work whose input arrived while it couldn't be read is doubted, and so is a renumbered copy"
    with scenarios {
  in_lab(() => {
    write_file("jobs/1/scan-14.stl", "scan 1\n")
    write_file("jobs/2/scan-14.stl", "scan 2\n")
    write_file("jobs/3/scan-14.stl", "scan 3\n")
    write_file("jobs/3/design-14.stl", "design 3\n")
    write_file("jobs/3/mill-14.nc", "mill 3\n")
    write_file("jobs/5/scan-14.stl", "scan 5\n")
    expect survey_and_wait() == CommandResult {
      exit_code: 1,
      stdout: """
        JOB  TEETH  MARK       NEXT          WHY
        1    14     uncertain  check design  tooth 14 has no design file
        2    14     uncertain  check design  tooth 14 has no design file
        3    14     uncertain  check design  scan-14.stl and design-14.stl are too close in time to order
        5    14     uncertain  check design  tooth 14 has no design file

        This is the first survey, so it goes by dates alone.

        0 ready, 0 stale, 4 uncertain

        """,
    }

    write_file("jobs/1/design-14.stl", "design 1\n")
    write_file("jobs/2/design-14.stl", "")
    write_file("jobs/3/scan-14.stl", "fresh scan 3\n")
    write_file("jobs/4/scan-24.stl", "fresh scan 3\n")
    write_file("jobs/5/design-14.stl", "design 5\n")
    expect survey_and_wait() == CommandResult {
      exit_code: 1,
      stdout: """
        JOB  TEETH  MARK       NEXT           WHY
        1    14     uncertain  check milling  tooth 14 has no milling file
        2    14     uncertain  check design   design-14.stl is empty
        3    14     stale      redo design    scan-14.stl has contents that arrived after design-14.stl
        4    24     uncertain  check design   tooth 24 has no design file
        5    14     uncertain  check milling  tooth 14 has no milling file

        Since the last survey:
          new       1/design-14.stl
          changed   3/scan-14.stl
          new       4/scan-24.stl
          new       5/design-14.stl

        Not read:
          2/design-14.stl is empty

        0 ready, 1 stale, 4 uncertain

        """,
    }

    write_file("jobs/1/mill-14.nc", "")
    write_file("jobs/2/scan-14.stl", "fresh scan 2\n")
    write_file("jobs/4/design-24.stl", "design 3\n")
    write_file("jobs/5/mill-14.nc", "")
    expect survey_and_wait() == CommandResult {
      exit_code: 1,
      stdout: """
        JOB  TEETH  MARK       NEXT           WHY
        1    14     uncertain  check milling  mill-14.nc is empty
        2    14     uncertain  check design   design-14.stl is empty
        3    14     stale      redo design    scan-14.stl has contents that arrived after design-14.stl
        4    24     uncertain  check design   scan-24.stl wasn't there when design-24.stl was seen in job 3
        5    14     uncertain  check milling  mill-14.nc is empty

        Since the last survey:
          changed   2/scan-14.stl
          new       4/design-24.stl

        Not read:
          1/mill-14.nc is empty
          2/design-14.stl is empty
          5/mill-14.nc is empty

        0 ready, 1 stale, 4 uncertain

        """,
    }

    write_file("jobs/1/design-14.stl", "fresh design 1\n")
    write_file("jobs/2/design-14.stl", "design 2\n")
    write_file("jobs/4/mill-24.nc", "mill 3\n")
    write_file("jobs/5/mill-14.nc", "mill 5\n")
    expect survey_and_wait() == CommandResult {
      exit_code: 1,
      stdout: """
        JOB  TEETH  MARK       NEXT           WHY
        1    14     uncertain  check milling  mill-14.nc is empty
        2    14     uncertain  check design   scan-14.stl arrived while design-14.stl couldn't be read
        3    14     stale      redo design    scan-14.stl has contents that arrived after design-14.stl
        4    24     uncertain  check design   scan-24.stl wasn't there when design-24.stl was seen in job 3
        5    14     ready

        Since the last survey:
          changed   1/design-14.stl
          new       2/design-14.stl
          new       4/mill-24.nc
          new       5/mill-14.nc

        Not read:
          1/mill-14.nc is empty

        1 ready, 1 stale, 3 uncertain

        """,
    }

    write_file("jobs/1/mill-14.nc", "mill 1\n")
    expect survey_and_wait(" --job 1") == CommandResult {
      exit_code: 1,
      stdout: """
        JOB  TEETH  MARK       NEXT           WHY
        1    14     uncertain  check milling  design-14.stl arrived while mill-14.nc couldn't be read

        Since the last survey:
          new       1/mill-14.nc

        0 ready, 0 stale, 1 uncertain

        """,
    }

    write_file("jobs/1/mill-14.nc", "redone mill 1\n")
    write_file("jobs/2/mill-14.nc", "mill 2\n")
    write_file("jobs/5/Mill Street Dental rescan-14.stl", "fresh scan 5\n")
    expect survey_and_wait() == CommandResult {
      exit_code: 1,
      stdout: """
        JOB  TEETH  MARK       NEXT          WHY
        1    14     ready
        2    14     uncertain  check design  scan-14.stl arrived while design-14.stl couldn't be read
        3    14     stale      redo design   scan-14.stl has contents that arrived after design-14.stl
        4    24     uncertain  check design  scan-24.stl wasn't there when design-24.stl was seen in job 3
        5    14     uncertain  check scan    Mill Street Dental rescan-14.stl names more than one stage

        Since the last survey:
          changed   1/mill-14.nc
          new       2/mill-14.nc

        Not read:
          5/Mill Street Dental rescan-14.stl names more than one stage

        1 ready, 1 stale, 3 uncertain

        """,
    }
  })
}
