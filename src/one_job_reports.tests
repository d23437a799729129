// Whole reports on one job at a time.
import server/scenarios { CommandResult, write_file }
import ./end_to_end/helpers { in_lab, survey_and_wait }

test "one job is checked between full surveys, which miss no change" with scenarios {
  in_lab(() => {
    write_file("jobs/104/scan-14.stl", "scan a\n")
    write_file("jobs/1042/scan-21.stl", "scan b\n")
    write_file("jobs/prices.txt", "prices\n")
    expect survey_and_wait(" --job 104") == CommandResult {
      exit_code: 1,
      stdout: """
        JOB  TEETH  MARK       NEXT          WHY
        104  14     uncertain  check design  tooth 14 has no design file

        This is the first survey, so it goes by dates alone.

        0 ready, 0 stale, 1 uncertain

        """,
    }

    write_file("jobs/104/design-14.stl", "design a\n")
    expect survey_and_wait() == CommandResult {
      exit_code: 1,
      stdout: """
        JOB   TEETH  MARK       NEXT           WHY
        104   14     uncertain  check milling  tooth 14 has no milling file
        1042  21     uncertain  check design   tooth 21 has no design file

        Since the last survey:
          new       104/design-14.stl
          new       1042/scan-21.stl

        Skipped:
          prices.txt is in no job's folder

        0 ready, 0 stale, 2 uncertain

        """,
    }

    write_file("jobs/104/mill-14.nc", "mill a\n")
    write_file("jobs/104/notes.txt", "shade A2\n")
    write_file("jobs/1042/scan-21.stl", "fresh scan b\n")
    write_file("jobs/7/scan-upper.stl", "scan c\n")
    expect survey_and_wait(" --job 104") == CommandResult {
      exit_code: 0,
      stdout: """
        JOB  TEETH  MARK   NEXT  WHY
        104  14     ready

        Since the last survey:
          new       104/mill-14.nc

        Skipped:
          104/notes.txt names no stage

        1 ready, 0 stale, 0 uncertain

        """,
    }

    write_file("jobs/104/scan-14.stl", "fresh scan a\n")
    expect survey_and_wait(" --job 10")
      == CommandResult { exit_code: 2, stderr: "crown-survey: no such job: 10\n" }

    expect survey_and_wait(" --job 1042/../104")
      == CommandResult { exit_code: 2, stderr: "crown-survey: no such job: 1042/../104\n" }

    expect survey_and_wait(" --job 104") == CommandResult {
      exit_code: 1,
      stdout: """
        JOB  TEETH  MARK   NEXT         WHY
        104  14     stale  redo design  scan-14.stl has contents that arrived after design-14.stl

        Since the last survey:
          changed   104/scan-14.stl

        Skipped:
          104/notes.txt names no stage

        0 ready, 1 stale, 0 uncertain

        """,
    }

    expect survey_and_wait() == CommandResult {
      exit_code: 1,
      stdout: """
        JOB   TEETH  MARK       NEXT          WHY
        104   14     stale      redo design   scan-14.stl has contents that arrived after design-14.stl
        1042  21     uncertain  check design  tooth 21 has no design file

        Since the last survey:
          changed   1042/scan-21.stl

        Not read:
          7/scan-upper.stl has no clear tooth numbers after its stage

        Skipped:
          104/notes.txt names no stage
          prices.txt is in no job's folder

        0 ready, 1 stale, 1 uncertain

        """,
    }
  })
}

test "a job with no row isn't ready to mill" with scenarios {
  in_lab(() => {
    write_file("names.txt", "ignore old/*\nmill *-\{teeth}.nc\n")
    write_file("jobs/12 remake/old/00012-14.nc", "old mill\n")
    write_file("jobs/12 remake/order.pdf", "order\n")
    write_file("jobs/13/00013-21.nc", "mill 13\n")
    expect survey_and_wait(" --names names.txt --job '12 remake'") == CommandResult {
      exit_code: 1,
      stdout: """
        This is the first survey, so it goes by dates alone.

        Skipped:
          12 remake/order.pdf names no stage

        0 ready, 0 stale, 0 uncertain

        """,
    }
  })
}
