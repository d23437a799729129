// Whole reports, where a rename is shown by surveying a second JOBS with the same MEMORY. The files
// that are written together are too close in time to order.
import server/scenarios { CommandResult, write_file }
import ./end_to_end/helpers { in_lab, survey_and_wait }

test "reports doubt work that a related job saw beside another scan" with scenarios {
  in_lab(() => {
    write_file("mon/1042/scan-14.stl", "scan a\n")
    write_file("mon/1042/design-14.stl", "stock design\n")
    write_file("mon/1042/mill-14.nc", "mill a\n")
    write_file("mon/1043/scan-14.stl", "scan b\n")
    expect survey_and_wait(jobs: "mon") == CommandResult {
      exit_code: 1,
      stdout: """
        JOB   TEETH  MARK       NEXT          WHY
        1042  14     uncertain  check design  scan-14.stl and design-14.stl are too close in time to order
        1043  14     uncertain  check design  tooth 14 has no design file

        This is the first survey, so it goes by dates alone.

        0 ready, 0 stale, 2 uncertain

        """,
    }

    write_file("mon/1042/scan-14.stl", "fresh scan a\n")
    write_file("mon/1042-redo/scan-14.stl", "fresh scan a\n")
    write_file("mon/1042-rush/scan-14.stl", "fresh scan a\n")
    write_file("mon/1043/design-14.stl", "stock design\n")
    expect survey_and_wait(jobs: "mon") == CommandResult {
      exit_code: 1,
      stdout: """
        JOB        TEETH  MARK       NEXT           WHY
        1042       14     stale      redo design    scan-14.stl has contents that arrived after design-14.stl
        1042-redo  14     uncertain  check design   tooth 14 has no design file
        1042-rush  14     uncertain  check design   tooth 14 has no design file
        1043       14     uncertain  check milling  tooth 14 has no milling file

        Since the last survey:
          changed   1042/scan-14.stl
          new       1042-redo/scan-14.stl
          new       1042-rush/scan-14.stl
          new       1043/design-14.stl

        0 ready, 1 stale, 3 uncertain

        """,
    }

    write_file("mon/1042-redo/design-14.stl", "fresh design a\n")
    write_file("mon/1042-rush/design-14.stl", "stock design\n")
    write_file("mon/1043/mill-14.nc", "mill b\n")
    expect survey_and_wait(jobs: "mon") == CommandResult {
      exit_code: 1,
      stdout: """
        JOB        TEETH  MARK       NEXT           WHY
        1042       14     stale      redo design    scan-14.stl has contents that arrived after design-14.stl
        1042-redo  14     uncertain  check milling  tooth 14 has no milling file
        1042-rush  14     uncertain  check design   scan-14.stl wasn't there when design-14.stl was seen in job 1042
        1043       14     ready

        Since the last survey:
          new       1042-redo/design-14.stl
          new       1042-rush/design-14.stl
          new       1043/mill-14.nc

        1 ready, 1 stale, 2 uncertain

        """,
    }

    write_file("mon/1042-redo/mill-14.nc", "fresh mill a\n")
    write_file("mon/1042-rush/mill-14.nc", "mill a\n")
    write_file("mon/1043-copy/scan-14.stl", "fresh scan b\n")
    write_file("mon/1043-copy/design-14.stl", "stock design\n")
    write_file("mon/1043-copy/mill-14.nc", "mill b\n")
    expect survey_and_wait(jobs: "mon") == CommandResult {
      exit_code: 1,
      stdout: """
        JOB        TEETH  MARK       NEXT          WHY
        1042       14     stale      redo design   scan-14.stl has contents that arrived after design-14.stl
        1042-redo  14     ready
        1042-rush  14     uncertain  check design  scan-14.stl wasn't there when design-14.stl was seen in job 1042
        1043       14     uncertain  check design  scan-14.stl wasn't there when design-14.stl was seen in job 1043-copy
        1043-copy  14     uncertain  check design  scan-14.stl and design-14.stl are too close in time to order

        Since the last survey:
          new       1042-redo/mill-14.nc
          new       1042-rush/mill-14.nc
          new       1043-copy/design-14.stl
          new       1043-copy/mill-14.nc
          new       1043-copy/scan-14.stl

        1 ready, 1 stale, 3 uncertain

        """,
    }

    write_file("tue/1042-redo/scan-14.stl", "fresh scan a\n")
    write_file("tue/1042-redo/design-14.stl", "fresh design a\n")
    write_file("tue/1042-redo/mill-14.nc", "fresh mill a\n")
    write_file("tue/1042-rush/scan-14.stl", "fresh scan a\n")
    write_file("tue/1042-rush/design-14.stl", "stock design\n")
    write_file("tue/1042-rush/mill-14.nc", "mill a\n")
    expect survey_and_wait(jobs: "tue") == CommandResult {
      exit_code: 1,
      stdout: """
        JOB        TEETH  MARK       NEXT          WHY
        1042-redo  14     ready
        1042-rush  14     uncertain  check design  scan-14.stl wasn't there when design-14.stl was seen in job 1042

        Since the last survey:
          recopied  1042-redo/design-14.stl
          recopied  1042-redo/mill-14.nc
          recopied  1042-redo/scan-14.stl
          recopied  1042-rush/design-14.stl
          recopied  1042-rush/mill-14.nc
          recopied  1042-rush/scan-14.stl
          removed   1042/design-14.stl
          removed   1042/mill-14.nc
          removed   1042/scan-14.stl
          removed   1043/design-14.stl
          removed   1043/mill-14.nc
          removed   1043/scan-14.stl
          removed   1043-copy/design-14.stl
          removed   1043-copy/mill-14.nc
          removed   1043-copy/scan-14.stl

        1 ready, 0 stale, 1 uncertain

        """,
    }
  })
}
