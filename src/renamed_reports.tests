// Whole reports, where a rename is shown by surveying a second JOBS with the same MEMORY. The files
// that are written together are too close in time to order.
import server/scenarios { CommandResult, write_file }
import ./end_to_end/helpers { in_lab, survey_and_wait }

test "reports follow jobs that are renamed, go away and come back" with scenarios {
  in_lab(() => {
    write_file("mon/1042/scan-14.stl", "scan a\n")
    write_file("mon/1042/design-14.stl", "design a\n")
    write_file("mon/1042/mill-14.nc", "mill a\n")
    write_file("mon/1043/scan-14.stl", "scan b\n")
    write_file("mon/1043/design-14.stl", "design b\n")
    write_file("mon/1043/mill-14.nc", "mill b\n")
    expect survey_and_wait(jobs: "mon") == CommandResult {
      exit_code: 1,
      stdout: """
        JOB   TEETH  MARK       NEXT          WHY
        1042  14     uncertain  check design  scan-14.stl and design-14.stl are too close in time to order
        1043  14     uncertain  check design  scan-14.stl and design-14.stl are too close in time to order

        This is the first survey, so it goes by dates alone.

        0 ready, 0 stale, 2 uncertain

        """,
    }

    write_file("tue/1042-rush/scan-14.stl", "fresh scan a\n")
    write_file("tue/1042-rush/design-14.stl", "design a\n")
    write_file("tue/1042-rush/mill-14.nc", "mill a\n")
    expect survey_and_wait(jobs: "tue") == CommandResult {
      exit_code: 1,
      stdout: """
        JOB        TEETH  MARK   NEXT         WHY
        1042-rush  14     stale  redo design  scan-14.stl has contents that arrived after design-14.stl

        Since the last survey:
          recopied  1042-rush/design-14.stl
          recopied  1042-rush/mill-14.nc
          changed   1042-rush/scan-14.stl
          removed   1043/design-14.stl
          removed   1043/mill-14.nc
          removed   1043/scan-14.stl

        0 ready, 1 stale, 0 uncertain

        """,
    }

    write_file("tue/1043-redo/scan-14.stl", "fresh scan b\n")
    write_file("tue/1043-redo/design-14.stl", "design b\n")
    write_file("tue/1043-redo/mill-14.nc", "mill b\n")
    expect survey_and_wait(jobs: "tue") == CommandResult {
      exit_code: 1,
      stdout: """
        JOB        TEETH  MARK   NEXT         WHY
        1042-rush  14     stale  redo design  scan-14.stl has contents that arrived after design-14.stl
        1043-redo  14     stale  redo design  scan-14.stl has contents that arrived after design-14.stl

        Since the last survey:
          recopied  1043-redo/design-14.stl
          recopied  1043-redo/mill-14.nc
          new       1043-redo/scan-14.stl

        0 ready, 2 stale, 0 uncertain

        """,
    }

    write_file("tue/1043/scan-14.stl", "third scan b\n")
    write_file("tue/1043/design-14.stl", "design b\n")
    write_file("tue/1043/mill-14.nc", "mill b\n")
    expect survey_and_wait(jobs: "tue") == CommandResult {
      exit_code: 1,
      stdout: """
        JOB        TEETH  MARK   NEXT         WHY
        1042-rush  14     stale  redo design  scan-14.stl has contents that arrived after design-14.stl
        1043       14     stale  redo design  scan-14.stl has contents that arrived after design-14.stl
        1043-redo  14     stale  redo design  scan-14.stl has contents that arrived after design-14.stl

        Since the last survey:
          recopied  1043/design-14.stl
          recopied  1043/mill-14.nc
          new       1043/scan-14.stl

        0 ready, 3 stale, 0 uncertain

        """,
    }
  })
}

test "reports follow files that get their proper names" with scenarios {
  in_lab(() => {
    write_file("mon/1/scan-upper.stl", "arch 1\n")
    write_file("mon/2/UpperJaw.stl", "arch 2\n")
    write_file("mon/3/scan-14.stl", "prep 3\n")
    write_file("mon/3/scan-upper.stl", "arch 3\n")
    write_file("mon/4/scan-14.stl", "prep 4\n")
    write_file("mon/5/scan-14.stl", "prep 5\n")
    write_file("mon/5/incoming.stl", "fresh 5\n")
    expect survey_and_wait(jobs: "mon") == CommandResult {
      exit_code: 1,
      stdout: """
        JOB  TEETH  MARK       NEXT          WHY
        3    14     uncertain  check scan    scan-upper.stl has no clear tooth numbers after its stage
        4    14     uncertain  check design  tooth 14 has no design file
        5    14     uncertain  check design  tooth 14 has no design file

        This is the first survey, so it goes by dates alone.

        Not read:
          1/scan-upper.stl has no clear tooth numbers after its stage
          3/scan-upper.stl has no clear tooth numbers after its stage

        Skipped:
          2/UpperJaw.stl names no stage
          5/incoming.stl names no stage

        0 ready, 0 stale, 3 uncertain

        """,
    }

    write_file("mon/1/design-14.stl", "design 1\n")
    write_file("mon/2/design-14.stl", "design 2\n")
    write_file("mon/3/design-14.stl", "design 3\n")
    write_file("mon/4/design-14.stl", "design 4\n")
    write_file("mon/5/design-14.stl", "design 5\n")
    expect survey_and_wait(jobs: "mon") == CommandResult {
      exit_code: 1,
      stdout: """
        JOB  TEETH  MARK       NEXT           WHY
        1    14     uncertain  check scan     scan-upper.stl has no clear tooth numbers after its stage
        2    14     uncertain  check scan     tooth 14 has no scan file
        3    14     uncertain  check scan     scan-upper.stl has no clear tooth numbers after its stage
        4    14     uncertain  check milling  tooth 14 has no milling file
        5    14     uncertain  check milling  tooth 14 has no milling file

        Since the last survey:
          new       1/design-14.stl
          new       2/design-14.stl
          new       3/design-14.stl
          new       4/design-14.stl
          new       5/design-14.stl

        Not read:
          1/scan-upper.stl has no clear tooth numbers after its stage
          3/scan-upper.stl has no clear tooth numbers after its stage

        Skipped:
          2/UpperJaw.stl names no stage
          5/incoming.stl names no stage

        0 ready, 0 stale, 5 uncertain

        """,
    }

    write_file("mon/1/mill-14.nc", "mill 1\n")
    write_file("mon/2/mill-14.nc", "mill 2\n")
    write_file("mon/3/mill-14.nc", "mill 3\n")
    write_file("mon/4/mill-14.nc", "mill 4\n")
    write_file("mon/5/mill-14.nc", "mill 5\n")
    write_file("mon/4/scan-upper.stl", "arch 4\n")
    expect survey_and_wait(jobs: "mon") == CommandResult {
      exit_code: 1,
      stdout: """
        JOB  TEETH  MARK       NEXT        WHY
        1    14     uncertain  check scan  scan-upper.stl has no clear tooth numbers after its stage
        2    14     uncertain  check scan  tooth 14 has no scan file
        3    14     uncertain  check scan  scan-upper.stl has no clear tooth numbers after its stage
        4    14     uncertain  check scan  scan-upper.stl has no clear tooth numbers after its stage
        5    14     ready

        Since the last survey:
          new       1/mill-14.nc
          new       2/mill-14.nc
          new       3/mill-14.nc
          new       4/mill-14.nc
          new       5/mill-14.nc

        Not read:
          1/scan-upper.stl has no clear tooth numbers after its stage
          3/scan-upper.stl has no clear tooth numbers after its stage
          4/scan-upper.stl has no clear tooth numbers after its stage

        Skipped:
          2/UpperJaw.stl names no stage
          5/incoming.stl names no stage

        1 ready, 0 stale, 4 uncertain

        """,
    }

    write_file("tue/1/design-14.stl", "design 1\n")
    write_file("tue/1/mill-14.nc", "mill 1\n")
    write_file("tue/1/scan-14.stl", "arch 1\n")
    write_file("tue/2/design-14.stl", "design 2\n")
    write_file("tue/2/mill-14.nc", "mill 2\n")
    write_file("tue/2/scan-14.stl", "arch 2\n")
    write_file("tue/3/design-14.stl", "design 3\n")
    write_file("tue/3/mill-14.nc", "mill 3\n")
    write_file("tue/3/scan-14.stl", "prep 3\n")
    write_file("tue/3/scan-17-27.stl", "arch 3\n")
    write_file("tue/4/design-14.stl", "design 4\n")
    write_file("tue/4/mill-14.nc", "mill 4\n")
    write_file("tue/4/scan-14.stl", "prep 4\n")
    write_file("tue/4/scan-17-27.stl", "arch 4\n")
    write_file("tue/5/design-14.stl", "design 5\n")
    write_file("tue/5/mill-14.nc", "mill 5\n")
    write_file("tue/5/scan-14.stl", "fresh 5\n")
    expect survey_and_wait(jobs: "tue") == CommandResult {
      exit_code: 1,
      stdout: """
        JOB  TEETH  MARK   NEXT         WHY
        1    14     ready
        2    14     ready
        3    14     ready
        4    14     stale  redo design  scan-17-27.stl has contents that arrived after design-14.stl
        5    14     stale  redo design  scan-14.stl has contents that arrived after design-14.stl

        Since the last survey:
          recopied  1/design-14.stl
          recopied  1/mill-14.nc
          recopied  1/scan-14.stl
          recopied  2/design-14.stl
          recopied  2/mill-14.nc
          recopied  2/scan-14.stl
          recopied  3/design-14.stl
          recopied  3/mill-14.nc
          recopied  3/scan-14.stl
          recopied  3/scan-17-27.stl
          recopied  4/design-14.stl
          recopied  4/mill-14.nc
          recopied  4/scan-14.stl
          recopied  4/scan-17-27.stl
          recopied  5/design-14.stl
          recopied  5/mill-14.nc
          changed   5/scan-14.stl

        3 ready, 2 stale, 0 uncertain

        """,
    }
  })
}

test "reports doubt work that a related job saw beside another scan" with scenarios {
  in_lab(() => {
    write_file("mon/1042/scan-14.stl", "scan a\n")
    write_file("mon/1042/design-14.stl", "stock design\n")
    write_file("mon/1042/mill-14.nc", "mill a\n")
    write_file("mon/1043/scan-14.stl", "scan b\n")
    expect survey_and_wait(jobs: "mon") == CommandResult {
      exit_code: 1,
      stdout: """
        JOB   TEETH  MARK       NEXT          WHY
        1042  14     uncertain  check design  scan-14.stl and design-14.stl are too close in time to order
        1043  14     uncertain  check design  tooth 14 has no design file

        This is the first survey, so it goes by dates alone.

        0 ready, 0 stale, 2 uncertain

        """,
    }

    write_file("mon/1042/scan-14.stl", "fresh scan a\n")
    write_file("mon/1042-redo/scan-14.stl", "fresh scan a\n")
    write_file("mon/1042-rush/scan-14.stl", "fresh scan a\n")
    write_file("mon/1043/design-14.stl", "stock design\n")
    expect survey_and_wait(jobs: "mon") == CommandResult {
      exit_code: 1,
      stdout: """
        JOB        TEETH  MARK       NEXT           WHY
        1042       14     stale      redo design    scan-14.stl has contents that arrived after design-14.stl
        1042-redo  14     uncertain  check design   tooth 14 has no design file
        1042-rush  14     uncertain  check design   tooth 14 has no design file
        1043       14     uncertain  check milling  tooth 14 has no milling file

        Since the last survey:
          changed   1042/scan-14.stl
          new       1042-redo/scan-14.stl
          new       1042-rush/scan-14.stl
          new       1043/design-14.stl

        0 ready, 1 stale, 3 uncertain

        """,
    }

    write_file("mon/1042-redo/design-14.stl", "fresh design a\n")
    write_file("mon/1042-rush/design-14.stl", "stock design\n")
    write_file("mon/1043/mill-14.nc", "mill b\n")
    expect survey_and_wait(jobs: "mon") == CommandResult {
      exit_code: 1,
      stdout: """
        JOB        TEETH  MARK       NEXT           WHY
        1042       14     stale      redo design    scan-14.stl has contents that arrived after design-14.stl
        1042-redo  14     uncertain  check milling  tooth 14 has no milling file
        1042-rush  14     uncertain  check design   scan-14.stl wasn't there when design-14.stl was seen in job 1042
        1043       14     ready

        Since the last survey:
          new       1042-redo/design-14.stl
          new       1042-rush/design-14.stl
          new       1043/mill-14.nc

        1 ready, 1 stale, 2 uncertain

        """,
    }

    write_file("mon/1042-redo/mill-14.nc", "fresh mill a\n")
    write_file("mon/1042-rush/mill-14.nc", "mill a\n")
    write_file("mon/1043-copy/scan-14.stl", "fresh scan b\n")
    write_file("mon/1043-copy/design-14.stl", "stock design\n")
    write_file("mon/1043-copy/mill-14.nc", "mill b\n")
    expect survey_and_wait(jobs: "mon") == CommandResult {
      exit_code: 1,
      stdout: """
        JOB        TEETH  MARK       NEXT          WHY
        1042       14     stale      redo design   scan-14.stl has contents that arrived after design-14.stl
        1042-redo  14     ready
        1042-rush  14     uncertain  check design  scan-14.stl wasn't there when design-14.stl was seen in job 1042
        1043       14     uncertain  check design  scan-14.stl wasn't there when design-14.stl was seen in job 1043-copy
        1043-copy  14     uncertain  check design  scan-14.stl and design-14.stl are too close in time to order

        Since the last survey:
          new       1042-redo/mill-14.nc
          new       1042-rush/mill-14.nc
          new       1043-copy/design-14.stl
          new       1043-copy/mill-14.nc
          new       1043-copy/scan-14.stl

        1 ready, 1 stale, 3 uncertain

        """,
    }

    write_file("tue/1042-redo/scan-14.stl", "fresh scan a\n")
    write_file("tue/1042-redo/design-14.stl", "fresh design a\n")
    write_file("tue/1042-redo/mill-14.nc", "fresh mill a\n")
    write_file("tue/1042-rush/scan-14.stl", "fresh scan a\n")
    write_file("tue/1042-rush/design-14.stl", "stock design\n")
    write_file("tue/1042-rush/mill-14.nc", "mill a\n")
    expect survey_and_wait(jobs: "tue") == CommandResult {
      exit_code: 1,
      stdout: """
        JOB        TEETH  MARK       NEXT          WHY
        1042-redo  14     ready
        1042-rush  14     uncertain  check design  scan-14.stl wasn't there when design-14.stl was seen in job 1042

        Since the last survey:
          recopied  1042-redo/design-14.stl
          recopied  1042-redo/mill-14.nc
          recopied  1042-redo/scan-14.stl
          recopied  1042-rush/design-14.stl
          recopied  1042-rush/mill-14.nc
          recopied  1042-rush/scan-14.stl
          removed   1042/design-14.stl
          removed   1042/mill-14.nc
          removed   1042/scan-14.stl
          removed   1043/design-14.stl
          removed   1043/mill-14.nc
          removed   1043/scan-14.stl
          removed   1043-copy/design-14.stl
          removed   1043-copy/mill-14.nc
          removed   1043-copy/scan-14.stl

        1 ready, 0 stale, 1 uncertain

        """,
    }
  })
}
