// Work that's copied or moved to another job's folder.
import server/scenarios { CommandResult, write_file }
import ./helpers {
  exports, has_line, in_lab, outdated, put, put_crown, put_exports, put_rescanned, remove, rename,
  rows, survey_and_wait, surveyed, surveyed_by,
}

type Route = copied | moved_to_empty | renamed_after_copy | given_used_name

test "a stale job isn't ready in a folder that it can't be followed to" with scenarios {
  in_lab(() => {
    route = each(Route.all)
    put_crown("1042", "14", 3h, 2h, 1h)
    _ = surveyed()
    put_rescanned("1042")
    match route {
      :copied => {}
      :moved_to_empty => put("1042-rush/.keep", "", 0s)
      :renamed_after_copy => put_rescanned("1042-copy")
      :given_used_name => put_crown("1042-rush", "14", 9h, 8h, 7h)
    }

    expect has_line(surveyed(), "1042 14 {outdated}")
    for job in ["1042-copy", "1042-rush"] { remove("jobs/{job}") }
    if route is :copied {
      put_rescanned("1042-rush")
    } else {
      rename("jobs/1042", "jobs/1042-rush")
    }

    why = "scan-14.stl wasn't there when design-14.stl was seen in job 1042"
    expect has_line(surveyed(), "1042-rush 14 uncertain check design {why}")
  })
}

test "a copy of a stale job that's named by rules is doubted" with scenarios {
  in_lab(() => {
    put_exports()
    _ = surveyed_by(exports)
    put("1/prep 14.ply", "a fresh scan", 3h)
    _ = surveyed_by(exports)
    put("2/00002-UpperJaw.ply", "a fresh scan", 3h)
    put("2/00002-14_cad.stl", "design", 2h)
    put("2/00002-14.nc", "milling", 1h)
    why = "00002-UpperJaw.ply wasn't there when 00002-14_cad.stl was seen in job 1"
    expect has_line(surveyed_by(exports), "2 14 uncertain check design {why}")
  })
}

test "a stale crown isn't ready in a copy whose tooth number is corrected" with scenarios {
  in_lab(() => {
    put_crown("1042", "14", 3h, 2h, 1h)
    _ = surveyed()
    put_rescanned("1042")
    expect has_line(surveyed(), "1042 14 {outdated}")
    put("4/scan-24.stl", "a fresh scan", 150m)
    put("4/design-24.stl", "design of 1042", 2h)
    put("4/mill-24.nc", "milling of 1042", 1h)
    why = "scan-24.stl wasn't there when design-24.stl was seen in job 1042"
    result = surveyed(" --job 4")
    expect rows(result) == ["4 24 uncertain check design {why}"] and result.exit_code == 1
  })
}

test "reports doubt work that a related job saw beside another scan" with scenarios {
  in_lab(() => {
    write_file("mon/1042/scan-14.stl", "scan a\n")
    write_file("mon/1042/design-14.stl", "stock design\n")
    write_file("mon/1042/mill-14.nc", "mill a\n")
    write_file("mon/1043/scan-14.stl", "scan b\n")
    expect survey_and_wait(jobs: "mon") == CommandResult {
      exit_code: 1,
      stdout: """
        JOB   TEETH  MARK       NEXT          WHY
        1042  14     uncertain  check design  scan-14.stl and design-14.stl are too close in time to order
        1043  14     uncertain  check design  tooth 14 has no design file

        This is the first survey, so it goes by dates alone.

        0 ready, 0 stale, 2 uncertain

        """,
    }

    write_file("mon/1042/scan-14.stl", "fresh scan a\n")
    write_file("mon/1042-redo/scan-14.stl", "fresh scan a\n")
    write_file("mon/1042-rush/scan-14.stl", "fresh scan a\n")
    write_file("mon/1043/design-14.stl", "stock design\n")
    expect survey_and_wait(jobs: "mon") == CommandResult {
      exit_code: 1,
      stdout: """
        JOB        TEETH  MARK       NEXT           WHY
        1042       14     stale      redo design    scan-14.stl has contents that arrived after design-14.stl
        1042-redo  14     uncertain  check design   tooth 14 has no design file
        1042-rush  14     uncertain  check design   tooth 14 has no design file
        1043       14     uncertain  check milling  tooth 14 has no milling file

        Since the last survey:
          changed   1042/scan-14.stl
          new       1042-redo/scan-14.stl
          new       1042-rush/scan-14.stl
          new       1043/design-14.stl

        0 ready, 1 stale, 3 uncertain

        """,
    }

    write_file("mon/1042-redo/design-14.stl", "fresh design a\n")
    write_file("mon/1042-rush/design-14.stl", "stock design\n")
    write_file("mon/1043/mill-14.nc", "mill b\n")
    expect survey_and_wait(jobs: "mon") == CommandResult {
      exit_code: 1,
      stdout: """
        JOB        TEETH  MARK       NEXT           WHY
        1042       14     stale      redo design    scan-14.stl has contents that arrived after design-14.stl
        1042-redo  14     uncertain  check milling  tooth 14 has no milling file
        1042-rush  14     uncertain  check design   scan-14.stl wasn't there when design-14.stl was seen in job 1042
        1043       14     ready

        Since the last survey:
          new       1042-redo/design-14.stl
          new       1042-rush/design-14.stl
          new       1043/mill-14.nc

        1 ready, 1 stale, 2 uncertain

        """,
    }

    write_file("mon/1042-redo/mill-14.nc", "fresh mill a\n")
    write_file("mon/1042-rush/mill-14.nc", "mill a\n")
    write_file("mon/1043-copy/scan-14.stl", "fresh scan b\n")
    write_file("mon/1043-copy/design-14.stl", "stock design\n")
    write_file("mon/1043-copy/mill-14.nc", "mill b\n")
    expect survey_and_wait(jobs: "mon") == CommandResult {
      exit_code: 1,
      stdout: """
        JOB        TEETH  MARK       NEXT          WHY
        1042       14     stale      redo design   scan-14.stl has contents that arrived after design-14.stl
        1042-redo  14     ready
        1042-rush  14     uncertain  check design  scan-14.stl wasn't there when design-14.stl was seen in job 1042
        1043       14     uncertain  check design  scan-14.stl wasn't there when design-14.stl was seen in job 1043-copy
        1043-copy  14     uncertain  check design  scan-14.stl and design-14.stl are too close in time to order

        Since the last survey:
          new       1042-redo/mill-14.nc
          new       1042-rush/mill-14.nc
          new       1043-copy/design-14.stl
          new       1043-copy/mill-14.nc
          new       1043-copy/scan-14.stl

        1 ready, 1 stale, 3 uncertain

        """,
    }

    write_file("tue/1042-redo/scan-14.stl", "fresh scan a\n")
    write_file("tue/1042-redo/design-14.stl", "fresh design a\n")
    write_file("tue/1042-redo/mill-14.nc", "fresh mill a\n")
    write_file("tue/1042-rush/scan-14.stl", "fresh scan a\n")
    write_file("tue/1042-rush/design-14.stl", "stock design\n")
    write_file("tue/1042-rush/mill-14.nc", "mill a\n")
    expect survey_and_wait(jobs: "tue") == CommandResult {
      exit_code: 1,
      stdout: """
        JOB        TEETH  MARK       NEXT          WHY
        1042-redo  14     ready
        1042-rush  14     uncertain  check design  scan-14.stl wasn't there when design-14.stl was seen in job 1042

        Since the last survey:
          recopied  1042-redo/design-14.stl
          recopied  1042-redo/mill-14.nc
          recopied  1042-redo/scan-14.stl
          recopied  1042-rush/design-14.stl
          recopied  1042-rush/mill-14.nc
          recopied  1042-rush/scan-14.stl
          removed   1042/design-14.stl
          removed   1042/mill-14.nc
          removed   1042/scan-14.stl
          removed   1043/design-14.stl
          removed   1043/mill-14.nc
          removed   1043/scan-14.stl
          removed   1043-copy/design-14.stl
          removed   1043-copy/mill-14.nc
          removed   1043-copy/scan-14.stl

        1 ready, 0 stale, 1 uncertain

        """,
    }
  })
}
