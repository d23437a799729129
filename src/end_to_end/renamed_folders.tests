// Jobs whose folders are renamed.
import io
import server/scenarios { CommandResult, main_host, write_file }
import ./helpers { has_line, in_lab, outdated, put, put_crown, rename, survey_and_wait, surveyed }

test "stale work stays stale when its job's folder is renamed" with scenarios {
  in_lab(() => {
    put_crown("1", "14", 3h, 2h, 1h)
    _ = surveyed()
    put("1/scan-14.stl", "a fresh scan with an old date", 9h)
    _ = surveyed()
    main_host().run_function(() => io.rename("jobs/1", "jobs/1-rush"))
    expect has_line(
      surveyed(),
      "1-rush 14 stale redo design scan-14.stl has contents that arrived after design-14.stl",
    )
  })
}

test "a fresh scan is noticed though its job's folder is renamed too" with scenarios {
  in_lab(() => {
    put_crown("1042", "14", 3h, 2h, 1h)
    expect has_line(surveyed(), "1042 14 ready")
    put("1042/scan-14.stl", "a fresh scan", 150m)
    rename("jobs/1042", "jobs/1042-rush")
    expect has_line(surveyed(), "1042-rush 14 {outdated}")
  })
}

test "a stale job that's put on hold is stale when it comes back by another name" with scenarios {
  in_lab(() => {
    put_crown("1042", "14", 3h, 2h, 1h)
    _ = surveyed()
    put("1042/scan-14.stl", "a fresh scan", 150m)
    _ = surveyed()
    rename("jobs/1042", "on-hold")
    _ = surveyed()
    rename("on-hold", "jobs/1042-redo")
    expect has_line(surveyed(), "1042-redo 14 {outdated}")
  })
}

test "a new date makes nothing stale when a folder gets back a name that it had" with scenarios {
  in_lab(() => {
    put("1042/scan-14.stl", "scan", 7h)
    _ = surveyed()
    rename("jobs/1042", "jobs/1042-rush")
    put("1042-rush/design-14.stl", "design", 6h)
    put("1042-rush/mill-14.nc", "milling", 5h)
    expect has_line(surveyed(), "1042-rush 14 ready")
    put("1042-rush/design-14.stl", "design", 1h)
    expect has_line(surveyed(), "1042-rush 14 ready")
    rename("jobs/1042-rush", "jobs/1042")
    expect surveyed() == CommandResult {
      exit_code: 0,
      stdout: """
        JOB   TEETH  MARK   NEXT  WHY
        1042  14     ready

        Nothing has changed since the last survey.

        1 ready, 0 stale, 0 uncertain

        """,
    }
  })
}

test "reports follow jobs that are renamed, go away and come back" with scenarios {
  in_lab(() => {
    write_file("mon/1042/scan-14.stl", "scan a\n")
    write_file("mon/1042/design-14.stl", "design a\n")
    write_file("mon/1042/mill-14.nc", "mill a\n")
    write_file("mon/1043/scan-14.stl", "scan b\n")
    write_file("mon/1043/design-14.stl", "design b\n")
    write_file("mon/1043/mill-14.nc", "mill b\n")
    expect survey_and_wait(jobs: "mon") == CommandResult {
      exit_code: 1,
      stdout: """
        JOB   TEETH  MARK       NEXT          WHY
        1042  14     uncertain  check design  scan-14.stl and design-14.stl are too close in time to order
        1043  14     uncertain  check design  scan-14.stl and design-14.stl are too close in time to order

        This is the first survey, so it goes by dates alone.

        0 ready, 0 stale, 2 uncertain

        """,
    }

    write_file("tue/1042-rush/scan-14.stl", "fresh scan a\n")
    write_file("tue/1042-rush/design-14.stl", "design a\n")
    write_file("tue/1042-rush/mill-14.nc", "mill a\n")
    expect survey_and_wait(jobs: "tue") == CommandResult {
      exit_code: 1,
      stdout: """
        JOB        TEETH  MARK   NEXT         WHY
        1042-rush  14     stale  redo design  scan-14.stl has contents that arrived after design-14.stl

        Since the last survey:
          recopied  1042-rush/design-14.stl
          recopied  1042-rush/mill-14.nc
          changed   1042-rush/scan-14.stl
          removed   1043/design-14.stl
          removed   1043/mill-14.nc
          removed   1043/scan-14.stl

        0 ready, 1 stale, 0 uncertain

        """,
    }

    write_file("tue/1043-redo/scan-14.stl", "fresh scan b\n")
    write_file("tue/1043-redo/design-14.stl", "design b\n")
    write_file("tue/1043-redo/mill-14.nc", "mill b\n")
    expect survey_and_wait(jobs: "tue") == CommandResult {
      exit_code: 1,
      stdout: """
        JOB        TEETH  MARK   NEXT         WHY
        1042-rush  14     stale  redo design  scan-14.stl has contents that arrived after design-14.stl
        1043-redo  14     stale  redo design  scan-14.stl has contents that arrived after design-14.stl

        Since the last survey:
          recopied  1043-redo/design-14.stl
          recopied  1043-redo/mill-14.nc
          new       1043-redo/scan-14.stl

        0 ready, 2 stale, 0 uncertain

        """,
    }

    write_file("tue/1043/scan-14.stl", "third scan b\n")
    write_file("tue/1043/design-14.stl", "design b\n")
    write_file("tue/1043/mill-14.nc", "mill b\n")
    expect survey_and_wait(jobs: "tue") == CommandResult {
      exit_code: 1,
      stdout: """
        JOB        TEETH  MARK   NEXT         WHY
        1042-rush  14     stale  redo design  scan-14.stl has contents that arrived after design-14.stl
        1043       14     stale  redo design  scan-14.stl has contents that arrived after design-14.stl
        1043-redo  14     stale  redo design  scan-14.stl has contents that arrived after design-14.stl

        Since the last survey:
          recopied  1043/design-14.stl
          recopied  1043/mill-14.nc
          new       1043/scan-14.stl

        0 ready, 3 stale, 0 uncertain

        """,
    }
  })
}
