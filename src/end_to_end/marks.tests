// Each crown's mark and the list of changes, from one survey to the next.
import io
import tasks
import server/scenarios { CommandResult, main_host, write_file }
import ./helpers { has_line, in_lab, put, put_crown, survey_and_wait, surveyed }

test "a first survey marks each crown by its dates" with scenarios {
  in_lab(() => {
    put_crown("1", "14", 3h, 2h, 1h)
    put_crown("2", "24-26", 1h, 3h, 2h)
    put_crown("3", "36", 3h, 3h, 4h)
    put_crown("4", "46", 3h, 2h, -1h)
    put("5/scan-11.stl", "", 1h)
    put("5/notes.txt", "shade A2", 1h)
    put("readme", "hello", 1h)
    expect surveyed() == CommandResult {
      exit_code: 1,
      stdout: """
        JOB  TEETH     MARK       NEXT           WHY
        1    14        ready
        2    24+25+26  stale      redo design    design-24-26.stl is older than scan-24-26.stl
        3    36        stale      redo milling   mill-36.nc is older than design-36.stl
                                                 mill-36.nc is older than scan-36.stl
                                                 check first: scan-36.stl and design-36.stl are too close in time to order
        4    46        uncertain  check milling  mill-46.nc came with a future date
        5    11        uncertain  check scan     scan-11.stl is empty

        This is the first survey, so it goes by dates alone.

        Not read:
          5/scan-11.stl is empty

        Skipped:
          5/notes.txt names no stage
          readme is in no job's folder

        1 ready, 2 stale, 2 uncertain

        """,
    }
  })
}

test "a later survey goes by contents" with scenarios {
  in_lab(() => {
    put_crown("1", "14", 3h, 2h, 1h)
    expect has_line(surveyed(), "1 14 ready")
    put("1/scan-14.stl", "scan of 1", each(0s, -9h))
    expect has_line(surveyed(), "1 14 ready")

    stale = "1 14 stale redo design scan-14.stl has contents that arrived after design-14.stl"
    put("1/scan-14.stl", "scan of 2", 3h)
    expect has_line(surveyed(), stale)
    put("1/design-14.stl", "design of 1", 1m)
    put("1/mill-14.nc", "milling of 1", 0s)
    expect has_line(surveyed(), stale)
  })
}

test "a later survey lists what has changed" with scenarios {
  in_lab(() => {
    put_crown("1", "14", 3h, 2h, 1h)
    put("2/scan-21.stl", "scan of 2", 1h)
    _ = surveyed()
    put("1/scan-14.stl", "scan of 1", 0s)
    put("1/mill-14.nc", "better milling", 0s)
    put("3/scan-31.stl", "scan of 3", 1h)
    main_host().run_function(() => io.remove_tree("jobs/2"))
    expect surveyed().stdout == """
      JOB  TEETH  MARK       NEXT          WHY
      1    14     ready
      3    31     uncertain  check design  tooth 31 has no design file

      Since the last survey:
        changed   1/mill-14.nc
        recopied  1/scan-14.stl
        new       3/scan-31.stl
        removed   2/scan-21.stl

      1 ready, 0 stale, 1 uncertain

      """

    expect has_line(surveyed(), "Nothing has changed since the last survey.")
  })
}

test "a fresh scan that was still on its way when the work was first seen leaves a doubt"
    with scenarios {
  in_lab(() => {
    put_crown("1", "14", 4h, 2h, 1h)
    name = each("scan-14.stl", "scan-14-v2.stl")
    put("1/{name}", "", 0s)
    _ = surveyed()
    _ = tasks.sleep(1m)
    put("1/{name}", "a fresh scan", 3h)
    why = "{name} reached this disk after design-14.stl, but is dated before it"
    expect has_line(surveyed(), "1 14 uncertain check design {why}")
  })
}

test "surveys order files whose dates are too close, and doubt a late or put-back scan"
    with scenarios {
  in_lab(() => {
    write_file("mon/1/scan-14.stl", "scan 1\n")
    write_file("mon/2/scan-21.stl", "scan 2\n")
    write_file("mon/3/design-36.stl", "design 3\n")
    write_file("mon/4/scan-55.stl", "scan 4\n")
    write_file("mon/4/.scan-55.stl.tmp", "half\n")
    write_file("mon/4/Thumbs.db", "thumbs\n")
    expect survey_and_wait(" --tolerance 1h", jobs: "mon") == CommandResult {
      exit_code: 1,
      stdout: """
        JOB  TEETH  MARK       NEXT          WHY
        1    14     uncertain  check design  tooth 14 has no design file
        2    21     uncertain  check design  tooth 21 has no design file
        3    36     uncertain  check scan    tooth 36 has no scan file
        4    55     uncertain  check design  tooth 55 has no design file

        This is the first survey, so it goes by dates alone.

        0 ready, 0 stale, 4 uncertain

        """,
    }

    write_file("mon/1/design-14.stl", "design 1\n")
    write_file("mon/2/scan-21-v2.stl", "second scan 2\n")
    write_file("mon/3/scan-36.stl", "scan 3\n")
    write_file("mon/4/scan-55.stl", "fresh scan 4\n")
    expect survey_and_wait(" --tolerance 1h", jobs: "mon") == CommandResult {
      exit_code: 1,
      stdout: """
        JOB  TEETH  MARK       NEXT           WHY
        1    14     uncertain  check milling  tooth 14 has no milling file
        2    21     uncertain  check design   tooth 21 has no design file
        3    36     uncertain  check design   scan-36.stl wasn't there when design-36.stl was first seen
        4    55     uncertain  check design   tooth 55 has no design file

        Since the last survey:
          new       1/design-14.stl
          new       2/scan-21-v2.stl
          new       3/scan-36.stl
          changed   4/scan-55.stl

        0 ready, 0 stale, 4 uncertain

        """,
    }

    write_file("mon/1/mill-14.nc", "mill 1\n")
    write_file("mon/2/design-21.stl", "design 2\n")
    write_file("mon/3/mill-36.nc", "mill 3\n")
    write_file("mon/4/scan-55.stl", "scan 4\n")
    write_file("mon/4/design-55.stl", "design 4\n")
    expect survey_and_wait(" --tolerance 1h", jobs: "mon") == CommandResult {
      exit_code: 1,
      stdout: """
        JOB  TEETH  MARK       NEXT           WHY
        1    14     ready
        2    21     uncertain  check milling  tooth 21 has no milling file
        3    36     uncertain  check design   scan-36.stl wasn't there when design-36.stl was first seen
        4    55     uncertain  check design   scan-55.stl was put back, perhaps after design-55.stl was made

        Since the last survey:
          new       1/mill-14.nc
          new       2/design-21.stl
          new       3/mill-36.nc
          new       4/design-55.stl
          changed   4/scan-55.stl

        1 ready, 0 stale, 3 uncertain

        """,
    }

    write_file("mon/1/design-14-v2.stl", "second design 1\n")
    write_file("mon/2/mill-21.nc.crdownload", "half\n")
    write_file("mon/3/design-36.xml", "settings 3\n")
    expect survey_and_wait(" --tolerance 1h", jobs: "mon") == CommandResult {
      exit_code: 1,
      stdout: """
        JOB  TEETH  MARK       NEXT           WHY
        1    14     stale      redo milling   design-14-v2.stl has contents that arrived after mill-14.nc
        2    21     uncertain  check milling  mill-21.nc.crdownload is still being written
        3    36     stale      redo milling   design-36.xml has contents that arrived after mill-36.nc
                                              check first: scan-36.stl wasn't there when design-36.stl was first seen
        4    55     uncertain  check design   scan-55.stl was put back, perhaps after design-55.stl was made

        Since the last survey:
          new       1/design-14-v2.stl
          new       3/design-36.xml

        Not read:
          2/mill-21.nc.crdownload is still being written

        0 ready, 2 stale, 2 uncertain

        """,
    }

    write_file("mon/1/mill-14.nc", "second mill 1\n")
    expect survey_and_wait(" --tolerance 1h --job 1", jobs: "mon") == CommandResult {
      exit_code: 0,
      stdout: """
        JOB  TEETH  MARK   NEXT  WHY
        1    14     ready

        Since the last survey:
          changed   1/mill-14.nc

        1 ready, 0 stale, 0 uncertain

        """,
    }

    write_file("tue/2/scan-21.stl", "scan 2\n")
    write_file("tue/2/design-21.stl", "design 2\n")
    write_file("tue/2/mill-21.nc", "mill 2\n")
    expect survey_and_wait(" --tolerance 1h --job 2", jobs: "tue") == CommandResult {
      exit_code: 1,
      stdout: """
        JOB  TEETH  MARK       NEXT          WHY
        2    21     uncertain  check design  design-21.stl may be from scan-21-v2.stl, which is gone

        Since the last survey:
          recopied  2/design-21.stl
          new       2/mill-21.nc
          removed   2/scan-21-v2.stl
          recopied  2/scan-21.stl

        0 ready, 0 stale, 1 uncertain

        """,
    }
  })
}
