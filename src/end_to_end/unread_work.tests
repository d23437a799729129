// Inputs that are replaced while their work can't be read yet.
import server/scenarios { CommandResult, write_file }
import ./helpers {
  exports, in_lab, put, put_crown, put_exports, remove, rename, rows, survey_and_wait, surveyed,
  surveyed_by,
}

const arrived_unread = "design-14.stl arrived while mill-14.nc couldn't be read"

test "a design that's replaced while its milling file is being written leaves a doubt"
    with scenarios {
  in_lab(() => {
    put_crown("1", "14", 9h, 8h, 7h)
    _ = surveyed()
    (name, contents) = each(("mill-14.nc", ""), ("mill-14.nc.part", "half"))
    rename("jobs/1/mill-14.nc", "milled")
    put("1/{name}", contents, 0s)
    _ = surveyed()

    // Whatever else its date would put in doubt, there's the one reason.
    put("1/design-14.stl", "a fresh design", each(3h, 1h, -1h, 510m))
    if each(false, true) { _ = surveyed() }
    remove("jobs/1/{name}")
    put("1/mill-14.nc", "milling of the old design", 1h)
    result = surveyed(" --job 1")
    expect rows(result) == ["1 14 uncertain check milling {arrived_unread}"]
    expect result.exit_code == 1

    put("1/design-14.stl", "a third design", 10m)
    _ = surveyed()
    put("1/mill-14.nc", "its milling", 0s)
    expect rows(surveyed()) == ["1 14 ready"]
  })
}

test "unread work is doubted if its finished file is named by a rule, and its .part file isn't"
    with scenarios {
  in_lab(() => {
    put_exports()
    rename("jobs/1/00001-14.nc", "jobs/1/00001-14.nc.part")
    _ = surveyed_by(exports)
    put("1/00001-14_cad.stl", "a fresh design", 90m)
    rename("jobs/1/00001-14.nc.part", "jobs/1/00001-14.nc")
    why = "00001-14_cad.stl arrived while 00001-14.nc couldn't be read"
    expect rows(surveyed_by(exports)) == ["1 14 uncertain check milling {why}"]
  })
}

test "unread work is the one reason for a bridge's two files, whatever their other teeth show"
    with scenarios {
  in_lab(() => {
    put("1/scan-14.stl", "scan", 3h)
    put("1/design-14-15.stl", "", 0s)
    _ = surveyed()
    put("1/scan-14-15.stl", "a fresh scan", 2h)
    put("1/design-14-15.stl", "design", 2h)
    why = "scan-14-15.stl arrived while design-14-15.stl couldn't be read"
    expect rows(surveyed()) == ["1 14+15 uncertain check design {why}"]
  })
}

test "work whose input arrived while it couldn't be read is doubted, and so is a renumbered copy"
    with scenarios {
  in_lab(() => {
    write_file("jobs/1/scan-14.stl", "scan 1\n")
    write_file("jobs/2/scan-14.stl", "scan 2\n")
    write_file("jobs/3/scan-14.stl", "scan 3\n")
    write_file("jobs/3/design-14.stl", "design 3\n")
    write_file("jobs/3/mill-14.nc", "mill 3\n")
    write_file("jobs/5/scan-14.stl", "scan 5\n")
    expect survey_and_wait() == CommandResult {
      exit_code: 1,
      stdout: """
        JOB  TEETH  MARK       NEXT          WHY
        1    14     uncertain  check design  tooth 14 has no design file
        2    14     uncertain  check design  tooth 14 has no design file
        3    14     uncertain  check design  scan-14.stl and design-14.stl are too close in time to order
        5    14     uncertain  check design  tooth 14 has no design file

        This is the first survey, so it goes by dates alone.

        0 ready, 0 stale, 4 uncertain

        """,
    }

    write_file("jobs/1/design-14.stl", "design 1\n")
    write_file("jobs/2/design-14.stl", "")
    write_file("jobs/3/scan-14.stl", "fresh scan 3\n")
    write_file("jobs/4/scan-24.stl", "fresh scan 3\n")
    write_file("jobs/5/design-14.stl", "design 5\n")
    expect survey_and_wait() == CommandResult {
      exit_code: 1,
      stdout: """
        JOB  TEETH  MARK       NEXT           WHY
        1    14     uncertain  check milling  tooth 14 has no milling file
        2    14     uncertain  check design   design-14.stl is empty
        3    14     stale      redo design    scan-14.stl has contents that arrived after design-14.stl
        4    24     uncertain  check design   tooth 24 has no design file
        5    14     uncertain  check milling  tooth 14 has no milling file

        Since the last survey:
          new       1/design-14.stl
          changed   3/scan-14.stl
          new       4/scan-24.stl
          new       5/design-14.stl

        Not read:
          2/design-14.stl is empty

        0 ready, 1 stale, 4 uncertain

        """,
    }

    write_file("jobs/1/mill-14.nc", "")
    write_file("jobs/2/scan-14.stl", "fresh scan 2\n")
    write_file("jobs/4/design-24.stl", "design 3\n")
    write_file("jobs/5/mill-14.nc", "")
    expect survey_and_wait() == CommandResult {
      exit_code: 1,
      stdout: """
        JOB  TEETH  MARK       NEXT           WHY
        1    14     uncertain  check milling  mill-14.nc is empty
        2    14     uncertain  check design   design-14.stl is empty
        3    14     stale      redo design    scan-14.stl has contents that arrived after design-14.stl
        4    24     uncertain  check design   scan-24.stl wasn't there when design-24.stl was seen in job 3
        5    14     uncertain  check milling  mill-14.nc is empty

        Since the last survey:
          changed   2/scan-14.stl
          new       4/design-24.stl

        Not read:
          1/mill-14.nc is empty
          2/design-14.stl is empty
          5/mill-14.nc is empty

        0 ready, 1 stale, 4 uncertain

        """,
    }

    write_file("jobs/1/design-14.stl", "fresh design 1\n")
    write_file("jobs/2/design-14.stl", "design 2\n")
    write_file("jobs/4/mill-24.nc", "mill 3\n")
    write_file("jobs/5/mill-14.nc", "mill 5\n")
    expect survey_and_wait() == CommandResult {
      exit_code: 1,
      stdout: """
        JOB  TEETH  MARK       NEXT           WHY
        1    14     uncertain  check milling  mill-14.nc is empty
        2    14     uncertain  check design   scan-14.stl arrived while design-14.stl couldn't be read
        3    14     stale      redo design    scan-14.stl has contents that arrived after design-14.stl
        4    24     uncertain  check design   scan-24.stl wasn't there when design-24.stl was seen in job 3
        5    14     ready

        Since the last survey:
          changed   1/design-14.stl
          new       2/design-14.stl
          new       4/mill-24.nc
          new       5/mill-14.nc

        Not read:
          1/mill-14.nc is empty

        1 ready, 1 stale, 3 uncertain

        """,
    }

    write_file("jobs/1/mill-14.nc", "mill 1\n")
    expect survey_and_wait(" --job 1") == CommandResult {
      exit_code: 1,
      stdout: """
        JOB  TEETH  MARK       NEXT           WHY
        1    14     uncertain  check milling  design-14.stl arrived while mill-14.nc couldn't be read

        Since the last survey:
          new       1/mill-14.nc

        0 ready, 0 stale, 1 uncertain

        """,
    }

    write_file("jobs/1/mill-14.nc", "redone mill 1\n")
    write_file("jobs/2/mill-14.nc", "mill 2\n")
    write_file("jobs/5/Mill Street Dental rescan-14.stl", "fresh scan 5\n")
    expect survey_and_wait() == CommandResult {
      exit_code: 1,
      stdout: """
        JOB  TEETH  MARK       NEXT          WHY
        1    14     ready
        2    14     uncertain  check design  scan-14.stl arrived while design-14.stl couldn't be read
        3    14     stale      redo design   scan-14.stl has contents that arrived after design-14.stl
        4    24     uncertain  check design  scan-24.stl wasn't there when design-24.stl was seen in job 3
        5    14     uncertain  check scan    Mill Street Dental rescan-14.stl names more than one stage

        Since the last survey:
          changed   1/mill-14.nc
          new       2/mill-14.nc

        Not read:
          5/Mill Street Dental rescan-14.stl names more than one stage

        1 ready, 1 stale, 3 uncertain

        """,
    }
  })
}
