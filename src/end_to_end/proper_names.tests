// Files that get their proper names after a survey has seen them.
import server/scenarios { CommandResult, write_file }
import ./helpers { has_line, in_lab, put, put_crown, rename, survey_and_wait, surveyed }

test "a scan that gets its proper name was there all along" with scenarios {
  in_lab(() => {
    name = each("scan-upper.stl", "UpperJaw.stl")
    put("1/{name}", "scan", 3h)
    put("1/design-14.stl", "design", 2h)
    put("1/mill-14.nc", "milling", 1h)
    expect surveyed().exit_code == 1
    rename("jobs/1/{name}", "jobs/1/scan-14.stl")
    expect has_line(surveyed(), "recopied 1/scan-14.stl")
    expect has_line(surveyed(), "1 14 ready")
  })
}

test "a job's folder and its scan can be renamed together" with scenarios {
  in_lab(() => {
    put("1/UpperJaw.stl", "scan", 3h)
    put("1/design-14.stl", "design", 2h)
    _ = surveyed()
    rename("jobs/1", "jobs/2")
    rename("jobs/2/UpperJaw.stl", "jobs/2/scan-14.stl")
    put("2/scan-14.stl", "scan", 0s)
    put("2/mill-14.nc", "milling", 1s)
    expect has_line(surveyed(), "2 14 ready")
  })
}

test "a second scan that gets its proper name outdates nothing" with scenarios {
  in_lab(() => {
    put_crown("1", "14", 3h, 2h, 1h)
    put("1/scan-upper.stl", "the whole arch", 3h)
    _ = surveyed()
    rename("jobs/1/scan-upper.stl", "jobs/1/scan-17-27.stl")
    expect has_line(surveyed(), "1 14 ready")
  })
}

test "a scan that's copied for a second tooth keeps its date" with scenarios {
  in_lab(() => {
    put("1/scan-14.stl", "scan", 3h)
    put("1/design-14-15.stl", "design", 2h)
    put("1/mill-14-15.nc", "milling", 1h)
    expect has_line(surveyed(), "1 14+15 uncertain check scan tooth 15 has no scan file")
    put(each("1/scan-15.stl", "1/scan-14-15.stl"), "scan", 0s)
    expect has_line(surveyed(), "1 14+15 ready")
  })
}

test "a scan that waited under another name keeps its date when it replaces one" with scenarios {
  in_lab(() => {
    put("1/scan-14.stl", "first scan", 4h)
    put("1/incoming.stl", "second scan", 3h)
    _ = surveyed()
    put_crown("1", "14", 0s, 2h, 1h)
    put("1/scan-14.stl", "second scan", 0s)
    expect has_line(surveyed(), "1 14 ready")
  })
}

test "an outdated milling file is still outdated when it's copied into place" with scenarios {
  in_lab(() => {
    put_crown("1", "14", 9h, 8h, 7h)
    put(each("1/crown.nc", "1/mill-41.nc"), "second milling", 6h)
    _ = surveyed()
    put("1/scan-14.stl", "a fresh scan", each(3h, 99h))
    put("1/design-14.stl", "its design", 2h)
    _ = surveyed()
    put("1/mill-14.nc", "second milling", 0s)
    why = "design-14.stl has contents that arrived after mill-14.nc"
    expect has_line(surveyed(), "1 14 stale redo milling {why}")
  })
}

test "drafts that are moved into place together are as good as they were" with scenarios {
  in_lab(() => {
    put_crown("1", "14", 9h, 8h, 7h)
    _ = surveyed()
    drafts = [("a", "scan-14.stl"), ("b", "design-14.stl"), ("c", "mill-14.nc")]
    for at, (draft, _) in drafts { put("1/{draft}", draft, 3h - 1h * at) }
    _ = surveyed()
    for (draft, name) in drafts { rename("jobs/1/{draft}", "jobs/1/{name}") }
    expect has_line(surveyed(), "1 14 ready")
  })
}

test "reports follow files that get their proper names" with scenarios {
  in_lab(() => {
    write_file("mon/1/scan-upper.stl", "arch 1\n")
    write_file("mon/2/UpperJaw.stl", "arch 2\n")
    write_file("mon/3/scan-14.stl", "prep 3\n")
    write_file("mon/3/scan-upper.stl", "arch 3\n")
    write_file("mon/4/scan-14.stl", "prep 4\n")
    write_file("mon/5/scan-14.stl", "prep 5\n")
    write_file("mon/5/incoming.stl", "fresh 5\n")
    expect survey_and_wait(jobs: "mon") == CommandResult {
      exit_code: 1,
      stdout: """
        JOB  TEETH  MARK       NEXT          WHY
        3    14     uncertain  check scan    scan-upper.stl has no clear tooth numbers after its stage
        4    14     uncertain  check design  tooth 14 has no design file
        5    14     uncertain  check design  tooth 14 has no design file

        This is the first survey, so it goes by dates alone.

        Not read:
          1/scan-upper.stl has no clear tooth numbers after its stage
          3/scan-upper.stl has no clear tooth numbers after its stage

        Skipped:
          2/UpperJaw.stl names no stage
          5/incoming.stl names no stage

        0 ready, 0 stale, 3 uncertain

        """,
    }

    write_file("mon/1/design-14.stl", "design 1\n")
    write_file("mon/2/design-14.stl", "design 2\n")
    write_file("mon/3/design-14.stl", "design 3\n")
    write_file("mon/4/design-14.stl", "design 4\n")
    write_file("mon/5/design-14.stl", "design 5\n")
    expect survey_and_wait(jobs: "mon") == CommandResult {
      exit_code: 1,
      stdout: """
        JOB  TEETH  MARK       NEXT           WHY
        1    14     uncertain  check scan     scan-upper.stl has no clear tooth numbers after its stage
        2    14     uncertain  check scan     tooth 14 has no scan file
        3    14     uncertain  check scan     scan-upper.stl has no clear tooth numbers after its stage
        4    14     uncertain  check milling  tooth 14 has no milling file
        5    14     uncertain  check milling  tooth 14 has no milling file

        Since the last survey:
          new       1/design-14.stl
          new       2/design-14.stl
          new       3/design-14.stl
          new       4/design-14.stl
          new       5/design-14.stl

        Not read:
          1/scan-upper.stl has no clear tooth numbers after its stage
          3/scan-upper.stl has no clear tooth numbers after its stage

        Skipped:
          2/UpperJaw.stl names no stage
          5/incoming.stl names no stage

        0 ready, 0 stale, 5 uncertain

        """,
    }

    write_file("mon/1/mill-14.nc", "mill 1\n")
    write_file("mon/2/mill-14.nc", "mill 2\n")
    write_file("mon/3/mill-14.nc", "mill 3\n")
    write_file("mon/4/mill-14.nc", "mill 4\n")
    write_file("mon/5/mill-14.nc", "mill 5\n")
    write_file("mon/4/scan-upper.stl", "arch 4\n")
    expect survey_and_wait(jobs: "mon") == CommandResult {
      exit_code: 1,
      stdout: """
        JOB  TEETH  MARK       NEXT        WHY
        1    14     uncertain  check scan  scan-upper.stl has no clear tooth numbers after its stage
        2    14     uncertain  check scan  tooth 14 has no scan file
        3    14     uncertain  check scan  scan-upper.stl has no clear tooth numbers after its stage
        4    14     uncertain  check scan  scan-upper.stl has no clear tooth numbers after its stage
        5    14     ready

        Since the last survey:
          new       1/mill-14.nc
          new       2/mill-14.nc
          new       3/mill-14.nc
          new       4/mill-14.nc
          new       5/mill-14.nc

        Not read:
          1/scan-upper.stl has no clear tooth numbers after its stage
          3/scan-upper.stl has no clear tooth numbers after its stage
          4/scan-upper.stl has no clear tooth numbers after its stage

        Skipped:
          2/UpperJaw.stl names no stage
          5/incoming.stl names no stage

        1 ready, 0 stale, 4 uncertain

        """,
    }

    write_file("tue/1/design-14.stl", "design 1\n")
    write_file("tue/1/mill-14.nc", "mill 1\n")
    write_file("tue/1/scan-14.stl", "arch 1\n")
    write_file("tue/2/design-14.stl", "design 2\n")
    write_file("tue/2/mill-14.nc", "mill 2\n")
    write_file("tue/2/scan-14.stl", "arch 2\n")
    write_file("tue/3/design-14.stl", "design 3\n")
    write_file("tue/3/mill-14.nc", "mill 3\n")
    write_file("tue/3/scan-14.stl", "prep 3\n")
    write_file("tue/3/scan-17-27.stl", "arch 3\n")
    write_file("tue/4/design-14.stl", "design 4\n")
    write_file("tue/4/mill-14.nc", "mill 4\n")
    write_file("tue/4/scan-14.stl", "prep 4\n")
    write_file("tue/4/scan-17-27.stl", "arch 4\n")
    write_file("tue/5/design-14.stl", "design 5\n")
    write_file("tue/5/mill-14.nc", "mill 5\n")
    write_file("tue/5/scan-14.stl", "fresh 5\n")
    expect survey_and_wait(jobs: "tue") == CommandResult {
      exit_code: 1,
      stdout: """
        JOB  TEETH  MARK   NEXT         WHY
        1    14     ready
        2    14     ready
        3    14     ready
        4    14     stale  redo design  scan-17-27.stl has contents that arrived after design-14.stl
        5    14     stale  redo design  scan-14.stl has contents that arrived after design-14.stl

        Since the last survey:
          recopied  1/design-14.stl
          recopied  1/mill-14.nc
          recopied  1/scan-14.stl
          recopied  2/design-14.stl
          recopied  2/mill-14.nc
          recopied  2/scan-14.stl
          recopied  3/design-14.stl
          recopied  3/mill-14.nc
          recopied  3/scan-14.stl
          recopied  3/scan-17-27.stl
          recopied  4/design-14.stl
          recopied  4/mill-14.nc
          recopied  4/scan-14.stl
          recopied  4/scan-17-27.stl
          recopied  5/design-14.stl
          recopied  5/mill-14.nc
          changed   5/scan-14.stl

        3 ready, 2 stale, 0 uncertain

        """,
    }
  })
}
