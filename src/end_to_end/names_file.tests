// A lab's own rules for names, given by --names.
import io
import server/scenarios { CommandResult, main_host, read_file_bytes, write_file }
import ./helpers {
  exports, has_line, in_lab, is_refused, put, put_crown, put_exports, rename, rows, survey_and_wait,
  surveyed, surveyed_by,
}

test "a crown that's named by rules is ready until a file comes that none foresaw" with scenarios {
  in_lab(() => {
    put_exports()
    put("readme", "in no job", 1h)
    expect surveyed_by(exports).exit_code == 0
    put("1/retake.ply", each("a fresh scan", ""), 9h)
    expect has_line(surveyed_by(exports), "1 14 uncertain check scan retake.ply matches no rule")
  })
}

test "work that's moved to an ignored folder has been removed" with scenarios {
  in_lab(() => {
    put_exports()
    put("1/old/.keep", "", 0s)
    _ = surveyed_by(exports)
    rename("jobs/1/00001-14.nc", "jobs/1/old/00001-14.nc")
    result = surveyed_by(exports)
    expect has_line(result, "1 14 uncertain check milling tooth 14 has no milling file")
    expect has_line(result, "removed 1/00001-14.nc") and not result.stdout.contains("old/")
  })
}

test "files that were skipped get their proper names from the first rules" with scenarios {
  in_lab(() => {
    put_exports()
    _ = if each(false, true) { surveyed_by([]) } else { surveyed() }
    put("1/prep 14.ply", "scan", 0s)
    result = surveyed_by(exports)
    expect has_line(result, "1 14 ready") and has_line(result, "recopied 1/prep 14.ply")
  })
}

test "a names file that's missing or wrong is refused, and nothing is saved" with scenarios {
  in_lab(() => {
    put_exports()
    expect surveyed(" --names names")
      == CommandResult { exit_code: 2, stderr: "crown-survey: \"names\": no such file or folder\n" }
    expect surveyed_by(["# Ours", "mill *.nc"]) == CommandResult {
      exit_code: 2,
      stderr: "crown-survey: line 2 of the names file: this kind needs \{teeth} exactly once\n",
    }

    main_host().run_function(() => { expect not io.exists("memory") })
  })
}

test "once a survey with names is saved, the memory needs them, though they may be empty"
    with scenarios {
  in_lab(() => {
    put(each("1/scan-14.stl", ".no-job"), "scan", 1h)
    expect surveyed_by(["nonsense"]).exit_code == 2
    expect surveyed().exit_code != 2
    expect surveyed_by(exports).exit_code != 2
    put_crown("2", "14", 3h, 2h, 1h)
    saved = read_file_bytes("memory/surveys")
    expect surveyed() == CommandResult {
      exit_code: 2,
      stderr: "crown-survey: this MEMORY needs --names, since an earlier survey had it\n",
    }

    expect read_file_bytes("memory/surveys") == saved
    expect has_line(surveyed_by([]), "2 14 ready")
    expect surveyed().exit_code == 2
  })
}

test "jaws have rows only in a job that has no other" with scenarios {
  in_lab(() => {
    put("1/a-LowerJaw.stl", "lower", 3h)
    put("1/b-UpperJaw.stl", "upper", 3h)
    put("1/c-UpperJaw.ply", "upper in color", 3h)
    put("2/a-UpperJaw.stl", "", 3h)
    empty = "2 upper uncertain check scan a-UpperJaw.stl is empty"
    expect rows(surveyed_by(exports)) == [
      "1 upper uncertain check design the upper jaw has no design file",
      "1 lower uncertain check design the lower jaw has no design file",
      empty,
    ]

    put("1/prep 14.ply", "prep", 3h)
    expect rows(surveyed_by(exports))
      == ["1 14 uncertain check design tooth 14 has no design file", empty]
  })
}

test "a fresh scan of a jaw outdates the crowns of that jaw alone" with scenarios {
  in_lab(() => {
    for jaw in ["Upper", "Lower"] { put("1/1-{jaw}Jaw.stl", jaw, 3h) }
    for tooth in [14, 75] {
      put("1/design-{tooth}.stl", "design {tooth}", 2h)
      put("1/mill-{tooth}.nc", "milling {tooth}", 1h)
    }

    expect rows(surveyed_by(exports)) == ["1 14 ready", "1 75 ready"]
    put("1/1-LowerJaw.stl", "a fresh scan", 9h)
    expect rows(surveyed_by(exports)) == [
      "1 14 ready",
      "1 75 stale redo design 1-LowerJaw.stl has contents that arrived after design-75.stl",
    ]
  })
}

test "a file that a new rule reads differently has been renamed" with scenarios {
  in_lab(() => {
    put_crown("1", "14", 3h, 2h, 1h)
    put("1/scan-14-stock.stl", "a design", 4h)
    _ = surveyed()

    // The last rule agrees with the built-in name, and so renames nothing.
    rules = [`design scan-{teeth}-stock.stl`, `mill *{teeth}.nc`]
    expect surveyed_by(rules).stdout == """
      JOB  TEETH  MARK   NEXT          WHY
      1    14     stale  redo milling  scan-14-stock.stl has contents that arrived after mill-14.nc
                                       check first: scan-14-stock.stl arrived after scan-14.stl, but is dated before it

      Since the last survey:
        removed   1/scan-14-stock.stl
        new       1/scan-14-stock.stl

      0 ready, 1 stale, 0 uncertain

      """
  })
}

const sample_rules = [
  `# Our exports`,
  `ignore old/*`,
  `ignore *.dcm`,
  "",
  `upper  *-UpperJaw.*`,
  `lower  *-LowerJaw.* `,
  `scan   prep {teeth}.ply`,
  `design *-{teeth}-*_cad.stl`,
  `mill   *-{teeth}.nc`,
  "",
]

test "exported files are followed from the jaws to a fresh scan" with scenarios {
  in_lab(() => {
    write_file("names.txt", sample_rules.join("\r\n"))
    write_file("jobs/12/00012-UpperJaw.stl", "upper 12\n")
    write_file("jobs/12/00012-LowerJaw.stl", "lower 12\n")
    write_file("jobs/12/00012-UpperJaw.png", "preview\n")
    write_file("jobs/12/ct/001.dcm", "slice\n")
    write_file("jobs/13/2027-01-04_00013-003-lowerjaw.STL", "lower 13\n")
    write_file("jobs/14/prep 21.ply", "prep 14\n")
    expect survey_and_wait(" --names names.txt") == CommandResult {
      exit_code: 1,
      stdout: """
        JOB  TEETH  MARK       NEXT          WHY
        12   upper  uncertain  check design  the upper jaw has no design file
        12   lower  uncertain  check design  the lower jaw has no design file
        13   lower  uncertain  check design  the lower jaw has no design file
        14   21     uncertain  check design  tooth 21 has no design file

        This is the first survey, so it goes by dates alone.

        Skipped:
          12/00012-UpperJaw.png is a note or a picture

        0 ready, 0 stale, 4 uncertain

        """,
    }

    write_file("jobs/12/00012-14-crown_cad.stl", "design 12\n")
    write_file("jobs/13/2027-01-04_00013-003-35-37-bridge_cad.stl", "design 13\n")
    write_file("jobs/14/design-21.stl", "design 14\n")
    expect survey_and_wait(" --names names.txt") == CommandResult {
      exit_code: 1,
      stdout: """
        JOB  TEETH     MARK       NEXT           WHY
        12   14        uncertain  check milling  tooth 14 has no milling file
        13   35+36+37  uncertain  check milling  tooth 35 has no milling file
                                                 tooth 36 has no milling file
                                                 tooth 37 has no milling file
        14   21        uncertain  check milling  tooth 21 has no milling file

        Since the last survey:
          new       12/00012-14-crown_cad.stl
          new       13/2027-01-04_00013-003-35-37-bridge_cad.stl
          new       14/design-21.stl

        Skipped:
          12/00012-UpperJaw.png is a note or a picture

        0 ready, 0 stale, 3 uncertain

        """,
    }

    write_file("jobs/12/00012-14.nc", "mill 12\n")
    write_file("jobs/12/ct/002.dcm", "")
    write_file("jobs/12/old/00012-UpperJaw.stl", "another upper\n")
    write_file("jobs/13/2027-01-04_00013-003-35-37.nc", "mill 13\n")
    write_file("jobs/14/00014-21.nc", "mill 14\n")
    expect survey_and_wait(" --names names.txt") == CommandResult {
      exit_code: 0,
      stdout: """
        JOB  TEETH     MARK   NEXT  WHY
        12   14        ready
        13   35+36+37  ready
        14   21        ready

        Since the last survey:
          new       12/00012-14.nc
          new       13/2027-01-04_00013-003-35-37.nc
          new       14/00014-21.nc

        Skipped:
          12/00012-UpperJaw.png is a note or a picture

        3 ready, 0 stale, 0 uncertain

        """,
    }

    write_file("jobs/12/00012-LowerJaw.stl", "fresh lower 12\n")
    expect is_refused(survey_and_wait(), "needs --names")

    write_file("bad.txt", "# Our exports\n\nignore old/*\nmill *.nc\nbite *-TotalJaw.stl\n")
    expect is_refused(survey_and_wait(" --names bad.txt"), "line 4")

    write_file("jobs/13/2027-01-04_00013-003-lowerjaw.STL", "fresh lower 13\n")
    write_file("jobs/14/retake.ply", "fresh prep 14\n")
    expect survey_and_wait(" --names names.txt") == CommandResult {
      exit_code: 1,
      stdout: """
        JOB  TEETH     MARK       NEXT         WHY
        12   14        ready
        13   35+36+37  stale      redo design  2027-01-04_00013-003-lowerjaw.STL has contents that arrived after 2027-01-04_00013-003-35-37-bridge_cad.stl
        14   21        uncertain  check scan   retake.ply matches no rule

        Since the last survey:
          changed   12/00012-LowerJaw.stl
          changed   13/2027-01-04_00013-003-lowerjaw.STL

        Not read:
          14/retake.ply matches no rule

        Skipped:
          12/00012-UpperJaw.png is a note or a picture

        1 ready, 1 stale, 1 uncertain

        """,
    }
  })
}

test "a memory from before the rules goes on under them" with scenarios {
  in_lab(() => {
    write_file("jobs/1/00001-UpperJaw.stl", "upper 1\n")
    write_file("jobs/2/scan-30.stl", "scan 2\n")
    write_file("jobs/2/old/mill-30.nc", "old mill 2\n")
    expect survey_and_wait(" --numbering universal") == CommandResult {
      exit_code: 1,
      stdout: """
        JOB  TEETH  MARK       NEXT          WHY
        2    30     uncertain  check design  tooth 30 has no design file
                                             scan-30.stl and old/mill-30.nc are too close in time to order

        This is the first survey, so it goes by dates alone.

        Skipped:
          1/00001-UpperJaw.stl names no stage

        0 ready, 0 stale, 1 uncertain

        """,
    }

    write_file("names.txt", sample_rules.join("\n"))
    write_file("jobs/1/00001-3-crown_cad.stl", "design 1\n")
    write_file("jobs/3/00003-40.nc", "mill 3\n")
    write_file("jobs/4/14-16.nc", "mill 4\n")
    write_file("jobs/4/notes.txt", "due Friday\n")
    expect survey_and_wait(" --names names.txt --numbering universal") == CommandResult {
      exit_code: 1,
      stdout: """
        JOB  TEETH  MARK       NEXT           WHY
        1    3      uncertain  check milling  tooth 3 has no milling file
        2    30     uncertain  check design   tooth 30 has no design file

        Since the last survey:
          new       1/00001-3-crown_cad.stl
          recopied  1/00001-UpperJaw.stl
          removed   2/old/mill-30.nc

        Not read:
          3/00003-40.nc has no clear tooth numbers
          4/14-16.nc matches no rule

        Skipped:
          4/notes.txt names no stage

        0 ready, 0 stale, 2 uncertain

        """,
    }
  })
}
