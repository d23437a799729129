// Surveys of one job, by --job.
import file_details
import io
import server/scenarios { CommandResult, main_host, read_file_bytes, write_file }
import ./helpers {
  changes_in, exports, has_line, in_lab, outdated, put, put_crown, put_exports, put_rescanned,
  remove, rename, rows, survey_and_wait, surveyed,
}

test "a job that isn't there, or a second --job, is refused, and nothing is saved" with scenarios {
  in_lab(() => {
    put_crown("1", "14", 3h, 2h, 1h)
    put_crown("gone", "14", 3h, 2h, 1h)
    has_memory = each(false, true)
    if has_memory { _ = surveyed() }
    remove("jobs/gone")
    saved = read_file_bytes("memory/surveys")
    (options, why) = each(
      (" --job gone", "no such job"),
      (" --job ''", "no such job"),
      (" --job --help", "no such job"),
      (" --job 1 --job 1", "only once"),
      (" --job=gone --job=1", "only once"),
    )
    result = surveyed(options)
    expect result.exit_code == 2 and result.stdout == "" and result.stderr.contains(why)
    expect read_file_bytes("memory/surveys") == saved
    main_host().run_function(() => { expect io.exists("memory") == has_memory })
  })
}

test "one job passes only if it has crowns, all are ready and all was read" with scenarios {
  in_lab(() => {
    put("2/scan.stl", "no teeth", 1h)
    put("-1/.keep", "", 0s)
    expect surveyed(" --job -1").exit_code == 1
    put_crown("-1", "14", 3h, 2h, 1h)
    expect surveyed(" --job -1").exit_code == 0
    put("-1/scan-21.stl", each("a second tooth", ""), 1h)
    result = surveyed(" --job -1")
    expect has_line(result, "-1 14 ready") and result.exit_code == 1
  })
}

test "a job with no row isn't ready to mill" with scenarios {
  in_lab(() => {
    write_file("names.txt", "ignore old/*\nmill *-\{teeth}.nc\n")
    write_file("jobs/12 remake/old/00012-14.nc", "old mill\n")
    write_file("jobs/12 remake/order.pdf", "order\n")
    write_file("jobs/13/00013-21.nc", "mill 13\n")
    expect survey_and_wait(" --names names.txt --job '12 remake'") == CommandResult {
      exit_code: 1,
      stdout: """
        This is the first survey, so it goes by dates alone.

        Skipped:
          12 remake/order.pdf names no stage

        0 ready, 0 stale, 0 uncertain

        """,
    }
  })
}

test "a job that's a link is listed as not read when it's surveyed alone" with scenarios {
  in_lab(() => {
    put_crown("1", "14", 3h, 2h, 1h)
    main_host().run_function(() => file_details.make_symlink("1", "jobs/2"))
    result = surveyed(" --job 2")
    expect has_line(result, "2 is a link, and links aren't followed") and result.exit_code == 1
  })
}

test "--job works with the other options" with scenarios {
  in_lab(() => {
    put_exports()
    put_crown("2", "3-5", 3h, 2h, 1h)
    expect rows(surveyed(" --job 2 --numbering universal")) == ["2 3+4+5 ready"]
    expect surveyed(" --job 2 --numbering universal --tolerance 90m").exit_code == 1
    write_file("names", exports.join("\n"))
    expect rows(surveyed(" --job 1 --names names")) == ["1 14 ready"]
    expect surveyed(each("", " --job 1", " --job 2")).stderr.contains("needs --names")
  })
}

test "one job is checked between full surveys, which miss no change" with scenarios {
  in_lab(() => {
    write_file("jobs/104/scan-14.stl", "scan a\n")
    write_file("jobs/1042/scan-21.stl", "scan b\n")
    write_file("jobs/prices.txt", "prices\n")
    expect survey_and_wait(" --job 104") == CommandResult {
      exit_code: 1,
      stdout: """
        JOB  TEETH  MARK       NEXT          WHY
        104  14     uncertain  check design  tooth 14 has no design file

        This is the first survey, so it goes by dates alone.

        0 ready, 0 stale, 1 uncertain

        """,
    }

    write_file("jobs/104/design-14.stl", "design a\n")
    expect survey_and_wait() == CommandResult {
      exit_code: 1,
      stdout: """
        JOB   TEETH  MARK       NEXT           WHY
        104   14     uncertain  check milling  tooth 14 has no milling file
        1042  21     uncertain  check design   tooth 21 has no design file

        Since the last survey:
          new       104/design-14.stl
          new       1042/scan-21.stl

        Skipped:
          prices.txt is in no job's folder

        0 ready, 0 stale, 2 uncertain

        """,
    }

    write_file("jobs/104/mill-14.nc", "mill a\n")
    write_file("jobs/104/notes.txt", "shade A2\n")
    write_file("jobs/1042/scan-21.stl", "fresh scan b\n")
    write_file("jobs/7/scan-upper.stl", "scan c\n")
    expect survey_and_wait(" --job 104") == CommandResult {
      exit_code: 0,
      stdout: """
        JOB  TEETH  MARK   NEXT  WHY
        104  14     ready

        Since the last survey:
          new       104/mill-14.nc

        Skipped:
          104/notes.txt names no stage

        1 ready, 0 stale, 0 uncertain

        """,
    }

    write_file("jobs/104/scan-14.stl", "fresh scan a\n")
    expect survey_and_wait(" --job 10")
      == CommandResult { exit_code: 2, stderr: "crown-survey: no such job: 10\n" }

    expect survey_and_wait(" --job 1042/../104")
      == CommandResult { exit_code: 2, stderr: "crown-survey: no such job: 1042/../104\n" }

    expect survey_and_wait(" --job 104") == CommandResult {
      exit_code: 1,
      stdout: """
        JOB  TEETH  MARK   NEXT         WHY
        104  14     stale  redo design  scan-14.stl has contents that arrived after design-14.stl

        Since the last survey:
          changed   104/scan-14.stl

        Skipped:
          104/notes.txt names no stage

        0 ready, 1 stale, 0 uncertain

        """,
    }

    expect survey_and_wait() == CommandResult {
      exit_code: 1,
      stdout: """
        JOB   TEETH  MARK       NEXT          WHY
        104   14     stale      redo design   scan-14.stl has contents that arrived after design-14.stl
        1042  21     uncertain  check design  tooth 21 has no design file

        Since the last survey:
          changed   1042/scan-21.stl

        Not read:
          7/scan-upper.stl has no clear tooth numbers after its stage

        Skipped:
          104/notes.txt names no stage
          prices.txt is in no job's folder

        0 ready, 1 stale, 1 uncertain

        """,
    }
  })
}

test "a rename is followed by a survey of that job, even after one of another" with scenarios {
  in_lab(() => {
    for job in ["1042", "7"] { put_crown(job, "14", 3h, 2h, 1h) }
    _ = surveyed()
    for (from, to) in [("1042", "1042-rush"), ("1042-rush", "1042")] {
      rename("jobs/{from}", "jobs/{to}")
      put("{to}/scan-14.stl", "a fresh scan in {to}", 150m)
      expect has_line(surveyed(" --job 7"), "Nothing has changed since the last survey.")
      result = surveyed(" --job {to}")
      expect rows(result) == ["{to} 14 {outdated}"] and has_line(result, "changed {to}/scan-14.stl")
      expect has_line(surveyed(), "Nothing has changed since the last survey.")
    }
  })
}

test "a copy that's surveyed alone is doubted, and isn't taken for a rename" with scenarios {
  in_lab(() => {
    put_crown("1042", "14", 3h, 2h, 1h)
    _ = surveyed()
    for job in ["1042", "1042-copy"] { put_rescanned(job) }
    why = "scan-14.stl wasn't there when design-14.stl was seen in job 1042"
    expect rows(surveyed(" --job 1042-copy")).has("1042-copy 14 uncertain check design {why}")
    expect has_line(surveyed(), "changed 1042/scan-14.stl")
  })
}

test "a job that's gone is listed as removed by the next full survey" with scenarios {
  in_lab(() => {
    for job in ["1", "2"] { put_crown(job, "14", 3h, 2h, 1h) }
    _ = surveyed()
    remove("jobs/2")
    expect has_line(surveyed(" --job 1"), "Nothing has changed since the last survey.")
    expect has_line(surveyed(), "removed 2/scan-14.stl")
  })
}

// Job 1 is split into a and b, b's scan is replaced, and then only a is surveyed.
fn split_and_survey_one_part() {
  for tooth in [14, 21] { put("1/scan-{tooth}.stl", "scan {tooth}", 3h) }
  put("1/mill-21.nc", "milling", 1h)
  _ = surveyed()
  rename("jobs/1", "jobs/b")
  put("a/.keep", "", 0s)
  rename("jobs/b/scan-14.stl", "jobs/a/scan-14.stl")
  put("b/scan-21.stl", "a fresh scan", 3h)
  _ = surveyed(" --job a")
}

test "surveying one part of a split job hides no change in the other" with scenarios {
  in_lab(() => {
    split_and_survey_one_part()
    expect changes_in(surveyed(each("", " --job b")))
      == ["removed b/scan-14.stl", "changed b/scan-21.stl"]
    expect changes_in(surveyed()) == []
  })
}

test "a renamed job's files aren't removed from its old name, even if that's used again"
    with scenarios {
  in_lab(() => {
    put_crown("1", "14", 3h, 2h, 1h)
    _ = surveyed()
    rename("jobs/1", "jobs/2")
    put("unopened/.keep", "", 0s)
    expect changes_in(surveyed(" --job 2")) == []
    if each(false, true) {
      put("1/scan-14.stl", "another patient's", 1h)
      expect changes_in(surveyed(each("", " --job 1"))) == ["new 1/scan-14.stl"]
    }

    expect changes_in(surveyed()) == []
  })
}

test "one part of a split job isn't taken for the other, once that has gone" with scenarios {
  in_lab(() => {
    split_and_survey_one_part()
    rename("jobs/a", each("archive", "jobs/a-done"))
    changes = changes_in(surveyed(each("", " --job b")))
    expect changes.has("changed b/scan-21.stl")
  })
}
