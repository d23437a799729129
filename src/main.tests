// These tests run the real main on a simulated machine.
import server/scenarios { CommandResult, run_command }
import ./end_to_end/helpers {
  exports, has_line, in_lab, outdated, put, put_crown, put_exports, put_rescanned, remove, rename,
  rows, surveyed, surveyed_by,
}

test "the exit code is 0 only if all is ready" with scenarios {
  in_lab(() => {
    put_crown("1", "14", 3h, 2h, 1h)
    expect surveyed().exit_code == 0
    put("2/scan.stl", "no teeth", 1h)
    expect surveyed().exit_code == 1
  })
}

test "the tolerance and the numbering can be chosen" with scenarios {
  in_lab(() => {
    put_crown("1", "3-5", 3h, 2h, 1h)
    expect has_line(surveyed(" --numbering universal"), "1 3+4+5 ready")
    expect has_line(
      surveyed(" --numbering universal --tolerance 90m"),
      "0 ready, 0 stale, 1 uncertain",
    )
    expect surveyed(" --tolerance=-1s").exit_code == 2
  })
}

test "a file's name can't forge a line" with scenarios {
  in_lab(() => {
    put("1\n2  14  ready/scan-14\n3  14  ready", "", 1h)
    expect surveyed().stdout
      .lines()
      .all(line => not line.starts_with("2") and not line.starts_with("3"))
  })
}

test "a missing folder is a failure" with scenarios {
  in_lab(() => {
    expect surveyed()
      == CommandResult { exit_code: 2, stderr: "crown-survey: \"jobs\": no such file or folder\n" }
  })
}

type Route = copied | moved_to_empty | renamed_after_copy | given_used_name

test "a stale job isn't ready in a folder that it can't be followed to" with scenarios {
  in_lab(() => {
    route = each(Route.all)
    put_crown("1042", "14", 3h, 2h, 1h)
    _ = surveyed()
    put_rescanned("1042")
    match route {
      :copied => {}
      :moved_to_empty => put("1042-rush/.keep", "", 0s)
      :renamed_after_copy => put_rescanned("1042-copy")
      :given_used_name => put_crown("1042-rush", "14", 9h, 8h, 7h)
    }

    expect has_line(surveyed(), "1042 14 {outdated}")
    for job in ["1042-copy", "1042-rush"] { remove("jobs/{job}") }
    if route is :copied {
      put_rescanned("1042-rush")
    } else {
      rename("jobs/1042", "jobs/1042-rush")
    }

    why = "scan-14.stl wasn't there when design-14.stl was seen in job 1042"
    expect has_line(surveyed(), "1042-rush 14 uncertain check design {why}")
  })
}

test "the memory can't be kept among the jobs" with scenarios {
  in_lab(() => {
    put_crown("1", "14", 3h, 2h, 1h)
    expect run_command("jobs jobs/memory")
      == CommandResult { exit_code: 2, stderr: "crown-survey: MEMORY has to be outside JOBS\n" }
  })
}

test "a copy of a stale job that's named by rules is doubted" with scenarios {
  in_lab(() => {
    put_exports()
    _ = surveyed_by(exports)
    put("1/prep 14.ply", "a fresh scan", 3h)
    _ = surveyed_by(exports)
    put("2/00002-UpperJaw.ply", "a fresh scan", 3h)
    put("2/00002-14_cad.stl", "design", 2h)
    put("2/00002-14.nc", "milling", 1h)
    why = "00002-UpperJaw.ply wasn't there when 00002-14_cad.stl was seen in job 1"
    expect has_line(surveyed_by(exports), "2 14 uncertain check design {why}")
  })
}

test "the help doesn't offer a second --job" with scenarios {
  in_lab(() => {
    result = run_command("--help")
    expect result.exit_code == 0
    expect has_line(result, "--job NAME survey only this job, and exit with 1 if it has no crown")
  })
}

const arrived_unread = "design-14.stl arrived while mill-14.nc couldn't be read"

test "a design that's replaced while its milling file is being written leaves a doubt"
    with scenarios {
  in_lab(() => {
    put_crown("1", "14", 9h, 8h, 7h)
    _ = surveyed()
    (name, contents) = each(("mill-14.nc", ""), ("mill-14.nc.part", "half"))
    rename("jobs/1/mill-14.nc", "milled")
    put("1/{name}", contents, 0s)
    _ = surveyed()

    // Whatever else its date would put in doubt, there's the one reason.
    put("1/design-14.stl", "a fresh design", each(3h, 1h, -1h, 510m))
    if each(false, true) { _ = surveyed() }
    remove("jobs/1/{name}")
    put("1/mill-14.nc", "milling of the old design", 1h)
    result = surveyed(" --job 1")
    expect rows(result) == ["1 14 uncertain check milling {arrived_unread}"]
    expect result.exit_code == 1

    put("1/design-14.stl", "a third design", 10m)
    _ = surveyed()
    put("1/mill-14.nc", "its milling", 0s)
    expect rows(surveyed()) == ["1 14 ready"]
  })
}

test "so it does if the finished file is named by a rule, and the unfinished one isn't"
    with scenarios {
  in_lab(() => {
    put_exports()
    rename("jobs/1/00001-14.nc", "jobs/1/00001-14.nc.part")
    _ = surveyed_by(exports)
    put("1/00001-14_cad.stl", "a fresh design", 90m)
    rename("jobs/1/00001-14.nc.part", "jobs/1/00001-14.nc")
    why = "00001-14_cad.stl arrived while 00001-14.nc couldn't be read"
    expect rows(surveyed_by(exports)) == ["1 14 uncertain check milling {why}"]
  })
}

test "a bridge's two files get that reason alone, whatever their other teeth show" with scenarios {
  in_lab(() => {
    put("1/scan-14.stl", "scan", 3h)
    put("1/design-14-15.stl", "", 0s)
    _ = surveyed()
    put("1/scan-14-15.stl", "a fresh scan", 2h)
    put("1/design-14-15.stl", "design", 2h)
    why = "scan-14-15.stl arrived while design-14-15.stl couldn't be read"
    expect rows(surveyed()) == ["1 14+15 uncertain check design {why}"]
  })
}

test "a stale crown isn't ready in a copy whose tooth number is corrected" with scenarios {
  in_lab(() => {
    put_crown("1042", "14", 3h, 2h, 1h)
    _ = surveyed()
    put_rescanned("1042")
    expect has_line(surveyed(), "1042 14 {outdated}")
    put("4/scan-24.stl", "a fresh scan", 150m)
    put("4/design-24.stl", "design of 1042", 2h)
    put("4/mill-24.nc", "milling of 1042", 1h)
    why = "scan-24.stl wasn't there when design-24.stl was seen in job 1042"
    result = surveyed(" --job 4")
    expect rows(result) == ["4 24 uncertain check design {why}"] and result.exit_code == 1
  })
}
