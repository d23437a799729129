// The memory, through damage, faults and surveys that run at once.
import sim
import server/scenarios {
  CommandResult, check_all_or_nothing, check_concurrent, read_file, write_file,
}
import ./helpers { exports, has_line, in_lab, put, put_crown, surveyed }

// Only the memory shows that this crown is ready, since the scan's new date says otherwise.
fn survey_and_touch_scan() {
  put_crown("1", "14", 3h, 2h, 1h)
  expect surveyed().exit_code == 0
  put("1/scan-14.stl", "scan of 1", 0s)
  put_crown("2", "21", 3h, 2h, 1h)
}

test "a damaged memory is refused and left alone" with scenarios {
  in_lab(() => {
    put_crown("1", "14", 3h, 2h, 1h)
    write_file("memory/surveys", "junk")
    expect surveyed() == CommandResult {
      exit_code: 2,
      stderr: "crown-survey: the memory of earlier surveys is damaged, or is from a newer version\n",
    }

    expect read_file("memory/surveys") == "junk"
  })
}

// A read that fails is saved as a gap, which is neither the old state nor the new one. So the next
// test has the failing disk.
test "a survey that's killed or loses power is saved whole or not at all" with scenarios {
  in_lab(() => {
    survey_and_touch_scan()
    check_all_or_nothing("jobs memory", reads: ["jobs memory"], except: [:error])
  })
}

test "no fault, of the disk or otherwise, costs an earlier survey or passes stale work"
    with scenarios {
  in_lab(() => {
    put_crown("3", "31", 3h, 2h, 1h)
    survey_and_touch_scan()
    put("3/scan-31.stl", "a fresh scan with an old date", 9h)
    expect not has_line(simulate(() => surveyed()), "3 31 ready")
    expect surveyed().stdout.starts_with("""
      JOB  TEETH  MARK   NEXT         WHY
      1    14     ready
      2    21     ready
      3    31     stale  redo design  scan-31.stl has contents that arrived after design-31.stl

      """)
  })
}

test "two surveys at once act as if one ran after the other" with scenarios {
  set_time_limit(120s)
  in_lab(() => {
    survey_and_touch_scan()
    check_concurrent("jobs memory", "jobs memory", reads: ["jobs memory"])
  })
}

test "surveys of two jobs at once are both remembered" with scenarios {
  set_time_limit(120s)
  in_lab(() => {
    for job in ["1", "2"] { put("{job}/scan-14.stl", "scan of {job}", 1h) }
    check_concurrent("jobs memory --job 1", "jobs memory --job 2", reads: ["jobs memory"])
  })
}

test "a survey without names comes before one with them, or is refused" with scenarios {
  set_time_limit(120s)
  in_lab(() => {
    put("1/prep 14.ply", "scan", 3h)
    write_file("names", exports.join("\n"))
    check_concurrent("jobs memory", "jobs memory --names names", reads: ["jobs memory"])
  })
}

test "a crown that's redone in the middle of a survey isn't remembered as stale" with scenarios {
  in_lab(() => {
    // These are read in this order, so the survey may get the old scan and then the new design.
    paths = ["1/a-scan-14", "1/b-design-14", "1/c-mill-14"]
    for at, path in paths { put(path, "old {path}", 9h - 1h * at) }
    expect surveyed().exit_code == 0

    operation = each(1..=100)
    (overtaken, redone) = sim.pause_at_file_operation(
      operation,
      1m,
      () => surveyed(),
      _ => {
        for at, path in paths { put(path, "new {path}", 3h - 1h * at) }
      },
    )

    if operation == 100 { expect redone is none }  // So no operation was left out.

    // If it read the old scan while the work changed, that work may have been begun from it.
    work = paths.first_where(path => has_line(overtaken, "{path} changed during the survey"))
    row = match work else "" {
      "1/b-design-14" =>
        "uncertain check design a-scan-14 arrived while b-design-14 couldn't be read"
      "1/c-mill-14" => "uncertain check milling a-scan-14 arrived while c-mill-14 couldn't be read"
      else => "ready"
    }

    expect has_line(surveyed(), "1 14 {row}")
  })
}
