// The command line and the exit code. The other tests of the whole program are in end_to_end/.
import server/scenarios { CommandResult, run_command }
import ./end_to_end/helpers { has_line, in_lab, put, put_crown, surveyed }

test "the exit code is 0 only if all is ready" with scenarios {
  in_lab(() => {
    put_crown("1", "14", 3h, 2h, 1h)
    expect surveyed().exit_code == 0
    put("2/scan.stl", "no teeth", 1h)
    expect surveyed().exit_code == 1
  })
}

test "the tolerance and the numbering can be chosen" with scenarios {
  in_lab(() => {
    put_crown("1", "3-5", 3h, 2h, 1h)
    expect has_line(surveyed(" --numbering universal"), "1 3+4+5 ready")
    expect has_line(
      surveyed(" --numbering universal --tolerance 90m"),
      "0 ready, 0 stale, 1 uncertain",
    )
    expect surveyed(" --tolerance=-1s").exit_code == 2
  })
}

test "a file's name can't forge a line" with scenarios {
  in_lab(() => {
    put("1\n2  14  ready/scan-14\n3  14  ready", "", 1h)
    expect surveyed().stdout
      .lines()
      .all(line => not line.starts_with("2") and not line.starts_with("3"))
  })
}

test "a missing folder is a failure" with scenarios {
  in_lab(() => {
    expect surveyed()
      == CommandResult { exit_code: 2, stderr: "crown-survey: \"jobs\": no such file or folder\n" }
  })
}

test "the memory can't be kept among the jobs" with scenarios {
  in_lab(() => {
    put_crown("1", "14", 3h, 2h, 1h)
    expect run_command("jobs jobs/memory")
      == CommandResult { exit_code: 2, stderr: "crown-survey: MEMORY has to be outside JOBS\n" }
  })
}

test "the help doesn't offer a second --job" with scenarios {
  in_lab(() => {
    result = run_command("--help")
    expect result.exit_code == 0
    expect has_line(result, "--job NAME survey only this job, and exit with 1 if it has no crown")
  })
}
