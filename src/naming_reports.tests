// Whole reports on names that are easily misread. The files that are written together are too close
// in time to order.
import tasks
import server/scenarios { CommandResult, run_command, write_file }
import ./main

fn in_lab(scene: fn()) { scenarios.run(main.main, autostart: false, scene) }

fn survey_later(jobs: Str, options: Str = "") -> CommandResult {
  result = run_command("{jobs} memory{options}")
  _ = tasks.sleep(10ms)
  result
}

test "a bridge named 3-5b has no clear teeth" with scenarios {
  in_lab(() => {
    write_file("jobs/1/scan-3-5.stl", "scan 1\n")
    write_file("jobs/1/mill-3-5b.nc", "mill 1\n")
    write_file("jobs/2/scan-14.3mf", "scan 2\n")
    write_file("jobs/3/scan-14.7z", "scan 3\n")
    expect survey_later("jobs", " --numbering universal") == CommandResult {
      exit_code: 1,
      stdout: """
        JOB  TEETH  MARK       NEXT          WHY
        1    3+4+5  uncertain  check scan    mill-3-5b.nc has no clear tooth numbers after its stage
        2    14     uncertain  check design  tooth 14 has no design file
        3    14     uncertain  check design  tooth 14 has no design file

        This is the first survey, so it goes by dates alone.

        Not read:
          1/mill-3-5b.nc has no clear tooth numbers after its stage

        0 ready, 0 stale, 3 uncertain

        """,
    }
  })
}
