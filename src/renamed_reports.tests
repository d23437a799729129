// Whole reports, where a rename is shown by surveying a second JOBS with the same MEMORY. The files
// that are written together are too close in time to order.
import tasks
import server/scenarios { CommandResult, run_command, write_file }
import ./main

fn in_lab(scene: fn()) { scenarios.run(main.main, autostart: false, scene) }

fn survey_later(jobs: Str) -> CommandResult {
  result = run_command("{jobs} memory")
  _ = tasks.sleep(10ms)
  result
}

test "reports follow jobs that are renamed, go away and come back" with scenarios {
  in_lab(() => {
    write_file("mon/1042/scan-14.stl", "scan a\n")
    write_file("mon/1042/design-14.stl", "design a\n")
    write_file("mon/1042/mill-14.nc", "mill a\n")
    write_file("mon/1043/scan-14.stl", "scan b\n")
    write_file("mon/1043/design-14.stl", "design b\n")
    write_file("mon/1043/mill-14.nc", "mill b\n")
    expect survey_later("mon") == CommandResult {
      exit_code: 1,
      stdout: """
        JOB   TEETH  MARK       NEXT          WHY
        1042  14     uncertain  check design  scan-14.stl and design-14.stl are too close in time to order
        1043  14     uncertain  check design  scan-14.stl and design-14.stl are too close in time to order

        This is the first survey, so it goes by dates alone.

        0 ready, 0 stale, 2 uncertain

        """,
    }

    write_file("tue/1042-rush/scan-14.stl", "fresh scan a\n")
    write_file("tue/1042-rush/design-14.stl", "design a\n")
    write_file("tue/1042-rush/mill-14.nc", "mill a\n")
    expect survey_later("tue") == CommandResult {
      exit_code: 1,
      stdout: """
        JOB        TEETH  MARK   NEXT         WHY
        1042-rush  14     stale  redo design  scan-14.stl has contents that arrived after design-14.stl

        Since the last survey:
          recopied  1042-rush/design-14.stl
          recopied  1042-rush/mill-14.nc
          changed   1042-rush/scan-14.stl
          removed   1043/design-14.stl
          removed   1043/mill-14.nc
          removed   1043/scan-14.stl

        0 ready, 1 stale, 0 uncertain

        """,
    }

    write_file("tue/1043-redo/scan-14.stl", "fresh scan b\n")
    write_file("tue/1043-redo/design-14.stl", "design b\n")
    write_file("tue/1043-redo/mill-14.nc", "mill b\n")
    expect survey_later("tue") == CommandResult {
      exit_code: 1,
      stdout: """
        JOB        TEETH  MARK   NEXT         WHY
        1042-rush  14     stale  redo design  scan-14.stl has contents that arrived after design-14.stl
        1043-redo  14     stale  redo design  scan-14.stl has contents that arrived after design-14.stl

        Since the last survey:
          recopied  1043-redo/design-14.stl
          recopied  1043-redo/mill-14.nc
          new       1043-redo/scan-14.stl

        0 ready, 2 stale, 0 uncertain

        """,
    }

    write_file("tue/1043/scan-14.stl", "third scan b\n")
    write_file("tue/1043/design-14.stl", "design b\n")
    write_file("tue/1043/mill-14.nc", "mill b\n")
    expect survey_later("tue") == CommandResult {
      exit_code: 1,
      stdout: """
        JOB        TEETH  MARK   NEXT         WHY
        1042-rush  14     stale  redo design  scan-14.stl has contents that arrived after design-14.stl
        1043       14     stale  redo design  scan-14.stl has contents that arrived after design-14.stl
        1043-redo  14     stale  redo design  scan-14.stl has contents that arrived after design-14.stl

        Since the last survey:
          recopied  1043/design-14.stl
          recopied  1043/mill-14.nc
          new       1043/scan-14.stl

        0 ready, 3 stale, 0 uncertain

        """,
    }
  })
}
