// Each crown's mark and the list of changes, from one survey to the next.
import server/scenarios { CommandResult, write_file }
import ./helpers { in_lab, survey_and_wait }

test "surveys order files whose dates are too close, and doubt a late or put-back scan"
    with scenarios {
  in_lab(() => {
    write_file("mon/1/scan-14.stl", "scan 1\n")
    write_file("mon/2/scan-21.stl", "scan 2\n")
    write_file("mon/3/design-36.stl", "design 3\n")
    write_file("mon/4/scan-55.stl", "scan 4\n")
    write_file("mon/4/.scan-55.stl.tmp", "half\n")
    write_file("mon/4/Thumbs.db", "thumbs\n")
    expect survey_and_wait(" --tolerance 1h", jobs: "mon") == CommandResult {
      exit_code: 1,
      stdout: """
        JOB  TEETH  MARK       NEXT          WHY
        1    14     uncertain  check design  tooth 14 has no design file
        2    21     uncertain  check design  tooth 21 has no design file
        3    36     uncertain  check scan    tooth 36 has no scan file
        4    55     uncertain  check design  tooth 55 has no design file

        This is the first survey, so it goes by dates alone.

        0 ready, 0 stale, 4 uncertain

        """,
    }

    write_file("mon/1/design-14.stl", "design 1\n")
    write_file("mon/2/scan-21-v2.stl", "second scan 2\n")
    write_file("mon/3/scan-36.stl", "scan 3\n")
    write_file("mon/4/scan-55.stl", "fresh scan 4\n")
    expect survey_and_wait(" --tolerance 1h", jobs: "mon") == CommandResult {
      exit_code: 1,
      stdout: """
        JOB  TEETH  MARK       NEXT           WHY
        1    14     uncertain  check milling  tooth 14 has no milling file
        2    21     uncertain  check design   tooth 21 has no design file
        3    36     uncertain  check design   scan-36.stl wasn't there when design-36.stl was first seen
        4    55     uncertain  check design   tooth 55 has no design file

        Since the last survey:
          new       1/design-14.stl
          new       2/scan-21-v2.stl
          new       3/scan-36.stl
          changed   4/scan-55.stl

        0 ready, 0 stale, 4 uncertain

        """,
    }

    write_file("mon/1/mill-14.nc", "mill 1\n")
    write_file("mon/2/design-21.stl", "design 2\n")
    write_file("mon/3/mill-36.nc", "mill 3\n")
    write_file("mon/4/scan-55.stl", "scan 4\n")
    write_file("mon/4/design-55.stl", "design 4\n")
    expect survey_and_wait(" --tolerance 1h", jobs: "mon") == CommandResult {
      exit_code: 1,
      stdout: """
        JOB  TEETH  MARK       NEXT           WHY
        1    14     ready
        2    21     uncertain  check milling  tooth 21 has no milling file
        3    36     uncertain  check design   scan-36.stl wasn't there when design-36.stl was first seen
        4    55     uncertain  check design   scan-55.stl was put back, perhaps after design-55.stl was made

        Since the last survey:
          new       1/mill-14.nc
          new       2/design-21.stl
          new       3/mill-36.nc
          new       4/design-55.stl
          changed   4/scan-55.stl

        1 ready, 0 stale, 3 uncertain

        """,
    }

    write_file("mon/1/design-14-v2.stl", "second design 1\n")
    write_file("mon/2/mill-21.nc.crdownload", "half\n")
    write_file("mon/3/design-36.xml", "settings 3\n")
    expect survey_and_wait(" --tolerance 1h", jobs: "mon") == CommandResult {
      exit_code: 1,
      stdout: """
        JOB  TEETH  MARK       NEXT           WHY
        1    14     stale      redo milling   design-14-v2.stl has contents that arrived after mill-14.nc
        2    21     uncertain  check milling  mill-21.nc.crdownload is still being written
        3    36     stale      redo milling   design-36.xml has contents that arrived after mill-36.nc
                                              check first: scan-36.stl wasn't there when design-36.stl was first seen
        4    55     uncertain  check design   scan-55.stl was put back, perhaps after design-55.stl was made

        Since the last survey:
          new       1/design-14-v2.stl
          new       3/design-36.xml

        Not read:
          2/mill-21.nc.crdownload is still being written

        0 ready, 2 stale, 2 uncertain

        """,
    }

    write_file("mon/1/mill-14.nc", "second mill 1\n")
    expect survey_and_wait(" --tolerance 1h --job 1", jobs: "mon") == CommandResult {
      exit_code: 0,
      stdout: """
        JOB  TEETH  MARK   NEXT  WHY
        1    14     ready

        Since the last survey:
          changed   1/mill-14.nc

        1 ready, 0 stale, 0 uncertain

        """,
    }

    write_file("tue/2/scan-21.stl", "scan 2\n")
    write_file("tue/2/design-21.stl", "design 2\n")
    write_file("tue/2/mill-21.nc", "mill 2\n")
    expect survey_and_wait(" --tolerance 1h --job 2", jobs: "tue") == CommandResult {
      exit_code: 1,
      stdout: """
        JOB  TEETH  MARK       NEXT          WHY
        2    21     uncertain  check design  design-21.stl may be from scan-21-v2.stl, which is gone

        Since the last survey:
          recopied  2/design-21.stl
          new       2/mill-21.nc
          removed   2/scan-21-v2.stl
          recopied  2/scan-21.stl

        0 ready, 0 stale, 1 uncertain

        """,
    }
  })
}
