// Built-in names, and those that are easily misread.
import server/scenarios { CommandResult, write_file }
import ./helpers { in_lab, is_refused, survey_and_wait }

test "ranges and lists of teeth are read, and then a damaged memory is refused" with scenarios {
  in_lab(() => {
    write_file("jobs/1/scans/12-21.stl", "a\n")
    write_file("jobs/2/Scan_14+16 (2).PLY", "b\n")
    write_file("jobs/3/scan-14-44.stl", "c\n")
    write_file("jobs/.trash/scan-14.stl", "d\n")
    expect survey_and_wait() == CommandResult {
      exit_code: 1,
      stdout: """
        JOB  TEETH     MARK       NEXT          WHY
        1    11+12+21  uncertain  check design  tooth 11 has no design file
                                                tooth 12 has no design file
                                                tooth 21 has no design file
        2    14+16     uncertain  check design  tooth 14 has no design file
                                                tooth 16 has no design file

        This is the first survey, so it goes by dates alone.

        Not read:
          3/scan-14-44.stl has no clear tooth numbers after its stage

        0 ready, 0 stale, 2 uncertain

        """,
    }

    write_file("memory/surveys", "junk\n")
    expect is_refused(survey_and_wait(), "damaged")
  })
}
