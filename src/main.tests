// These tests run the real main on a simulated machine.
import file_details
import system { FileTime }
import server/scenarios { CommandResult, main_host, run_command, write_file }

fn in_lab(scene: fn()) { scenarios.run(main, autostart: false, scene) }

// Writes a file that's dated `age` ago.
fn put(path: Str, contents: Str, age: Duration) {
  write_file("jobs/{path}", contents)
  date = FileTime.of(Clock.now() - age)
  main_host().run_function(() => {
    file_details.set_metadata(io.Folder.open_to_edit("jobs"), path, modified: date)
  })
}

fn put_crown(job: Str, teeth: Str, scan: Duration, design: Duration, mill: Duration) {
  put("{job}/scan-{teeth}.stl", "scan of {job}", scan)
  put("{job}/design-{teeth}.stl", "design of {job}", design)
  put("{job}/mill-{teeth}.nc", "milling of {job}", mill)
}

fn surveyed(options: Str = "") -> CommandResult { run_command("jobs{options}") }

fn has_line(result: CommandResult, words: Str) -> Bool {
  result.stdout.lines().any(line => line.words().list().join(" ") == words)
}

test "a first survey marks each crown by its dates" with scenarios {
  in_lab(() => {
    put_crown("1", "14", 3h, 2h, 1h)
    put_crown("2", "24-26", 1h, 3h, 2h)
    put_crown("3", "36", 3h, 3h, 4h)
    put_crown("4", "46", 3h, 2h, -1h)
    put("5/scan-11.stl", "", 1h)
    put("5/notes.txt", "shade A2", 1h)
    put("readme", "hello", 1h)
    expect surveyed() == CommandResult {
      exit_code: 1,
      stdout: """
        JOB  TEETH     MARK       NEXT           WHY
        1    14        ready
        2    24+25+26  stale      redo design    design-24-26.stl is older than scan-24-26.stl
        3    36        stale      redo milling   mill-36.nc is older than design-36.stl
                                                 mill-36.nc is older than scan-36.stl
                                                 check first: scan-36.stl and design-36.stl are too close in time to order
        4    46        uncertain  check milling  mill-46.nc came with a future date
        5    11        uncertain  check scan     scan-11.stl is empty

        Not read:
          5/scan-11.stl is empty

        Skipped:
          5/notes.txt names no stage
          readme is in no job's folder

        1 ready, 2 stale, 2 uncertain

        """,
    }
  })
}

test "the exit code is 0 only if all is ready" with scenarios {
  in_lab(() => {
    put_crown("1", "14", 3h, 2h, 1h)
    expect surveyed().exit_code == 0
    put("2/scan.stl", "no teeth", 1h)
    expect surveyed().exit_code == 1
  })
}

test "the tolerance and the numbering can be chosen" with scenarios {
  in_lab(() => {
    put_crown("1", "3-5", 3h, 2h, 1h)
    expect has_line(surveyed(" --numbering universal"), "1 3+4+5 ready")
    expect has_line(
      surveyed(" --numbering universal --tolerance 90m"),
      "0 ready, 0 stale, 1 uncertain",
    )
    expect surveyed(" --tolerance=-1s").exit_code == 2
  })
}

test "a file's name can't forge a line" with scenarios {
  in_lab(() => {
    put("1\n2  14  ready/scan-14\n3  14  ready", "", 1h)
    expect surveyed().stdout
      .lines()
      .all(line => not line.starts_with("2") and not line.starts_with("3"))
  })
}

test "a missing folder is a failure" with scenarios {
  in_lab(() => {
    expect surveyed()
      == CommandResult { exit_code: 2, stderr: "crown-survey: \"jobs\": no such file or folder\n" }
  })
}
