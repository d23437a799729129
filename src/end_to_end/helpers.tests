// The tests in this folder run the real main on a simulated machine, with these helpers. Files that
// `write_file` writes together are too close in time to order, and `put` gives one a date.
import file_details
import io
import system { FileTime }
import tasks
import server/scenarios { CommandResult, main_host, run_command, write_file }
import ../main

pub fn in_lab(scene: fn()) { scenarios.run(main.main, autostart: false, scene) }

// Writes a file that's dated `age` ago.
pub fn put(path: Str, contents: Str, age: Duration) {
  write_file("jobs/{path}", contents)
  date = FileTime.of(Clock.now() - age)
  main_host().run_function(() => {
    jobs = io.Folder.open_to_edit("jobs")
    file_details.set_metadata(jobs, path, modified: date)
    jobs.sync(path)  // Or else a simulated power cut would undo the date.
  })
}

pub fn put_crown(job: Str, teeth: Str, scan: Duration, design: Duration, mill: Duration) {
  put("{job}/scan-{teeth}.stl", "scan of {job}", scan)
  put("{job}/design-{teeth}.stl", "design of {job}", design)
  put("{job}/mill-{teeth}.nc", "milling of {job}", mill)
}

pub fn rename(from: Str, to: Str) {
  main_host().run_function(() => io.Folder.open_to_edit(".").rename(from, to))
}

pub fn remove(path: Str) {
  main_host().run_function(() => io.Folder.open_to_edit(".").remove_tree(path))
}

pub fn surveyed(options: Str = "") -> CommandResult { run_command("jobs memory{options}") }

pub fn surveyed_by(rules: [Str]) -> CommandResult {
  write_file("names", rules.join("\n"))
  surveyed(" --names names")
}

// Lets the clock tick afterwards, so that a file that's written again is seen to have been touched.
// Surveying another `jobs` folder, with the same memory, stands for copying or renaming files.
pub fn survey_and_wait(options: Str = "", jobs: Str = "jobs") -> CommandResult {
  result = run_command("{jobs} memory{options}")
  _ = tasks.sleep(10ms)
  result
}

pub fn has_line(result: CommandResult, words: Str) -> Bool {
  result.stdout.lines().any(line => line.words().list().join(" ") == words)
}

// The rows of the table of crowns, with single spaces between their words.
pub fn rows(result: CommandResult) -> List<Text> {
  table = result.stdout.cut_text("\n\n").0
  if table.starts_with("JOB") {
    table.lines()[1..].map(row => row.words().list().join(" "))
  } else {
    []
  }
}

pub fn changes_in(result: CommandResult) -> List<Text> {
  list = result.stdout.cut_text("Since the last survey:\n").1 else return []
  list.cut_text("\n\n").0.lines().map(line => line.words().list().join(" "))
}

pub fn is_refused(result: CommandResult, words: Str) -> Bool {
  result.exit_code == 2 and result.stdout == "" and result.stderr.contains(words)
}

// The end of the row for tooth 14, once its scan has been replaced.
pub const outdated = "stale redo design scan-14.stl has contents that arrived after design-14.stl"

// Job 1042's crown, as `put_crown` wrote it, but with a fresh scan that's dated before the design.
pub fn put_rescanned(job: Str) {
  put("{job}/scan-14.stl", "a fresh scan", 150m)
  put("{job}/design-14.stl", "design of 1042", 2h)
  put("{job}/mill-14.nc", "milling of 1042", 1h)
}

pub const exports: [Str] = [
  `ignore old/*`,
  `upper *-UpperJaw.*`,
  `lower *-LowerJaw.*`,
  `scan prep {teeth}.ply`,
  `design *-{teeth}_cad.stl`,
  `mill *-{teeth}.nc`,
]

// A finished crown in job 1, named as the rules in `exports` expect.
pub fn put_exports() {
  put("1/prep 14.ply", "scan", 3h)
  put("1/00001-14_cad.stl", "design", 2h)
  put("1/00001-14.nc", "milling", 1h)
}
