// Writes and surveys job folders, for tests that provide a FakeDisk.
import file_details
import io
import system { FileTime }
import ./folders { Survey }
import ./main
import ./memory { Memory }
import ./names { Names, Rule }
import ./report { Report }

pub fn save(path: Str, contents: Str, date: Moment) {
  disk = io.Folder.open_to_edit(".")
  disk.save(path, contents, durable: false)
  file_details.set_metadata(disk, path, modified: FileTime.of(date))
}

pub fn look(jobs: Path, rules: List<Rule>? = none) -> Survey {
  folders.survey(io.Folder.open_to_read(jobs), Names { numbering: :fdi, rules })
}

// The report of the last of these surveys. In "j scan-14=a; k scan-14=", job j has a scan whose
// contents are "a", and job k has an empty one. "" is a survey that finds no job. Designs hold "d…"
// and milling files "m…", which dates them in order, so any doubt comes from what the surveys saw.
pub fn report_after(surveys: [Text]) -> Report {
  var known = Memory {}, report: Report? = none
  for jobs in surveys {
    io.remove_tree("jobs")
    io.make_folders("jobs")
    for job in jobs.split(';') { lay_out(job.words().list()) }
    report = main.take_in(edit known, look("jobs"), 2s)
  }

  report else panic("there's no survey")
}

fn lay_out(words: [Str]) {
  job = words.first() else return
  io.Folder.open_to_edit("jobs").make_folders(job)
  for file in words[1..] {
    (name, some(contents)) = file.cut('=') else panic("{file} has no contents")
    age = if contents.starts_with("m") { 1h } else if contents.starts_with("d") { 2h } else { 3h }
    save("jobs/{job}/{name}", contents, Clock.now() - age)
  }
}
