// Two jobs go through the same steps on one disk. The files of "proper" have their proper names
// from the start, and those of "late" get them along the way.
import file_details
import io
import system { FakeDisk, FileTime }
import tasks
import ./crowns { Crown }
import ./folders
import ./main
import ./memory { Memory }

with Fs, Disk, FileInfo, FileControl = FakeDisk.new()

table Part | proper: Str        | improper: Str {
  scan     | "scan-14.stl"      | "UpperJaw.stl"
  arch     | "scan-17-27.stl"   | "scan-upper.stl"
  design   | "design-14-15.stl" | "design.stl"
  milling  | "mill-14-15.nc"    | "crown.nc"
}

// With so few, old contents are often put back.
type Contents = a | b | c | empty

table Date | age: Duration {
  now      | 0s
  old      | 900h
  future   | -900h
}

type Step = write(Part, Contents, Date) | remove(Part) | rename(Part) | survey | hold

data Lab { unnamed: List<Part>, known: Memory = Memory {} }

fn Lab.paths(self, part: Part) -> List<Text> {
  ["proper/{part.proper}", "late/{if @unnamed.has(part) { part.improper } else { part.proper }}"]
}

// Returns each job's crowns, without their dates, which differ by the moments that a survey takes.
fn Lab.survey(edit self, folder: Path = "jobs") -> Map<Text, List<Text>> {
  found = folders.survey(io.Folder.open_to_read(folder), :fdi)
  Map.of(main.take_in(edit @known, found, 2s).jobs, job => (copy job.name, job.crowns.map(mark)))
}

fn mark(crown: Crown) -> Text {
  reasons = crown.findings.map(finding => match finding.reason {
    :out_of_order(how, input, output) => "{how} {input.path} {output.path}"
    :withdrawn(input, output) => "withdrawn {input.path} {output.path}"
    :missing(tooth) => "missing {finding.step} {tooth}"
    :unread(gap) => "unread {gap.path}"
  })

  "{crown.teeth} {crown.status()} {crown.step()?.name else ""} {reasons.sorted()}"
}

fn Lab.take_step(edit self, step: Step) {
  _ = tasks.sleep(1m)
  jobs = io.Folder.open_to_edit("jobs")
  match step {
    :write(part, contents, date) => for path in @paths(part) {
      jobs.save(path, if contents is :empty { "" } else { "{part} {contents}" }, durable: false)
      file_details.set_metadata(jobs, path, modified: FileTime.of(Clock.now() - date.age))
    }
    :remove(part) => for path in @paths(part) { jobs.remove(path, durable: false) }
    :survey => _ = @survey()
    :hold => _ = @survey("none")
    :rename(part) => if @unnamed.has(part) {
      // Between these two surveys the file only gets its name, so it replaces nothing.
      if (jobs.stat("late/{part.improper}")?.size else 0) == 0 {
        @take_step(:write(part, :a, :now))
      }

      _ = @survey()
      jobs.rename("late/{part.improper}", "late/{part.proper}", durable: false)
      @unnamed.retain(other => other != part)
      _ = @survey()
    }
  }
}

type Steps = List<Step> where it.size <= 30

test "files that get their proper names give the marks that those names would have from the start" (
  unnamed: List<Part>,
  is_finished: Bool,
  steps: Steps,
  later: Steps,
) {
  set_time_limit(120s)
  for folder in ["jobs/proper", "jobs/late", "none"] {
    io.Folder.open_to_edit(".").make_folders(folder)
  }

  var lab = Lab { unnamed: copy unnamed }
  if is_finished {
    for part in Part.all { lab.take_step(:write(part, :a, :now)) }
  }

  for step in steps { lab.take_step(step) }
  for part in Part.all { lab.take_step(:rename(part)) }
  for step in [Step.survey] + later {
    lab.take_step(step)
    if step is not :survey { continue }
    marks = lab.survey()
    expect marks["late"] == marks["proper"]
  }
}
