import io
import system { FakeDisk }
import tasks
import ./crowns { Crown }
import ./fake_disk
import ./main
import ./memory { Memory }
import ./samples { Date }

with Fs, Disk, FileInfo, FileControl = FakeDisk.new()

table Part | proper: Str        | improper: Str {
  scan     | "scan-14.stl"      | "UpperJaw.stl"
  arch     | "scan-17-27.stl"   | "scan-upper.stl"
  design   | "design-14-15.stl" | "design.stl"
  milling  | "mill-14-15.nc"    | "crown.nc"
}

// With so few, old contents are often put back.
type Contents = a | b | c | empty

type Step = write(Part, Contents, Date) | remove(Part) | rename(Part) | survey | hold

// Two jobs go through the same steps on one disk. The files of "proper" have their proper names
// from the start, and those of "late" get them along the way.
data Lab { unnamed: List<Part>, known: Memory = Memory {} }

fn Lab.paths(self, part: Part) -> List<Text> {
  ["proper/{part.proper}", "late/{if @unnamed.has(part) { part.improper } else { part.proper }}"]
}

// Returns each job's crowns, without their dates, which differ by the moments that a survey takes.
fn Lab.survey(edit self, folder: Path = "jobs") -> Map<Text, List<Text>> {
  found = fake_disk.look(folder)
  Map.of(main.take_in(edit @known, found, 2s).jobs, job => (copy job.name, job.crowns.map(mark)))
}

fn mark(crown: Crown) -> Text {
  reasons = crown.findings.map(finding => match finding.reason {
    :out_of_order(how, input, output) => "{how} {input.path} {output.path}"
    :withdrawn(input, output) => "withdrawn {input.path} {output.path}"
    :seen_apart(input, output, job) => "apart {input.path} {output.path} {job}"
    :renumbered(input, output) => "renumbered {input.path} {output.path}"
    :missing(tooth) => "missing {finding.step} {tooth}"
    :unread(gap) => "unread {gap.path}"
  })

  "{samples.row_of(crown)} {reasons.sorted()}"
}

fn Lab.take_step(edit self, step: Step) {
  _ = tasks.sleep(1m)
  jobs = io.Folder.open_to_edit("jobs")
  match step {
    :write(part, contents, date) => for path in @paths(part) {
      text: Text = if contents is :empty { "" } else { "{part} {contents}" }
      fake_disk.save("jobs/{path}", text, Clock.now() - date.age)
    }
    :remove(part) => for path in @paths(part) { jobs.remove(path, durable: false) }
    :survey => _ = @survey()
    :hold => _ = @survey("none")
    :rename(part) => if @unnamed.has(part) {
      // Between these two surveys the file only gets its name, so it replaces nothing.
      if (jobs.stat("late/{part.improper}")?.size else 0) == 0 {
        @take_step(:write(part, :a, :now))
      }

      _ = @survey()
      jobs.rename("late/{part.improper}", "late/{part.proper}", durable: false)
      @unnamed.retain(other => other != part)
      _ = @survey()
    }
  }
}

type Steps = List<Step> where it.size <= 30

test "files that get their proper names give the marks that those names would have from the start" (
  unnamed: List<Part>,
  is_finished: Bool,
  steps: Steps,
  later: Steps,
) {
  set_time_limit(120s)
  for folder in ["jobs/proper", "jobs/late", "none"] {
    io.Folder.open_to_edit(".").make_folders(folder)
  }

  var lab = Lab { unnamed: copy unnamed }
  if is_finished {
    for part in Part.all { lab.take_step(:write(part, :a, :now)) }
  }

  for step in steps { lab.take_step(step) }
  for part in Part.all { lab.take_step(:rename(part)) }
  for step in [Step.survey] + later {
    lab.take_step(step)
    if step is not :survey { continue }
    marks = lab.survey()
    expect marks["late"] == marks["proper"]
  }
}

// The marks, and the changes to scans, after these surveys of one job. Each is written as for
// `fake_disk.report_after`, but without the job's name.
fn after(surveys: [Str]) -> (Text, Text) {
  named: List<Text> = surveys.map(files => if files == "" { "" } else { "job {files}" })
  [job] = fake_disk.report_after(named).jobs else panic("one job")
  changes = job.changes.filter(change => change.path.starts_with("scan"))
  (
    job.crowns.map(crown => "{crown.status()}").join(", "),
    changes.map(change => "{change.kind} {change.path}").join(", "),
  )
}

const work = "design-14=d mill-14=m"

test "a file that takes the place of a properly named one is a replacement" {
  first = "scan-14=a incoming=b {work}"
  expect after([first, "scan-14=b {work}"]) == ("stale", "changed scan-14")
  expect after([first, "scan-14-v2=b {work}"]) == ("stale", "removed scan-14, new scan-14-v2")
  expect after([first, "scan-14=b scan-14-old=a {work}"]).0 == "stale"
  expect after([first, "scan-14=b old=a {work}"]).0 == "stale"

  // Surveys that couldn't tell make no difference.
  blind = each("", "scan-14= incoming=b {work}", "scan-14-v2= {work}")
  expect after([first, blind, "scan-14-v2=b {work}"]).0 == "stale"
}

test "a replacement stays one, wherever it goes next" {
  replaced = ["scan-14=a incoming=b {work}", "scan-14=b {work}"]
  meanwhile = each("", work, "incoming=b {work}", "scan-14=b incoming=b {work}")
  again = "{each("scan-14", "scan-14-v2", "scan-17-27")}=b {work}"
  expect after([replaced[0], replaced[1], meanwhile, again]).0 == "stale"
}

test "a file replaces nothing that's still there, or is for another tooth, or went earlier" {
  first = "scan-14=a scan-upper=b {work}"
  expect after([first, "scan-14-prep=a scan-17-27=b {work}"]).0 == "ready"
  expect after([first, "scan-14= scan-17-27=b {work}"]) == ("uncertain", "recopied scan-17-27")
  expect after([first, "scan-upper=b {work}", "scan-17-27=b {work}"])
    == ("uncertain", "recopied scan-17-27")
  expect after(["scan-24=a scan-upper=b {work}", "scan-14=b {work}"])
    == ("ready", "recopied scan-14, removed scan-24")
}

test "a file that was overwritten before it got its name outdates the work" {
  expect after(["scan-upper=a {work}", "scan-upper=b {work}", "scan-14=b {work}"]).0 == "stale"
}

test "a name that was used for another tooth's file brings nothing of that file along" {
  surveys = ["incoming=a {work}", "scan-24=a incoming=b {work}", "scan-24=a scan-14=b {work}"]
  expect after(surveys.map(files => files[..])).0 == "uncertain, uncertain"
}

test "a file may be named more than once, or copied to its names" {
  both = "{work} design-15=d2 mill-15=m2"
  expect after(["jaw=a {both}", "jaw=a scan-14=a scan-14-15=a {both}"]).0 == "ready, ready"
  expect after(["jaw=a scan-14=a {both}", "scan-17-27=a scan-14=a {both}"]).0 == "ready, ready"
  expect after(["scan-14=a", "jaw=a {work}", "scan-14=a {work}"]).0 == "ready"
}

test "an unfinished download or a hidden file wasn't there yet" {
  name = each("scan-upper.stl.part", "jaw.crdownload", ".jaw")
  expect after(["{name}=a {work}", "scan-14=a {work}"]) == ("uncertain", "new scan-14")
}

test "work that was still being written under an improper name may be from a replaced input" {
  writing = "scan-14=a design-14=d {each("crown=", "crown.part=m")}"
  redesigned = "scan-14=a design-14=d2 {each("", "mill-14=m0")}"
  expect after([writing, "{redesigned} crown=m", "scan-14=a design-14=d2 mill-14=m"]).0
    == "uncertain"
}
