// The report that designers read.
import printf
import unicode
import ./aliases { path_of }
import ./changes { Change }
import ./crowns { Crown }
import ./findings { Finding }
import ./history { Version }
import ./listing { Gap, Skipped }
import ./order { Order, Status }
import ./teeth { Jaw }

pub data JobReport {
  name: Text,
  crowns: List<Crown>,
  changes: List<Change>,
  gaps: List<Gap>,
  skipped: List<Skipped>,
}

pub data Report {
  is_first: Bool,
  jobs: List<JobReport>,
  loose_files: List<Text>,
  needs_crown: Bool,  // A job that's checked alone isn't ready while it has nothing to mill.
}

pub fn Report.is_all_ready(self) -> Bool {
  claim if @needs_crown and (every job in @jobs { job.crowns.is_empty() }) {
    not result
  } else {
    result == every job in @jobs {
      job.gaps.is_empty() and every crown in job.crowns { crown.findings.is_empty() }
    }
  }

  if @needs_crown and @jobs.all(job => job.crowns.is_empty()) { return false }
  @jobs.all(job => job.gaps.is_empty() and job.crowns.all(crown => crown.status() is :ready))
}

pub fn Report.render(self) -> Text {
  unread = @jobs.flat_map(job => job.gaps.map(gap => "{job.path(gap.path)} {gap.problem}"))
  skipped = @jobs.flat_map(job => job.skipped.map(file => "{job.path(file.path)} {file.reason}"))
  loose = @loose_files.map(name => "{name} is in no job's folder")
  parts: List<Text> = [
    @crown_table(),
    @change_list(),
    section("Not read:", unread),
    section("Skipped:", skipped + loose),
    @totals(),
  ]

  parts.filter(part => part != "").join("\n")
}

fn JobReport.path(self, below: Str) -> Text {
  if below == "" { @name } else { "{@name}/{path_of(below)}" }
}

// File names come from other people, and mustn't be able to forge a line.
fn section(title: Str, lines: [Text]) -> Text {
  if lines.is_empty() { return "" }
  "{title}\n" + lines.map(line => "  {printf.replace_control_chars(line)}\n").join("")
}

fn Report.change_list(self) -> Text {
  if @is_first {
    return "This is the first survey, so it goes by dates alone.\n"
  }

  lines = @jobs.flat_map(job => job.changes.map(change => {
    "{change.kind.name.pad_end(8)}  {job.path(change.path)}"
  }))

  if lines.is_empty() { return "Nothing has changed since the last survey.\n" }
  section("Since the last survey:", lines)
}

fn Report.totals(self) -> Text {
  counts = [Status.ready, :stale, :uncertain].map(status => {
    "{@jobs.sum(job => job.crowns.count(crown => crown.status() == status))} {status.name}"
  })

  "{counts.join(", ")}\n"
}

fn Report.rows(self) -> List<List<Text>> {
  // Every crown has a row, with its job and its mark.
  claim every job in @jobs {
    every crown in job.crowns {
      any row in result { is_row_of(row, job.name, crown) }
    }
  }

  @jobs.flat_map(job => job.crowns.flat_map(crown => crown_rows(job.name, crown)))
}

spec fn is_row_of(row: [Text], job: Str, crown: Crown) -> Bool {
  row.size > 2 and row[0] == job and row[2] == crown.status().name
}

fn Report.crown_table(self) -> Text {
  rows = @rows()
  if rows.is_empty() { return "" }
  heading: List<List<Text>> = [["JOB", "TEETH", "MARK", "NEXT", "WHY"]]
  unicode.format_table(heading + rows, [])
}

fn crown_rows(job: Str, crown: Crown) -> List<List<Text>> {
  claim result.size > 0 and is_row_of(result[0], job, crown)

  numbers: Text = crown.jaw?.name else crown.teeth.map(tooth => "{tooth}").join("+")
  status = crown.status()
  step = crown.step() else return [[job, numbers, status.name]]
  next = if status is :stale { "redo {step.name}" } else { "check {step.name}" }

  // Later steps follow from this one, but a doubt about an earlier one is worth settling first.
  deciding = crown.findings.filter(f => f.step == step and f.is_certain() == (status is :stale))
  earlier = crown.findings.filter(finding => Int(finding.step) < Int(step))
  reasons = Set.of(
    deciding.map(f => explain(f, crown.jaw))
      + earlier.map(f => "check first: {explain(f, crown.jaw)}")
  ).keys()

  var rows = List<List<Text>>()
  for at, reason in reasons {
    rows.push(
      if at == 0 { [job, numbers, status.name, next, reason] } else { ["", "", "", "", reason] }
    )
  }

  rows
}

fn explain(finding: Finding, jaw: Jaw?) -> Text {
  match finding.reason {
    :out_of_order(how, input, output) => explain_order(how, input, output)
    :withdrawn(input, output) =>
      "{path_of(output.path)} may be from {path_of(input.path)}, which is gone"
    :seen_apart(input, output, job) =>
      "{path_of(input.path)} wasn't there when {path_of(output.path)} was seen in job {job}"
    :renumbered(input, output) =>
      "{path_of(input.path)} wasn't there when {path_of(output.path)} was first seen"
    :missing(_) if jaw is some(whole) => "the {whole.name} jaw has no {finding.step.name} file"
    :missing(tooth) => "tooth {tooth} has no {finding.step.name} file"
    :unread(gap) =>
      "{if gap.path == "" { "the job's folder" } else { path_of(gap.path) }} {gap.problem}"
  }
}

fn explain_order(how: Order, input: Version, output: Version) -> Text {
  (first, second) = (path_of(input.path), path_of(output.path))
  match how {
    :seen_first | :dated_first => "{first} came before {second}"
    :replaced => "{first} has contents that arrived after {second}"
    :dated_later => "{second} is older than {first}"
    :future =>
      "{if input.first_seen().stamp.is_future() { first } else { second }} came with a future date"
    :too_close => "{first} and {second} are too close in time to order"
    :dates_disagree => "{second} arrived after {first}, but is dated before it"
    :arrived_late => "{first} wasn't there when {second} was first seen"
    :put_back => "{first} was put back, perhaps after {second} was made"
    :landed_later => "{first} reached this disk after {second}, but is dated before it"
    :arrived_unread => "{first} arrived while {second} couldn't be read"
  }
}
