// A model of a lab that works on one bridge. It knows what each file was really made from, which
// the survey has to work out.
import ../crowns { Evidence }
import ../dates { Stamp }
import ../history { History }
import ../listing { Listing }
import ../memory { Memory }
import ../report { JobReport, Report }
import ../samples { Timing }

type Part = scan_14 | scan_15 | design | milling

type Step = make(Part, Timing) | copy_again(Part, Timing) | survey

// `made` counts the steps, so it's the true order of the files and also stands for their contents.
data File { made: Int, date: Moment, landed: Moment }

data Lab { files: List<File>, steps: Int = 4, history: History, surveyed: Int = 0 }

const paths = ["scan-14", "scan-15", "design-14-15", "mill-14-15"]

fn time_of(step: Int) -> Moment { samples.now + 1m * step }

fn Lab.new() -> Lab {
  files = [1, 2, 3, 4].map(made => File { made, date: time_of(made), landed: time_of(made) })
  var lab = Lab { files, history: History.new() }
  lab.take_step(:survey)
  lab
}

fn Lab.take_step(edit self, step: Step) {
  @steps += 1
  now = time_of(@steps)
  match step {
    :make(part, timing) => @files[Int(part)] = File {
      made: @steps,
      date: now + timing.error,
      landed: now,
    }
    :copy_again(part, timing) => {
      @files[Int(part)].date = now + timing.error
      @files[Int(part)].landed = now
    }
    :survey => {
      @history.record(@listing())
      @surveyed = @steps
    }
  }
}

fn Lab.listing(self) -> Listing {
  var found = Listing {}
  for at, file in @files {
    var sighting = samples.file(paths[at], "{file.made}", 0s)
    sighting.stamp = Stamp { modified: file.date, landed: file.landed, read_at: time_of(@steps) }
    found.sightings.push(sighting)
  }

  found
}

fn Lab.truth(self) -> Text {
  [scan_14, scan_15, design, milling] = @files.map(file => file.made) else panic("four files")
  if design < scan_14 or design < scan_15 { return "stale design" }
  if milling < design { "stale milling" } else { "ready" }
}

fn Lab.mark(self) -> Text {
  [crown] = Evidence { history: @history, gaps: [], tolerance: 2s }.crowns() else panic("one crown")
  samples.mark_of(crown)
}

// Copying a file that no survey has seen destroys the only record of when it was made.
fn Lab.is_unseen_copy(self, step: Step) -> Bool {
  step is :copy_again(part, _) and @files[Int(part)].made > @surveyed
}

test "with a survey after each step, no clock can give a wrong mark" (steps: List<Step>) {
  var lab = Lab(), has_slow_clock = false
  for step in steps {
    lab.take_step(step)
    lab.take_step(:survey)
    has_slow_clock = has_slow_clock or step is :make(_, :behind)

    // Work that's dated before its input is the one thing that the surveys don't settle.
    is_doubt_allowed = has_slow_clock and lab.truth() == "ready"
    expect lab.mark() == lab.truth() or (is_doubt_allowed and lab.mark().starts_with("uncertain"))
  }
}

test "with true dates on new work, occasional surveys give the true mark" (steps: List<Step>) {
  var lab = Lab()
  for step in steps + [:survey] {
    if lab.is_unseen_copy(step) { continue }
    lab.take_step(if step is :make(part, _) { :make(part, :right) } else { step })
    if step is :survey { expect lab.mark() == lab.truth() }
  }
}

test "with true or future dates, stale work is never ready, nor good work stale" (
  steps: List<Step>,
) {
  var lab = Lab()
  for step in steps + [:survey] {
    if lab.is_unseen_copy(step) or step is :make(_, :behind) { continue }
    lab.take_step(step)
    if step is not :survey { continue }
    if lab.mark() == "ready" { expect lab.truth() == "ready" }
    if lab.mark().starts_with("stale") { expect lab.truth() != "ready" }
  }
}

test "copying surveyed files again never changes a mark" (steps: List<Step>) {
  var lab = Lab(), undisturbed = Lab()
  for step in steps + [:survey] {
    if lab.is_unseen_copy(step) { continue }
    lab.take_step(step)
    if step is :copy_again(_, _) { undisturbed.steps += 1 } else { undisturbed.take_step(step) }
    expect lab.mark() == undisturbed.mark()
  }
}

// `hold` takes the folder away for one survey.
type Move = work(Step) | hold | rename(Name)

type Name = unused | first | second

// Surveys the lab twice over: in a folder that's renamed, and in one that isn't.
data Twins {
  lab: Lab,
  name: Text = "first",
  renamed: Memory = Memory {},
  unrenamed: Memory = Memory {},
}

// Returns the two reports, if the move is a survey.
fn Twins.make(edit self, move: Move) -> (Report, Report)? {
  match move {
    :work(:survey) => {
      @lab.take_step(:survey)
      return (
        samples.survey(edit @renamed, [(@name, @lab.listing())]),
        samples.survey(edit @unrenamed, [("first", @lab.listing())]),
      )
    }
    :work(step) => if not @would_lose_track(step) { @lab.take_step(step) }
    :hold => {
      _ = samples.survey(edit @renamed, [])
      _ = samples.survey(edit @unrenamed, [])
    }
    :rename(name) => @name = if name is :unused { "name {@lab.steps}" } else { name.name }
  }

  none
}

// A job can't be followed if all its scans and milling files change between two surveys.
fn Twins.would_lose_track(self, step: Step) -> Bool {
  :make(made, _) = step else return false
  Part.all.all(
    part => part is :design or part == made or @lab.files[Int(part)].made > @lab.surveyed
  )
}

fn Twins.new() -> Twins {
  var twins = Twins { lab: Lab() }
  _ = twins.make(:work(:survey))
  twins
}

test "a folder's names, even ones that it had before, change nothing else in any report" (
  moves: List<Move>,
) {
  var twins = Twins()
  for move in moves + [:work(:survey)] {
    (renamed, unrenamed) = twins.make(move) else continue
    expect renamed.jobs.map(job => JobReport { ..job, name: "first" }) == unrenamed.jobs
    expect twins.renamed.jobs[twins.name].history == twins.unrenamed.jobs["first"].history
  }
}

fn is_stale(report: Report) -> Bool {
  report.jobs.any(job => job.crowns.any(crown => crown.status() is :stale))
}

test "stale work stays stale when its folder gets any name, even one it had" (
  moves: List<Move>,
  is_held: Bool,
) {
  var twins = Twins()
  for move in moves {
    if move is not :rename(_) {
      _ = twins.make(move)
      continue
    }

    (before, _) = twins.make(:work(:survey)) else panic("it's a survey")
    _ = twins.make(move)
    if is_held { _ = twins.make(:hold) }
    (after, _) = twins.make(:work(:survey)) else panic("it's a survey")
    if is_stale(before) { expect is_stale(after) }
  }
}
