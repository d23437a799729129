// A lab whose work takes a while to write. Each file is made from the input that was there when it
// was begun, and there's a survey after each step.
import ../labels { Stage }
import ../listing { Listing }
import ../memory { Memory }
import ../samples

type Work = design | milling

fn Work.stage(self) -> Stage { Stage.all[Int(self) + 1] }

fn Work.input(self) -> Stage { Stage.all[Int(self)] }

// What an unfinished file has after its stage and teeth.
table Way  | ending: Str {
  in_place | ".stl"
  part     | ".stl.part"
  partial  | ".partial"
  download | ".stl.crdownload"
}

type Step =
  | rescan
  | begin(Work, Way)
  | finish(Work)
  | abandon(Work)
  | hold         // The job is away for one survey.
  | lock_folder  // It can't be read for one.

type Steps = List<Step> where it.size <= 25

// `made` counts the steps, and stands for the file's contents.
data File { made: Int, source: Int }

data Draft { way: Way, source: Int }

data Lab {
  files: Map<Stage, File> = Map(),
  drafts: Map<Work, Draft> = Map(),
  steps: Int = 0,
  known: Memory = Memory {},
}

fn Lab.new() -> Lab {
  var lab = Lab {}
  lab.take_step(:rescan)
  for work in Work.all {
    lab.take_step(:begin(work, :in_place))
    lab.take_step(:finish(work))
  }

  lab
}

fn Lab.take_step(edit self, step: Step) {
  @steps += 1
  match step {
    :rescan => @files[:scan] = File { made: @steps, source: 0 }
    :begin(work, way) => if not @drafts.has(work)
        and (copy @files.get(work.input())) is some(input) {
      @drafts[work] = Draft { way, source: input.made }
      if way is :in_place { _ = @files.swap_remove(work.stage()) }
    }
    :finish(work) => if @drafts.swap_remove(work) is some(draft) {
      @files[work.stage()] = File { made: @steps, source: draft.source }
    }
    :abandon(work) => _ = @drafts.swap_remove(work)
    :hold => _ = samples.survey(edit @known, [])
    :lock_folder => _ = samples.survey(edit @known, [("job", samples.found([], [""]))])
  }

  expect @is_ready([("job", @listing(14))]) == @is_good()
}

// The dates are always in order, so only the surveys can show that work is outdated.
fn Lab.listing(self, tooth: Int) -> Listing {
  read = @files.map((stage, file) => {
    samples.file("{stage}-{tooth}.stl", "{file.made}", 9h - 1h * Int(stage))
  })

  unread = @drafts.map((work, draft) => "{work}-{tooth}{draft.way.ending}")
  samples.found(read, unread.map(path => path[..]))
}

// Surveys the jobs, and says whether the last is ready.
fn Lab.is_ready(edit self, jobs: [(Text, Listing)]) -> Bool {
  report = samples.survey(edit @known, jobs)
  report.jobs[jobs.size - 1].crowns.all(crown => crown.status() is :ready)
}

fn Lab.is_good(self) -> Bool {
  @drafts.is_empty() and Work.all.all(work => {
    @files.get(work.stage()) is some(file) and @files.get(work.input())?.made == file.source
  })
}

fn check(steps: [Step]) {
  var lab = Lab()
  for step in steps + [:finish(:design), :finish(:milling)] { lab.take_step(step) }

  // A copy of the job is no better and no worse, whatever tooth it's for. Nor is the job itself.
  for tooth in [14, 24] {
    var copied = copy lab, renamed = copy lab
    expect copied.is_ready([("job", lab.listing(14)), ("copy", lab.listing(tooth))])
      == lab.is_good()
    expect renamed.is_ready([("job", lab.listing(tooth))]) == lab.is_good()
  }
}

test "however long it takes to write, work is ready just if it's from today's input" (
  steps: Steps,
) {
  check(steps)
}

// Drawn steps seldom leave just one thing wrong.
test "whatever happens while one file is written, it's ready just if it's from today's input" {
  way = each(Way.all)
  redesign: List<Step> = [:begin(:design, each(Way.all)), :finish(:design)]
  remill: List<Step> = [:begin(:milling, :in_place), :finish(:milling)]
  pauses: List<List<Step>> = [[], [:hold], [:lock_folder]]
  (before, after) = (each(pauses), each(pauses))
  check([Step.begin(:milling, way)] + before + redesign + after)
  check([Step.begin(:design, way)] + before + [:rescan] + after + [:finish(:design)] + remill)
  check([Step.begin(:milling, way)] + before + redesign + [:abandon(:milling)] + after + remill)
}
