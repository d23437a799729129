// A lab whose files for one crown go back and forth between three job folders.
import ../changes { Change }
import ../crowns { Crown }
import ../folders { Survey }
import ../listing { Contents, Listing }
import ../main
import ../memory { Memory }
import ../report { Report }
import ../samples

type Folder = x | y | z

table Slot      | path: Str      | age: Duration {
  scan          | "scan-14"      | 9h
  design        | "design-14"    | 6h
  milling       | "mill-14"      | 3h
  second_scan   | "scan-14-v2"   | 8h
  second_design | "design-14-v2" | 5h
  incoming      | "incoming"     | 9h
}

// With so few, old contents are often put back, and turn up in several folders.
type Data = a | b | c | unreadable

type Files = Map<Slot, Data>

fn finished() -> Files {
  Map.of([Slot.scan, :design, :milling], slot => (slot, Data.a))
}

// The dates are always in order, so only the surveys can show that work is stale.
fn listing_of(files: Files, teeth: Str = "14") -> Listing {
  var found = Listing {}
  for slot, held in files {
    path = (if slot is :incoming { "scan-14" } else { slot.path }).replace("14", teeth)
    file = samples.file(path, "{path.cut('-').0} {held}", slot.age)
    if slot is :incoming {
      contents = Contents { digest: file.digest, stamp: file.stamp }
      found.unnamed[slot.path] = if held is :unreadable { none } else { some(contents) }
    } else if held is :unreadable {
      found.gaps.append(samples.found([], [path]).gaps)
    } else {
      found.sightings.push(file)
    }
  }

  found
}

type Step =
  | write(Folder, Slot, Data)
  | accept_incoming(Folder)
  | duplicate(Folder, to: Folder, is_move: Bool)
  | empty(Folder)
  | delete(Folder)

type Steps = List<Step> where it.size <= 25

data Lab { folders: Map<Folder, Files>, known: Memory = Memory {}, outdated: List<Files> = [] }

fn Lab.take_step(edit self, step: Step) {
  match step {
    :write(folder, slot, held) => @folders.get_or_insert(folder, Map())[slot] = held
    :accept_incoming(folder) => if edit @folders.get(folder) is some(files) {
      if files.swap_remove(:incoming) is some(held) { files[:scan] = held }
    }
    :duplicate(folder, to, is_move) => if (copy @folders.get(folder)) is some(files) {
      if is_move { _ = @folders.swap_remove(folder) }
      @folders[to] = files
    }
    :empty(folder) => @folders[folder] = Map()
    :delete(folder) => _ = @folders.swap_remove(folder)
  }
}

fn Lab.survey(edit self) -> Report {
  samples.survey(
    edit @known,
    @folders.map((folder, files) => (copy folder.name, listing_of(files))),
  )
}

fn was_replaced(crown: Crown) -> Bool {
  crown.findings.any(finding => finding.reason is :out_of_order(:replaced, _, _))
}

fn Lab.check(edit self) { @check_report(@survey()) }

fn Lab.check_report(edit self, report: Report) {
  for job in report.jobs {
    files = @folders.get(Folder.from_name(job.name) else continue) else continue
    if job.crowns.any(was_replaced) { @outdated.push_unique(files) }
    if @outdated.has(files) { expect job.crowns.all(crown => crown.status() is not :ready) }
  }
}

fn check_outdated_files(steps: [Step]) {
  var lab = Lab { folders: Map.of_pairs([(Folder.x, finished())]) }
  lab.check()
  for step in steps {
    lab.take_step(step)
    lab.check()
  }

  // Each set of files that was ever outdated comes back from a backup, in each folder, as it was
  // or named for another tooth.
  for files in lab.outdated {
    for folder in Folder.all {
      var restored = copy lab
      restored.folders[folder] = files
      restored.check()
      expect mark(lab.survey_with(folder, files, "24"), folder) != "ready"
    }
  }
}

// What a survey would say if the folder had these files, named for these teeth.
fn Lab.survey_with(self, folder: Folder, files: Files, teeth: Str) -> Report {
  var known = copy @known
  others = @folders.filter((other, _) => other != folder)
  samples.survey(
    edit known,
    others.map((other, own) => (copy other.name, listing_of(own)))
      + [(copy folder.name, listing_of(files, teeth))],
  )
}

test "files that were outdated by a replacement are never ready, in any folder" (steps: Steps) {
  check_outdated_files(steps)
}

// Drawn steps seldom fall on the same few files.
const steps_in_x: List<Step> = [
  :write(:x, :scan, :a),
  :write(:x, :scan, :b),
  :write(:x, :second_scan, :unreadable),
  :write(:x, :second_scan, :b),
  :write(:x, :incoming, :b),
  :accept_incoming(:x),
  :write(:x, :design, :b),
  :write(:x, :second_design, :c),
  :write(:x, :milling, :b),
]

test "outdated files are never ready again after any four steps in one folder" {
  set_time_limit(120s)
  check_outdated_files([each(steps_in_x), each(steps_in_x), each(steps_in_x), each(steps_in_x)])
}

test "an outdated newest design is never ready elsewhere, though it's dated before another" {
  check_outdated_files([
    :write(:x, :second_design, :b),
    :write(:x, :scan, :b),
    :write(:x, :design, :c),
    :write(:x, :scan, :a),
    :write(:x, :milling, :b),
  ])
}

// A plain version of the rule, for folders that keep their names and have one file of each stage.
type Seen = Map<Folder, List<Files>>

fn saw_apart(surveys: [Files], today: Files, input: Slot, work: Slot) -> Bool {
  is_related =
    surveys.any(files => [Slot.scan, :milling].any(slot => files.get(slot) == today[slot]))
  first = surveys.first_where(files => {
    files.get(work) == today[work] and files.get(input) is some(:a | :b | :c)
  })

  is_apart = first is some(files) and files[input] != today[input]
  is_related and (is_apart or was_outdated(surveys, today, input, work))
}

// The two have been there together, but another input was the first to be read since the work came,
// or was read while the work couldn't be yet.
fn was_outdated(surveys: [Files], today: Files, input: Slot, work: Slot) -> Bool {
  born = surveys.find_where(files => files.get(work) == today[work]) else return false
  first =
    surveys[born..].first_where(files => files.get(input) is some(:a | :b | :c)) else return false
  var begun = born
  while begun > 0 and surveys[begun - 1].get(work) == :unreadable { begun -= 1 }
  (surveys[begun..born] + [first]).any(
    files => files[input] is not :unreadable and files[input] != today[input]
  ) and surveys.any(files => files.get(work) == today[work] and files.get(input) == today[input])
}

// The row of a crown that its own folder's surveys would pass.
fn expected_row(seen: Seen, folder: Folder, today: Files) -> Text {
  for (input, work) in [(Slot.scan, Slot.design), (:scan, :milling), (:design, :milling)] {
    for other in Folder.all {
      if other == folder or not saw_apart(seen[other], today, input, work) { continue }
      why = "{input.path} wasn't there when {work.path} was seen in job {other}"
      return "{folder} 14 uncertain check {work} {why}"
    }
  }

  "{folder} 14 ready"
}

fn mark(report: Report, folder: Folder) -> Text {
  crowns = report.jobs.filter(job => job.name == folder.name).flat_map(job => copy job.crowns)
  crowns.map(crown => "{crown.status()}").join("")
}

data Filling { folder: Folder, scan: Data, design: Data, milling: Data }

type Fillings = List<Filling> where it.size <= 12

fn check_against_plain(fillings: [Filling]) {
  // The folders are in the memory in the opposite order to their names.
  var lab = Lab { folders: Map.of(Folder.all.reversed(), folder => (folder, Files())) }
  var seen = Seen(), alone = Map.of(Folder.all, folder => (folder, Memory {}))
  for filling in fillings {
    lab.take_step(:write(filling.folder, :scan, filling.scan))
    lab.take_step(:write(filling.folder, :design, filling.design))
    lab.take_step(:write(filling.folder, :milling, filling.milling))
    for folder, files in lab.folders { seen.get_or_insert(folder, []).push(files) }

    report = lab.survey()
    rows = report.render().lines().map(line => line.words().list().join(" "))
    for folder, files in lab.folders {
      own = mark(
        samples.survey(edit alone[folder], [(copy folder.name, listing_of(files))]),
        folder,
      )
      if own == "ready" {
        expect rows.has(expected_row(seen, folder, files))
      } else {
        expect mark(report, folder) == own
      }
    }
  }
}

test "other jobs only put ready crowns in doubt, just as a plain version says" (
  fillings: Fillings,
) {
  check_against_plain(fillings)
}

test "a scan that came while the design was away casts the doubts that a plain version says" {
  check_against_plain([
    Filling { folder: :x, scan: :unreadable, design: :b, milling: :b },
    Filling { folder: :x, scan: :a, design: :a, milling: :a },
    Filling { folder: :z, scan: :b, design: :b, milling: :b },
    Filling { folder: :x, scan: :b, design: :b, milling: each(Data.a, :b) },
  ])
}

// Each reason is given by today's names, so those are changed back.
fn rows_of(report: Report, folder: Folder) -> List<Text> {
  own = Report { ..report, jobs: report.jobs.filter(job => job.name == folder.name) }
  rows = own.render().cut_text("\n\n").0.lines()
  rows.map(row => row.replace("24", "14").words().list().join(" "))
}

// The copy may be changed before any survey sees it.
fn check_renumbered_copy(steps: [Step], changes: [(Slot, Data)]) {
  var lab = Lab { folders: Map.of_pairs([(Folder.x, finished())]) }
  lab.check()
  for step in steps {
    lab.take_step(step)
    lab.check()
  }

  var files = copy lab.folders[:x]
  for (slot, held) in changes { files[slot] = held }
  (renumbered, plain) = (lab.survey_with(:y, files, "24"), lab.survey_with(:y, files, "14"))

  // Only its old name could show that a file which no survey has read is one that couldn't be.
  if changes.any(((slot, _)) => steps.has(:write(:x, slot, :unreadable))) {
    expect mark(renumbered, :y) == "uncertain" or mark(plain, :y) == mark(renumbered, :y)
  } else {
    expect rows_of(renumbered, :y) == rows_of(plain, :y)
  }
}

test "a copy that's named for another tooth has just the doubts that it would have had" {
  set_time_limit(120s)
  changes: List<List<(Slot, Data)>> = [[], [(:scan, :c)], [(:second_scan, :c)], [(:design, :c)]]
  check_renumbered_copy(List.filled_by(3, _ => each(steps_in_x)), each(changes))
}

fn Lab.survey_alone(edit self, folder: Folder) -> Report {
  unopened = @folders.keys().filter(other => other != folder).map(other => copy other.name)
  found = Survey {
    jobs: Map.of_pairs([(copy folder.name, listing_of(@folders[folder]))]),
    loose_files: [],
    scope: :one_job(folder.name, unopened),
  }

  main.take_in(edit @known, found, 2s)
}

// This much of a job's report owes nothing to what related jobs have seen.
fn news(report: Report, folder: Folder) -> (List<Change>, Bool) {
  jobs = report.jobs.filter(job => job.name == folder.name)
  (jobs.flat_map(job => copy job.changes), mark(report, folder) == "stale")
}

// A twin surveys each folder alone before it surveys them all.
fn Lab.check_one_by_one(self) {
  var together = copy self, twin = copy self
  whole = together.survey()
  for folder in @folders.keys() {
    report = twin.survey_alone(folder)
    twin.check_report(report)
    expect report.jobs.size == 1 and news(report, folder) == news(whole, folder)
  }

  rest = twin.survey()
  for folder in Folder.all {
    expect news(rest, folder).0 == if @folders.has(folder) { [] } else { news(whole, folder).0 }
  }

  expect twin.known.jobs == together.known.jobs
}

type Event = step(Step) | survey_all | survey_alone(Folder)

type Events = List<Event> where it.size <= 25

fn check_surveys_of_one_job(events: [Event]) {
  var lab = Lab { folders: Map.of_pairs([(Folder.x, finished())]) }
  lab.check()
  for event in events {
    match event {
      :step(step) => lab.take_step(step)
      :survey_all => lab.check()
      :survey_alone(folder) => if lab.folders.has(folder) {
        var without = copy lab
        lab.check_report(lab.survey_alone(folder))
        var after = copy lab
        (expected, next) = (without.survey(), after.survey())
        for other in lab.folders.keys() {
          if other != folder { expect news(next, other) == news(expected, other) }
        }
      }
    }

    lab.check_one_by_one()
  }
}

test "surveys of one job see what full ones do, hide no change and pass no outdated files" (
  events: Events,
) {
  check_surveys_of_one_job(events)
}

const renames_and_splits: List<Event> = [
  :step(:duplicate(:y, to: :x, is_move: false)),
  :step(:duplicate(:y, to: :z, is_move: false)),
  :step(:delete(:y)),
  :step(:write(:x, :scan, :b)),
  :step(:write(:z, :scan, :b)),
  :survey_alone(:x),
  :survey_alone(:y),
  :survey_alone(:z),
]

test "surveys of one job see what full ones do, through any four events after a rename" {
  set_time_limit(120s)
  renamed: List<Event> = [:step(:duplicate(:x, to: :y, is_move: true))]
  check_surveys_of_one_job(renamed + List.filled_by(4, _ => each(renames_and_splits)))
}
