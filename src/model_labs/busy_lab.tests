// A model of a lab whose one job has a bridge, and two crowns that are milled from one design. It
// keeps old files beside new ones, moves, removes and locks them, and knows what each was made
// from.
import ../dates { Stamp }
import ../labels { Stage }
import ../listing { Listing }
import ../memory { Memory }
import ../samples { Timing }

table Part       | stage: Stage | teeth: List<Int> {
  scan_14        | :scan        | [14]
  scan_15        | :scan        | [15]
  scan_24        | :scan        | [24]
  scan_25        | :scan        | [25]
  wide_scan      | :scan        | [15, 24]
  bridge_design  | :design      | [14, 15]
  crowns_design  | :design      | [24, 25]
  bridge_milling | :milling     | [14, 15]
  milling_24     | :milling     | [24]
  milling_25     | :milling     | [25]
}

fn Part.feeds(self, output: Part) -> Bool {
  Int(@stage) < Int(output.stage) and @teeth.any(tooth => output.teeth.has(tooth))
}

// A new file overwrites the one with the same name, and lies beside the one with the other.
data Name { part: Part, is_second: Bool }

fn Name.path(self) -> Text {
  "{@part.stage}-{joined(@part.teeth)}{if @is_second { "-v2" } else { "" }}.stl"
}

fn joined(teeth: [Int]) -> Text { teeth.map(tooth => "{tooth}").join("+") }

// One of the files that are there, counting from the newest, which matter most.
type Pick = Int where 0 <= it <= 9

type Step =
  | make(Name, Timing)
  | rework(Name)  // Makes all that follows from this part anew, so that crowns are often ready.
  | copy_again(Pick, Timing)
  | remove(Pick)
  | lock(Pick)  // Whatever has this file's name can't be read,
  | lock_folder
  | unlock  // until this step.
  | move    // Moves all the files into a subfolder, or back, unless some are locked.
  | survey

type Steps = List<Step> where it.size <= 40

type Folder = first | second | third

// `made` counts the steps, so it's the true order of the files and also stands for their contents.
data Work { part: Part, made: Int }

// `inputs` are the files that were there to make it from.
data File { work: Work, inputs: List<Work>, date: Moment, landed: Moment }

data Lab {
  folder: Folder = :first,
  files: Map<Name, File> = Map(),
  locked: Set<Name> = Set(),
  is_folder_locked: Bool = false,
  is_moved: Bool = false,
  steps: Int = 0,
  first_read: Map<Work, Int> = Map(),  // The step at which a survey first read it.
  known: Memory = Memory {},
  marks: Map<Text, Text> = Map(),  // What the last survey said of each crown.
}

// All three are finished, and have been surveyed.
fn Lab.new() -> Lab {
  var lab = Lab {}
  for part in Part.all {
    if part is not :wide_scan {
      lab.take_step(:make(Name { part, is_second: false }, :right))
    }
  }

  lab.take_step(:survey)
  lab
}

fn Lab.now(self) -> Moment { samples.now + 1m * @steps }

fn Lab.work(self) -> List<Work> { @files.map((_, file) => file.work) }

fn Lab.is_locked(self, name: Name) -> Bool { @is_folder_locked or @locked.has(name) }

fn Lab.name_of(self, pick: Pick) -> Name? {
  @files.keys().sorted_by(name => -@files[name].work.made).get(pick)
}

fn Lab.take_step(edit self, step: Step) {
  @steps += 1
  now = @now()
  match step {
    :make(name, timing) => @files[name] = File {
      work: Work { part: name.part, made: @steps },
      inputs: @work().filter(input => input.part.feeds(name.part)),
      date: now + timing.error,
      landed: now,
    }
    :rework(input) => for part in Part.all.filter(part => input.part.feeds(part)) {
      @take_step(:make(Name { part, is_second: input.is_second and part.stage is :design }, :right))
    }
    :copy_again(pick, timing) => if @name_of(pick) is some(name) {
      @files[name].date = now + timing.error
      @files[name].landed = now
    }
    :remove(pick) => if @name_of(pick) is some(name) { _ = @files.swap_remove(name) }
    :lock(pick) => if @name_of(pick) is some(name) { _ = @locked.add(name) }
    :lock_folder => @is_folder_locked = true
    :unlock => (@locked, @is_folder_locked) = (Set(), false)
    :move => if @locked.is_empty() and not @is_folder_locked { @is_moved = not @is_moved }
    :survey => {
      for name, file in @files {
        if not @is_locked(name) { _ = @first_read.get_or_insert(file.work, @steps) }
      }

      found = @listing()
      crowns = samples.survey(edit @known, [(copy @folder.name, found)]).jobs[0].crowns
      @marks = Map.of(crowns, crown => {
        (joined(crown.teeth.map(tooth => Int(tooth))), samples.mark_of(crown))
      })
    }
  }
}

fn Lab.listing(self) -> Listing {
  if @is_folder_locked { return samples.found([], [""]) }

  var found = Listing {}
  for name, file in @files {
    path = "{if @is_moved { "work/" } else { "" }}{name.path()}"
    if @locked.has(name) {
      found.gaps.append(samples.found([], [path]).gaps)
    } else {
      var sighting = samples.file(path, "{file.work.made}", 0s)
      sighting.stamp = Stamp { modified: file.date, landed: file.landed, read_at: @now() }
      found.sightings.push(sighting)
    }
  }

  found
}

// Whether something has arrived that the file should have been made from.
fn Lab.is_outdated(self, file: File) -> Bool {
  @work().any(input => input.part.feeds(file.work.part) and not file.inputs.has(input))
}

// Whether it may be from something that's gone, with nothing newer in its place.
fn Lab.has_lost_input(self, file: File) -> Bool {
  file.inputs.any(input => input.part.teeth.any(tooth => {
    file.work.part.teeth.has(tooth) and not @has(input.part.stage, tooth, since: input.made)
  }))
}

fn Lab.has(self, stage: Stage, tooth: Int, since: Int = 0) -> Bool {
  @work()
    .any(work => work.part.stage == stage and work.part.teeth.has(tooth) and work.made >= since)
}

// The mark that a survey would give if it had watched every step.
fn Lab.truth(self, crown: Part) -> Text {
  files = @files.values()
  millings = files.filter(file => file.work.part == crown)
  designs = files.filter(file => file.work.part.stage is :design and file.work.part.feeds(crown))
  is_milling_outdated = millings.any(milling => @is_outdated(milling))
  design = designs.max_by(file => file.work.made)
    else return if is_milling_outdated { "stale design" } else { "uncertain" }

  if @is_outdated(design) { return "stale design" }
  if is_milling_outdated { return "stale milling" }

  is_complete = crown.teeth.all(tooth => @has(:scan, tooth))
  is_sound = not @has_lost_input(design) and not millings.any(file => @has_lost_input(file))
  if is_complete and is_sound { "ready" } else { "uncertain" }
}

fn Lab.is_readable(self, crown: Part) -> Bool {
  not @files.any((name, _) => @is_locked(name) and (name.part == crown or name.part.feeds(crown)))
}

// An old design is only passed over if the surveys have read the newer one, and not before it.
fn Lab.has_unordered_designs(self, crown: Part) -> Bool {
  designs = @work().filter(work => work.part.stage is :design and work.part.feeds(crown))
  [older, newer] = designs.sorted_by(work => work.made) else return false
  newer_read = @first_read.get(newer) else return true
  @first_read.get(older) is some(older_read) and newer_read < older_read
}

// The last survey's mark and the true one, for each crown that has a milling file.
data Verdict { crown: Part, mark: Text, truth: Text }

fn Lab.verdicts(self) -> List<Verdict> {
  milled = Part.all.filter(part => {
    part.stage is :milling and @work().any(work => work.part == part)
  })

  milled.map(crown => {
    mark = @marks.get(joined(crown.teeth)) else "unlisted"
    Verdict {
      crown,
      mark: if mark.starts_with("uncertain") { "uncertain" } else { mark },
      truth: @truth(crown),
    }
  })
}

fn with_true_date(step: Step) -> Step {
  if step is :make(name, _) { :make(name, :right) } else { step }
}

test "with true dates and a survey after each step, every crown gets its true mark" (steps: Steps) {
  var lab = Lab()
  for step in steps {
    if step is :lock(_) | :lock_folder { continue }
    lab.take_step(with_true_date(step))
    lab.take_step(:survey)
    for verdict in lab.verdicts() { expect verdict.mark == verdict.truth }
  }
}

test "occasional surveys give the true mark, until a removal leaves a doubt" (steps: Steps) {
  var lab = Lab(), has_removed = false
  for step in steps + [:survey] {
    if step is :lock(_) | :lock_folder { continue }

    // These would destroy the only record of a file that no survey has seen.
    if step is :copy_again(_, _) | :remove(_) { lab.take_step(:survey) }
    lab.take_step(with_true_date(step))
    has_removed = has_removed or step is :remove(_)
    if step is not :survey { continue }

    // Work may be from any file that it was first seen with, even one that came after it.
    for verdict in lab.verdicts() {
      is_doubt_allowed = has_removed and verdict.truth == "ready"
      expect verdict.mark == verdict.truth or (is_doubt_allowed and verdict.mark == "uncertain")
    }
  }
}

test "with a survey after each step, no clock passes bad work" (steps: Steps) {
  var lab = Lab()
  for step in steps {
    if step is :lock(_) | :lock_folder { continue }
    lab.take_step(step)
    lab.take_step(:survey)
    for verdict in lab.verdicts() {
      if verdict.mark == "ready" { expect verdict.truth == "ready" }
    }
  }
}

test "renaming the folder and copying every file again changes no mark" (
  rounds: List<(Steps, Folder, Timing)>,
) {
  var lab = Lab()
  for (steps, folder, timing) in rounds.first_items(4) {
    for step in steps + [:survey] { lab.take_step(step) }

    // A job is only followed by a scan or a milling file that can be read.
    before = copy lab.marks
    if lab.listing().sightings.any(file => file.label.stage is not :design) { lab.folder = folder }
    lab.steps += 1
    now = lab.now()
    for _, edit file in lab.files { (file.date, file.landed) = (now + timing.error, now) }
    lab.take_step(:survey)
    expect lab.marks == before
  }
}

// Whether the step would destroy the only record of a file that no survey could read, or its date.
fn Lab.would_erase(self, step: Step) -> Bool {
  (:copy_again(pick, _) | :remove(pick)) = step else return false
  @name_of(pick) is some(name) and not @first_read.has(@files[name].work)
}

fn Lab.check_unread(edit self, step: Step) {
  if @would_erase(step) { return }

  @take_step(with_true_date(step))
  @take_step(:survey)
  for verdict in @verdicts() {
    if verdict.mark == "ready" {
      expect verdict.truth == "ready" and @is_readable(verdict.crown)
    }

    if verdict.mark.starts_with("stale") {
      expect verdict.truth != "ready" or @has_unordered_designs(verdict.crown)
    }
  }
}

test "unread files neither pass bad work nor spoil good work" (steps: Steps) {
  var lab = Lab()
  for step in steps { lab.check_unread(step) }
}

// Drawn steps seldom fall on the same few files.
const bridge_steps: List<Step> = [
  :make(Name { part: :scan_14, is_second: false }, :right),
  :make(Name { part: :scan_14, is_second: true }, :right),
  :make(Name { part: :bridge_design, is_second: true }, :right),
  :rework(Name { part: :scan_14, is_second: false }),
  :rework(Name { part: :scan_14, is_second: true }),
  :lock(0),
  :lock(1),
  :lock_folder,
  :unlock,
  :remove(0),
  :remove(2),
]

test "unread files pass no bad work and spoil no good work in any four steps on the bridge" {
  set_time_limit(120s)
  var lab = Lab()
  for _ in 0..4 { lab.check_unread(each(bridge_steps)) }
}

test "unread files pass no bad work and spoil no good work if the files are moved meanwhile" {
  set_time_limit(120s)
  var lab = Lab()
  lab.check_unread(each(bridge_steps))
  lab.check_unread(:move)
  for _ in 0..3 { lab.check_unread(each(bridge_steps)) }
}
