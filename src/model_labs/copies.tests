// A lab whose files are copied and moved between names: the right one, one for another tooth, and
// one that gives no teeth. It's surveyed after each step.
import sha256
import ../dates { Stamp }
import ../labels { Stage }
import ../listing { Contents, Listing }
import ../memory { Memory }
import ../samples { Timing }

type Name = right | beside | other_tooth | improper

data Place { stage: Stage, name: Name }

fn Place.path(self) -> Text {
  match @name {
    :right => "{@stage}-14"
    :beside => "{@stage}-14-v2"
    :other_tooth => "{@stage}-41"
    :improper => "{Int(@stage)}"
  }
}

type Step = make(Place, Timing) | duplicate(Place, to: Name, is_move: Bool, Timing)

type Steps = List<Step> where it.size <= 20

// `made` counts the steps, so it's the true order of the files and also stands for their contents.
data File { made: Int, date: Moment, landed: Moment }

data Lab {
  keeps_dates: Bool,  // Whether a copy has its original's date.
  files: Map<Place, File> = Map(),
  steps: Int = 0,
  known: Memory = Memory {},
}

fn Lab.new(keeps_dates: Bool) -> Lab {
  var lab = Lab { keeps_dates }
  for stage in Stage.all {
    _ = lab.take_step(:make(Place { stage, name: :right }, :right))
  }

  lab
}

// Returns each crown's teeth, mark and step.
fn Lab.take_step(edit self, step: Step) -> List<Text> {
  @steps += 1
  now = samples.now + 1m * @steps
  match step {
    :make(place, timing) => @files[place] = File {
      made: @steps,
      date: now + timing.error,
      landed: now,
    }
    :duplicate(place, to, is_move, timing) => if @files.get(place) is some(file) {
      date = if @keeps_dates { file.date } else { now + timing.error }
      if is_move { _ = @files.swap_remove(place) }
      @files[Place { ..place, name: to }] = File { made: file.made, date, landed: now }
    }
  }

  crowns = samples.survey(edit @known, [("job", @listing(now))]).jobs[0].crowns
  crowns.map(samples.row_of)
}

fn Lab.listing(self, now: Moment) -> Listing {
  var found = Listing {}
  for place, file in @files {
    stamp = Stamp { modified: file.date, landed: file.landed, read_at: now }
    if place.name is :improper {
      found.unnamed[place.path()] = Contents { digest: sha256.sha256("{file.made}"), stamp }
    } else {
      var sighting = samples.file(place.path(), "{file.made}", 0s)
      sighting.stamp = stamp
      found.sightings.push(sighting)
    }
  }

  found
}

// When each of tooth 14's files of these stages was made.
fn Lab.made(self, stages: [Stage]) -> List<Int> {
  @files.filter_map((place, file) => {
    if stages.has(place.stage) and place.name is :right | :beside { file.made } else { none }
  })
}

fn check_dates(steps: [Step]) {
  var redated = Lab(false), kept = Lab(true)
  for step in steps { expect redated.take_step(step) == kept.take_step(step) }
}

fn check_order(steps: [Step]) {
  var lab = Lab(false)
  for step in steps {
    if not lab.take_step(step).has("14 ready") { continue }
    for input in lab.made([:scan, :design]) {
      expect lab.made([:milling]).all(milling => input < milling)
    }
  }
}

test "whatever name it gets, a copy's date changes no mark" (steps: Steps) { check_dates(steps) }

test "whatever names they had, no milling file is ready if it's older than an input" (
  steps: Steps,
) {
  check_order(steps)
}

// Drawn steps seldom fall on the same few files.
test "a file that waits under another name keeps its date, and passes no outdated work" {
  waiting = Place { stage: each(Stage.all), name: each(Name.other_tooth, :improper) }
  timing = each(Timing.all)
  var steps: List<Step> = [:make(waiting, each(Timing.all))]
  for stage in Stage.all {
    if each(false, true) { steps.push(:make(Place { stage, name: :right }, timing)) }
  }

  steps.push(:duplicate(waiting, each(Name.right, :beside), each(false, true), each(Timing.all)))
  check_dates(steps)
  check_order(steps)
}
