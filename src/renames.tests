import ./history { View }
import ./listing { Sighting }
import ./samples { file, found }

fn scan(contents: Str) -> Sighting { file("scan-14", contents, 3h) }

fn design(contents: Str) -> Sighting { file("design-14", contents, 2h) }

fn mill(contents: Str) -> Sighting { file("mill-14", contents, 1h) }

type Folders = List<(Text, List<Sighting>)>

fn after(surveys: [Folders]) -> Memory {
  var known = Memory {}
  for folders in surveys {
    _ = samples.survey(edit known, folders.map(((name, files)) => (copy name, found(files))))
  }

  known
}

// The job that a new folder with these files goes on from.
fn fit(surveys: [Folders], files: [Sighting]) -> Text? {
  best_fits(after(surveys), Clues(Map.of_pairs([("new", found(files))]))).get("new")
}

test "a job is known by any scan or milling file that it ever had, and not by a design" {
  surveys: List<Folders> = [
    [("1", [scan("a"), design("d"), mill("m")])],
    [("1", [scan("b")])],
    [],
    [],
  ]
  expect fit(surveys, [each(scan("a"), scan("b"), mill("m"))]) == "1"
  expect fit(surveys, [each(design("d"), design("a"), mill("d"), scan("c"))]) is none
}

test "the job that shares the most contents is taken, and none on a tie" {
  jobs: Folders = [("1", [scan("a"), design("d"), mill("m")]), ("2", [scan("a"), mill("n")])]
  expect fit([jobs], [scan("a"), design("d"), mill("n")]) == "2"
  expect fit([jobs], [scan("a"), design("d")]) is none
  expect fit([jobs], [mill("m"), file("mill-14 (2)", "m", 1h), file("mill-14-v2", "n", 1h)]) is none
}

test "a job doesn't tie with its own earlier names" {
  (one, two): (Folders, Folders) = ([("1", [scan("a")])], [("2", [scan("a")])])
  expect fit([one, two], [scan("a")]) == "2"
  expect fit([one, two, one], [scan("a")]) == "1"
  expect fit([one, two, one + two], [scan("a")]) is none
}

// The jobs whose histories have a design, after job 1 had one and job 2 didn't.
fn heirs(now: Folders) -> List<Text> {
  known = after([[("1", [scan("a"), design("d")]), ("2", [scan("b")])], now])
  known.jobs.keys().filter(name => {
    known.jobs[name].history.views.any(view => view.has_stage(:design, 14))
  })
}

test "only a new name goes on from a job, whose folder has to be gone, and which is kept" {
  expect heirs([("new", [scan("a")])]) == ["1", "new"]
  expect heirs([("x", [scan("a")]), ("y", [scan("a")])]) == ["1", "x", "y"]
  expect heirs([("new", [scan("a")]), ("1", [scan("a")])]) == ["1"]
  expect heirs([("2", [scan("a")])]) == ["1"]
}

test "a job that gets a name back has that name's history, and all that was seen since" {
  finished = [scan("a"), design("d"), mill("m")]
  away: List<Folders> = [[("1", [scan("a")])], [("2", copy finished)]]
  unrenamed = after([[("1", [scan("a")])], [("1", copy finished)]])
  expect after(away + [[("1", copy finished)]]).jobs["1"].history == unrenamed.jobs["1"].history

  // Only the other name saw the design before the fresh scan, which is dated first.
  var known = after(away)
  report = samples.survey(edit known, [("1", found([scan("b"), design("d"), mill("m")]))])
  expect report.jobs.flat_map(job => job.crowns.map(crown => crown.status())) == [:stale]
}

test "a name has only its own history while the renamed job is there, or has been beside it" {
  (one, two): (Folders, Folders) = ([("1", [scan("a")])], [("2", [scan("a"), design("d")])])
  own = after([one, [], one])
  expect after([one, two, one + two]).jobs["1"].history == own.jobs["1"].history
  expect after([one, two, one + two, one]).jobs["1"].history == own.jobs["1"].history
}

test "a deleted copy doesn't keep a job from getting its name back" {
  (one, copied): (Folders, Folders) = ([("1", [scan("a")])], [("copy", [scan("a")])])
  known = after([one + copied, copied + [("2", [scan("a")])]])
  expect best_fits(known, Clues(Map.of_pairs([("1", found([scan("a")]))]))).get("1") == "2"
}

// Whether some history in the memory still begins with all of these views.
fn Memory.has_views(self, views: [View]) -> Bool {
  histories = @jobs.values().map(job => copy job.history) + @set_aside
  histories.any(history => history.views.first_items(views.size) == views)
}

test "renaming a folder back and forth drops no survey" {
  surveys: List<Folders> = [
    [("1", [scan("a")])],
    [("2", [scan("a"), design("c")])],
    [("1", [scan("a"), design("d"), mill("m")])],
    [("2", [scan("b"), design("d"), mill("m")])],
  ]
  expect after(surveys).has_views(after(surveys[..3]).jobs["2"].history.views)
}

test "of two histories that an earlier version let drift apart, the latest goes on and both stay" {
  var known = after([[("1", [scan("a"), design("d"), mill("m")])], [("2", [scan("a")])]])
  known.jobs["2"].history = samples.history_of([found([scan("b"), design("d"), mill("n")])])
  drifted = copy known.jobs["1"].history.views
  report = samples.survey(edit known, [("1", found([scan("a"), design("d"), mill("n")]))])
  expect report.jobs.flat_map(job => job.crowns.map(crown => crown.status())) == [:stale]
  expect known.has_views(drifted)
}

// With so few of each, names come back and jobs share contents.
type Name = x | y | z

type Contents = a | b

data Folder { name: Name, scan: Contents?, design: Contents?, mill: Contents? }

fn Folder.files(self) -> List<Sighting> {
  [
    @scan.map(c => scan(c.name)),
    @design.map(c => design(c.name)),
    @mill.map(c => mill(c.name)),
  ].filter_map(sighting => sighting)
}

type Present = List<Folder> where it.size <= 2

type Surveys = List<Present> where it.size <= 12

test "whatever folders come and go, every history stays in the memory" (surveys: Surveys) {
  var known = Memory {}, seen = List<List<View>>()
  for folders in surveys {
    jobs = folders.map(folder => (copy folder.name.name, found(folder.files())))
    _ = samples.survey(edit known, jobs)
    expect seen.all(views => known.has_views(views))
    for _, job in known.jobs { seen.push_unique(job.history.views) }
  }
}
