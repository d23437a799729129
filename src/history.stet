// What the surveys of one job have seen. It holds only facts, and crowns are judged from it afresh
// each time.
part unread, proofs/history

import bytes { Bytes }
import ./dates { Stamp }
import ./labels { Label, Stage }
import ./listing { Contents, Digest, Listing, Sighting }
import ./teeth { Tooth }

// A survey that read some contents, and their path and dates then. `view` is its position in the
// history.
pub data Origin { view: Size, path: Text, stamp: Stamp }

// A properly named file. It has only the dates that its contents came with, so copying or touching
// it can't change what's known of it.
//
// Say that survey 1 read some contents as mill-41.nc, and survey 3 read them as mill-14.nc. Then
// mill-14.nc was `first_labeled` at 3, and its `before_labeled` and `first_seen()` are at 1.
pub data Version {
  path: Text,
  label: Label,
  digest: Digest,

  // When the contents took up this stage, for these teeth.
  first_labeled: Origin,

  // When they were first seen, if that was earlier, for other teeth or with no proper name. Call
  // `first_seen` to use it.
  before_labeled: Origin? = none,
}

// Memories have these fields under their older names.
pub Version is Bytes {
  first_labeled as "origin"
  before_labeled as "misnamed"
}

// When the contents were first seen, with this label or before it. This is what dates the work.
pub fn Version.first_seen(self) -> read Origin {
  claim result.view <= @first_labeled.view

  if @before_labeled is some(earlier) and earlier.view < @first_labeled.view {
    earlier
  } else {
    @first_labeled
  }
}

// A copy has the same stage and contents, but may be for other teeth.
fn Version.is_copy_of(self, file: Version) -> Bool {
  @label.stage == file.label.stage and @digest == file.digest
}

// A file that had no proper name. It has no digest if it couldn't be read.
pub data Unnamed { path: Text, digest: Digest? }

// A job's folder as one survey saw it. `unread` has the paths of its gaps. No mark depends on
// `unnamed`, whose files are added to `files` or `unread` once they've got their proper names.
pub data View { files: List<Version> = [], unread: List<Text> = [], unnamed: List<Unnamed> = [] }

pub fn View.holds(self, stage: Stage, tooth: Tooth, digest: Digest) -> Bool {
  claim result == any file in @files { file.label.covers(stage, tooth) and file.digest == digest }

  @files.any(file => file.label.covers(stage, tooth) and file.digest == digest)
}

pub fn View.has_stage(self, stage: Stage, tooth: Tooth) -> Bool {
  claim result == any file in @files { file.label.covers(stage, tooth) }

  @files.any(file => file.label.covers(stage, tooth))
}

// Whether the survey found no job, or nothing in it but notes and pictures.
pub fn View.is_vacant(self) -> Bool {
  @files.is_empty()
    and @unread.all(path => labels.is_paperwork(path))
    and @unnamed.all(file => labels.is_paperwork(file.path))
}

// Whether the job had the file's contents, as its stage for any teeth, or with no proper name.
pub fn View.has_contents(self, file: Version) -> Bool {
  @files.any(other => other.is_copy_of(file)) or @unnamed.any(other => other.digest == file.digest)
}

// Whether the job had the file's contents, as its stage for any teeth, or with no proper name in
// something other than a note or a picture.
pub fn View.has_contents_outside_notes(self, file: Version) -> Bool {
  @files.any(other => other.is_copy_of(file))
    or @unnamed.any(other => other.digest == file.digest and not labels.is_paperwork(other.path))
}

// The views are oldest first, after an empty one. A survey that finds nothing different adds none.
pub type History {
  pub readonly views: List<View> = [View {}],
  pub readonly unnamed_stamps: Map<Digest, Stamp> = Map(),  // The first that such contents had.
}
  claim @views.size > 0
  claim every at, view in @views {
    every file in view.files { file.first_labeled.view <= at }
  }

pub History is Bytes

pub fn History.new() -> History {
  claim result.has_true_origins()

  History {}
}

pub fn History.latest(self) -> read View { @views[@views.size - 1] }

// The files that may have been there at the surveys from `first` to `last`. One that they couldn't
// read is taken as it was last read before them, and as it was first read after them.
pub fn History.files_during(
  self,
  first: Size,
  last: Size,
  matches: fn(Version) -> Bool,
) -> List<Version> {
  require first <= last < @views.size
  claim every file in @views[last].files {
    if matches(file) { result.has(file) }
  }

  claim every file in result {
    matches(file)
      and (any view in @views { view.files.has(file) })
      and if first == last {
        @views[last].files.has(file) or @views[last].has_gap_at(file.path)
      }
  }

  var files = List<Version>()
  for at, view in @views {
    // A survey that had the same gaps as this one can't have missed a file that this one read.
    if at < first and @views[at + 1].unread == view.unread { continue }
    if at > last and @views[at - 1].unread == view.unread { continue }

    between = if at < first { @views[at + 1..first + 1] } else { @views[min(last, at)..at] }
    files.append(view.files.filter(file => {
      matches(file) and between.all(other => other.has_gap_at(file.path))
    }))
  }

  files
}

// All the teeth that the file's contents have been named for, as its stage.
pub fn History.teeth_of(self, file: Version) -> List<Tooth> {
  claim every tooth: Tooth {
    result.has(tooth) == any view in @views { view.holds(file.label.stage, tooth, file.digest) }
  }

  var found = Set<Tooth>()
  for view in @views {
    for other in view.files {
      if other.is_copy_of(file) { found.extend(other.label.teeth) }
    }
  }

  found.keys()
}

// When these contents were first labeled so, if they have been. It looks for the same label first,
// so that the answer stays the same from survey to survey. A file whose name has gained or lost a
// tooth is still the same work.
pub fn History.origin_of(self, label: Label, digest: Digest) -> Origin? {
  claim every at, view in @views {
    if view.shows(label, digest) { result is some(origin) and origin.view <= at }
  }

  claim if result is some(origin) and @has_true_origins() { @saw(origin.view, label.stage, digest) }

  @first_origin(digest, other => other == label) else @first_origin(
    digest,
    other => other.stage == label.stage and teeth.overlap(other.teeth, label.teeth),
  )
}

fn History.first_origin(self, digest: Digest, matches: fn(Label) -> Bool) -> Origin? {
  for view in @views {
    for file in view.files {
      if file.digest == digest and matches(file.label) { return file.first_labeled }
    }
  }

  none
}

// Of several copies that are first seen together, the oldest says when the work was made.
fn History.new_origin(self, sighting: Sighting, found: Listing) -> Origin {
  copies = found.sightings.filter(
    other => other.digest == sighting.digest and other.label == sighting.label
  )
  oldest = copies.min_by(other => other.stamp.modified) else sighting
  Origin { view: @views.size, path: oldest.path, stamp: oldest.stamp }
}

fn History.version_of(self, sighting: Sighting, found: Listing) -> Version {
  origin = @origin_of(sighting.label, sighting.digest) else @new_origin(sighting, found)
  @version(sighting.path, sighting.label, sighting.digest, origin)
}

pub fn History.version(self, path: Str, label: Label, digest: Digest, labeled: Origin) -> Version {
  before_labeled = @seen_before(labeled.view, label.stage, digest)
  Version { path, label, digest, first_labeled: labeled, before_labeled }
}

// Another stage doesn't count, since a milling file may be a plain copy of its design.
fn History.seen_before(self, end: Size, stage: Stage, digest: Digest) -> Origin? {
  unnamed_stamp = @unnamed_stamps.get(digest)
  for at, view in @views[..end] {
    for file in view.files {
      if file.digest == digest and file.label.stage == stage { return file.first_seen() }
    }

    stamp = unnamed_stamp else continue
    for file in view.unnamed {
      if file.digest == digest { return Origin { view: at, path: file.path, stamp } }
    }
  }

  none
}

fn History.view_of(self, found: Listing) -> View {
  claim result.files.size == found.sightings.size
  claim every at, file in result.files {
    file.label == found.sightings[at].label and file.digest == found.sightings[at].digest
  }

  View {
    files: found.sightings.map(sighting => @version_of(sighting, found)),
    unread: found.gaps.map(gap => copy gap.path),
    unnamed: unnamed_in(found),
  }
}

fn unnamed_in(found: Listing) -> List<Unnamed> {
  found.unnamed.map((path, contents) => Unnamed { path, digest: contents?.digest })
}

pub fn History.record(edit self, found: Listing) {
  // Nothing that an earlier survey saw is lost or altered.
  claim @views == old @views or @views == old @views + [@latest()]
  claim @latest() == (old self).view_of(found)
  claim every digest, stamp in old @unnamed_stamps { @unnamed_stamps.get(digest) == stamp }

  // Each file's `first_labeled` is the first survey to see it with its label.
  claim if (old self).has_true_origins() { @has_true_origins() }
  claim @has_earliest_origins()
  claim @ends_with(found)

  @add(@view_of(found), @newly_unnamed(found))
}

fn History.newly_unnamed(self, found: Listing) -> List<Contents> {
  found.unnamed.filter_map((_, contents) => {
    if @unnamed_stamps.has((try contents).digest) { none } else { contents }
  })
}

fn History.add(edit self, take view: View, unnamed: [Contents]) {
  proved require every file in view.files { file.first_labeled.view <= @views.size }

  if view != @latest() { @views.push(view) }

  // Here too, the oldest of several copies gives the date.
  for contents in unnamed.sorted_by(contents => contents.stamp.modified) {
    if not @unnamed_stamps.has(contents.digest) {
      @unnamed_stamps[contents.digest] = contents.stamp
    }
  }
}

// Replaces each path that's a key of `renames` by its value, wherever a survey has it.
pub fn History.respell(edit self, renames: Map<Text, Text>) {
  @views = @views.map(view => view.respelled(renames))
}

fn View.respelled(self, renames: Map<Text, Text>) -> View {
  View {
    files: @files.map(file => Version {
      ..file,
      path: renames.get(file.path) else file.path,
      first_labeled: file.first_labeled.respelled(renames),
      before_labeled: file.before_labeled.map(origin => origin.respelled(renames)),
    }),
    unread: @unread.map(path => copy (renames.get(path) else path)),
    unnamed: @unnamed.map(file => Unnamed { ..file, path: renames.get(file.path) else file.path }),
  }
}

fn Origin.respelled(self, renames: Map<Text, Text>) -> Origin {
  Origin { ..self, path: renames.get(@path) else @path }
}

// What an earlier survey would have recorded of a file, if that had had its proper name.
pub data Hindsight { view: Size, path: Text, version: Version? }

pub fn History.amend_all(edit self, hindsights: [Hindsight]) {
  claim @includes(old self)
  claim if (old self).has_true_origins() and (old self).backs(hindsights) { @has_true_origins() }

  spec before = self
  for done, hindsight in hindsights {
    invariant every added in hindsights[..done] {
      if added.version is some(file) {
        added.view < @views.size and @views[added.view].files.has(file)
      }
    }

    invariant every at, view in @views {
      every file in view.files {
        before.views[at].files.has(file) or any added in hindsights { added.version == file }
      }
    }

    @amend(hindsight)
  }
}

fn History.amend(edit self, hindsight: Hindsight) {
  require hindsight.view < @views.size
  require if hindsight.version is some(file) { file.first_labeled.view <= hindsight.view }

  // It only adds to what the survey saw.
  claim @views.size == (old @views).size
  claim every at, view in old @views {
    @views[at].files[..view.files.size] == view.files
      and @views[at].unread[..view.unread.size] == view.unread
      and @views[at].unnamed == view.unnamed
  }

  claim identical(@unnamed_stamps, old @unnamed_stamps)
  claim every at, view in old @views {
    @views[at].files
      == if at == hindsight.view and hindsight.version is some(file) {
        view.files + [file]
      } else {
        view.files
      }
  }

  edit view = @views[hindsight.view]
  if hindsight.version is some(file) {
    view.files.push(file)
  } else {
    view.unread.push(hindsight.path)
  }
}

// The two listings are the same, but for the dates of contents that were seen before.
pub spec fn History.differs_in_known_dates(self, one: Listing, other: Listing) -> Bool {
  (unnamed, others) = (one.unnamed.entry_list(), other.unnamed.entry_list())
  one.gaps == other.gaps
    and one.sightings.size == other.sightings.size
    and (every at, file in one.sightings {
      other.sightings[at] == Sighting { ..file, stamp: other.sightings[at].stamp }
        and (other.sightings[at].stamp == file.stamp or @has_seen(file.label, file.digest))
    })
    and unnamed.size == others.size
    and every at, file in unnamed {
      others[at].key == file.key
        and others[at].value?.digest == file.value?.digest
        and if file.value is some(contents) {
          others[at].value == contents or @unnamed_stamps.has(contents.digest)
        }
    }
}

// Each of the earlier history's surveys is in its place with all that it saw, and no date is lost.
pub spec fn History.includes(self, earlier: History) -> Bool {
  earlier.views.size <= @views.size
    and (every at, view in earlier.views {
      view.files.is_prefix_of(@views[at].files)
        and view.unread.is_prefix_of(@views[at].unread)
        and view.unnamed == @views[at].unnamed
    })
    and every digest, stamp in earlier.unnamed_stamps { @unnamed_stamps.get(digest) == stamp }
}

// The latest view has the files and the gaps that the survey found, and no others.
pub spec fn History.ends_with(self, found: Listing) -> Bool {
  latest = @latest()
  latest.files.size == found.sightings.size
    and latest.unread.size == found.gaps.size
    and (every at, file in found.sightings {
      latest.files[at].path == file.path
        and latest.files[at].label == file.label
        and latest.files[at].digest == file.digest
    })
    and every at, gap in found.gaps { latest.unread[at] == gap.path }
}

pub spec fn History.has_seen(self, label: Label, digest: Digest) -> Bool {
  any view in @views { view.shows(label, digest) }
}

pub spec fn View.shows(self, label: Label, digest: Digest) -> Bool {
  any file in @files { file.label == label and file.digest == digest }
}

// Whether the survey at this position saw these contents, for any teeth.
pub spec fn History.saw(self, at: Size, stage: Stage, digest: Digest) -> Bool {
  at < @views.size
    and any file in @views[at].files { file.label.stage == stage and file.digest == digest }
}

// The survey that a file's `first_labeled` names did see its contents. This isn't a claim on the
// type, since that would be tested for every file of every view, each time that the memory is read.
pub spec fn History.has_true_origins(self) -> Bool {
  every view in @views {
    every file in view.files { @saw(file.first_labeled.view, file.label.stage, file.digest) }
  }
}

// The `first_labeled` of these files will be true too, once they've all been added.
pub spec fn History.backs(self, hindsights: [Hindsight]) -> Bool {
  every hindsight in hindsights {
    if hindsight.version is some(file) {
      @saw(file.first_labeled.view, file.label.stage, file.digest) or any other in hindsights {
        other.adds(file.first_labeled.view, file.label.stage, file.digest)
      }
    }
  }
}

pub spec fn Hindsight.adds(self, at: Size, stage: Stage, digest: Digest) -> Bool {
  @view == at and @version is some(file) and file.label.stage == stage and file.digest == digest
}

// No survey saw one of today's files, under the same stage and teeth, before `first_labeled`.
pub spec fn History.has_earliest_origins(self) -> Bool {
  every file in @latest().files {
    every at, view in @views {
      if view.shows(file.label, file.digest) { file.first_labeled.view <= at }
    }
  }
}
