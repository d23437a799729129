// Tells the earlier surveys about a file that they saw before it had its proper name.
import ./history { Hindsight, History, Origin, Version, View }
import ./labels { Label }
import ./listing { Digest, Undated, UndatedFile }
import ./teeth { Teeth }

// `history` doesn't have this survey yet.
pub fn recognize(edit history: History, found: Undated) {
  claim history.includes(old history)
  claim if (old history).has_true_origins() { history.has_true_origins() }

  renamed = found.files.filter(file => {
    history.unnamed_stamps.has(file.digest)
      and not file.label.teeth.all(
        tooth => history.latest().holds(file.label.stage, tooth, file.digest)
      )
      and not is_replacement(history.views, file, found)
  })

  // All are traced before any is added, since several may be copies of one file.
  hindsights = renamed.flat_map(file => hindsights_of(history, file, found))
  history.amend_all(hindsights)
}

// Whether the file takes the place of a properly named one that was there until this survey. A
// survey that found no job, or couldn't read one of the two, doesn't count as coming between them.
fn is_replacement(views: [View], file: UndatedFile, found: Undated) -> Bool {
  for at, view in views {
    for earlier in view.files {
      if not displaces(file, earlier, found) { continue }
      is_recent = views[at + 1..].all(later => {
        later.is_vacant() or later.has_gap_at(earlier.path) or later.has_gap_at(file.path)
      })

      if is_recent { return true }
    }
  }

  false
}

fn displaces(file: UndatedFile, earlier: Version, found: Undated) -> Bool {
  if earlier.path == file.path { return earlier.digest != file.digest }

  // The earlier file isn't gone if it has only been changed, moved or left unread.
  stage = file.label.stage
  file.label.teeth.any(tooth => {
    earlier.label.covers(stage, tooth)
      and not found.gaps.any(gap => listing.is_within(earlier.path, gap.path))
      and not found.files.any(now => {
        now.path == earlier.path
          or (now.digest == earlier.digest and now.label.covers(stage, tooth))
      })
  })
}

// What one survey saw of the file. It has no digest if the survey couldn't read it.
data Trace { view: Size, label: Label, digest: Digest? }

// Follows the file back, by its contents and then by the names that those had, and returns the
// oldest trace first. Each tooth stops at a survey that saw these contents properly named for it,
// since what came before that has been settled, perhaps as a replacement.
fn traces_of(views: [View], file: UndatedFile, found: Undated) -> List<Trace> {
  claim every trace in result {
    trace.view < views.size and trace.label.stage == file.label.stage
  }

  var names = Set<Text>(), traces = List<Trace>(), label = copy file.label
  for view in views {
    for other in view.unnamed {
      if other.digest == file.digest { _ = names.add(other.path) }
    }
  }

  var is_found = false
  for at, view in reverse views {
    unsettled = label.teeth.filter(tooth => not view.holds(label.stage, tooth, file.digest))
    label.teeth = Teeth.of(unsettled) else break
    if view.unnamed.any(other => other.digest == file.digest) {
      is_found = true
      traces.push(Trace { view: at, label, digest: file.digest })
    } else if view.unnamed.first_where(other => names.has(other.path)) is some(other) {
      // A name such as incoming.stl may have been used for another file altogether.
      if other.digest is some(digest) and (not is_found or was_named(views, found, digest)) {
        continue
      }

      traces.push(Trace { view: at, label, digest: other.digest })
    } else if names.any(name => view.has_gap_at(name)) {
      traces.push(Trace { view: at, label, digest: none })
    }
  }

  if is_found { traces.reversed() } else { [] }
}

fn was_named(views: [View], found: Undated, digest: Digest) -> Bool {
  found.files.any(file => file.digest == digest)
    or views.any(view => view.files.any(file => file.digest == digest))
}

fn hindsights_of(history: History, file: UndatedFile, found: Undated) -> List<Hindsight> {
  claim if history.has_true_origins() { history.backs(result) }

  traces = traces_of(history.views, file, found)
  traces.map(trace => hindsight_of(history, file, trace, traces))
}

fn hindsight_of(history: History, file: UndatedFile, trace: Trace, traces: [Trace]) -> Hindsight {
  claim result.view == trace.view
  claim if trace.digest is some(digest) {
    result.version is some(version) and version.label == trace.label and version.digest == digest
  } else {
    result.version is none
  }

  claim if result.version is some(version) and history.has_true_origins() and traces.has(trace) {
    history.saw(version.first_labeled.view, file.label.stage, version.digest)
      or any first in traces {
        first.view == version.first_labeled.view and first.digest == version.digest
      }
  }

  version = trace.digest.map(digest => {
    first = traces.first_where(other => other.digest == digest) else trace
    origin = origin_of(history, file, digest, first.view)
    history.version(file.path, trace.label, digest, origin)
  })

  Hindsight { view: trace.view, path: file.path, version }
}

// The contents may have had a proper name before `view`, which is the first to see them without.
fn origin_of(history: History, file: UndatedFile, digest: Digest, view: Size) -> Origin {
  if history.origin_of(file.label, digest) is some(origin) and origin.view <= view { return origin }
  stamp = history.unnamed_stamps.get(digest) else panic("all unnamed contents have a stamp")
  Origin { view, path: file.path, stamp }
}
