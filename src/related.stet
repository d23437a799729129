// What the surveys of other jobs saw of one job's files, which may have been copied or moved.
part proofs/related

import ./dates { Tolerance }
import ./history { History, Version, View }
import ./labels
import ./listing { Digest }
import ./memory { Memory }
import ./order
import ./renames { Owners }
import ./teeth { Tooth }

pub data Relative { name: Text, history: read History }

// For each contents, the jobs that are related to any other that has them now.
pub fn owners_in(known: Memory) -> Owners {
  claim is_index_of(known, result)

  var owners = Owners()
  for name, job in known.jobs {
    invariant every digest: Digest {
      every other: Text {
        renames.is_owner(owners, digest, other)
          == (not _rest.has(other) and has_held(known.history_of(other), digest))
      }
    }

    renames.add_owner(edit owners, name, ever_held(job.history))
  }

  owners
}

fn ever_held(history: History) -> List<Digest> {
  claim every digest: Digest { result.has(digest) == has_held(history, digest) }

  history.views.flat_map(view => {
    clues_in(view) + view.unnamed.filter_map(file => {
      if labels.is_paperwork(file.path) { none } else { file.digest }
    })
  })
}

fn clues_in(view: View) -> List<Digest> {
  claim every digest: Digest { result.has(digest) == is_clue(view, digest) }

  view.files.filter_map(file => {
    if renames.identifies_job(file.label.stage) { file.digest } else { none }
  })
}

// The other jobs that have ever held one of this one's present scans or milling files, by name. Its
// own former names are left out, since it has all that was seen under them.
pub fn relatives_of(known: Memory, owners: Owners, name: Text) -> List<Relative> {
  from known
  proved require is_index_of(known, owners)
  claim are_relatives(known, name, result)

  related_names(known, owners, name)
    .map(other => Relative { name: other, history: known.jobs[other].history })
}

fn related_names(known: Memory, owners: Owners, name: Text) -> List<Text> {
  proved require is_index_of(known, owners)
  claim every other: Text { result.has(other) == is_related(known, name, other) }
  claim result.strictly_sorted((one, other) => one < other)

  job = known.jobs[name]
  var names = Set<Text>()
  clues = clues_in(job.history.latest())
  for at, digest in clues {
    invariant every other: Text {
      names.has(other) == any clue in clues[..at] { renames.is_owner(owners, clue, other) }
    }

    names.add_all(owners[digest])
  }

  names.retain(other => other != name and not job.other_names.has(other))
  names.keys().sorted()
}

// The teeth to ask this job about, for two files of a job whose own history is `own`. They're those
// that the two share today, and any that they had before their numbers were changed.
pub fn Relative.teeth_for(self, own: History, input: Version, output: Version) -> List<Tooth> {
  claim every tooth in output.label.teeth {
    if input.label.teeth.has(tooth) { result.has(tooth) }
  }

  claim every tooth: Tooth {
    if @had(input, tooth) and @had(output, tooth) and not output.label.teeth.has(tooth) {
      result.has(tooth)
    }
  }

  shared = output.label.teeth.filter(tooth => input.label.teeth.has(tooth))
  others = @history.teeth_of(output).filter(tooth => not shared.has(tooth))
  if others.is_empty() { return shared }

  // An input that was never named here goes with the work, if their job has given up the number.
  of_input = @history.teeth_of(input)
  left = others.filter(tooth => not output.label.teeth.has(tooth))
  if of_input.is_empty() {
    return shared + left.filter(tooth => not own.latest().has_stage(input.label.stage, tooth))
  }

  // Within a bridge, a file may have been misnamed for a while and then put right.
  if left.is_empty() and teeth.overlap(of_input, shared) { return shared }
  shared + others.filter(tooth => of_input.has(tooth))
}

// Whether this job's surveys cast doubt on those two files, for any of those teeth.
pub fn Relative.doubts(
  self,
  own: History,
  input: Version,
  output: Version,
  tolerance: Tolerance,
) -> Bool {
  claim result == @is_witness(own, input, output, tolerance)

  // An input that waited beside the work under another name may still have replaced one.
  @teeth_for(own, input, output).any(tooth => {
    @saw_apart(own, input, output, tooth) or @ever_found_outdated(input, output, tooth, tolerance)
  })
}

pub fn Relative.ever_found_outdated(
  self,
  input: Version,
  output: Version,
  tooth: Tooth,
  tolerance: Tolerance,
) -> Bool {
  claim result == @saw_replacement(input, output, tooth, tolerance)

  @history.views.any(view => @found_outdated(view, input, output, tooth, tolerance))
}

// Whether the output was seen beside another input, before it ever was beside this one.
fn Relative.saw_apart(self, own: History, input: Version, output: Version, tooth: Tooth) -> Bool {
  claim result == @had_work_first(own, input, output, tooth)

  for view in @history.views {
    if not view.has_contents_outside_notes(output) { continue }
    if view.has_contents(input) { return false }
    if view.has_stage(input.label.stage, tooth)
        and not view.failed_to_read_any_name(input, own)
        and not view.failed_to_read_any_name(input, @history) {
      return true
    }
  }

  false
}

// Whether this survey of the job had copies of both, and the input's had arrived as a replacement,
// after the work or while that couldn't be read.
pub fn Relative.found_outdated(
  self,
  view: View,
  input: Version,
  output: Version,
  tooth: Tooth,
  tolerance: Tolerance,
) -> Bool {
  view.files.any(
    work => is_copy(work, output, tooth) and view.files.any(file => {
      is_copy(file, input, tooth)
        and (order.of(@history.views, file, work, tooth, tolerance) is :replaced
          or order.arrived_unread(@history.views, file, work, tooth))
    })
  )
}

fn is_copy(file: Version, original: Version, tooth: Tooth) -> Bool {
  file.digest == original.digest and file.label.covers(original.label.stage, tooth)
}

spec fn is_clue(view: View, digest: Digest) -> Bool {
  any file in view.files {
    file.digest == digest and file.label.stage is :scan | :milling
  }
}

spec fn has_held(history: History, digest: Digest) -> Bool {
  any view in history.views {
    is_clue(view, digest)
      or any file in view.unnamed { file.digest == digest and not labels.is_paperwork(file.path) }
  }
}

pub spec fn is_index_of(known: Memory, owners: Owners) -> Bool {
  every digest: Digest {
    every name: Text {
      renames.is_owner(owners, digest, name) == has_held(known.history_of(name), digest)
    }
  }
}

pub spec fn is_related(known: Memory, name: Text, other: Text) -> Bool {
  other != name
    and not known.was_called(name, other)
    and any file in known.history_of(name).latest().files {
      (file.label.stage is :scan | :milling) and has_held(known.history_of(other), file.digest)
    }
}

// These are all the job's relatives, with their histories, in name order.
pub spec fn are_relatives(known: Memory, name: Text, relatives: [Relative]) -> Bool {
  relatives.strictly_sorted((one, other) => one.name < other.name)
    and (every relative in relatives {
      identical(relative.history, known.history_of(relative.name))
    })
    and every other: Text {
      is_related(known, name, other) == any relative in relatives { relative.name == other }
    }
}

pub spec fn Relative.is_witness(
  self,
  own: History,
  input: Version,
  output: Version,
  tolerance: Tolerance,
) -> Bool {
  opaque
  if @teeth_for(own, input, output) returns asked {
    any tooth in asked {
      @had_work_first(own, input, output, tooth)
        or @saw_replacement(input, output, tooth, tolerance)
    }
  }
}

pub spec fn Relative.had(self, file: Version, tooth: Tooth) -> Bool {
  any view in @history.views { view.holds(file.label.stage, tooth, file.digest) }
}

pub spec fn Relative.had_work_first(
  self,
  own: History,
  input: Version,
  output: Version,
  tooth: Tooth,
) -> Bool {
  any at, view in @history.views {
    view.has_contents_outside_notes(output)
      and view.has_stage(input.label.stage, tooth)
      and not view.failed_to_read_any_name(input, own)
      and not view.failed_to_read_any_name(input, @history)
      and every seen in @history.views[..at + 1] {
        not (seen.has_contents_outside_notes(output) and seen.has_contents(input))
      }
  }
}

pub spec fn Relative.saw_replacement(
  self,
  input: Version,
  output: Version,
  tooth: Tooth,
  tolerance: Tolerance,
) -> Bool {
  any view in @history.views {
    any work in view.files {
      work.digest == output.digest
        and work.label.covers(output.label.stage, tooth)
        and any file in view.files {
          file.digest == input.digest
            and file.label.covers(input.label.stage, tooth)
            and (order.of(@history.views, file, work, tooth, tolerance) is :replaced
              or order.arrived_unread(@history.views, file, work, tooth))
        }
    }
  }
}
