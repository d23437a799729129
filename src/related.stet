// What the surveys of other jobs saw of one job's files, which may have been copied or moved.
import ./dates { Tolerance }
import ./history { History, Version, View }
import ./labels
import ./listing { Digest }
import ./memory { Memory }
import ./order
import ./renames { Owners }
import ./teeth { Tooth }

pub data Relative { name: Text, history: read History }

// For each contents, the jobs that are related to any other that has them now.
pub fn owners_in(known: Memory) -> Owners {
  var owners = Owners()
  for name, job in known.jobs { renames.add_owner(edit owners, name, ever_held(job.history)) }
  owners
}

fn ever_held(history: History) -> List<Digest> {
  history.views.flat_map(view => {
    clues_in(view) + view.unnamed.filter_map(file => {
      if labels.is_paperwork(file.path) { none } else { file.digest }
    })
  })
}

fn clues_in(view: View) -> List<Digest> {
  view.files.filter_map(file => {
    if renames.identifies_job(file.label.stage) { file.digest } else { none }
  })
}

// The other jobs that have ever held one of this one's present scans or milling files, by name. Its
// own former names are left out, since it has all that was seen under them.
pub fn relatives_of(known: Memory, owners: Owners, name: Text) -> List<Relative> {
  from known

  job = known.jobs[name]
  var names = Set<Text>()
  for digest in clues_in(job.history.latest()) { names.add_all(owners[digest]) }
  names.retain(other => other != name and not job.other_names.has(other))
  names.keys().sorted().map(other => Relative { name: other, history: known.jobs[other].history })
}

// Whether this job's surveys cast doubt on two files of a job whose own history is `own`.
pub fn Relative.doubts(
  self,
  own: History,
  input: Version,
  output: Version,
  tooth: Tooth,
  tolerance: Tolerance,
) -> Bool {
  // An input that waited beside the work under another name may still have replaced one.
  @saw_apart(own, input, output, tooth)
    or @history.views.any(view => @found_outdated(view, input, output, tooth, tolerance))
}

// Whether the output was seen beside another input, before it ever was beside this one.
fn Relative.saw_apart(self, own: History, input: Version, output: Version, tooth: Tooth) -> Bool {
  for view in @history.views {
    if not view.has_work(output) { continue }
    if view.has_contents(input) { return false }
    if view.has_stage(input.label.stage, tooth)
        and not may_have_missed(view, input, own)
        and not may_have_missed(view, input, @history) {
      return true
    }
  }

  false
}

// Whether the survey couldn't read a file by one of the names that the input has in this history.
fn may_have_missed(blind: View, input: Version, history: History) -> Bool {
  history.views.any(view => {
    view.files.any(file => file.digest == input.digest and blind.left_unread(file.path))
      or view.unnamed.any(file => file.digest == input.digest and blind.left_unread(file.path))
  })
}

// Whether this survey of the job had copies of both, and the input's had arrived as a replacement.
pub fn Relative.found_outdated(
  self,
  view: View,
  input: Version,
  output: Version,
  tooth: Tooth,
  tolerance: Tolerance,
) -> Bool {
  view.files.any(
    work => is_copy(work, output, tooth) and view.files.any(file => {
      is_copy(file, input, tooth)
        and order.of(@history.views, file, work, tooth, tolerance) is :replaced
    })
  )
}

fn is_copy(file: Version, original: Version, tooth: Tooth) -> Bool {
  file.digest == original.digest and file.label.covers(original.label.stage, tooth)
}
