// Reads the job folders. Other people may be writing to them meanwhile, and no link is followed.
import cores
import file_details
import io
import sha256
import system
import ./aliases
import ./dates { Stamp }
import ./labels { Label, Naming }
import ./listing { Contents, Gap, Listing, Sighting, Skipped }
import ./names { Names }
import ./scope { Scope }

pub data Survey {
  jobs: Map<Text, Listing>,
  loose_files: List<Text>,  // These are beside the job folders, and so belong to no job.
  scope: Scope = :all_jobs,
}

pub spec fn Survey.is_of_one_job(self, job: Text) -> Bool {
  @scope is :one_job(name, unopened)
    and name == job
    and not unopened.has(job)
    and every other: Text { @jobs.has(other) == (other == job) }
}

// Fails only if the top folder can't be listed. Other trouble becomes a gap in its job.
pub fn survey(top: io.Folder, names: Names) -> Survey uses files.read, Clock, tasks {
  (jobs, loose_files) = list_top(top)
  Survey {
    jobs: Map.of_pairs(cores.map(jobs, job => (copy job, read_job(top, job, names)))),
    loose_files,
  }
}

pub fn survey_job(top: io.Folder, job: Text, names: Names) -> Survey uses files.read, Clock, tasks {
  // Besides listing the top folder, it reads only below this job's.
  claim never uses files except [io.Folder.list, read_job]
  claim before read_job(_, name, _) { name == job }
  claim if succeeds { result.is_of_one_job(job) }

  scope = find_job(top, job)
  Survey { jobs: Map.of_pairs([(job, read_job(top, job, names))]), loose_files: [], scope }
}

pub data NoSuchJob { name: Text }

NoSuchJob is Shown {
  fn text(self) -> LogLine { "no such job: {@name}" }
}

// The name is compared with the listed ones, and not opened, so no other spelling or path finds a
// job.
pub fn find_job(top: io.Folder, name: Text) -> Scope {
  (jobs, _) = list_top(top)
  if not jobs.has(name) { fail NoSuchJob { name } }
  :one_job(name, jobs.filter(other => other != name))
}

// Returns the names of the jobs, and those of the loose files.
fn list_top(top: io.Folder) -> (List<Text>, List<Text>) {
  var jobs = List<Text>(), loose_files = List<Text>()
  for entry in top.list() {
    if is_housekeeping(entry.name) { continue }
    kind = entry.stat.kind
    is_loose = kind is :file or (kind is not :folder and labels.is_paperwork(entry.name))
    if is_loose { loose_files.push(entry.name) } else { jobs.push(entry.name) }
  }

  (jobs, loose_files)
}

fn is_housekeeping(name: Str) -> Bool {
  name.starts_with(".") or name is "Thumbs.db" | "desktop.ini" | "lost+found"
}

fn read_job(top: io.Folder, name: Str, names: Names) -> Listing {
  claim before io.Folder.subfolder(_, path) { path == name }

  read_folder(top.subfolder(name), names) catch e {
    Listing { gaps: [Gap { path: "", label: none, problem: problem_of(e) }] }
  }
}

// The folder is listed before and after its files are read. Whatever is the same in both lists was
// there at one moment, which later surveys rely on to tell what came first.
fn read_folder(job: io.Folder, names: Names) -> Listing {
  before = inventory(job, names)
  var readings = Map<Text, Reading>(), found = Listing {}
  for path, item in before {
    readings[path] = read_item(job, path, item)

    // A file without a proper name may get one later. Until then, trouble with it isn't reported.
    if item.kind is :file(state) and item.naming is not :labeled(_) {
      found.unnamed[path] = some(read_file(job, path, state)) catch _ { none }
    }
  }

  after = inventory(job, names)
  for path in Set.of(before.keys() + after.keys()) {
    if before.get(path) != after.get(path) {
      item = after.get(path) else before.get(path) else panic("the path is from one of them")
      readings[path] = changed_item(path, item)
      if item.naming is not :labeled(_) { found.unnamed[path] = none }
    }
  }

  for path, reading in readings {
    match reading {
      :read(sighting) => found.sightings.push(sighting)
      :gap(gap) => found.gaps.push(gap)
      :skipped(reason) => found.skipped.push(Skipped { path, reason })
    }
  }

  found
}

data Item { kind: Kind, naming: Naming }

spec fn Item.is_unplaced(self) -> Bool {
  @naming is :unclear | :ambiguous | :unclear_by_rule | :unforeseen
}

type Kind = file(FileState) | link | special | closed(problem: Text)

data FileState { size: Int, inode: Int, modified: system.FileTime, changed: system.FileTime }

// Lists all that's below the folder, apart from ignored files and the subfolders that could be
// entered. A file is listed by its alias, if it has one. No rule applies to a folder.
fn inventory(job: io.Folder, names: Names) -> Map<Text, Item> {
  var items = Map<Text, Item>()
  entries = job.walk(enter: path => not is_housekeeping(name_of(path)), on_failure: (path, e) => {
    items[path] = Item { kind: :closed(problem_of(e)), naming: labels.read(path, names.numbering) }
  })

  for entry in entries {
    if entry.stat.kind is :folder or is_housekeeping(name_of(entry.name)) { continue }
    naming = names.read(entry.name) else continue
    found = file_details.metadata_in(job, entry.name) else continue
    kind: Kind = match found.kind {
      :file => :file(FileState {
        size: found.size,
        inode: found.inode,
        modified: found.modified,
        changed: found.changed,
      })
      :link => :link
      else => :special
    }

    items[names.alias(entry.name, naming)] = Item { kind, naming }
  }

  items
}

fn name_of(path: Str) -> Str { path.cut_last('/').1 else path }

type Reading = read(Sighting) | gap(Gap) | skipped(reason: Text)

// What's done with an item, by its kind and its name.
type Treatment = read(FileState, Label) | gap(Label?, problem: Text) | skip(reason: Text)

fn treatment_of(path: Str, item: Item) -> Treatment {
  match (item.kind, item.naming) {
    // A closed folder can hide any file, whatever its own name.
    (:closed(problem), _) => :gap(none, problem)

    // A link may lead to such a folder, but one that's named as a note or a picture is taken for
    // one.
    (_, :paperwork) => :skip("is a note or a picture")
    (:file(_) | :special, :unrelated) => :skip("names no stage")
    (:link, :unrelated) if labels.is_paperwork(path) => :skip("names no stage")
    (:link, naming) => :gap(naming.label(), link_problem)
    (:special, naming) => :gap(naming.label(), "isn't a regular file")
    (:file(state), :labeled(label)) => :read(state, label)
    (:file(_), :unclear) => :gap(none, "has no clear tooth numbers after its stage")
    (:file(_), :ambiguous) => :gap(none, "names more than one stage")
    (:file(_), :unclear_by_rule) => :gap(none, "has no clear tooth numbers")
    (:file(_), :unforeseen) => :gap(none, "matches no rule")
  }
}

fn read_item(job: io.Folder, path: Str, item: Item) -> Reading {
  claim if item.is_unplaced() { result is :gap(gap) and gap.label is none }

  match treatment_of(path, item) {
    :skip(reason) => :skipped(reason)
    :gap(label, problem) => :gap(Gap { path, label, problem })
    :read(state, label) => {
      contents = read_file(job, path, state) catch e {
        problem: Text = match e {
          Unfinished(why) => why.problem
          io.Error(error) => problem_of(error)
        }

        return :gap(Gap { path, label, problem })
      }

      :read(Sighting { path, label, digest: contents.digest, stamp: contents.stamp })
    }
  }
}

// An item that changed during the survey is a gap, unless it's skipped anyway.
fn changed_item(path: Str, item: Item) -> Reading {
  claim if item.is_unplaced() { result is :gap(gap) and gap.label is none }

  problem = "changed during the survey"
  match treatment_of(path, item) {
    :skip(reason) => :skipped(reason)
    :gap(label, _) => :gap(Gap { path, label, problem })
    :read(_, label) => :gap(Gap { path, label, problem })
  }
}

data Unfinished { problem: Text }

// Every file is read at every survey, since an unchanged size and date prove nothing.
fn read_file(job: io.Folder, alias: Str, state: FileState) -> Contents {
  path = aliases.path_of(alias)
  if listing.finished_name(path) is not none or job.is_open_for_writing(path) is some(true) {
    fail Unfinished { problem: "is still being written" }
  }

  if state.size == 0 { fail Unfinished { problem: "is empty" } }

  var hash = sha256.Sha256.new()
  job.open(path).read_with(chunk => hash.add(chunk))
  stamp = Stamp {
    modified: state.modified.moment(),
    landed: state.changed.moment(),
    read_at: Clock.now(),
  }

  Contents { digest: hash.digest(), stamp }
}

const link_problem = "is a link, and links aren't followed"

fn problem_of(error: io.Error) -> Text {
  if error.reason is :link { link_problem } else { "can't be read: {error.reason}" }
}
