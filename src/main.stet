// crown-survey JOBS MEMORY
part proofs/main

import cli
import error
import io
import tasks
import ./changes { Change }
import ./crowns { Evidence }
import ./dates { Tolerance }
import ./folders { Survey }
import ./history { History }
import ./listing { Listing }
import ./memory { Memory }
import ./names { Names }
import ./ownership { Owners }
import ./related { Relative }
import ./renames { Clues }
import ./report { JobReport, Report }
import ./scope { Scope }
import ./teeth { Numbering }

// Finds milling files that were made from an outdated scan or design.
//
// Exits with 0 if every crown is ready, 1 if something needs attention, and 2 if the survey failed.
data Options {
  jobs: cli.File,  // the folder that has a folder for each job
  memory: cli.File,  // a folder for what the surveys have seen, made if it's missing
  job: AtMostOneJob,  // survey only this job, and exit with 1 if it has no crown
  names: cli.File?,  // rules for the names that your equipment gives its files
  numbering: Numbering = :fdi,  // how file names number the teeth
  tolerance: Tolerance = dates.coarsest_tick,  // dates this close can't be ordered
}

// An optional would take the last of several.
type AtMostOneJob = List<cli.AnyText> where it.size <= 1, "can be given only once"

Options is cli.Cli {
  jobs as "JOBS",
  memory as "MEMORY",
  job as "--job NAME",
  names as "--names FILE",
  numbering as "--numbering",
  tolerance as "--tolerance TIME"
}

// What's saved has all that the memory had when it was loaded, and there's no other way to write.
claim before memory.save(folder, now) {
  last memory.load(from, _) returned loaded and from == folder and now.keeps(loaded)
}

claim never uses files except [files.read, io.make_folders, io.lock, memory.save]

// Adds a survey to the memory, and judges each job by all that's now known of it.
pub fn take_in(edit known: Memory, take found: Survey, tolerance: Tolerance) -> Report {
  spec clues = Clues((old found).jobs, (old found).scope)

  claim known.keeps(old known)
  claim if (old known).has_true_origins() { known.has_true_origins() }

  // Every folder is reported, from the history that it goes on from and what was found in it.
  claim every name, listing in old found.jobs {
    before = renames.followed(old known, clues).history_of(name)
    renames.inherits(old known, clues, name, before)
      and memory.is_recorded(before, listing, known.history_of(name))
  }

  claim every name, listing in old found.jobs {
    any job in result.jobs {
      job.name == name and is_report_of(job, known, listing, tolerance)
    }
  }

  // A job that's gone may be another's relative, so this says what becomes of the rest of the
  // memory.
  claim renames.followed(old known, clues) returns _
  claim known.has_names_of(renames.followed(old known, clues))
  claim every name: Text {
    (old found.jobs).has(name)
      or is_recorded_as_gone(renames.followed(old known, clues), known, name, old found.scope)
  }

  // A survey of one job reports no other, and leaves every record as it was, but for its own and
  // that of the name that it was renamed from. That's never a folder that's still there.
  claim result.needs_crown == (old found.scope is :one_job(_, _))
  claim if old found.scope is :one_job(job, unopened) and (old found).is_of_one_job(job) {
    (every reported in result.jobs { reported.name == job })
      and (every other in unopened { known.has_same_record(old known, other) })
      and every other: Text {
        other == job
          or other == renames.source_of(old known, clues, job)
          or known.has_same_record(old known, other)
      }
  }

  is_first = known.jobs.is_empty()
  renames.follow(edit known, Clues(found.jobs, found.scope))
  add_departed(edit found.jobs, known, found.scope)
  changes = known.record_all(found.jobs)
  Report {
    is_first,
    jobs: job_reports(known, found.jobs, changes, tolerance),
    loose_files: found.loose_files,
    needs_crown: found.scope is :one_job(_, _),
  }
}

// A job that the survey covers, and whose folder has gone, is found to be empty.
fn add_departed(edit jobs: Map<Text, Listing>, known: Memory, scope: Scope) {
  claim every name, listing in old jobs { identical(jobs.get(name), some(listing)) }
  claim every name: Text {
    (old jobs).has(name)
      or if known.had_files(name) and scope.covers(name) {
        identical(jobs.get(name), some(Listing {}))
      } else {
        not jobs.has(name)
      }
  }

  departed = known.departed(jobs).filter(name => scope.covers(name))
  for at, name in departed {
    invariant every other: Text {
      if departed[..at].has(other) {
        identical(jobs.get(other), some(Listing {}))
      } else {
        jobs.has(other) == (old jobs).has(other)
      }
    }

    jobs[name] = Listing {}
  }
}

fn job_reports(
  known: Memory,
  found: Map<Text, Listing>,
  changes: Map<Text, List<Change>>,
  tolerance: Tolerance,
) -> List<JobReport> {
  proved require every name, listing in found {
    known.history_of(name).ends_with(listing) and known.history_of(name).has_earliest_origins()
  }

  claim every job in result { found.has(job.name) }
  claim every name, listing in found {
    any job in result {
      job.name == name and is_report_of(job, known, listing, tolerance)
    }
  }

  owners = related.owners_in(known)
  found.map((name, listing) => job_report(known, owners, name, listing, changes[name], tolerance))
}

fn job_report(
  known: Memory,
  owners: Owners,
  name: Text,
  found: Listing,
  changes: [Change],
  tolerance: Tolerance,
) -> JobReport {
  proved require related.is_index_of(known, owners)
  claim result.name == name and result.gaps == found.gaps
  claim result.crowns
    == Evidence {
      history: known.history_of(name),
      gaps: found.gaps,
      tolerance,
      relatives: related.relatives_of(known, owners, name),
    }.crowns()

  job = known.jobs.get(name) else panic("it was just recorded")
  relatives = related.relatives_of(known, owners, name)
  crowns = Evidence { history: job.history, gaps: found.gaps, tolerance, relatives }.crowns()
  JobReport { name, crowns, changes: copy changes, gaps: found.gaps, skipped: found.skipped }
}

spec fn is_report_of(job: JobReport, known: Memory, found: Listing, tolerance: Tolerance) -> Bool {
  history = known.history_of(job.name)
  history.ends_with(found)
    and history.has_earliest_origins()
    and job.gaps == found.gaps
    and any relatives: List<Relative> {
      related.are_relatives(known, job.name, relatives)
        and job.crowns == Evidence { history, gaps: found.gaps, tolerance, relatives }.crowns()
    }
}

spec fn is_recorded_as_gone(before: Memory, after: Memory, name: Text, scope: Scope) -> Bool {
  (earlier, now) = (before.history_of(name), after.history_of(name))
  if before.had_files(name) and scope.covers(name) {
    memory.is_recorded(earlier, Listing {}, now)
  } else {
    identical(now, earlier)
  }
}

spec fn inherited(known: Memory, found: Survey, name: Text) -> History {
  known.history_of(renames.source_of(known, Clues(found.jobs, found.scope), name))
}

fn survey(options: Options) -> Report {
  // What a report says has been saved, so the next survey can't go back on it.
  claim if succeeds { memory.save returned _ }
  claim if succeeds { last take_in returned report and identical(report, result) }

  // Once a survey with names has been saved, none without them is.
  claim before memory.save(_, now) {
    now.needs_names == (options.names is not none)
      and last memory.load(_, _) returned loaded
      and if loaded.needs_names { now.needs_names }
  }

  // With --job, no other job is read.
  claim before folders.survey(_, _) { options.job.is_empty() }
  claim before folders.survey_job(_, name, _) { options.job.first()?.text() == name }

  rules = options.names.map(file => names.parse_rules(io.read_text(file.path())))
  (jobs_path, memory_path) = (options.jobs.path(), options.memory.path())
  top = io.Folder.open_to_read(jobs_path)
  if io.is_within(memory_path, jobs_path) { fail error.other("MEMORY has to be outside JOBS") }

  // A wrong name is refused before MEMORY is made.
  job = options.job.first()?.text()
  if job is some(name) { _ = folders.find_job(top, name) }

  // The lock covers the reading too, so that surveys are remembered in the order that they looked.
  io.make_folders(memory_path)
  _lock = io.lock("{memory_path}/")
  var known = memory.load(memory_path, options.numbering)
  if known.needs_names and rules is none {
    fail error.other("this MEMORY needs --names, since an earlier survey had it")
  }

  naming = Names { numbering: options.numbering, rules }
  found = match job {
    some(name) => folders.survey_job(top, name, naming)
    none => folders.survey(top, naming)
  }

  outcome = take_in(edit known, found, options.tolerance)
  known.needs_names = rules is not none
  memory.save(memory_path, known)
  outcome
}

// The library's help says of any list that it can be repeated, which --job can't.
fn read_options() -> Options {
  cli.read<Options>("crown-survey", prints_help: false) catch e {
    if e.reason is not :help { fail e }
    for line in e.help { Console.print("{line}".trim_suffix(" (can be repeated)")) }
    tasks.quit(0)
  }
}

fn main() -> u8 {
  // Unless the code is 2, the survey's report was printed, and the code is 0 just if all is ready.
  claim result == 2 or any survey(_) returned outcome {
    io.printed() == outcome.render().bytes and result == if outcome.is_all_ready() { 0 } else { 1 }
  }

  options = read_options() catch e { return cli.report(e) }
  outcome = survey(options) catch e { return io.report(2, "crown-survey: {e}") }
  io.write_stdout(outcome.render()) catch e {
    return io.report(2, "crown-survey: the report was cut short: {e}")
  }

  if outcome.is_all_ready() { 0 } else { 1 }
}
