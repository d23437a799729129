// crown-survey JOBS MEMORY
import cli
import error
import io
import ./crowns { Evidence }
import ./dates { Tolerance }
import ./folders { Survey }
import ./listing { Listing }
import ./memory { Memory }
import ./renames
import ./report { JobReport, Report }
import ./teeth { Numbering }

// Finds milling files that were made from an outdated scan or design.
//
// Exits with 0 if every crown is ready, 1 if something needs attention, and 2 if the survey failed.
data Options {
  jobs: cli.File,  // the folder that has a folder for each job
  memory: cli.File,  // a folder for what the surveys have seen, made if it's missing
  numbering: Numbering = :fdi,  // how file names number the teeth
  tolerance: Tolerance = dates.coarsest_tick,  // dates this close can't be ordered
}

Options is cli.Cli {
  jobs as "JOBS", memory as "MEMORY", numbering as "--numbering", tolerance as "--tolerance TIME"
}

// What's saved has all that the memory had when it was loaded, and there's no other way to write.
claim before memory.save(folder, now) {
  last memory.load(from) returned loaded and from == folder and now.keeps(loaded)
}

claim never uses files except [files.read, io.make_folders, io.lock, memory.save]

// Adds a survey to the memory, and judges each job by all that's now known of it.
pub fn take_in(edit known: Memory, take found: Survey, tolerance: Tolerance) -> Report {
  claim known.keeps(old known)

  is_first = known.jobs.is_empty()
  renames.follow(edit known, renames.clues_in(found.jobs))
  for name in known.departed(found.jobs) { found.jobs[name] = Listing {} }

  var jobs = List<JobReport>()
  for name, listing in found.jobs {
    invariant known.keeps(old known)

    changes = known.record(name, listing)
    job = known.jobs.get(name) else panic("it was just recorded")
    crowns = Evidence { history: job.history, gaps: listing.gaps, tolerance }.crowns()
    jobs.push(JobReport { name, crowns, changes, gaps: listing.gaps, unrelated: listing.unrelated })
  }

  Report { is_first, jobs, loose_files: found.loose_files }
}

fn survey(options: Options) -> Report {
  // What a report says has been saved, so the next survey can't go back on it.
  claim if succeeds { memory.save returned _ }

  (jobs_path, memory_path) = (options.jobs.path(), options.memory.path())
  top = io.Folder.open_to_read(jobs_path)
  if io.is_within(memory_path, jobs_path) { fail error.other("MEMORY has to be outside JOBS") }

  // The lock covers the reading too, so that surveys are remembered in the order that they looked.
  io.make_folders(memory_path)
  _lock = io.lock("{memory_path}/")
  var known = memory.load(memory_path)
  found = folders.survey(top, options.numbering)
  outcome = take_in(edit known, found, options.tolerance)
  memory.save(memory_path, known)
  outcome
}

fn main() -> u8 {
  options = cli.read<Options>("crown-survey") catch e { return cli.report(e) }
  outcome = survey(options) catch e { return io.report(2, "crown-survey: {e}") }
  io.write_stdout(outcome.render()) catch e {
    return io.report(2, "crown-survey: the report was cut short: {e}")
  }

  if outcome.is_all_ready() { 0 } else { 1 }
}
