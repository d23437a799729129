// crown-survey JOBS
import cli
import io
import ./crowns { Evidence }
import ./dates { Tolerance }
import ./folders
import ./history { History }
import ./report { JobReport, Report }
import ./teeth { Numbering }

// Finds milling files that were made from an outdated scan or design.
//
// Exits with 0 if every crown is ready, 1 if something needs attention, and 2 if the survey failed.
data Options {
  jobs: cli.File,                              // the folder that has a folder for each job
  numbering: Numbering = :fdi,                 // how file names number the teeth
  tolerance: Tolerance = dates.coarsest_tick,  // dates this close can't be ordered
}

Options is cli.Cli {
  jobs as "JOBS", numbering as "--numbering", tolerance as "--tolerance TIME"
}

fn survey(options: Options) -> Report {
  found = folders.survey(io.Folder.open_to_read(options.jobs.path()), options.numbering)
  jobs = found.jobs.map((name, listing) => {
    var history = History.new()
    history.record(listing)
    crowns = Evidence { history, gaps: listing.gaps, tolerance: options.tolerance }.crowns()
    JobReport { name, crowns, gaps: listing.gaps, unrelated: listing.unrelated }
  })

  Report { jobs, loose_files: found.loose_files }
}

fn main() -> u8 {
  options = cli.read<Options>("crown-survey") catch e { return cli.report(e) }
  outcome = survey(options) catch e { return io.report(2, "crown-survey: {e}") }
  io.write_stdout(outcome.render()) catch e {
    return io.report(2, "crown-survey: the report was cut short: {e}")
  }

  if outcome.is_all_ready() { 0 } else { 1 }
}
