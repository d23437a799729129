// The ways to ask whether a survey couldn't read something. They give different marks, so choose by
// what was at the path:
//
//   At the path                              has_gap_at  failed_to_read  ..._or_has_partial
//   A properly named file that wasn't read   yes         yes             yes
//   Anything in a folder that wasn't read    yes         yes             yes
//   A file with unclear teeth that was read  yes         no              no
//   A skipped file that wasn't read          no          yes             yes
//   Nothing, but PATH.part is there          no          no              yes
//
// Those three ask about one path. The rest ask about a file, which may have had several.
part of history

// Whether the survey listed this path, or a folder above it, as not read. Ask this about a file
// that counts only under a proper name.
pub fn View.has_gap_at(self, path: Str) -> Bool {
  @unread.any(place => listing.is_within(path, place))
}

// Whether a file may have been at this path without the survey getting its contents. Ask this about
// contents that count under any name, proper or not.
pub fn View.failed_to_read(self, path: Str) -> Bool {
  match @unnamed.first_where(other => other.path == path) {
    some(other) => other.digest is none
    none => @has_gap_at(path)
  }
}

// Whether the survey failed to read this path, or found an unfinished download on its way there.
// Ask this about work that may already have been begun.
pub fn View.failed_to_read_or_has_partial(self, path: Str) -> Bool {
  @failed_to_read(path)
    or @unread.any(other => listing.is_partial_of(other, path))
    or @unnamed.any(other => listing.is_partial_of(other.path, path))
}

// Whether the survey at `at` has a gap at the name that the file was first labeled by. If the file
// had been labeled by then, any proper name that its contents have in `views` counts too.
pub fn has_gap_at_any_name(views: [View], at: Size, file: Version) -> Bool {
  survey = views[at]
  if survey.unread.is_empty() { return false }
  if survey.has_gap_at(file.first_labeled.path) { return true }
  file.first_labeled.view <= at and views.any(view => {
    view.files.any(other => other.digest == file.digest and survey.has_gap_at(other.path))
  })
}

// Whether the survey failed to read any name, proper or not, that the file's contents have in
// `history`, which may be another job's.
pub fn View.failed_to_read_any_name(self, file: Version, history: History) -> Bool {
  history.views.any(view => {
    view.files.any(other => other.digest == file.digest and @failed_to_read(other.path))
      or view.unnamed.any(other => other.digest == file.digest and @failed_to_read(other.path))
  })
}

// Whether the survey shows that the file's contents weren't in the job, for any teeth or none. It
// doesn't if it failed to read the name that they were first seen by.
pub fn View.rules_out(self, file: Version) -> Bool {
  not @failed_to_read(file.first_seen().path) and not @has_contents(file)
}

// The start of the unbroken run of surveys that couldn't read the file, just before `origin`, which
// is its `first_labeled` or its `first_seen()`. One that didn't find the job doesn't break the run.
pub fn unread_since(views: [View], file: Version, origin: Origin) -> Size {
  require origin.view < views.size
  claim result <= origin.view
  claim result == 0
    or not (views[result - 1].is_vacant()
      or views[result - 1].failed_to_read_or_has_partial(origin.path))

  last_clear = views[..origin.view].find_last_where(view => {
    if view.is_vacant() or view.failed_to_read_or_has_partial(origin.path) { return false }

    // The origin has the name of only one of several copies.
    view.is_all_read()
      or not views[origin.view].has_copy_at(file, path => view.failed_to_read_or_has_partial(path))
  })

  last_clear.map(at => at + 1) else 0
}

fn View.is_all_read(self) -> Bool {
  @unread.is_empty() and @unnamed.all(file => file.digest is not none)
}

fn View.has_copy_at(self, file: Version, matches: fn(Str) -> Bool) -> Bool {
  @files.any(other => other.is_copy_of(file) and matches(other.path))
    or @unnamed.any(other => other.digest == file.digest and matches(other.path))
}
