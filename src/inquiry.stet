// Asks a history what its surveys saw of an input and its work, which a job has today.
import ./dates { Tolerance }
import ./history { History, Version, View }
import ./order
import ./teeth { Tooth }

pub data Inquiry {
  witness: read History,  // The one that's asked, which is a related job's or the job's own.
  own: read History,      // That of the job that has the two files.
  input: read Version,
  output: read Version,
  tolerance: Tolerance,
}

// Whether the witness saw the work beside another input first, or saw this input outdate it. An
// input that waited beside the work under another name may still have replaced one.
pub fn Inquiry.casts_doubt(self) -> Bool {
  claim result == @has_grounds()

  @teeth_to_ask().any(tooth => @saw_apart(tooth) or @ever_found_outdated(tooth))
}

// The first tooth for which the witness saw this input outdate the work.
pub fn Inquiry.outdated_tooth(self) -> Tooth? {
  @teeth_to_ask().first_where(tooth => @ever_found_outdated(tooth))
}

// Whether the witness had the work as outdated by this input, at one of the surveys that count.
pub fn Inquiry.was_outdated_at(self, counts: fn(View) -> Bool) -> Bool {
  asked = @teeth_to_ask()
  @witness.views.any(view => counts(view) and asked.any(tooth => @found_outdated(view, tooth)))
}

// The teeth that the two files share today, and any that they had before their numbers were
// changed.
fn Inquiry.teeth_to_ask(self) -> List<Tooth> {
  claim every tooth in @output.label.teeth {
    if @input.label.teeth.has(tooth) { result.has(tooth) }
  }

  claim every tooth: Tooth {
    if @had(@input, tooth) and @had(@output, tooth) and not @output.label.teeth.has(tooth) {
      result.has(tooth)
    }
  }

  shared = @output.label.teeth.filter(tooth => @input.label.teeth.has(tooth))
  others = @witness.teeth_of(@output).filter(tooth => not shared.has(tooth))
  if others.is_empty() { return shared }

  // An input that the witness never had properly named goes with the work, if their own job has
  // given up the number.
  of_input = @witness.teeth_of(@input)
  left = others.filter(tooth => not @output.label.teeth.has(tooth))
  if of_input.is_empty() {
    return shared + left.filter(tooth => not @own.latest().has_stage(@input.label.stage, tooth))
  }

  // Within a bridge, a file may have been misnamed for a while and then put right.
  if left.is_empty() and teeth.overlap(of_input, shared) { return shared }
  shared + others.filter(tooth => of_input.has(tooth))
}

// Whether the output was seen beside another input, before it ever was beside this one.
fn Inquiry.saw_apart(self, tooth: Tooth) -> Bool {
  claim result == @had_work_first(tooth)

  for view in @witness.views {
    if not view.has_contents_outside_notes(@output) { continue }
    if view.has_contents(@input) { return false }
    if view.has_stage(@input.label.stage, tooth)
        and not view.failed_to_read_any_name(@input, @own)
        and not view.failed_to_read_any_name(@input, @witness) {
      return true
    }
  }

  false
}

fn Inquiry.ever_found_outdated(self, tooth: Tooth) -> Bool {
  claim result == @saw_replacement(tooth)

  @witness.views.any(view => @found_outdated(view, tooth))
}

// Whether this survey had copies of both, and the input's had arrived as a replacement, after the
// work or while that couldn't be read.
fn Inquiry.found_outdated(self, view: View, tooth: Tooth) -> Bool {
  view.files.any(
    work => is_copy(work, @output, tooth) and view.files.any(file => {
      is_copy(file, @input, tooth)
        and (order.of(@witness.views, file, work, tooth, @tolerance) is :replaced
          or order.arrived_unread(@witness.views, file, work, tooth))
    })
  )
}

fn is_copy(file: Version, original: Version, tooth: Tooth) -> Bool {
  file.digest == original.digest and file.label.covers(original.label.stage, tooth)
}

pub spec fn Inquiry.has_grounds(self) -> Bool {
  opaque
  if @teeth_to_ask() returns asked {
    any tooth in asked { @had_work_first(tooth) or @saw_replacement(tooth) }
  }
}

pub spec fn Inquiry.had(self, file: Version, tooth: Tooth) -> Bool {
  any view in @witness.views { view.holds(file.label.stage, tooth, file.digest) }
}

pub spec fn Inquiry.had_work_first(self, tooth: Tooth) -> Bool {
  any at, view in @witness.views {
    view.has_contents_outside_notes(@output)
      and view.has_stage(@input.label.stage, tooth)
      and not view.failed_to_read_any_name(@input, @own)
      and not view.failed_to_read_any_name(@input, @witness)
      and every seen in @witness.views[..at + 1] {
        not (seen.has_contents_outside_notes(@output) and seen.has_contents(@input))
      }
  }
}

pub spec fn Inquiry.saw_replacement(self, tooth: Tooth) -> Bool {
  any view in @witness.views {
    any work in view.files {
      work.digest == @output.digest
        and work.label.covers(@output.label.stage, tooth)
        and any file in view.files {
          file.digest == @input.digest
            and file.label.covers(@input.label.stage, tooth)
            and (order.of(@witness.views, file, work, tooth, @tolerance) is :replaced
              or order.arrived_unread(@witness.views, file, work, tooth))
        }
    }
  }
}
