// Doubts about work that today's names and this job's own surveys would pass.
part of crowns

// A related job can only cast doubt on what this job's own surveys would pass.
fn Evidence.seen_apart(self, output: Version) -> List<Finding> {
  require output.first_labeled.view < @history.views.size
  claim result.is_empty() == @is_undoubted(output)
  claim every finding in result {
    finding.step == output.label.stage and not finding.is_certain()
  }

  @history.latest().files.filter_map(input => {
    if not is_input_of(input, output) { return none }
    witness = try @relatives.first_where(other => other.doubts(@history, input, output, @tolerance))
    if not @is_in_order(input, output) { return none }
    Finding { step: output.label.stage, reason: :seen_apart(input, output, witness.name) }
  })
}

// New tooth numbers don't lift what this job's own surveys saw under the old ones. That covers a
// move to another folder too, which goes on from the same history.
fn Evidence.renumbered(self, output: Version) -> List<Finding> {
  require output.first_labeled.view < @history.views.size
  claim every finding in result { not finding.is_certain() }

  if @history.teeth_of(output).all(tooth => output.label.teeth.has(tooth)) { return [] }
  past = Relative { name: "", history: @history }
  @history.latest().files.filter_map(input => {
    if not is_input_of(input, output) { return none }
    tooth = try past.teeth_for(@history, input, output)
      .first_where(tooth => past.ever_found_outdated(input, output, tooth, @tolerance))

    if not @is_in_order(input, output) { return none }
    was_unread = order.arrived_unread(@history.views, input, output, tooth)
    how: Order = if was_unread { :arrived_unread } else { :arrived_late }
    Finding { step: output.label.stage, reason: :out_of_order(how, input, output) }
  })
}

// A copy has only dates to tell its newest design by, where the original had its surveys.
fn Evidence.wrongly_passed_over(self, numbers: Teeth, current: [Version]) -> List<Finding> {
  claim every finding in result { not finding.is_certain() }

  if @relatives.is_empty() { return [] }
  files = @history.latest().files
  designs = files.filter(file => numbers.any(tooth => file.label.covers(:design, tooth)))
  var findings = List<Finding>()
  for design in designs {
    if current.has(design) or @is_newest(design, numbers, designs) { continue }
    for input in files {
      if not is_input_of(input, design) { continue }
      witness = @relatives.first_where(relative => {
        asked = relative.teeth_for(@history, input, design)
        relative.history.views.any(view => {
          @was_newest(view, design, numbers, designs)
            and asked.any(tooth => relative.found_outdated(view, input, design, tooth, @tolerance))
        })
      }) else continue

      findings.push(Finding { step: :design, reason: :seen_apart(input, design, witness.name) })
    }
  }

  findings
}

fn Evidence.is_in_order(self, input: Version, output: Version) -> Bool {
  output.label.teeth.all(tooth => {
    not feeds(input, output, tooth)
      or order.of(@history.views, input, output, tooth, @tolerance).status is :ready
  })
}

// Whether another job's survey had all these designs, by the same names or for other teeth, and
// didn't pass this one over.
fn Evidence.was_newest(
  self,
  view: View,
  design: Version,
  numbers: Teeth,
  designs: [Version],
) -> Bool {
  designs.all(own => view.files.any(file => is_namesake(file, own))) and view.files.any(file => {
    asked = if file.label == design.label { numbers } else { file.label.teeth }
    file.digest == design.digest and @is_newest(file, asked, view.files)
  })
}

fn is_namesake(file: Version, own: Version) -> Bool {
  if file.digest != own.digest { return false }
  is_renumbered = file.label.stage == own.label.stage and file.label.teeth != own.label.teeth
  file.path == own.path or (is_renumbered and extension(file.path) == extension(own.path))
}

// No related job casts doubt on the output and any input that's in order with it.
spec fn Evidence.is_undoubted(self, output: Version) -> Bool {
  opaque
  every input in @history.latest().files {
    every relative in @relatives {
      if is_input_of(input, output) and relative.is_witness(@history, input, output, @tolerance) {
        any tooth in output.label.teeth {
          feeds(input, output, tooth)
            and order.of(@history.views, input, output, tooth, @tolerance).status is not :ready
        }
      }
    }
  }
}
