// Doubts about work that would pass by today's names and this job's own surveys. Each comes from an
// inquiry into the work and one of its inputs, and none makes a crown stale.
part of crowns

// A finding for each of the output's inputs that `reason_for` has a doubt about.
fn Evidence.doubts(self, output: Version, reason_for: fn(Version) -> Reason?) -> List<Finding> {
  @history.latest().files.filter_map(input => {
    if not is_input_of(input, output) { return none }
    Finding { step: output.label.stage, reason: try reason_for(input) }
  })
}

fn Evidence.ask(self, witness: History, input: Version, output: Version) -> Inquiry {
  Inquiry { witness, own: @history, input, output, tolerance: @tolerance }
}

// A related job saw the output beside another input first, or saw this one outdate it.
fn Evidence.seen_apart(self, output: Version) -> List<Finding> {
  require output.first_labeled.view < @history.views.size
  claim result.is_empty() == @is_undoubted(output)
  claim every finding in result {
    finding.step == output.label.stage and not finding.is_certain()
  }

  @doubts(output, input => {
    job = try @relatives.first_where(job => @ask(job.history, input, output).casts_doubt())
    if @is_in_order(input, output) { :seen_apart(input, output, job.name) } else { none }
  })
}

// This job's own surveys saw an input outdate the output, under their old tooth numbers. That
// covers a move to another folder too, which goes on from the same history.
fn Evidence.renumbered(self, output: Version) -> List<Finding> {
  require output.first_labeled.view < @history.views.size
  claim every finding in result { not finding.is_certain() }

  if @history.teeth_of(output).all(tooth => output.label.teeth.has(tooth)) { return [] }
  @doubts(output, input => {
    old_tooth = try @ask(@history, input, output).outdated_tooth()
    if not @is_in_order(input, output) { return none }
    if order.arrived_unread(@history.views, input, output, old_tooth) {
      :out_of_order(:arrived_unread, input, output)
    } else {
      :renumbered(input, output)
    }
  })
}

// A related job had a design that's passed over here as its newest, and as outdated. A copy has
// only dates to tell its newest design by, where the original had its surveys.
fn Evidence.wrongly_passed_over(self, numbers: Teeth, current: [Version]) -> List<Finding> {
  claim every finding in result { not finding.is_certain() }

  if @relatives.is_empty() { return [] }
  designs =
    @history.latest().files.filter(file => numbers.any(tooth => file.label.covers(:design, tooth)))
  passed_over =
    designs.filter(design => not current.has(design) and not @is_newest(design, numbers, designs))
  passed_over.flat_map(design => @doubts(design, input => {
    job = try @relatives.first_where(job => {
      @ask(job.history, input, design)
        .was_outdated_at(view => @was_newest(view, design, numbers, designs))
    })

    :seen_apart(input, design, job.name)
  }))
}

fn Evidence.is_in_order(self, input: Version, output: Version) -> Bool {
  output.label.teeth.all(tooth => {
    not feeds(input, output, tooth)
      or order.of(@history.views, input, output, tooth, @tolerance).status is :ready
  })
}

// Whether another job's survey had all these designs, by the same names or for other teeth, and
// didn't pass this one over.
fn Evidence.was_newest(
  self,
  view: View,
  design: Version,
  numbers: Teeth,
  designs: [Version],
) -> Bool {
  designs.all(own => view.files.any(file => is_namesake(file, own))) and view.files.any(file => {
    asked = if file.label == design.label { numbers } else { file.label.teeth }
    file.digest == design.digest and @is_newest(file, asked, view.files)
  })
}

fn is_namesake(file: Version, own: Version) -> Bool {
  if file.digest != own.digest { return false }
  is_renumbered = file.label.stage == own.label.stage and file.label.teeth != own.label.teeth
  file.path == own.path or (is_renumbered and extension(file.path) == extension(own.path))
}

// No related job casts doubt on the output and any input that's in order with it.
spec fn Evidence.is_undoubted(self, output: Version) -> Bool {
  opaque
  every input in @history.latest().files {
    every relative in @relatives {
      if is_input_of(input, output) and @ask(relative.history, input, output).has_grounds() {
        any tooth in output.label.teeth {
          feeds(input, output, tooth)
            and order.of(@history.views, input, output, tooth, @tolerance).status is not :ready
        }
      }
    }
  }
}
