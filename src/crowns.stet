// Pairs a job's stages by tooth, and marks each crown. A bridge is a crown with several teeth.
part proofs/crowns

import ./aliases
import ./dates { Tolerance }
import ./history { History, Version, View }
import ./labels { Label, Stage }
import ./listing { Gap }
import ./order { Order, Status }
import ./related { Relative }
import ./teeth { Jaw, Teeth, Tooth }

pub type Reason =
  | out_of_order(Order, input: Version, output: Version)
  | withdrawn(input: Version, output: Version)  // The output may be from an input that's now gone.
  | seen_apart(input: Version, output: Version, job: Text)  // That job had the output first.
  | missing(Tooth)
  | unread(Gap)

// Something that keeps a crown from being ready, and the step that it casts doubt on.
pub data Finding { step: Stage, reason: Reason }

pub fn Finding.is_certain(self) -> Bool {
  @reason is :out_of_order(how, _, _) and how.status is :stale
}

// With a `jaw`, it stands for a scan of that jaw in a job that has no crown yet.
pub data Crown { teeth: Teeth, findings: List<Finding>, jaw: Jaw? = none }

pub fn Crown.status(self) -> Status {
  claim (result is :ready) == @findings.is_empty()
  claim (result is :stale) == any finding in @findings { finding.is_certain() }

  if @findings.any(finding => finding.is_certain()) { return :stale }
  if @findings.is_empty() { :ready } else { :uncertain }
}

// The earliest step that has to be redone, or for an uncertain crown, to be checked.
pub fn Crown.step(self) -> Stage? {
  claim (result is none) == @findings.is_empty()
  claim if result is some(step) and @status() is :stale {
    (any finding in @findings { finding.is_certain() and finding.step == step })
      and every finding in @findings {
        if finding.is_certain() { Int(step) <= Int(finding.step) }
      }
  }

  is_stale = @status() is :stale
  deciding = @findings.filter(finding => finding.is_certain() == is_stale)
  deciding.min_by(finding => Int(finding.step))?.step
}

// All that's known of a job. `gaps` are those of the latest survey.
pub data Evidence {
  history: History,
  gaps: List<Gap>,
  tolerance: Tolerance,
  relatives: List<Relative> = [],
}

pub fn Evidence.crowns(self) -> List<Crown> {
  // No milling file is left out.
  claim every file in @history.latest().files {
    if file.label.stage is :milling {
      any crown in result { crown.teeth == file.label.teeth }
    }
  }

  claim every crown in result { crown.findings == @findings(crown.teeth) }

  // A job with a scan of a jaw has a row, but a jaw has one only where no crown does.
  claim every file in @history.latest().files {
    if file.label.jaw is not none { result.size > 0 }
  }

  claim (every crown in result { crown.jaw is none })
    or every crown in result { crown.jaw is not none }

  crowns = @crown_teeth().map(numbers => Crown { teeth: numbers, findings: @findings(numbers) })
  if crowns.is_empty() { @scanned_jaws() } else { crowns }
}

fn Evidence.scanned_jaws(self) -> List<Crown> {
  known = @labels()
  Jaw.all.filter_map(jaw => {
    scan = try known.first_where(label => label.jaw == jaw)
    Crown { teeth: scan.teeth, findings: @findings(scan.teeth), jaw }
  })
}

// Each milling file is a crown, and so is a design or a scan that hasn't got that far. A scan may
// show more teeth than are worked on, so one later file for any of them is enough. A whole jaw may
// be only the opposing one.
fn Evidence.crown_teeth(self) -> List<Teeth> {
  claim every file in @history.latest().files {
    if file.label.stage is :milling { result.has(file.label.teeth) }
  }

  known = @labels()
  crowns = known.filter(label => match label.stage {
    :milling => true
    :design => not label.teeth.all(tooth => known.any(other => other.covers(:milling, tooth)))
    :scan => label.jaw is none
      and not known.any(
        other => other.stage is not :scan and teeth.overlap(other.teeth, label.teeth)
      )
  })

  Set.of(crowns.map(label => copy label.teeth)).keys().sorted()
}

// A crown doesn't drop out of the report because its files can't be read.
fn Evidence.labels(self) -> List<Label> {
  claim every file in @history.latest().files { result.has(file.label) }

  latest = @history.latest()
  hidden = @history.views.flat_map(view => view.files.filter(file => latest.has_gap_at(file.path)))
  (latest.files + hidden).map(file => copy file.label) + @gaps.filter_map(gap => copy gap.label)
}

fn Evidence.findings(self, numbers: Teeth) -> List<Finding> {
  // A crown is no better than the order of its milling files and any scan or design of any tooth.
  claim every milling in @history.latest().files {
    if milling.label.stage is :milling and milling.label.teeth == numbers {
      every tooth in numbers { @accounts_for(result, milling, tooth) }
    }
  }

  // Nor is it better than the order of its newest designs and any scan of any of their teeth.
  claim every design in @history.latest().files {
    if any tooth in numbers { @is_newest_design(design, tooth) } {
      every tooth in design.label.teeth { @accounts_for(result, design, tooth) }
    }
  }

  // It isn't ready if a related job casts doubt on any of those.
  claim every output in @history.latest().files {
    if result.is_empty() and @is_current(output, numbers) { @is_undoubted(output) }
  }

  // It's stale only because of one of its own files.
  claim every finding in result {
    if finding.is_certain() {
      any output in @history.latest().files {
        @belongs_to(output, numbers) and @is_explained(finding, output)
      }
    }
  }

  // A ready crown has every stage for every tooth, and nothing that may be its own went unread.
  claim if result.is_empty() {
    every tooth in numbers {
      (every stage: Stage { @history.latest().has_stage(stage, tooth) })
        and every gap in @gaps { gap.label is some(label) and not label.teeth.has(tooth) }
    }
  }

  designs = @current_designs(numbers)
  millings = @history.latest().files
    .filter(file => { file.label.stage is :milling and file.label.teeth == numbers })

  // A design may be for more teeth than were milled from it, and it depends on all their scans.
  reach = numbers + designs.flat_map(design => copy design.label.teeth)
  (of_designs, of_millings) = (@findings_of(designs), @findings_of(millings))
  prove every milling in millings {
    @history.latest().files.has(milling) and @belongs_to(milling, numbers)
  }

  doubts = @unread(reach)
    + numbers.flat_map(tooth => @missing(tooth))
    + @wrongly_passed_over(numbers, designs)
  prove every finding in doubts { not finding.is_certain() }
  spec findings = doubts + of_designs + of_millings
  prove every finding in findings {
    doubts.has(finding) or of_designs.has(finding) or of_millings.has(finding)
  }

  prove every finding in of_designs { findings.has(finding) }
  prove every design in designs {
    every tooth in design.label.teeth { @accounts_for(findings, design, tooth) }
  }

  doubts + of_designs + of_millings
}

// Older designs may be kept beside the newest, even while that can't be read. An old milling file
// isn't passed over like this, since someone could still mill it.
fn Evidence.current_designs(self, numbers: Teeth) -> List<Version> {
  claim every design in @history.latest().files {
    if any tooth in numbers { @is_newest_design(design, tooth) } { result.has(design) }
  }

  claim every design in result {
    @history.latest().files.has(design) and @belongs_to(design, numbers)
  }

  now = @history.views.size - 1
  rivals = @history.files_during(now, now, file => {
    file.label.stage is :design and teeth.overlap(file.label.teeth, numbers)
  })

  @history.latest().files.filter(design => @is_newest(design, numbers, rivals))
}

// A copy has only dates to tell its newest design by, where the original had its surveys.
fn Evidence.wrongly_passed_over(self, numbers: Teeth, current: [Version]) -> List<Finding> {
  claim every finding in result { not finding.is_certain() }

  if @relatives.is_empty() { return [] }
  files = @history.latest().files
  designs = files.filter(file => numbers.any(tooth => file.label.covers(:design, tooth)))
  var findings = List<Finding>()
  for design in designs {
    if current.has(design) or @is_newest(design, numbers, designs) { continue }
    for input in files {
      if not is_input_of(input, design) { continue }
      witness = @relatives.first_where(relative => {
        asked = relative.teeth_for(@history, input, design)
        relative.history.views.any(view => {
          @was_newest(view, design, numbers, designs)
            and asked.any(tooth => relative.found_outdated(view, input, design, tooth, @tolerance))
        })
      }) else continue

      findings.push(Finding { step: :design, reason: :seen_apart(input, design, witness.name) })
    }
  }

  findings
}

// Whether another job's survey had all these designs, by the same names or for other teeth, and
// didn't pass this one over.
fn Evidence.was_newest(
  self,
  view: View,
  design: Version,
  numbers: Teeth,
  designs: [Version],
) -> Bool {
  designs.all(own => view.files.any(file => is_namesake(file, own))) and view.files.any(file => {
    asked = if file.label == design.label { numbers } else { file.label.teeth }
    file.digest == design.digest and @is_newest(file, asked, view.files)
  })
}

fn is_namesake(file: Version, own: Version) -> Bool {
  if file.digest != own.digest { return false }
  is_renumbered = file.label.stage == own.label.stage and file.label.teeth != own.label.teeth
  file.path == own.path or (is_renumbered and extension(file.path) == extension(own.path))
}

fn Evidence.is_newest(self, design: Version, numbers: Teeth, others: [Version]) -> Bool {
  numbers.any(
    tooth => design.label.covers(:design, tooth) and not @is_superseded(design, tooth, others)
  )
}

// Only a file of the same type is a newer version. One that goes with a design, such as its
// settings, isn't.
fn Evidence.is_superseded(self, file: Version, tooth: Tooth, others: [Version]) -> Bool {
  others.any(other => {
    other.label.covers(file.label.stage, tooth)
      and order.supersedes(other, file, @tolerance)
      and is_same_type(other, file)
  })
}

// The first names count too, so that an old design may be set aside as design-14.bak.
fn is_same_type(one: Version, other: Version) -> Bool {
  extension(one.path) == extension(other.path)
    or extension(one.first_labeled.path) == extension(other.first_labeled.path)
}

fn extension(path: Str) -> Text {
  (aliases.path_of(path).cut_last('.').1 else "").lower_ascii()
}

fn Evidence.unread(self, reach: [Tooth]) -> List<Finding> {
  claim if result.is_empty() {
    every gap in @gaps {
      gap.label is some(label) and every tooth in reach { not label.teeth.has(tooth) }
    }
  }

  @gaps
    .filter(gap => gap.label.map(label => teeth.overlap(label.teeth, reach)) else true)
    .map(gap => Finding { step: gap.label?.stage else :scan, reason: :unread(gap) })
}

fn Evidence.missing(self, tooth: Tooth) -> List<Finding> {
  claim if result.is_empty() {
    every stage: Stage {
      @history.latest().has_stage(stage, tooth) or @has_gap_for(stage, tooth)
    }
  }

  Stage.all
    .filter(
      stage => not @history.latest().has_stage(stage, tooth) and not @has_gap_for(stage, tooth)
    )
    .map(stage => Finding { step: stage, reason: :missing(tooth) })
}

fn Evidence.has_gap_for(self, stage: Stage, tooth: Tooth) -> Bool {
  @gaps.any(gap => gap.label.map(label => label.covers(stage, tooth)) else true)
}

// A milling file is compared with the scans too, since its own design may be gone.
fn feeds(input: Version, output: Version, tooth: Tooth) -> Bool {
  Int(input.label.stage) < Int(output.label.stage) and input.label.teeth.has(tooth)
}

fn is_input_of(input: Version, output: Version) -> Bool {
  output.label.teeth.any(tooth => feeds(input, output, tooth))
}

fn Evidence.findings_of(self, outputs: [Version]) -> List<Finding> {
  claim every output in outputs {
    every tooth in output.label.teeth { @accounts_for(result, output, tooth) }
  }

  claim if result.is_empty() {
    every output in outputs { @is_undoubted(output) }
  }

  claim every finding in result {
    if finding.is_certain() {
      any output in outputs { @is_explained(finding, output) }
    }
  }

  outputs.flat_map(output => @output_findings(output))
}

fn Evidence.output_findings(self, output: Version) -> List<Finding> {
  require output.first_labeled.view < @history.views.size
  claim every tooth in output.label.teeth { @accounts_for(result, output, tooth) }
  claim if result.is_empty() { @is_undoubted(output) }
  claim every finding in result {
    if finding.is_certain() { @is_explained(finding, output) }
  }

  output.label.teeth.flat_map(tooth => @out_of_order(output, tooth) + @withdrawn(output, tooth))
    + @seen_apart(output)
    + @renumbered(output)
}

// New tooth numbers don't lift what this job's own surveys saw under the old ones. That covers a
// move to another folder too, which goes on from the same history.
fn Evidence.renumbered(self, output: Version) -> List<Finding> {
  require output.first_labeled.view < @history.views.size
  claim every finding in result { not finding.is_certain() }

  if @history.teeth_of(output).all(tooth => output.label.teeth.has(tooth)) { return [] }
  past = Relative { name: "", history: @history }
  @history.latest().files.filter_map(input => {
    if not is_input_of(input, output) { return none }
    tooth = try past.teeth_for(@history, input, output)
      .first_where(tooth => past.ever_found_outdated(input, output, tooth, @tolerance))

    if not @is_in_order(input, output) { return none }
    was_unread = order.arrived_unread(@history.views, input, output, tooth)
    how: Order = if was_unread { :arrived_unread } else { :arrived_late }
    Finding { step: output.label.stage, reason: :out_of_order(how, input, output) }
  })
}

// A related job can only cast doubt on what this job's own surveys would pass.
fn Evidence.seen_apart(self, output: Version) -> List<Finding> {
  require output.first_labeled.view < @history.views.size
  claim result.is_empty() == @is_undoubted(output)
  claim every finding in result {
    finding.step == output.label.stage and not finding.is_certain()
  }

  @history.latest().files.filter_map(input => {
    if not is_input_of(input, output) { return none }
    witness = try @relatives.first_where(other => other.doubts(@history, input, output, @tolerance))
    if not @is_in_order(input, output) { return none }
    Finding { step: output.label.stage, reason: :seen_apart(input, output, witness.name) }
  })
}

fn Evidence.is_in_order(self, input: Version, output: Version) -> Bool {
  output.label.teeth.all(tooth => {
    not feeds(input, output, tooth)
      or order.of(@history.views, input, output, tooth, @tolerance).status is :ready
  })
}

fn Evidence.out_of_order(self, output: Version, tooth: Tooth) -> List<Finding> {
  require output.first_labeled.view < @history.views.size
  claim @accounts_for(result, output, tooth)
  claim every finding in result {
    finding.step == @step_for(output, tooth)
      and if finding.is_certain() { @is_outdated(output, tooth) }
  }

  latest = @history.latest()
  var findings = List<Finding>()
  for at, input in latest.files {
    // The first claim holds of the inputs so far. Without this, its proof takes a long search.
    invariant every done in latest.files[..at] {
      if feeds(done, output, tooth) {
        match order.of(@history.views, done, output, tooth, @tolerance).status {
          :ready => true
          :uncertain => findings.size > 0
          :stale => any finding in findings {
            finding.is_certain() and finding.step == @step_for(output, tooth)
          }
        }
      }
    }

    if not feeds(input, output, tooth) { continue }
    how = order.of(@history.views, input, output, tooth, @tolerance)
    if how.status is :ready { continue }

    // With no design to mill again from, a newer scan sends the work back to the design.
    step: Stage = if latest.has_stage(:design, tooth) { output.label.stage } else { :design }
    findings.push(Finding { step, reason: :out_of_order(how, input, output) })
  }

  findings
}

// Clearing away an older input is harmless, but removing the newest isn't.
fn Evidence.withdrawn(self, output: Version, tooth: Tooth) -> List<Finding> {
  latest = @history.latest()
  first = history.unread_since(@history.views, output, output.first_labeled)
  gone = @history.files_during(first, output.first_labeled.view, input => {
    feeds(input, output, tooth)
      and not latest.holds(input.label.stage, tooth, input.digest)
      and not @has_gap_for(input.label.stage, tooth)
      and not @is_superseded(input, tooth, latest.files)
  })

  // Several surveys may have seen the same one.
  Set.of(gone)
    .keys()
    .map(input => Finding { step: output.label.stage, reason: :withdrawn(input, output) })
}

// The findings are at least as bad as the order of the output and each input, for this tooth.
spec fn Evidence.accounts_for(self, findings: [Finding], output: Version, tooth: Tooth) -> Bool {
  every input in @history.latest().files {
    if Int(input.label.stage) < Int(output.label.stage) and input.label.teeth.has(tooth) {
      match order.of(@history.views, input, output, tooth, @tolerance).status {
        :ready => true
        :uncertain => findings.size > 0
        :stale => any finding in findings {
          finding.is_certain() and finding.step == @step_for(output, tooth)
        }
      }
    }
  }
}

// No related job casts doubt on the output and any input that's in order with it.
spec fn Evidence.is_undoubted(self, output: Version) -> Bool {
  opaque
  every input in @history.latest().files {
    every relative in @relatives {
      if is_input_of(input, output) and relative.is_witness(@history, input, output, @tolerance) {
        any tooth in output.label.teeth {
          feeds(input, output, tooth)
            and order.of(@history.views, input, output, tooth, @tolerance).status is not :ready
        }
      }
    }
  }
}

// Some file of an earlier stage, for this tooth, surely came after the output.
pub spec fn Evidence.is_outdated(self, output: Version, tooth: Tooth) -> Bool {
  any input in @history.latest().files {
    Int(input.label.stage) < Int(output.label.stage)
      and input.label.teeth.has(tooth)
      and order.of(@history.views, input, output, tooth, @tolerance).status is :stale
  }
}

spec fn Evidence.step_for(self, output: Version, tooth: Tooth) -> Stage {
  if @history.latest().has_stage(:design, tooth) { output.label.stage } else { :design }
}

spec fn Evidence.is_explained(self, finding: Finding, output: Version) -> Bool {
  any tooth in output.label.teeth {
    @is_outdated(output, tooth) and finding.step == @step_for(output, tooth)
  }
}

// One of the crown's milling files, or a design that no newer one lies beside.
spec fn Evidence.belongs_to(self, output: Version, numbers: Teeth) -> Bool {
  match output.label.stage {
    :scan => false
    :design => any tooth in numbers {
      output.label.teeth.has(tooth)
        and every other in @history.latest().files { not @is_newer_design(other, output, tooth) }
    }
    :milling => output.label.teeth == numbers
  }
}

spec fn Evidence.is_current(self, output: Version, numbers: Teeth) -> Bool {
  (output.label.stage is :milling and output.label.teeth == numbers)
    or any tooth in numbers { @is_newest_design(output, tooth) }
}

// No newer design is there, and none was seen where the latest survey couldn't read.
pub spec fn Evidence.is_newest_design(self, design: Version, tooth: Tooth) -> Bool {
  latest = @history.latest()
  design.label.covers(:design, tooth) and every view in @history.views {
    every other in view.files {
      if latest.files.has(other) or latest.has_gap_at(other.path) {
        not @is_newer_design(other, design, tooth)
      }
    }
  }
}

spec fn Evidence.is_newer_design(self, other: Version, design: Version, tooth: Tooth) -> Bool {
  other.label.covers(:design, tooth)
    and order.supersedes(other, design, @tolerance)
    and is_same_type(other, design)
}
