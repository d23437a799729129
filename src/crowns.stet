// Pairs a job's stages by tooth, and marks each crown. A bridge is a crown with several teeth.
part crowns/designs, crowns/doubts, crowns/inputs, proofs/crowns

import ./aliases
import ./dates { Tolerance }
import ./findings { Finding, Reason, with_sole_doubts }
import ./history { History, Version, View }
import ./inquiry { Inquiry }
import ./labels { Label, Stage }
import ./listing { Gap }
import ./order { Order, Status }
import ./related { Relative }
import ./teeth { Jaw, Teeth, Tooth }

// With a `jaw`, it stands for a scan of that jaw in a job that has no crown yet.
pub data Crown { teeth: Teeth, findings: List<Finding>, jaw: Jaw? = none }

pub fn Crown.status(self) -> Status {
  claim (result is :ready) == @findings.is_empty()
  claim (result is :stale) == any finding in @findings { finding.is_certain() }

  if @findings.any(finding => finding.is_certain()) { return :stale }
  if @findings.is_empty() { :ready } else { :uncertain }
}

// The earliest step that has to be redone, or for an uncertain crown, to be checked.
pub fn Crown.step(self) -> Stage? {
  claim (result is none) == @findings.is_empty()
  claim if result is some(step) and @status() is :stale {
    (any finding in @findings { finding.is_certain() and finding.step == step })
      and every finding in @findings {
        if finding.is_certain() { Int(step) <= Int(finding.step) }
      }
  }

  is_stale = @status() is :stale
  deciding = @findings.filter(finding => finding.is_certain() == is_stale)
  deciding.min_by(finding => Int(finding.step))?.step
}

// All that's known of a job. `gaps` are those of the latest survey.
pub data Evidence {
  history: History,
  gaps: List<Gap>,
  tolerance: Tolerance,
  relatives: List<Relative> = [],
}

pub fn Evidence.crowns(self) -> List<Crown> {
  // No milling file is left out.
  claim every file in @history.latest().files {
    if file.label.stage is :milling {
      any crown in result { crown.teeth == file.label.teeth }
    }
  }

  claim every crown in result { crown.findings == @findings(crown.teeth) }

  // A job with a scan of a jaw has a row, but a jaw has one only where no crown does.
  claim every file in @history.latest().files {
    if file.label.jaw is not none { result.size > 0 }
  }

  claim (every crown in result { crown.jaw is none })
    or every crown in result { crown.jaw is not none }

  crowns = @crown_teeth().map(numbers => Crown { teeth: numbers, findings: @findings(numbers) })
  if crowns.is_empty() { @scanned_jaws() } else { crowns }
}

fn Evidence.scanned_jaws(self) -> List<Crown> {
  known = @labels()
  Jaw.all.filter_map(jaw => {
    scan = try known.first_where(label => label.jaw == jaw)
    Crown { teeth: scan.teeth, findings: @findings(scan.teeth), jaw }
  })
}

// Each milling file is a crown, and so is a design or a scan that hasn't got that far. A scan may
// show more teeth than are worked on, so one later file for any of them is enough. A whole jaw may
// be only the opposing one.
fn Evidence.crown_teeth(self) -> List<Teeth> {
  claim every file in @history.latest().files {
    if file.label.stage is :milling { result.has(file.label.teeth) }
  }

  known = @labels()
  crowns = known.filter(label => match label.stage {
    :milling => true
    :design => not label.teeth.all(tooth => known.any(other => other.covers(:milling, tooth)))
    :scan => label.jaw is none
      and not known.any(
        other => other.stage is not :scan and teeth.overlap(other.teeth, label.teeth)
      )
  })

  Set.of(crowns.map(label => copy label.teeth)).keys().sorted()
}

// A crown doesn't drop out of the report because its files can't be read.
fn Evidence.labels(self) -> List<Label> {
  claim every file in @history.latest().files { result.has(file.label) }

  latest = @history.latest()
  hidden = @history.views.flat_map(view => view.files.filter(file => latest.has_gap_at(file.path)))
  (latest.files + hidden).map(file => copy file.label) + @gaps.filter_map(gap => copy gap.label)
}

fn Evidence.findings(self, numbers: Teeth) -> List<Finding> {
  // A crown is no better than the order of its milling files and any scan or design of any tooth.
  claim every milling in @history.latest().files {
    if milling.label.stage is :milling and milling.label.teeth == numbers {
      every tooth in numbers { @accounts_for(result, milling, tooth) }
    }
  }

  // Nor is it better than the order of its newest designs and any scan of any of their teeth.
  claim every design in @history.latest().files {
    if any tooth in numbers { @is_newest_design(design, tooth) } {
      every tooth in design.label.teeth { @accounts_for(result, design, tooth) }
    }
  }

  // It isn't ready if a related job casts doubt on any of those.
  claim every output in @history.latest().files {
    if result.is_empty() and @is_current(output, numbers) { @is_undoubted(output) }
  }

  // It's stale only because of one of its own files.
  claim every finding in result {
    if finding.is_certain() {
      any output in @history.latest().files {
        @belongs_to(output, numbers) and @is_explained(finding, output)
      }
    }
  }

  // A ready crown has every stage for every tooth, and nothing that may be its own went unread.
  claim if result.is_empty() {
    every tooth in numbers {
      (every stage: Stage { @history.latest().has_stage(stage, tooth) })
        and every gap in @gaps { gap.label is some(label) and not label.teeth.has(tooth) }
    }
  }

  designs = @current_designs(numbers)
  millings = @history.latest().files
    .filter(file => { file.label.stage is :milling and file.label.teeth == numbers })

  // A design may be for more teeth than were milled from it, and it depends on all their scans.
  reach = numbers + designs.flat_map(design => copy design.label.teeth)
  (of_designs, of_millings) = (@findings_of(designs), @findings_of(millings))
  prove every milling in millings {
    @history.latest().files.has(milling) and @belongs_to(milling, numbers)
  }

  doubts = @unread(reach)
    + numbers.flat_map(tooth => @missing(tooth))
    + @wrongly_passed_over(numbers, designs)
  prove every finding in doubts { not finding.is_certain() }
  spec findings = doubts + of_designs + of_millings
  prove every finding in findings {
    doubts.has(finding) or of_designs.has(finding) or of_millings.has(finding)
  }

  prove every finding in of_designs { findings.has(finding) }
  prove every design in designs {
    every tooth in design.label.teeth { @accounts_for(findings, design, tooth) }
  }

  doubts + of_designs + of_millings
}

fn Evidence.unread(self, reach: [Tooth]) -> List<Finding> {
  claim if result.is_empty() {
    every gap in @gaps {
      gap.label is some(label) and every tooth in reach { not label.teeth.has(tooth) }
    }
  }

  @gaps
    .filter(gap => gap.label.map(label => teeth.overlap(label.teeth, reach)) else true)
    .map(gap => Finding { step: gap.label?.stage else :scan, reason: :unread(gap) })
}

fn Evidence.missing(self, tooth: Tooth) -> List<Finding> {
  claim if result.is_empty() {
    every stage: Stage {
      @history.latest().has_stage(stage, tooth) or @has_gap_for(stage, tooth)
    }
  }

  Stage.all
    .filter(
      stage => not @history.latest().has_stage(stage, tooth) and not @has_gap_for(stage, tooth)
    )
    .map(stage => Finding { step: stage, reason: :missing(tooth) })
}

fn Evidence.has_gap_for(self, stage: Stage, tooth: Tooth) -> Bool {
  @gaps.any(gap => gap.label.map(label => label.covers(stage, tooth)) else true)
}

// One of the crown's milling files, or a design that no newer one lies beside.
spec fn Evidence.belongs_to(self, output: Version, numbers: Teeth) -> Bool {
  match output.label.stage {
    :scan => false
    :design => any tooth in numbers {
      output.label.teeth.has(tooth)
        and every other in @history.latest().files { not @is_newer_design(other, output, tooth) }
    }
    :milling => output.label.teeth == numbers
  }
}

spec fn Evidence.is_current(self, output: Version, numbers: Teeth) -> Bool {
  (output.label.stage is :milling and output.label.teeth == numbers)
    or any tooth in numbers { @is_newest_design(output, tooth) }
}
