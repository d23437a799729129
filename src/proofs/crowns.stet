part of crowns

// The harm that must never happen: a milling file was seen beside other contents than today's for
// one of its teeth, and yet its crown or bridge isn't reported as stale.
pub proof fn replaced_input_is_reported(
  evidence: Evidence,
  milling: Version,
  input: Version,
  tooth: Tooth,
) {
  require evidence.history.latest().files.has(milling) and milling.label.stage is :milling
  require evidence.history.latest().files.has(input) and input.label.stage is :scan | :design
  require milling.label.teeth.has(tooth) and input.label.teeth.has(tooth)
  require order.is_replaced(evidence.history.views, milling.first_labeled.view, input, tooth)

  claim any crown in evidence.crowns() {
    crown.teeth == milling.label.teeth and crown.status() is :stale
  }
}

// A crown is stale if any survey saw its milling file beside another input, unless today's input
// had been seen since the milling file first was. This doesn't take `first_labeled` on trust.
pub proof fn any_survey_shows_replacement(
  evidence: Evidence,
  milling: Version,
  input: Version,
  tooth: Tooth,
  witness: Size,
) {
  spec views = evidence.history.views

  require evidence.history.has_true_origins() and evidence.history.has_earliest_origins()
  require evidence.history.latest().files.has(milling) and milling.label.stage is :milling
  require evidence.history.latest().files.has(input) and input.label.stage is :scan | :design
  require milling.label.teeth.has(tooth) and input.label.teeth.has(tooth)
  require witness < views.size and views[witness].shows(milling.label, milling.digest)
  require order.is_replaced(views, witness, input, tooth)
  require every first in 0..witness {
    if evidence.history.saw(first, :milling, milling.digest) {
      every at in first..witness { not views[at].holds(input.label.stage, tooth, input.digest) }
    }
  }

  claim any crown in evidence.crowns() {
    crown.teeth == milling.label.teeth and crown.status() is :stale
  }
}

// Nobody is told to mill again, or that all is well, while the design has to be redone.
pub proof fn outdated_design_is_named(evidence: Evidence, crown: Crown, design: Version) {
  require evidence.crowns().has(crown) and evidence.history.latest().files.has(design)
  require any tooth in crown.teeth { evidence.is_newest_design(design, tooth) }
  require any tooth in design.label.teeth { evidence.is_outdated(design, tooth) }

  claim crown.status() is :stale and crown.step() == :design
}

// Nobody is told to redo good work. The step is that of one of the crown's outdated files, or else
// the design, if there's none to mill again from.
pub proof fn named_step_is_outdated(evidence: Evidence, crown: Crown) {
  require evidence.crowns().has(crown) and crown.status() is :stale

  spec latest = evidence.history.latest()
  claim any output in latest.files {
    evidence.belongs_to(output, crown.teeth) and any tooth in output.label.teeth {
      evidence.is_outdated(output, tooth)
        and crown.step()
          == if latest.has_stage(:design, tooth) { output.label.stage } else { :design }
    }
  }
}

// Stale work doesn't pass in another folder. If a related job's surveys saw an input outdate this
// crown's milling file or newest design, or saw that work beside another input first, the crown
// isn't ready, whatever this folder's own dates and surveys say.
pub proof fn replaced_input_is_doubted_elsewhere(
  evidence: Evidence,
  crown: Crown,
  input: Version,
  output: Version,
  tooth: Tooth,
  relative: Relative,
) {
  spec files = evidence.history.latest().files
  spec asked = Inquiry {
    witness: relative.history,
    own: evidence.history,
    input,
    output,
    tolerance: evidence.tolerance,
  }

  require evidence.crowns().has(crown) and files.has(input) and files.has(output)
  require evidence.is_current(output, crown.teeth)
  require output.label.teeth.has(tooth) and feeds(input, output, tooth)
  require any other in evidence.relatives { identical(other, relative) }
  require asked.saw_replacement(tooth) or asked.had_work_first(tooth)

  claim crown.status() is not :ready

  prove asked.has_grounds()
  if crown.findings.is_empty() {
    prove evidence.is_undoubted(output)
    prove every other in output.label.teeth { evidence.accounts_for(crown.findings, output, other) }
  }
}

// Stale work doesn't pass in another folder once it's renumbered, so that the related job had both
// files for some other tooth.
pub proof fn replaced_input_is_doubted_for_other_teeth(
  evidence: Evidence,
  crown: Crown,
  input: Version,
  output: Version,
  tooth: Tooth,
  old_tooth: Tooth,
  relative: Relative,
) {
  spec files = evidence.history.latest().files
  spec asked = Inquiry {
    witness: relative.history,
    own: evidence.history,
    input,
    output,
    tolerance: evidence.tolerance,
  }

  require evidence.crowns().has(crown) and files.has(input) and files.has(output)
  require evidence.is_current(output, crown.teeth)
  require output.label.teeth.has(tooth) and feeds(input, output, tooth)
  require any other in evidence.relatives { identical(other, relative) }
  require not output.label.teeth.has(old_tooth)
  require asked.saw_replacement(old_tooth)

  claim crown.status() is not :ready

  prove asked.had(input, old_tooth) and asked.had(output, old_tooth)
  prove asked.has_grounds()
  if crown.findings.is_empty() {
    prove evidence.is_undoubted(output)
    prove every other in output.label.teeth { evidence.accounts_for(crown.findings, output, other) }
  }
}

// No crown is ready if a survey saw another input in place of today's, and from then until the
// crown's milling file or newest design was first read, that work couldn't be read.
pub proof fn input_replaced_under_unread_work_is_doubted(
  evidence: Evidence,
  crown: Crown,
  input: Version,
  output: Version,
  tooth: Tooth,
  witness: Size,
) {
  spec views = evidence.history.views
  spec files = evidence.history.latest().files

  require evidence.crowns().has(crown) and files.has(input) and files.has(output)
  require evidence.is_current(output, crown.teeth)
  require output.label.teeth.has(tooth) and feeds(input, output, tooth)
  require witness < output.first_seen().view and order.is_replaced(views, witness, input, tooth)
  require every at in witness..output.first_seen().view {
    views[at].failed_to_read_or_has_partial(output.first_seen().path) or views[at].is_vacant()
  }

  claim crown.status() is not :ready

  // The two files are out of order, and the findings are at least as bad as that.
  prove order.of(views, input, output, tooth, evidence.tolerance).status is not :ready
  prove evidence.accounts_for(crown.findings, output, tooth)
}
