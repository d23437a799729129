// Compares each design or milling file with the inputs that it should follow.
part of crowns

// A milling file is compared with the scans too, since its own design may be gone.
fn feeds(input: Version, output: Version, tooth: Tooth) -> Bool {
  Int(input.label.stage) < Int(output.label.stage) and input.label.teeth.has(tooth)
}

fn is_input_of(input: Version, output: Version) -> Bool {
  output.label.teeth.any(tooth => feeds(input, output, tooth))
}

fn Evidence.findings_of(self, outputs: [Version]) -> List<Finding> {
  claim every output in outputs {
    every tooth in output.label.teeth { @accounts_for(result, output, tooth) }
  }

  claim if result.is_empty() {
    every output in outputs { @is_undoubted(output) }
  }

  claim every finding in result {
    if finding.is_certain() {
      any output in outputs { @is_explained(finding, output) }
    }
  }

  outputs.flat_map(output => @output_findings(output))
}

fn Evidence.output_findings(self, output: Version) -> List<Finding> {
  require output.first_labeled.view < @history.views.size
  claim every tooth in output.label.teeth { @accounts_for(result, output, tooth) }
  claim if result.is_empty() { @is_undoubted(output) }
  claim every finding in result {
    if finding.is_certain() { @is_explained(finding, output) }
  }

  by_tooth =
    output.label.teeth.flat_map(tooth => @out_of_order(output, tooth) + @withdrawn(output, tooth))
  findings = by_tooth + @seen_apart(output) + @renumbered(output)

  // This saves a long search.
  prove every tooth in output.label.teeth { @accounts_for(findings, output, tooth) }
  with_sole_doubts(findings)
}

fn Evidence.out_of_order(self, output: Version, tooth: Tooth) -> List<Finding> {
  require output.first_labeled.view < @history.views.size
  claim @accounts_for(result, output, tooth)
  claim every finding in result {
    finding.step == @step_for(output, tooth)
      and if finding.is_certain() { @is_outdated(output, tooth) }
  }

  latest = @history.latest()
  var findings = List<Finding>()
  for at, input in latest.files {
    // The first claim holds of the inputs so far. Without this, its proof takes a long search.
    invariant every done in latest.files[..at] {
      if feeds(done, output, tooth) {
        match order.of(@history.views, done, output, tooth, @tolerance).status {
          :ready => true
          :uncertain => findings.size > 0
          :stale => any finding in findings {
            finding.is_certain() and finding.step == @step_for(output, tooth)
          }
        }
      }
    }

    if not feeds(input, output, tooth) { continue }
    how = order.of(@history.views, input, output, tooth, @tolerance)
    if how.status is :ready { continue }

    // With no design to mill again from, a newer scan sends the work back to the design.
    step: Stage = if latest.has_stage(:design, tooth) { output.label.stage } else { :design }
    findings.push(Finding { step, reason: :out_of_order(how, input, output) })
  }

  findings
}

// Clearing away an older input is harmless, but removing the newest isn't.
fn Evidence.withdrawn(self, output: Version, tooth: Tooth) -> List<Finding> {
  latest = @history.latest()
  first = history.unread_since(@history.views, output, output.first_labeled)
  gone = @history.files_during(first, output.first_labeled.view, input => {
    feeds(input, output, tooth)
      and not latest.holds(input.label.stage, tooth, input.digest)
      and not @has_gap_for(input.label.stage, tooth)
      and not @is_superseded(input, tooth, latest.files)
  })

  // Several surveys may have seen the same one.
  Set.of(gone)
    .keys()
    .map(input => Finding { step: output.label.stage, reason: :withdrawn(input, output) })
}

// The findings are at least as bad as the order of the output and each input, for this tooth.
spec fn Evidence.accounts_for(self, findings: [Finding], output: Version, tooth: Tooth) -> Bool {
  every input in @history.latest().files {
    if Int(input.label.stage) < Int(output.label.stage) and input.label.teeth.has(tooth) {
      match order.of(@history.views, input, output, tooth, @tolerance).status {
        :ready => true
        :uncertain => findings.size > 0
        :stale => any finding in findings {
          finding.is_certain() and finding.step == @step_for(output, tooth)
        }
      }
    }
  }
}

// Some file of an earlier stage, for this tooth, surely came after the output.
pub spec fn Evidence.is_outdated(self, output: Version, tooth: Tooth) -> Bool {
  any input in @history.latest().files {
    Int(input.label.stage) < Int(output.label.stage)
      and input.label.teeth.has(tooth)
      and order.of(@history.views, input, output, tooth, @tolerance).status is :stale
  }
}

spec fn Evidence.step_for(self, output: Version, tooth: Tooth) -> Stage {
  if @history.latest().has_stage(:design, tooth) { output.label.stage } else { :design }
}

spec fn Evidence.is_explained(self, finding: Finding, output: Version) -> Bool {
  any tooth in output.label.teeth {
    @is_outdated(output, tooth) and finding.step == @step_for(output, tooth)
  }
}
