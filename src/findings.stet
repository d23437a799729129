// What can keep a crown from being ready.
import ./aliases
import ./history { Version }
import ./labels { Stage }
import ./listing { Gap }
import ./order { Order }
import ./teeth { Tooth }

pub type Reason =
  | out_of_order(Order, input: Version, output: Version)
  | withdrawn(input: Version, output: Version)  // The output may be from an input that's now gone.
  | seen_apart(input: Version, output: Version, job: Text)  // That job had the output first.
  | renumbered(input: Version, output: Version)  // It was outdated under its old tooth numbers.
  | missing(Tooth)
  | unread(Gap)

// Something that keeps a crown from being ready, and the step that it casts doubt on.
pub data Finding { step: Stage, reason: Reason }

pub fn Finding.is_certain(self) -> Bool {
  @reason is :out_of_order(how, _, _) and how.status is :stale
}

// Takes the findings about one output. If an input has a sole doubt, its other doubts get that
// reason too, so that the report gives it once. Inputs go by their paths, as they do in the report.
pub fn with_sole_doubts(take findings: List<Finding>) -> List<Finding> {
  claim result.size == (old findings).size
  claim every finding in old findings {
    if finding.is_certain() { result.has(finding) }
  }

  claim every finding in result {
    if finding.is_certain() { (old findings).has(finding) }
  }

  var sole = Map<Text, Reason>()
  for finding in findings {
    invariant every _, reason in sole { reason is :out_of_order(how, _, _) and how.is_sole_doubt() }

    if finding.reason is :out_of_order(how, input, _) and how.is_sole_doubt() {
      sole[aliases.path_of(input.path)] = finding.reason
    }
  }

  for edit finding in findings {
    if finding.is_certain() { continue }
    input = finding.reason.input() else continue
    finding.reason = sole.get(aliases.path_of(input.path)) else continue
  }

  findings
}

fn Reason.input(self) -> read Version? {
  match self {
    :out_of_order(_, input, _)
      | :withdrawn(input, _)
      | :seen_apart(input, _, _)
      | :renumbered(input, _) => input
    :missing(_) | :unread(_) => none
  }
}
