// What can keep a crown from being ready.
import ./history { Version }
import ./labels { Stage }
import ./listing { Gap }
import ./order { Order }
import ./teeth { Tooth }

pub type Reason =
  | out_of_order(Order, input: Version, output: Version)
  | withdrawn(input: Version, output: Version)  // The output may be from an input that's now gone.
  | seen_apart(input: Version, output: Version, job: Text)  // That job had the output first.
  | renumbered(input: Version, output: Version)  // It was outdated under its old tooth numbers.
  | missing(Tooth)
  | unread(Gap)

// Something that keeps a crown from being ready, and the step that it casts doubt on.
pub data Finding { step: Stage, reason: Reason }

pub fn Finding.is_certain(self) -> Bool {
  @reason is :out_of_order(how, _, _) and how.status is :stale
}
