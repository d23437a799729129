// Decides whether an output, such as a design, was made after one of its inputs, such as a scan.
import ./dates { DateOrder, Tolerance }
import ./history { Origin, Version, View }
import ./teeth { Tooth }

pub type Status = ready | uncertain | stale

pub table Order  | status: Status {
  seen_first     | :ready  // A survey saw the input while the output wasn't there yet.
  dated_first    | :ready
  replaced       | :stale  // A survey saw the output beside another input, and not this one.
  dated_later    | :stale
  future         | :uncertain
  too_close      | :uncertain
  dates_disagree | :uncertain  // The input was seen first, but the output is dated before it.
  arrived_late   | :uncertain  // The output was seen first, with no input of this stage at all.
  put_back       | :uncertain  // An old input came back between the same two surveys as the output.
  landed_later   | :uncertain  // A fresh or unread input is dated first, but reached the disk last.
  arrived_unread | :uncertain  // The input replaced another while the output couldn't be read yet.
}

// What one survey says about an input, for one tooth.
type Presence = present | hidden | displaced | absent

fn presence(views: [View], at: Size, input: Version, tooth: Tooth) -> Presence {
  if views[at].holds(input.label.stage, tooth, input.digest) { return :present }
  if history.has_gap_at_any_name(views, at, input) { return :hidden }
  if views[at].has_stage(input.label.stage, tooth) { :displaced } else { :absent }
}

// What all the surveys say about the order in which the two arrived.
type Arrival =
  | input_first
  | replacement  // The input came after the output, in place of another or beside it.
  | late         // The input came after the output, and is the first of its stage.
  | returned     // The input had been replaced, and came back together with the output.
  | fresh        // They came together, and the input follows an older one.
  | unseen       // The input couldn't be read until after the output was.
  | together

fn arrival(views: [View], input: Version, output: Version, tooth: Tooth) -> Arrival {
  require output.first_labeled.view < views.size

  // The input came first if it was there just before the output was seen, and stayed.
  spec seen = output.first_seen()
  claim if seen.view > 0
      and not views[seen.view - 1].has_gap_at(seen.path)
      and every at in seen.view - 1..output.first_labeled.view + 1 {
        views[at].holds(input.label.stage, tooth, input.digest)
      } {
    result is :input_first
  }

  // The output may have been seen under another name, before the input was in the job at all.
  (seen_at, labeled_at) = (output.first_seen().view, output.first_labeled.view)
  var was_absent = false
  if seen_at < labeled_at and views[seen_at].rules_out(input) {
    match presence(views, seen_at, input, tooth) {
      :displaced => return :replacement
      :absent => was_absent = true
      :present | :hidden => {}
    }
  }

  // From the survey that first saw the output in its place, until one saw the input too.
  for at in labeled_at..views.size {
    match presence(views, at, input, tooth) {
      :present => break
      :displaced => return :replacement
      :absent => if views[at].rules_out(input) { was_absent = true }
      :hidden => {}
    }
  }

  if was_absent { return :late }

  // Back from there, until a survey saw the input or another in its place.
  for at in reverse 0..labeled_at {
    match presence(views, at, input, tooth) {
      :present => if at < seen_at and not views[at].has_gap_at(output.first_seen().path) {
        return :input_first
      }
      :displaced => return if input.first_labeled.view < at { :returned } else { :fresh }
      :absent | :hidden => {}
    }
  }

  if input.first_seen().view > seen_at { :unseen } else { :together }
}

// Whether the output may have been begun from another input, before it could be read.
pub fn arrived_unread(views: [View], input: Version, output: Version, tooth: Tooth) -> Bool {
  require output.first_labeled.view < views.size

  spec seen = output.first_seen()
  claim result == any at in history.unread_since(views, output, seen)..seen.view {
    is_replaced(views, at, input, tooth)
  }

  origin = output.first_seen()
  for at in history.unread_since(views, output, origin)..origin.view {
    if presence(views, at, input, tooth) is :displaced { return true }
  }

  false
}

// This comes first. Only work that it gives no order goes on to `other_order`.
table stale_order(arrival: Arrival, dated: DateOrder) -> Order? {
  :replacement | _      => :replaced
  :input_first | _      => none
  _            | :after => :dated_later
  _            | _      => none
}

// The first row that matches decides, so unread work outranks every other doubt.
table other_order(
  while_unread: Bool,
  arrival: Arrival,
  dated: DateOrder,
  landed_last: Bool,
) -> Order {
  true | _                 | _          | _    => :arrived_unread
  _    | :input_first      | :after     | _    => :dates_disagree
  _    | :input_first      | _          | _    => :seen_first
  _    | :late             | _          | _    => :arrived_late
  _    | :returned         | _          | _    => :put_back
  _    | _                 | :future    | _    => :future
  _    | _                 | :too_close | _    => :too_close
  _    | :fresh or :unseen | _          | true => :landed_later
  _    | _                 | _          | _    => :dated_first
}

// Whether this is the one reason to give, in place of any other doubt about the same two files.
pub fn Order.is_sole_doubt(self) -> Bool { self is :arrived_unread }

// The survey saw other contents for the input's stage and tooth, and saw that the input wasn't
// there, under its first name or, if it had been seen by then, under any other.
pub spec fn is_replaced(views: [View], at: Size, input: Version, tooth: Tooth) -> Bool {
  view = views[at]
  view.has_stage(input.label.stage, tooth)
    and not view.holds(input.label.stage, tooth, input.digest)
    and not view.has_gap_at(input.first_labeled.path)
    and every other in views {
      every file in other.files {
        if input.first_labeled.view <= at and file.digest == input.digest {
          not view.has_gap_at(file.path)
        }
      }
    }
}

// `views` is a job's history, whose latest view holds both files.
pub fn of(
  views: [View],
  input: Version,
  output: Version,
  tooth: Tooth,
  tolerance: Tolerance,
) -> Order {
  require output.first_labeled.view < views.size

  spec seen_at = output.first_seen().view
  spec labeled_at = output.first_labeled.view
  spec stage = input.label.stage
  spec dated = dates.compare(input.first_seen().stamp, output.first_seen().stamp, tolerance)

  // No date can save work whose input was replaced, as seen by the survey that first labeled the
  // work, or by a later one if that couldn't tell.
  claim every at in labeled_at..views.size {
    if is_replaced(views, at, input, tooth) and every earlier in labeled_at..at {
      not views[earlier].holds(stage, tooth, input.digest)
    } {
      result.status is :stale
    }
  }

  // Nor if the work had another name then, and the input wasn't in the job under any.
  claim if is_replaced(views, seen_at, input, tooth) and views[seen_at].rules_out(input) {
    result.status is :stale
  }

  // Nor is work ready if its input was replaced while the work couldn't be read yet.
  claim every at in 0..seen_at {
    if is_replaced(views, at, input, tooth) and every later in at..seen_at {
      views[later].failed_to_read_or_has_partial(output.first_seen().path)
        or views[later].is_vacant()
    } {
      result.status is not :ready
    }
  }

  // Nor is work ready, at any tolerance, if a fresh input reached the disk after it.
  spec landed_late = input.first_labeled.stamp.landed - output.first_labeled.stamp.landed > 2s
  claim if labeled_at > 0 and is_replaced(views, labeled_at - 1, input, tooth) and landed_late {
    result.status is not :ready
  }

  // Nor if no survey had read the input by then, and it reached the disk after the work.
  claim if input.first_seen().view > seen_at
      and input.first_seen().stamp.landed - output.first_seen().stamp.landed > 2s
      and every view in views[..seen_at] { not view.holds(stage, tooth, input.digest) } {
    result.status is not :ready
  }

  // Without usable dates, only a survey that saw the input and not the output makes work ready,
  claim if result.status is :ready and dated is not :before {
    any at in 0..seen_at {
      views[at].holds(stage, tooth, input.digest)
        and not views[at].has_gap_at(output.first_seen().path)
    }
  }

  // and only one that saw the output and not the input makes it stale.
  claim if result.status is :stale and dated is not :after {
    any at in seen_at..views.size { is_replaced(views, at, input, tooth) }
  }

  // An earlier survey does settle future and close dates.
  claim if seen_at > 0
      and (dated is :future | :too_close)
      and not views[seen_at - 1].has_gap_at(output.first_seen().path)
      and not arrived_unread(views, input, output, tooth)
      and every at in seen_at - 1..labeled_at + 1 { views[at].holds(stage, tooth, input.digest) } {
    result.status is :ready
  }

  arrived = arrival(views, input, output, tooth)
  by_date = dates.compare(input.first_seen().stamp, output.first_seen().stamp, tolerance)
  stale_order(arrived, by_date) else other_order(
    arrived_unread(views, input, output, tooth),
    arrived,
    by_date,
    landed_last(input, output, tolerance),
  )
}

// Whether the input reached the disk after the output, under their labels or when they were first
// read.
fn landed_last(input: Version, output: Version, tolerance: Tolerance) -> Bool {
  (first, second) = (input.first_seen(), output.first_seen())
  landed_after(input.first_labeled, output.first_labeled, tolerance)
    or (first.view > second.view and landed_after(first, second, tolerance))
}

// The tolerance is for other machines' clocks, and both files landed by this disk's.
fn landed_after(one: Origin, other: Origin, tolerance: Tolerance) -> Bool {
  one.stamp.landed - other.stamp.landed > min(tolerance, dates.coarsest_tick)
}

// Whether `newer` is surely the later of two files of one stage. No chain of these is a circle.
pub fn supersedes(newer: Version, older: Version, tolerance: Tolerance) -> Bool {
  // Neither the surveys nor the dates say otherwise, and one of them says so.
  spec by_date = dates.compare(older.first_seen().stamp, newer.first_seen().stamp, tolerance)
  claim result
    == (older.first_seen().view <= newer.first_seen().view
      and by_date is not :after
      and (older.first_seen().view < newer.first_seen().view or by_date is :before))

  dated = dates.compare(older.first_seen().stamp, newer.first_seen().stamp, tolerance)
  if older.first_seen().view == newer.first_seen().view { return dated is :before }
  older.first_seen().view < newer.first_seen().view and dated is not :after
}
