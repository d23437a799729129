// Tells the designs that a crown is judged by from the older ones that are passed over.
part of crowns

// Older designs may be kept beside the newest, even while that can't be read. An old milling file
// isn't passed over like this, since someone could still mill it.
fn Evidence.current_designs(self, numbers: Teeth) -> List<Version> {
  claim every design in @history.latest().files {
    if any tooth in numbers { @is_newest_design(design, tooth) } { result.has(design) }
  }

  claim every design in result {
    @history.latest().files.has(design) and @belongs_to(design, numbers)
  }

  now = @history.views.size - 1
  rivals = @history.files_during(now, now, file => {
    file.label.stage is :design and teeth.overlap(file.label.teeth, numbers)
  })

  @history.latest().files.filter(design => @is_newest(design, numbers, rivals))
}

fn Evidence.is_newest(self, design: Version, numbers: Teeth, others: [Version]) -> Bool {
  numbers.any(
    tooth => design.label.covers(:design, tooth) and not @is_superseded(design, tooth, others)
  )
}

// Only a file of the same type is a newer version. One that goes with a design, such as its
// settings, isn't.
fn Evidence.is_superseded(self, file: Version, tooth: Tooth, others: [Version]) -> Bool {
  others.any(other => {
    other.label.covers(file.label.stage, tooth)
      and order.supersedes(other, file, @tolerance)
      and is_same_type(other, file)
  })
}

// The first names count too, so that an old design may be set aside as design-14.bak.
fn is_same_type(one: Version, other: Version) -> Bool {
  extension(one.path) == extension(other.path)
    or extension(one.first_labeled.path) == extension(other.first_labeled.path)
}

fn extension(path: Str) -> Text {
  (aliases.path_of(path).cut_last('.').1 else "").lower_ascii()
}

// No newer design is there, and none was seen where the latest survey couldn't read.
pub spec fn Evidence.is_newest_design(self, design: Version, tooth: Tooth) -> Bool {
  latest = @history.latest()
  design.label.covers(:design, tooth) and every view in @history.views {
    every other in view.files {
      if latest.files.has(other) or latest.has_gap_at(other.path) {
        not @is_newer_design(other, design, tooth)
      }
    }
  }
}

spec fn Evidence.is_newer_design(self, other: Version, design: Version, tooth: Tooth) -> Bool {
  other.label.covers(:design, tooth)
    and order.supersedes(other, design, @tolerance)
    and is_same_type(other, design)
}
