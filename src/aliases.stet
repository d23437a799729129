// Changing the rules counts as renaming the files that are now read differently. So a file whose
// label isn't the one that its built-in name gives is known by an alias, which is its path and then
// that label. Listings and histories have the alias in place of the path, and so see a rename.
import ./labels { Label }
import ./teeth { Numbering }

// No path has this in it.
const separator = '\u{0}'

// Aliases are saved, so another spelling would rename every file that has one.
pub fn of(path: Str, label: Label?) -> Text {
  reading: Text = match label {
    some(Label { jaw: some(jaw), .. }) => jaw.name
    some(known) => "{known.stage.name} {known.teeth.map(tooth => "{tooth}").join("+")}"
    none => "unplaced"
  }

  "{path}{separator}{reading}"
}

// What the surveys know a file by, if it's read as having this label.
pub fn if_needed(path: Str, label: Label?, numbering: Numbering) -> Text {
  if label == labels.read(path, numbering).label() { path } else { of(path, label) }
}

// A path that has no alias is returned as it is.
pub fn path_of(alias: Str) -> Str { alias.cut(separator).0 }

expect of("a.stl", Label { stage: :scan, teeth: [14, 15] }) == "a.stl\u{0}scan 14+15"
expect of("a.stl", Label { stage: :scan, teeth: [14], jaw: :upper }) == "a.stl\u{0}upper"
expect of("a.stl", none) == "a.stl\u{0}unplaced"
expect path_of(each("b/a.stl", of("b/a.stl", none))) == "b/a.stl"
