// The patterns of a names file, which match a file's whole path and treat A-Z as a-z.
import unicode

// In a wildcard, `*` matches any characters or none.
pub type Wildcard { pieces: List<Text> }

pub fn Wildcard.new(text: Str) -> Wildcard {
  Wildcard { pieces: text.split('*').map(piece => piece.lower_ascii()) }
}

pub fn Wildcard.matches(self, path: Str) -> Bool {
  lower = path.lower_ascii()
  var rest = lower.strip_prefix(@pieces[0]) else return false
  if @pieces.size == 1 { return rest == "" }

  // Taking each piece as early as it comes leaves the most room for those after it.
  for piece in @pieces[1..@pieces.size - 1] {
    if piece != "" { rest = rest.cut_text(piece).1 else return false }
  }

  rest.ends_with(@pieces[@pieces.size - 1])
}

// A pattern with `{teeth}` between two wildcards.
pub data TeethPattern { before: Wildcard, after: Wildcard }

// Returns each run that `{teeth}` can stand for, so none if the path doesn't match.
pub fn TeethPattern.fitting_runs(self, path: Str) -> List<Text> {
  runs_in(path)
    .filter(run => @before.matches(path[..run.start]) and @after.matches(path[run.end..]))
    .map(run => copy path[run.start..run.end])
}

data Span { start: Size, end: Size }

// A run reaches from its first digit to its last. Its numbers have one or two digits, and a letter,
// a dot, a slash or a longer number ends it.
fn runs_in(path: Str) -> List<Span> {
  var runs = List<Span>()
  for number in numbers_in(path) {
    if number.end - number.start > 2 { continue }
    if edit runs.last() is some(run) and not path[run.end..number.start].chars.any(ends_run) {
      run.end = number.end
    } else {
      runs.push(number)
    }
  }

  runs
}

// Any digit between two short numbers is part of a longer one.
fn ends_run(c: Char) -> Bool { unicode.is_letter(c) or c is '.' | '/' | '0'..='9' }

fn numbers_in(path: Str) -> List<Span> {
  var numbers = List<Span>()
  for at, byte in path.bytes {
    if not byte.is_digit() { continue }
    if edit numbers.last() is some(number) and number.end == at {
      number.end = at + 1
    } else {
      numbers.push(Span { start: at, end: at + 1 })
    }
  }

  numbers
}
