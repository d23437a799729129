// Reads the teeth that follow the stage in a name.
import unicode
import ./teeth { Numbering, Teeth, Tooth }
import ./words { Token, Word }

// Returns none if there are no teeth, if a number in their place isn't a tooth, or if a tooth may
// be meant where none is read. A crown that was short of a tooth would miss that tooth's fresh
// scan.
pub fn read(tokens: [Token], numbering: Numbering) -> Teeth? {
  var found = List<Tooth>(), previous: Int? = none, has_ended = false
  var passed_over = List<Int>()
  for at, token in tokens {
    if ends_teeth(token) and found.size > 0 { has_ended = true }
    :word(word) = token else {
      previous = none
      continue
    }

    is_date_or_order = word.letters == "" and word.digits.size > 2
    if is_date_or_order { break }
    if word.stage is none
        and is_left_out(stuck_number(word.letters, word.is_extension), found, numbering) {
      return none
    }

    number = tooth_number(word)
    if number is none and word.stage is none and not word.is_extension {
      passed_over.append(numbers_after_letters(word.letters + word.digits))
    }

    if has_ended {
      is_copy_number = word.letters == "" and marks_copy(tokens[at - 1])
      if not is_copy_number and is_left_out(number, found, numbering) { return none }
    } else if number is some(to) {
      from = if word.follows_dash { previous else to } else { to }
      found.append(try teeth.span(numbering, from, to))
    }

    previous = number
  }

  if passed_over.any(number => is_left_out(number, found, numbering)) { return none }
  found.sort()
  found.dedup()
  Teeth.of(found)
}

// File managers number their copies, as in "scan-14 (2).stl" or "scan-14 copy 2.stl".
fn marks_copy(token: Token) -> Bool {
  token is :bracket or (token is :word(word) and word.letters == "copy")
}

fn ends_teeth(token: Token) -> Bool { token is :tooth_bracket or marks_copy(token) }

// A tooth stands alone, or has just a stage or a word such as "tooth" before it.
fn tooth_number(word: Word) -> Int? {
  is_prefix = word.letters == "" or words.is_tooth_prefix(word.letters) or word.stage is not none
  if is_prefix { word.digits.to_int() } else { none }
}

fn is_left_out(number: Int?, found: [Tooth], numbering: Numbering) -> Bool {
  number is some(n) and teeth.span(numbering, n, n) is some([tooth]) and not found.has(tooth)
}

pub fn has_stuck_number(letters: Str) -> Bool {
  stuck_number(letters, false) is not none or not numbers_after_letters(letters).is_empty()
}

// A number with letters stuck to it, as in "16b", "5b", "5v2" or "3to". Those of "12mm", "3mf" and
// the extension ".7z" are no teeth.
fn stuck_number(letters: Str, is_extension: Bool) -> Int? {
  size = try letters.bytes.find_where(c => not c.is_digit())
  rest = letters[size..]
  is_stuck = rest == "v"
    or words.range_words.has(rest)
    or (size == 2 and rest != "mm")
    or (size == 1 and is_one_letter(rest) and not is_extension)
  if is_stuck { letters[..size].to_int() } else { none }
}

// The small numbers that come straight after letters, as in "prep15" or "t5b". Those of "v12", "A2"
// and "98x14mm" are no teeth.
fn numbers_after_letters(text: Str) -> List<Int> {
  runs = text.bytes.chunks_by(c => c.is_digit())
  var numbers = List<Int>()
  for at, run in runs {
    if at == 0 or run.size > 2 { continue }
    number = run.to_int() else continue
    letters = runs[at - 1].utf8_lossy()
    is_shade = run.size == 1 and is_one_letter(letters) and not words.is_tooth_prefix(letters)
    is_measure = runs.get(at + 1) is some(unit) and unit == "mm".bytes
    if not (letters == "v" or is_shade or is_measure) { numbers.push(number) }
  }

  numbers
}

fn is_one_letter(text: Str) -> Bool {
  unicode.grapheme_count(text) == 1 and text.chars.any(unicode.is_letter)
}
