// Reads the teeth that follow the stage in a name.
import ./stuck_numbers
import ./teeth { Numbering, Teeth, Tooth }
import ./words { Token, Word }

// Returns none if there are no teeth, if a number in their place isn't a tooth, or if a tooth may
// be meant where none is read. A crown that was short of a tooth would miss that tooth's fresh
// scan.
pub fn read(tokens: [Token], numbering: Numbering) -> Teeth? {
  var found = List<Tooth>(), previous: Int? = none, has_ended = false
  var passed_over = List<Int>()
  for at, token in tokens {
    if ends_teeth(token) and found.size > 0 { has_ended = true }
    :word(word) = token else {
      previous = none
      continue
    }

    is_date_or_order = word.letters == "" and word.digits.size > 2
    if is_date_or_order { break }

    // A tooth with letters after it has to have been given already. One with letters before it may
    // be given later too.
    number = tooth_number(word)
    if number is none and word.stage is none {
      for stuck in stuck_numbers.in_word(word) {
        if stuck.begins_word and is_left_out(stuck.value, found, numbering) { return none }
        passed_over.push(stuck.value)
      }
    }

    if has_ended {
      is_copy_number = word.letters == "" and marks_copy(tokens[at - 1])
      if not is_copy_number and is_left_out(number, found, numbering) { return none }
    } else if number is some(to) {
      from = if word.follows_dash { previous else to } else { to }
      found.append(try teeth.span(numbering, from, to))
    }

    previous = number
  }

  if passed_over.any(number => is_left_out(number, found, numbering)) { return none }
  found.sort()
  found.dedup()
  Teeth.of(found)
}

// File managers number their copies, as in "scan-14 (2).stl" or "scan-14 copy 2.stl".
fn marks_copy(token: Token) -> Bool {
  token is :bracket or (token is :word(word) and word.letters == "copy")
}

fn ends_teeth(token: Token) -> Bool { token is :tooth_bracket or marks_copy(token) }

// A tooth stands alone, or has just a stage or a word such as "tooth" before it.
fn tooth_number(word: Word) -> Int? {
  is_prefix = word.letters == "" or words.is_tooth_prefix(word.letters) or word.stage is not none
  if is_prefix { word.digits.to_int() } else { none }
}

fn is_left_out(number: Int?, found: [Tooth], numbering: Numbering) -> Bool {
  number is some(n) and teeth.span(numbering, n, n) is some([tooth]) and not found.has(tooth)
}
