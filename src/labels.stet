// Reads which stage a file is, and for which teeth, from its path in the job's folder.
import unicode
import ./teeth { Jaw, Numbering, Teeth, Tooth }

// Raise this whenever a built-in name is read differently, so that older memories see a rename.
pub const edition = 1

// In the order that the work is done.
pub type Stage = scan | design | milling

// Only a rule can name a scan of a whole `jaw`, which is no crown by itself.
pub data Label { stage: Stage, teeth: Teeth, jaw: Jaw? = none }

pub fn Label.covers(self, stage: Stage, tooth: Tooth) -> Bool {
  @stage == stage and @teeth.has(tooth)
}

pub type Naming =
  | labeled(Label)
  | unclear  // It names a stage, but its teeth can't be made out, so it may be for any crown.
  | ambiguous  // It names more than one stage, so it may be any of them, for any crown.
  | paperwork  // It names a stage, but is a note or a picture.
  | unrelated  // It names no stage.
  | unclear_by_rule  // A rule gives it a stage, but no clear teeth.
  | unforeseen  // It names no stage and matches no rule, so it may be a fresh scan.

pub fn Naming.label(self) -> Label? {
  if self is :labeled(label) { label } else { none }
}

table stage_named(word: Str) -> Stage? {
  "scan" or "scans" or "rescan"       => :scan
  "design" or "designs" or "redesign" => :design
  "mill" or "milling" or "remill"     => :milling
  else                                => none
}

const paperwork_extensions = ["txt", "log", "pdf", "doc", "docx", "jpg", "jpeg", "png", "heic"]

pub fn is_paperwork(path: Str) -> Bool {
  extension = path.cut_last('.').1 else return false
  paperwork_extensions.any(known => extension.equals_no_case_ascii(known))
}

// A run of letters and digits, as "tooth14" is, split where its last digits begin.
data Word { letters: Text, digits: Text, follows_dash: Bool, is_extension: Bool = false }

fn Word.new(text: Str, follows_dash: Bool) -> Word {
  letters =
    text.first_bytes(text.bytes.find_last_where(c => not c.is_digit()).map(i => i + 1) else 0)
  Word { letters, digits: text[letters.size..], follows_dash }
}

const separators = ascii_set_where(c => not (c is 'a'..='z' | '0'..='9' | '-'))

const dashes = ["‐", "‑", "–", "—", "−"]

const range_words = ["to", "thru", "through"]

const around_range_word = [" ", "-", "_", "#"]

// The last two have no width.
fn is_space(c: Char) -> Bool { c.is_space() or c is '\u{200b}' | '\u{feff}' }

fn words_of(name: Str, is_own_name: Bool = false) -> List<Word> {
  var plain = ""
  for c in name.chars {
    plain.push_char(if is_space(c) { ' ' } else { c.lower_ascii() })
  }

  for dash in dashes { plain = plain.replace(dash, "-") }
  for word in range_words {
    if not plain.contains(word) { continue }
    for before in around_range_word {
      for after in around_range_word { plain = plain.replace("{before}{word}{after}", "-") }
    }
  }

  for comma in ["+", "&", ","] { plain = plain.replace(comma, " and ") }

  // File managers number their copies, as in "scan-14 (2).stl", and that number isn't a tooth. One
  // in "(#2)" is.
  plain = plain.replace(" (#", " (number ").replace(" (", " copy ")

  // A dash reaches across to the next number, as in "#3-#5", but the one in "tooth-5" is no
  // range's.
  var words = List<Word>(), follows_dash = false, follows_prefix = false
  for group in plain.split_in(separators) {
    for at, word in group.split('-').list() {
      if at > 0 and not follows_prefix { follows_dash = true }
      if is_tooth_prefix(word) { follows_prefix = true }
      if word == "" or is_tooth_prefix(word) { continue }

      var rest = word
      while stuck_stage_end(rest, is_own_name) is some(end) {
        words.push(Word(rest[..end], follows_dash))
        (rest, follows_dash) = (rest[end..], true)
      }

      words.push(Word(rest, follows_dash))
      (follows_dash, follows_prefix) = (false, false)
    }
  }

  words
}

// Where the stage ends in a word such as "scan14v2". One with just a tooth after it is left whole,
// so that a range reaches that tooth, as in "scan14-scan16".
fn stuck_stage_end(word: Str, is_own_name: Bool) -> Size? {
  for end, c in word.bytes {
    if not c.is_digit() { continue }
    if stage_named(word[..end]) is none and not (is_own_name and word[..end].ends_with("scan")) {
      continue
    }

    is_tooth = word.size - end <= 2 and word[end..].to_int() is not none
    return if is_tooth { none } else { end }
  }

  none
}

// A file's own name is read like a folder's, but may have an extension. And if it has no stage
// word, one such as "PrepScan" counts as "scan".
fn own_words_of(name: Str) -> List<Word> {
  var words = words_of(name, is_own_name: true)
  if edit words.last() is some(last) {
    last.is_extension = name.lower_ascii().ends_with(".{last.letters}{last.digits}")
  }

  if words.any(word => stage_named(word.letters) is not none) { return words }
  first = words.find_where(word => word.letters.ends_with("scan")) else return words
  for at, edit word in words {
    hides_number =
      word.stuck_number() is not none or not numbers_after_letters(word.letters).is_empty()
    may_be_tooth = at > first and hides_number
    if word.letters.ends_with("scan") and not may_be_tooth { word.letters = "scan" }
  }

  words
}

fn is_tooth_prefix(letters: Str) -> Bool { letters is "t" | "tooth" | "teeth" }

fn Word.tooth_number(self) -> Int? {
  is_prefix = @letters == "" or is_tooth_prefix(@letters) or stage_named(@letters) is not none
  if is_prefix { @digits.to_int() } else { none }
}

// A number with letters stuck to it, as in "16b", "5b", "5v2" or "3to". Those of "12mm", "3mf" and
// the extension ".7z" are no teeth.
fn Word.stuck_number(self) -> Int? {
  size = try @letters.bytes.find_where(c => not c.is_digit())
  rest = @letters[size..]
  is_stuck = rest == "v"
    or range_words.has(rest)
    or (size == 2 and rest != "mm")
    or (size == 1 and is_one_letter(rest) and not @is_extension)
  if is_stuck { @letters[..size].to_int() } else { none }
}

// The small numbers that come straight after letters, as in "prep15" or "t5b". Those of "v12", "A2"
// and "98x14mm" are no teeth.
fn numbers_after_letters(text: Str) -> List<Int> {
  runs = text.bytes.chunks_by(c => c.is_digit())
  var numbers = List<Int>()
  for at, run in runs {
    if at == 0 or run.size > 2 { continue }
    number = run.to_int() else continue
    letters = runs[at - 1].utf8_lossy()
    is_shade = run.size == 1 and is_one_letter(letters) and not is_tooth_prefix(letters)
    is_measure = runs.get(at + 1) is some(unit) and unit == "mm".bytes
    if not (letters == "v" or is_shade or is_measure) { numbers.push(number) }
  }

  numbers
}

fn is_one_letter(text: Str) -> Bool {
  unicode.grapheme_count(text) == 1 and text.chars.any(unicode.is_letter)
}

// Returns none if there are no teeth, if a number in their place isn't a tooth, or if a tooth may
// be meant where none is read. A crown that was short of a tooth would miss that tooth's fresh
// scan.
fn teeth_in(words: [Word], numbering: Numbering) -> Teeth? {
  var found = List<Tooth>(), previous: Int? = none, has_ended = false
  var passed_over = List<Int>()
  for at, word in words {
    is_date_or_order = word.letters == "" and word.digits.size > 2
    if is_date_or_order { break }
    if word.letters == "copy" and found.size > 0 { has_ended = true }
    if is_left_out(word.stuck_number(), found, numbering) { return none }

    number = word.tooth_number()
    if number is none and not word.is_extension {
      passed_over.append(numbers_after_letters(word.letters + word.digits))
    }

    if has_ended {
      is_copy_number = word.letters == "" and words[at - 1].letters == "copy"
      if not is_copy_number and is_left_out(number, found, numbering) { return none }
    } else if number is some(to) {
      from = if word.follows_dash { previous else to } else { to }
      found.append(try teeth.span(numbering, from, to))
    }

    previous = number
  }

  if passed_over.any(number => is_left_out(number, found, numbering)) { return none }
  found.sort()
  found.dedup()
  Teeth.of(found)
}

// Reads numbers alone, such as "14-16", as if they followed a stage.
pub fn teeth_of(numbers: Str, numbering: Numbering) -> Teeth? {
  teeth_in(words_of(numbers), numbering)
}

fn is_left_out(number: Int?, found: [Tooth], numbering: Numbering) -> Bool {
  number is some(n) and teeth.span(numbering, n, n) is some([tooth]) and not found.has(tooth)
}

// Whether a word that comes after this stage's, in the same name, is for another.
fn Word.contradicts(self, stage: Stage, is_own_name: Bool) -> Bool {
  if is_own_name and @letters.ends_with("scan") { return stage is not :scan }
  stage_named(@letters) is some(other) and other != stage
}

// The stage comes from the file's name, or else from the nearest folder that names one. The teeth
// follow it.
pub fn read(path: Str, numbering: Numbering) -> Naming {
  claim if is_paperwork(path) { result is :paperwork | :unrelated }
  claim if result is :paperwork { is_paperwork(path) }

  var later_words = List<Word>()
  names = path.split('/').list()
  for depth, name in reverse names {
    is_own_name = depth == names.size - 1
    words = if is_own_name { own_words_of(name) } else { words_of(name) }
    for at, word in words {
      stage = stage_named(word.letters) else continue
      if is_paperwork(path) { return :paperwork }
      if words[at + 1..].any(later => later.contradicts(stage, is_own_name)) { return :ambiguous }
      found = teeth_in(words[at..] + later_words, numbering) else return :unclear
      return :labeled(Label { stage, teeth: found })
    }

    later_words = words + later_words
  }

  :unrelated
}
