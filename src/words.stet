// Splits a file's or a folder's name into words, and the signs between them that matter.
import ./labels { Stage }

// A run of letters and digits, as "tooth14" is, split where its last digits begin. Anything that
// isn't ASCII counts as a letter.
pub data Word {
  letters: Text,
  digits: Text,
  stage: Stage?,       // The one that its letters name.
  follows_dash: Bool,  // The dash may reach across other signs, as in "#3-#5".
  is_extension: Bool = false,
}

pub type Token =
  | word(Word)
  | comma          // A "+", "&" or ",", which lists teeth.
  | bracket        // One that's set apart, as in "scan-14 (2)", where it holds a copy's number.
  | tooth_bracket  // One that's set apart and holds a tooth, as in "scan-14 (#2)".

pub fn Token.stage(self) -> Stage? {
  if self is :word(word) { word.stage } else { none }
}

pub fn is_tooth_prefix(letters: Str) -> Bool { letters is "t" | "tooth" | "teeth" }

pub const range_words = ["to", "thru", "through"]

const around_range_word = [" ", "-", "_", "#"]

const dashes = ["‐", "‑", "–", "—", "−"]

// The last two have no width.
fn is_space(c: Char) -> Bool { c.is_space() or c is '\u{200b}' | '\u{feff}' }

// The name in lower case, with one kind of space and one kind of dash. A range word is a dash too.
fn plainly_spelled(name: Str) -> Text {
  var plain = ""
  for c in name.chars {
    plain.push_char(if is_space(c) { ' ' } else { c.lower_ascii() })
  }

  for dash in dashes { plain = plain.replace(dash, "-") }
  for word in range_words {
    if not plain.contains(word) { continue }
    for before in around_range_word {
      for after in around_range_word { plain = plain.replace("{before}{word}{after}", "-") }
    }
  }

  plain
}

const signs = ascii_set_where(c => not (c is 'a'..='z' | '0'..='9'))

// `stage_of` says which stage a word's letters name, if any.
pub fn split(name: Str, stage_of: fn(Str) -> Stage?) -> List<Token> {
  plain = plainly_spelled(name)
  var tokens = List<Token>(), at = 0, follows_dash = false, follows_prefix = false
  while at < plain.size {
    size = plain[at..].find_in(signs) else plain.size - at
    text = plain[at..at + max(size, 1)]
    if text == "-" {
      // The dash in "tooth-5" is no range's.
      if not follows_prefix { follows_dash = true }
    } else if is_tooth_prefix(text) {
      follows_prefix = true
    } else if size > 0 {
      add_words(edit tokens, text, follows_dash, stage_of)
      (follows_dash, follows_prefix) = (false, false)
    } else if sign_at(plain.bytes, at) is some(sign) {
      tokens.push(sign)
      (follows_dash, follows_prefix) = (false, false)
    }

    at += text.size
  }

  tokens
}

pub fn mark_extension(edit tokens: List<Token>, name: Str) {
  if edit tokens.last() is some(:word(last)) {
    last.is_extension = name.lower_ascii().ends_with(".{last.letters}{last.digits}")
  }
}

fn sign_at(name: [u8], at: Size) -> Token? {
  if is_comma(name[at]) { return :comma }
  is_set_apart = at > 0 and (name[at - 1] == ' ' or is_comma(name[at - 1]))
  if name[at] != '(' or not is_set_apart { return none }

  // In "(#(2)", the number is in a bracket of its own.
  inside = name[at + 1..]
  if inside.starts_with("#") and not inside.starts_with("#(") { :tooth_bracket } else { :bracket }
}

fn is_comma(sign: u8) -> Bool { sign is '+' | '&' | ',' }

// A stage needs no dash before a digit, so "scan14v2" is read as "scan-14v2".
fn add_words(edit tokens: List<Token>, text: Str, follows_dash: Bool, stage_of: fn(Str) -> Stage?) {
  var rest = text, is_after_dash = follows_dash
  while rest != "" {
    size = first_word_size(rest, stage_of)
    letters = without_last_digits(rest[..size])
    tokens.push(:word(Word {
      letters,
      digits: rest[letters.size..size],
      stage: stage_of(letters),
      follows_dash: is_after_dash,
    }))

    (rest, is_after_dash) = (rest[size..], true)
  }
}

// A stage with just a tooth after it stays one word, so that a range reaches that tooth, as in
// "scan14-scan16".
fn first_word_size(text: Str, stage_of: fn(Str) -> Stage?) -> Size {
  for end, c in text.bytes {
    if not c.is_digit() or stage_of(text[..end]) is none { continue }
    is_tooth = text.size - end <= 2 and text[end..].to_int() is not none
    return if is_tooth { text.size } else { end }
  }

  text.size
}

fn without_last_digits(text: Str) -> Str {
  text.first_bytes(text.bytes.find_last_where(c => not c.is_digit()).map(at => at + 1) else 0)
}
