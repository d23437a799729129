// Reads which stage a file is, and for which teeth, from its path in the job's folder.
import ./teeth { Numbering, Teeth, Tooth }

// In the order that the work is done.
pub type Stage = scan | design | milling

pub data Label { stage: Stage, teeth: Teeth }

pub fn Label.covers(self, stage: Stage, tooth: Tooth) -> Bool {
  @stage == stage and @teeth.has(tooth)
}

pub type Naming =
  | labeled(Label)
  | unclear    // It names a stage, but its teeth can't be made out, so it may be for any crown.
  | unrelated  // It names no stage.

table stage_named(word: Str) -> Stage? {
  "scan" or "scans" or "rescan"       => :scan
  "design" or "designs" or "redesign" => :design
  "mill" or "milling" or "remill"     => :milling
  else                                => none
}

// A run of letters and digits, as "tooth14" is, split where its last digits begin.
data Word { letters: Text, digits: Text, follows_dash: Bool }

const separators = ascii_set_where(c => not (c is 'a'..='z' | '0'..='9' | '-'))

fn words_of(name: Str) -> List<Word> {
  var plain = name.lower_ascii()
  for dash in ["–", " - ", " to ", "-to-", "_to_"] { plain = plain.replace(dash, "-") }

  // File managers number their copies, as in "scan-14 (2).stl", and that number isn't a tooth.
  plain = plain.replace(" (", " copy ")
  var words = List<Word>()
  for group in plain.split_in(separators) {
    for at, word in group.split('-').list() {
      letters =
        word.first_bytes(word.bytes.find_last_where(c => not c.is_digit()).map(i => i + 1) else 0)
      words.push(Word { letters, digits: word[letters.size..], follows_dash: at > 0 })
    }
  }

  words
}

fn Word.tooth_number(self) -> Int? {
  is_prefix = @letters is "" | "t" | "tooth" | "teeth" or stage_named(@letters) is not none
  if is_prefix { @digits.to_int() } else { none }
}

// Returns none if there are no teeth, or if a number in their place isn't a tooth.
fn teeth_in(words: [Word], numbering: Numbering) -> Teeth? {
  var found = List<Tooth>(), previous: Int? = none
  for word in words {
    is_date_or_order = word.letters == "" and word.digits.size > 2
    if is_date_or_order or (word.letters == "copy" and found.size > 0) { break }

    number = word.tooth_number()
    if number is some(to) {
      from = if word.follows_dash { previous else to } else { to }
      found.append(try teeth.span(numbering, from, to))
    }

    previous = number
  }

  found.sort()
  found.dedup()
  Teeth.of(found)
}

// The stage comes from the file's name, or else from the nearest folder that names one. The teeth
// follow it.
pub fn read(path: Str, numbering: Numbering) -> Naming {
  var later_words = List<Word>()
  for name in reverse path.split('/').list() {
    words = words_of(name)
    for at, word in words {
      stage = stage_named(word.letters) else continue
      found = teeth_in(words[at..] + later_words, numbering) else return :unclear
      return :labeled(Label { stage, teeth: found })
    }

    later_words = words + later_words
  }

  :unrelated
}
