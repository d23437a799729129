// Finds the numbers that have letters stuck to them and yet may be meant as teeth, as in "16b" or
// "prep15". Such a tooth is never read, so it leaves a name's teeth unclear.
import unicode
import ./words { Word }

pub data StuckNumber { value: Int, begins_word: Bool }

// What's on one side of a number.
type Letters = nothing | v | mm | t | range_word | one_letter | other

fn Letters.of(text: Str) -> Letters {
  match text {
    "" => :nothing
    "v" => :v
    "mm" => :mm
    "t" => :t
    _ if words.range_words.has(text) => :range_word
    _ if unicode.grapheme_count(text) == 1 and text.chars.any(unicode.is_letter) => :one_letter
    else => :other
  }
}

table may_be_tooth(before: Letters, digits: Int, after: Letters, is_extension: Bool) -> Bool {
  _           | _      | :mm               | _    => false  // 12mm, 98x14mm
  :nothing    | _      | :v or :range_word | _    => true   // 5v2, 3to
  :nothing    | 2      | _                 | _    => true   // 16b
  _           | _      | _                 | true => false  // .7z, .mp4
  :nothing    | 1      | :one_letter or :t | _    => true   // 5b
  :nothing    | _      | _                 | _    => false  // 3mf
  :v          | _      | _                 | _    => false  // v12
  :one_letter | 1      | _                 | _    => false  // A2
  _           | 1 or 2 | _                 | _    => true   // prep15, t5b
  _           | _      | _                 | _    => false  // img012
}

pub fn in_word(word: Word) -> List<StuckNumber> {
  if word.letters == "" { return [] }
  text = word.letters + word.digits
  runs = text.bytes.chunks_by(c => c.is_digit())
  var numbers = List<StuckNumber>()
  for at, run in runs {
    value = run.to_int() else continue

    // After a leading number, inner digits count as letters, so the 5 of "5v2b" has no "v".
    (before, after): (Text, Text) = if at == 0 {
      ("", word.letters[run.size..])
    } else {
      (runs[at - 1].utf8_lossy(), runs.get(at + 1)?.utf8_lossy() else "")
    }

    if may_be_tooth(Letters.of(before), run.size, Letters.of(after), word.is_extension) {
      numbers.push(StuckNumber { value, begins_word: at == 0 })
    }
  }

  numbers
}
