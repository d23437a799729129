// Reads which stage a file is, and for which teeth, from its path in the job's folder. The rules
// for the stage are here. words.stet splits a name, and named_teeth.stet reads its teeth.
import ./named_teeth
import ./stuck_numbers
import ./teeth { Jaw, Numbering, Teeth, Tooth }
import ./words { Token, Word }

// Raise this whenever a built-in name is read differently, so that older memories see a rename.
pub const edition = 1

// In the order that the work is done.
pub type Stage = scan | design | milling

// Only a rule can name a scan of a whole `jaw`, which is no crown by itself.
pub data Label { stage: Stage, teeth: Teeth, jaw: Jaw? = none }

pub fn Label.covers(self, stage: Stage, tooth: Tooth) -> Bool {
  @stage == stage and @teeth.has(tooth)
}

pub type Naming =
  | labeled(Label)
  | unclear  // It names a stage, but its teeth can't be made out, so it may be for any crown.
  | ambiguous  // It names more than one stage, so it may be any of them, for any crown.
  | paperwork  // It names a stage, but is a note or a picture.
  | unrelated  // It names no stage.
  | unclear_by_rule  // A rule gives it a stage, but no clear teeth.
  | unforeseen  // It names no stage and matches no rule, so it may be a fresh scan.

pub fn Naming.label(self) -> Label? {
  if self is :labeled(label) { label } else { none }
}

table stage_named(word: Str) -> Stage? {
  "scan" or "scans" or "rescan"       => :scan
  "design" or "designs" or "redesign" => :design
  "mill" or "milling" or "remill"     => :milling
  else                                => none
}

const paperwork_extensions = ["txt", "log", "pdf", "doc", "docx", "jpg", "jpeg", "png", "heic"]

pub fn is_paperwork(path: Str) -> Bool {
  extension = path.cut_last('.').1 else return false
  paperwork_extensions.any(known => extension.equals_no_case_ascii(known))
}

// A file's own name is read like a folder's, but may have an extension, and a word in it that only
// ends in "scan", such as "PrepScan", may name a scan too.
fn split_own_name(name: Str) -> List<Token> {
  var tokens = words.split(name, letters => if letters.ends_with("scan") {
    :scan
  } else {
    stage_named(letters)
  })

  words.mark_extension(edit tokens, name)
  first = tokens.find_where(token => token.stage() is not none) else return tokens
  stage_word =
    tokens.find_where(token => token is :word(word) and stage_named(word.letters) is not none)
  outright = stage_word.map(at => (at, tokens[at].stage()))
  for at, edit token in tokens {
    :word(word) = edit token else continue
    if word.stage is none or stage_named(word.letters) is not none { continue }
    is_scan = match outright {
      // It can only contradict a stage word, and only by coming after it.
      some((place, stage)) => at > place and stage != :scan

      // The first gives the stage. A later one mustn't hide a tooth, as "16scan" would.
      none => at == first
        or stuck_numbers.in_word(Word { ..word, digits: "", is_extension: false }).is_empty()
    }

    if not is_scan { word.stage = none }
  }

  tokens
}

// Reads numbers alone, such as "14-16", as if they followed a stage.
pub fn teeth_of(numbers: Str, numbering: Numbering) -> Teeth? {
  named_teeth.read(words.split(numbers, stage_named), numbering)
}

// The stage comes from the file's name, or else from the nearest folder that names one. The teeth
// follow it.
pub fn read(path: Str, numbering: Numbering) -> Naming {
  claim if is_paperwork(path) { result is :paperwork | :unrelated }
  claim if result is :paperwork { is_paperwork(path) }

  var below = List<Token>()
  names = path.split('/').list()
  for depth, name in reverse names {
    is_own_name = depth == names.size - 1
    tokens = if is_own_name { split_own_name(name) } else { words.split(name, stage_named) }
    for at, token in tokens {
      stage = token.stage() else continue
      if is_paperwork(path) { return :paperwork }
      if tokens.any(other => other.stage() is some(named) and named != stage) { return :ambiguous }
      found = named_teeth.read(tokens[at..] + below, numbering) else return :unclear
      return :labeled(Label { stage, teeth: found })
    }

    below = tokens + below
  }

  :unrelated
}
