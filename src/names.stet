// A lab's own rules for naming files, which come before the built-in names.
import ./aliases
import ./labels { Label, Naming, Stage }
import ./patterns { TeethPattern, Wildcard }
import ./teeth { Jaw, Numbering }

pub type Rule = ignore(Wildcard) | jaw(Jaw, Wildcard) | work(Stage, TeethPattern)

// How a survey reads paths. It has no rules without a names file, which isn't the same as having an
// empty one.
pub data Names { numbering: Numbering, rules: List<Rule>? = none }

// Returns none if the file is ignored.
pub fn Names.read(self, path: Str) -> Naming? {
  claim if @rules is none { result == labels.read(path, @numbering) }

  // With rules, notes and pictures are the only files that are skipped, and they're never work.
  claim if @rules is not none and result is some(naming) {
    (naming is :paperwork | :unrelated) == labels.is_paperwork(path)
  }

  // A file is ignored just if the first rule that matches it says so.
  claim if @rules is some(listed) {
    (result is none) == any at, rule in listed {
      rule is :ignore(_)
        and rule.matches(path)
        and every earlier in listed[..at] { not earlier.matches(path) }
    }
  }

  rules = @rules else return labels.read(path, @numbering)
  is_paperwork = labels.is_paperwork(path)
  rule = rules.first_where(rule => rule.matches(path)) else {
    naming = labels.read(path, @numbering)
    return if naming is :unrelated and not is_paperwork { :unforeseen } else { naming }
  }

  match rule {
    :ignore(_) => none
    _ if is_paperwork => :paperwork
    :jaw(jaw, _) => :labeled(Label { stage: :scan, teeth: teeth.of_jaw(@numbering, jaw), jaw })
    :work(stage, pattern) => {
      [run] = pattern.fitting_runs(path) else return :unclear_by_rule
      found = labels.teeth_of(run, @numbering) else return :unclear_by_rule
      :labeled(Label { stage, teeth: found })
    }
  }
}

// What the surveys know a file by, given what `read` made of it.
pub fn Names.alias(self, path: Str, naming: Naming) -> Text {
  if @rules is none { path } else { aliases.if_needed(path, naming.label(), @numbering) }
}

fn Rule.matches(self, path: Str) -> Bool {
  match self {
    :ignore(pattern) | :jaw(_, pattern) => pattern.matches(path)
    :work(_, pattern) => not pattern.fitting_runs(path).is_empty()
  }
}

table Mistake  | message: LogLine {
  unknown_kind | "the kind has to be ignore, upper, lower, scan, design or mill"
  no_pattern   | "there's no pattern"
  needs_teeth  | "this kind needs \{teeth} exactly once"
  has_teeth    | "this kind can't have \{teeth}"
}

pub data BadLine { number: Int, mistake: Mistake }

BadLine is Shown {
  fn text(self) -> LogLine { "line {@number} of the names file: {@mistake.message}" }
}

pub fn parse_rules(text: Str) -> List<Rule> {
  var rules = List<Rule>()
  for at, line in text.lines() {
    if line.is_blank() or line.trim().starts_with("#") { continue }
    rules.push(parse_rule(line.trim()) catch mistake { fail BadLine { number: at + 1, mistake } })
  }

  rules
}

const spaces = ascii_set(" \t")

fn parse_rule(line: Str) -> Rule {
  kind = line[..line.find_in(spaces) else line.size]
  pattern = line[kind.size..].trim()
  match kind {
    "ignore" => :ignore(without_teeth(pattern))
    "upper" => :jaw(:upper, without_teeth(pattern))
    "lower" => :jaw(:lower, without_teeth(pattern))
    "scan" => :work(:scan, with_teeth(pattern))
    "design" => :work(:design, with_teeth(pattern))
    "mill" => :work(:milling, with_teeth(pattern))
    else => fail Mistake.unknown_kind
  }
}

fn without_teeth(pattern: Str) -> Wildcard {
  [whole] = split_at_teeth(pattern) else fail Mistake.has_teeth
  whole
}

fn with_teeth(pattern: Str) -> TeethPattern {
  [before, after] = split_at_teeth(pattern) else fail Mistake.needs_teeth
  TeethPattern { before, after }
}

fn split_at_teeth(pattern: Str) -> List<Wildcard> {
  if pattern == "" { fail Mistake.no_pattern }
  pattern.split_text(`{teeth}`).map(part => Wildcard(part))
}
