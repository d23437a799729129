// Three labs do the same work on one disk. In "ruled", the files keep their names and the rules
// change. "tidy" is the same, but has no ignored file. "renamed" has no rules, and gives each file
// a built-in name for what the rules make of it.
import io
import system { FakeDisk }
import tasks
import ../fake_disk
import ../main
import ../memory { Memory }
import ../names { Rule }
import ../report { Report }
import ../samples { Date }

with Fs, Disk, FileInfo, FileControl = FakeDisk.new()

table Slot | extension: Str {
  a        | "stl"
  b        | "stl"
  c        | "stl"
  d        | "nc"
  e        | "ply"
}

// Every file is exported as SLOT.14.14-15.40.EXTENSION, so a rule can choose its teeth.
table Reading | kind: Str | pattern: Str    | built_in: Str {
  upper       | "upper"   | "*"             | "scan-18-28+55-65"
  scan        | "scan"    | `{teeth}.*`     | "scan-14"
  design      | "design"  | `{teeth}.*`     | "design-14"
  milling     | "mill"    | `{teeth}.*`     | "mill-14"
  ignored     | "ignore"  | "*"             | ""
  unforeseen  | "#"       | ""              | "scan-upper"
  unclear     | "mill"    | `*.{teeth}.*`   | "scan-upper"
  wide_scan   | "scan"    | `14.{teeth}.4*` | "scan-14-15"
  lower       | "lower"   | "*"             | "scan-48-38+85-75"
}

type Contents = first | second | empty

type Step = write(Slot, Contents, Date) | remove(Slot) | read_as(Slot, Reading) | survey

type Steps = List<Step> where it.size <= 25

type Lab = ruled | tidy | renamed

data File { contents: Text, date: Moment }

data Labs {
  readings: Map<Slot, Reading> = Map(),
  files: Map<Slot, File> = Map(),
  memories: Map<Lab, Memory> = Map(),
}

// Tooth 14 is ready.
fn Labs.new() -> Labs {
  var labs = Labs {}
  for lab in Lab.all { io.Folder.open_to_edit(".").make_folders("{lab}/job") }
  for at, slot in Slot.all { labs.readings[slot] = Reading.all[at] }
  for slot in Slot.all { labs.take_step(:write(slot, :first, :now)) }
  labs.take_step(:survey)
  labs
}

fn Labs.path(self, lab: Lab, slot: Slot) -> Text? {
  reading = @readings[slot]
  if reading is :ignored and lab is not :ruled { return none }
  name: Text = if lab is :renamed { " {reading.built_in}" } else { ".14.14-15.40" }
  "{lab}/job/{slot}{name}.{slot.extension}"
}

// Each lab's file is written anew, so that they all reach the disk at the same time.
fn Labs.set(edit self, slot: Slot, reading: Reading, take file: File?) {
  disk = io.Folder.open_to_edit(".")
  for lab in Lab.all { disk.remove(@path(lab, slot) else continue, durable: false) }
  @readings[slot] = reading
  _ = @files.swap_remove(slot)
  kept = file else return
  for lab in Lab.all {
    fake_disk.save(@path(lab, slot) else continue, kept.contents, kept.date)
  }

  @files[slot] = kept
}

fn Labs.take_step(edit self, step: Step) {
  _ = tasks.sleep(1m)
  match step {
    :write(slot, contents, date) => @set(slot, @readings[slot], File {
      contents: if contents is :empty { "" } else { "{slot} {contents}" },
      date: Clock.now() - date.age,
    })
    :remove(slot) => @set(slot, @readings[slot], none)
    :read_as(slot, reading) => @set(slot, reading, copy @files.get(slot))
    :survey => {
      (ruled, tidy) = (@survey(:ruled), @survey(:tidy))
      expect ruled.render() == tidy.render() and not ruled.render().contains("\u{0}")
      expect outline(ruled) == outline(@survey(:renamed))
    }
  }
}

fn Labs.rules(self) -> List<Rule> {
  lines = @readings.map((slot, reading) => "{reading.kind} {slot}.{reading.pattern}")
  names.parse_rules(lines.join("\n"))
}

fn Labs.survey(edit self, lab: Lab) -> Report {
  rules = if lab is :renamed { none } else { some(@rules()) }
  found = fake_disk.look("./{lab.name}", rules)
  main.take_in(edit @memories.get_or_insert(lab, Memory {}), found, 2s)
}

// The marks, changes and gaps, with each file known by its slot. A built-in name makes a crown of a
// whole jaw, where a rule doesn't, so those are left out.
fn outline(report: Report) -> List<Text> {
  job = report.jobs[0]
  crowns = job.crowns.filter(crown => crown.teeth.size <= 2)
  crowns.map(samples.row_of)
    + job.changes.map(change => "{change.kind} {change.path[..1]}").sorted()
    + job.gaps.map(gap => "unread {gap.path[..1]}")
}

test "rules mark as built-in names do, changing them renames, and ignored files count for nothing" (
  steps: Steps,
) {
  set_time_limit(120s)
  var labs = Labs()
  for step in steps + [:survey] { labs.take_step(step) }
}

// Drawn steps seldom fall on the same file.
test "rules mark as built-in names do if a scan is overwritten between two changes of its rule" {
  set_time_limit(120s)
  var labs = Labs()
  labs.take_step(:read_as(:b, each(Reading.all)))
  labs.take_step(:survey)
  labs.take_step(:write(:b, each(Contents.all), :old))
  labs.take_step(:survey)
  labs.take_step(:read_as(:b, each(Reading.all)))
  labs.take_step(:survey)
}
