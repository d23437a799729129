import system { FakeDisk }
import ./fake_disk

with Fs, Disk, FileInfo, FileControl = FakeDisk.new()

// Job k's rows after these surveys, which are written as for `fake_disk.report_after`.
fn rows_after(surveys: [Text]) -> Text {
  var report = fake_disk.report_after(surveys)
  report.jobs.retain(job => job.name == "k")
  report.render().cut_text("\n\n").0.lines()[1..].join(" ").words().list().join(" ")
}

const work = "design-14=d mill-14=m"

const ready = "k 14 ready"

const doubted = "k 14 uncertain check design scan-14 wasn't there when design-14 was seen in job j"

test "a job is related by a scan or a milling file that's here now, and not by a design" {
  original = "j scan-14=a scan-24=c {work}"
  expect rows_after([original, "j; k scan-14=b {work}"]) == doubted
  expect rows_after([original, "j; k scan-14=b design-14=d mill-14=m2"]) == ready
  expect rows_after([original, "j; k {work}", "j; k scan-14=b design-14=d mill-14=m2"])
    == rows_after(["k {work}", "k scan-14=b design-14=d mill-14=m2"])
  expect rows_after([original, "j scan-14=b; k scan-14=b design-14=d mill-14=m2"]) == doubted
}

test "a replaced design leaves a doubt about the milling" {
  redesigned = "scan-14=a design-14=d2 mill-14-final=m"
  expect rows_after(["j scan-14=a {work}", "j {redesigned}; k {redesigned}"])
    == "k 14 uncertain check milling design-14 wasn't there when mill-14-final was seen in job j"
}

test "an input that was beside the work under any name leaves no doubt" {
  original = "j scan-14=a {each("scan-14-v2", "scan-41", "scan-upper", "jaw")}=b {work}"
  expect rows_after([original, "j scan-14=a {work}; k scan-14=b {work}"]) == ready
}

test "an input that waited beside the work leaves a doubt if it went on to replace a scan" {
  original = "j scan-14=a {each("scan-41", "scan-upper", "jaw")}=b {work}"
  expect rows_after([original, "j scan-14=b {work}; k scan-14=b {work}"]) == doubted
}

test "work that was seen with no input of the stage and tooth leaves no doubt" {
  expect rows_after(["j scan-24=a {work}; k scan-14=b {work}"]) == ready
}

test "a related job has seen the work under any name but a note's" {
  copied = "k scan-14=b {work}"
  expect rows_after(["j scan-14=a {each("design-41", "crown")}=d nc=m; {copied}"]) == doubted
  expect rows_after(["j scan-14=a design-14=d mill-14.txt=m; {copied}"]) == ready
  expect rows_after(["j scan-14=b", "j scan-14=a design-14.txt=d; {copied}"]) == ready
}

test "a survey that couldn't read the input, by its name in either job, doesn't show it absent" {
  copied = "k scan-14=b {work}"
  expect rows_after(["j scan-14-old=a scan-14= {work}; {copied}"]) == ready

  name = each("scan-14-v2", "scan-upper", "jaw")
  blind = "j scan-14=a {name}= {work}"
  expect rows_after([blind, "j scan-14=a {name}=b {work}; {copied}"]) == ready
  expect rows_after([blind, "j scan-14=a {work}", "j {name}=b; {copied}"]) == doubted
  expect rows_after(["{blind}; {copied}"]) == doubted
}

test "a bridge's two files get one reason, with the first job for any of their teeth" {
  bridge = "design-14-15=d mill-14-15=m"
  expect rows_after(["z scan-14=a {bridge}", "z; j scan-15=a {bridge}; k scan-14-15=b {bridge}"])
    == "k 14+15 uncertain check design scan-14-15 wasn't there when design-14-15 was seen in job j"
}

test "a job's former names cast no doubt on it" {
  // Its own history lets off misnamed work that was first seen beside an unread scan.
  drafts = "design-41=d mill-41=m"
  name = each("j", "k")
  expect rows_after(["{name} scan-14= {drafts}", "{name} scan-14=a {drafts}", "k scan-14=b {work}"])
    == ready
}

test "a renumbered bridge is doubted for just the scan that was replaced" {
  bridge = "design-14-15=d mill-14-15=m"
  stale = ["j scan-14=a scan-15=c {bridge}", "j scan-14=a scan-15=b {bridge}"]
  (kept, fresh) = each((24, 25), (15, 16), (15, 14))
  numbers = "{min(kept, fresh)}+{max(kept, fresh)}"
  copied = "k scan-{kept}=a scan-{fresh}=b design-{numbers}=d mill-{numbers}=m"
  why = "scan-{fresh} wasn't there when design-{numbers} was seen in job j"
  expect rows_after(stale + ["j; {copied}"]) == "k {numbers} uncertain check design {why}"
  expect rows_after(["j scan-14=a scan-15=b {bridge}; {copied}"]) == "k {numbers} ready"
}

test "a copy of a bridge whose scan was misnamed for a while is as good as the bridge" {
  rest = "scan-14=a design-14-15=d mill-14-15=m"
  expect rows_after([
    "j scan-15=b {rest}",
    "j scan-14-15=b {rest}",
    "j scan-15=b {rest}; k scan-15=b {rest}",
  ]) == "k 14+15 ready"
}

test "a stock design for a second tooth hasn't been renumbered" {
  expect rows_after(["j scan-14=a {work}; k scan-14=a {work} scan-24=b design-24=d mill-24=m2"])
    == "k 14 ready k 24 ready"
}
