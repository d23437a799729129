// Two labs do the same work on one disk, and one of them has notes and pictures too.
import file_details
import io
import system { FakeDisk }
import tasks
import ../fake_disk { look }
import ../folders { Survey }
import ../labels
import ../listing { Gap, Sighting }
import ../main
import ../memory { Memory }
import ../samples

with Fs, Disk, FileInfo, FileControl = FakeDisk.new()

table Work | path: Str {
  scan     | "scan-14.stl"
  incoming | "incoming.stl"
  design   | "design-14.stl"
  milling  | "mill-14.nc"
}

table Paper    | path: Str {
  photo        | "scan-14.JPG"
  preview      | "scan-upper.png"
  notes        | "design-14-notes.txt"
  instructions | "mill-14-instructions.pdf"
  other_tooth  | "mill-24.log"
  order        | "order.docx"
}

type Contents = a | b | empty

type Step =
  | work(Work, Contents?)  // With no contents, the file is removed.
  | paper(Paper, Contents?)
  | accept_incoming
  | clear_work

type Steps = List<Step> where it.size <= 15

data Labs { plain: Memory = Memory {}, papered: Memory = Memory {} }

const jobs = ["plain/job", "papered/job"]

fn put(path: Str, contents: Contents?, age: Duration) {
  chosen = contents else return io.Folder.open_to_edit(".").remove(path, durable: false)
  name = path.cut_last('/').1 else path
  fake_disk.save(path, if chosen is :empty { "" } else { "{name} {chosen}" }, Clock.now() - age)
}

// The dates are always in order, so only the surveys can show that work is stale.
fn take_step(step: Step) {
  _ = tasks.sleep(1m)
  disk = io.Folder.open_to_edit(".")
  match step {
    :work(work, contents) => for job in jobs {
      put("{job}/{work.path}", contents, 90h - 10h * Int(work))
    }
    :paper(paper, contents) => put("papered/job/{paper.path}", contents, 0s)
    :accept_incoming => for job in jobs {
      if disk.exists("{job}/incoming.stl") {
        disk.rename("{job}/incoming.stl", "{job}/scan-14.stl", durable: false)
      }
    }
    :clear_work => for work in Work.all { take_step(:work(work, none)) }
  }
}

fn Labs.new() -> Labs {
  for job in jobs { io.Folder.open_to_edit(".").make_folders(job) }
  for work in Work.all { take_step(:work(work, :a)) }
  Labs {}
}

// Whether the exit code is 0, and each crown's teeth, mark and step.
fn marks(edit known: Memory, found: Survey) -> (Bool, List<Text>) {
  report = main.take_in(edit known, found, 2s)
  crowns = report.jobs[0].crowns
  rows = crowns.map(samples.row_of)
  (report.is_all_ready(), rows)
}

fn Labs.compare(edit self) {
  expect marks(edit @papered, look("papered")) == marks(edit @plain, look("plain"))
}

fn Labs.check(edit self, steps: [Step]) {
  @compare()
  for step in steps {
    take_step(step)
    @compare()
  }
}

test "no note or picture changes a mark or the exit code" (steps: Steps) {
  set_time_limit(120s)
  var labs = Labs()
  labs.check(steps)
}

test "a note that stays behind while the work is away and its scan is replaced changes no mark" {
  var labs = Labs()
  labs.check([:paper(each(Paper.all), each(Contents.all)), :clear_work])
  for work in Work.all { take_step(:work(work, :a)) }
  take_step(:accept_incoming)
  labs.compare()
}

test "a note that's locked or a link, in a job or beside it, changes no mark" {
  var labs = Labs()
  take_step(:paper(:notes, :a))
  file_details.chmod("papered/job/design-14-notes.txt", 0)
  file_details.make_symlink("elsewhere", "papered/job/scan-14.jpg")
  file_details.make_symlink("elsewhere", "papered/job/order.pdf")
  file_details.make_symlink("elsewhere", "papered/prices.pdf")
  labs.compare()
}

// What an earlier version found, which didn't look at the extension.
fn look_as_before(folder: Path) -> Survey {
  var found = look(folder)
  edit job = found.jobs["job"]
  for path in job.unnamed.keys() {
    match labels.read("{path}.stl", :fdi) {
      :labeled(label) => match job.unnamed.swap_remove(path) {
        some(some(file)) =>
          job.sightings.push(Sighting { path, label, digest: file.digest, stamp: file.stamp })
        else => job.gaps.push(Gap { path, label, problem: "is empty" })
      }
      :unclear => job.gaps.push(Gap { path, label: none, problem: "has no clear teeth" })
      else => {}
    }
  }

  found
}

test "a note that an older memory has as work changes no mark" (earlier: Steps, later: Steps) {
  set_time_limit(120s)
  var labs = Labs()
  for step in earlier {
    _ = marks(edit labs.plain, look("plain"))
    _ = marks(edit labs.papered, look_as_before("papered"))
    take_step(step)
  }

  memory.save(".", labs.papered)
  labs.papered = memory.load(".", :fdi)
  labs.check(later)
}
