import sim
import system { FakeDisk }

with Fs, Disk, FileInfo, FileControl = FakeDisk.new()

fn put(path: Str, contents: Str) { Fs.files["jobs/{path}"] = copy contents.bytes }

fn surveyed() -> Survey {
  survey(io.Folder.open_to_read("jobs"), Names { numbering: :fdi })
}

fn job(name: Str) -> Listing { surveyed().jobs.get(name) else panic("no such job") }

fn problems(found: Listing) -> List<Text> { found.gaps.map(gap => "{gap.path} {gap.problem}") }

test "each folder is a job, whose files are read at any depth" {
  put("a/scans/14.stl", "one")
  put("a/notes.txt", "call first")
  put("b/mill-21.nc", "two")
  put("scan-11.stl", "three")
  expect surveyed().jobs.keys() == ["a", "b"]
  expect surveyed().loose_files == ["scan-11.stl"]
  expect job("a").skipped == [Skipped { path: "notes.txt", reason: "names no stage" }]

  [scan] = job("a").sightings else panic("one file")
  expect scan.path == "scans/14.stl"
  expect scan.label == Label { stage: :scan, teeth: [14] }
  expect scan.digest == sha256.sha256("one")
}

test "hidden files and thumbnails are passed over" {
  put("a/.scan-14.stl.x1Yz", "one")
  put("a/.old/scan-14.stl", "one")
  put("a/scans/Thumbs.db", "one")
  put(".trash/scan-14.stl", "one")
  expect surveyed().jobs == Map.of_pairs([("a", Listing {})])
}

test "a file that can't be vouched for is a gap" {
  put("a/design-14.stl", "")
  put("a/mill-14.nc", "one")
  put("a/scan-14.stl.part", "one")
  put("a/scan-upper.stl", "one")
  file_details.chmod("jobs/a/mill-14.nc", 0)
  expect job("a").sightings == []
  expect problems(job("a")) == [
    "design-14.stl is empty",
    "mill-14.nc can't be read: access is denied",
    "scan-14.stl.part is still being written",
    "scan-upper.stl has no clear tooth numbers after its stage",
  ]
}

test "a file without a proper name is read too, and trouble with it isn't reported" {
  for name in ["scan-upper.stl", "UpperJaw.stl", "UpperJaw.stl.part", "locked.stl", ".hidden"] {
    put("a/{name}", "one")
  }

  file_details.chmod("jobs/a/locked.stl", 0)
  read = job("a").unnamed.filter((_, contents) => contents?.digest == sha256.sha256("one"))
  expect read.keys().sorted() == ["UpperJaw.stl", "scan-upper.stl"]
  expect problems(job("a")) == ["scan-upper.stl has no clear tooth numbers after its stage"]
  expect job("a").skipped.map(file => copy file.path).sorted()
    == ["UpperJaw.stl", "UpperJaw.stl.part", "locked.stl"]
}

test "links aren't followed" {
  put("a/scan-14.stl", "one")
  file_details.make_symlink("a", "jobs/b")
  file_details.make_symlink("scan-14.stl", "jobs/a/latest")
  expect job("a").gaps == [Gap { path: "latest", label: none, problem: link_problem }]
  expect job("b").gaps == [Gap { path: "", label: none, problem: link_problem }]
}

test "a closed folder is a gap, and the rest is still read" {
  put("a/inbox/scan-14.stl", "one")
  put("a/design-14.stl", "two")
  file_details.chmod("jobs/a/inbox", 0)
  expect problems(job("a")) == ["inbox can't be read: access is denied"]
  expect job("a").sightings.size == 1
}

test "a job whose listing fails is one gap" {
  put("a/scan-14.stl", "one")
  Fs.denied = ["jobs/a/scan-14.stl"]  // This denies even its size and times.
  expect job("a")
    == Listing { gaps: [Gap { path: "", label: none, problem: "can't be read: access is denied" }] }
}

fn job_by(rules: Str) -> Listing {
  top = io.Folder.open_to_read("jobs")
  survey(top, Names { numbering: :fdi, rules: names.parse_rules(rules) }).jobs["a"]
}

test "an ignored file isn't there, even if it's empty, locked or a link" {
  for name in ["scan-14.stl", "scan-upper.stl", "notes.txt", "ct/1.dcm"] {
    put("a/old/{name}", "one")
  }

  put("a/old/mill-14.nc", "")
  file_details.chmod("jobs/a/old/scan-14.stl", 0)
  file_details.make_symlink("ct", "jobs/a/old/latest")
  expect job_by("ignore old/*") == Listing {}
}

test "no rule applies to a folder, or to what's passed over silently" {
  put("a/old/inbox/scan-14.stl", "one")
  put("a/._14.nc", "one")
  put("a/Thumbs.db", "one")
  file_details.chmod("jobs/a/old/inbox", 0)
  expect job_by("ignore old/*\n" + `mill *{teeth}.nc`) == Listing {
    gaps: [Gap { path: "old/inbox", label: none, problem: "can't be read: access is denied" }],
  }
}

test "a file that the rules can't place is a gap for every crown, and is still read" {
  for name in ["a-40.nc", "retake.ply", "notes.txt"] { put("a/{name}", "one") }
  found = job_by(`mill *-{teeth}.nc`)
  expect found.gaps == [
    Gap { path: "a-40.nc", label: none, problem: "has no clear tooth numbers" },
    Gap { path: "retake.ply", label: none, problem: "matches no rule" },
  ]

  expect found.skipped == [Skipped { path: "notes.txt", reason: "names no stage" }]
  expect found.unnamed.count((_, contents) => contents?.digest == sha256.sha256("one")) == 3
}

fn surveyed_alone(name: Text) -> Survey {
  survey_job(io.Folder.open_to_read("jobs"), name, Names { numbering: :fdi })
}

fn put_mixed_top() {
  for path in ["a/scans/14.stl", "closed/x", ".hidden/x", "lost+found/x", "loose"] {
    put(path, "one")
  }

  for link in ["link", "link.txt"] { file_details.make_symlink("a", "jobs/{link}") }
  file_details.chmod("jobs/closed", 0)
}

test "one job is read as a full survey reads it, even if it's a link or closed" {
  sim.set_max_delay(0ms)  // A listing says when its files were read.
  put_mixed_top()
  jobs: List<Text> = ["a", "closed", "link"]
  name = each(jobs)
  expect surveyed_alone(name) == Survey {
    jobs: Map.of_pairs([(name, job(name))]),
    loose_files: [],
    scope: :one_job(name, jobs.filter(other => other != name)),
  }
}

test "only the exact name of a job finds one" {
  put_mixed_top()
  not_jobs: List<Text> = [".hidden", "lost+found", "loose", "link.txt", "", ".", ".."]
  misspelled: List<Text> = ["A", "a ", "close", "a/", "./a", "a/scans", "closed/../a", "*"]
  expect surveyed_alone(each(not_jobs + misspelled)) fails NoSuchJob { .. }
}
