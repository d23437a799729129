// Memories that earlier releases saved.
import server/scenarios { write_file }
import ./helpers {
  changes_in, has_line, in_lab, outdated, put, put_crown, rows, surveyed, surveyed_by,
}

// The first release saved this of job 1, which had these files and a scan-upper.stl.
const first_layout: [u8] = embed "../golden/first-layout.surveys"

test "a memory from before files without proper names were read still opens" with scenarios {
  in_lab(() => {
    write_file("memory/surveys", first_layout)
    put("1-rush/scan-14.stl", "a fresh scan", 3h)
    put("1-rush/design-14.stl", "design", 2h)
    put("1-rush/mill-14.nc", "milling", 1h)
    expect has_line(surveyed(), "1-rush 14 {outdated}")
  })
}

// An earlier release saved this of these files. Job 2's PrepScan-14.stl came a survey after the
// rest.
const skipped_scans: [u8] = embed "../golden/skipped-scans.surveys"

test "a scan that an older memory has as skipped has just got its proper name" with scenarios {
  in_lab(() => {
    write_file("memory/surveys", skipped_scans)
    for job in ["1", "2"] {
      put_crown(job, "14", 3h, 2h, 1h)
      put("{job}/PrepScan-14.stl", "prep of {job}", 0s)
    }

    result = surveyed()
    expect has_line(result, "1 14 ready") and has_line(result, "recopied 1/PrepScan-14.stl")
    why = "PrepScan-14.stl has contents that arrived after design-14.stl"
    expect has_line(result, "2 14 stale redo design {why}")
  })
}

// An earlier release saved this of these files. Job 1 had a scan-14.jpg too, and job 2's second
// scan was first seen as scan-14-bite.txt.
const paperwork_as_work: [u8] = embed "../golden/paperwork-as-work.surveys"

test "paperwork that an older memory has as work isn't removed, and leaves no doubt"
    with scenarios {
  in_lab(() => {
    write_file("memory/surveys", paperwork_as_work)
    for job in ["1", "2"] { put_crown(job, "14", 3h, 2h, 1h) }
    put("1/design-14-notes.txt", "shade A2", 2h)
    put("2/scan-14-bite.stl", "bite", 0s)
    result = surveyed()
    expect result.exit_code == 0 and not result.stdout.contains("removed")
    expect has_line(surveyed(), "2 ready, 0 stale, 0 uncertain")
  })
}

// An earlier release saved this of these files, and had every crown ready. The fresh scans of jobs
// 1 and 3 came a survey after the rest.
const misread_names: [u8] = embed "../golden/misread-names.surveys"

test "a file that an older memory read differently has been renamed" with scenarios {
  in_lab(() => {
    write_file("memory/surveys", misread_names)
    for job in ["1", "3", "4"] { put_crown(job, "14", 3h, 2h, 1h) }
    put_crown("2", "14-thru-16", 0s, 0s, 0s)
    (misread, spaced) = ("Mill Street Dental rescan-14.stl", "rescan\u{a0}14.stl")
    put("1/{misread}", "a fresh scan", 0s)
    put("3/{spaced}", "a fresh scan of 3", 3h)
    put("4/{spaced}", "bite of 4", 0s)

    // The other jobs' renames wait for a survey that covers them.
    expect rows(surveyed(" --job 4")) == ["4 14 ready"]
    result = surveyed()
    expect rows(result) == [
      "1 14 uncertain check scan {misread} names more than one stage",
      "2 14+15+16 ready",
      "3 14 stale redo design {spaced} has contents that arrived after design-14.stl",
      "4 14 ready",
    ]

    bridge = ["design-14-thru-16.stl", "mill-14-thru-16.nc", "scan-14-thru-16.stl"]
    expect changes_in(result).filter(change => not change.starts_with("recopied"))
      == [copy "removed 1/{misread}"] + bridge.map(name => "removed 2/{name}")
    expect bridge.all(name => has_line(result, "recopied 2/{name}"))
    expect changes_in(surveyed()) == []
  })
}

// An earlier release saved this of these files and rules.
const misread_names_with_rules: [u8] = embed "../golden/misread-names-with-rules.surveys"

test "a file that a rule reads as before isn't renamed, whatever its built-in name now gives"
    with scenarios {
  in_lab(() => {
    write_file("memory/surveys", misread_names_with_rules)
    put("1/rescan\u{a0}14.ply", "scan", 3h)
    put("1/design-14.stl", "design", 2h)
    put("1/Mill Street scan-14.nc", "milling", 1h)
    result = surveyed_by([`scan *{teeth}.ply`, `mill *-{teeth}.nc`])
    expect result.exit_code == 0 and not result.stdout.contains("removed")
  })
}
