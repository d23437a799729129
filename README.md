# crown-survey

A dental crown goes from a scan to a design to a milling file, and a dentist may send a fresh scan
at any point. This Linux program surveys a lab's job folders and finds the milling files that were
made from an outdated scan or design. File dates are unreliable, so it goes by contents and by what
its earlier surveys saw, and falls back on dates only where those say nothing.

## The three marks
Each crown or bridge gets a mark. The report's NEXT column names a step, and WHY gives the reason.

| Mark | What it means | What to do |
|-|-|-|
| **ready** | Every tooth has a scan, a design and a milling file, made in that order. | Mill it, but know the [limits](#limits). |
| **stale** | A scan or design arrived after the work that should follow from it, or is clearly dated after it. | Redo the step in NEXT, which is the earliest that surely needs it, and the steps after it. Remove any old milling file. |
| **uncertain** | A file is missing or can't be read, or the order is in doubt, as when dates are too close or in the future. | Check the step in NEXT. Add, finish or rename the file, or redo the work if you can't tell what it was made from. |

You can't vouch for a crown. Its mark changes only when files' contents or names do.

## Running a survey

    stet build    # writes tmp/main
    tmp/main JOBS MEMORY [--job NAME] [--names FILE] [--numbering fdi|universal] [--tolerance 2s]

JOBS has a folder for each job, and is only read. MEMORY is a folder outside it, where the surveys
are remembered. Keep one MEMORY for each JOBS, and survey often: the more it has seen, the less it
depends on dates. Teeth have FDI numbers by default, and dates within `--tolerance` of each other
are too close to order. The exit code is 0 if every crown is ready, 1 if something is stale,
uncertain or not read, and 2 if the survey failed.

To try it, make a job with a bridge for teeth 14 and 15, and survey it:

    mkdir -p tmp/jobs/1042
    put() { echo "$2" > "tmp/jobs/1042/$1"; touch -d "$3" "tmp/jobs/1042/$1"; }
    put scan-14.stl a '3 hours ago'
    put scan-15.stl b '3 hours ago'
    put design-14-15.stl c '2 hours ago'
    put mill-14-15.nc d '1 hour ago'
    tmp/main tmp/jobs tmp/memory

The bridge is ready. Now copy one scan again, and replace the other by a fresh one with an old date:

    put scan-14.stl a now
    put scan-15.stl fresh yesterday
    tmp/main tmp/jobs tmp/memory

```
JOB   TEETH  MARK   NEXT         WHY
1042  14+15  stale  redo design  scan-15.stl has contents that arrived after design-14-15.stl

Since the last survey:
  recopied  1042/scan-14.stl
  changed   1042/scan-15.stl

0 ready, 1 stale, 0 uncertain
```

To check one job just before it's milled, add `--job` and its folder's exact name to your usual
command. It exits with 0 only if the job has a crown, all are ready and nothing is listed as not
read. It opens no other job's folder, so keep up the full surveys too.

    tmp/main JOBS MEMORY --job '1042 remake' && start-the-mill

## Naming files
A name gives the stage (`scan`, `design`, or `mill` or `milling`), and then the teeth.

| Name | How it's read |
|-|-|
| `scan-14.stl`, `1042 Rescan #14 (2).ply`, `scans/14.stl`, `PrepScan-14.stl` | It's a scan of tooth 14. |
| `design-14-16.stl`, `design #14 to #16.stl`, `design_14_thru_16.stl` | It's a design for 14, 15 and 16. |
| `mill-14+16.nc`, `mill_14_16.nc` | It's a milling file for 14 and 16 only. |
| `scan-upper.stl`, `scan14v2.stl`, `scan-14-prep15.stl` | It has no clear teeth, so the job's crowns are uncertain until it's renamed. |
| `Smile Design rescan-14.stl`, `Mill Street scans/14.stl` | It names more than one stage, which leaves the same doubt. |
| `prep-14.stl`, `notes.txt` | It names no stage, so it's listed as skipped. |
| `design-14-notes.txt`, `scans/14.JPG` | It's a note or a picture, so it's listed as skipped. |

With `--names FILE`, files can keep the names that your equipment gives them. Each line of FILE is a
rule, with one of six kinds and a pattern:

    # Our exports
    ignore old/*
    ignore *.dcm
    upper  *-UpperJaw.*
    lower  *-LowerJaw.*
    scan   prep {teeth}.ply
    design *-{teeth}-*_cad.stl
    mill   *-{teeth}.nc

A pattern matches a file's whole path inside its job's folder. `*` matches anything, and `{teeth}`
matches a run of tooth numbers, so `00012-14-16.nc` is a milling file for 14, 15 and 16. An `upper`
or `lower` file is a scan of every tooth in that jaw, and an ignored file is as if it weren't there.
The first rule that matches decides, and the built-in names come last. A file that fits neither
makes its job's crowns uncertain, unless it's a note or a picture. Once a survey with `--names` has
been saved, that MEMORY always needs the option, though FILE may be empty.

## Renaming, copying and unfinished work
- You can give a file its proper name later. It's judged as if it had always had that name.
- You can rename a job's folder. The survey follows it by the contents of its scans and milling
  files, and it keeps its history.
- Work that the surveys saw outdated isn't ready in a copy of the job either. Jobs that have shared
  a scan or a milling file are *related*, and work is uncertain if a related job saw it beside
  another scan or design first.
- Work is uncertain if its scan or design was replaced while it was still being written.

[NOTES.md](NOTES.md) has the exact rules for all of these, and for names.

## What is proved, and what is only tested
The judging is proved, from the files that a survey found to each crown's mark and the exit code. A
crown is stale, whatever the dates, if a survey saw its milling file beside an old scan or design,
and saw that today's hadn't come yet. It's never ready while a stage is missing or one of its files
is listed as not read. A new date on a file that the surveys already know changes no mark. The step
to redo is the earliest that was found outdated, and a survey saves all that the earlier ones saw.

Reading the folders, the names and the dates is only tested, and so are the memory's file and the
report's text. So is that good work is marked ready. The proofs don't rule out a crash or a hang.
[The exact conditions](#the-exact-conditions) come last on this page.

## Limits
A survey sees when contents appeared, and not what a designer had open.

### Bad work can be ready, with exit code 0
A fresh scan can go unnoticed:
- A skipped file leaves no doubt, so a scan named `prep-14.stl`, `rescans/14.stl`, `ScanTooth14.stl`
  or `ScanUpper.stl` outdates nothing. Read the list of skipped files, or use a names file.
- A lone stage word is always taken for the stage, so a scan named `Mill Street Dental 14.stl` is a
  milling file.
- A scan leaves no doubt if a rule ignores it, as `ignore *.dcm` would, if it's still arriving under
  a hidden name, as with rsync, or if its failed upload is cleared away.
- A scan that waits in a folder outside JOBS looks old, if that folder is moved into the job before
  a survey has seen the work.
- A sync or a restored backup that puts the old scan back makes the old work ready again.
- If the real scan is deleted, a newer `scan-14-bite.stl` is taken for its successor.
- A jaw's scan stands in for a missing scan of the prepared tooth, and a fresh scan of the opposing
  jaw outdates nothing, though the bite may have changed.
- With `--job`, the old folder is judged if the job's whole folder is swapped while it's being read.
  This is a bug.

The wrong file can pass for good work:
- Any new contents count as redone, even a milling file that's cut short or is another patient's.
- Any file with a milling file's name is one, even `mill-14.nc.filepart` or `mill/14/Desktop.ini`.
- An outdated milling file that was misnamed `design-14.nc` is new work once it's `mill-14.nc`.
- Only a tooth's newest design of each extension is checked, so a redone `design-14-abutment.stl`
  hides an outdated `design-14-crown.stl`.
- A milling file passes for the older design's, if it was made from a newer design that's deleted
  before the next survey.
- Unfinished work isn't followed if it's written under another name, and renamed before any survey
  reads it.
- In a `{teeth}` pattern, words don't join teeth, so `00012-14-to-16.nc` is for 16 alone.

A job's history can be missed:
- A file that's copied again before any survey has seen it is judged by the copy's date.
- A copy of a job stays ready when only the original gets a fresh scan. It may also be ready if the
  original is stale only by its dates, or is only uncertain.
- A shared design relates no jobs, since it may be a stock shape. So an outdated design can pass in
  a folder whose scans and milling files are all new.
- A renamed job isn't always followed, and then one that's stale only by its dates may be ready.
  The first survey of the new name has to read a known, properly named scan or milling file there.
  The name has to be one that no survey has seen, unless this job had it last. The old folder has to
  be gone, and no other gone job may share as many contents.
- Jobs that are grouped, as in 2027/1042 and 2027/1043, count as one, so one patient's scan serves
  for another's design.

A wrong command can pass too:
- A mistyped MEMORY starts afresh, and goes by dates alone.
- With JOBS and MEMORY swapped, a full survey finds no crown, and writes `surveys` among the jobs.
- If `--names` is given twice, the first file is dropped without a word.

### A mark can be wrong, with exit code 1
- A number can be taken for the wrong tooth, and the right one stays ready.
  `scans/12-11-2026/14.stl` is read as teeth 11 and 12, and with `{teeth}`, `job-12-14.nc` is for
  12, 13 and 14. By a bug, `UpperJawScan (2).stl` is for tooth 2 in universal numbering.
- A stray file such as `scan-14.stl:Zone.Identifier`, `scans/14/thumbs.db` or `scan-14-notes.txt~`
  counts as a fresh scan. A `mill-14.cfg` that's the same in two jobs puts both in doubt, or makes
  one pass for the other's rename.
- A scan can outdate good work if it was away at the survey that first saw the design, or is renamed
  to cover another tooth. A fresh scan of a jaw outdates every crown in that jaw.
- If a scan can't be read until after its design has been, the chmod that mends it looks like a
  fresh scan, and the crown is uncertain until it's redone.
- Work that was begun again from a fresh scan or design is doubted if a survey saw the abandoned
  file. So remove that file, and survey, before you redo it.
- A copy can't be told from its original, so a fresh scan that goes into a copy, before any survey
  of it, puts the original in doubt too. A renamed job that isn't followed may be stale by its
  dates.
- By a bug, a note in a gone job can change another job's mark, if it has the very contents of that
  job's scan or milling file. This breaks rule 10 in NOTES.md.

### The list of changes, and speed
- If the report can't be written, the survey is still saved, and its changes are never listed.
- By a bug, a changed file can be listed as new, if its job was away or renamed while `--job`
  checked a new job with a copy of its scan. The mark is right, but this breaks rule 16.
- By two bugs, a job with thousands of CT slices and many surveys behind it makes a survey take
  minutes, if the job is copied or a folder of slices gets its proper name.
- Thousands of jobs that share one scan take seconds to compare.
- Each change to a note saves its job's whole list of files again, so MEMORY can grow large.

## The exact conditions
Here *work* is a design or a milling file, and its *inputs* are the scans or designs that it should
follow. The numbers are those of the rules in NOTES.md. A job's history goes with it through the
renames that are followed, and a file that got its proper name counts as seen under that name.

**These are proved.** They all rely on reading, saving and printing, which are only tested. Reading
includes telling whether a survey couldn't read a given file.
- **Replaced inputs (1, 2).** A crown or bridge is stale if a survey saw its milling file with
  another input for one of its teeth, and without today's. That's unless an earlier survey had seen
  today's, with or after the milling file.
- **Late inputs (1).** Work isn't ready if an input was first read after it, and reached the disk
  over 2 seconds after it, whatever the tolerance.
- **Unread work (1).** A crown isn't ready if a survey saw another input without today's, and every
  survey from that one until its milling file or newest design was first read either couldn't read
  that work or didn't find the job. That's for today's teeth, and for only one of the work's names
  if several copies were first read together.
- **New dates (3).** New dates on a job's known contents change no mark, step or history, even if
  its folder was renamed. Contents are known if they were seen for the same stage and teeth, or had
  no proper name and still have none.
- **Unusable dates (4).** With future or close dates, two files are put in order only if a survey
  saw one without the other. They're in the right order if the input was there from the survey
  before the work was first seen until the work had its proper name. That's unless the first of
  those surveys couldn't read the work, or the input arrived while it couldn't be read.
- **The step (5).** A crown is stale only if one of its milling files or newest designs was found
  outdated, and the step is the earliest of those. It's the design if the tooth has none that can be
  read.
- **Ready (6).** Every milling file that was read has a crown. It's ready only if its milling files
  and newest designs follow all their inputs, no stage is missing, and no file that may be its own
  went unread.
- **The memory (7).** What a survey saves has every history that it loaded, with at most something
  added. A survey without `--names` saves nothing over the memory of one that had them.
- **Renamed folders (8).** A folder goes on from the gone job that shares the most contents with it,
  within the limits above. Otherwise it has its own name's history. That the contents compared are
  the folder's scans and milling files is only tested.
- **Related jobs (11).** Each folder is judged beside just the jobs that are related to it. A crown
  isn't ready if one of those is found to have seen its input outdate its work, or arrive while that
  couldn't be read, for today's teeth or for one that the work no longer has. Nor is it if one saw
  that work beside another input first, for today's teeth. Finding that in a related job's history
  is only tested.
- **Names (10, 12, 13).** A note or a picture is never read as work. With a names file, a file is
  ignored just if the first rule that matches it says so, and of the rest only notes and pictures
  have names that are skipped. A file that matches no rule, has no clear teeth or names two stages
  keeps all its job's crowns from being ready. Matching a pattern is only tested.
- **Jaws.** A job in which a jaw's scan was read has a row, and a jaw never has one beside a
  crown's.
- **One job (16).** A survey of one job reports no other. What was seen of the other jobs stays as
  it was, except for one that this job is taken to be renamed from.
- **The exit code.** Unless it's 2, the memory was written and the whole report printed. The code is
  then 0 just if every crown is ready and nothing is listed as not read. With `--job`, there also
  has to be a crown.

**These are only tested:**
- Model labs, which know what each file was really made from, test that the marks match the truth
  under any clocks, and as files are kept, copied, moved, removed, locked or slowly written (1 to
  6). They also test that outdated files are never ready in another folder or for other teeth (11).
- Twin labs test that nothing else changes with a renamed folder (8), a late proper name (9), notes
  and pictures (10), a renumbered copy (11), ignored files (13), rules (14) or `--job` (16).
- Plain versions of the rules test the patterns, and which related job casts a doubt.
- Simulations test saving through kills, power cuts, disk errors and surveys that run at once (7).
- Examples test that work is stale if it's clearly dated before its input, the list of changes,
  opening an older memory, and that `--job` opens no other job's folder (15).

**These are checked at run time:** nothing outside MEMORY can be written, and a damaged memory is
refused.
