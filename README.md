# crown-survey

Surveys a dental lab's job folders, and finds milling files that were made from an outdated scan or
design. It goes by contents and by what its earlier surveys saw, and falls back on dates only where
those say nothing. It runs on Linux.

    stet build    # writes tmp/main
    tmp/main JOBS MEMORY [--job NAME] [--names FILE] [--numbering fdi|universal] [--tolerance 2s]

JOBS has a folder for each job, and is only read. MEMORY is a folder outside it, where the surveys
are remembered. Keep one MEMORY for each JOBS, and survey often: the more it has seen, the less it
depends on dates. The exit code is 0 if every crown is ready, 1 if something is stale, uncertain or
unread, and 2 if the survey failed.

## An example

    mkdir -p tmp/jobs/1042
    put() { echo "$2" > "tmp/jobs/1042/$1"; touch -d "$3" "tmp/jobs/1042/$1"; }
    put scan-14.stl a '3 hours ago'
    put scan-15.stl b '3 hours ago'
    put design-14-15.stl c '2 hours ago'
    put mill-14-15.nc d '1 hour ago'
    tmp/main tmp/jobs tmp/memory

The bridge is ready. Now one scan is only copied again, and the other is replaced by a fresh one
with an old date:

    put scan-14.stl a now
    put scan-15.stl fresh yesterday
    tmp/main tmp/jobs tmp/memory

```
JOB   TEETH  MARK   NEXT         WHY
1042  14+15  stale  redo design  scan-15.stl has contents that arrived after design-14-15.stl

Since the last survey:
  recopied  1042/scan-14.stl
  changed   1042/scan-15.stl

0 ready, 1 stale, 0 uncertain
```

## Checking one job before it's milled
`--job NAME` surveys just that job, and opens no other job's folder. Give it your usual JOBS, MEMORY
and other options, and start the mill only if it exits 0:

    tmp/main JOBS MEMORY --job '1042 remake' && start-the-mill

| Exit code | Means |
|-|-|
| 0 | the job has at least one crown, all are ready, and nothing in it is listed as not read |
| 1 | it has no row, or something in it is stale, uncertain or not read |
| 2 | there's no such job, `--job` was given twice, or the survey failed |

NAME is the folder's exact name, with no slash even at its end. If a full survey would find no such
job, there's no report and nothing is saved.

The report has only that job, with its changes since the last survey that covered it. The survey is
remembered like any other, and the other jobs' changes wait for the next survey that covers them.
A rename is followed, and related jobs cast doubt, as described below. But those jobs count only as
they were last surveyed, so keep up the full surveys too. If one is running, `--job` waits for it.

## Naming files
A name gives the stage (`scan`, `design`, or `mill` or `milling`), and then the teeth. In a file's
own name that has no stage word, a word that ends in "scan" counts as `scan`. A stage needs no dash
before a digit, and any Unicode space counts as a plain one.

| Name | Means |
|-|-|
| `scan-14.stl`, `1042 Rescan #14 (2).ply`, `scans/14.stl`, `PrepScan-14.stl` | a scan of tooth 14 |
| `design-14-16.stl`, `design #14 to #16.stl`, `design_14_thru_16.stl` | a design for 14, 15 and 16 |
| `mill-14+16.nc`, `mill_14_16.nc` | a milling file for 14 and 16 only |
| `scan-upper.stl`, `UpperJawScan.stl` | no teeth, so the job's crowns are uncertain until it's renamed |
| `scan14v2.stl`, `scan 14 to16.stl`, `scan-14-prep15.stl` | no clear teeth, with the same doubt |
| `Smile Design rescan-14.stl`, `Mill Street scans/14.stl` | more than one stage, with the same doubt |
| `prep-14.stl`, `notes.txt` | no stage, so it's listed as skipped |
| `design-14-notes.txt`, `scans/14.JPG` | a note or a picture, so it's listed as skipped |

A file "names more than one stage" if the name that gives it its stage, its own or a folder's, has
words for two. In its own name, a word that ends in "scan" counts for this after a stage word, so
`design-14 Primescan.stl` does, and `Primescan design-14.stl` is a design.

**A lone stage word is always taken for the stage.** A fresh scan that's named
`Mill Street Dental 14.stl` is read as a milling file, and its crown stays ready. So keep such words
out of names, or use a names file.

A note or a picture is any file that ends in .txt, .log, .pdf, .doc, .docx, .jpg, .jpeg, .png or
.heic, in capitals or not. An older memory's record of one counts as that of a skipped file.

**A skipped file leaves no doubt.** If a fresh scan is named `prep-14.stl`, its crown stays ready
and the exit code can be 0. So read the list of skipped files, or use a names file.

When a file like those in the last five rows gets a proper name, it's listed as recopied, and judged
as if the earlier surveys had seen it under that name, with the date that it first had. So it spoils
no work that came after it, and still outdates work that came before it. But if it takes the place
of a properly named file of the same stage and tooth, which is gone at that same survey, it's a
replacement: it outdates the work that was there, though it too keeps its first date. Hidden files
and unfinished downloads aren't remembered, and nor is anything that a survey didn't read: an older
version of this program read only properly named files. A `PrepScan-14.stl` that an older memory has
as skipped has just got its proper name. Any other file that an older version read differently
counts as renamed, as it does when a names file changes.

## A names file
With `--names FILE`, files can keep the names that they're exported with. Each line is a rule, with
one of six kinds and a pattern:

    # Our exports
    ignore old/*
    ignore *.dcm
    upper  *-UpperJaw.*
    lower  *-LowerJaw.*
    scan   prep {teeth}.ply
    design *-{teeth}-*_cad.stl
    mill   *-{teeth}.nc

Blank lines, lines that begin with #, Windows line ends and spaces around a pattern don't count. A
pattern matches a file's whole path inside its job's folder, treating A-Z as a-z, and never matches
a folder. `*` matches any characters or none, including slashes. The first rule that matches
decides, and if none does, the built-in names above apply.

| Name | By those rules |
|-|-|
| `00012-UpperJaw.stl` | a scan of every upper tooth |
| `00012-14-crown_cad.stl` | a design for 14 |
| `00012-14-16.nc` | a milling file for 14, 15 and 16 |
| `old/00012-14.nc`, `ct/001.dcm` | ignored, so it isn't read, listed or remembered |
| `00012-UpperJaw.png` | a note or a picture, so it's still skipped |
| `00012-40.nc` | "has no clear tooth numbers", so the job's crowns are uncertain |
| `retake.ply`, `14-16.nc` | "matches no rule", so they're uncertain too: it could be a fresh scan |

**`{teeth}`** is in each scan, design and mill rule exactly once, and in no other. It matches a
whole run of one- or two-digit numbers, and reads it as built-in names do. A letter, dot, slash or
longer number ends a run. It has these limits:
- It never matches part of a run, so the last rule doesn't match `14-16.nc` or `v2-14.nc`.
- A short job number, date or version beside the teeth is part of their run. So `job-12-14.nc` is
  for 12, 13 and 14.
- Words don't join teeth, and another run counts for nothing unless it fits too. So
  `00012-14-to-16.nc` is for 16 alone.
- If several runs fit, as in `2027-01-04-00012-14-crown_cad.stl`, the file has no clear teeth.

**A jaw's scan** covers every tooth of that jaw, in either numbering, including FDI's milk teeth.
Universal numbering has letters for those, which aren't read. It has these limits:
- A fresh one outdates every crown in that jaw, even if only one tooth was scanned again.
- It counts as each tooth's scan, so a missing scan of the prepared tooth isn't noticed.
- A fresh scan of the opposing jaw outdates nothing, though the bite may have changed.
- It makes no crown. A job with no other row gets one for each jaw, as "upper" or "lower". Once the
  job has another row, a jaw that's still waiting for its design isn't shown.

**An ignored file** is as if it weren't there. So work that's moved to old/, or that a new rule
ignores, has been removed, and a fresh scan that a rule ignores leaves no doubt.

**Changing the rules** counts as renaming the files that are now read differently. One that earlier
surveys skipped, or couldn't place, has just got its proper name.

The survey is refused, with exit code 2 and nothing saved, if FILE can't be read or has a bad line.
Once a survey with `--names` has been saved, that MEMORY needs the option, though FILE may be empty.

## Renaming a job's folder
A job is remembered after its folder is gone. A folder whose name no survey has seen goes on from
the history of a gone job, however long ago it went, if it holds a scan or a milling file whose
contents were ever seen in that job. Designs don't count. If several jobs fit, the one that shares
the most such contents is taken. Changes are listed as if the folder had kept its old name.

A job that comes back under its own name still has its own history. If it was renamed in between,
it's followed back in the same way, so that history includes what was seen under the other names.

A renamed job is **not** followed in these cases. Its dates may then make a good crown stale, and
only the next section's rule keeps a stale one from being ready:
- None of its scans and milling files is both known and readable at the first survey of the new
  name. A file that still lacks its proper name doesn't count. So survey before you replace them
  all.
- A survey has already seen the new name, even as an empty folder, unless the job was the last to
  have it. A survey of another job doesn't count as seeing it. But if `--job` followed this job's
  rename while a folder had that name, that folder can go on only from the job's earlier history.
- A folder with the old name is still there, as after a copy.
- Another gone job shares as many contents, when neither is taken, or more, when that one is. This
  can happen with a deleted copy of the folder, or with the other half of a job that was split.

## Copying or moving a job's files
Another job, present or gone, is *related* to this one if it ever held one of this one's present
scans or milling files. A scan or design and the work that follows it may seem to be in order, and
yet a related job's surveys saw that work beside another input of the same stage and tooth, before
ever seeing it beside this one under any name. Or they saw this very input outdate it. Then the
crown is uncertain, NEXT is to check the work's step, and WHY gives the first such job by name:

    scan-14.stl wasn't there when design-14.stl was seen in job 1042

Changing the tooth numbers doesn't lift that doubt, and WHY then has today's names. A job that's
only renamed, and followed, isn't doubted by its own former names. The rule has limits:
- It needs a survey, with the same MEMORY, that read the work and the other input together. One
  that couldn't read a file by this input's name doesn't show that it was absent.
- It carries no dates. A crown that's stale only by its dates, or is only uncertain, may be ready in
  a copy. The next section's doubt is carried, once the other job's work has been read.
- A shared design relates no jobs, since it may be a stock shape. So an outdated design can pass in
  a folder whose scans and milling files are all new, and a relative's relatives don't count.
- It can't tell the copy from the original, or which input the work was really made from. If a fresh
  scan goes only into a copy, before any survey of that copy, the original is doubted too.
- Deleting the other job doesn't lift the doubt. Redoing the work does.
- Jobs that share a scan are all compared with each other, which takes seconds if thousands do.

## Work that couldn't be read yet
A design or a milling file may be unread for a while: still being written, a .part file, empty or
denied. Take the unbroken run of surveys that couldn't read it, just before its contents were first
read. If one of them saw another input of the same stage and tooth, and that today's wasn't there,
the work is uncertain until it's redone, unless it's stale anyway. NEXT is to check its step:

    design-14.stl arrived while mill-14.nc couldn't be read

- **This can doubt good work too.** A survey can't tell work that was finished from the old input
  from work that was begun again from the new one. So remove an abandoned file, and survey, before
  you redo it. Work that gives exactly the same bytes again keeps the doubt.
- It goes by the name that the work is first read under, with or without an ending such as .part.
  Work that's written under another name, and renamed before any survey reads it, isn't followed.

## The marks
- **Stale:** a scan or design arrived after the work that should follow from it, or is clearly
  dated after it. NEXT is the earliest step that surely needs redoing.
- **Uncertain:** dates are in the future or too close, and no earlier survey settles the order; or
  the dates and the surveys disagree; or a related job casts doubt; or an input arrived while its
  work couldn't be read; or a file is missing or can't be read.
- **Ready:** every tooth has a scan, a design and a milling file, in that order.

The survey sees when contents appeared, and not what a designer had open. Contents keep the date
that they were first seen with, so a file that's copied again *before* any survey has seen it is
judged by the copy's date. There are three more limits:
- Contents aren't followed to another stage. An outdated milling file that was misnamed
  `design-14.nc` is new work, and may be ready, once it's `mill-14.nc`.
- A scan that's renamed to cover another tooth, as from `scan-14.stl` to `scan-14-15.stl`, can
  outdate that tooth's work.
- A chmod can leave a doubt. If a scan can't be read until after its design has been, the chmod that
  mends it looks like a fresh scan with an old date, and the crown is uncertain until it's redone.

## How sure it is
The proofs cover the judging, from the files that a survey found to each crown's mark and step, and
the exit code. They don't rule out a crash or a hang. All of them rely on three things that are only
tested:
- **Reading:** finding a job's files, with their stages, teeth and dates, and telling whether a
  survey couldn't read a given file.
- **Saving:** that the saved memory has the new survey in it, and is loaded as it was saved.
- **Printing:** the report's text, including TEETH, NEXT and WHY.

Below, *work* is a design or a milling file, and its *inputs* are the scans or designs that it
should follow. A job's history goes with it through the renames that are followed. A file that has
since got its proper name counts as seen under that name.

**Proved,** with the rules numbered as in NOTES.md:
- **Replaced inputs (1, 2).** A crown or bridge is stale, whatever the dates, if a survey saw its
  milling file with another scan of one of its teeth, and without today's. That's unless an earlier
  survey had seen today's scan, with or after the milling file. The same holds for designs.
- **Late inputs (1).** Work isn't ready if an input was first read after it, and reached the disk
  over 2 seconds after it, whatever the tolerance.
- **Unread work (17).** A crown isn't ready if a survey saw another input without today's, and every
  survey from that one until its milling file or newest design was first read either couldn't read
  that work or didn't find the job. That's for today's teeth, and for only one of the work's names
  if several copies were first read together.
- **New dates (3).** New dates on a job's known contents change no mark, step or history, even if
  its folder was renamed. Contents are known if they were seen for the same stage and teeth, or had
  no proper name and still have none.
- **Unusable dates (4).** With future or close dates, two files are put in order only if a survey
  saw one without the other. They're in the right order if the input was there both when the work
  was first seen and at the survey before, unless it arrived while the work couldn't be read.
- **The step (5).** A crown is stale only if one of its milling files or newest designs was found
  outdated, and the step is the earliest of those. It's the design if the tooth has none that can be
  read.
- **Ready (6).** Every milling file that was read has a crown. It's ready only if its milling files
  and newest designs follow all their inputs, no stage is missing, and no file that may be its own
  went unread.
- **The memory (7).** What a survey saves has every history that it loaded, with at most something
  added.
- **Renamed folders (8).** A folder goes on from the gone job that shares the most contents with it,
  within the limits under "Renaming a job's folder". Otherwise it has its own name's history. That
  the contents compared are the folder's scans and milling files is only tested.
- **Related jobs (11).** Each folder is judged beside just the jobs that are related to it. A crown
  isn't ready if one of those is found to have seen its input outdate its work, or arrive while that
  couldn't be read, for today's teeth or for one that the work no longer has. Nor is it if one saw
  that work beside another input first, for today's teeth. Finding that in a related job's history
  is only tested.
- **Names (12, 13).** With a names file, a file is ignored just if the first rule that matches it
  says so. Of the rest, only notes and pictures have names that are skipped. A file that's listed
  as matching no rule, as having no clear teeth or as naming more than one stage keeps all its job's
  crowns from being ready. Matching a pattern is only tested.
- **Jaws.** A job in which a jaw's scan was read has a row, and a jaw never has a row beside a
  crown's.
- **Needing names.** A survey with `--names` saves that it had them, and one without saves nothing
  over such a memory.
- **One job (16).** A survey of one job reports no other. What was seen of the other jobs stays as
  it was, except for one that this job is taken to be renamed from.
- **The exit code.** Unless it's 2, the memory was written and the whole report printed. The code is
  then 0 just if every crown is ready and nothing is listed as not read. With `--job`, there also
  has to be a crown.

**Only tested:**
- That work is stale if it's clearly dated before its input, and no survey says otherwise.
- That a good crown is marked ready, that removing an input leaves a doubt, and that the marks match
  what files were really made from. Two models of a lab know the truth: one bridge under any clocks,
  and a job of three crowns whose files are kept, moved, removed and locked.
- That work which takes a while to write is ready just if it was begun from today's input (17), also
  in a copy or for another tooth, against a lab that knows what each file was begun from.
- That a renumbered copy has the doubts of a plain one, against a twin, and that outdated work isn't
  ready once it's renumbered in its own job (11).
- That a survey repeats the last one's marks when files were only copied or the folder renamed, and
  that a job keeps track of the names that it had (3, 8), against a twin that's never renamed.
- That a file which gets its proper name is added to the right surveys (9), also against a twin.
- That contents keep their first date, and outdated work stays so, when they get a proper name or
  are named for other teeth (1, 3), against a lab that copies files between such names.
- That a history goes on showing a replacement, so that the same files are never ready later (11),
  against a lab of three folders. And that related jobs change nothing else, and which is named,
  against a plain version of the rule.
- That notes and pictures change no mark (10), even if an older memory has them as work, against a
  twin that has none. Only that such a name is never read as work is proved.
- That ignored files change no report (13), that rules give the marks of built-in names (14), and
  that changing them is a rename, against two twins. Patterns are tested against a plain version.
- Which names find a job, and that `--job` opens no other job's folder (15), as Linux sees it.
- That `--job` takes no folder that's still there for gone, lists the changes that a full survey
  would, hides none in another folder (16), and passes no outdated files (11), against twins of the
  lab of three folders.
- Reading a names file, and the list of changes.
- Opening an older memory, which rewrites a history that has notes or pictures as work, or names
  that are now read differently.
- Saving through kills, power cuts, disk errors and surveys that run at once.

**Checked at run time:** nothing outside MEMORY can be written, and a damaged memory is refused.
