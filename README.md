# crown-survey

Surveys a dental lab's job folders, and finds milling files that were made from an outdated scan or
design. It goes by contents and by what its earlier surveys saw, and falls back on dates only where
those say nothing. It runs on Linux.

    stet build    # writes tmp/main
    tmp/main JOBS MEMORY [--numbering fdi|universal] [--tolerance 2s]

JOBS has a folder for each job, and is only read. MEMORY is a folder outside it, where the surveys
are remembered. Keep one MEMORY for each JOBS, and survey often: the more it has seen, the less it
depends on dates. The exit code is 0 if every crown is ready, 1 if something is stale, uncertain or
unread, and 2 if the survey failed.

## An example

    mkdir -p tmp/jobs/1042
    put() { echo "$2" > "tmp/jobs/1042/$1"; touch -d "$3" "tmp/jobs/1042/$1"; }
    put scan-14.stl a '3 hours ago'
    put scan-15.stl b '3 hours ago'
    put design-14-15.stl c '2 hours ago'
    put mill-14-15.nc d '1 hour ago'
    tmp/main tmp/jobs tmp/memory

The bridge is ready. Now one scan is only copied again, and the other is replaced by a fresh one
with an old date:

    put scan-14.stl a now
    put scan-15.stl fresh yesterday
    tmp/main tmp/jobs tmp/memory

```
JOB   TEETH  MARK   NEXT         WHY
1042  14+15  stale  redo design  scan-15.stl has contents that arrived after design-14-15.stl

Since the last survey:
  recopied  1042/scan-14.stl
  changed   1042/scan-15.stl

0 ready, 1 stale, 0 uncertain
```

## Naming files
A name gives the stage (`scan`, `design`, or `mill` or `milling`), and then the teeth. In a file's
own name that has no stage word, a word that ends in "scan" counts as `scan`.

| Name | Means |
|-|-|
| `scan-14.stl`, `1042 Rescan #14 (2).ply`, `scans/14.stl`, `PrepScan-14.stl` | a scan of tooth 14 |
| `design-14-16.stl`, `design #14 to #16.stl` | a design for 14, 15 and 16 |
| `mill-14+16.nc`, `mill_14_16.nc` | a milling file for 14 and 16 only |
| `scan-upper.stl`, `UpperJawScan.stl` | no teeth, so the job's crowns are uncertain until it's renamed |
| `prep-14.stl`, `notes.txt` | no stage, so it's listed as skipped |
| `design-14-notes.txt`, `scans/14.JPG` | a note or a picture, so it's listed as skipped |

A note or a picture is any file that ends in .txt, .log, .pdf, .doc, .docx, .jpg, .jpeg, .png or
.heic, in capitals or not. An older memory's record of one counts as that of a skipped file.

**A skipped file leaves no doubt.** If a fresh scan is named `prep-14.stl`, its crown stays ready
and the exit code can be 0. So read the list of skipped files.

When a file like the last three gets a proper name, it's listed as recopied, and judged as if the
earlier surveys had seen it under that name, with the date that it first had. So it spoils no work
that came after it, and still outdates work that came before it. But if it takes the place of a
properly named file of the same stage and tooth, which is gone at that same survey, it's a
replacement: it outdates the work that was there, though it too keeps its first date. Hidden files
and unfinished downloads aren't remembered, and nor is anything that a survey didn't read: an older
version of this program read only properly named files. A `PrepScan-14.stl` that an older memory has
as skipped has just got its proper name.

## Renaming a job's folder
A job is remembered after its folder is gone. A folder whose name no survey has seen goes on from
the history of a gone job, however long ago it went, if it holds a scan or a milling file whose
contents were ever seen in that job. Designs don't count. If several jobs fit, the one that shares
the most such contents is taken. Changes are listed as if the folder had kept its old name.

A job that comes back under its own name still has its own history. If it was renamed in between,
it's followed back in the same way, so that history includes what was seen under the other names.

A renamed job is **not** followed in these cases. Its dates may then make a good crown stale, and
only the next section's rule keeps a stale one from being ready:
- None of its scans and milling files is both known and readable at the first survey of the new
  name. A file that still lacks its proper name doesn't count. So survey before you replace them
  all.
- A survey has already seen the new name, even as an empty folder, unless the job was the last to
  have it.
- A folder with the old name is still there, as after a copy.
- Another gone job shares as many contents, when neither is taken, or more, when that one is. This
  can happen with a deleted copy of the folder, or with the other half of a job that was split.

## Copying or moving a job's files
Another job, present or gone, is *related* to this one if it ever held one of this one's present
scans or milling files. A scan or design and the work that follows it may seem to be in order, and
yet a related job's surveys saw that work beside another input of the same stage and tooth, before
ever seeing it beside this one under any name. Or they saw this very input outdate it. Then the
crown is uncertain, NEXT is to check the work's step, and WHY gives the first such job by name:

    scan-14.stl wasn't there when design-14.stl was seen in job 1042

A job that's only renamed, and followed, isn't doubted by its own former names. The rule has limits:
- It needs a survey, with the same MEMORY, that read the work and the other input together. One
  that couldn't read a file by this input's name doesn't show that it was absent.
- It carries no dates. A crown that's stale only by its dates, or is only uncertain, may be ready in
  a copy.
- A shared design relates no jobs, since it may be a stock shape. So an outdated design can pass in
  a folder whose scans and milling files are all new, and a relative's relatives don't count.
- It can't tell the copy from the original, or which input the work was really made from. If a fresh
  scan goes only into a copy, before any survey of that copy, the original is doubted too.
- Deleting the other job doesn't lift the doubt. Redoing the work does.
- Jobs that share a scan are all compared with each other, which takes seconds if thousands do.

## The marks
- **Stale:** a scan or design arrived after the work that should follow from it, or is clearly
  dated after it. NEXT is the earliest step that surely needs redoing.
- **Uncertain:** dates are in the future or too close, and no earlier survey settles the order; or
  the dates and the surveys disagree; or a related job casts doubt; or a file is missing or can't be
  read.
- **Ready:** every tooth has a scan, a design and a milling file, in that order.

The survey sees when contents appeared, and not what a designer had open. Contents keep the date
that they were first seen with, so a file that's copied again *before* any survey has seen it is
judged by the copy's date. There are three more limits:
- Contents aren't followed to another stage. An outdated milling file that was misnamed
  `design-14.nc` is new work, and may be ready, once it's `mill-14.nc`.
- A scan that's renamed to cover another tooth, as from `scan-14.stl` to `scan-14-15.stl`, can
  outdate that tooth's work.
- A chmod can leave a doubt. If a scan can't be read until after its design has been, the chmod that
  mends it looks like a fresh scan with an old date, and the crown is uncertain until it's redone.

## How sure it is
The proofs begin with the files that a survey found, and end with the rows of its report and its
exit code. They're about calls that return. A job's history is that of its folder, as far as renames
are followed, and a file that has since got its proper name counts as seen under that name.

**Proved,** with the rules numbered as in NOTES.md:
- **Replaced inputs (1, 2).** A crown or bridge is stale, whatever the dates, if any survey saw its
  milling file beside a scan for any one of its teeth, and saw that one of today's scans of that
  tooth wasn't there. That's unless today's scan had already been seen with or after the milling
  file. The same holds for designs. Each survey is proved to keep a true record of when contents
  were first seen, and a memory that's loaded is taken to have one.
- **Late inputs (1).** A survey that couldn't read a file by one of the scan's names doesn't show
  that the scan wasn't there. But work isn't ready if a scan or design was first read after it, and
  reached the disk over 2 seconds after it, whatever the tolerance.
- **New dates (3).** A survey gives every folder the same marks and steps, and leaves it the same
  history, whatever the dates on contents that its history has seen under the same stage and teeth,
  or that had no proper name and still have none. That includes folders that have been renamed, or
  renamed back.
- **Unusable dates (4).** With future or close dates, a file counts as made before or after another
  only if a survey saw one without the other. It's settled if the input was there both just before
  the output appeared and when it did.
- **The step (5).** If a crown's newest design is outdated by a scan of any of its teeth, the step
  is the design. Of the steps that were found stale, the earliest is named. A crown is stale only if
  one of its milling files or newest designs is outdated, and the step is that file's, or the design
  if the tooth has none that can be read.
- **Ready (6).** Every milling file that was read has a crown, and every crown has a row with its
  mark. It's ready only if its milling files follow every scan and design of their teeth, its newest
  designs follow every scan of theirs, no stage is missing, and no file that may be its own went
  unread.
- **The memory (7).** What a survey saves has every history that it loaded, with at most something
  added. One that a renamed job takes the place of is set aside whole. Loading itself rewrites an
  older history that has notes or pictures as work, and that's only tested.
- **Renamed folders (8).** A folder goes on from the gone job that shares the most scans and milling
  files with it, if there's one such job, and the name is new or was last that job's. Any other
  folder has its own name's history.
- **Related jobs (11).** Each folder is judged beside just the jobs that are related to it. A crown
  isn't ready if the history of one shows that one of today's inputs arrived as a replacement after
  the crown's milling file or newest design, or shows that work beside another input first. Telling
  whether one of its surveys had a file under another name, or couldn't read it, is only tested.
- **The exit code.** Unless it's 2, the survey was saved and its whole report printed, and the code
  is 0 just if every crown is ready and nothing is listed as not read.

**Only tested:**
- That a good crown is marked ready, that removing an input leaves a doubt, and that the marks match
  what files were really made from. Two models of a lab know the truth: one bridge under any clocks,
  and a job of three crowns whose files are kept, moved, removed and locked.
- That a survey repeats the last one's marks when files were only copied or the folder renamed, and
  that a job keeps track of the names that it had (3, 8), against a twin that's never renamed.
- That a file which gets its proper name is added to the right surveys (9), also against a twin.
- That contents keep their first date, and outdated work stays so, when they get a proper name or
  are named for other teeth (1, 3), against a lab that copies files between such names.
- That a history goes on showing a replacement, so that the same files are never ready later (11),
  against a lab of three folders. And that related jobs change nothing else, and which is named,
  against a plain version of the rule.
- That notes and pictures change no mark (10), even if an older memory has them as work, against a
  twin that has none. Only that such a name is never read as work is proved.
- Reading names and folders, the list of changes, and laying the report's rows out as text.
- Writing and reading the memory's file, opening an older one, and saving through kills, power cuts,
  disk errors and surveys that run at once.

**Checked at run time:** nothing outside MEMORY can be written, and a damaged memory is refused.
