# Notes
*Work* is a design or a milling file, and its *inputs* are the scans or designs that it should
follow.

## Rules that must always hold
### Marks
1. A crown is never marked ready if its scan or design was replaced after its milling file was
   seen, whatever the dates say. Nor is work ever ready if surveys show that its input was replaced
   while the work was there but couldn't be read yet.
2. A bridge is stale if the scan of any one of its teeth is replaced.
3. A new date on unchanged contents never makes work stale, and never makes stale work ready.
4. Future dates, or times too close to order, give uncertain, unless an earlier survey settles it.
5. The step that I'm told to redo is the earliest one that's known to be out of date.
6. A crown is never marked ready if one of its files is missing or couldn't be read.

### The folders and the memory
7. A survey never changes my job folders, and never loses what earlier surveys saw, even if it's
   killed or runs beside another.

### Renames, notes and copies
8. Renaming a job's folder, with or without a spell away, never turns a stale crown ready, within
   the limits that README.md gives.
9. A file that only gets its proper name, and replaces nothing, gives the marks that it would have
   given with that name from the start.
10. Adding, changing or removing a note or a picture never changes a mark or the exit code.
11. A crown that went stale because surveys saw its scan or design replaced is never ready with
    those same files, whichever job folder they're copied or moved to, and whatever teeth they're
    named for.

### A names file
12. With `--names`, a crown is never ready while its job has a file that matches no rule and names
    no stage, other than notes, pictures and what's passed over silently.
13. Adding, changing or removing an ignored file never changes the report or the exit code.
14. A crown whose files are named by rules gets the mark and step that it would get if they had
    built-in names for the same stages and teeth.

### One job
15. A survey with `--job` reads no file of another job.
16. A file that has changed in another job is still listed as changed by the next survey that covers
    that job.

## Other rules
### Scans, designs and milling files
- A crown that lacks a step is uncertain, at the missing step, unless something that is there makes
  it stale. A tooth in the middle of a bridge needs a scan like any other.
- Every scan of a tooth counts, so one that's added beside the old one outdates the design too. One
  scan may cover many teeth, and makes no crowns of those that aren't worked on.
- A step that's redone and gives exactly the same bytes looks like a copy, and leaves the mark as it
  was.
- A design is passed over if there's a surely newer one with the same extension, now or under their
  first names, even while that one can't be read. New milling files are taken to be from the newer
  one. One that a survey first read after the other isn't surely older, whatever its date.
- An outdated milling file keeps its crown stale until it's removed, since someone could still mill
  it.
- If a replaced scan is put back, work that was made from its replacement is stale.
- Removing an input that work may be from makes the crown uncertain, unless a newer file with the
  same extension is there, or no survey could ever read the one that's removed. Work may be from
  whatever was there when it was first seen, or while it couldn't be read yet.

### Dates
- Contents keep their first date, and count as made when they were first seen, even if they then
  replace a file or are named for other teeth. So a stock design that's copied for a tooth that was
  scanned later is stale until it's changed. Under another stage they're new, since a milling file
  may be a plain copy of its design.
- A date is in the future if it's over 2 seconds later than the survey, or than the file's arrival
  on the disk (its ctime). It isn't trusted later either, once the clock has caught up.
- Work is uncertain if it arrived after its input but is dated before it. So it is if a tooth's
  first scan or design arrived after it with an older date, unless those contents were there for
  other teeth.
- Work is also uncertain if an input with an older date reached the disk after it, and is a fresh
  one or couldn't be read until after the work was. There, "after" is by over 2 seconds of the
  disk's clock, however wide `--tolerance` is.

### Reading the folders
- Every file in a job that isn't ignored is read in full at every survey that covers the job, even
  one that's listed as skipped, since it may get a proper name later.
- Hidden files and folders, Thumbs.db, desktop.ini and lost+found are passed over silently.
- A file isn't read if it's empty, a link, a pipe or a device, changes during the survey, ends in
  .part, .partial or .crdownload, or is open for writing. Linux tells the last only on a local
  disk, to the file's owner or root.
- A folder that can't be read, even under an ignored path, or a link whose name gives no teeth,
  makes the whole job uncertain. But a link that's named as a note or a picture is skipped as one.
- A note or a picture is any file whose last extension is .txt, .log, .pdf, .doc, .docx, .jpg,
  .jpeg, .png or .heic, in capitals or not. So `scan-14.jpg.part` is an unfinished scan.
- "Recopied" covers anything that touched a file and left its contents, such as a change of owner,
  and known contents under a new name. For wholly other teeth, or another stage, they're "new".

### Work that couldn't be read yet
- Take the unbroken run of surveys that couldn't read some work, just before its contents were first
  read. If one of them saw another input of the same stage and tooth, and that today's wasn't there,
  the work is uncertain at its own step until it's redone, unless it's stale anyway.
- A survey couldn't read the work if it couldn't read a file by a name that the work had when it was
  first read, or by that name with .part, .partial or .crdownload after or in place of its
  extension. One that finds the job away or empty doesn't break the run.

### The stage in a name
- A stage needs no dash before a digit. Any Unicode space counts as a plain one, and so do the
  zero-width U+200B and U+FEFF.
- A stage in a file's own name comes before a folder's, so `designs/PrepScan-14.stl` is a scan, and
  `scans/14/UpperJawScan.stl` has no clear teeth.
- A file names more than one stage if the name that gives it its stage, its own or a folder's, has
  words for two. An extension is a word like any other, as in `design-14.scan`.
- In a file's own name, a word that ends in "scan" counts as `scan` if there's no stage word. After
  a stage word it counts as a second one, so `design-14 Primescan.stl` names two stages, and
  `Primescan design-14.stl` is a design.

### The teeth in a name
- The teeth end at a number of three or more digits, such as a year, at "copy", or at a space and a
  bracket. Any small number between the stage and that end is taken for a tooth, so write a version
  as `-v2`. A tooth that's stuck to its stage can end a range, as in `scan14-scan16.stl`.
- A name has no clear teeth if another tooth follows a bracket or "copy", as in `14 (15) 16`, other
  than as the copy's number.
- Nor has it if another tooth has letters stuck to it, as in `14-16b`, `3-5v2`, `3to 5`, `14 to16`,
  `14-t15b`, `14-rev12` or `scans/14/slice15.dcm`, unless they come before it and are just a stage,
  "t", "tooth" or "teeth". With universal numbers, that goes for `3-5b` and `scan-14-3d.stl` too.
- These are no teeth: `12mm`, `v12`, one letter and one digit as in `A2`, one digit with several
  letters after it as in `3mf`, and the extensions `.7z` and `.mp4`.

### A names file
- It's UTF-8, with or without a byte-order mark, and its kinds and `{teeth}` are in lower case.
  Blank lines, lines that begin with #, Windows line ends, and spaces or tabs around a line or a
  pattern don't count. If it can't be read or has a bad line, the exit code is 2 and nothing is
  saved.
- A pattern treats A-Z as a-z, but needs the very spaces that it has. `*` matches slashes too.
- Rules don't apply to a folder, to what's passed over silently, or to a file that's in no job's
  folder. They do apply to a link or a pipe. No rule makes work of a note or a picture.
- `{teeth}` is in each scan, design and mill rule exactly once, and in no other. It matches a whole
  run of one- or two-digit numbers, and reads it as built-in names do. A letter, dot, slash or
  longer number ends a run. It never matches part of one, so `*-{teeth}.nc` doesn't match
  `14-16.nc`.
- A file has no clear teeth if the run that fits isn't teeth, or if several runs fit, even with the
  same teeth. A run that doesn't fit counts for nothing.
- A jaw's scan includes FDI's milk teeth. Universal numbering has letters for those, which aren't
  read. It makes no crown, but a job with no other row gets one for each jaw, as "upper" or "lower".
- Changing the rules counts as renaming the files that are now read differently. Each is listed as
  removed, and then as recopied, new or not read. One that was skipped, or couldn't be placed, has
  just got its proper name. One that's now ignored, or is moved to an ignored path, has been
  removed, and one that's no longer ignored has only just arrived.

### Files that get their proper names
- A file that was skipped, had no clear teeth or named two stages is listed as recopied when it gets
  a proper name, or when a copy of it does. It keeps its first date, so it spoils no work that came
  after it, and still outdates work that came before it.
- What it held before it was overwritten under its improper name counts under its proper name too,
  unless those contents have had a proper name of their own.
- Hidden files and unfinished downloads aren't remembered for this, and nor is anything else that a
  survey didn't read.
- It's a replacement, and outdates the work that was there, if it takes the place of a properly
  named file of the same stage and tooth that's gone at the same survey. That holds if the job was
  away, or either file couldn't be read, in between.
- Under the very name that other contents had, it's a replacement even if those are kept under
  another name. Under any other name, it doesn't replace a file that's only been changed, moved or
  left unread, or that no survey could ever read.

### Renamed folders
- A job is remembered however long its folder is gone. A folder with a new name goes on from the
  gone job that has ever had the most of its scans' and milling files' contents, and from none on a
  tie. Its changes are listed as if it had kept the old name.
- A job that has had several names doesn't tie with itself: the latest of them is taken. Several new
  folders may go on from the same job, as when it's split.
- A name that a survey has seen, even as an empty folder, keeps its own history. But if the job that
  had it last was renamed and comes back, it's followed back with all that was seen since. The
  history that the name had stays in the memory, though no mark comes from it any more.

### Related jobs and renumbered work
- Another job, present or gone, is related to this one if it ever held one of this one's present
  scans or milling files. A relative's relatives don't count, and nor do a job's own former names.
- A related job has held a file, or seen the work, if it had those contents for any teeth or with no
  proper name, but not as another stage, and not in a note or a picture. Otherwise a note is
  remembered like any skipped file, so mill-14.txt that's renamed mill-14.nc keeps its first date.
- Work that seems to be in order is uncertain, at its own step, if a related job's surveys read it
  beside another input of the same stage and tooth, before ever seeing it beside this one under any
  name. A survey doesn't count if it couldn't read a file by any name that the input has had in
  either job. A renumbered file's old name isn't guessed.
- It's also uncertain if a related job's surveys saw this input outdate it, even if the input once
  waited beside the work or was only renamed to cover another tooth, or saw it arrive while the work
  couldn't be read. Redoing the work lifts either doubt, and deleting the other job doesn't.
- WHY has the files' present names, and the first related job in name order that has the sighting.
  That may be a former name of a job that was renamed.
- A design that's passed over still leaves a doubt if a related job had all the same designs, by the
  same names or renumbered with the same extensions, and found that one the newest and its scan
  replaced.
- New tooth numbers lift no doubt. Work that surveys saw outdated under its old numbers is uncertain
  at best, in a copy, in its own job or in a folder that's followed. The old numbers of two files
  are the teeth that the other job has had them both for. If it never had the input properly named,
  they're the work's, unless this job still has that stage for them.
- A bridge whose scan was misnamed for another of its teeth, and put right, is as good as the
  original in a plain copy, and uncertain in a renumbered one.

### One job
- NAME has no slash, even at its end. If a full survey would find no such job, or `--job` is given
  twice, the exit code is 2, nothing is saved and a missing MEMORY isn't made.
- The report has only that job, with its changes since the last survey that covered it. The survey
  is remembered like any other, follows the job's rename, and doubts it by related jobs as they were
  last surveyed.
- A folder that it doesn't open isn't gone, its name doesn't count as seen, and it can still be
  followed to later.
- If it follows a rename while an unopened folder could be another part of the same job, the old
  name keeps its files, at most until a survey covers that name, and they're never listed as removed
  from it. That folder can go on from the old name, but not from the part that it was beside.

### The memory
- A second survey with the same MEMORY waits for the first, with or without `--job`.
- A survey that can't be saved prints no report. To recover from a damaged memory, restore
  MEMORY/surveys, or remove it and start again from dates alone.
- In an older memory, a note or a picture that was taken for work counts as a skipped file, and any
  other file that's now read differently counts as renamed, as when the rules change. That's worked
  out once for all its jobs, by the `--numbering` of the first survey that opens it. The oldest
  memories have only properly named files.
