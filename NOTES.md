# Notes

## Rules that must always hold
1. A crown is never marked ready if its scan or design was replaced after its milling file was
   seen, whatever the dates say.
2. A bridge is stale if the scan of any one of its teeth is replaced.
3. A new date on unchanged contents never makes work stale, and never makes stale work ready.
4. Future dates, or times too close to order, give uncertain, unless an earlier survey settles it.
5. The step that I'm told to redo is the earliest one that's known to be out of date.
6. A crown is never marked ready if one of its files is missing or couldn't be read.
7. A survey never changes my job folders, and never loses what earlier surveys saw, even if it's
   killed or runs beside another.
8. Renaming a job's folder, with or without a spell away, never turns a stale crown ready, within
   the limits that README.md gives.
9. A file that only gets its proper name, and replaces nothing, gives the marks that it would have
   given with that name from the start.
10. Adding, changing or removing a note or a picture never changes a mark or the exit code.
11. A crown that went stale because surveys saw its scan or design replaced is never ready with
    those same files, whichever job folder they're copied or moved to, and whatever teeth they're
    named for.
12. With `--names`, a crown is never ready while its job has a file that matches no rule and names
    no stage, other than notes, pictures and what's passed over silently.
13. Adding, changing or removing an ignored file never changes the report or the exit code.
14. A crown whose files are named by rules gets the mark and step that it would get if they had
    built-in names for the same stages and teeth.
15. A survey with `--job` reads no file of another job.
16. A file that has changed in another job is still listed as changed by the next survey that covers
    that job.
17. Work is never ready if surveys show that its input was replaced while the work was there but
    couldn't be read yet.

## Other rules
- README.md gives the file names that are understood, and how a names file adds to them. FDI tooth
  numbers are the default, and `14-16` includes tooth 15.
- A crown that lacks a step is uncertain, at the missing step, unless something that is there makes
  it stale.
- Dates within 2 seconds, the coarsest tick of a common disk, are too close to order, unless
  `--tolerance` says otherwise.
- A designer can't vouch for a crown, so a mark changes only when contents or names do. A step
  that's redone and gives exactly the same bytes looks like a copy, and leaves the mark as it was.
- Every scan of a tooth counts, so one that's added beside the old one outdates the design too.
- A tooth in the middle of a bridge needs a scan like any other. One scan may cover many teeth, as
  `scan-14-16.stl` does, and makes no crowns of the teeth that aren't worked on.
- A design is passed over if there's a surely newer one with the same extension, now or under their
  first names, and new milling files are taken to be from that one. It stays passed over while the
  newer one can't be read. One that a survey first read after the other isn't surely older,
  whatever its date.
- An outdated milling file keeps its crown stale until it's removed, since someone could still mill
  it. If the tooth has no design that can be read, the step to redo is the design.
- If a replaced scan is put back, work that was made from it is good again, and work that was made
  from its replacement is stale.
- Removing a scan or design that later work may be from makes the crown uncertain, unless a newer
  file with the same extension is there, or no survey could ever read the one that's removed. Work
  may be from whatever was there when it was first seen, or while it couldn't be read yet.
- A survey couldn't read some work if it couldn't read a file by a name that the work had when it
  was first read, or by that name with .part, .partial or .crdownload after or in place of its
  extension. One that finds the job away or empty doesn't break a run of such surveys.
- A date is in the future if it's over 2 seconds later than the survey, or than the file's arrival
  on the disk (its ctime). It isn't trusted later either, once the clock has caught up.
- Work is uncertain if it arrived after its input but is dated before it, if a tooth's first scan
  or design arrived after it with an older date, or if an input with an older date reached the disk
  after it, and is a fresh one or couldn't be read until after the work was. There, "after" is by
  over 2 seconds of the disk's clock, however wide `--tolerance` is.
- A file isn't read if it's empty, a link, a pipe or a device, changes during the survey, ends in
  .part, .partial or .crdownload, or is open for writing. Linux tells the last only on a local
  disk, to the file's owner or root.
- A folder that can't be read, or a link whose name gives no teeth, makes the whole job uncertain.
  Such a folder does so even under an ignored path. But a link that's named as a note or a picture
  is skipped as one.
- Only the last extension makes a note or a picture, so `scan-14.jpg.part` is an unfinished scan.
- Hidden files and folders, Thumbs.db, desktop.ini and lost+found are passed over silently.
- A stage in a file's own name comes before a folder's, so `designs/PrepScan-14.stl` is a scan, and
  `scans/14/UpperJawScan.stl` has no clear teeth.
- The zero-width spaces U+200B and U+FEFF count as spaces in a name. A rule's pattern still needs
  the very space that it has.
- A tooth that's stuck to its stage can end a range, so `scan14-scan16.stl` includes tooth 15.
- An extension is a word like any other, so `design-14.scan` names more than one stage.
- In a name, the teeth end at a number of three or more digits, such as a year, at "copy", or at a
  space and a bracket. Any small number between the stage and that end is taken for a tooth, so
  write a version as `-v2`.
- A name has no clear teeth if another tooth follows a bracket or "copy", as in `14 (15) 16`, other
  than as the copy's number, or has letters stuck to it, as in `14-16b`, `3-5b`, `3-5v2` or `3to 5`.
  So with universal numbers, `scan-14-3d.stl` has none. `12mm` is no tooth, and nor is one digit
  with several letters after it, as in `3mf`, or the extension `.7z`.
- Letters before a tooth count too, as in `14-prep15`, `14-t15b` or `scans/14/slice15.dcm`, unless
  they're just a stage, "t", "tooth" or "teeth". `v12`, one letter and one digit as in `A2`, and
  the extension `.mp4` are no teeth. Only "v" makes a version, so `14-rev12` has no clear teeth.
- "Recopied" covers anything that touched a file and left its contents, such as a change of owner,
  and known contents under a new name. For wholly other teeth, or another stage, they're "new".
- A job that has had several names doesn't tie with itself: the latest of them is taken.
- A folder that gets back a name goes on only from a job that had that name. The history that the
  name had stays in the memory, though no mark comes from it any more.
- Several new folders may go on from the same job, as when it's split.
- A related job counts as having held a file, or seen the work, if it had those contents for any
  teeth or with no proper name, but not as another stage.
- A related job's survey couldn't read an input if it couldn't read a file by any name that the
  input has had in either job. A renumbered file's old name isn't guessed.
- A copy is uncertain if a related job's surveys saw two of its files arrive in the wrong order,
  even if the fresh scan once waited beside the work, or was only renamed to cover another tooth.
  So it is if the input arrived there while the work couldn't be read (17).
- The old numbers of two files are the teeth that a related job has had them both for. If it never
  had the input properly named, they're the work's, unless this job still has that stage for them.
- A bridge whose scan was misnamed for another of its teeth, and put right, is as good as the
  original in a plain copy, and uncertain in a renumbered one.
- Work that's renumbered in its own job, or in a folder that's followed, is uncertain at best if it
  was outdated under the old numbers.
- WHY gives a related job that was renamed by the first of its names, in name order, that has the
  sighting. That may be a former one.
- A note with the very contents of a work file relates no two jobs, and doesn't show that a related
  job had the work. Otherwise it's remembered like any skipped file, so mill-14.txt that's renamed
  mill-14.nc keeps its first date.
- A design that's passed over still leaves a doubt if a related job had all the same designs, by the
  same names or renumbered with the same extensions, and found that one the newest and its scan
  replaced.
- A properly named copy of a file counts as that file getting its proper name, even if the original
  stays.
- What a file held before it was overwritten under its improper name counts under its proper name
  too, unless those contents have had a proper name of their own.
- A file that gets the very name that other contents had is a replacement, even if those are kept
  under another name. Under any other name, it doesn't replace a file that's only been changed,
  moved or left unread, or that no survey could ever read.
- Contents keep their first date, and count as made when they were first seen, even if they then
  replace a file or are named for other teeth. So a stock design that's copied for a tooth that was
  scanned later is stale until it's changed. Under another stage they're new, since a milling file
  may be a plain copy of its design.
- A tooth's first scan or design didn't arrive late if its contents were there for other teeth.
- A replacement is still one if the job was away, or either file couldn't be read, in between.
- Every file in a job that isn't ignored is read in full at every survey that covers the job, even
  one that's listed as skipped, since it may get a proper name later. A second survey with the same
  MEMORY waits for the first, with or without `--job`.
- A survey that can't be saved prints no report. To recover from a damaged memory, restore
  MEMORY/surveys, or remove it and start again from dates alone.
- A names file is UTF-8, with or without a byte-order mark. Its kinds and `{teeth}` are in lower
  case. Tabs count as spaces, and a rule or a comment may be indented.
- Rules don't apply to what's passed over silently, or to a file that's in no job's folder. They do
  apply to a link or a pipe, so one that's ignored leaves no doubt.
- Several runs that fit `{teeth}` leave a file without clear teeth even if they're the same teeth.
- A file whose stage or teeth change with the rules is listed as a renamed one is: as removed, and
  then as recopied, new or not read. One that's no longer ignored has only just arrived.
- So is a file that an older memory read differently. That's worked out once for all its jobs, by
  the `--numbering` of the first survey that opens it.
- `--job` follows its job's rename, and doubts it by what's remembered of related jobs, as a full
  survey does. A folder that it doesn't open isn't gone, and can still be followed to later.
- If `--job` follows a rename while an unopened folder could be another part of the same job, the
  old name keeps its files, at most until a survey covers that name, and they're never listed as
  removed from it. The folder can go on from the old name, but not from the part that it was beside.
- "No such job" doesn't make a missing MEMORY.
