# Reviews

## 2027-01-07, at 6166520
I ran the built program on real folders, and found five bugs. These gave right answers: odd and
non-UTF-8 names, wrong names for `--job`, dates in 1902 and 2400, links and pipes, folders 300 deep,
a memory that's cut short or linked, the report piped in as a names file, a forgotten `--numbering`,
a scan that's open or replaced during a survey, surveys at once, 2,000 surveys while notes and
ignored files came and went, and 3,000 jobs renamed together. I didn't try denied permissions, since
I ran as root, or a network disk.

Each case begins with a surveyed, ready job A, which has scan-14.stl, design-14.stl and mill-14.nc,
dated five, four and three hours ago.

### Bugs, worst first
**1. A fresh scan passes for later work if "Mill" or "Design" comes earlier in its name.** Add a
fresh scan that's named for its practice, `Mill Street Dental rescan-14.stl`, and run `--job A`.
- Right: stale, redo design, as for README.md's `1042 Rescan #14 (2).ply`, since the teeth follow
  "rescan". At the least it's uncertain, since the name has two stages.
- It did: ready, exit 0, so the mill starts. The file is listed only as new. The same happens with
  an empty names file, and for `Mill Street Dental scans/14.stl`. A new job that has this file and
  no milling file at all is ready too.
- With `Smile Design rescan-14.stl`, it says "redo milling". Mill again from the old design, and
  it's ready, exit 0.

**2. `--job` exits 0 if the job's folder is replaced while it's read.** Add a 3 GB file to A, so
that reading takes a while. Make a folder X outside JOBS, with A's design and milling file and a
fresh scan-14.stl. Start `--job A`, and half a second later run `mv JOBS/A old; mv X JOBS/A`.
- Right: exit 1. NOTES.md says that a file isn't read if it changes during the survey, and replacing
  just A/scan-14.stl at that moment does give "changed during the survey".
- It did: ready, "Nothing has changed since the last survey", exit 0. The next survey says stale.

**3. Giving a folder of CT slices its proper name takes minutes.** Begin with 2,000 different
one-line files in A/scans/14/ct/. Survey ten times, changing A/notes.txt each time. Put 2,000 others
in A/incoming/, and survey. Move that folder to A/scans/14/ct-new, and survey.
- Right: about a second. The same files take 0.6 s if no survey saw them in incoming/.
- It did: 174 s, and `--job B` waited for all of it. With five earlier surveys in place of ten, two
  sets of 500 files take 1.5 s, of 1,000 take 12 s, and of 2,000 take 95 s.

**4. With universal numbers, a copy's number is taken for the tooth.** Add a fresh
`UpperJawScan (2).stl`, and survey, with `--numbering universal` throughout.
- Right: tooth 14 is uncertain, as it is for `UpperJawScan.stl`. NOTES.md says that the teeth end at
  a space and a bracket, so this name has none.
- It did: tooth 14 is ready, beside a fresh scan of its jaw. A crown for tooth 2 appears, and only
  that makes the exit code 1.

**5. `--job` can keep another job's changed file from being listed as changed.** Rename A to A2, and
change its design. Make a new job B with a copy of its scan, and run `--job B`. Rename A2 back to A,
and run a full survey.
- Right: `changed A/design-14.stl`, by rule 16. That's what it lists without the `--job B`, and it
  lists `changed A2/design-14.stl` without the second rename.
- It did: `new A/design-14.stl`, and the two untouched files are "recopied". The mark is right. It's
  the same if A is outside JOBS during the `--job B`.

### Gaps for the owner to decide
These follow the written rules, but could hurt. I saw each one.

Work that shouldn't be milled is ready, with exit code 0:
- A fresh scan is named `prep-14.stl`, and there's no names file. README.md says to read the list of
  skipped files, but nobody does when `--job` starts the mill.
- A is copied to B, and then A gets a fresh scan and is surveyed as stale. B is still ready, with
  the very same milling file.
- A is stale by its dates alone, and its files are copied to B in order, seconds apart.
- A tooth has `design-14-abutment.stl` and `design-14-crown.stl`. After a fresh scan, only the
  abutment and the milling file are redone. The crown's design is passed over as an older version.
- A stale milling file is cut short, as by a broken copy, and so counts as redone.
- The only milling file is an unfinished upload with an unknown ending, `mill-14.nc.filepart`.
- An outdated milling file that was misnamed `design-14.nc` is copied to `mill-14.nc` and removed.
- A fresh scan waits in a folder rescan/ outside JOBS, while the design and milling file are made
  from the old one. The whole folder is then moved into the job, before any survey saw that work.
- Jobs are grouped, as in 2027/1042 and 2027/1043. They count as one job, so one patient's scan
  serves for another's design.

Others:
- A settings file, `mill-14.cfg`, has the same bytes in two patients' jobs. It counts as a milling
  file, so both good crowns turn uncertain. If the first job is gone, the second is taken for its
  rename, and is stale.
- A fresh `scans/12-11-2026/14.stl` is read as teeth 11 and 12. Tooth 14 stays ready, though the
  exit code is 1.
- Each change to a note saves the job's whole list of files again. One job with 1,000 slices and a
  growing log made a memory of 10 MB in 200 surveys.

## 2027-01-07, a second review, at 4a08d17
I looked where the review above didn't, and found six more bugs. These gave right answers: folders
and memories that deny access, files under another program's lease, few file descriptors, a save
that fails, surveys that are killed, odd tolerances, control characters in names, and 30,000 jobs.
I also ran 88,000 surveys among random edits, renames, copies and changes of rules, with and without
`--job`. None crashed, and each gave the same marks again once its files had new dates. I didn't try
a network disk, or files that belong to another user.

Each case begins with the same surveyed, ready job A as above.

### Bugs, worst first
**6. Work is ready if its input was replaced while the work couldn't be read.** Begin a new milling
file, and keep it open: `exec 7> JOBS/A/mill-14.nc; echo half >&7`. Survey, replace design-14.stl,
and survey again. Both say "mill-14.nc is still being written". Three seconds later, finish it by
`echo rest >&7; exec 7>&-`, and run `--job A`.
- Right: uncertain or stale, by rule 1. A survey listed this milling file beside the old design, and
  NOTES.md says that work may be from whatever was there while it couldn't be read yet.
- It did: ready, exit 0, so the mill starts. It's the same for a `mill-14.nc.part` that's finished
  and renamed, and for a design that's open while its scan is replaced, once a milling file is made.
- It's the same with nothing being written. Put in a new milling file dated an hour ago, deny access
  to it, and survey. Put in a new design dated two hours ago, survey, and mend the mode. That's
  ready, exit 0, though it's stale without the two chmods. As root, run the program under
  `setpriv --bounding-set=-dac_override,-dac_read_search --inh-caps=-all`, so that modes apply.

**7. A stale crown is ready in a copy whose tooth number is corrected.** Replace the scan by one
dated four and a half hours ago, and survey: stale. Run `cp -a JOBS/A JOBS/B`, change 14 to 24 in
B's three names, and run `--job B`.
- Right: uncertain, by rule 11, since these are the same three files. NOTES.md says that a related
  job has seen the work if it had those contents for any teeth. Renaming them in A gives uncertain.
- It did: ready, exit 0.

**8. A fresh `scan14v2.stl` is skipped, as naming no stage.** Add it, and run `--job A`.
- Right: uncertain, as for `scan-14v2.stl`, since its tooth has letters stuck to it. It does name a
  stage, for `scan14.stl` makes the crown stale.
- It did: ready, exit 0. It's the same for `rescan14b.stl`, and for `rescan 14.stl` with a no-break
  space (U+00A0) or a wide one (U+3000). With a names file, `scan14v2.stl` does leave a doubt.

**9. Some names lose a tooth without warning.** Give teeth 15 and 16 ready crowns too, and survey.
Add a fresh `rescan-14-thru-16.stl`, and survey.
- Right: all three are stale, as for `rescan-14 thru 16.stl` and `rescan-14-to-16.stl`. At the least
  they're uncertain.
- It did: 15 is ready. Redo 14 and 16, as it says, and `--job A` exits 0. A bridge whose design and
  milling file are named that way stays ready after a fresh scan-15.stl, though the exit code is 1.
- `rescan 14 to16.stl` and `rescan-14-prep15.stl` outdate only 14. NOTES.md says that a name has no
  clear teeth if a tooth has letters stuck to it, and `rescan-14-15prep.stl` has none.

**10. Copying a job that has CT slices makes a full survey take minutes.** In place of A's files,
use a ready bridge for 17-27, with 2,000 different one-line files in A/scans/17-27/ct/, dated as its
scan is. Survey 50 times, changing A/notes.txt each time. Redo the design and the milling file, and
do 50 more such surveys. Run `cp -a JOBS/A JOBS/B`, and survey.
- Right: a few seconds. The survey before the copy took 1.6 s, and `--job A` after it took 1.8 s.
- It did: 248 s, with the right marks. With 1,000 files and twice 60 surveys, it took 57 s. Unlike
  in bug 3, no file gets a proper name.

**11. A note in a gone job can change another job's mark.** Give a job X an example.txt that's a
copy of A's milling file, and survey. Remove X, replace A's scan as in bug 7, rename A to B, and
survey.
- Right: stale, redo design, as it is if the note has any other text. That's rule 10, and NOTES.md
  says that a note with the very contents of a work file relates no two jobs.
- It did: uncertain, check design, and all three files are listed as removed and new.
- A good job can turn stale too. Start with only X, which has that note and its own scan-14.stl,
  and survey. Remove X, survey, add A, and survey. A is stale, though it's ready without the note.

### Gaps for the owner to decide
These follow the written rules, but could hurt. I saw each one.

The exit code is 0, though the mill perhaps shouldn't start:
- A survey sees design-14.stl and a newer design-14-v2.stl. A milling file is made from the second,
  which is rejected and deleted before the next survey. The milling file passes for the first's.
- A fresh scan makes the crown stale, and then a sync or a restored backup puts the old one back.
- The tooth's only real scan is deleted, and a newer `scan-14-bite.stl` is taken for its successor.
  That's so even if the deleted one was a fresh scan that had just made the crown stale.
- A fresh scan is still arriving under rsync's hidden name, `.scan-14.stl.Ab3xZ9`. Or its upload
  fails, and the empty file that a survey listed is cleared away.
- A fresh scan is `rescans/14.stl`, `ScanTooth14.stl` or `ScanUpper.stl`, which are all skipped.
- A fresh scan is `rescan-14.dcm`, under README.md's sample rule `ignore *.dcm`.
- mill-14.nc is overwritten with another patient's mill-36.nc, which the surveys know as that.
- The only "milling file" is `mill/14/Desktop.ini`. Only `desktop.ini` is passed over.
- A job is stale by its dates alone, and its work gets new dates, which changes nothing. It's then
  renamed, and the first survey of the new name is denied access. The next one says ready.
- MEMORY is mistyped. `--job` makes a new one, and passes a stale crown by its dates.
- JOBS and MEMORY are swapped in a full survey. It finds no crown, and writes `surveys` into JOBS.
- `--names` is given twice. The first file is dropped without a word.

Others:
- A file that a system or an editor leaves beside a scan or a note makes a good crown stale:
  `scan-14.stl:Zone.Identifier`, `scans/14/thumbs.db` or `scan-14-notes.txt~`.
- A tooth has two scans, and one is away, being copied again, at the survey that first sees the
  design. It comes back as "recopied", and the crown is stale because its "contents arrived after"
  the design, though a survey saw them before.
- If the report can't be written, as on a full disk, the survey is still saved. The next report says
  "Nothing has changed", so that survey's changes are never listed.
