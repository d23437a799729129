# Reviews

## 2027-01-07, at 6166520
I ran the built program on real folders, and found five bugs. These gave right answers: odd and
non-UTF-8 names, wrong names for `--job`, dates in 1902 and 2400, links and pipes, folders 300 deep,
a memory that's cut short or linked, the report piped in as a names file, a forgotten `--numbering`,
a scan that's open or replaced during a survey, surveys at once, 2,000 surveys while notes and
ignored files came and went, and 3,000 jobs renamed together. I didn't try denied permissions, since
I ran as root, or a network disk.

Each case begins with a surveyed, ready job A, which has scan-14.stl, design-14.stl and mill-14.nc,
dated five, four and three hours ago.

### Bugs, worst first
**1. A fresh scan passes for later work if "Mill" or "Design" comes earlier in its name.** Add a
fresh scan that's named for its practice, `Mill Street Dental rescan-14.stl`, and run `--job A`.
- Right: stale, redo design, as for README.md's `1042 Rescan #14 (2).ply`, since the teeth follow
  "rescan". At the least it's uncertain, since the name has two stages.
- It did: ready, exit 0, so the mill starts. The file is listed only as new. The same happens with
  an empty names file, and for `Mill Street Dental scans/14.stl`. A new job that has this file and
  no milling file at all is ready too.
- With `Smile Design rescan-14.stl`, it says "redo milling". Mill again from the old design, and
  it's ready, exit 0.

**2. `--job` exits 0 if the job's folder is replaced while it's read.** Add a 3 GB file to A, so
that reading takes a while. Make a folder X outside JOBS, with A's design and milling file and a
fresh scan-14.stl. Start `--job A`, and half a second later run `mv JOBS/A old; mv X JOBS/A`.
- Right: exit 1. NOTES.md says that a file isn't read if it changes during the survey, and replacing
  just A/scan-14.stl at that moment does give "changed during the survey".
- It did: ready, "Nothing has changed since the last survey", exit 0. The next survey says stale.

**3. Giving a folder of CT slices its proper name takes minutes.** Begin with 2,000 different
one-line files in A/scans/14/ct/. Survey ten times, changing A/notes.txt each time. Put 2,000 others
in A/incoming/, and survey. Move that folder to A/scans/14/ct-new, and survey.
- Right: about a second. The same files take 0.6 s if no survey saw them in incoming/.
- It did: 174 s, and `--job B` waited for all of it. With five earlier surveys in place of ten, two
  sets of 500 files take 1.5 s, of 1,000 take 12 s, and of 2,000 take 95 s.

**4. With universal numbers, a copy's number is taken for the tooth.** Add a fresh
`UpperJawScan (2).stl`, and survey, with `--numbering universal` throughout.
- Right: tooth 14 is uncertain, as it is for `UpperJawScan.stl`. NOTES.md says that the teeth end at
  a space and a bracket, so this name has none.
- It did: tooth 14 is ready, beside a fresh scan of its jaw. A crown for tooth 2 appears, and only
  that makes the exit code 1.

**5. `--job` can keep another job's changed file from being listed as changed.** Rename A to A2, and
change its design. Make a new job B with a copy of its scan, and run `--job B`. Rename A2 back to A,
and run a full survey.
- Right: `changed A/design-14.stl`, by rule 16. That's what it lists without the `--job B`, and it
  lists `changed A2/design-14.stl` without the second rename.
- It did: `new A/design-14.stl`, and the two untouched files are "recopied". The mark is right. It's
  the same if A is outside JOBS during the `--job B`.

### Gaps for the owner to decide
These follow the written rules, but could hurt. I saw each one.

Work that shouldn't be milled is ready, with exit code 0:
- A fresh scan is named `prep-14.stl`, and there's no names file. README.md says to read the list of
  skipped files, but nobody does when `--job` starts the mill.
- A is copied to B, and then A gets a fresh scan and is surveyed as stale. B is still ready, with
  the very same milling file.
- A is stale by its dates alone, and its files are copied to B in order, seconds apart.
- A tooth has `design-14-abutment.stl` and `design-14-crown.stl`. After a fresh scan, only the
  abutment and the milling file are redone. The crown's design is passed over as an older version.
- A stale milling file is cut short, as by a broken copy, and so counts as redone.
- The only milling file is an unfinished upload with an unknown ending, `mill-14.nc.filepart`.
- An outdated milling file that was misnamed `design-14.nc` is copied to `mill-14.nc` and removed.
- A fresh scan waits in a folder rescan/ outside JOBS, while the design and milling file are made
  from the old one. The whole folder is then moved into the job, before any survey saw that work.
- Jobs are grouped, as in 2027/1042 and 2027/1043. They count as one job, so one patient's scan
  serves for another's design.

Others:
- A settings file, `mill-14.cfg`, has the same bytes in two patients' jobs. It counts as a milling
  file, so both good crowns turn uncertain. If the first job is gone, the second is taken for its
  rename, and is stale.
- A fresh `scans/12-11-2026/14.stl` is read as teeth 11 and 12. Tooth 14 stays ready, though the
  exit code is 1.
- Each change to a note saves the job's whole list of files again. One job with 1,000 slices and a
  growing log made a memory of 10 MB in 200 surveys.
