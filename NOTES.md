# Notes

## Open questions about the spec
- **How are files named?** The spec doesn't say. README.md gives the names that are understood.
  FDI tooth numbers are the default, and `14-16` includes tooth 15.
- **What is a crown that lacks a step?** There are only three marks, so it's uncertain, at the
  missing step, unless something that is there makes it stale.
- **How close is too close to order?** 2 seconds, the coarsest tick of a common disk, unless
  `--tolerance` says otherwise.
- **May a designer vouch for a crown?** The spec has no such thing, so a mark changes only when
  contents do. A step that's redone and gives exactly the same bytes looks like a copy, and leaves
  the mark as it was.

## Rules that must always hold
1. A crown is never marked ready if its scan or design was replaced after its milling file was
   seen, whatever the dates say.
2. A bridge is stale if the scan of any one of its teeth is replaced.
3. A new date on unchanged contents never makes work stale, and never makes stale work ready.
4. Future dates, or times too close to order, give uncertain, unless an earlier survey settles it.
5. The step that I'm told to redo is the earliest one that's known to be out of date.
6. A crown is never marked ready if one of its files is missing or couldn't be read.
7. A survey never changes my job folders, and never loses what earlier surveys saw, even if it's
   killed or runs beside another.
