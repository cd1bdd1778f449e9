# Notes

## Open questions about the spec
None.

## Rules that must always hold
1. The monitor never moves, alters or locks my files.
2. Nothing is called stuck unless its wait is unusual for its stage or passes my limit, and I'm told
   which.
3. A folder that can't be read never looks emptied: its files stay, and none counts as having left.
   Nor do an unmounted disk's files, within the limits that README.md gives.
4. A wait is never overstated. If the monitor didn't see a file arrive, it says "at least", and
   doesn't learn the stage's typical wait from that file. The exception is a new file that's taken for
   an old one, as when it's written over it, or remade between two readings with the same inode and
   stem. README.md gives the limits.
5. The counts add up: a stage's backlog is what was there at the start, plus arrivals, less
   departures.
6. A journey isn't a guess. If a name could belong to several files, I'm told so. README.md gives
   the limits.
7. A file that only changes its extension within a folder is one file with one wait, unless either
   name matches `--ignore`. README.md gives the limits.
8. A file that really leaves is counted once, and a new file never inherits the wait of one that was
   seen to leave. The exception in rule 4 isn't seen to leave, or counted.
9. Files merely leaving never make a folder unreadable.
10. A step across more than ten unseen minutes is never shown as sure.
11. Find lists every remembered file that matches, once, and nothing else, and its totals are those
    of its rows.
12. Find is never surer than the other pages about a wait, a stuck file, a doubt or an unreadable
    folder.
13. Searching changes nothing that's counted, learned or remembered.
14. No file is in a backlog, or called stuck, under a name that matches `--ignore`.
15. A file whose name matches no `--ignore` pattern is never ignored.
16. Without `--ignore`, nothing is ignored, and no page speaks of ignored files.
17. A step or a doubt only links files with a stem in common. A journey's earlier names count.
18. One call that never answers doesn't stop a healthy folder from being read again.
19. A file that may have got through under a doubt never looks simply lost. README.md lists the ways
    that one can with no doubt.

## Other rules
- Hidden files are those whose names begin with a dot. An open stage says how many of those and of
  subfolders it leaves out.
- More than two intervals and ten seconds between readings is a gap, as after Ctrl-Z or when the
  machine has slept. A folder with no reading for that long shows as unreadable, so a very slow one
  needs a longer `--every`.
- What comes or goes during a gap counts in the totals, but not in the rates or the typical wait.
- A file in an unreadable folder stays stuck if it was, but its wait doesn't grow.
- On a disk that isn't yet believed, a file that's renamed or replaced counts as one that has come or
  gone. One that only grows doesn't, and nor does a hidden file or a subfolder.
- Any change of disk is a gap.
- A folder is unreadable if all three looks of a reading list the same name, and no lookup finds it.
  A name that's remade and taken three times in that moment looks the same. A hidden name only
  counts if nothing else is found.
- A folder that's missing at the start isn't an error. Its first reading counts as its start.
- A name holds a new file when its inode has changed, and so has its size, its modification time or
  its status-change time. If only the inode has, it's taken that a network disk has renumbered it.
- A file that's renamed over another keeps its own wait, and the other counts as having left.
- A file that leaves during a reading may still be in that reading. It's gone from the next.
- Links, pipes and sockets count as files. A link isn't followed, and each hard link is a file.
- A timed wait is halfway between the least and the most that the readings allow.
- A jam's waits count towards the norm once its files leave. So if they're over a quarter of the
  last 200, the bar for "unusual" stays high until they've aged out. The operator's limit doesn't
  move.
- A journey only goes forward. A file that's sent back to an earlier stage starts a new one.
- A doubt first names any file of the arrival's own name that went on under another. Then come those
  with the arrival's longer stem, so for orders.eu.zip, orders.eu.csv is before orders.csv. Within a
  stem, those that have left come first.
- "It may have become" counts every arrival that may come from the file, and gives the first three
  names. It stays after the doubt has ended for later runs.
- If a file had already left when an arrival with no source named it, it takes no next step. Should it
  turn up while the doubt lasts, that's another journey, which says that it may come from it.
- A file whose next step was in doubt is named as a possible source until ten minutes after it left.
  If it was only in doubt because of earlier files, that ends when their ten minutes do.
- Namesakes that are in one folder together aren't going through alone, so their doubt is a new one.
- Time out of sight runs from the scan that finds the source gone to the one that finds the arrival.
  If the source left during a gap, or its folder can't be read, it runs from when it was last seen.
- Files that are there at the start aren't joined to namesakes in earlier stages.
- The journey of a file that's in no folder is kept for ten minutes, and after that while it's among
  the latest 10,000.
- Rates cover the last 150 intervals, and each bar of a graph is the peak of five.
- Nothing is saved, so each run learns afresh.
- Any `--limit` replaces the demo's own 30s limit on convert.
- In Find, each change of the text selects the first row, and so does the Enter that ends the typing.
  The keys that move through the list do nothing until then. ← and → never choose a stage there.
- If the selected row goes and its journey has others, the selection takes the next one along the
  pipeline, or else the furthest. If a rename stops it matching, the selection keeps its place.
- Opening a journey from Find selects the row's stage, and ←, → and `n` go on from that file as they
  do from any journey. Opening a stage in any way closes Find.
- Find gives no totals for a stage that hasn't been read yet.
- An ignored file that's renamed to a name that matches no pattern, as from a.csv.part to a.csv,
  arrives then, even if it was there at the start. Its wait has none of the time that it was ignored.
- Each folder decides afresh. A counted file that reaches the next under a matching name is ignored
  there, so its journey shows only that it left.
- A name that matches `--ignore` and that no lookup finds makes its folder unreadable as any other
  does, since it may be a counted file's.
- In the rules for believing another disk, an ignored file is a file like any other, so `--ignore`
  never changes whether a folder can be read.
