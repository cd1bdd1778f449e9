# Notes

## Rules that must always hold
README.md gives the limits of rules 3, 4, 5, 7 and 8.

1. The monitor never moves, alters or locks my files.
2. Nothing is called stuck unless its wait is unusual for its stage or passes my limit, and I'm told
   which.
3. A folder that can't be read, or whose disk is unmounted, never looks emptied: its files stay, and
   none counts as having left. Neither files merely leaving nor one call that never answers keeps a
   healthy folder from being read.
4. A wait is never overstated, and a new file never inherits the wait of one that was seen to leave.
   If the monitor didn't see a file arrive, it says "at least", and doesn't learn the stage's typical
   wait from that file. The exception is a new file that's taken for an old one that wasn't seen to
   leave, as when it's written over it, or remade between two readings with the same inode and stem.
5. A file that only changes its extension within a folder is one file with one wait, unless either
   name matches `--ignore`.
6. The counts add up: a stage's backlog is what was there at the start, plus arrivals, less
   departures. A file that really leaves is counted once, apart from the old one in rule 4's exception.
7. A journey isn't a guess. If a name could belong to several files, I'm told so, and a step across
   more than ten unseen minutes is never shown as sure.
8. A file that may have got through under a doubt never looks simply lost.
9. A step or a doubt only links files with a stem in common. A journey's earlier names count.
10. Find lists every remembered file that matches, once, and nothing else, and its totals are those
    of its rows. It's never surer than the other pages about a wait, a stuck file, a doubt or an
    unreadable folder.
11. Searching changes nothing that's counted, learned or remembered.
12. A file is ignored just when its name matches an `--ignore` pattern, and it's never in a backlog or
    called stuck under that name. With no pattern, no page speaks of ignored files.

## Other rules

### Readings
- Hidden files are those whose names begin with a dot. An open stage says how many of those and of
  subfolders it leaves out.
- Links, pipes and sockets count as files. A link isn't followed, and each hard link is a file.
- A folder that's missing at the start isn't an error. Its first reading counts as its start.
- A folder with no reading for two intervals and ten seconds shows as unreadable, so a very slow one
  needs a longer `--every`.
- A folder is unreadable if all three looks of a reading list the same name, even an ignored one, and
  no lookup finds it. A name that's remade and taken three times in that moment looks the same. A
  hidden name only counts if nothing else is found.
- A file that leaves during a reading may still be in that reading. It's gone from the next.
- On a disk that isn't yet believed, a file that's renamed or replaced counts as one that has come or
  gone. One that only grows doesn't, and nor does a hidden file or a subfolder.

### Waits and counts
- What comes or goes during a gap counts in the totals, but not in the rates.
- A file in an unreadable folder stays stuck if it was, but its wait doesn't grow.
- A name holds a new file when its inode has changed, and so has its size, its modification time or
  its status-change time. If only the inode has, it's taken that a network disk has renumbered it.
- A file that's renamed over another keeps its own wait, and the other counts as having left.
- A timed wait is halfway between the least and the most that the readings allow.
- A jam's waits count towards the norm once its files leave. So if they're over a quarter of the
  last 200, the bar for "unusual" stays high until they've aged out. The operator's limit doesn't
  move.
- Rates cover the last 150 intervals, and each bar of a graph is the peak of five.
- Nothing is saved, so each run learns afresh.
- Any `--limit` replaces the demo's own 30s limit on convert.

### Journeys
- A journey only goes forward. A file that's sent back to an earlier stage starts a new one.
- Files that are there at the start aren't joined to namesakes in earlier stages.
- A counted file that reaches the next folder under a name that matches `--ignore` is ignored there,
  so its journey shows only that it left.
- Time out of sight runs from the scan that finds the source gone to the one that finds the arrival.
  If the source left during a gap, or its folder can't be read, it runs from when it was last seen.
- Once its file has been in no folder for ten minutes, a journey is kept while it's among the latest
  10,000 such journeys.

### Doubts
- A doubt first names any file of the arrival's own name that went on under another. Then come those
  with the arrival's longer stem, so for orders.eu.zip, orders.eu.csv is before orders.csv. Within a
  stem, those that have left come first.
- "It may have become" counts every arrival that may come from the file, and gives the first three
  names. It stays after the doubt has ended for later runs.
- If a file had already left when an arrival with no source named it, it takes no next step. Should it
  turn up while the doubt lasts, that's another journey, which says that it may come from it.
- A file whose next step was in doubt is named as a possible source until ten minutes after it left.
  If it was only in doubt because of earlier files, that ends when their ten minutes do.
- Namesakes that are in one folder together aren't going through alone, so their doubt is a new one.

### Find
- Each change of the text selects the first row, and so does the Enter that ends the typing. The keys
  that move through the list do nothing until then. ← and → never choose a stage there.
- If the selected row goes and its journey has others, the selection takes the next one along the
  pipeline, or else the furthest. If a rename stops it matching, the selection keeps its place.
- Opening a journey from Find selects the row's stage, and ←, → and `n` go on from that file as they
  do from any journey. Opening a stage in any way closes Find.
- Find gives no totals for a stage that hasn't been read yet.
