# Notes

## Open questions about the spec
- **Is a subfolder a batch?** The spec speaks only of files, and stages are often nested in one
  another, so subfolders aren't counted. Nor are names that begin with a dot, which are usually
  markers or unfinished uploads. An open stage says how many names it leaves out.
- **Is the last folder a queue or an archive?** It's treated like any other stage. For an archive,
  turn its limit off, as in `--limit done=none`.

## Rules that must always hold
1. The monitor never moves, alters or locks my files.
2. Nothing is called stuck unless its wait is unusual for its stage or passes my limit, and I'm told
   which.
3. A folder that can't be read never looks emptied: its files stay, and none counts as having left.
4. A wait is never overstated. If the monitor didn't see a file arrive, it says "at least", and
   doesn't learn the stage's typical wait from that file.
5. The counts add up: a stage's backlog is what was there at the start, plus arrivals, less
   departures.
6. A journey isn't a guess. If a name could belong to several files, I'm told so.
