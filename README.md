# spoolmon

Shows where files are sitting in a pipeline of spool folders. Each folder gets a column with its
backlog, arrivals, departures, typical wait and a graph, worked out from repeated scans.

    stet build                  # writes the program to tmp/main

    tmp/main --demo             # a pretend pipeline, whose first jam comes after 25 seconds
    tmp/main inbox work done    # your own folders, in order
    tmp/main inbox work done --every 5s --limit 10m --limit inbox=90s --limit done=none

It scans every 2 seconds unless you give `--every`. A `--limit` is for every stage, or for the one
that you name or number.

| Key | What it does |
|-|-|
| ← → | Choose a stage |
| Enter, or 1 to 9 | Open a stage, and list its files |
| ↑ ↓, then Enter | Show a file's journey so far |
| s, r | Sort by wait, name or size, and reverse the order |
| n | Jump to the next stuck file |
| Esc, ?, q | Go back, explain the marks, quit |

## Reading the screen
- **Stuck** always comes with its reason. *Over limit* means longer than your `--limit`. *Unusual*
  means over three times as long as three in four of the stage's last 200 timed files waited. Until
  ten have been timed, the stage is *learning*, and only your limit applies.
- **Waits** are what the monitor has seen, and never come from a file's timestamps. `≥5m` means that
  it didn't see the file arrive. The typical wait is the median for files seen both to come and go.
  A file that comes and goes between two scans isn't seen at all.
- **CAN'T READ** keeps a stage's last known files on the screen, and puts `?` in its graph.
- **Journeys** follow a name without its extensions, so a.csv may become a.json and then a.json.gz,
  while orders.eu.csv and orders.us.csv stay apart. An exact name is preferred, and so is a file
  that has left over one that's still there. If that doesn't settle it, the journey says which
  files it may belong with.

Subfolders and hidden files aren't counted. NOTES.md has the finer rules.

## Renamed files
A file that's renamed in its folder, as from a.csv to a.csv.working, keeps its wait, its `≥`, its
stuck reason and its journey, and is neither a departure nor an arrival. That holds even if it's
renamed in the middle of a scan, or while the folder can't be read.

The rule is that **a file with the same inode and stem as one in the last scan is the same file.**
The stem is the name without its extensions, as for journeys. The rule has these limits:
- A file that's deleted and remade between two scans, with the same inode and the same name or stem,
  goes on waiting. **That can show a false "stuck".** Once a scan has found it gone, a new file
  always starts from zero.
- These count as a departure and an arrival, so the wait starts again:
  - A rename that changes the stem or the inode. That includes adding an unusual ending to an
    unusual extension, as in a.log.claimed, though a.log.working and a.csv.claimed are followed.
  - A file that's both written to and renamed between two scans, if another file had its new name or
    has taken its old one. That looks just like a new file with a reused inode.
- A rename may be missed if files of that stem come, go or are renamed more than once while the
  folder is being read. A reading of 5,000 files takes about 30 ms.

## What's proved
- The program's only calls on files open or list a folder, or look up details, so it can't open,
  move, alter or lock a file. The compiler checks this, and the runtime also denies any write.
- A listing is never taken for a good one if any part of it fails. A stage without a good listing
  keeps its files and their waits, and counts no departure.
- A stage's backlog equals what was there at the start, plus arrivals, less departures.
- A wait is stuck exactly when it's over the limit or unusual, and the verdict says which. An
  unusual one is over three times as long as three in four of at least ten recorded waits. Choosing
  which waits to record is only tested.
- A new file's wait starts at the reading that finds it. One that's found by the first reading, or
  just after a failed one, is never recorded as having been seen to arrive.
- A file that's taken for a renamed one keeps that one's start, and whether it was seen to arrive.
  It has the same inode and stem, and the old name no longer has that inode. Finding every rename,
  and working out a stem, are only tested.

## What's only tested
Reading a folder while it changes, journeys and ambiguous names, the typical wait, rates and graphs,
spotting a hung or unmounted disk, the command line, the demo, and all that's drawn, including the
`≥` marks and the reasons. Waits are compared with a model that knows when each file really came,
and renames with one whose worker acts in the middle of each call on the disk. Three scripts run the
built program on real folders. One renames 1,000 of 5,000 files as it scans, and one has 50,000
files, which take about 140 MB. Indexes and arithmetic are checked at run time.
