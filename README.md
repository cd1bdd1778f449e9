# spoolmon

Shows where files are sitting in a pipeline of spool folders. Each folder gets a column with its
backlog, arrivals, departures, typical wait and a graph, worked out from repeated scans.

    stet build                  # writes the program to tmp/main

    tmp/main --demo             # a pretend pipeline, whose first jam comes after 25 seconds
    tmp/main inbox work done    # your own folders, in order
    tmp/main inbox work done --every 5s --limit 10m --limit inbox=90s --limit done=none

It scans every 2 seconds unless you give `--every`. A `--limit` is for every stage, or for the one
that you name or number.

| Key | What it does |
|-|-|
| ← → | Choose a stage |
| Enter, or 1 to 9 | Open a stage, and list its files |
| ↑ ↓, then Enter | Show a file's journey so far |
| s, r | Sort by wait, name or size, and reverse the order |
| n | Jump to the next stuck file |
| Esc, ?, q | Go back, explain the marks, quit |

## Reading the screen
- **Stuck** always comes with its reason. *Over limit* means longer than your `--limit`. *Unusual*
  means over three times as long as three in four of the stage's last 200 timed files waited. Until
  ten have been timed, the stage is *learning*, and only your limit applies.
- **Waits** are what the monitor has seen, and never come from a file's timestamps. `≥5m` means that
  it didn't see the file arrive. The typical wait is the median for files seen both to come and go.
  A file that comes and goes between two scans isn't seen at all.
- **CAN'T READ** keeps a stage's last known files on the screen, and puts `?` in its graph.
- **Journeys** follow a name without its extensions, so a.csv may become a.json and then a.json.gz,
  while orders.eu.csv and orders.us.csv stay apart. An exact name is preferred, and so is a file
  that has left over one that's still there. If that doesn't settle it, the journey says which
  files it may belong with.

Subfolders and hidden files aren't counted. NOTES.md has the finer rules.

## What's proved
- The program's only calls on files list a folder or look up its details, so it can't open, move,
  alter or lock a file. The compiler checks this, and the runtime also denies any write.
- A listing that fails is never taken for a good one. A stage without a good listing keeps its files
  and their waits, and counts no departure.
- A stage's backlog equals what was there at the start, plus arrivals, less departures.
- A wait is stuck exactly when it's over the limit or unusual, and the verdict says which. An
  unusual one is over three times as long as three in four of at least ten recorded waits. Choosing
  which waits to record is only tested.
- A new file's wait starts at the reading that finds it. One that's found by the first reading, or
  just after a failed one, is never recorded as having been seen to arrive.

## What's only tested
Journeys and ambiguous names, the typical wait, rates and graphs, spotting a hung or unmounted disk,
the command line, the demo, and all that's drawn, including the `≥` marks and the reasons. Waits are
compared with a model that knows when each file really came. Two scripts run the built program on
real folders, one of them with 50,000 files, which take about 140 MB. Indexes and arithmetic are
checked at run time.
