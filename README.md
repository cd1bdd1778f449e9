# spoolmon

spoolmon is for the operator of a pipeline that passes files from one spool folder to the next. When a
batch is late, it shows where that batch is sitting, and whether it's stuck. It fills the terminal
with a column for each folder, or *stage*, and works out the figures from repeated scans. It never
opens, moves, alters or locks a file.

## Try it
Run these commands in the project's folder. They build the program, make a pipeline of two folders,
and leave a file in the first one, where nothing should wait for over five seconds.

    stet build
    mkdir -p tmp/try/inbox tmp/try/done
    touch tmp/try/inbox/orders.csv
    tmp/main tmp/try/inbox tmp/try/done --limit inbox=5s

After about six seconds, the inbox column says that the file is stuck, and why. Some rows are left out
here. The wait has a `≥` because the file was there before the monitor started.

    ╭ ▶ 1 inbox ─────────────────╮╭ 2 done ────────────────────╮
    │1 STUCK                     ││learning 0/10               │
    │1 over limit                ││                            │
    │backlog                    1││backlog                    0│
    │limit                     5s││limit                   none│
    │longest waiting             ││longest waiting             │
    │orders.csv               ≥6s││                            │
    ╰────────────────────────────╯╰────────────────────────────╯

Press `n` to jump to the stuck file, and then Enter to see its *journey*, which says "STUCK, over
limit. Your limit is 5s." Now do the worker's job from another terminal:

    mv tmp/try/inbox/orders.csv tmp/try/done/orders.json

The journey goes on to "2 done: orders.json", and nothing is stuck any more. Press `q` to quit. For a
busier picture, `tmp/main --demo` shows a pretend pipeline, whose first jam comes after 25 seconds.

## Watch your own pipeline
Give the folders in order, with any of these options.

| Option | What it does |
|-|-|
| `--every 5s` | Sets the time between scans, which is otherwise 2 seconds. |
| `--limit 10m` | Calls a longer wait stuck, in every stage. |
| `--limit inbox=90s`, `--limit 3=none` | Sets or lifts the limit of the one stage that you name or number. |
| `--ignore '*.md5'` | Leaves out files that aren't work, in every stage. It can be repeated. |

| Key | What it does |
|-|-|
| ← → | Chooses a stage. |
| Enter, or 1 to 9 | Opens a stage, and lists its files. |
| ↑ ↓, then Enter | Shows a file's journey so far. |
| s, r | Sorts by wait, name or size, or reverses the order. |
| n | Jumps to the next stuck file. |
| / | Finds files by part of a name, in every stage. |
| Esc, ?, q | Goes back, explains the marks, or quits. |

### Reading the screen
- **Stuck** always comes with its reason. *Over limit* means longer than your `--limit`. *Unusual*
  means over three times as long as three in four of the stage's last 200 timed files waited. A file
  is *timed* if it was seen both to come and to go. Until ten have been, the stage is *learning*, and
  only your limit applies.
- **Waits** are what the monitor has seen, and never come from a file's timestamps. `≥5m` means that
  it didn't see the file arrive. The typical wait is the median of the timed files.
- **CAN'T READ** keeps a stage's last known files on the screen, and puts `?` in its graph.
- **A journey** follows a name without its extensions, which is its *stem*. So a.csv may become a.json
  and then a.json.gz, while orders.eu.csv and orders.us.csv stay apart. A line that begins with `?` is
  a *doubt*, such as that the file may come from one of several.
- **A renamed file,** such as a.csv that becomes a.csv.working in the same folder, keeps its wait, its
  stuck reason and its journey. It's neither a departure nor an arrival.

### Finding a batch
Press `/` on any page, and type part of a name, such as 0412. A to Z match in either case, `*` stands
for any run of characters or none, and all else stands for itself. The name at any step of a journey
counts, so a.csv finds what's now a.json. The rows follow each key and each scan.

Every printable key is text until Enter ends the typing, and `/` resumes it. After that, ↑ and ↓
choose a row, `n` selects the next stuck one, and Enter opens its journey, from which Esc comes back.
On the Find page, Esc shows the overview.

A file has a row for each stage that holds it. If none does, it has one at the furthest that it
reached, and counts there as **left**. `left ≥5m ago` means that it went during a gap in the scans.
**?** marks a row whose journey shows a doubt, and **unread** one whose folder can't be read. Above the
rows, each stage has its totals, and says if it can't be read or hasn't been yet.

### Ignoring files
An `--ignore` pattern is written as in Find, but has to match the whole name. It can't be empty or
have a `/`. Put it in quotes, so that your shell doesn't expand it.

Under a matching name, a file is in no figure, graph, list, journey or doubt, and Find doesn't search
it. An open stage says how many it ignored at its last good reading. Hidden files and subfolders keep
their own line, even if they match.
- A counted file that's renamed to a matching name, as from a.csv to a.csv.done, leaves then. It's
  counted and timed like any departure, and its journey can go on.
- An ignored file that's renamed to a name that doesn't match, as from a.csv.part to a.csv, arrives
  then, with a new wait and a new journey, even if it was counted before.
- **Don't ignore a name that marks work in progress,** such as `*.working`. A batch would leave as
  soon as a worker claimed it, so it would never be called stuck if that worker hung.

## What's proved, and what's only tested
The compiler checks a proved rule for every input. A tested rule has only been tried on examples and
on random cases. `stet prove --list-claims` lists the exact claims.

| Topic | Proved | Only tested |
|-|-|-|
| Your files | The program can only open or list a folder, and look up a file's details. | |
| Readings | A good reading had no failed listing or lookup. It has every unhidden file that was there throughout, and only files that were found. | A healthy folder gives a good reading, even after a hang. **An unmounted disk doesn't look emptied.** A file that's renamed meanwhile is listed once. |
| Counts | An unreadable folder loses no file. A backlog is what was there at the start, plus arrivals, less departures. | The rates and the graphs are right. |
| Waits | A wait is never overstated, and has `≥` unless the arrival was seen. The typical wait is the median of the last 200 timed files. | A reading's times are right, even if the machine sleeps. A time is rounded down. |
| Renames | A recognized rename keeps the wait, and needs the same inode and a stem in common. | Renames are recognized. Stems and endings are worked out rightly. |
| Stuck files | A file is stuck just when its wait is over the limit or unusual, and the reason says which. The totals agree, and `n` skips none. | The rows are in the right order. |
| Ignoring | A file is ignored just when its name matches, and is never counted under that name. | Names are matched rightly. Ignored files stay out of the rates, graphs, journeys and Find. |
| Journeys | When some arrivals are compared with earlier files, no file is chosen as the source of two. An arrival that could be another of those files gets a doubt, unless exact names settle it. | **A journey is right,** and only links files with a stem in common. That includes finding the files to compare, choosing the source, keeping the journeys, and showing and ending doubts. |
| Find | It lists the remembered journeys that match, and no others, with the right totals and stuck reasons. The selection stays with its journey, and `n` skips no stuck row. | Names are matched rightly, after each key and scan. The rows' order, waits and marks are right, and so are the warnings. |

Three gaps apply to the whole table:
- The proofs are about what the monitor works out. Passing it the options, each folder's reading and
  your keys is only tested, and so are the demo and all that's drawn.
- A new file can be mistaken for an old one, as "Renamed files" explains below. It then has the old
  one's wait, which is too long, and the rules treat the two as one file.
- Crashes aren't ruled out. Indexes, arithmetic, and that every file has a journey are checked as the
  program runs.

The tests compare the monitor with models that know what really happens to each file, through renames,
reused inodes, changes of disk, and failed, slow and late readings. Eight scripts run the built program
on real folders of up to 50,000 files. The one that hangs each system call in turn only runs on x86-64
Linux. No test uses a real unmount or a real network disk.

## Limits
These are the ways that the monitor can miss something or mislead you. NOTES.md has the finer rules.

### Scans and waits
- A file that comes and goes between two scans isn't seen at all.
- Subfolders and hidden files aren't counted, but a link to a subfolder is, and can get stuck.
- The last folder is a queue like any other. `--limit done=none` lifts its limit, but no option turns
  *unusual* off. So once ten files have come and gone in an archive, as when an index keeps being
  replaced, **all its old files can be called stuck.** Ignore such a file.
- A file only counts as seen to arrive or to leave if the reading before was good, of the same disk,
  and within two intervals and ten seconds. Anything else is a *gap*.
- A timed wait is off by at most half the time between the two readings around its arrival, plus half
  of that around its departure. That's about one interval when the scans keep their pace.

### Slow and hung disks
- If any part of a reading gives no answer for 30 seconds, it's given up and the folder is asked again.
  Each file's lookup has its own 30 seconds, so a large folder's may take longer in all. But a listing
  of the names counts as one answer, so **a folder that takes over 30 seconds to list can't be read.**
- A folder whose listings keep hanging costs one more thread and one more open descriptor every 30
  seconds.
- One reading may list its folder up to three times, since files move meanwhile. It fails with "can't
  look up files" if a name is listed every time and no lookup finds it.

### Unmounted disks
A folder that's on another disk than at its last good reading may be a bare mount point. So it shows
CAN'T READ, with its last known files, until it holds a file and one of these is true:
- The stage has no last known files.
- It holds a file with the name of one of those.
- A file has come or gone there since the folder turned up on that disk.

A return to the disk of the last good reading is believed at once. Ignored files count as files here,
and as last known ones. The rule has these limits:
- A write to a bare mount point that adds or removes a file, or a namesake there of a last known
  file, gets it believed. **The unmounted disk's files then count as having left,** and when that disk
  comes back, it counts as a new one.
- A real new disk may be unreadable until something moves there.
- A disk that both goes and returns in the course of one reading isn't seen to change.

### Stems
An unfamiliar ending may or may not be an extension, so a.docx has the stems a and a.docx, and
orders.eu.zip has orders and orders.eu. A name's last extension may be changed, added or dropped. One
further in may not be followed, as from a.docx.asc to a.pdf.asc, or b.docx.pdf to b.pdf. An extension
is up to ten letters, or up to four letters and digits, so 1234, sha256 and in_progress are part of the
name.

A step or a doubt only links files with a stem in common. The names that a file had before count too,
so orders.eu.zip may become orders.eu.csv and then orders.zip.

### Renamed files
**A file with the same inode and a stem in common with one in the last scan is the same file,** even
if it's renamed in the middle of a scan, or while the folder can't be read. But if each name has an
unfamiliar ending that the other lacks, as invoice.acme.zip and invoice.bigco.zip do, the modification
time has to be unchanged too. The rule has these limits:
- A file that's deleted and remade between two scans, with the same inode and a name that meets the
  rule, goes on waiting. **That can show a false "stuck".** Once a scan has found it gone, a new file
  always starts from zero.
- A file that's written over in place, as by `cp`, goes on waiting, so **a new delivery can look stuck.**
- On a disk that keeps no status-change time, so does a copy with the same name, size and
  modification time, since that's how a file looks when a network disk has renumbered it.
- These count as a departure and an arrival, so the wait starts again:
  - A rename that changes the inode, or leaves no stem in common, as from a.csv to a.csv.1234.
  - A rename to a name that matches `--ignore`, and back again after a scan.
  - A file that's both written to and renamed between two scans, if another file had its new name or
    has taken its old one. That looks just like a new file with a reused inode.
  - A file that's both written to and renamed from one unfamiliar ending to another, as from a.new to
    a.cur, between two scans.
- A rename may be missed if files of that stem come, go or are renamed more than once while the
  folder is being read. A reading of 5,000 files takes about 30 ms.

### Doubts
- If a file could be one of several, an exact name is preferred, and so is a file that has left over
  one that's still there. If that doesn't settle it, a new journey starts. Either way the journey
  names the other files that it may come from, unless just one had exactly its name. A name that
  several of them have is given once, as in "export.csv (3 files)".
- Once one of those files has left, and while it has no next step, its own journey says what it may
  have become. So it doesn't look lost, whether it's deleted before its output is written or after.
- A file's next step may really be its log, as when b1.log reaches done before b1.csv does. That step
  stays. But an arrival with exactly the file's name says that it may come from it, unless its journey
  already goes back to that name. This holds while the file is there, and for ten minutes after it left.
- Once the files that were first in doubt have been gone for over ten minutes, a run that goes through
  alone shows no doubt.
- If a source had been out of sight for over ten minutes, the link is kept, since a slow worker looks
  the same. But the next step says "? Out of sight for 11m, so this may be another file."

### Wrong journeys
Names are all that it goes by, so among files with one stem, **a step can be wrong** and show no doubt if:
- The file wasn't seen in an earlier stage, or was ignored there, or was seen in a later one first,
  and a namesake was seen. So **a stuck invoice.acme.zip looks delivered** if invoice.bigco.zip gets
  through its folder between two scans.
- Its extension changed to give it exactly the name of another file in an earlier stage.
- It, or a file that it was in doubt with, turns up more than ten minutes after it left.
- An earlier run is still with a worker when a doubt ends. A worker that's always one run behind
  looks just like one that has lost a file.
- It met one of the limits on renamed files.

**A file that got through can look lost,** with no doubt and "not seen here yet", if:
- Its new name has no stem in common with the old.
- It was replaced in its folder by another file, as by gzip, and that one went on.
- It was written over a file in the next folder, so nothing new arrived there.
- It passed through a folder while that couldn't be read. The journey doesn't say so afterwards.
- It was there when the next folder was first read, as when that folder is made late.
- It was seen in a later folder first, as it may be if one in the middle is slow to read. It then has
  two journeys.
- It's the true source of one of the wrong steps above.

### Find
- Find only knows the journeys that are remembered. Once one has been forgotten, it says that older
  files may be missing.
- A step has only its latest name, so one that a file gave up within its folder isn't searched.
- Each stage's totals take a line, so with more than about a dozen, Find needs over 24 rows.

### Memory
A backlog of 50,000 files takes about 200 MB. Every journey is remembered for at least ten minutes
after its file has gone, and one through three stages takes about 3.5 kB. So in a fast pipeline, memory
grows for ten minutes, to about 2 MB for each file a second. At 1,000 files a second, it leveled off at
2.2 GB.
