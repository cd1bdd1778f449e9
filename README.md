# spoolmon

Shows where files are sitting in a pipeline of spool folders. Each folder gets a column with its
backlog, arrivals, departures, typical wait and a graph, worked out from repeated scans.

    stet build                  # writes the program to tmp/main

    tmp/main --demo             # a pretend pipeline, whose first jam comes after 25 seconds
    tmp/main inbox work done    # your own folders, in order
    tmp/main inbox work done --every 5s --limit 10m --limit inbox=90s --limit done=none
    tmp/main inbox work done --ignore 'readme.txt' --ignore '*.md5'

It scans every 2 seconds unless you give `--every`. A `--limit` is for every stage, or for the one
that you name or number.

| Key | What it does |
|-|-|
| ← → | Choose a stage |
| Enter, or 1 to 9 | Open a stage, and list its files |
| ↑ ↓, then Enter | Show a file's journey so far |
| s, r | Sort by wait, name or size, and reverse the order |
| n | Jump to the next stuck file |
| / | Find files by part of a name, in every stage |
| Esc, ?, q | Go back, explain the marks, quit |

## Reading the screen
- **Stuck** always comes with its reason. *Over limit* means longer than your `--limit`. *Unusual*
  means over three times as long as three in four of the stage's last 200 timed files waited. Until
  ten have been timed, the stage is *learning*, and only your limit applies.
- **Waits** are what the monitor has seen, and never come from a file's timestamps. `≥5m` means that
  it didn't see the file arrive. The typical wait is the median for files seen both to come and go.
  A file that comes and goes between two scans isn't seen at all.
- **CAN'T READ** keeps a stage's last known files on the screen, and puts `?` in its graph. If any
  part of a reading gives no answer for 30 seconds, it's given up and the folder is asked again. Each
  file's lookup has its own 30 seconds, so a large folder's may take longer in all. But a listing of
  the names counts as one answer, so **a folder that takes over 30 seconds to list can't be read.**

Subfolders and hidden files aren't counted, but a link to a subfolder is, and can get stuck.

The last folder is a queue like any other. `--limit done=none` lifts its limit, but no option turns
*unusual* off. So once ten files have come and gone in an archive, as when an index keeps being
replaced, **all its old files can be called stuck.** Ignore such a file. NOTES.md has the finer rules.

## Ignoring files
`--ignore '*.md5'` leaves out files that aren't work, in every stage. It can be repeated. Put the
pattern in quotes, so that your shell doesn't expand it. It has to match the whole name. A to Z match
in either case, `*` stands for any run of characters or none, and all else stands for itself. It
can't be empty or have a `/`.

A file is ignored whenever its name matches. Under that name it's in no figure, graph, list, journey
or doubt, and Find doesn't search it. An open stage says how many it ignored at its last good reading.
Hidden files and subfolders keep their own line, even if they match.

- A counted file that's renamed to a matching name, as from a.csv to a.csv.done, leaves then. It's
  counted and timed like any departure, and its journey can go on.
- An ignored file that's renamed to a name that doesn't match, as from a.csv.part to a.csv, arrives
  then, with a new wait and a new journey, even if it was counted before.
- **Don't ignore a name that marks work in progress,** such as `*.working`. A batch would leave as
  soon as a worker claimed it, so it would never be called stuck if that worker hung.

## Finding a batch
Press `/` on any page, and type part of a name, such as 0412. A to Z match in either case, `*` stands
for any run of characters or none, and all else stands for itself. The name at any step of a journey
counts, so a.csv finds what's now a.json. The rows follow each key and each scan.

    Name: 0412
    4 rows.
    1 inbox  1 there, 0 stuck, 0 left
    2 work   1 there, 1 stuck, 1 left
    3 done   1 there, 0 stuck, 0 left
    ────────────────────────────────────────────────
      name            stage       wait state
      a-0412.csv      1 inbox      30s
      b-0412.csv      2 work        2m over limit
      c-0412.csv      2 work           left 30s ago
      d-0412.json     3 done     1m58s

Every printable key is text until Enter ends the typing, and `/` resumes it. After that, ↑ and ↓
choose a row, `n` selects the next stuck one, and Enter opens its journey, from which Esc comes back.
On the Find page, Esc shows the overview.

- A file has a row for each stage that holds it. If none does, it has one at the furthest that it
  reached, and counts there as **left**. `left ≥5m ago` means that it went during a gap in the scans.
- **?** marks a row whose journey shows a doubt, and **unread** one whose folder can't be read. A stage
  that can't be read, or hasn't been yet, says so beside its totals.
- Find only knows the journeys that are remembered. Once one has been forgotten, it says that older
  files may be missing.
- A step has only its latest name, so one that a file gave up within its folder isn't searched.

Each stage's totals take a line, so with more than about a dozen, Find needs over 24 rows.

## Unmounted disks
A folder that's on another disk than at its last good reading may be a bare mount point. So it shows
CAN'T READ, with its last known files, until it holds a file and one of these is true:
- The stage has no last known files.
- It holds a file with the name of one of those.
- A file has come or gone there since the folder turned up on that disk.

A return to the disk of the last good reading is believed at once. Ignored files count as files here,
and as last known ones. The rule has these limits:
- A write to a bare mount point that adds or removes a file, or a namesake there of a last known
  file, gets it believed. **The unmounted disk's files then count as having left.**
- A real new disk may be unreadable until something moves there.
- A disk that both goes and returns in the course of one reading isn't seen to change.

## Journeys
A journey follows a name without its extensions, so a.csv may become a.json and then a.json.gz,
while orders.eu.csv and orders.us.csv stay apart. That part of a name is its *stem*. An unfamiliar
ending may or may not be an extension, so a.docx has the stems a and a.docx, and orders.eu.zip has
orders and orders.eu. A name's last extension may be changed, added or dropped. One further in may not
be followed, as from a.docx.asc to a.pdf.asc, or b.docx.pdf to b.pdf. An extension is up to ten
letters, or up to four letters and digits, so 1234, sha256 and in_progress are part of the name.

A step or a doubt only links files with a stem in common, whatever else arrives in that scan. The
names that a file had before count too, so orders.eu.zip may become orders.eu.csv and then orders.zip.

If a file could be one of several, an exact name is preferred, and so is a file that has left over
one that's still there. If that doesn't settle it, a new journey starts. Either way the journey
names the other files that it may come from, unless just one had exactly its name. A name that
several of them have is given once, as in "export.csv (3 files)".

Once a file that an arrival may come from has left, and while it has no next step, its own journey
says what it may have become, and its row in Find has a `?`. So it doesn't look lost, whether the
worker deletes it before writing its output or after.

A file's next step may really be its log, as when b1.log reaches done before b1.csv does. So an
arrival with exactly the name of an earlier file whose next step has another name says that it may come
from that file, unless its journey already goes back to that name. This holds while the earlier file is
there, and for ten minutes after it left. The step to the log stays as it was.

A doubt doesn't keep itself alive. Once the files that were first in doubt have been gone for over
ten minutes, a run that goes through alone shows none.

If a source had been out of sight for over ten minutes, the link is kept, since a slow worker looks
the same. But the next step says "? Out of sight for 11m, so this may be another file."

Names are all that it goes by, so among files with one stem, a step can be wrong and show no doubt if:
- The file wasn't seen in an earlier stage, or was ignored there, or was seen in a later one first,
  and a namesake was seen. So **a stuck invoice.acme.zip looks delivered** if invoice.bigco.zip gets
  through its folder between two scans.
- Its extension changed to give it exactly the name of another file in an earlier stage.
- It, or a file that it was in doubt with, turns up more than ten minutes after it left.
- An earlier run is still with a worker when a doubt ends. A worker that's always one run behind
  looks just like one that has lost a file.
- It met one of the limits on renamed files.

**A file that got through can look lost,** with no doubt and "not seen here yet", if:
- Its new name has no stem in common with the old.
- It was replaced in its folder by another file, as by gzip, and that one went on.
- It was written over a file in the next folder, so nothing new arrived there.
- It passed through a folder while that couldn't be read. The journey doesn't say so afterwards.
- It was there when the next folder was first read, as when that folder is made late.
- It was seen in a later folder first, as it may be if one in the middle is slow to read. It then has
  two journeys.
- It's the true source of one of the wrong steps above.

**Memory.** Every journey is remembered for at least ten minutes after its file has gone, and one
through three stages takes about 3.5 kB. So in a fast pipeline, memory grows for ten minutes, to
about 2 MB for each file a second. At 1,000 files a second, it leveled off at 2.2 GB.

## Renamed files
A file that's renamed in its folder, as from a.csv to a.csv.working, keeps its wait, its `≥`, its
stuck reason and its journey, and is neither a departure nor an arrival. That holds even if it's
renamed in the middle of a scan, or while the folder can't be read.

The rule is that **a file with the same inode and a stem in common with one in the last scan is the
same file.** But if each name has an unfamiliar ending that the other lacks, as invoice.acme.zip and
invoice.bigco.zip do, the modification time has to be unchanged too. The rule has these limits:
- A file that's deleted and remade between two scans, with the same inode and a name that meets the
  rule, goes on waiting. **That can show a false "stuck".** Once a scan has found it gone, a new file
  always starts from zero.
- So does a file that's written over in place, as by `cp`, so **a new delivery can look stuck.**
- On a disk that keeps no status-change time, so does a copy with the same name, size and
  modification time, since that's how a file looks when a network disk has renumbered it.
- These count as a departure and an arrival, so the wait starts again:
  - A rename that changes the inode, or leaves no stem in common, as from a.csv to a.csv.1234.
  - A rename to a name that matches `--ignore`, and back again after a scan.
  - A file that's both written to and renamed between two scans, if another file had its new name or
    has taken its old one. That looks just like a new file with a reused inode.
  - A file that's both written to and renamed from one unfamiliar ending to another, as from a.new to
    a.cur, between two scans.
- A rename may be missed if files of that stem come, go or are renamed more than once while the
  folder is being read. A reading of 5,000 files takes about 30 ms.

## What's proved
These gaps apply to every rule below:
- The proofs are about what the monitor works out. Passing it the options, each folder's reading and
  your keys is only tested, and so is putting the results on the screen.
- A new file can be mistaken for an old one, as under "Renamed files". It then has the old one's wait,
  which is too long, and the rules treat the two as one file.
- Crashes aren't ruled out. Indexes, arithmetic, and that every file has a journey are checked as the
  program runs.

**Your files.** The program can only open or list a folder, and look up a file's details. So it can't
open, move, alter or lock a file. The compiler checks this, and the runtime also denies any write.

**Reading a folder.** One reading may list the folder up to three times, since files move meanwhile.
- A reading isn't good if any listing or lookup fails, or if a file that isn't hidden is listed every
  time and no lookup finds it.
- A good reading has every file that was there throughout, apart from hidden ones. It has only files
  that a lookup found, with the details found. It finds nothing at all only if no name was listed
  every time.
- A reading only fails with "can't look up files" if a lookup missed a name that was listed every time.
- A stage has exactly the files of its last good reading, each either counted or ignored. Until the
  next good one, it keeps its files and their waits, and counts no departure.
- A stage's backlog is what was there at the start, plus arrivals, less departures. A file counts as
  leaving just when it has neither stayed nor been recognized under a new name.

Only tested: that a healthy folder gives a good reading, however many files leave; noticing a change
of disk, and so **telling an unmounted disk from an emptied folder**; listing a file just once if it's
renamed during a reading; and the times that a reading starts and ends.

**Ignored files.** Elsewhere in this section, a stage's files are those that it counts.
- A file is ignored just when its name matches, so with no pattern, none is.
- No file is in a backlog under a matching name, so none has a wait or is stuck under one. A counted
  file that's renamed to one counts as leaving.
- No matching name is counted at the start, as an arrival or as a departure.

Only tested: whether a name matches, and keeping ignored files out of the rates, graph, journeys and
Find.

**Waits**
- A new file's wait runs from the reading that finds it to the last good one, so it's never overstated.
- A file counts as seen to arrive, or to leave, just when the reading before was good, of the same
  disk, and within two intervals and ten seconds. Otherwise its wait is worded with `≥` or "at least".
- A stage times each file that was seen both to arrive and to leave, and no other. Its typical wait is
  the median of the last 200 of those.
- A timed wait is off by at most half the time between the two readings around its arrival, plus half
  of that around its departure. That's about one interval when the scans keep their pace.
- A renamed file keeps its wait and any `≥`, if the rename is recognized.
- A file is only taken for a renamed one if they have the same inode and a stem in common, and the old
  name no longer has that inode. If each name has an unfamiliar ending of its own, they have the same
  modification time too.

Only tested: recognizing renames, working out stems and endings, and rounding a time down.

**Stuck files**
- A file is stuck exactly when its wait is over the limit or unusual, and the reason says which. An
  unusual wait is over three times as long as three in four of at least ten timed waits.
- The total of stuck files, and each column's count and reasons, agree with the files' own reasons.
- Jumping to the next stuck file opens one if there is one, and passes over none. If there's none, it
  does nothing. The order of the rows is only tested.

**Journeys. That a journey is right isn't proved.** Just one part is, in which the files that arrive
in a scan are compared with some earlier files of the same stem:
- No earlier file is chosen as the source of two of those arrivals.
- A source has the arrival's name, or was found by one of the arrival's stems.
- That comparison leaves an arrival with no doubt in just two cases. Either its source is the only
  earlier file with exactly its name, or every other one that was found by one of its stems is matched
  like that to another arrival.

Only tested: finding the earlier files by their stems, and so **that a journey only links files with a
stem in common**; choosing the source; adding a namesake that went on under another name; showing a
doubt on the earlier file's own journey; keeping the journeys; wording and ending a doubt; and marking
a step that was out of sight.

**Find**
- Each remembered journey has a row for each stage that holds its file, or else one for its last step.
  There are no other rows. Your text keeps just those whose journey has a step with a matching name.
- Each stage's totals are those of its rows. A row is stuck just when its file is stuck in its stage,
  and for the same reason, so one that has left never is.
- The time since a file left during a gap is worded with `≥`.
- After a scan, the selection is on the same journey if that's still listed.
- Selecting the next stuck row finds one if there is one, and passes over none. If there's none, it
  does nothing.

Only tested: whether a name matches, searching again after each key and scan, the order of the rows,
their waits, the `?` and unread marks, and the warnings.

## What's only tested
Besides what's named above: rates and graphs, a hung or unmounted disk, a machine that sleeps, the
command line, the demo, and all that's drawn.
- A model of three folders knows what really happens to each file. It draws renames, moves, reused
  inodes, pauses, and failed, slow and late readings together, and checks the waits, counts and
  timed waits. Within the limits under "Journeys", it also checks that each step is the true one, or
  has a doubt that allows for the true one, and that no file that got through looks simply lost.
- That model also renames files to and from ignored names. And with ignored files that keep matching,
  each figure, journey and doubt is compared with those of a monitor that never saw them.
- Files with alike names, and with one stem or two, come, go and are renamed at random. Each step and
  doubt has a stem in common, each file in a doubt says so once it has left, and no arrival passes over
  a file of its own name that went on under another.
- Another model's worker renames files in the middle of each call on the disk, and a third mounts
  and unmounts the disk, over a mount point that may hold a file. A fourth switches among three
  disks, and checks when each is believed.
- On a simulated disk that hangs, the folder keeps its files, and the other folders, the keys and
  quitting go on.
- Find's rows are compared with the stages' and the journeys' own pages in the first model, and its
  matching with a search that tries every way. A run with a search ends with the same figures as one
  without.
- Eight scripts run the built program on real folders. One renames 1,000 of 5,000 files as it scans,
  and one has 50,000 files, which take about 200 MB. Two type into Find with 50,000 files, and check
  that no key is lost and that the scans go on. One ignores a checksum beside each of 25,000 batches.
  One puts 30,000 files with alike names in doubt at once, and reads their journeys.
  One holds up each of a reading's system calls in turn, with or without a failure just before, and
  checks that the folder is read again within 45 seconds. It only runs on x86-64 Linux.
