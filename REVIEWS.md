# Reviews

## 2027-01-07, at e8c2f27
Two bugs, both in journeys. I found no crash, and no wrong count or wait beyond the known gaps below.

**Tried,** with the built program on real ext4 folders:
- Names with control characters, bytes that aren't UTF-8 or 255 letters. Pipes, broken links, a 10 TB
  file, and dates in 1901 and 2445. `--ignore` with commas, brackets, dashes and spaces. Bad options.
- Folders that are missing, replaced, nested, given twice or reached through a link. Twelve stages.
- A 12-second pause, SIGTERM, and a file that's out of sight for over ten minutes.
- Three 90-second runs of random keys and resizing: two while files were made, renamed, linked and
  moved at random, and one in the demo.
- 50,000 files of one stem through three stages, and a folder of 500,000 (first scan 5 s, 1.2 GB).

I didn't try a real unmount, a hung disk or a folder closed by its permissions. For a change of disk,
I pointed a link at another one.

### Bugs
For both, run `tmp/main inbox done` on empty folders, and wait three seconds after each step.

**1. A batch that may have got through looks lost, with no doubt shown, if the worker writes its output
before it removes its input.**

    echo x > inbox/b1.csv; echo x > inbox/b1.xml
    echo x > done/b1.json
    rm inbox/b1.csv inbox/b1.xml

Then find `b1.csv`, and open its journey.
- Right: the row has a `?`, and the journey says "It may have become b1.json." That's what it shows if
  the last two steps are swapped. NOTES.md's rule 6 says that I'm told if a name could belong to
  several files, and none of README.md's limits applies: each file was seen, in order, within seconds.
- Seen: the only row is `b1.csv  1 inbox  left 2s ago`, with no `?`, and done has "0 there". The
  journey ends with "2 done: not seen here yet". Yet b1.json's own journey says that it "may come from"
  b1.csv. Ten minutes later, b1.csv still has no `?`.

A name that's used again does the same. Make inbox/export.csv, delete it, make it again, write
done/export.csv, and delete the one in inbox. The run that got through shows as left, with no `?`, and
"2 done: not seen here yet".

**2. A file that's simply moved to the next folder loses its journey, with no doubt shown, if its log
gets there first.**

    echo x > inbox/b1.csv
    echo x > done/b1.log
    mv inbox/b1.csv done/

Then find `b1`, and open the journey of b1.csv in done.
- Right: it goes back to b1.csv in inbox, or at least says that it may (rule 6). The monitor watched
  it there for six seconds, under exactly that name, and README.md says that an exact name is preferred.
- Seen: "1 inbox: not seen here", with no doubt, and no `?` on either row. Its time in inbox is in the
  journey of b1.log. README.md's first limit on journeys allows for that wrong step of b1.log's, which
  wasn't seen earlier. No limit covers b1.csv, which was.

### Known gaps, for the owner to decide
README.md or NOTES.md gives each of these. I saw each happen, and each could mislead an operator.
1. **A name that's used again can be falsely stuck.** With `--limit inbox=5s`, I deleted and remade
   export.csv every second, ten times. ext4 reused the inode every time. It showed 1 arrival, 0
   departures, and a wait of 8s, over limit.
2. **A file that matches `--ignore` can be counted and stuck,** though the ticket says that an ignored
   one never is. With `--ignore '*.done'`, that happened after `mv a.csv a.csv.done`. It also happened
   when an empty job1 was deleted and a new job1.done got its inode, and job1's departure wasn't counted.
3. **A stuck batch can look delivered.** invoice.acme.zip was stuck in inbox, and invoice.bigco.zip went
   through to done between two scans. acme's journey showed it as its own next step, with no doubt.
4. **One write to a bare mount point empties the stage.** All 103 files counted as having left. When
   the real disk came back, it showed CAN'T READ.
5. **Some renames hide a stuck file, or make one look lost.** After `mv a.csv a.csv.4711`, a stuck
   file's wait began again. After a file was gzipped in inbox and then moved on, Find showed the
   original as left there, with no `?`.
6. **The first files in a folder that's made late look lost.** If done is missing at the start, then
   after `mkdir done; mv inbox/a.csv done/`, Find has two rows, and one says that a.csv left inbox and
   went no further. Neither has a `?`.
7. **A link to a subfolder counts as a file, and gets stuck.** With `tmp/main spool spool/done --limit
   1s`, where done is a link to a folder, spool lists "done" as over limit.

## 2027-01-07, a second review, at 2418bb3
Two more bugs: a listing that hangs is never retried, and a journey can join files with no stem in
common. I found no crash or slowness. The code hasn't changed, so the bugs above are still open.

**Tried,** with the built program, where the first review didn't look:
- A disk that hangs or is slow, by holding up the program's opens, listings, lookups and closes.
- Folders with modes 000, 444 and 111, and a closed parent, without root's right to override them.
- Links that are made late or pointed elsewhere, `..` in a path, and a working folder that's removed.
- Ctrl-Z, `bg`, `fg`, Ctrl-C, a closed terminal, no terminal, pastes, wide letters, small windows, and
  scrolling through a journey of seven stages.
- 300 files with known moves, scanned every 2s and every 100ms, and beside 200,000 others. Each had
  one row in Find. Keys held down for 15 seconds among 200,000 files caused no lag.
- In real time: an 11-minute pause, `--every 11m`, the demo for 15 minutes, and a name that was reused
  for 14 minutes after a doubt, which did end.

I didn't try a real unmount or a real network disk.

### Bugs
For both, run `tmp/main inbox done` on empty folders, and wait three seconds after each step.

**1. If one listing of a folder never answers, that folder is never read again.**

    touch inbox/a.csv
    strace -f -p PID -P "$PWD/inbox" -e trace=getdents64 -e inject=getdents64:delay_enter=600s

- Right: strace shows another listing about 30 seconds later. README.md says "A disk that gives no
  answer for 30 seconds is asked again."
- Seen: no other listing in 100 seconds. inbox says "CAN'T READ, no answer yet" for as long as that one
  call is held. A held open or close of the folder does the same.

I also held just one listing, by a seccomp filter that let every other call through, and then made
inbox/b.csv. Five minutes later inbox hadn't been listed again, and still showed "was 1", though the
folder was healthy. So nothing new there is counted or called stuck. When I held one lookup in the same
way, inbox was back within 40 seconds, with both files. Other folders and the keys go on in each case.

**2. A batch that's still waiting can be shown as delivered, under an unrelated name, with no doubt.**

    touch inbox/orders.eu.csv inbox/orders.eu.zip
    mv inbox/orders.eu.zip done/; touch done/orders.us.zip

Here orders.us.zip stands for a file that got through inbox between two scans. Find `eu.csv`, and open
its journey.
- Right: one row, and "done: not seen here yet". By README.md, orders.us.zip has the stems orders and
  orders.us, and orders.eu.csv has only orders.eu. Its limits on journeys are for "files with one
  stem", so unlike gap 3 above, none covers this. If orders.us.zip comes a scan later, they stay apart.
- Seen: two rows, orders.eu.csv and orders.us.zip, with no `?`. The journey goes from "1 inbox:
  orders.eu.csv" to "2 done: orders.us.zip", with no doubt.

Doubts name unrelated files too. If orders.csv, orders.eu.csv and orders.us.csv all reach done as .zip
files in one scan, orders.eu.zip "may come from orders.csv or orders.eu.csv or orders.us.csv".

### Gaps, for the owner to decide
I saw each happen. Each follows from a rule in README.md or NOTES.md, but could mislead an operator.
1. **`--limit done=none` doesn't keep an archive quiet,** though NOTES.md offers it for that. done held
   100 old files, and an index.txt that was replaced by a rename every four seconds. Within a minute,
   all 100 were STUCK as unusual. No option turns "unusual" off, so such a file has to be ignored.
2. **A delivery that overwrites the last one looks both lost and stuck.** With `--limit 15s`, I twice
   made inbox/export.csv and ran `cp inbox/export.csv done/; rm inbox/export.csv`. The second run showed
   "done: not seen here yet", with no `?`. Its three-second-old copy had waited 22s, over limit.
3. **A journey doesn't say that a later folder couldn't be read.** a.csv passed through done while done
   showed CAN'T READ. Afterwards Find said that it left inbox, with no `?` or warning, and its journey
   said "done: not seen here yet", just as for a file that was lost.
4. **A slow folder in the middle splits journeys.** With each reading of work taking about three
   seconds, I moved 30 files through inbox, work and done. Four got a second row in Find, which said
   that they left work and went no further, with no `?`. No folder looked unreadable.
5. **"Any one extension may be changed, added or dropped" says too much.** a.docx.asc to a.pdf.asc,
   c.sql.age to c.csv.age, and b.docx.pdf to b.pdf each lost its journey, and showed as left in inbox,
   with no `?`. They have the same shape as orders.eu.csv and orders.us.csv, which must stay apart.
