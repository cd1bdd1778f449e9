# Reviews

## 2027-01-07, at e8c2f27
Two bugs, both in journeys. I found no crash, and no wrong count or wait beyond the known gaps below.

**Tried,** with the built program on real ext4 folders:
- Names with control characters, bytes that aren't UTF-8 or 255 letters. Pipes, broken links, a 10 TB
  file, and dates in 1901 and 2445. `--ignore` with commas, brackets, dashes and spaces. Bad options.
- Folders that are missing, replaced, nested, given twice or reached through a link. Twelve stages.
- A 12-second pause, SIGTERM, and a file that's out of sight for over ten minutes.
- Three 90-second runs of random keys and resizing: two while files were made, renamed, linked and
  moved at random, and one in the demo.
- 50,000 files of one stem through three stages, and a folder of 500,000 (first scan 5 s, 1.2 GB).

I didn't try a real unmount, a hung disk or a folder closed by its permissions. For a change of disk,
I pointed a link at another one.

### Bugs
For both, run `tmp/main inbox done` on empty folders, and wait three seconds after each step.

**1. A batch that may have got through looks lost, with no doubt shown, if the worker writes its output
before it removes its input.**

    echo x > inbox/b1.csv; echo x > inbox/b1.xml
    echo x > done/b1.json
    rm inbox/b1.csv inbox/b1.xml

Then find `b1.csv`, and open its journey.
- Right: the row has a `?`, and the journey says "It may have become b1.json." That's what it shows if
  the last two steps are swapped. NOTES.md's rule 6 says that I'm told if a name could belong to
  several files, and none of README.md's limits applies: each file was seen, in order, within seconds.
- Seen: the only row is `b1.csv  1 inbox  left 2s ago`, with no `?`, and done has "0 there". The
  journey ends with "2 done: not seen here yet". Yet b1.json's own journey says that it "may come from"
  b1.csv. Ten minutes later, b1.csv still has no `?`.

A name that's used again does the same. Make inbox/export.csv, delete it, make it again, write
done/export.csv, and delete the one in inbox. The run that got through shows as left, with no `?`, and
"2 done: not seen here yet".

**2. A file that's simply moved to the next folder loses its journey, with no doubt shown, if its log
gets there first.**

    echo x > inbox/b1.csv
    echo x > done/b1.log
    mv inbox/b1.csv done/

Then find `b1`, and open the journey of b1.csv in done.
- Right: it goes back to b1.csv in inbox, or at least says that it may (rule 6). The monitor watched
  it there for six seconds, under exactly that name, and README.md says that an exact name is preferred.
- Seen: "1 inbox: not seen here", with no doubt, and no `?` on either row. Its time in inbox is in the
  journey of b1.log. README.md's first limit on journeys allows for that wrong step of b1.log's, which
  wasn't seen earlier. No limit covers b1.csv, which was.

### Known gaps, for the owner to decide
README.md or NOTES.md gives each of these. I saw each happen, and each could mislead an operator.
1. **A name that's used again can be falsely stuck.** With `--limit inbox=5s`, I deleted and remade
   export.csv every second, ten times. ext4 reused the inode every time. It showed 1 arrival, 0
   departures, and a wait of 8s, over limit.
2. **A file that matches `--ignore` can be counted and stuck,** though the ticket says that an ignored
   one never is. With `--ignore '*.done'`, that happened after `mv a.csv a.csv.done`. It also happened
   when an empty job1 was deleted and a new job1.done got its inode, and job1's departure wasn't counted.
3. **A stuck batch can look delivered.** invoice.acme.zip was stuck in inbox, and invoice.bigco.zip went
   through to done between two scans. acme's journey showed it as its own next step, with no doubt.
4. **One write to a bare mount point empties the stage.** All 103 files counted as having left. When
   the real disk came back, it showed CAN'T READ.
5. **Some renames hide a stuck file, or make one look lost.** After `mv a.csv a.csv.4711`, a stuck
   file's wait began again. After a file was gzipped in inbox and then moved on, Find showed the
   original as left there, with no `?`.
6. **The first files in a folder that's made late look lost.** If done is missing at the start, then
   after `mkdir done; mv inbox/a.csv done/`, Find has two rows, and one says that a.csv left inbox and
   went no further. Neither has a `?`.
7. **A link to a subfolder counts as a file, and gets stuck.** With `tmp/main spool spool/done --limit
   1s`, where done is a link to a folder, spool lists "done" as over limit.
