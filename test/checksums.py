#!/usr/bin/env python3
"""A large backlog has a checksum beside each batch, and a README. Only the batches are counted."""
import os, sys
from pathlib import Path
from monitor import Monitor

count = int(sys.argv[1]) if len(sys.argv) > 1 else 25_000
stems = [f"b{number:07}" for number in range(count)]
for folder in "inbox", "done":
    os.mkdir(folder)
Path("inbox/README.txt").touch()
for stem in stems:
    Path(f"inbox/{stem}.csv").touch()
    Path(f"inbox/{stem}.md5").touch()

ignore = ["--ignore", "readme.txt", "--ignore", "*.md5"]
monitor = Monitor("--every", "500ms", "--limit", "1s", *ignore, "inbox", "done", columns=80, rows=24)
monitor.timed("first scan", "", f"│backlog {count:,}││backlog 0│")
monitor.timed("all stuck", "", f"spoolmon {count:,} stuck")
monitor.timed("open", "1", f"{count:,} waiting", f"Ignored files, not counted: {count + 1:,}.")

for stem in stems:
    os.rename(f"inbox/{stem}.csv", f"done/{stem}.json")
    os.remove(f"inbox/{stem}.md5")
monitor.timed("all moved", "", f"0 arrived, {count:,} departed", "Ignored files, not counted: 1.")
monitor.timed("find", "/", f" {count:,} rows.", f"done {count:,} there", "Ignored files aren't searched.")
monitor.timed("no checksum", "md5", "Name: md5 │", "No matching file seen.")
monitor.timed("journey", "\x7f" * 3 + "b0000001\r\r", "1 inbox: b0000001.csv", "2 done: b0000001.json")
assert "Ambiguous" not in monitor.screen(), monitor.screen()
monitor.quit()
