#!/usr/bin/env python3
"""A folder of 50,000 long names is still scanned while a key that matches them all is held down."""
import os, random, sys
from pathlib import Path
from monitor import Monitor

count = int(sys.argv[1]) if len(sys.argv) > 1 else 50_000
numbers = random.Random(1).sample(range(10**9), count)
names = [f"Orders-Northern-Region-2027-01-06-{number}.csv" for number in numbers]
for folder in "inbox", "work":
    os.mkdir(folder)
for name in names:
    Path(f"inbox/{name}").touch()

# Each file gets a second step, and so a second name to search.
monitor = Monitor("--every", "500ms", "inbox", "work", columns=80, rows=24)
monitor.wait_for(f"│backlog {count:,}│", seconds=60)
for name in names:
    os.rename(f"inbox/{name}", f"work/{name}")
monitor.press("/")
monitor.wait_for(f" {count:,} rows.", f"work {count:,} there", seconds=60)


def new_totals():
    """Makes each new file once a scan has found the one before."""
    for added in range(1, 4):
        Path(f"work/new{added}.csv").touch()
        yield f"work {count + added:,} there"


stars = monitor.hold_key("three scans while typing", "*", new_totals(), seconds=40)
monitor.press("\x7f" * (stars - 1) + "new\r")
monitor.wait_for("Name: *new │", " 3 rows.", seconds=60)
monitor.quit()
