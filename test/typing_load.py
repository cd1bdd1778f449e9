#!/usr/bin/env python3
"""A folder of 50,000 long names is still scanned while a key that matches them all is held down."""
import os, random, sys, time
from pathlib import Path
from monitor import Monitor

count = int(sys.argv[1]) if len(sys.argv) > 1 else 50_000
numbers = random.Random(1).sample(range(10**9), count)
names = [f"Orders-Northern-Region-2027-01-06-{number}.csv" for number in numbers]
for folder in "inbox", "work":
    os.mkdir(folder)
for name in names:
    Path(f"inbox/{name}").touch()

# Each file gets a second step, and so a second name to search.
monitor = Monitor("--every", "500ms", "inbox", "work", columns=80, rows=24)
monitor.wait_for(f"│backlog {count:,}│", seconds=60)
for name in names:
    os.rename(f"inbox/{name}", f"work/{name}")
monitor.press("/")
monitor.wait_for(f" {count:,} rows.", f"work {count:,} there", seconds=60)

began, stars = time.monotonic(), 0
for added in range(1, 4):
    Path(f"work/new{added}.csv").touch()
    while f"work {count + added:,} there" not in monitor.screen():
        held = time.monotonic() - began
        assert held < 40 and "CAN'T READ" not in monitor.screen(), monitor.screen()
        due = int(held * 30) + 1
        monitor.press("*" * (due - stars))
        stars = due
        monitor.read()
print(f"three scans while typing: {time.monotonic() - began:.2f}s")

monitor.press("\x7f" * (stars - 1) + "new\r")
monitor.wait_for("Name: *new │", " 3 rows.", seconds=60)
monitor.quit()
