#!/usr/bin/env python3
"""Looks for one name among 50,000. No key is lost, and the scans go on during the typing."""
import os, sys
from pathlib import Path
from monitor import Monitor

count = int(sys.argv[1]) if len(sys.argv) > 1 else 50_000
for folder in "inbox", "work", "done":
    os.mkdir(folder)
for path in [f"inbox/f{number}.csv" for number in range(count)] + ["work/x.csv", "work/y.csv"]:
    Path(path).touch()

monitor = Monitor("--every", "500ms", "inbox", "work", "done", columns=80, rows=24)
monitor.timed("first scan", "", f"│backlog {count:,}││backlog 2││backlog 0│")
monitor.timed("open", "/", f"{count + 2:,} rows.", f"inbox {count:,} there", "work 2 there", "done 0 there")
last = f"f{count - 1}"
monitor.timed("one name", last, f"Name: {last} │", " 1 row.", f"{last}.csv 1 inbox")
monitor.timed("take it back", "\x7f" * len(last), "Name: │", f"{count + 2:,} rows.")

# A key is held down, and matches every file each time, until a scan has found a new one.
Path("done/new.csv").touch()
stars = monitor.hold_key("scan while typing", "*", ["done 1 there"], seconds=30)

monitor.timed("burst", "*" * 50 + "\x7f" * (stars + 49) + "new", "Name: *new │", " 1 row.")
monitor.timed("journey", "\r\r", "3 done: new.csv")
monitor.quit()
