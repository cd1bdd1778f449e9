#!/usr/bin/env python3
"""Moves real files under the built program, and checks what it draws."""
import fcntl, os
from pathlib import Path
from monitor import Monitor

os.mkdir("in")
Path("in/a.csv").write_text("first")
Path("in/held.csv").write_text("second")
before = os.stat("in/held.csv")

# A folder may be missing at the start, and be made later.
monitor = Monitor("--every", "100ms", "--limit", "in=1s", "in", "out")
monitor.wait_for("no such folder", "a.csv ≥")
os.mkdir("out")
monitor.wait_for("│backlog 2││backlog 0│")
os.rename("in/a.csv", "out/a.json")
monitor.wait_for("│backlog 1││backlog 1│", "│departed 1││departed 0│", "1 over limit")

# A folder that goes away hasn't been emptied.
os.rename("in", "elsewhere")
monitor.wait_for("no such folder", "│backlog was 1│", "│departed 1││departed 0│")
os.rename("elsewhere", "in")
monitor.wait_for("│backlog 1││backlog 1│", "│departed 1││departed 0│")

# The watched file hasn't been read, changed or locked.
after = os.stat("in/held.csv")
for field in "st_ino", "st_atime_ns", "st_mtime_ns", "st_ctime_ns":
    assert getattr(before, field) == getattr(after, field), field
with open("in/held.csv") as held:
    fcntl.flock(held, fcntl.LOCK_EX | fcntl.LOCK_NB)

monitor.quit()
assert (os.listdir("in"), os.listdir("out")) == (["held.csv"], ["a.json"])
