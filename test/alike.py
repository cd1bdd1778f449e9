#!/usr/bin/env python3
"""A large backlog whose names are all alike is packed at once, and then moves on under its own names."""
import itertools, os, string, sys
from pathlib import Path
from monitor import Monitor

count = int(sys.argv[1]) if len(sys.argv) > 1 else 20_000
endings = itertools.islice(itertools.product(string.ascii_lowercase, repeat=5), count)
regions = ["".join(ending) for ending in endings]

# Any x.REGION.zip could be one of the first half, but only its own in the second. Each of the third
# kind has a log that gets there first.
shared = [f"x.{region}" for region in regions[: count // 2]]
own = [f"x.{region}.csv" for region in regions[count // 2 :]]
logged = [f"y.{region}.csv" for region in regions[: count // 2]]
for folder in "in", "out":
    os.mkdir(folder)
for name in shared + own + logged:
    Path(f"in/{name}").touch()

monitor = Monitor("--every", "500ms", "in", "out")
total = len(shared + own + logged)
monitor.timed("first scan", "", f"│backlog {total:,}││backlog 0│")
for name in [f"x.{region}.zip" for region in regions] + [name.removesuffix(".csv") + ".txt" for name in logged]:
    Path(f"out/{name}").touch()
monitor.timed("packed", "", f"│backlog {total:,}││backlog {total:,}│")

for name in shared + own:
    os.remove(f"in/{name}")
for name in logged:
    os.rename(f"in/{name}", f"out/{name}")
monitor.timed("moved", "", f"│backlog 0││backlog {total + len(logged):,}│")

last = regions[-1]
monitor.timed("its output", f"/x.{last}.zip\r\r", f"It may come from x.{last}.csv or x.aaaaa or x.aaaab or")
monitor.timed("its input", f"\x1b\x1b/x.{last}.csv\r\r", f"It may have become x.{last}.zip.")
monitor.timed("after its log", "\x1b\x1b/y.aaaaa.csv\r", " 2 rows.", "? y.aaaaa.csv 2 out")
monitor.quit()
