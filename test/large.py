#!/usr/bin/env python3
"""A large backlog moves on all at once. A fifth of its names share one stem, as split's do."""
import itertools, os, string, sys
from monitor import Monitor

count = int(sys.argv[1]) if len(sys.argv) > 1 else 50_000
endings = itertools.product(string.ascii_lowercase, repeat=5)
names = [f"x.{''.join(ending)}" for ending in itertools.islice(endings, count // 5)]
names += [f"batch-{number:07}.csv" for number in range(count - len(names))]

for folder in "in", "out":
    os.mkdir(folder)
for name in names:
    os.close(os.open(f"in/{name}", os.O_CREAT | os.O_WRONLY))

monitor = Monitor("--every", "500ms", "--limit", "1s", "in", "out")
monitor.timed("first scan", "", f"│backlog {count:,}││backlog 0│")
monitor.timed("all stuck", "", f"{count:,} over limit")
monitor.timed("open", "1", f"{count:,} waiting")
monitor.timed("sort", "s", "name ▲")
monitor.timed("journey", "\r", "1 in: batch-0000000.csv")

for name in names:
    os.rename(f"in/{name}", f"out/{name.replace('.csv', '.json')}")
monitor.timed("followed", "", "2 out: batch-0000000.json")
monitor.timed("all moved", "2", f"{count:,} waiting: 0 at the start, {count:,} arrived")
monitor.timed("reverse", "r", "name ▼")
monitor.timed("shared stem", "\r", "1 in: x.", "2 out: x.")
monitor.quit()
