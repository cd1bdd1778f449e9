#!/usr/bin/env python3
"""Workers claim 1,000 of 5,000 files by renaming them in place, while the folder is being scanned.

The argument is the time between scans in milliseconds. The workers take as long as ten scans.
"""
import os, sys, threading, time
from monitor import Monitor

interval_ms = int(sys.argv[1]) if len(sys.argv) > 1 else 100
interval = interval_ms / 1000
stems = sorted(f"k{number}" for number in range(5000))
claimed, finished = stems[:1000], stems[1000:1500]


def start(name, *folders):
    """Watches new folders, the first of which has all the files."""
    os.mkdir(name)
    os.chdir(name)
    for folder in folders:
        os.mkdir(folder)
    for stem in stems:
        os.close(os.open(f"{folders[0]}/{stem}.csv", os.O_CREAT | os.O_WRONLY))
    limit = f"work={15 * interval_ms}ms"
    monitor = Monitor("--every", f"{interval_ms}ms", "--limit", limit, *folders)
    monitor.wait_for("│backlog 5,000││backlog 0│")
    return monitor


def finish(monitor):
    monitor.quit()
    os.chdir("..")


def rename_in_turn(moves):
    for source, target in moves:
        os.rename(source, target)
        time.sleep(10 * interval / len(moves))


def work(monitor, *jobs):
    """Runs a worker for each list of moves, and then lets the monitor catch up."""
    workers = [threading.Thread(target=rename_in_turn, args=[moves]) for moves in jobs]
    workers.append(threading.Timer(13 * interval, lambda: None))
    for worker in workers:
        worker.start()
    while any(worker.is_alive() for worker in workers):
        assert monitor.read(), "it ended"


def check_journeys(monitor, stage, journeys):
    """Opens each of the stage's first files by name, and expects those lines of its journey."""
    monitor.press(f"{stage}s")
    for lines in journeys:
        monitor.press("\r")
        monitor.wait_for(*lines)
        monitor.press("\x1b\x1b[B")  # Esc, and down


claims = [(f"work/{stem}.csv", f"work/{stem}.csv.working") for stem in claimed]

# A jam doesn't look as if it's draining.
monitor = start("jam", "in", "work")
for stem in stems:
    os.rename(f"in/{stem}.csv", f"work/{stem}.csv")
monitor.wait_for("5,000 STUCK", seconds=60)
work(monitor, claims)
monitor.wait_for(
    "││5,000 STUCK", "││backlog 5,000│", "││arrived 5,000│", "││departed 0│", "││typical unknown│"
)
check_journeys(
    monitor, 2, ([f"● 1 in: {stem}.csv", f"● 2 work: {stem}.csv.working"] for stem in claimed)
)
finish(monitor)

# Files from the start keep their marks.
monitor = start("start", "work", "done")
work(monitor, claims)
monitor.wait_for("│backlog 5,000││", "│arrived 0││", "│departed 0││")
check_journeys(
    monitor, 1, ([f"● 1 work: {stem}.csv.working", "Still here, after at least"] for stem in claimed)
)
finish(monitor)

# Files that really leave meanwhile are counted once, and followed.
monitor = start("drain", "work", "done")
work(monitor, claims, [(f"work/{stem}.csv", f"done/{stem}.json") for stem in finished])
monitor.wait_for(
    "│backlog 4,500││backlog 500│", "│arrived 0││arrived 500│", "│departed 500││departed 0│"
)
check_journeys(
    monitor, 2, ([f"● 1 work: {stem}.csv", f"● 2 done: {stem}.json"] for stem in finished)
)
finish(monitor)
