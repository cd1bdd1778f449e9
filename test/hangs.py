#!/usr/bin/env python3
"""Whichever call on a real folder never answers, the folder is read again after 30 seconds."""
import itertools, multiprocessing, os, re, time
from pathlib import Path
from hung_call import HungCall, skip_unless_supported

# A reading of one file makes fewer calls than this, so as many in a row include each of them.
calls_tried = 20


def check(number, after_failure):
    """Holds up the call of this number, and returns its kind, or None if that's never given up."""
    case = f"call {number}{' after a failure' if after_failure else ''}"
    os.mkdir(case)
    os.chdir(case)
    for folder in "inbox", "done":
        os.mkdir(folder)
    Path("inbox/a.csv").touch()
    hang = HungCall(number, after_failure, "inbox", "done")
    monitor = hang.monitor
    monitor.wait_for("│backlog ")
    assert hang.has_hung.wait(20), "no call was held up"

    Path("inbox/b.csv").touch()
    Path("done/c.csv").touch()
    monitor.wait_for("CAN'T READ", "│backlog was 1││backlog 1│")
    monitor.press("1")
    monitor.wait_for("1 waiting: 1 at the start")

    try:
        time_left = hang.hung_at + 45 - time.monotonic()
        monitor.wait_for("2 waiting: 1 at the start, 1 arrived, 0 departed", "b.csv ≥", seconds=time_left)
    except AssertionError:
        print(f"It didn't get over {case}, to {hang.kind}:\n{monitor.screen()}")
        return None
    assert re.search(r"a\.csv ≥([345]\ds|1m)", monitor.screen()), monitor.screen()
    monitor.quit()
    return hang.kind


if __name__ == "__main__":
    skip_unless_supported()
    cases = list(itertools.product(range(calls_tried, 2 * calls_tried), [False, True]))
    with multiprocessing.Pool(len(cases), maxtasksperchild=1) as pool:
        kinds = pool.starmap(check, cases, chunksize=1)
    assert None not in kinds, f"{kinds.count(None)} of {len(cases)} hangs weren't given up"
    assert set(kinds) == {"open", "list", "look up", "close"}, kinds
