#!/usr/bin/env python3
"""One listing of a real folder never answers. The folder is read again after 30 seconds."""
import os, re, time
from pathlib import Path
from hung_call import HungCall, skip_unless_supported


def check(is_chosen):
    for folder in "inbox", "done":
        os.mkdir(folder)
    Path("inbox/a.csv").touch()
    hang = HungCall(is_chosen, "inbox", "done")
    monitor = hang.monitor
    monitor.wait_for("│backlog 1││backlog 0│")
    assert hang.has_hung.wait(20), "no call was held up"

    Path("inbox/b.csv").touch()
    Path("done/c.csv").touch()
    monitor.wait_for("CAN'T READ", "│backlog was 1││backlog 1│")
    monitor.press("1")
    monitor.wait_for("1 waiting: 1 at the start")

    time_left = hang.hung_at + 45 - time.monotonic()
    monitor.wait_for("2 waiting: 1 at the start, 1 arrived, 0 departed", "b.csv ≥", seconds=time_left)
    assert re.search(r"a\.csv ≥([345]\ds|1m)", monitor.screen()), monitor.screen()
    monitor.quit()


skip_unless_supported()
check(lambda calls: calls.count("list") == 9)
