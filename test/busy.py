#!/usr/bin/env python3
"""Has an engineer make changes while their runs are being played, on a real database.

A scene can't show these races, since its statements take no time.
"""
import pathlib
import sys

from lab import PASSWORD, is_up, join, start_server, wait_until

PEER = {"asks_at_us": [0], "link_delay_us": 10, "timeout_us": 200}
BACKOFF = {"first_window_us": 16, "max_window_us": 256}
LOG = pathlib.Path("server.log")


def keep_busy(engineer):
    """Starts some long runs, and returns their script."""
    script = engineer.add_script(PEER, BACKOFF)
    runs = [engineer.start_run(script, 100_000) for _ in range(3)]
    engineer.when_begun(runs[0])
    return script


def leave(engineer):
    engineer.send("DELETE", "/me", {"password": PASSWORD})
    assert engineer.reply_to("GET", "/runs")[0] == 401


def check_leaving():
    for n in range(10):
        engineer = join(f"leaver{n}")
        keep_busy(engineer)
        leave(engineer)


def check_deleting_scripts():
    ann = join("ann")
    for _ in range(10):
        ann.send("DELETE", keep_busy(ann))
    assert ann.call("GET", "/runs")["items"] == []


with LOG.open("w") as log:
    server = start_server(log)
try:
    wait_until("the server is up", is_up)
    for check in [check_leaving, check_deleting_scripts]:
        check()

        # A request may get past a deadlock by trying again, but only after a second has been lost.
        assert "40P01" not in LOG.read_text(), f"Postgres found a deadlock in {check.__name__}"
finally:
    server.terminate()
    server.wait()
    sys.stderr.writelines(line for line in LOG.open() if " audit: " not in line)
