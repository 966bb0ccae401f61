#!/usr/bin/env python3
"""Upgrades the lab while a real copy from before `min_backoff_us` goes on serving.

It builds that copy from git, so the gate doesn't run it. From the project's top:

    stet build && DATA=$(mktemp -d) kit/bin/with-database slow/older_copy.py
"""
import os
import subprocess
import sys
import tempfile
import time

sys.path.insert(0, "test")
from lab import PASSWORD, PEER, Client, join, serving

OLDER_COMMIT = "79c827d"
PORT = int(os.environ.get("PORT", 8080))
OLDER_PORT = PORT + 1
os.environ["URL"] = f"http://127.0.0.1:{PORT}"


def add_example(engineer, **more):
    a = {**PEER, **more}
    return engineer.add_script(a, b={**a, "link_delay_us": 20})


def totals_of(run):
    return [run[count] for count in ["swaps", "stalls", "collisions", "rollbacks"]]


def check_runs_with_minimums(ann, ann_at_older):
    script = add_example(ann, min_backoff_us=12)
    started_at = time.monotonic()
    runs = [ann.start_run(script, 5000) for _ in range(20)]
    status, text = ann_at_older.reply_to("POST", f"{script}/runs", {"seed_count": 5000})
    assert status == 400, (status, text)

    for run in runs:
        totals = totals_of(ann.when_done(run))
        assert totals == [3870, 1130, 16_132, 464], (run, totals)

    # They take a few seconds, unless the older copy keeps taking their batches and failing them.
    assert time.monotonic() - started_at < 60


def check_runs_without_minimums(ann, ann_at_older):
    script = add_example(ann)
    for engineer in [ann, ann_at_older]:
        assert totals_of(ann.when_done(engineer.start_run(script, 5000))) == [4356, 644, 13_907, 260]


def check_changing_the_password(ann, ann_at_older):
    fresh = ann.call("POST", "/password", {"password": PASSWORD, "new_password": "one that hasn't leaked"})
    assert ann_at_older.reply_to("GET", "/runs")[0] == 401
    assert Client(fresh["token"], OLDER_PORT).reply_to("GET", "/runs")[0] == 200


with tempfile.TemporaryDirectory() as folder:
    subprocess.run(f"git archive {OLDER_COMMIT} | tar -x -C {folder}", shell=True, check=True)
    subprocess.run(["stet", "build"], cwd=folder, check=True)
    with (
        serving(OLDER_PORT, log=subprocess.DEVNULL, program=f"{folder}/tmp/main"),
        serving(PORT, log=subprocess.DEVNULL, program="tmp/main"),
    ):
        ann = join("ann")
        for check in [check_runs_with_minimums, check_runs_without_minimums, check_changing_the_password]:
            check(ann, Client(ann.token, OLDER_PORT))
        print("passed")
