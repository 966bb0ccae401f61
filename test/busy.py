#!/usr/bin/env python3
"""Has an engineer make changes and searches while their runs are being played, on a real database.

A scene can't show these races, since its statements take no time.
"""
import csv
import io
import json
import pathlib
import random
import sys
from concurrent.futures import ThreadPoolExecutor

from lab import BACKOFF, PASSWORD, PEER, join, serving

SCRIPT = {"a": PEER, "b": PEER, "backoff": BACKOFF}
LOG = pathlib.Path("server.log")


def keep_busy(engineer):
    """Starts some long runs, and returns their script."""
    script = engineer.add_script()
    runs = [engineer.start_run(script, 100_000) for _ in range(3)]
    engineer.when_begun(runs[0])
    return script


def leave(engineer):
    engineer.send("DELETE", "/me", {"password": PASSWORD})
    assert engineer.reply_to("GET", "/runs")[0] == 401


def check_leaving():
    for n in range(10):
        engineer = join(f"leaver{n}")
        keep_busy(engineer)
        leave(engineer)


def check_deleting_scripts():
    ann = join("ann")
    for _ in range(10):
        ann.send("DELETE", keep_busy(ann))
    assert ann.call("GET", "/runs")["items"] == []


def check_racing_for_the_quota():
    bo = join("bo")
    script = keep_busy(bo)
    with ThreadPoolExecutor(32) as pool:
        replies = pool.map(lambda _: bo.reply_to("POST", f"{script}/runs", {"seed_count": 100}), range(1020))
        statuses = [status for status, _ in replies]

    # Three of the 1,000 places were taken already.
    counts = {status: statuses.count(status) for status in set(statuses)}
    assert counts == {202: 997, 409: 23}, counts
    leave(bo)


def check_searching_while_seeds_are_played():
    """Each page has just the matches among the seeds that it says have been played."""
    ed = join("ed")
    lossy = {**PEER, "loss_per_million": {"confirm": 8000}}  # So that all the matches fit on a page.
    run = ed.start_run(ed.add_script(lossy), 100_000)

    def search_until_done(order):
        pages = []
        while not pages or pages[-1]["status"] != "done":
            pages.append(ed.call("GET", f"{run}/outcomes?lost=true&order={order}"))
        return pages

    with ThreadPoolExecutor(4) as pool:
        pages = [page for each in pool.map(search_until_done, ["seed", "longest"] * 2) for page in each]

    rows = csv.DictReader(io.StringIO(ed.send("GET", f"{run}/outcomes.csv")))
    matches = [int(row["seed"]) for row in rows if row["lost_messages"] != "0"]
    assert any(page["items"] and page["status"] == "running" for page in pages)
    for page in pages:
        assert page["seed_count"] == 100_000
        assert page["status"] == ("done" if page["seeds_done"] == 100_000 else "running")
        found = sorted(outcome["seed"] for outcome in page["items"])
        assert found == [seed for seed in matches if seed < page["seeds_done"]], page["seeds_done"]


def make_random_changes(engineer, rng, scripts, runs, count):
    """Other threads share the two lists, so a path in them may have just been deleted."""
    for _ in range(count):
        kind = rng.choices(["add script", "start run", "delete run", "delete script"], [2, 5, 2, 1])[0]
        if kind == "add script":
            scripts.append(engineer.add_script())
        elif kind == "start run":
            body = {"seed_count": rng.choice([1, 500, 2001])}
            status, text = engineer.reply_to("POST", f"{rng.choice(scripts[-3:])}/runs", body)
            assert status in (202, 404), text
            if status == 202:
                runs.append(f"/runs/{json.loads(text)['id']}")
        else:
            paths = runs if kind == "delete run" else scripts
            status, text = engineer.reply_to("DELETE", rng.choice(paths[-3:]))
            assert status in (204, 404), text


def check_any_changes_at_once():
    engineers = [join("cy"), join("di")]
    with ThreadPoolExecutor(8) as pool:
        work = []
        for engineer in engineers:
            scripts = [engineer.add_script()]
            runs = [engineer.start_run(scripts[0], 2001)]
            for _ in range(4):
                work.append(pool.submit(make_random_changes, engineer, random.Random(len(work)), scripts, runs, 60))
        for each in work:
            each.result()

    # Whichever runs are left are played to the end.
    for engineer in engineers:
        for row in csv.DictReader(io.StringIO(engineer.send("GET", "/runs.csv"))):
            run = f"/runs/{row['run_id']}"
            engineer.when_done(run)
            assert len(engineer.send("GET", f"{run}/outcomes.csv").splitlines()) == 1 + int(row["seed_count"])


def check_leaving_among_other_changes():
    def keep_changing(engineer):
        while True:
            status, text = engineer.reply_to("POST", "/scripts", {"name": "mine", "script": SCRIPT})
            if status == 201:
                script = f"/scripts/{json.loads(text)['id']}"
                status, text = engineer.reply_to("POST", f"{script}/runs", {"seed_count": 1000})
            if status == 202:
                status, text = engineer.reply_to("DELETE", script)
            if status != 204:
                assert status == 401, (status, text)
                return

    for n in range(10):
        engineer = join(f"hasty{n}")
        keep_busy(engineer)
        with ThreadPoolExecutor(4) as pool:
            work = [pool.submit(keep_changing, engineer) for _ in range(4)]
            try:
                leave(engineer)
            finally:
                engineer.reply_to("POST", "/logout")  # This stops the threads even if leaving failed.
            for each in work:
                each.result()


try:
    with LOG.open("w") as log, serving(log=log):
        for check in [
            check_leaving,
            check_deleting_scripts,
            check_racing_for_the_quota,
            check_searching_while_seeds_are_played,
            check_any_changes_at_once,
            check_leaving_among_other_changes,
        ]:
            check()

            # A request may get past a deadlock by trying again, but only after a second has been lost.
            assert "40P01" not in LOG.read_text(), f"Postgres found a deadlock in {check.__name__}"
finally:
    sys.stderr.writelines(line for line in LOG.open() if " audit: " not in line and not line.endswith("ms\n"))
