#!/usr/bin/env python3
"""Runs the built server on a real database: the largest run, a crash, and the largest trace."""
import csv
import io
import json
import os
import subprocess
import time
import urllib.request

token = None


def send(method, path, body=None):
    headers = {"content-type": "application/json"}
    if token:
        headers["authorization"] = f"Bearer {token}"
    data = None if body is None else json.dumps(body).encode()
    request = urllib.request.Request(os.environ["URL"] + path, data, headers, method=method)
    with urllib.request.urlopen(request, timeout=60) as reply:
        return reply.read().decode("utf-8-sig")


def call(method, path, body=None):
    return json.loads(send(method, path, body))


def wait_until(what, is_true):
    deadline = time.monotonic() + 240
    while not is_true():
        assert time.monotonic() < deadline, f"gave up waiting until {what}"
        time.sleep(0.05)


def is_up():
    try:
        send("GET", "/healthz")
        return True
    except OSError:
        return False


def start_run(peer, backoff, seed_count):
    script = {"a": peer, "b": peer, "backoff": backoff}
    saved = call("POST", "/scripts", {"name": "full size", "script": script})
    run = call("POST", f"/scripts/{saved['id']}/runs", {"seed_count": seed_count})
    return f"/scripts/{saved['id']}", f"/runs/{run['id']}"


def when_done(run):
    wait_until(f"{run} is done", lambda: call("GET", run)["status"] == "done")
    return call("GET", run)


def check_largest_run(script, run):
    totals = when_done(run)
    rows = list(csv.DictReader(io.StringIO(send("GET", f"{run}/outcomes.csv"))))
    assert [int(row["seed"]) for row in rows] == list(range(100_000))
    for column in ["swaps", "stalls", "collisions"]:
        assert sum(int(row[column]) for row in rows) == totals[column] > 0, column

    longest = call("GET", f"{run}/outcomes?stalled=false&order=longest&limit=1")["items"][0]
    assert longest["longest_us"] == max(int(row["longest_us"]) for row in rows if row["stalls"] == "0")
    assert call("GET", f"{script}/traces/{longest['seed']}")["outcome"] == longest


def check_largest_trace():
    # With a window of 1 there's no choice of delay, so every retry collides.
    peer = {"asks_at_us": [0] * 100, "link_delay_us": 1, "timeout_us": 3_600_000_000}
    script, run = start_run(peer, {"first_window_us": 1, "max_window_us": 1, "max_retries": 100}, 500)
    trace = call("GET", f"{script}/traces/0")
    assert sum(len(each["events"]) for each in trace["negotiations"]) == 100 * 405
    assert when_done(run)["collisions"] == 500 * 100 * 101


server = subprocess.Popen([os.environ["PROGRAM"]])
try:
    wait_until("the server is up", is_up)
    token = call("POST", "/join", {"name": "ann", "password": "ann has a long password"})["token"]
    peer = {"asks_at_us": [0, 5000], "link_delay_us": 10, "timeout_us": 200}
    script, run = start_run(peer, {"first_window_us": 16, "max_window_us": 256}, 100_000)

    wait_until("the run has begun", lambda: call("GET", run)["seeds_done"] > 0)
    server.kill()
    server.wait()
    server = subprocess.Popen([os.environ["PROGRAM"]])
    wait_until("the server is up again", is_up)

    check_largest_run(script, run)
    check_largest_trace()
finally:
    server.terminate()
    server.wait()
