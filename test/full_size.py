#!/usr/bin/env python3
"""Runs the built server on a real database: the largest run, a crash, and the largest traces."""
import csv
import io

from lab import PEER, join, serving


def check_largest_run(ann, script, run):
    totals = ann.when_done(run)
    rows = list(csv.DictReader(io.StringIO(ann.send("GET", f"{run}/outcomes.csv"))))
    assert [int(row["seed"]) for row in rows] == list(range(100_000))
    for column in ["swaps", "stalls", "collisions"]:
        assert sum(int(row[column]) for row in rows) == totals[column] > 0, column

    longest = ann.call("GET", f"{run}/outcomes?stalled=false&order=longest&limit=1")["items"][0]
    assert longest["longest_us"] == max(int(row["longest_us"]) for row in rows if row["stalls"] == "0")
    assert ann.call("GET", f"{script}/traces/{longest['seed']}")["outcome"] == longest


def check_largest_lossy_run(ann):
    b = {"link_delay_us": 20, "timeout_us": 200, "loss_per_million": {"accept": 100_000}}
    run = ann.start_run(ann.add_script(PEER, b=b), 100_000)
    totals = ann.when_done(run)
    assert 9500 <= totals["stalls"] <= 10_500 and totals["swaps"] == 100_000 - totals["stalls"]
    assert totals["lost_messages"] == totals["rollbacks"] == totals["stalls"]

    def exported(search):
        return list(csv.DictReader(io.StringIO(ann.send("GET", f"{run}/outcomes.csv?{search}"))))

    def listed(search):
        seeds, after = [], ""
        while after is not None:
            page = ann.call("GET", f"{run}/outcomes?limit=1000&after={after}&{search}")
            seeds += [outcome["seed"] for outcome in page["items"]]
            after = page.get("next")
        return seeds

    stalled = [row for row in exported("") if row["stalls"] == "1"]
    assert len(stalled) == totals["stalls"]
    assert all(row["lost_messages"] == row["rollbacks"] == "1" for row in stalled)
    for search in ["lost=true", "rolled_back=true"]:
        assert exported(search) == [{**row, "filter": search} for row in stalled], search
        assert listed(search) == [int(row["seed"]) for row in stalled], search
    every_filter = "longer_than_us=-9223372036854775808&stalled=false&lost=false&rolled_back=false"
    assert [row["filter"] for row in exported(every_filter)] == [every_filter] * totals["swaps"]
    assert listed("lost=false&rolled_back=true") == exported("lost=false&rolled_back=true") == []


def add_largest_script(engineer, **noise):
    # With a window of 1 there's no choice of delay, so every retry collides.
    peer = {"asks_at_us": [0] * 100, "link_delay_us": 1, "timeout_us": 3_600_000_000, **noise}
    return engineer.add_script(peer, {"first_window_us": 1, "max_window_us": 1, "max_retries": 100})


def check_largest_trace(ann):
    script = add_largest_script(ann)
    run = ann.start_run(script, 500)
    trace = ann.call("GET", f"{script}/traces/0")
    assert sum(len(each["events"]) for each in trace["negotiations"]) == 100 * 405
    assert ann.when_done(run)["collisions"] == 500 * 100 * 101


def check_largest_noisy_trace(ann):
    # No accept is ever sent, so nothing is lost, but every request has its fate drawn and shown.
    script = add_largest_script(ann, loss_per_million={"accept": 1})
    negotiations = ann.call("GET", f"{script}/traces/0")["negotiations"]
    assert sum("arrives_us" in event for each in negotiations for event in each["events"]) == 100 * 202


def check_largest_trace_with_minimums(ann):
    # The minimum is the longest delay in the window, so again every retry collides.
    peer = {"asks_at_us": [0] * 100, "link_delay_us": 1, "timeout_us": 3_600_000_000, "min_backoff_us": 29_999_999}
    script = ann.add_script(peer, {"first_window_us": 30_000_000, "max_window_us": 30_000_000, "max_retries": 100})
    negotiations = ann.call("GET", f"{script}/traces/0")["negotiations"]
    delays = [event["delay_us"] for each in negotiations for event in each["events"] if "delay_us" in event]
    assert delays == [29_999_999] * (100 * 200)


def check_small_run_beside_costly_ones(ann, script):
    others = [join("bo"), join("cy")]
    costly = [(other, other.start_run(add_largest_script(other), 100_000)) for other in others]

    def costly_seeds_done():
        return sum(other.call("GET", run)["seeds_done"] for other, run in costly)

    # Their progress measures her wait, whatever the machine's speed. 2,500 seeds take about 5 s.
    before = costly_seeds_done()
    ann.when_done(ann.start_run(script, 10_000))
    waited_for = costly_seeds_done() - before
    assert waited_for < 2500, f"a small run waited for {waited_for} of the costliest seeds"


with serving() as [server]:
    ann = join("ann")
    script = ann.add_script({**PEER, "asks_at_us": [0, 5000]})
    run = ann.start_run(script, 100_000)
    ann.when_begun(run)
    server.kill()

with serving():
    check_largest_run(ann, script, run)
    check_largest_lossy_run(ann)
    check_largest_trace(ann)
    check_largest_noisy_trace(ann)
    check_largest_trace_with_minimums(ann)
    check_small_run_beside_costly_ones(ann, script)
