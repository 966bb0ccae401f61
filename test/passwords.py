#!/usr/bin/env python3
"""Changes a password while a thief is using it, on two copies that share a real database."""
import json
import os
import subprocess
from concurrent.futures import ThreadPoolExecutor

from lab import PASSWORD, Client, join, serving

PORTS = [int(os.environ["PORT"]), int(os.environ["PORT"]) + 1]


def token_from(reply):
    """Returns none if the caller was turned away."""
    status, text = reply
    assert status in (200, 401, 403), (status, text)
    return json.loads(text)["token"] if status == 200 else None


def log_in(port, name, password):
    return token_from(Client(port=port).reply_to("POST", "/login", {"name": name, "password": password}))


def change_password(port, token, wanted):
    body = {"password": PASSWORD, "new_password": wanted}
    return token_from(Client(token, port).reply_to("POST", "/password", body))


def statuses_of(token):
    return [Client(token, port).reply_to("GET", "/scripts")[0] for port in PORTS]


def check_logins_during_a_change(name):
    engineer = join(name)
    run = engineer.start_run(engineer.add_script(), 20_000)
    assert statuses_of(engineer.token) == [200, 200]

    def steal_tokens(port):
        # An account keeps 20 sessions, so any more could push out the engineer's own.
        stolen = []
        while len(stolen) < 4 and (token := log_in(port, name, PASSWORD)):
            stolen.append(token)
        return stolen

    with ThreadPoolExecutor(4) as pool:
        thefts = pool.map(steal_tokens, PORTS * 2)
        fresh = change_password(PORTS[0], engineer.token, "one that hasn't leaked")
        assert statuses_of(engineer.token) == [401, 401]
        stolen = [token for tokens in thefts for token in tokens]

    assert all(statuses_of(token) == [401, 401] for token in stolen)
    assert statuses_of(fresh) == [200, 200]
    Client(fresh).when_done(run)


def check_writes_during_a_change(name):
    """No write with an earlier token lands once the change has been answered."""
    engineer = join(name)
    script = engineer.add_script()

    def keep_starting_runs(port):
        thief = Client(engineer.token, port)
        for _ in range(250):  # Four of these fill the quota.
            status, text = thief.reply_to("POST", f"{script}/runs", {"seed_count": 1})
            if status != 202:
                assert status == 401, (status, text)
                return

    def run_ids(owner):
        return [line.split(",")[3] for line in owner.send("GET", "/runs.csv").splitlines()]

    with ThreadPoolExecutor(4) as pool:
        writes = pool.map(keep_starting_runs, PORTS * 2)
        owner = Client(change_password(PORTS[0], engineer.token, "one that hasn't leaked"))
        before = run_ids(owner)
        list(writes)

    assert run_ids(owner) == before


def check_two_changes_at_once(name):
    tokens = [join(name).token, log_in(PORTS[1], name, PASSWORD)]
    wanted = ["the engineer's choice", "the thief's choice"]
    with ThreadPoolExecutor(2) as pool:
        fresh = list(pool.map(change_password, PORTS, tokens, wanted))

    [winner] = [token for token in fresh if token]
    assert statuses_of(winner) == [200, 200]
    assert all(statuses_of(token) == [401, 401] for token in tokens)
    for token, password in zip(fresh, wanted):
        assert bool(log_in(PORTS[0], name, password)) == bool(token)


with serving(*PORTS, log=subprocess.DEVNULL):
    for n in range(5):
        check_logins_during_a_change(f"ann{n}")
        check_writes_during_a_change(f"bo{n}")
        check_two_changes_at_once(f"cy{n}")
