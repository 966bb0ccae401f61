"""Starts the built server and calls it, for the scripts in this folder."""
import contextlib
import json
import os
import subprocess
import time
import urllib.error
import urllib.request

PASSWORD = "a rather long password"

# If both peers follow these, they ask at once, and some seeds stall.
PEER = {"asks_at_us": [0], "link_delay_us": 10, "timeout_us": 200}
BACKOFF = {"first_window_us": 16, "max_window_us": 256}


class Client:
    def __init__(self, token=None, port=None):
        self.token = token
        self.url = f"http://127.0.0.1:{port}" if port else os.environ["URL"]

    def reply_to(self, method, path, body=None):
        """Returns the status and the body."""
        headers = {"content-type": "application/json"}
        if self.token:
            headers["authorization"] = f"Bearer {self.token}"
        data = None if body is None else json.dumps(body).encode()
        request = urllib.request.Request(self.url + path, data, headers, method=method)
        try:
            reply = urllib.request.urlopen(request, timeout=60)
        except urllib.error.HTTPError as refusal:
            reply = refusal
        with reply:
            return reply.status, reply.read().decode("utf-8-sig")

    def send(self, method, path, body=None):
        status, text = self.reply_to(method, path, body)
        assert status < 300, f"{method} {path} got {status} {text}"
        return text

    def call(self, method, path, body=None):
        return json.loads(self.send(method, path, body))

    def add_script(self, peer=PEER, backoff=BACKOFF, b=None):
        """Both peers follow `peer`, unless `b` is given. Returns the script's path."""
        script = {"a": peer, "b": b or peer, "backoff": backoff}
        return f"/scripts/{self.call('POST', '/scripts', {'name': 'mine', 'script': script})['id']}"

    def start_run(self, script, seed_count):
        """Returns the run's path."""
        return f"/runs/{self.call('POST', f'{script}/runs', {'seed_count': seed_count})['id']}"

    def when_begun(self, run):
        wait_until(f"{run} has begun", lambda: self.call("GET", run)["seeds_done"] > 0)

    def when_done(self, run):
        wait_until(f"{run} is done", lambda: self.call("GET", run)["status"] == "done")
        return self.call("GET", run)


def join(name):
    return Client(Client().call("POST", "/join", {"name": name, "password": PASSWORD})["token"])


def wait_until(what, is_true):
    deadline = time.monotonic() + 240
    while not is_true():
        assert time.monotonic() < deadline, f"gave up waiting until {what}"
        time.sleep(0.05)


def is_up(port):
    try:
        return Client(port=port).reply_to("GET", "/healthz")[0] == 200
    except OSError:
        return False


@contextlib.contextmanager
def serving(*ports, log=None, program=None):
    """Starts a copy of the server on each port at once, or just on $PORT, and stops them afterwards.

    The `with` block begins when they're all up, and gets their processes.
    """
    ports = ports or [os.environ["PORT"]]
    command = [program or os.environ["PROGRAM"]]
    servers = [subprocess.Popen(command, stderr=log, env={**os.environ, "PORT": str(port)}) for port in ports]
    try:
        wait_until("every copy is up", lambda: all(is_up(port) for port in ports))
        yield servers
    finally:
        for server in servers:
            server.terminate()
            server.wait()
