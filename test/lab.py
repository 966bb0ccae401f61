"""Starts the built server and calls it, for the scripts in this folder."""
import json
import os
import subprocess
import time
import urllib.error
import urllib.request

PASSWORD = "a rather long password"


class Client:
    def __init__(self, token=None, port=None):
        self.token = token
        self.url = f"http://127.0.0.1:{port}" if port else os.environ["URL"]

    def reply_to(self, method, path, body=None):
        """Returns the status and the body."""
        headers = {"content-type": "application/json"}
        if self.token:
            headers["authorization"] = f"Bearer {self.token}"
        data = None if body is None else json.dumps(body).encode()
        request = urllib.request.Request(self.url + path, data, headers, method=method)
        try:
            reply = urllib.request.urlopen(request, timeout=60)
        except urllib.error.HTTPError as refusal:
            reply = refusal
        with reply:
            return reply.status, reply.read().decode("utf-8-sig")

    def send(self, method, path, body=None):
        status, text = self.reply_to(method, path, body)
        assert status < 300, f"{method} {path} got {status} {text}"
        return text

    def call(self, method, path, body=None):
        return json.loads(self.send(method, path, body))

    def add_script(self, peer, backoff, b=None):
        """Both peers follow `peer`, unless `b` is given. Returns the script's path."""
        script = {"a": peer, "b": b or peer, "backoff": backoff}
        return f"/scripts/{self.call('POST', '/scripts', {'name': 'mine', 'script': script})['id']}"

    def start_run(self, script, seed_count):
        """Returns the run's path."""
        return f"/runs/{self.call('POST', f'{script}/runs', {'seed_count': seed_count})['id']}"

    def when_begun(self, run):
        wait_until(f"{run} has begun", lambda: self.call("GET", run)["seeds_done"] > 0)

    def when_done(self, run):
        wait_until(f"{run} is done", lambda: self.call("GET", run)["status"] == "done")
        return self.call("GET", run)


def join(name):
    return Client(Client().call("POST", "/join", {"name": name, "password": PASSWORD})["token"])


def wait_until(what, is_true):
    deadline = time.monotonic() + 240
    while not is_true():
        assert time.monotonic() < deadline, f"gave up waiting until {what}"
        time.sleep(0.05)


def is_up(port=None):
    try:
        return Client(port=port).reply_to("GET", "/healthz")[0] == 200
    except OSError:
        return False


def start_server(log=None, port=None, program=None):
    settings = {**os.environ, "PORT": str(port or os.environ["PORT"])}
    return subprocess.Popen([program or os.environ["PROGRAM"]], stderr=log, env=settings)
