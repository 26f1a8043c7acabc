"""What the scripts here share: running the built server, calling it, and timing their steps.

Run a script in an empty folder, with the server's path in PROGRAM and a free port in PORT.
"""
import http.client
import json
import math
import os
import subprocess
import threading
import time
from concurrent.futures import ThreadPoolExecutor

# The server closes a connection that stays idle, so one isn't reused after this many seconds.
MAX_IDLE = 2


class Server:
    """Runs the server for a `with` block, and then checks that it stops cleanly."""

    def __enter__(self):
        self.log = open("server.log", "w")
        self.start()
        return self

    def __exit__(self, error_type, *_):
        try:
            if error_type is None:
                self.process.terminate()
                assert self.process.wait(30) == 0, "the server didn't stop cleanly"
        finally:
            self.process.kill()

    def start(self):
        self.connections = {}  # Each thread's connection, and when it was last used.
        self.process = subprocess.Popen([os.environ["PROGRAM"]], stdout=subprocess.PIPE, stderr=self.log)
        assert self.process.stdout.readline(), "the server didn't start"

    def kill_and_restart(self):
        self.process.kill()
        self.process.wait()
        self.start()

    def send(self, method, path, token, body):
        """Returns the reply's status and its JSON."""
        connections, thread = self.connections, threading.get_ident()
        connection, used_at = connections.pop(thread, (None, -math.inf))
        if time.monotonic() - used_at > MAX_IDLE:
            connection = http.client.HTTPConnection("127.0.0.1", os.environ["PORT"], timeout=120)
        headers = {"content-type": "application/json"}
        if token:
            headers["authorization"] = f"Bearer {token}"
        connection.request(method, path, None if body is None else json.dumps(body), headers)
        reply = connection.getresponse()
        answer = json.loads(reply.read() or "{}")
        connections[thread] = (connection, time.monotonic())
        return reply.status, answer

    def call(self, method, path, token, body=None, status=200, waits=False):
        """Checks the reply's status, and returns its JSON. With `waits`, it asks again after each
        409 `fitting`, which should only come once the server has waited 20 seconds."""
        while True:
            sent_at = time.monotonic()
            got, answer = self.send(method, path, token, body)
            if not waits or (got, answer.get("error")) != (409, "fitting"):
                assert got == status, (method, path, got, answer)
                return answer
            assert 19 < time.monotonic() - sent_at < 25, "the server didn't wait 20 seconds"

    def sign_up(self):
        """Returns an analyst's token."""
        return self.call("POST", "/join", None, {"name": "ann", "password": "a long password"})["token"]

    def open_study(self, analyst, form):
        """Returns the study's path."""
        study = "/studies/" + self.call("POST", "/studies", analyst, form, 201)["id"]
        self.call("POST", f"{study}/open", analyst)
        return study

    def take_survey(self, analyst, study, label, choose):
        """Invites a panelist, who takes the position that `choose` gives for each set's offers, and
        quits if it gives None."""
        token = self.call("POST", f"{study}/panelists", analyst, {"label": label}, 201)["token"]
        survey = self.call("POST", "/survey/start", token)
        while "set" in survey:
            position = choose(survey["set"]["offers"])
            if position is None:
                return
            choice = {"set": survey["set"]["number"], "offer": position + 1}
            survey = self.call("POST", "/survey/choices", token, choice)


def run_panel(people, take_part):
    """Calls `take_part` with each panelist's number, several at a time."""
    with ThreadPoolExecutor(8) as pool:
        list(pool.map(take_part, range(people)))


class Stopwatch:
    def __init__(self):
        self.began = time.monotonic()

    def report(self, step, limit=math.inf):
        """Prints the seconds since the last report, which have to be under `limit`."""
        taken, self.began = time.monotonic() - self.began, time.monotonic()
        print(f"{step}: {taken:.2f} s", flush=True)
        assert taken < limit, f"that's over {limit} s"
