#!/usr/bin/env python3
"""Times tallies and splits on the built server, and kills it partway through a split.

PROGRAM is the server's path and PORT is a free port. Run it in an empty folder. The argument is the
number of panelists for the largest design, who are in five clear camps.
"""
import http.client
import json
import math
import os
import random
import subprocess
import sys
import threading
import time
from concurrent.futures import ThreadPoolExecutor

PANEL = int(sys.argv[1]) if len(sys.argv) > 1 else 100
SHOP = {
    "brand": {"Acme": 0, "Bolt": 0, "Crest": 0},
    "delivery": {"free": 0.4, "paid": -0.4},
    "warranty": {"1y": -0.5, "2y": 0, "5y": 0.5},
    "price": {"$30": 0.9, "$40": 0.3, "$50": -0.3, "$60": -0.9},
}
local = threading.local()


def start():
    local.connection = None
    server = subprocess.Popen([os.environ["PROGRAM"]], stdout=subprocess.PIPE, stderr=log)
    assert server.stdout.readline(), "the server didn't start"
    return server


def call(method, path, token, body=None, status=200, waits=False):
    """With `waits`, it asks again after each 409 `fitting`."""
    if not getattr(local, "connection", None):
        local.connection = http.client.HTTPConnection("127.0.0.1", os.environ["PORT"], timeout=120)
    headers = {"content-type": "application/json"}
    if token:
        headers["authorization"] = f"Bearer {token}"
    sent_at = time.monotonic()
    local.connection.request(method, path, None if body is None else json.dumps(body), headers)
    reply = local.connection.getresponse()
    answer = json.loads(reply.read() or "{}")
    if waits and (reply.status, answer.get("error")) == (409, "fitting"):
        assert 19 < time.monotonic() - sent_at < 25, "the server didn't wait 20 seconds"
        return call(method, path, token, body, status, waits)
    assert reply.status == status, (method, path, reply.status, answer)
    return answer


def run_study(camps, people, offers_per_set, sets):
    """Returns the path of a closed study. A camp has a score for each level of each feature, and
    each panelist's label is the position of their camp."""
    form = {
        "title": "Camps",
        "features": [{"name": name, "levels": list(levels)} for name, levels in camps[0].items()],
        "offers_per_set": offers_per_set,
        "sets": sets,
        "exclusions": {"failed_attention": False},
    }
    study = "/studies/" + call("POST", "/studies", analyst, form, 201)["id"]
    call("POST", f"{study}/open", analyst)

    def take_part(number):
        camp, rng = number % len(camps), random.Random(number)
        token = call("POST", f"{study}/panelists", analyst, {"label": str(camp)}, 201)["token"]
        survey = call("POST", "/survey/start", token)
        while "set" in survey:
            offers = survey["set"]["offers"]
            weights = [math.exp(sum(camps[camp][name][offer[name]] for name in offer)) for offer in offers]
            [position] = rng.choices(range(len(offers)), weights)
            survey = call("POST", "/survey/choices", token, {"set": survey["set"]["number"], "offer": position + 1})

    with ThreadPoolExecutor(8) as pool:
        list(pool.map(take_part, range(people)))
    local.connection = None
    report(f"{people} panelists")
    assert call("GET", f"{study}/tally", analyst)["used"] == people
    report("tally", limit=1)
    call("POST", f"{study}/close", analyst)
    return study


def split(study, count, status=200):
    return call("POST", f"{study}/segments", analyst, {"count": count}, status, waits=True)


def report(step, limit=math.inf):
    global began
    taken, began = time.monotonic() - began, time.monotonic()
    print(f"{step}: {taken:.2f} s", flush=True)
    assert taken < limit, f"that's over {limit} s"


log = open("server.log", "w")
server = start()
try:
    began = time.monotonic()
    analyst = call("POST", "/join", None, {"name": "ann", "password": "a long password"})["token"]
    loyal = [{**SHOP, "brand": {"Acme": score, "Bolt": -score, "Crest": 0}} for score in (2, -2)]
    shop = run_study(loyal, 600, 3, 10)
    assert all(abs(segment["size"] - 0.5) < 0.03 for segment in split(shop, 2)["segments"])
    report("split in two", limit=5)

    rng = random.Random(1)
    camps = [
        {f"feature {f}": {f"level {n}": rng.gauss(0, 0.6) for n in range(15)} for f in range(12)}
        for _ in range(5)
    ]
    largest = run_study(camps, PANEL, 6, 30)

    # This request loses its connection, unless the panel is small enough to be split by then.
    ThreadPoolExecutor().submit(split, largest, 5)
    time.sleep(PANEL / 500)
    server.kill()
    server.wait()
    server = start()
    report("kill and restart")

    splitting = ThreadPoolExecutor().submit(split, largest, 5)
    small = run_study(loyal, 40, 3, 10)
    assert call("GET", f"{small}/results", analyst)["used"] == 40
    assert PANEL < 5000 or not splitting.done(), "the small study waited for the split"
    assert [segment["members"] for segment in splitting.result()["segments"]] == [PANEL // 5] * 5
    report("split in five", limit=300)

    local.connection = None
    pairs, cursor = set(), ""
    while cursor is not None:
        page = call("GET", f"{largest}/panelists?segments=5&limit=200&from={cursor}", analyst)
        pairs |= {(panelist["label"], panelist["segment"]) for panelist in page["panelists"]}
        cursor = page["next"]
    assert len(pairs) == 5, pairs
    market = [{name: rng.choice(list(levels)) for name, levels in camps[0].items()} for _ in range(100)]
    shares = call("POST", f"{largest}/predictions", analyst, {"offers": market, "segments": 5})["shares"]
    assert abs(sum(share["share"] for share in shares) - 1) < 1e-9
    report("list and predict")

    # The analyst's next split mustn't have to wait for that of a deleted study.
    ThreadPoolExecutor().submit(split, largest, 4)
    time.sleep(PANEL / 2500)
    call("DELETE", largest, analyst, status=204)
    split(largest, 4, status=404)
    split(small, 2)
    report("delete partway, and split another", limit=5)

    server.terminate()
    assert server.wait(30) == 0, "the server didn't stop cleanly"
finally:
    server.kill()
