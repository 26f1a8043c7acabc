#!/usr/bin/env python3
"""Runs the largest design through the built server, and kills it just after the study closes.

PROGRAM is the server's path and PORT is a free port. Run it in an empty folder. The argument is the
number of panelists, who all answer by the same known tastes, except that some quit or don't look.
"""
import http.client
import json
import math
import os
import random
import subprocess
import sys
import threading
import time
from concurrent.futures import ThreadPoolExecutor

PANEL = int(sys.argv[1]) if len(sys.argv) > 1 else 100
FEATURES, LEVELS, OFFERS, SETS, FORBIDDEN = 12, 15, 6, 30, 1000

rng = random.Random(1)
names = [f"feature {f}" for f in range(FEATURES)]
levels = [f"level {n}" for n in range(LEVELS)]
forbidden = [{name: rng.choice(levels) for name in rng.sample(names, 2)} for _ in range(FORBIDDEN)]
forbidden_pairs = {tuple(sorted(combination.items())) for combination in forbidden}
tastes = {
    (name, level): (n - (LEVELS - 1) / 2) * f / 100
    for f, name in enumerate(names)
    for n, level in enumerate(levels)
}
local = threading.local()


def start():
    local.connection = None
    server = subprocess.Popen([os.environ["PROGRAM"]], stdout=subprocess.PIPE, stderr=log)
    assert server.stdout.readline(), "the server didn't start"
    return server


def call(method, path, token, body=None, status=200):
    if not getattr(local, "connection", None):
        local.connection = http.client.HTTPConnection("127.0.0.1", os.environ["PORT"], timeout=120)
    headers = {"content-type": "application/json"}
    if token:
        headers["authorization"] = f"Bearer {token}"
    sent_at = time.monotonic()
    local.connection.request(method, path, None if body is None else json.dumps(body), headers)
    reply = local.connection.getresponse()
    answer = json.loads(reply.read() or "{}")
    if answer.get("error") == "fitting":
        assert time.monotonic() - sent_at > 19, "the server didn't wait for the fit"
        return call(method, path, token, body, status)
    assert reply.status == status, (method, path, reply.status, answer)
    return answer


def utility(offer):
    return sum(tastes[pick] for pick in offer.items())


def check_set(offers):
    assert len({json.dumps(offer) for offer in offers}) == OFFERS
    for offer in offers:
        picks = sorted(offer.items())
        assert not any((a, b) in forbidden_pairs for a in picks for b in picks), offer


def take_part(number):
    token = call("POST", f"{study}/panelists", analyst, {"label": str(number)}, 201)["token"]
    own_rng, favorites = random.Random(number), []
    survey = call("POST", "/survey/start", token)
    while "set" in survey and not (number % 20 == 0 and len(favorites) == 5):
        offers = survey["set"]["offers"]
        check_set(offers)
        weights = [math.exp(utility(offer)) for offer in offers]
        earlier = [offer for shown, offer in favorites if all(each in offers for each in shown)]
        chosen = earlier[0] if earlier else own_rng.choices(offers, weights)[0]
        favorites.append((offers, chosen))
        position = 0 if number % 20 == 1 else offers.index(chosen)
        choice = {"set": survey["set"]["number"], "offer": position + 1}
        survey = call("POST", "/survey/choices", token, choice)


def report(step):
    global began
    print(f"{step}: {time.time() - began:.1f} s", flush=True)
    began = time.time()


log = open("server.log", "w")
server = start()
try:
    began = time.time()
    analyst = call("POST", "/join", None, {"name": "ann", "password": "a long password"})["token"]
    form = {
        "title": "The largest",
        "features": [{"name": name, "levels": levels} for name in names],
        "forbidden": forbidden,
        "offers_per_set": OFFERS,
        "sets": SETS,
    }
    study = "/studies/" + call("POST", "/studies", analyst, form, 201)["id"]
    call("POST", f"{study}/open", analyst)
    with ThreadPoolExecutor(8) as pool:
        list(pool.map(take_part, range(PANEL)))
    report(f"{PANEL} panelists")

    local.connection = None
    each_reason = PANEL // 20
    tally = call("GET", f"{study}/tally", analyst)
    assert (tally["responses"], tally["used"], tally["excluded"]) == (PANEL, None, None), tally
    assert tally["excluded_for"] == {"incomplete": each_reason, "failed_attention": None, "too_fast": 0}
    report("tally")

    call("POST", f"{study}/close", analyst)
    server.kill()
    server.wait()
    server = start()
    report("restart")
    results = call("GET", f"{study}/results", analyst)
    report("fit")

    assert call("GET", f"{study}/tally", analyst) == {name: results[name] for name in tally}
    assert (results["responses"], results["used"]) == (PANEL, PANEL - 2 * each_reason), results
    assert results["excluded_for"] == {"incomplete": each_reason, "failed_attention": each_reason, "too_fast": 0}
    for feature in results["features"]:
        for level in feature["levels"]:
            error = level["score"] - tastes[feature["name"], level["name"]]
            assert abs(error) < 6 * level["standard_error"] < 12 / math.sqrt(PANEL), level

    market = [{name: rng.choice(levels) for name in names} for _ in range(100)]
    shares = call("POST", f"{study}/predictions", analyst, {"offers": market})["shares"]
    assert [share["offer"] for share in shares] == market
    assert abs(sum(share["share"] for share in shares) - 1) < 1e-9
    assert len(call("GET", f"{study}/panelists?limit=200", analyst)["panelists"]) == min(PANEL, 200)
    call("DELETE", study, analyst, status=204)
    report("predict, list and delete")

    server.terminate()
    assert server.wait(30) == 0, "the server didn't stop cleanly"
finally:
    server.kill()
