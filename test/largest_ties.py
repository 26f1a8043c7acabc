#!/usr/bin/env python3
"""Sends the largest designs with and without ties to the built server, and times its answers.

PROGRAM is the server's path and PORT is a free port. Run it in an empty folder.
"""
import http.client
import itertools
import json
import os
import random
import re
import subprocess
import time


def call(path, token, body=None):
    connection = http.client.HTTPConnection("127.0.0.1", os.environ["PORT"], timeout=60)
    headers = {"content-type": "application/json"}
    if token:
        headers["authorization"] = f"Bearer {token}"
    connection.request("POST", path, None if body is None else json.dumps(body), headers)
    reply = connection.getresponse()
    return reply.status, json.loads(reply.read())


def expect_answer(forbidden, expected, level_count=15, seconds=2):
    features = [{"name": name, "levels": levels[:level_count]} for name in names]
    began = time.monotonic()
    status, reply = call("/studies", analyst, {"title": "Large", "features": features, "forbidden": forbidden})
    taken = time.monotonic() - began
    answer = [status, reply.get("error"), *re.findall(r"features\[\d+\]", reply.get("message", ""))]
    print(f"{len(forbidden)} forbidden: {answer} in {taken:.2f} s", flush=True)
    assert answer == expected, reply
    assert taken < seconds
    if status == 201:
        assert call(f"/studies/{reply['id']}/open", analyst)[0] == 200


def f12_above_f5_by(gaps):
    return [{"f5": a, "f12": b} for a in levels for b in levels if int(b) - int(a) not in gaps]


rng = random.Random(1)
names = [f"f{n}" for n in range(1, 13)]
levels = [str(n) for n in range(1, 16)]
server = subprocess.Popen([os.environ["PROGRAM"]], stdout=subprocess.PIPE, stderr=open("server.log", "w"))
try:
    assert server.stdout.readline(), "the server didn't start"
    analyst = call("/join", None, {"name": "ann", "password": "a long password"})[1]["token"]
    expect_answer(f12_above_f5_by([0]), [422, "tied_features", "features[4]", "features[11]"])
    expect_answer(f12_above_f5_by([0, 1]), [201, None])
    expect_answer([{name: rng.choice(levels) for name in rng.sample(names, 2)} for _ in range(1000)], [201, None])

    # Twelve features that all have different levels out of twelve are tied, but showing that uses up
    # all of the search's steps.
    all_different = [{a: level, b: level} for a, b in itertools.combinations(names, 2) for level in levels[:12]]
    expect_answer(all_different, [422, "too_tangled"], level_count=12, seconds=20)
finally:
    server.kill()
