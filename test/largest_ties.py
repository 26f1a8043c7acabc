#!/usr/bin/env python3
"""Sends the largest designs with and without ties to the built server, and times its answers."""
import itertools
import random
import re

from harness import Server, Stopwatch


def expect_answer(forbidden, expected, level_count=15, seconds=2):
    features = [{"name": name, "levels": levels[:level_count]} for name in names]
    form = {"title": "Large", "features": features, "forbidden": forbidden}
    stopwatch = Stopwatch()
    status, reply = server.send("POST", "/studies", analyst, form)
    answer = [status, reply.get("error"), *re.findall(r"features\[\d+\]", reply.get("message", ""))]
    stopwatch.report(f"{len(forbidden)} forbidden, {answer}", limit=seconds)
    assert answer == expected, reply
    if status == 201:
        server.call("POST", f"/studies/{reply['id']}/open", analyst)


def f12_above_f5_by(gaps):
    return [{"f5": a, "f12": b} for a in levels for b in levels if int(b) - int(a) not in gaps]


rng = random.Random(1)
names = [f"f{n}" for n in range(1, 13)]
levels = [str(n) for n in range(1, 16)]
with Server() as server:
    analyst = server.sign_up()
    expect_answer(f12_above_f5_by([0]), [422, "tied_features", "features[4]", "features[11]"])
    expect_answer(f12_above_f5_by([0, 1]), [201, None])
    expect_answer([{name: rng.choice(levels) for name in rng.sample(names, 2)} for _ in range(1000)], [201, None])

    # Twelve features that all have different levels out of twelve are tied, but showing that uses up
    # all of the search's steps.
    all_different = [{a: level, b: level} for a, b in itertools.combinations(names, 2) for level in levels[:12]]
    expect_answer(all_different, [422, "too_tangled"], level_count=12, seconds=20)
