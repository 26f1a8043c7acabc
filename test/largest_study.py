#!/usr/bin/env python3
"""Runs the largest design through the built server, and kills it just after the study closes.

The argument is the number of panelists, who all answer by the same known tastes, except that some
quit or don't look.
"""
import json
import math
import random
import sys

from harness import Server, Stopwatch, run_panel

PANEL = int(sys.argv[1]) if len(sys.argv) > 1 else 100
FEATURES, LEVELS, OFFERS, SETS, FORBIDDEN = 12, 15, 6, 30, 1000

rng = random.Random(1)
names = [f"feature {f}" for f in range(FEATURES)]
levels = [f"level {n}" for n in range(LEVELS)]
forbidden = [{name: rng.choice(levels) for name in rng.sample(names, 2)} for _ in range(FORBIDDEN)]
forbidden_pairs = {tuple(sorted(combination.items())) for combination in forbidden}
tastes = {
    (name, level): (n - (LEVELS - 1) / 2) * f / 100
    for f, name in enumerate(names)
    for n, level in enumerate(levels)
}


def utility(offer):
    return sum(tastes[pick] for pick in offer.items())


def check_set(offers):
    assert len({json.dumps(offer) for offer in offers}) == OFFERS
    for offer in offers:
        picks = sorted(offer.items())
        assert not any((a, b) in forbidden_pairs for a in picks for b in picks), offer


def take_part(number):
    own_rng, favorites = random.Random(number), []
    quits, is_careless = number % 20 == 0, number % 20 == 1

    def choose(offers):
        if quits and len(favorites) == 5:
            return None
        check_set(offers)
        weights = [math.exp(utility(offer)) for offer in offers]
        earlier = [offer for shown, offer in favorites if all(each in offers for each in shown)]
        chosen = earlier[0] if earlier else own_rng.choices(offers, weights)[0]
        favorites.append((offers, chosen))
        return 0 if is_careless else offers.index(chosen)

    server.take_survey(analyst, study, str(number), choose)


with Server() as server:
    stopwatch = Stopwatch()
    analyst = server.sign_up()
    form = {
        "title": "The largest",
        "features": [{"name": name, "levels": levels} for name in names],
        "forbidden": forbidden,
        "offers_per_set": OFFERS,
        "sets": SETS,
    }
    study = server.open_study(analyst, form)
    run_panel(PANEL, take_part)
    stopwatch.report(f"{PANEL} panelists")

    each_reason = PANEL // 20
    tally = server.call("GET", f"{study}/tally", analyst)
    assert (tally["responses"], tally["used"], tally["excluded"]) == (PANEL, None, None), tally
    assert tally["excluded_for"] == {"incomplete": each_reason, "failed_attention": None, "too_fast": 0}
    stopwatch.report("tally")

    server.call("POST", f"{study}/close", analyst)
    server.kill_and_restart()
    stopwatch.report("restart")
    results = server.call("GET", f"{study}/results", analyst, waits=True)
    stopwatch.report("fit")

    assert server.call("GET", f"{study}/tally", analyst) == {name: results[name] for name in tally}
    assert (results["responses"], results["used"]) == (PANEL, PANEL - 2 * each_reason), results
    assert results["excluded_for"] == {"incomplete": each_reason, "failed_attention": each_reason, "too_fast": 0}
    for feature in results["features"]:
        for level in feature["levels"]:
            error = level["score"] - tastes[feature["name"], level["name"]]
            assert abs(error) < 6 * level["standard_error"] < 12 / math.sqrt(PANEL), level

    market = [{name: rng.choice(levels) for name in names} for _ in range(100)]
    shares = server.call("POST", f"{study}/predictions", analyst, {"offers": market})["shares"]
    assert [share["offer"] for share in shares] == market
    assert abs(sum(share["share"] for share in shares) - 1) < 1e-9
    assert len(server.call("GET", f"{study}/panelists?limit=200", analyst)["panelists"]) == min(PANEL, 200)
    server.call("DELETE", study, analyst, status=204)
    stopwatch.report("predict, list and delete")
