#!/usr/bin/env python3
"""Times tallies and splits on the built server, and kills it partway through a split.

The argument is the number of panelists for the largest design, who are in five clear camps.
"""
import math
import random
import sys
import time
from concurrent.futures import ThreadPoolExecutor

from harness import Server, Stopwatch, run_panel

PANEL = int(sys.argv[1]) if len(sys.argv) > 1 else 100
SHOP = {
    "brand": {"Acme": 0, "Bolt": 0, "Crest": 0},
    "delivery": {"free": 0.4, "paid": -0.4},
    "warranty": {"1y": -0.5, "2y": 0, "5y": 0.5},
    "price": {"$30": 0.9, "$40": 0.3, "$50": -0.3, "$60": -0.9},
}


def run_study(camps, people, offers_per_set, sets):
    """Returns the path of a closed study. A camp has a score for each level of each feature, and
    each panelist's label is the position of their camp."""
    form = {
        "title": "Camps",
        "features": [{"name": name, "levels": list(levels)} for name, levels in camps[0].items()],
        "offers_per_set": offers_per_set,
        "sets": sets,
        "exclusions": {"failed_attention": False},
    }
    study = server.open_study(analyst, form)

    def take_part(number):
        camp, rng = number % len(camps), random.Random(number)

        def choose(offers):
            weights = [math.exp(sum(camps[camp][name][offer[name]] for name in offer)) for offer in offers]
            return rng.choices(range(len(offers)), weights)[0]

        server.take_survey(analyst, study, str(camp), choose)

    run_panel(people, take_part)
    stopwatch.report(f"{people} panelists")
    assert server.call("GET", f"{study}/tally", analyst)["used"] == people
    stopwatch.report("tally", limit=1)
    server.call("POST", f"{study}/close", analyst)
    return study


def split(study, count, status=200):
    return server.call("POST", f"{study}/segments", analyst, {"count": count}, status, waits=True)


with Server() as server:
    stopwatch = Stopwatch()
    analyst = server.sign_up()
    loyal = [{**SHOP, "brand": {"Acme": score, "Bolt": -score, "Crest": 0}} for score in (2, -2)]
    shop = run_study(loyal, 600, 3, 10)
    assert all(abs(segment["size"] - 0.5) < 0.03 for segment in split(shop, 2)["segments"])
    stopwatch.report("split in two", limit=5)

    rng = random.Random(1)
    camps = [
        {f"feature {f}": {f"level {n}": rng.gauss(0, 0.6) for n in range(15)} for f in range(12)}
        for _ in range(5)
    ]
    largest = run_study(camps, PANEL, 6, 30)

    # This request loses its connection, unless the panel is small enough to be split by then.
    ThreadPoolExecutor().submit(split, largest, 5)
    time.sleep(PANEL / 500)
    server.kill_and_restart()
    stopwatch.report("kill and restart")

    splitting = ThreadPoolExecutor().submit(split, largest, 5)
    small = run_study(loyal, 40, 3, 10)
    assert server.call("GET", f"{small}/results", analyst)["used"] == 40
    assert PANEL < 5000 or not splitting.done(), "the small study waited for the split"
    assert [segment["members"] for segment in splitting.result()["segments"]] == [PANEL // 5] * 5
    stopwatch.report("split in five", limit=300)

    pairs, cursor = set(), ""
    while cursor is not None:
        page = server.call("GET", f"{largest}/panelists?segments=5&limit=200&from={cursor}", analyst)
        pairs |= {(panelist["label"], panelist["segment"]) for panelist in page["panelists"]}
        cursor = page["next"]
    assert len(pairs) == 5, pairs
    market = [{name: rng.choice(list(levels)) for name, levels in camps[0].items()} for _ in range(100)]
    shares = server.call("POST", f"{largest}/predictions", analyst, {"offers": market, "segments": 5})["shares"]
    assert abs(sum(share["share"] for share in shares) - 1) < 1e-9
    stopwatch.report("list and predict")

    # The analyst's next split mustn't have to wait for that of a deleted study.
    ThreadPoolExecutor().submit(split, largest, 4)
    time.sleep(PANEL / 2500)
    server.call("DELETE", largest, analyst, status=204)
    split(largest, 4, status=404)
    split(small, 2)
    stopwatch.report("delete partway, and split another", limit=5)
