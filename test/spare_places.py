#!/usr/bin/env python3
# With slightly more places than graduates, the divisions keep taking graduates from each other until
# one has been through its whole ranking. Such a run has to cost about as much as its neighbor with too
# few places, and both have to make the offers that plain deferred acceptance does.
import json
import os
import random
import resource
import subprocess
import sys
import threading
from pathlib import Path

sys.dont_write_bytecode = True
sys.path.insert(0, str(Path(__file__).resolve().parent.parent / "demo"))
from service import Service

NAMES = [f"Division {n}" for n in range(20)]

# How a graduate chooses, and what a division sorts the graduates by.
CHOOSING = {
    "at random": lambda rng: rng.sample(NAMES, len(NAMES)),
    "alike": lambda rng: sorted(NAMES, key=lambda name: NAMES.index(name) + rng.gauss(0, 3)),
    "a few": lambda rng: rng.sample(NAMES, rng.randint(1, len(NAMES))),
}
RANKING = {
    "at random": lambda name, id, chosen: 0,
    "alike": lambda name, id, chosen: id,
    "the least keen first": lambda name, id, chosen: -(chosen + [name]).index(name),
}

service = Service(int(os.environ["PORT"]))
threading.Thread(target=service.serve_forever, daemon=True).start()
settings = {**os.environ, "OFFER_SERVICE_URL": os.environ["URL"], "OFFER_SERVICE_TOKEN": "placeholder"}


def expected_round(places, rankings, choices, earlier):
    """Returns a round's offers, given that none of the earlier ones still holds a place."""
    queues = {name: iter(rankings[name]) for name in NAMES}
    free, drafts = NAMES * places, {}
    while free:
        name = free.pop()
        for id in queues[name]:
            if (name, id) in earlier or name not in choices[id]:
                continue
            if id in drafts:
                if choices[id].index(drafts[id]) < choices[id].index(name):
                    continue
                free.append(drafts[id])
            drafts[id] = name
            break
    return {(name, id) for id, name in drafts.items()}


def cost_of_runs(graduates, places, choosing, ranking, runs):
    """Returns the processor time of each run, which a busy machine upsets less than the clock's."""
    rng = random.Random(1)
    choices = {f"graduate-{n:05}@example.com": CHOOSING[choosing](rng) for n in range(graduates)}
    rankings = {name: rng.sample(list(choices), graduates) for name in NAMES}
    for name in NAMES:
        rankings[name].sort(key=lambda id: RANKING[ranking](name, id, choices[id]))
    Path("lists.json").write_text(json.dumps({
        "reply_days": 7,
        "divisions": [{"name": name, "places": places, "ranking": rankings[name]} for name in NAMES],
        "graduates": [{"id": id, "choices": chosen} for id, chosen in choices.items()],
    }))
    Path("ledger.json").unlink(missing_ok=True)
    service.offers.clear()

    costs = []
    for _ in range(runs):
        service.days_ahead += 8
        earlier, started = set(service.offers), resource.getrusage(resource.RUSAGE_CHILDREN).ru_utime
        subprocess.run([os.environ["PROGRAM"], "run", "."], env=settings, check=True, stdout=subprocess.DEVNULL)
        costs.append(round(resource.getrusage(resource.RUSAGE_CHILDREN).ru_utime - started, 2))
        assert set(service.offers) - earlier == expected_round(places, rankings, choices, earlier)
    print(f"{graduates} graduates and {places} places each took {costs} s", flush=True)
    return costs


def compare(spare, scarce, choosing, ranking, runs):
    """Each intake is given as its number of graduates, and each division's places."""
    print(f"choosing {choosing}, and ranking {ranking}")
    neighbors = cost_of_runs(*scarce, choosing, ranking, runs)
    for cost, neighbor in zip(cost_of_runs(*spare, choosing, ranking, runs), neighbors):
        assert cost <= 3 * neighbor + 1, "spare places made a run slow"


for choosing in CHOOSING:
    for ranking in RANKING:
        compare((1_999, 100), (2_001, 100), choosing, ranking, runs=1)

compare((9_999, 500), (9_999, 450), "at random", "at random", runs=3)
