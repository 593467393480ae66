#!/usr/bin/env python3
# Runs the built program daily on a large intake, against the demo's service over a real socket, and
# checks the rules against the service's own record after each run.
import csv
import json
import os
import random
import subprocess
import sys
import threading
import time
from collections import Counter
from pathlib import Path

sys.dont_write_bytecode = True
sys.path.insert(0, str(Path(__file__).resolve().parent.parent / "demo"))
from service import Service

GRADUATES, DIVISIONS, PLACES, DAYS = 10_000, 20, 100, 6

# The divisions mostly agree about who's best, which makes them compete for the same people.
rng = random.Random(1)
names = [f"Division {n}" for n in range(DIVISIONS)]
choices = {f"g{n}": rng.sample(names, rng.randint(1, DIVISIONS)) for n in range(GRADUATES)}
rankings = {name: sorted(choices, key=lambda id: int(id[1:]) + rng.gauss(0, 200)) for name in names}
lists = {
    "reply_days": 2,
    "divisions": [{"name": name, "places": PLACES, "ranking": rankings[name]} for name in names],
    "graduates": [{"id": id, "choices": chosen} for id, chosen in choices.items()],
}
Path("lists.json").write_text(json.dumps(lists))

service = Service(int(os.environ["PORT"]))
threading.Thread(target=service.serve_forever, daemon=True).start()
settings = {**os.environ, "OFFER_SERVICE_URL": os.environ["URL"], "OFFER_SERVICE_TOKEN": "placeholder"}


def printed_by(command):
    started = time.monotonic()
    output = subprocess.run(
        [os.environ["PROGRAM"], command, "."], env=settings, check=True, text=True, stdout=subprocess.PIPE
    ).stdout
    print(f"{command} took {time.monotonic() - started:.1f} s")
    return output


def having(*statuses):
    return {key for key, offer in service.offers.items() if offer["status"] in statuses}


def is_eligible(division, id, held):
    if division not in choices[id] or (division, id) in service.offers:
        return False
    return not any((better, id) in held for better in choices[id][:choices[id].index(division)])


def best_acceptances():
    best = {}
    for division, id in having("accepted"):
        best[id] = min(best.get(id, division), division, key=choices[id].index)
    return {(division, id) for id, division in best.items()}


for day in range(DAYS):
    service.days_ahead = day
    earlier, jobs = set(service.offers), best_acceptances()
    output = printed_by("run")
    new = set(service.offers) - earlier
    print(f"day {day}: {len(new)} new offers")

    held = having("open", "accepted")
    assert Counter(division for division, _ in held) == {name: PLACES for name in names}
    assert having("accepted") == jobs
    assert output.count("    Ranked ") == len(new)
    for division in names:
        ranking = rankings[division]
        first = next(at for at, id in enumerate(ranking) if is_eligible(division, id, held))
        assert not any((division, id) in new for id in ranking[first:]), "someone was passed over"

    for key in sorted(having("open")):
        service.offers[key]["status"] = rng.choice(["accepted", "declined", "open", "open"])

assert having("withdrawn") and having("released")

# Every open offer expires, and the service refuses to withdraw those of someone with few choices.
stuck = min((id for _, id in having("open")), key=lambda id: (len(choices[id]), id))
post = service.post
service.post = lambda path, body: None if body["graduate"] == stuck else post(path, body)
service.days_ahead += 3
earlier = set(service.offers)
outcome = subprocess.run([os.environ["PROGRAM"], "run", "."], env=settings, text=True, capture_output=True)
assert outcome.returncode == 1
offering = {division for division, _ in set(service.offers) - earlier}
promised = Counter(division for division, _ in having("open", "accepted"))
for name in names:
    is_paused = name in choices[stuck]
    assert (f"{name} makes no new offers, and waits for {stuck}\n" in outcome.stderr) == is_paused
    assert name not in offering if is_paused else promised[name] == PLACES
assert offering

assert printed_by("status").count("    Ranked ") == len(service.offers)


def roster():
    return list(csv.DictReader(printed_by("roster").splitlines()))


# The service is mended. Then a third of the graduates leave, and only their open offers are withdrawn.
service.post = post
printed_by("run")
left = set(rng.sample(sorted(choices), GRADUATES // 3))
marked = [{**graduate, "left": graduate["id"] in left} for graduate in lists["graduates"]]
Path("lists.json").write_text(json.dumps({**lists, "graduates": marked}))
earlier, jobs, was_open = set(service.offers), having("accepted"), having("open")
output = printed_by("run")
taken_back = was_open - having("open")
assert taken_back and taken_back == {(division, id) for division, id in was_open if id in left}
assert output.count(": withdrawn\n") == len(taken_back) and having("accepted") == jobs
assert not any(id in left for _, id in set(service.offers) - earlier)
assert Counter(division for division, _ in having("open", "accepted")) == {name: PLACES for name in names}
assert {row["graduate"] for row in roster() if row["standing"] == "left"} == left
assert printed_by("status").count("    Ranked ") == len(service.offers)

# The marks are removed, and the intake winds down. First upgrades end, and the free places go to
# people with no job.
for key in sorted(having("open")):
    service.offers[key]["status"] = rng.choice(["accepted", "declined"])
lists["upgrades_until"] = service.time()
for division in lists["divisions"]:
    division["closes"] = service.time(days=1)
Path("lists.json").write_text(json.dumps(lists))
earlier = set(service.offers)
assert printed_by("run").endswith("\n\nUpgrades have ended.\n")
offered = {id for _, id in set(service.offers) - earlier}
employed = {id for _, id in having("accepted")}
assert offered and not offered & employed
assert {row["graduate"] for row in roster() if row["standing"] == "hired"} == employed

# Then the divisions close, and the last offers run their time.
earlier, still_open = set(service.offers), having("open")
service.days_ahead += 1
assert printed_by("run").endswith(f"Closed: {', '.join(names)}\n") and having("open") == still_open
service.days_ahead += 2
assert printed_by("run").endswith("The intake is complete.\n") and set(service.offers) == earlier
rows = roster()
assert {(row["job"], row["graduate"]) for row in rows if row["job"]} == having("accepted")
assert [row["standing"] for row in rows] == ["hired" if id in employed else "unplaced" for id in choices]
