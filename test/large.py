#!/usr/bin/env python3
# Plays a journal with years of trade, and checks that every mold ends up paid for exactly.
# To time a larger one, pass the number of shipments.
import collections
import json
import os
import random
import subprocess
import sys

SHIPMENTS = int(sys.argv[1]) if len(sys.argv) > 1 else 100_000
MOLDS, PARTS = 1000, 10_000

rng = random.Random(1)
costs = collections.Counter()
events = []
for mold in range(MOLDS):
    costs[f"M{mold}"] = cost = rng.randrange(100_000, 5_000_000)
    events.append(dict(type="mold", id=f"M{mold}", rated_life=200_000, costs={f"C{mold % 50}": cost}))
for part in range(PARTS):
    molds = [f"M{part % MOLDS}", f"M{(part + 50) % MOLDS}"]
    events.append(dict(type="part", id=f"P{part}", customer=f"C{part % 50}", base_price=12.5,
                       forecast=rng.randrange(1, SHIPMENTS // 10), molds=molds))
for shipment in range(SHIPMENTS):
    part = f"P{rng.randrange(PARTS)}"
    events.append(dict(type="ship", id=f"S{shipment}", part=part, quantity=rng.randrange(50, 1000)))
    if shipment % 10 == 9:
        events.append(dict(type="reject", shipment=f"S{shipment - rng.randrange(10)}", quantity=50))
    if shipment % 100 == 0:
        events.append(dict(type="forecast", part=part, total=rng.randrange(SHIPMENTS // 10)))
    if shipment % 200 == 0:
        mold = rng.randrange(MOLDS // 2)  # The other molds have neither caps nor payments.
        account = dict(mold=f"M{mold}", customer=f"C{mold % 50}")
        events.append(dict(type="cap", per_piece=rng.randrange(2000) / 100, **account))
        events.append(dict(type="payment", id=f"S{shipment}", amount=rng.randrange(100_000), **account))
    if shipment % 500 == 0:
        customer = f"C{rng.randrange(25)}"  # The other customers stay in sen.
        events.append(dict(type="rounding", customer=customer, to=rng.choice(["yen", "sen"])))
# Half of the molds run out of forecast first, which trues up those that have a cap.
events += [dict(type="forecast", part=f"P{part}", total=0) for part in range(0, PARTS, 2)]
events += [dict(type="discontinue", part=f"P{part}") for part in range(PARTS)]

with open("journal.jsonl", "w") as journal:
    journal.writelines(json.dumps(event) + "\n" for event in events)

command = [os.environ["PROGRAM"], "journal.jsonl"]
subprocess.run(command, check=True, stdout=subprocess.DEVNULL)
results = json.loads(subprocess.run(command + ["--json"], check=True, capture_output=True).stdout)

paid = collections.Counter()
for entry in results["entries"]:
    for posting in entry["outcome"]["postings"]:
        yen = posting["amounts"]
        paid[posting["mold"]] += (yen["surcharge"] + yen["lump_sum"] + yen["payment"] + yen["true_up"]
                                  - yen["refund"] - yen["reject_credit"] + yen["already_refunded"])
assert paid == costs, "what was billed differs from the cost"
