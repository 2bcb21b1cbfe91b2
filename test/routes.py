#!/usr/bin/env python3
"""Asks the built program for routes through made-up worlds, and checks each report, line and picture."""
import random
import sys

sys.dont_write_bytecode = True
from check_picture import draw_and_check
from check_route import Request, ask_and_check
from table import Table
from worlds import AWKWARD_NAMES, random_world

# A route with no steps is the only finding.
rows = [("Gate", "north", "Harbor"), ("Harbor", "south", "Gate")]
ask_and_check(draw_and_check(rows), Table(rows), Request("Gate", "Gate"))

names = AWKWARD_NAMES
rows = [(here, "east", there) for here, there in zip(names, names[1:])]
plain = draw_and_check(rows)
for request in [Request(names[0], names[4]), Request(names[2], names[0]), Request(names[0], names[2], names[1::2])]:
    ask_and_check(plain, Table(rows), request)

kinds = set()
for seed in range(100):
    rng = random.Random(seed)
    rows = random_world(
        rng, size=rng.randrange(2, 40), passage_counts=[1, 2, 3], reach=4,
        pick_rows=lambda both: rng.sample(both, rng.choice([1, 2])),
    )
    rows += [("", "", ""), *rng.choices(rows, k=3)]
    rng.shuffle(rows)
    print("seed", seed)
    table = Table(rows, rng.choice(Table(rows).zones))
    plain = draw_and_check(rows, table.start)
    for _ in range(6):
        ends = rng.choices(table.zones, k=2)
        avoided = [zone for zone in rng.choices(table.zones, k=rng.randrange(6)) if zone not in ends]
        kinds.add(ask_and_check(plain, table, Request(*ends, avoided))[1])
assert len(kinds) == 5, f"some kind of answer never came up: {kinds}"
