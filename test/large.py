#!/usr/bin/env python3
"""Draws worlds of the size of a large game with the built program, and checks each picture."""
import random
import sys

sys.dont_write_bytecode = True
from check_picture import draw_and_check
from check_route import Request, ask_and_check, check_report
from table import OPPOSITE, Table, reverse

rng = random.Random(1)


def both_ways(passages):
    rows = passages + [reverse(exit) for exit in passages]
    rng.shuffle(rows)
    return rows


# 20,000 zones on two floors, with 20 passages that lead from the east edge to the west edge. No
# other portal is needed.
streets = [
    passage
    for floor in "AB" for a in range(100) for b in range(99)
    for passage in [
        (f"{floor}{b},{a}", "east", f"{floor}{b + 1},{a}"),
        (f"{floor}{a},{b}", "south", f"{floor}{a},{b + 1}"),
    ]
]
stairs = [(f"A{a},{a}", "down", f"B{a},{a}") for a in range(100)]
wraps = [(f"A99,{a}", "east", f"A0,{a + 3}") for a in range(0, 100, 5)]
rows = both_ways(streets + stairs + wraps)
city = draw_and_check(rows)
assert len(city.portals()) == 20

# Many routes across it tie, and this one has to find the gap in a wall.
wall = [f"{floor}{a},50" for floor in "AB" for a in range(100) if a != 70]
assert check_report(city, Table(rows), Request("A10,0", "B20,99", wall))[0] == "Route"

# A road that turns right 2,000 times, so that nearly every corridor has to stretch.
turns = ["north", "east", "south", "west"]
rows = both_ways([(f"Z{n}", turns[n % 4], f"Z{n + 1}") for n in range(2000)])
road = draw_and_check(rows)
assert not road.portals()
assert ask_and_check(road, Table(rows), Request("Z2000", "Z0"))[1] == "Route"

# Exits that go anywhere at all.
draw_and_check([
    (f"Z{rng.randrange(2000)}", rng.choice(list(OPPOSITE)), f"Z{rng.randrange(2000)}")
    for _ in range(5000)
])
