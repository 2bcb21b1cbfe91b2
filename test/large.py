#!/usr/bin/env python3
"""Draws worlds of the size of a large game with the built program, and checks each picture."""
import random
import sys

sys.dont_write_bytecode = True
from check_picture import draw_and_check
from table import OPPOSITE

rng = random.Random(1)


def both_ways(passages):
    rows = passages + [(end, OPPOSITE[way], start) for start, way, end in passages]
    rng.shuffle(rows)
    return rows


# 20,000 zones on two floors, with 20 passages that lead from the east edge to the west edge. No
# other portal is needed.
streets = [
    passage
    for floor in "AB" for a in range(100) for b in range(99)
    for passage in [
        (f"{floor}{b},{a}", "east", f"{floor}{b + 1},{a}"),
        (f"{floor}{a},{b}", "south", f"{floor}{a},{b + 1}"),
    ]
]
stairs = [(f"A{a},{a}", "down", f"B{a},{a}") for a in range(100)]
wraps = [(f"A99,{a}", "east", f"A0,{a + 3}") for a in range(0, 100, 5)]
assert len(draw_and_check(both_ways(streets + stairs + wraps)).portals()) == 20

# A road that turns right 2,000 times, so that nearly every corridor has to stretch.
turns = ["north", "east", "south", "west"]
assert not draw_and_check(both_ways([(f"Z{n}", turns[n % 4], f"Z{n + 1}") for n in range(2000)])).portals()

# Exits that go anywhere at all.
draw_and_check([
    (f"Z{rng.randrange(2000)}", rng.choice(list(OPPOSITE)), f"Z{rng.randrange(2000)}")
    for _ in range(5000)
])
