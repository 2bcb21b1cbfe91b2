#!/usr/bin/env python3
"""Times the built program on large worlds that have no contradiction."""
import itertools
import os
import random
import sys

sys.dont_write_bytecode = True
from program import run, write_table
from table import OPPOSITE, STEPS, reverse

COMPASS = list(STEPS)
SQUARE = COMPASS[::2]


def road(size, ways=SQUARE, turns=(-1, 0, 1), seed=1):
    rng, way = random.Random(seed), 0
    for n in range(size - 1):
        way = (way + rng.choice(turns)) % len(ways)
        yield f"{seed} {n}", ways[way], f"{seed} {n + 1}"


def floors(count, side, fullness):
    rng, middle = random.Random(1), side // 2
    for floor in range(count):
        if floor:
            yield f"{floor - 1} {middle} {middle}", "down", f"{floor} {middle} {middle}"
        for y, x in itertools.product(range(side), repeat=2):
            for way in "east", "south", "southeast", "southwest":
                to_x, to_y = x + STEPS[way][0], y + STEPS[way][1]
                if 0 <= to_x < side and to_y < side and rng.random() < fullness:
                    yield f"{floor} {x} {y}", way, f"{floor} {to_x} {to_y}"


def tree(size, ways):
    rng, used = random.Random(1), set()
    for n in range(1, size):
        free = [(at, way) for at in range(max(n - 5, 0), n) for way in ways if (at, way) not in used]
        at, way = rng.choice(free)
        used |= {(at, way), (n, OPPOSITE[way])}
        yield f"{at}", way, f"{n}"


def ladder(rungs):
    """Two streets, which have different numbers of zones between one rung and the next."""
    rng, ends = random.Random(1), {"A": 0, "B": 0}
    for _ in range(rungs):
        yield f"A{ends['A']}", "south", f"B{ends['B']}"
        for street in ends:
            for _ in range(rng.randint(1, 4)):
                yield f"{street}{ends[street]}", "east", f"{street}{ends[street] + 1}"
                ends[street] += 1


def shuffled(passages):
    passages = list(passages)
    random.Random(1).shuffle(passages)
    return passages


def write_world(passages):
    write_table(row for exit in passages for row in [exit, reverse(exit)])


def timed(*options):
    """Returns what the program writes, and how many seconds of the processor's time it took."""
    before = os.times()
    output = run(*options, timeout=100)
    return output, sum(os.times()[2:4]) - sum(before[2:4])


# Full floors need no stretching, so they tell if this machine is slow. They usually take 1 to 2 seconds.
write_world(floors(8, 100, 1))
LIMIT = max(10, 8 * timed()[1])


def check(name, *options):
    output, seconds = timed(*options)
    print(f"{name}: {seconds:.1f} s")
    assert seconds <= LIMIT, f"{name} took {seconds:.0f} seconds"
    assert ", 0 portals" in output, name
    return output


for name, passages in [
    ("a patchy floor", floors(1, 100, 0.4)),
    ("eight patchy floors", floors(8, 100, 0.4)),
    ("a winding road", road(100_000)),
]:
    write_world(passages)
    check(name, "--report")
    assert check(name) == check(name), f"{name} gave two different pictures"

# Other shapes, of about 100,000 zones. A picture takes all the work that a report does.
for name, passages in [
    ("a road with diagonals, in any order", shuffled(road(100_000, COMPASS))),
    ("a hundred roads", (passage for seed in range(100) for passage in road(1000, seed=seed))),
    ("a spiral", road(100_000, turns=[1])),
    ("a smaller spiral of diagonals", road(10_000, COMPASS[1::2], turns=[1])),
    ("a tree", tree(100_000, COMPASS)),
    ("one large patchy floor", floors(1, 300, 0.4)),
    ("a hundred patchy floors", floors(100, 30, 0.5)),
    ("a ladder, in any order", shuffled(ladder(20_000))),
]:
    write_world(passages)
    check(name)
