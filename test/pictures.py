#!/usr/bin/env python3
"""Draws the example and many made-up worlds with the built program, and checks each picture."""
import itertools
import random
import sys

sys.dont_write_bytecode = True
from check_picture import check_crossings, check_in_view, draw_and_check, sign
from table import OPPOSITE, STEPS, reverse
from worlds import AWKWARD_NAMES, random_world, saltmarsh


def draw_legibly(rows, start=None):
    """Adds the checks that are too slow for a large world."""
    picture = draw_and_check(rows, start)
    check_in_view(picture)
    check_crossings(picture)
    return picture


for start in [None, "Castaway Isle", "Deep Lake", "Game Master's Office"]:
    draw_legibly(saltmarsh(), start)

# Zones with no exits: alone, as the table's first, as the chosen start, and on a later row.
draw_legibly([("Cave", "", "")])
for start in [None, "Gate", "Pit", "Isle"]:
    draw_legibly([("Cave", "", ""), ("Gate", "down", "Pit"), ("Isle", "", ""), ("Pit", "", "")], start)

for start in AWKWARD_NAMES:
    draw_legibly([(name, "north", "Hub") for name in AWKWARD_NAMES] + [("Hub", "up", "Hub")], start)


def full_grid(width, height):
    grid = [(f"{x},{y}", "east", f"{x + 1},{y}") for x in range(width - 1) for y in range(height)]
    return grid + [(f"{x},{y}", "south", f"{x},{y + 1}") for x in range(width) for y in range(height - 1)]


# Two straight diagonals that would cross at a shallow angle.
shallow = """
    Z11,southwest,Z14 Z5,northwest,Z7 Z3,southwest,Z6 Z13,west,Z12 Z12,northwest,Z14
    Z5,north,Z11 Z7,south,Z14 Z7,east,Z3 Z4,southwest,Z12 Z10,east,Z4 Z6,east,Z1 Z4,south,Z1
    Z3,south,Z12 Z10,west,Z14
"""
assert not draw_legibly([tuple(row.split(",")) for row in shallow.split()]).portals()

# Two bent diagonals that would leave a corner along one line.
rows = full_grid(6, 6) + [reverse(row) for row in full_grid(6, 6)]
assert not draw_legibly(rows + [("0,3", "southeast", "5,4"), ("0,0", "southeast", "1,4")]).portals()

# A diagonal across a full grid, of every small shape and in both slants.
for width, height in itertools.product(range(2, 7), repeat=2):
    grid = full_grid(width, height)
    grid.append(("0,0", "southeast", f"{width - 1},{height - 1}"))
    grid.append((f"0,{height - 1}", "northeast", f"{width - 1},0"))
    assert not draw_legibly(grid).portals()

# Diagonals that crowd the gutter between two streets, which run either way.
for (along, across), count, slants in itertools.product(
    [("east", "south"), ("south", "east")], [1, 2, 3, 4, 5, 9], ["\\", "/", "\\/"]
):
    length = 2 * count + 6
    rows = [(f"{street}{n}", along, f"{street}{n + 1}") for street in "AB" for n in range(length)]
    rows += [(f"A{n}", across, f"B{n}") for n in range(length + 1)]
    for n in range(count):
        if "\\" in slants:
            rows.append((f"A{n}", "southeast", f"B{n + count + 6}"))
        if "/" in slants:
            rows.append((f"B{n}", "northeast" if along == "east" else "southwest", f"A{n + count + 6}"))
    assert not draw_legibly(rows).portals()

# Corridors of any length and slant between the cells of a grid, which may be full, patchy or bare.
WAYS = {step: way for way, step in STEPS.items()}
for seed in range(200):
    rng = random.Random(seed)
    width, height, fullness = rng.randint(2, 9), rng.randint(2, 9), rng.choice([0, 0.5, 1, 1])
    rows = [row for row in full_grid(width, height) if rng.random() < fullness]
    sides = {end[:2] for row in rows for end in (row, reverse(row))}
    for _ in range(rng.choice([5, 15, 60])):
        (x, y), (to_x, to_y) = rng.sample(list(itertools.product(range(width), range(height))), 2)
        row = f"{x},{y}", WAYS[sign(to_x - x), sign(to_y - y)], f"{to_x},{to_y}"
        if sides.isdisjoint([row[:2], reverse(row)[:2]]):
            sides |= {row[:2], reverse(row)[:2]}
            rows.append(row)
    print("grid", seed)
    picture = draw_and_check(rows + [("0,0", "", "")])
    # So many may cross one corridor here that together they hide half of it, which no rule forbids.
    check_crossings(picture)
    assert not picture.portals()

for seed in range(150):
    rng = random.Random(seed)
    rows = random_world(
        rng, size=rng.randrange(2, 150), passage_counts=[1, 1, 1, 2], reach=6,
        pick_rows=lambda both: both if rng.random() < 0.8 else both[:1],
    )
    print("seed", seed)
    draw_legibly(rows)

    # The same world from another start, with zones that have no exits, and with blank and repeated
    # rows, which move the lines.
    for extra in [("Lone", "", ""), ("Far", "", ""), ("", "", ""), *rng.choices(rows, k=3)]:
        rows.insert(rng.randrange(len(rows) + 1), extra)
    draw_legibly(rows, rng.choice([name for row in rows for name in row[::2] if name]))
