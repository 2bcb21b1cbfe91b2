#!/usr/bin/env python3
"""Draws the example and many made-up worlds with the built program, and checks each picture."""
import csv
import pathlib
import random
import sys

sys.dont_write_bytecode = True
from check_picture import OPPOSITE, draw_and_check

example = pathlib.Path(__file__).parent.parent / "examples" / "saltmarsh.csv"
with open(example, newline="", encoding="utf-8") as file:
    draw_and_check([tuple(row) for row in csv.reader(file)][1:])

names = ['</svg> & "Co"', "港の北の門と長い長い桟橋", "W" * 90, "Inn, upstairs", "]]> <!--"]
draw_and_check([(name, "north", "Hub") for name in names] + [("Hub", "up", "Hub")])

for seed in range(150):
    rng = random.Random(seed)
    rows = []
    for zone in range(1, rng.randrange(2, 150)):
        for _ in range(rng.choice([1, 1, 1, 2])):
            other, way = f"Z{rng.randrange(max(0, zone - 6), zone + 1)}", rng.choice(list(OPPOSITE))
            rows.append((other, way, f"Z{zone}"))
            if rng.random() < 0.8:
                rows.append((f"Z{zone}", OPPOSITE[way], other))
    print("seed", seed)
    draw_and_check(rows)
