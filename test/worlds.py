"""Worlds that several scripts use, as (from, direction, to) rows."""
import csv
import pathlib

from table import OPPOSITE, reverse

AWKWARD_NAMES = ['</svg> & "Co"', "港の北の門と長い長い桟橋", "W" * 90, "Inn, upstairs", "]]> <!--"]


def saltmarsh():
    example = pathlib.Path(__file__).parent.parent / "examples" / "saltmarsh.csv"
    with open(example, newline="", encoding="utf-8") as file:
        return [tuple(row) for row in csv.reader(file)][1:]


def random_world(rng, size, passage_counts, reach, pick_rows, self_exits=True):
    """Each zone after the first gets one of these counts of passages, which go in any direction.

    A passage comes from one of the `reach` zones before it or, with `self_exits`, from the zone itself.
    `pick_rows` is given its exit and the exit back, and returns those that go in the table.
    """
    rows = []
    for zone in range(1, size):
        for _ in range(rng.choice(passage_counts)):
            other = rng.randrange(max(0, zone - reach), zone + 1 if self_exits else zone)
            exit = f"Z{other}", rng.choice(list(OPPOSITE)), f"Z{zone}"
            rows += pick_rows([exit, reverse(exit)])
    return rows
