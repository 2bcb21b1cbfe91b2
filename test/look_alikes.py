#!/usr/bin/env python3
"""Two names are one zone exactly when they're equal once tidied, which is worked out here afresh."""
import random
import re
import sys
import unicodedata

sys.dont_write_bytecode = True
from check_findings import read_report
from check_picture import draw_and_check
from program import run, write_table
from table import OPPOSITE, reverse

INVISIBLE = (
    "\u00ad\u061c\u200b\u200e\u200f\u202a\u202b\u202c\u202d\u202e\u2060\u2066\u2067\u2068\u2069\ufeff"
)
EVERY_CHAR = [chr(code) for code in range(sys.maxunicode + 1)]
SPACES = [c for c in EVERY_CHAR if unicodedata.category(c) in ("Zs", "Zl", "Zp")]
rng = random.Random(1)


def tidied(text):
    visible = re.sub(f"[{INVISIBLE}]", "", text)
    return unicodedata.normalize("NFC", re.sub(r"\s+", " ", visible.strip()))


def disguised(text):
    """The same to the eye, in any of the ways that a cell can be."""
    def spaces(least):
        return "".join(rng.choices(SPACES, k=rng.randint(least, 3)))

    text = unicodedata.normalize(rng.choice(["NFC", "NFD"]), text)
    text = rng.choice(["", "\t"]) + spaces(0) + re.sub(" ", lambda _: spaces(1), text) + spaces(0)
    return "".join(rng.choice(INVISIBLE) * (rng.random() < 0.2) + c for c in [*text, ""])


def written(rows, start):
    write_table(rows)
    return run("--start", start), run("--start", start, "--report")


# Worlds whose names are all nearly alike, with each cell disguised in a way of its own.
NAMES = [
    "Old Mill", "old mill", "OldMill", "Old\u200cMill", "Old\u200dMill", "\u00d6ld Mill", "\u041eld Mill",
    "Old Mi\u217cl", "Vi\u1ec7t Mill", "Vi\u00eat Mill", "\ud56d\uad6c Mill",
]
for _ in range(60):
    rows = [(rng.choice(NAMES), rng.choice(list(OPPOSITE)), rng.choice(NAMES)) for _ in range(12)]
    rows += [reverse(row) for row in rows[:8]]
    rows += [("", "", ""), (rng.choice(NAMES), "", ""), *rng.choices(rows, k=3)]
    rng.shuffle(rows)
    start = rng.choice([row[0] for row in rows if row[0]])
    draw_and_check(rows, start)
    typed = [tuple(map(disguised, row)) for row in rows]
    assert written(typed, disguised(start)) == written(rows, start), ascii(typed)

# Every character inside a name, whole and taken apart. Of those that have no meaning yet or are for
# private use, only the first plane's are tried.
names = ["Gate"]
for c in EVERY_CHAR:
    category = unicodedata.category(c)
    if category not in ("Cc", "Cs") and (category not in ("Cn", "Co") or c <= "\uffff"):
        names += [f"a{c}b", unicodedata.normalize("NFD", f"a{c}b")]
write_table([(name, "", "") for name in dict.fromkeys(names)])
listed = ["Gate", *read_report(run("--report"))[1]["No way back to Gate"]]
expected = list(dict.fromkeys(map(tidied, names)))
assert listed == expected, f"these are extra or missing: {sorted(set(listed) ^ set(expected))[:9]!a}"
