#!/usr/bin/env python3
"""However the table is handed over, and whatever --out calls it, the table is still there afterward."""
import itertools
import os
import pathlib
import subprocess

TEXT = "from,direction,to\nGate,north,Harbor\n"
table, other = pathlib.Path("town.csv"), pathlib.Path("other.txt")
table.write_text(TEXT)
os.symlink(table, "link.csv")
os.link(table, "twin.csv")

names = ["town.csv", "./town.csv", "link.csv", "twin.csv", '"$PWD/town.csv"']
ways = [
    '"$PROGRAM" {}', '"$PROGRAM" - < {}', '"$PROGRAM" - <> {}', '"$PROGRAM" /dev/stdin < {}',
    'cat {} | "$PROGRAM" -', '"$PROGRAM" <(cat {})',
]


def run(command):
    return subprocess.run(["bash", "-c", command], capture_output=True, text=True, timeout=60)


for way, name in itertools.product(ways, names):
    for out, option in itertools.product(names, ["", "--report"]):
        command = f"{way.format(name)} {option} -o {out}"
        result = run(command)
        assert table.read_text() == TEXT, f"the table was lost by: {command}"
        assert (result.returncode, result.stderr) == (2, "atlas: --out would replace the table\n"), command

    # Any other file is replaced, even one of the table's size, and a pipe is written to.
    other.write_text(TEXT.upper())
    assert run(f"{way.format(name)} -o {other}").returncode == 0 and other.read_text().startswith("<svg ")
    assert run(f"{way.format(name)} -o /dev/stdout").stdout == other.read_text()
    assert run(f"{way.format(name)} -o >(cat)").stdout == other.read_text()
