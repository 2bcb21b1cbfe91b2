"""Runs the built program, in the empty folder that each script gets."""
import csv
import os
import subprocess


def write_table(rows):
    with open("world.csv", "w", newline="", encoding="utf-8") as file:
        csv.writer(file).writerows([("from", "direction", "to"), *rows])


def run(*options, timeout=120):
    """Returns what the program prints for the table that was last written."""
    command = [os.environ["PROGRAM"], "world.csv", *options]
    return subprocess.run(command, check=True, timeout=timeout, stdout=subprocess.PIPE).stdout.decode()
