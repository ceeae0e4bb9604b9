#!/usr/bin/env python3
"""Runs the built program on a large smallholding: 40 rows of 100 trees, walked for 12 years."""

import os
import random
import subprocess

ROWS, SPOTS, YEARS = 40, 100, range(2015, 2027)


def woodlot(*arguments):
    command = [os.environ["PROGRAM"], "lot", *map(str, arguments)]
    return subprocess.run(command, check=True, stdout=subprocess.PIPE, text=True).stdout


rng = random.Random(1)
rows = [[rng.randint(10, 50) for _ in range(SPOTS)] for _ in range(ROWS)]
truth = {}
woodlot("init", *[SPOTS] * ROWS)
for year in YEARS:
    walks = []
    for number, row in enumerate(rows, start=1):
        row[:] = [girth + rng.randint(3, 7) for girth in row]
        truth[number, year] = list(row)
        is_careless = year > YEARS[0]
        entries = [girth for girth in row if not (is_careless and rng.random() < 0.03)]
        if (number % 2 == 0) != (is_careless and rng.random() < 0.2):
            entries.reverse()
        walks.append(" ".join(map(str, entries)))
    woodlot("add", year, "/".join(walks))

right = wrong = 0
for number, section in enumerate(woodlot("report").split("\n\n")[:ROWS], start=1):
    title, _, *lines = section.splitlines()
    assert title == f"Row {number}"
    for spot, line in enumerate(lines[:SPOTS]):
        for year, cell in zip(YEARS, line.split()[1:], strict=True):
            if cell.lstrip("!") == str(truth[number, year][spot]):
                right += 1
            elif cell != "?":
                wrong += 1

total = ROWS * SPOTS * len(YEARS)
print(f"of {total} sizes, {right} are right and {wrong} are wrong")
assert right >= total * 0.92 and wrong <= total * 0.001

# The first walk was complete, so the old reader differs only in later years.
differences = woodlot("compare").splitlines()[1:]
assert {int(line.split()[1]) for line in differences} == set(YEARS[1:])
