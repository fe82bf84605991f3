#!/usr/bin/env python3
"""Runs a million soundings through the built program, and checks the rules on what it prints."""
import csv
import math
import os
import subprocess

SIDE = 1000
STEP = 10
OPTIONS = ["--spacing", "12", "--band", "100:25", "--round", str(STEP)]


def spacing_at(depth):
    return 25 if depth >= 100 else 12


def seabed(x, y):
    banks = 80 * math.sin(x / 37 + math.sin(y / 53)) * math.cos(y / 71)
    sand_waves = 15 * math.sin((x + 2 * y) / 9)
    return int(100 + x / 8 + banks + sand_waves)


def is_crowded(a, b):
    return (a[0] - b[0]) ** 2 + (a[1] - b[1]) ** 2 <= spacing_at(min(a[2], b[2])) ** 2


def area(a, b, c):
    return (b[0] - a[0]) * (c[1] - a[1]) - (b[1] - a[1]) * (c[0] - a[0])


axis = range(-SIDE // 2, SIDE // 2)
survey = dict(enumerate(((x, y, seabed(x, y)) for x in axis for y in axis), start=1))
with open("survey.csv", "w", newline="") as file:
    csv.writer(file).writerows(survey.values())
with open("chart.csv", "w") as file:
    subprocess.run([os.environ["PROGRAM"], *OPTIONS, "survey.csv"], stdout=file, check=True)

lines = {"selected": [], "hazard": [], "conflict": [], "omitted": []}
covers = set()
with open("chart.csv") as file:
    for row in csv.DictReader(file):
        kind, line = row["kind"], int(row["line"])
        sounding = survey[line]
        depth = sounding[2]
        lines[kind].append(line)
        assert (int(row["x"]), int(row["y"]), int(row["depth"])) == sounding, row

        if kind in ("selected", "hazard"):
            assert int(row["printed"]) == depth - depth % STEP, row
        else:
            near = survey[int(row["near"])]
            assert is_crowded(sounding, near), row
            assert int(row["spacing"]) == spacing_at(min(depth, near[2])), row

        if kind == "omitted":
            assert near[2] <= depth, row
            covers.add(int(row["near"]))
        elif kind == "hazard":
            a, b, c = (survey[int(word)] for word in row["reason"].split()[-3:])
            assert min(area(a, b, sounding), area(b, c, sounding), area(c, a, sounding)) >= 0, row
            assert depth < min(a[2], b[2], c[2]), row

assert sorted(lines["selected"] + lines["hazard"] + lines["omitted"]) == list(survey)
assert covers <= set(lines["selected"])
assert len(lines["hazard"]) > 1000

# A hazard was first omitted for being near a selected sounding, so it always has a conflict.
assert set(lines["conflict"]) == set(lines["hazard"])
