#!/usr/bin/env python3
"""Runs over a million soundings through the built program, and checks the rules on what it prints."""
import csv
import math
import os
import subprocess
from collections import Counter
from concurrent.futures import ProcessPoolExecutor
from multiprocessing import get_context

SIDE = 1000
STEP = 10
OPTIONS = ["--spacing", "12", "--band", "100:25", "--round", str(STEP)]


def spacing_at(depth):
    return 25 if depth >= 100 else 12


def seabed(x, y):
    banks = 80 * math.sin(x / 37 + math.sin(y / 53)) * math.cos(y / 71)
    sand_waves = 15 * math.sin((x + 2 * y) / 9)
    return int(100 + x / 8 + banks + sand_waves)


def squared_gap(a, b):
    return (a[0] - b[0]) ** 2 + (a[1] - b[1]) ** 2


def is_crowded(a, b):
    return squared_gap(a, b) <= spacing_at(min(a[2], b[2])) ** 2


def area(a, b, c):
    return (b[0] - a[0]) * (c[1] - a[1]) - (b[1] - a[1]) * (c[0] - a[0])


def faces(sounding, a, b):
    along = (sounding[0] - a[0]) * (b[0] - a[0]) + (sounding[1] - a[1]) * (b[1] - a[1])
    return area(a, b, sounding) < 0 and 0 < along < (b[0] - a[0]) ** 2 + (b[1] - a[1]) ** 2


def outline(soundings):
    """The edges go counterclockwise, and a corner on a straight side splits it."""
    edges = []
    for in_order in (sorted(soundings), sorted(soundings, reverse=True)):
        chain = []
        for corner in in_order:
            while len(chain) > 1 and area(chain[-2], chain[-1], corner) < 0:
                chain.pop()
            chain.append(corner)
        edges += zip(chain, chain[1:])
    return edges


# A square with a half circle on one side. It's along the curve that the outline hides soundings.
axis = range(-SIDE // 2, SIDE // 2)
positions = [(x, y) for x in axis for y in axis]
positions += [(x + SIDE // 2, y) for x, y in positions if x >= 0 and math.hypot(x, y) < SIDE // 2]
survey = dict(enumerate(((x, y, seabed(x, y)) for x, y in positions), start=1))
with open("survey.csv", "w", newline="") as file:
    csv.writer(file).writerows(survey.values())


def check_chart(is_lean, keep):
    """Returns the lines of each kind of row."""

    def apparent(corner):
        return corner[2] - corner[2] % STEP if is_lean else corner[2]

    chart = f"chart-{os.getpid()}.csv"
    with open(chart, "w") as file:
        command = [os.environ["PROGRAM"], *OPTIONS, *["--lean"] * is_lean, "survey.csv"]
        command += [f"--keep={line}" for line in keep]
        result = subprocess.run(command, stdout=file, stderr=subprocess.PIPE, text=True, check=True)

    lines = {"selected": [], "hazard": [], "kept": [], "conflict": [], "omitted": []}
    covers, rim_hazards, outside = set(), [], []
    holders, holds_back = {}, {}
    with open(chart) as file:
        for row in csv.DictReader(file):
            kind, line = row["kind"], int(row["line"])
            sounding = survey[line]
            depth = sounding[2]
            reason, *remarks = row["reason"].split("; ")
            lines[kind].append(line)
            assert (int(row["x"]), int(row["y"]), int(row["depth"])) == sounding, row

            if kind in ("selected", "hazard", "kept"):
                assert int(row["printed"]) == depth - depth % STEP, row
            else:
                near = survey[int(row["near"])]
                assert is_crowded(sounding, near), row
                assert int(row["spacing"]) == spacing_at(min(depth, near[2])), row

            if remarks and remarks[0].startswith("held back by line "):
                holders[sounding] = int(remarks[0].split()[-1])
                assert is_crowded(sounding, survey[holders[sounding]]), row
                assert survey[holders[sounding]][2] <= depth, row
            elif remarks and remarks[0].startswith("holds back "):
                holds_back[line] = int(remarks[0].split()[-1])

            if kind == "omitted":
                assert near[2] <= depth, row
                covers.add(int(row["near"]))
                if row["reason"].endswith("outside the triangles"):
                    outside.append(sounding)
            elif "the outline at line " in reason:
                corner = survey[int(reason.split()[-1])]
                assert depth < apparent(corner), row
                nearest = min(squared_gap(sounding, survey[each]) for each in lines["selected"])
                assert squared_gap(sounding, corner) < nearest, row
            elif "the outline" in reason:
                a, b = (survey[int(word)] for word in reason.split()[-2:])
                assert faces(sounding, a, b) or faces(sounding, b, a), row
                assert depth < apparent(a) and a[2] <= b[2], row
                rim_hazards.append(line)
            elif kind == "hazard":
                a, b, c = (survey[int(word)] for word in reason.split()[-3:])
                assert min(area(a, b, sounding), area(b, c, sounding), area(c, a, sounding)) >= 0, row
                assert depth < min(map(apparent, (a, b, c))), row

    assert sorted(lines["selected"] + lines["hazard"] + lines["kept"] + lines["omitted"]) == list(survey)
    assert covers <= set(lines["selected"])
    assert len(lines["hazard"]) > (50 if is_lean else 1000) and rim_hazards and outside
    assert bool(holders) == is_lean
    assert holds_back == Counter(holders.values()) and set(holds_back) <= set(lines["hazard"])
    assert result.stderr.endswith(f", held back {len(holders)}\n") == is_lean

    never_held = [each for each in outside if each not in holders]
    finished = lines["selected"] + lines["hazard"] + lines["kept"]
    for printed, shown in ((lines["selected"], never_held), (finished, outside)):
        for a, b in outline([survey[line] for line in printed]):
            depth = min(apparent(a), apparent(b))
            assert not any(each[2] < depth and faces(each, a, b) for each in shown), (a, b)

    edges = outline([survey[line] for line in finished])
    for sounding in outside:
        if not any(faces(sounding, a, b) for a, b in edges):
            corner = min((a for a, _ in edges), key=lambda a: squared_gap(a, sounding))
            assert sounding[2] >= apparent(corner), (sounding, corner)

    # These were first omitted for being near a selected sounding, so they always have a conflict.
    assert set(lines["conflict"]) == set(lines["hazard"] + lines["kept"])
    return lines


keep = range(1, len(survey), 701)
with ProcessPoolExecutor(4, get_context("fork")) as pool:
    runs = pool.map(check_chart, [False, True, False, True], [[], [], keep, keep])
    full, lean, full_with_kept, lean_with_kept = runs

assert lean["selected"] == full["selected"]
assert len(lean["hazard"]) < len(full["hazard"]) / 2

for before, after in ((full, full_with_kept), (lean, lean_with_kept)):
    assert after["selected"] == before["selected"]
    assert after["hazard"][: len(before["hazard"])] == before["hazard"] != after["hazard"]
    assert set(after["kept"]) == set(keep) & set(before["omitted"])
