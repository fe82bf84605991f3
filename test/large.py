#!/usr/bin/env python3
"""Runs over a million soundings through the built program, and checks the rules on what it prints."""
import csv
import gc
import math
import os
import re
import subprocess
from collections import Counter
from concurrent.futures import ProcessPoolExecutor
from functools import cache
from multiprocessing import get_context
from typing import NamedTuple

SIDE = 1000
STEP = 10
OPTIONS = ["--spacing", "12", "--band", "100:25", "--round", str(STEP)]
PRINTED = ("selected", "hazard", "kept")


def spacing_at(depth):
    return 25 if depth >= 100 else 12


def seabed(x, y):
    banks = 80 * math.sin(x / 37 + math.sin(y / 53)) * math.cos(y / 71)
    sand_waves = 15 * math.sin((x + 2 * y) / 9)
    return int(100 + x / 8 + banks + sand_waves)


def squared_gap(a, b):
    return (a[0] - b[0]) ** 2 + (a[1] - b[1]) ** 2


def is_crowded(a, b):
    return squared_gap(a, b) <= spacing_at(min(a[2], b[2])) ** 2


def area(a, b, c):
    return (b[0] - a[0]) * (c[1] - a[1]) - (b[1] - a[1]) * (c[0] - a[0])


def faces(sounding, a, b):
    along = (sounding[0] - a[0]) * (b[0] - a[0]) + (sounding[1] - a[1]) * (b[1] - a[1])
    return area(a, b, sounding) < 0 and 0 < along < (b[0] - a[0]) ** 2 + (b[1] - a[1]) ** 2


def outline(soundings):
    """The edges go counterclockwise, and a corner on a straight side splits it."""
    edges = []
    for in_order in (sorted(soundings), sorted(soundings, reverse=True)):
        chain = []
        for corner in in_order:
            while len(chain) > 1 and area(chain[-2], chain[-1], corner) < 0:
                chain.pop()
            chain.append(corner)
        edges += zip(chain, chain[1:])
    return edges


# A square with a half circle on one side. It's along the curve that the outline hides soundings.
axis = range(-SIDE // 2, SIDE // 2)
positions = [(x, y) for x in axis for y in axis]
positions += [(x + SIDE // 2, y) for x, y in positions if x >= 0 and math.hypot(x, y) < SIDE // 2]
survey = dict(enumerate(((x, y, seabed(x, y)) for x, y in positions), start=1))

# Just beyond the square's corner is a deep hole. Once that's kept, it hides the shoal that's off it.
HOLE_LINE = len(survey) + 1
survey[HOLE_LINE] = (axis[0] - 2, axis[0] - 1, 90)
survey[HOLE_LINE + 1] = (axis[0] - 3, axis[0] - 2, 0)

with open("survey.csv", "w", newline="") as file:
    csv.writer(file).writerows(survey.values())


class Reason(NamedTuple):
    name: str  # This is from REASONS.
    named: list  # The soundings whose lines it gives.
    holder: int | None
    holds_back: int | None
    is_outside: bool


class Row(NamedTuple):
    line: int
    sounding: tuple
    printed: int | None
    near: int | None
    spacing: int | None
    reason: Reason


# The ways that a reason can start, for each kind of row. Each group is a sounding's line.
REASONS = {
    "selected": {"none": ""},
    "hazard": {
        "triangle": r"shallower than the corners at lines (\d+) (\d+) (\d+)",
        "edge": r"shallower than the outline at lines (\d+) (\d+)",
        "corner": r"shallower than the outline at line (\d+)",
    },
    "kept": {"request": "kept on request"},
    "conflict": {"crowding": r"crowds line (\d+) at depth -?\d+"},
    "omitted": {"cover": r"covered by line (\d+) at depth -?\d+"},
}
REMARKS = r"(?:; held back by line (\d+))?(?:; holds back (\d+))?(; outside the triangles)?"


def number(text):
    return int(text) if text else None


@cache
def parse_reason(kind, text):
    for name, start in REASONS[kind].items():
        if match := re.fullmatch(start + REMARKS, text):
            *lines, holder, holds_back, outside = match.groups()
            named = [survey[int(line)] for line in lines]
            return Reason(name, named, number(holder), number(holds_back), bool(outside))
    raise ValueError(f"not a reason for a {kind} row: {text}")


def parse_table(text):
    """Returns the rows of each kind."""
    header, *lines = text.splitlines()
    assert header == "kind,line,x,y,depth,printed,near,spacing,reason"
    rows = {kind: [] for kind in REASONS}
    for kind, line, x, y, depth, printed, near, spacing, reason in csv.reader(lines):
        sounding, numbers = (int(x), int(y), int(depth)), map(number, (printed, near, spacing))
        rows[kind].append(Row(int(line), sounding, *numbers, parse_reason(kind, reason)))
    return rows


class Chart:
    """What one run of the program printed."""

    def __init__(self, is_lean, keep):
        command = [os.environ["PROGRAM"], *OPTIONS, *["--lean"] * is_lean, "survey.csv"]
        command += [f"--keep={line}" for line in keep]
        result = subprocess.run(command, capture_output=True, text=True, check=True)
        self.is_lean, self.rows, self.messages = is_lean, parse_table(result.stdout), result.stderr

    def of(self, *kinds):
        return [row for kind in kinds for row in self.rows[kind]]

    def lines(self, *kinds):
        return [row.line for row in self.of(*kinds)]

    def soundings(self, *kinds):
        return [row.sounding for row in self.of(*kinds)]

    def hides(self, corners, sounding):
        step = STEP if self.is_lean else 1
        return all(sounding[2] < corner[2] - corner[2] % step for corner in corners)


def check_soundings(chart):
    """Each is listed once, as it was measured, and is rounded toward shallower water."""
    assert sorted(chart.lines(*PRINTED, "omitted")) == list(survey)
    for row in chart.of(*REASONS):
        assert row.sounding == survey[row.line], row
    for row in chart.of(*PRINTED):
        assert row.printed == row.sounding[2] - row.sounding[2] % STEP, row


def check_covers_and_conflicts(chart):
    for row in chart.of("omitted", "conflict"):
        near = survey[row.near]
        assert is_crowded(row.sounding, near), row
        assert row.spacing == spacing_at(min(row.sounding[2], near[2])), row

    selected = set(chart.lines("selected"))
    for row in chart.of("omitted"):
        assert row.near in selected and survey[row.near][2] <= row.sounding[2], row

    # These were first omitted for being near a selected sounding, so they always have a conflict.
    assert set(chart.lines("conflict")) == set(chart.lines("hazard", "kept"))


def check_hazards(chart):
    """Each is hidden by the triangle, the edge or the corner that it names."""
    selected = chart.soundings("selected")
    for row in chart.of("hazard"):
        sounding = row.sounding
        assert chart.hides(row.reason.named, sounding), row
        match row.reason.name, row.reason.named:
            case "triangle", [a, b, c]:
                assert min(area(a, b, sounding), area(b, c, sounding), area(c, a, sounding)) >= 0, row
            case "edge", [a, b]:
                assert (faces(sounding, a, b) or faces(sounding, b, a)) and a[2] <= b[2], row
            case "corner", [corner]:
                nearest = min(squared_gap(sounding, each) for each in selected)
                assert squared_gap(sounding, corner) < nearest, row


def check_holding_back(chart):
    held = [row for row in chart.of(*REASONS) if row.reason.holder]
    for row in held:
        holder = survey[row.reason.holder]
        assert is_crowded(row.sounding, holder) and holder[2] <= row.sounding[2], row

    holding = [row for row in chart.of(*REASONS) if row.reason.holds_back is not None]
    holds_back = {row.line: row.reason.holds_back for row in holding}
    assert holds_back == Counter(row.reason.holder for row in held)
    assert set(holds_back) <= set(chart.lines("hazard"))
    assert bool(held) == chart.is_lean
    assert chart.messages.endswith(f", held back {len(held)}\n") == chart.is_lean


def check_outline(chart):
    """The finished outline hides nothing, and the selection's hides only what was held back."""
    rows = [row for row in chart.of("omitted") if row.reason.is_outside]
    outside = [row.sounding for row in rows]
    never_held = [row.sounding for row in rows if not row.reason.holder]
    finished = outline(chart.soundings(*PRINTED))
    for edges, shown in ((outline(chart.soundings("selected")), never_held), (finished, outside)):
        for edge in edges:
            assert not any(faces(each, *edge) and chart.hides(edge, each) for each in shown), edge

    for sounding in outside:
        if not any(faces(sounding, a, b) for a, b in finished):
            corner = min((a for a, _ in finished), key=lambda a: squared_gap(a, sounding))
            assert not chart.hides([corner], sounding), (sounding, corner)


def check_variety(chart):
    """The survey gives each of the checks above something to look at."""
    assert len(chart.of("hazard")) > (50 if chart.is_lean else 1000)
    expected = {"triangle", "edge", "corner"} if chart.of("kept") else {"triangle", "edge"}
    assert expected <= {row.reason.name for row in chart.of("hazard")}
    assert any(row.reason.is_outside for row in chart.of("omitted"))


def check_chart(is_lean, keep):
    """Returns the lines of each kind of row."""
    chart = Chart(is_lean, keep)
    check_soundings(chart)
    check_covers_and_conflicts(chart)
    check_hazards(chart)
    check_holding_back(chart)
    check_outline(chart)
    check_variety(chart)
    return {kind: chart.lines(kind) for kind in REASONS}


gc.disable()  # The collector would go over the millions of rows again and again.
keep = [*range(1, HOLE_LINE, 701), HOLE_LINE]
with ProcessPoolExecutor(4, get_context("fork")) as pool:
    runs = pool.map(check_chart, [False, True, False, True], [[], [], keep, keep])
    full, lean, full_with_kept, lean_with_kept = runs

assert lean["selected"] == full["selected"]
assert len(lean["hazard"]) < len(full["hazard"]) / 2

for before, after in ((full, full_with_kept), (lean, lean_with_kept)):
    assert after["selected"] == before["selected"]
    assert after["hazard"][: len(before["hazard"])] == before["hazard"] != after["hazard"]
    assert set(after["kept"]) == set(keep) & set(before["omitted"])
