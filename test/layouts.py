#!/usr/bin/env python3
"""Checks that a survey takes about as long as an even one of its size, however it's laid out."""
import math
import os
import random
import resource
import subprocess
import sys
from concurrent.futures import ProcessPoolExecutor

SIZE = 300_000

# Most layouts take less time than the even one, lean or not.
# Quadratic work takes dozens of times as long.
MAX_SLOWDOWN = 5


def spent():
    times = os.times()
    return times.children_user + times.children_system


def cpu_seconds(survey, options, limit=60):
    """Returns None if the program failed, or was stopped at the limit."""
    before = spent()
    result = subprocess.run(
        [os.environ["PROGRAM"], *options.split()],
        input=b"".join(b"%d,%d,%d\n" % sounding for sounding in survey),
        stdout=subprocess.DEVNULL,
        preexec_fn=lambda: resource.setrlimit(resource.RLIMIT_CPU, (limit, limit)),
    )
    return spent() - before if result.returncode == 0 else None


def even():
    rng, side = random.Random(0), 3 * math.isqrt(SIZE)
    survey = [(rng.randrange(side), rng.randrange(side), rng.randrange(99)) for _ in range(SIZE)]
    return survey, "-s 4"


def seabed(depth_at):
    side = math.isqrt(SIZE)
    return [(x, y, round(depth_at(x, y))) for x in range(side) for y in range(side)], "-s 10"


def sand_waves():
    return seabed(lambda x, y: 2000 + 300 * math.sin(x / 12 + 2 * math.sin(y / 40)) + y / 5)


def rough():
    rng = random.Random(0)
    return seabed(lambda x, y: rng.gauss(2000 + x, 100))


def station():
    """A ship sounds one spot over and over, beside a straight track."""
    track = [(20 * i, 0, 50) for i in range(SIZE // 2)]
    return track + [(5 * SIZE, 5000, 40 + i % 3) for i in range(SIZE // 2)], "-s 10"


def berth():
    """The deepest of one spot's many soundings is kept, where a whole track's triangles meet."""
    track = [(20 * i, 0, 50) for i in range(SIZE // 2)]
    spot = [(5 * SIZE, 5000, 99 - i % 60) for i in range(SIZE // 2)]
    return spot + track + [(5 * SIZE, 5005, 10)], "-s 10 --keep 1"


def ridge():
    """A narrow ridge falls away from a peak, and its far end is restored as a row of hazards."""
    spacing, deep = 4 * SIZE, 10 * SIZE
    around = [(-2 * spacing, 0, deep), (2 * spacing, 0, deep), (0, 9 * spacing, deep)]
    return around + [(0, 4 * i - 3 * SIZE, i) for i in range(SIZE)], f"-s {spacing}"


def deep_triangle(spacing):
    """Deep water north of y = 0, and a peak to the south that covers the middle of its edge."""
    corners = [(-2 * spacing, 0, 50), (2 * spacing, 0, 60), (0, 9 * spacing, 70)]
    return corners + [(0, -spacing * 8 // 10, 10)]


def patch(x, y, gap, depth, count):
    side = math.isqrt(count)
    return [(x + gap * i, y + gap * j, depth) for i in range(side) for j in range(side)]


def harbor():
    """A shoal of hazards in a wide band, near shallower water that's charted closely."""
    survey = patch(0, 1, 1, 49, SIZE // 2) + patch(0, -90_000, 2, 1, SIZE // 2)
    return deep_triangle(100_000) + survey, "-s 1 -b 10:100000"


def rim(place):
    """A long outline of deep water. Each edge has a peak inside it, and four soundings outside."""
    rng, survey = random.Random(0), []
    for i in range(SIZE // 6):
        survey += [(*place(40 * i, 0), 50), (*place(40 * i + 20, -6), 10)]
        for _ in range(4):
            along, out = 40 * i + rng.uniform(17, 23), rng.uniform(1, 3)
            survey.append((*place(along, out), rng.randint(11, 99)))
    return survey


def quay():
    return rim(lambda along, out: (round(along), round(out))) + [(0, -SIZE, 70)], "-s 10"


def atoll():
    """The unit is so fine that rounding leaves all the deep water on the outline."""
    radius, unit = 40 * (SIZE // 6) / math.tau, 10**8

    def place(along, out):
        reach, angle = unit * (radius + out), along / radius
        return round(reach * math.cos(angle)), round(reach * math.sin(angle))

    return rim(place), f"-s {10 * unit}"


def channel():
    """A long straight track, where each two kept soundings hide the shoals between them."""
    rng, marks = random.Random(0), {0: 10, 5: 99, 15: 99}
    survey = [(i, -i, marks.get(i % 30, rng.randint(11, 98))) for i in range(SIZE)]
    return survey, "-s 30" + "".join(f" -k {i + 1}" for i in range(SIZE) if survey[i][2] == 99)


def headland():
    """Deep water is kept at the tip of a long outline, and a whole shoal is off that corner."""
    radius = SIZE // 4
    coast = [(100 * i, -i * i - 10**6, 5) for i in range(-radius, radius)]
    shoal = patch(0, 1000, 1, 49, SIZE // 2)
    return [(0, 0, 99), (0, -9, 0)] + coast + shoal, "-s 2000 -b 1:10 --keep 1"


def slope(spacings):
    """A plain slope, with a band for each depth."""
    side = math.isqrt(SIZE)
    survey = [(50 * (i // side), 50 * (i % side), i * len(spacings) // SIZE) for i in range(SIZE)]
    return survey, "-s 500" + "".join(f" -b {depth}:{each}" for depth, each in enumerate(spacings))


def shelf(growth):
    return slope([3000 + growth * (depth - 2500) for depth in range(5000)])


def terraces(seed):
    """Thousands of bands, which widen, narrow or are in no order, over a small or a large range."""
    rng = random.Random(seed)
    narrowest, widest = rng.randint(100, 500), rng.choice([2000, 8000])
    spacings = [rng.randint(narrowest, widest) for _ in range(rng.randint(3000, 20_000))]
    return slope([sorted(spacings), sorted(spacings, reverse=True), spacings][seed % 3])


def banded(seed):
    """Shoals at several depths, and closely charted shallows, under bands that widen with depth."""
    rng = random.Random(seed)
    narrow, wide = rng.randint(1, 9), rng.randint(10**5, 10**7)
    survey = deep_triangle(wide)
    for _ in range(3):
        x, y = rng.randint(-wide // 9, wide // 9), rng.randint(1, wide // 9)
        survey += patch(x, y, rng.randint(1, 9), rng.randint(11, 49), SIZE // 6)
        survey += patch(x, y - wide, narrow + 1, rng.randint(-9, 9), SIZE // 6)
    return survey, f"-s {narrow} -b 10:{wide} -b {rng.randint(11, 49)}:{wide * 3 // 2}"


def feature(rng, count):
    """A track, an arc or a spot, which is exact or scattered, and is level, sloping or rough."""
    reach = rng.choice([0, 100 * count])
    x, y = (rng.choice([0, rng.randint(-100 * count, 100 * count)]) for _ in "xy")
    dx, dy = rng.choice([(1, 0), (0, 1), (1, 1), (2, -1)])
    turn, scatter = rng.choice([0, 0, 1, math.tau]), rng.choice([0, 2, 50])
    top, fall, roughness = rng.randrange(50), rng.choice([0, 50]), rng.choice([0, 20])
    for i in range(count):
        along = i / count
        angle = turn * along
        u, v = (math.cos(angle), math.sin(angle)) if turn else (dx * along, dy * along)
        yield (
            x + round(reach * u + rng.uniform(-scatter, scatter)),
            y + round(reach * v + rng.uniform(-scatter, scatter)),
            top + round(fall * along + roughness * rng.random()),
        )


def drawn(seed):
    rng = random.Random(seed)
    features = rng.randint(2, 4)
    survey = [sounding for _ in range(features) for sounding in feature(rng, SIZE // features)]
    return survey, f"-s {rng.choice([70, 150, 400])}"


LAYOUTS = [(sand_waves,), (rough,), (station,), (berth,), (ridge,), (harbor,), (quay,), (atoll,)]
LAYOUTS += [(channel,), (headland,), (shelf, 1), (shelf, -1)] + [(terraces, seed) for seed in range(6)]
LAYOUTS += [(banded, seed) for seed in range(3)] + [(drawn, seed) for seed in range(24)]


def complaint(limit, layout, *arguments):
    survey, options = layout(*arguments)
    # Drawn layouts hold back almost nothing, so their lean charts would only repeat the work.
    for style in [""] if layout is drawn else ["", "--lean"]:
        if cpu_seconds(survey, f"{options} {style}", limit) is None:
            return " ".join([layout.__name__, *map(str, arguments), style]).strip()


if __name__ == "__main__":
    limit = math.ceil(MAX_SLOWDOWN * cpu_seconds(*even()))
    with ProcessPoolExecutor(3) as pool:
        runs = [pool.submit(complaint, limit, *layout) for layout in LAYOUTS]
    failed = [run.result() for run in runs if run.result()]
    if failed:
        sys.exit(f"no table within {limit} s of CPU time for: {', '.join(failed)}")
