#!/usr/bin/env python3
"""With long lines across the grid, a step takes under ten times as long as without them."""
import math
import random

from helpers.angles import angle_at, dms
from helpers.grids import SIDE, STATIONS, longest_wait, name, plain_grid, timed_run

limit = longest_wait()


def distance(start, end):
    return f"distance {name(start)} {name(end)} {300 * math.dist(start, end):.4f} 10"


def sights(landmarks):
    """Each station has an angle from a neighbor to one of the landmarks."""
    lines = [f"point L{k} {east} {north}" for k, (east, north) in enumerate(landmarks)]
    for i, j in STATIONS:
        k, back = random.randrange(len(landmarks)), 1 if j < SIDE - 1 else -1
        seconds = angle_at((300 * i, 300 * j), (300 * i, 300 * (j + back)), landmarks[k])
        lines.append(f"angle P{i}_{j} P{i}_{j + back} L{k} {dms(seconds, places=2)} 2")
    return lines


def check_sound(lines):
    run = timed_run(lines, seconds=limit)
    assert run.returncode == 0, run.stderr

    # The readings are exact, but for being rounded.
    assert "Standard deviation of unit weight: 0.01\n" in run.stdout, run.stdout[:300]
    assert "Testing is complete" in run.stdout
    return run.stdout


def redundancy(report, observation):
    return next(row for row in report.splitlines() if observation in row).split()[-1]


random.seed(1)
primary = [(i, j) for i in range(10, SIDE, 20) for j in range(10, SIDE, 20)]
star = [distance((50, 50), end) for end in primary if end != (50, 50)]
assert redundancy(check_sound(plain_grid() + star), "P50_50 P10_10") == "0.951"

legs = [((i, j), end) for i, j in primary for end in [(i + 20, j), (i, j + 20), (i + 20, j + 20)]]
ties = [distance(start, end) for start, end in legs if end in primary]
assert redundancy(check_sound(plain_grid() + ties), "P10_10 P30_10") == "0.933"

landmarks = [(random.randrange(30000) + 0.5, random.randrange(30000) + 0.5) for _ in range(30)]
check_sound(plain_grid() + sights(landmarks))
