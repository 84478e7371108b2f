#!/usr/bin/env python3
"""Reviews a shuffled grid of points with three planted blunders. Its side can be given."""
import csv
import math
import os
import random
import subprocess
import sys

side = int(sys.argv[1]) if len(sys.argv) > 1 else 60
random.seed(1)
truth = {
    (i, j): (5e5 + 300 * i + random.uniform(-60, 60), 6e6 + 300 * j + random.uniform(-60, 60))
    for i in range(side)
    for j in range(side)
}


def name(point):
    return "P%d_%d" % point


def azimuth(start, end):
    return math.atan2(truth[end][0] - truth[start][0], truth[end][1] - truth[start][1])


def distance(start, end, blunder=0.0):
    metres = math.dist(truth[start], truth[end]) + random.gauss(0, 0.002) + blunder
    return f"distance {name(start)} {name(end)} {metres:.4f} 2"


def angle(station, backsight, foresight, blunder=0.0):
    degrees = math.degrees(azimuth(station, foresight) - azimuth(station, backsight)) % 360
    tenths = round(10 * (3600 * degrees + random.gauss(0, 2) + blunder))
    written = f"{tenths // 36000}-{tenths // 600 % 60}-{tenths % 600 / 10}"
    return f"angle {name(station)} {name(backsight)} {name(foresight)} {written} 2"


blunders = [
    distance((5, 5), (6, 6), 9.0),
    angle((20, 9), (20, 10), (21, 10), 600),
    distance((12, 25), (13, 26), -0.05),
]
lines = list(blunders)
for (i, j), (east, north) in truth.items():
    if (i, j) in [(0, 0), (side - 1, side - 1)]:
        lines.append(f"fixed {name((i, j))} {east} {north}")
    else:
        lines.append(f"point {name((i, j))} {round(east)} {round(north)}")
    ahead = [point for point in [(i, j + 1), (i + 1, j + 1), (i + 1, j)] if point in truth]
    lines += [distance((i, j), point) for point in ahead]
    lines += [angle((i, j), *pair) for pair in zip(ahead, ahead[1:])]

random.shuffle(lines)
with open("grid.net", "w") as file:
    file.write("\n".join(lines))

# Among so many good observations, some would pass 3.29 by chance.
command = [os.environ["PROGRAM"], "grid.net", "list.csv", "--critical", "6", "--replace"]
run = subprocess.run(command, input="y\n\n" * 3 + "s\n", capture_output=True, text=True)
assert run.returncode == 0, run.stderr
assert "Testing is complete" in run.stdout

freedom = len(lines) - 3 - len(truth) - 2 * (len(truth) - 2)
assert f"Degrees of freedom: {freedom}  Sum of redundancy numbers: {freedom}.000\n" in run.stdout

with open("list.csv", encoding="utf-8-sig") as file:
    rejected = [lines[int(row["line"]) - 1] for row in csv.DictReader(file)]
assert rejected == blunders, rejected

# With one corner set free, the grid can swing about the other.
with open("grid.net", "w") as file:
    file.write("\n".join(lines + ["fixed Far 0 0"]).replace("fixed P", "point P", 1))
run = subprocess.run(command, input="q\n", capture_output=True, text=True)
assert run.returncode == 2 and "don't determine point" in run.stderr, run.stderr
