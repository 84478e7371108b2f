#!/usr/bin/env python3
"""Reviews a shuffled grid of points with three planted blunders, and then with a wrong fixed point.

Its side can be given.
"""
import csv
import math
import os
import random
import subprocess
import sys

from helpers.angles import angle_at, dms
from helpers.grids import name

side = int(sys.argv[1]) if len(sys.argv) > 1 else 60
random.seed(1)
truth = {
    (i, j): (5e5 + 300 * i + random.uniform(-60, 60), 6e6 + 300 * j + random.uniform(-60, 60))
    for i in range(side)
    for j in range(side)
}


def distance(start, end, blunder=0.0):
    metres = math.dist(truth[start], truth[end]) + random.gauss(0, 0.002) + blunder
    return f"distance {name(start)} {name(end)} {metres:.4f} 2"


def angle(station, backsight, foresight, blunder=0.0):
    seconds = angle_at(truth[station], truth[backsight], truth[foresight])
    written = dms(seconds + random.gauss(0, 2) + blunder)
    return f"angle {name(station)} {name(backsight)} {name(foresight)} {written} 2"


blunders = [
    distance((5, 5), (6, 6), 9.0),
    angle((20, 9), (20, 10), (21, 10), 600),
    distance((12, 25), (13, 26), -0.05),
]
lines = list(blunders)
for (i, j), (east, north) in truth.items():
    if (i, j) in [(0, 0), (side - 1, side - 1)]:
        lines.append(f"fixed {name((i, j))} {east} {north}")
    else:
        lines.append(f"point {name((i, j))} {round(east)} {round(north)}")
    ahead = [point for point in [(i, j + 1), (i + 1, j + 1), (i + 1, j)] if point in truth]
    lines += [distance((i, j), point) for point in ahead]
    lines += [angle((i, j), *pair) for pair in zip(ahead, ahead[1:])]

random.shuffle(lines)
with open("grid.net", "w") as file:
    file.write("\n".join(lines))

# Among so many good observations, some would pass 3.29 by chance.
command = [os.environ["PROGRAM"], "grid.net", "list.csv", "--critical", "6", "--replace"]
cleaning = command + ["--clean", "clean.net"]
run = subprocess.run(cleaning, input="y\n\n" * 3 + "s\n", capture_output=True, text=True)
assert run.returncode == 0, run.stderr
assert "Testing is complete" in run.stdout

freedom = len(lines) - 3 - len(truth) - 2 * (len(truth) - 2)
assert f"Degrees of freedom: {freedom}  Sum of redundancy numbers: {freedom}.000\n" in run.stdout

with open("list.csv", encoding="utf-8-sig") as file:
    rejected = [lines[int(row["line"]) - 1] for row in csv.DictReader(file)]
assert rejected == blunders, rejected


def last_tables(output):
    """Returns the rows of the last report, less the marks that only a review's steps leave."""
    tables = output.split("Observations:")[-1].split("\n\n")[1:3]
    rows = [row.removesuffix("freed").split() for table in tables for row in table.splitlines()]
    return [row for row in rows if row[-1] != "rejected"]


def check_cleaned(output, expected):
    with open("clean.net") as file:
        assert file.read() == expected
    anew = [os.environ["PROGRAM"], "clean.net", "second.csv", "--critical", "6"]
    again = subprocess.run(anew, input="q\n", capture_output=True, text=True)
    assert len(last_tables(output)) > len(truth) and last_tables(again.stdout) == last_tables(output)


check_cleaned(run.stdout, "\n".join("# rejected: " * (line in blunders) + line for line in lines))

# With one corner set free, the grid can swing about the other.
with open("grid.net", "w") as file:
    file.write("\n".join(lines + ["fixed Far 0 0"]).replace("fixed P", "point P", 1))
run = subprocess.run(command, input="q\n", capture_output=True, text=True)
assert run.returncode == 2 and "don't determine point" in run.stderr, run.stderr

# That's also why neither corner can be tested.
with open("grid.net", "w") as file:
    file.write("\n".join(lines + ["fixed Far 0 0"]))
run = subprocess.run(command, input="f\n\nq\n", capture_output=True, text=True)
assert run.returncode == 0 and run.stdout.count(" -  untested\n") == 3, run.stdout[-500:]

# Of 30 fixed points, the one that's 100 mm out has the top score, and no reading has to go.
control = {name(point): truth[point] for point in random.sample(sorted(truth), 30)}
moved = next(iter(control))
control[moved] = (control[moved][0] + 0.06, control[moved][1] - 0.08)
with open("grid.net", "w") as file:
    for point, (east, north) in truth.items():
        kind = "fixed" if name(point) in control else "point"
        print(kind, name(point), *control.get(name(point), (round(east), round(north))), file=file)
    readings = [line for line in lines if line.startswith(("distance", "angle"))]
    file.write("\n".join(line for line in readings if line not in blunders))
run = subprocess.run(cleaning, input=f"f\n{moved}\n\ns\n", capture_output=True, text=True)
assert run.returncode == 0, run.stderr
before, after = run.stdout.split("Your reason")
scores = {row.split()[0]: row.split()[-2] for row in before.splitlines() if row.endswith("suspect")}
assert max(scores, key=lambda point: float(scores[point])) == moved, scores
assert "Testing is complete" in after and "may be wrong" not in after

with open("list.csv", encoding="utf-8-sig") as file:
    [row] = csv.DictReader(file)
assert row["reason"] == "set free" and 85 < float(row["residual"]) < 115, row

with open("grid.net") as file:
    check_cleaned(run.stdout, file.read().replace(f"fixed {moved} ", f"point {moved} "))
