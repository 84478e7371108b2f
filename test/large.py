#!/usr/bin/env python3
"""Runs four checks on a shuffled grid of points, whose side can be given.

1. Three planted blunders are rejected, and nothing else.
2. A grid that can swing about one corner is refused.
3. A fixed point that the grid can't do without is untested.
4. Of 30 fixed points, the one that's wrong is found and set free.
"""
import math
import pathlib
import random
import sys

from helpers.angles import angle_at, dms
from helpers.grids import name
from helpers.tool import read_list, run_tool, write_network

side = int(sys.argv[1]) if len(sys.argv) > 1 else 60
random.seed(1)
truth = {
    (i, j): (5e5 + 300 * i + random.uniform(-60, 60), 6e6 + 300 * j + random.uniform(-60, 60))
    for i in range(side)
    for j in range(side)
}

# Among so many good observations, some would pass 3.29 by chance.
CRITICAL = ["--critical", "6"]

# No reading reaches this point, but a third fixed point gets the other two tested.
FAR_POINT = "fixed Far 0 0"


def distance(start, end, blunder=0.0):
    metres = math.dist(truth[start], truth[end]) + random.gauss(0, 0.002) + blunder
    return f"distance {name(start)} {name(end)} {metres:.4f} 2"


def angle(station, backsight, foresight, blunder=0.0):
    seconds = angle_at(truth[station], truth[backsight], truth[foresight])
    written = dms(seconds + random.gauss(0, 2) + blunder)
    return f"angle {name(station)} {name(backsight)} {name(foresight)} {written} 2"


def shuffled_grid(blunders):
    """Returns the lines of a network that has these too. Two opposite corners are fixed."""
    lines = list(blunders)
    for (i, j), (east, north) in truth.items():
        if (i, j) in [(0, 0), (side - 1, side - 1)]:
            lines.append(f"fixed {name((i, j))} {east} {north}")
        else:
            lines.append(f"point {name((i, j))} {round(east)} {round(north)}")
        ahead = [point for point in [(i, j + 1), (i + 1, j + 1), (i + 1, j)] if point in truth]
        lines += [distance((i, j), point) for point in ahead]
        lines += [angle((i, j), *pair) for pair in zip(ahead, ahead[1:])]
    random.shuffle(lines)
    return lines


def run_on(lines, answers, *options):
    write_network("grid.net", lines)
    return run_tool(["grid.net", "list.csv", *CRITICAL, "--replace", *options], answers)


def last_tables(output):
    """Returns the rows of the last report, less the marks that only a review's steps leave."""
    tables = output.split("Observations:")[-1].split("\n\n")[1:3]
    rows = [row.removesuffix("freed").split() for table in tables for row in table.splitlines()]
    return [row for row in rows if row[-1] != "rejected"]


def expect_cleaned(output, lines):
    """clean.net has just these lines, and a review of it begins where `output` ended."""
    assert pathlib.Path("clean.net").read_text() == "\n".join(lines)
    again = run_tool(["clean.net", "second.csv", *CRITICAL], "q\n")
    assert len(last_tables(output)) > len(truth) and last_tables(again.stdout) == last_tables(output)


def check_blunders_are_rejected(lines, blunders):
    run = run_on(lines, "y\n\n" * 3 + "s\n", "--clean", "clean.net")
    assert run.returncode == 0, run.stderr
    assert "Testing is complete" in run.stdout

    freedom = len(lines) - 3 - len(truth) - 2 * (len(truth) - 2)
    assert f"Degrees of freedom: {freedom}  Sum of redundancy numbers: {freedom}.000\n" in run.stdout

    rejected = [lines[int(row["line"]) - 1] for row in read_list("list.csv")]
    assert rejected == blunders, rejected
    expect_cleaned(run.stdout, ["# rejected: " * (line in blunders) + line for line in lines])


def check_swinging_grid_is_refused(lines):
    corner = next(line for line in lines if line.startswith("fixed"))
    loosened = [line.replace("fixed", "point") if line == corner else line for line in lines]
    run = run_on(loosened + [FAR_POINT], "q\n")
    assert run.returncode == 2 and "don't determine point" in run.stderr, run.stderr


def check_needed_points_are_untested(lines):
    run = run_on(lines + [FAR_POINT], "f\n\nq\n")
    assert run.returncode == 0 and run.stdout.count(" -  untested\n") == 3, run.stdout[-500:]


def check_moved_point_is_freed(good_readings):
    """The point that's 100 mm out has the top score, and no reading has to go."""
    control = {name(point): truth[point] for point in random.sample(sorted(truth), 30)}
    moved = next(iter(control))
    control[moved] = (control[moved][0] + 0.06, control[moved][1] - 0.08)
    lines = []
    for point, (east, north) in truth.items():
        kind = "fixed" if name(point) in control else "point"
        east, north = control.get(name(point), (round(east), round(north)))
        lines.append(f"{kind} {name(point)} {east} {north}")
    lines += good_readings

    run = run_on(lines, f"f\n{moved}\n\ns\n", "--clean", "clean.net")
    assert run.returncode == 0, run.stderr
    before, after = run.stdout.split("Your reason")
    scores = {row.split()[0]: row.split()[-2] for row in before.splitlines() if row.endswith("suspect")}
    assert max(scores, key=lambda point: float(scores[point])) == moved, scores
    assert "Testing is complete" in after and "may be wrong" not in after

    [row] = read_list("list.csv")
    assert row["reason"] == "set free" and 85 < float(row["residual"]) < 115, row
    expect_cleaned(run.stdout, [line.replace(f"fixed {moved} ", f"point {moved} ") for line in lines])


def main():
    blunders = [
        distance((5, 5), (6, 6), 9.0),
        angle((20, 9), (20, 10), (21, 10), 600),
        distance((12, 25), (13, 26), -0.05),
    ]
    lines = shuffled_grid(blunders)
    readings = [line for line in lines if line.startswith(("distance", "angle"))]

    check_blunders_are_rejected(lines, blunders)
    check_swinging_grid_is_refused(lines)
    check_needed_points_are_untested(lines)
    check_moved_point_is_freed([line for line in readings if line not in blunders])


main()
