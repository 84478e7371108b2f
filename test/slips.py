#!/usr/bin/env python3
"""A gross slip in a large grid gets a report, or else is named within ten times a report's time."""
import random

from helpers.grids import longest_wait, plain_grid, timed_run


def retyped(lines, index, value):
    words = lines[index].split()
    words[-2] = value
    return lines[:index] + [" ".join(words)] + lines[index + 1:]


def check_named(lines, index, value, seconds):
    run = timed_run(retyped(lines, index, value), seconds=seconds)
    assert run.returncode == 2, (index, value)
    assert f"doesn't converge, and line {index + 1} (" in run.stderr, (index, value, run.stderr)


def check_reported(lines, index, value):
    run = timed_run(retyped(lines, index, value))
    assert run.returncode == 0 and "Step 1: reject line" in run.stdout, (index, value, run.stderr)


grid, limit = plain_grid(), longest_wait()
middle = grid.index("distance P50_50 P51_50 300 2")
check_named(grid, middle, "300000", limit)
check_named(grid, middle, "30000", limit)
check_reported(grid, middle, "984.252")
check_reported(grid, grid.index("angle P50_50 P50_51 P51_50 90-00-00 2"), "270-00-00")

# The same goes wherever the slip is. An angle or a distance in feet can need over 100 rounds.
random.seed(1)
grid, limit = plain_grid(40), longest_wait(40)
distances = [index for index, line in enumerate(grid) if line.startswith("distance")]
angles = [index for index, line in enumerate(grid) if line.startswith("angle")]
for index in random.sample(distances, 8) + [distances[0], distances[-1]]:
    metres = float(grid[index].split()[-2])
    check_named(grid, index, str(metres * 10 ** random.uniform(2, 4)), limit)
    check_reported(grid, index, str(metres / 0.3048))
for index in random.sample(angles, 8) + [angles[0], angles[-1]]:
    check_reported(grid, index, "270-00-00")
