#!/usr/bin/env python3
"""Reviews three stations of a traverse, each with 5,000 side shots. It takes a few seconds."""
import math

from helpers.angles import angle_at, dms
from helpers.tool import run_tool, write_network

truth = {"A": (0, 0), "B": (0, 500), "S1": (200, 100), "S2": (500, 190), "S3": (800, 100)}
lines = []


def shoot(station, backsight, target, blunder=0.0):
    metres = math.dist(truth[station], truth[target]) + blunder
    written = dms(angle_at(truth[station], truth[backsight], truth[target]))
    lines.append(f"distance {station} {target} {metres:.4f} 3")
    lines.append(f"angle {station} {backsight} {target} {written} 2")


shoot("S1", "B", "S2", blunder=0.1)
for backsight, station in [("B", "S1"), ("S1", "S2"), ("S2", "S3")]:
    shoot("A", "B", station)
    shoot("B", "A", station)
    east, north = truth[station]
    for i in range(5000):
        reach = 20 + i % 99
        truth[f"{station}_{i}"] = (east + reach * math.sin(i), north + reach * math.cos(i))
        shoot(station, backsight, f"{station}_{i}")

for name, (east, north) in truth.items():
    lines.append(f"{'fixed' if name in ('A', 'B') else 'point'} {name} {east:.1f} {north:.1f}")
write_network("stations.net", lines)

run = run_tool(["stations.net", "list.csv", "--replace"], "y\n\ns\n", timeout=60)
assert run.returncode == 0, run.stderr
assert "Step 1: reject line 1 (distance S1 S2)?" in run.stdout
assert "Degrees of freedom: 7  Sum of redundancy numbers: 7.000\n" in run.stdout
assert "Testing is complete" in run.stdout
