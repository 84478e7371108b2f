#!/usr/bin/env python3
"""Reviews three stations of a traverse, each with 5,000 side shots. It takes a few seconds."""
import math
import os
import subprocess

truth = {"A": (0, 0), "B": (0, 500), "S1": (200, 100), "S2": (500, 190), "S3": (800, 100)}
lines = []


def azimuth(start, end):
    return math.atan2(truth[end][0] - truth[start][0], truth[end][1] - truth[start][1])


def shoot(station, backsight, target, blunder=0.0):
    metres = math.dist(truth[station], truth[target]) + blunder
    degrees = math.degrees(azimuth(station, target) - azimuth(station, backsight))
    tenths = round(36000 * degrees) % (36000 * 360)
    written = f"{tenths // 36000}-{tenths // 600 % 60}-{tenths % 600 / 10}"
    lines.append(f"distance {station} {target} {metres:.4f} 3")
    lines.append(f"angle {station} {backsight} {target} {written} 2")


shoot("S1", "B", "S2", blunder=0.1)
for backsight, station in [("B", "S1"), ("S1", "S2"), ("S2", "S3")]:
    shoot("A", "B", station)
    shoot("B", "A", station)
    east, north = truth[station]
    for i in range(5000):
        reach = 20 + i % 99
        truth[f"{station}_{i}"] = (east + reach * math.sin(i), north + reach * math.cos(i))
        shoot(station, backsight, f"{station}_{i}")

for name, (east, north) in truth.items():
    lines.append(f"{'fixed' if name in ('A', 'B') else 'point'} {name} {east:.1f} {north:.1f}")
with open("stations.net", "w") as file:
    file.write("\n".join(lines))

command = [os.environ["PROGRAM"], "stations.net", "list.csv", "--replace"]
run = subprocess.run(command, input="y\n\ns\n", capture_output=True, text=True, timeout=60)
assert run.returncode == 0, run.stderr
assert "Step 1: reject line 1 (distance S1 S2)?" in run.stdout
assert "Degrees of freedom: 7  Sum of redundancy numbers: 7.000\n" in run.stdout
assert "Testing is complete" in run.stdout
