#!/usr/bin/env python3
"""Runs reviews on a real terminal, with a real pager."""
import pathlib

from helpers.terminals import CTRL_C, CTRL_D, Terminal
from helpers.tool import BRIDGE, PROGRAM

CHOICES = "[q]uit?"


def play(pager, turns, term="xterm", network=BRIDGE):
    """Waits for each turn's text and types its keys. Returns the exit code."""
    pathlib.Path("site.net").write_text(network)
    terminal = Terminal([PROGRAM, "site.net", "list.csv", "--replace"], PAGER=pager, TERM=term)
    for expected, keys in turns:
        terminal.wait_for(expected)
        terminal.type(keys)
    return terminal.wait_for_exit()


def step(number, keys):
    return [(f"Step {number}:", ""), (CHOICES, keys)]


# Each report goes to the pager. Ctrl-C backs out of a rejection, and asks before it drops any work.
turns = step(1, "y\r") + [("Your reason", "wrong prism\r")]
turns += step(2, "y\r") + [("Your reason", CTRL_C), ("Nothing was rejected.", "")]
turns += step(2, CTRL_C) + [("Quit without saving 1 rejection?", "\r")]
for keys in ["n\r", CTRL_C, CTRL_D]:
    turns += step(2, "q\r") + [("Quit without saving 1 rejection?", keys)]
turns += step(2, "s\r") + [("Saved 1 rejection.", "")]
assert play("cat >> paged", turns) == 0

with open("paged") as file:
    assert [line.split()[3] for line in file if line.startswith("Observations:")] == ["0", "1"]
with open("list.csv", encoding="utf-8") as file:
    assert [row.endswith('wrong prism"\n') for row in file] == [False, True]

# If the pager is broken, the report is printed and the review goes on.
turns = [("WORST", ""), ("1702.4488", ""), ("The pager failed", "")]
turns += step(1, CTRL_D) + [("nothing was saved", "")]
assert play("exit 3", turns) == 1

# Ctrl-D ends the input, so the list can't be saved. It's printed instead.
turns = step(1, "y\r") + [("Your reason", "wrong prism\r")] + step(2, CTRL_D)
assert play("true", turns + [("above 3.29: wrong prism", ""), ("nothing was saved", "")]) == 1

# On a terminal with no line editor, Ctrl-C is a signal. It does the same there.
turns = step(1, "y\r") + [("Your reason", "wrong prism\r")]
turns += step(2, "y\r") + [("Your reason", CTRL_C), ("Nothing was rejected.", "")]
turns += step(2, CTRL_C) + [("Quit without saving 1 rejection?", CTRL_C)]
turns += step(2, "s\r") + [("Saved 1 rejection.", "")]
assert play("true", turns, term="dumb") == 0

# Ctrl-C or Ctrl-D backs out of setting a point free, at either question.
three_fixed = BRIDGE.replace("point C", "fixed C")
for term, cancels in [("xterm", [CTRL_C, CTRL_D]), ("dumb", [CTRL_C])]:
    ask = [(CHOICES, "f\r"), ("Shift north", "")]
    turns = []
    for keys in cancels:
        turns += ask + [("if any?", keys), ("Nothing was set free.", "")]
        turns += ask + [("if any?", "C\r"), ("Your reason", keys), ("Nothing was set free.", "")]
    turns += ask + [("if any?", "C\r"), ("Your reason", "\r")]
    turns += step(2, CTRL_C) + [("Quit without saving 0 rejections and 1 freed point?", "\r")]
    turns += step(2, "s\r") + [("Saved 0 rejections and 1 freed point.", "")]
    assert play("true", turns, term, three_fixed) == 0

# Ctrl-C between two questions does nothing. This report is too long for the terminal to hold, so
# the program is still printing it when the key is pressed.
many_points = BRIDGE + "".join(f"fixed X{i} 0 0\n" for i in range(20000))
turns = step(1, "y\r") + [("Your reason", "wrong prism\r"), ("Rejected: 1", CTRL_C)]
turns += step(2, "s\r") + [("Saved 1 rejection.", "")]
assert play("", turns, network=many_points) == 0
