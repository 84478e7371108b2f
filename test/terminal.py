#!/usr/bin/env python3
"""Runs reviews on a real terminal, with a real pager."""
import os
import pty
import select

NETWORK = os.path.join(os.path.dirname(os.path.abspath(__file__)), "..", "examples", "bridge.net")
CHOICES = "[q]uit?"
CTRL_C, CTRL_D = "\x03", "\x04"


def review(pager, turns, term="xterm", network=NETWORK):
    """Waits for each turn's text and types its keys. Returns the exit code."""
    pid, terminal = pty.fork()
    if pid == 0:
        program = os.environ["PROGRAM"]
        environment = dict(os.environ, PAGER=pager, TERM=term)
        os.execve(program, [program, network, "list.csv", "--replace"], environment)

    unread = b""
    for expected, keys in turns:
        while expected.encode() not in unread:
            assert select.select([terminal], [], [], 30)[0], f"no {expected!r} in {unread!r}"
            unread += os.read(terminal, 65536)
        unread = unread.split(expected.encode(), 1)[1]
        os.write(terminal, keys.encode())

    return os.waitstatus_to_exitcode(os.waitpid(pid, 0)[1])


def step(number, keys):
    return [(f"Step {number}:", ""), (CHOICES, keys)]


# Each report goes to the pager. Ctrl-C backs out of a rejection, and asks before it drops any work.
turns = step(1, "y\r") + [("Your reason", "wrong prism\r")]
turns += step(2, "y\r") + [("Your reason", CTRL_C), ("Nothing was rejected.", "")]
turns += step(2, CTRL_C) + [("Quit without saving 1 rejection?", "\r")]
for keys in ["n\r", CTRL_C, CTRL_D]:
    turns += step(2, "q\r") + [("Quit without saving 1 rejection?", keys)]
turns += step(2, "s\r") + [("Saved 1 rejection.", "")]
assert review("cat >> paged", turns) == 0

with open("paged") as file:
    assert [line.split()[3] for line in file if line.startswith("Observations:")] == ["0", "1"]
with open("list.csv", encoding="utf-8") as file:
    assert [row.endswith('wrong prism"\n') for row in file] == [False, True]

# If the pager is broken, the report is printed and the review goes on.
turns = [("WORST", ""), ("1702.4488", ""), ("The pager failed", "")]
turns += step(1, CTRL_D) + [("nothing was saved", "")]
assert review("exit 3", turns) == 1

# Ctrl-D ends the input, so the list can't be saved. It's printed instead.
turns = step(1, "y\r") + [("Your reason", "wrong prism\r")] + step(2, CTRL_D)
assert review("true", turns + [("above 3.29: wrong prism", ""), ("nothing was saved", "")]) == 1

# On a terminal with no line editor, Ctrl-C is a signal. It does the same there.
turns = step(1, "y\r") + [("Your reason", "wrong prism\r")]
turns += step(2, "y\r") + [("Your reason", CTRL_C), ("Nothing was rejected.", "")]
turns += step(2, CTRL_C) + [("Quit without saving 1 rejection?", CTRL_C)]
turns += step(2, "s\r") + [("Saved 1 rejection.", "")]
assert review("true", turns, term="dumb") == 0

# Ctrl-C or Ctrl-D backs out of setting a point free, at either question.
with open(NETWORK) as bridge, open("control.net", "w") as file:
    file.write(bridge.read().replace("point C", "fixed C"))
for term, cancels in [("xterm", [CTRL_C, CTRL_D]), ("dumb", [CTRL_C])]:
    ask = [(CHOICES, "f\r"), ("Shift north", "")]
    turns = []
    for keys in cancels:
        turns += ask + [("if any?", keys), ("Nothing was set free.", "")]
        turns += ask + [("if any?", "C\r"), ("Your reason", keys), ("Nothing was set free.", "")]
    turns += ask + [("if any?", "C\r"), ("Your reason", "\r")]
    turns += step(2, CTRL_C) + [("Quit without saving 0 rejections and 1 freed point?", "\r")]
    turns += step(2, "s\r") + [("Saved 0 rejections and 1 freed point.", "")]
    assert review("true", turns, term, "control.net") == 0

# Ctrl-C between two questions does nothing. This report is too long for the terminal to hold, so
# the program is still printing it when the key is pressed.
with open(NETWORK) as bridge, open("long.net", "w") as file:
    file.write(bridge.read() + "".join(f"fixed X{i} 0 0\n" for i in range(20000)))
turns = step(1, "y\r") + [("Your reason", "wrong prism\r"), ("Rejected: 1", CTRL_C)]
turns += step(2, "s\r") + [("Saved 1 rejection.", "")]
assert review("", turns, network="long.net") == 0
