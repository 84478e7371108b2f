#!/usr/bin/env python3
"""Answers from the keyboard of a real terminal, while the output goes to a log."""
import pathlib
import random
import time

from helpers.terminals import CTRL_C, CTRL_D, PATIENCE, Terminal
from helpers.tool import BRIDGE, run_tool

QUESTIONS = ("[q]uit?", "know one?", "if any?", "[y/N]")

# This tee starts late, so the first question is always open by the time that it prints the report.
TEE = "| (trap '' INT; sleep 0.2; tee -i log)"

three_fixed = BRIDGE.replace("point C     1710      1561", "fixed C 1710.400 1560.900")
pathlib.Path("site.net").write_text(three_fixed)


def read_log():
    with open("log", newline="") as file:
        return file.read()


def run_logged(redirection, answers):
    """Types each answer once its question is in the log. Returns the exit code, log and screen."""
    open("log", "w").close()
    command = f'trap : INT; "$PROGRAM" site.net list.csv --replace {redirection}'
    terminal = Terminal(["bash", "-o", "pipefail", "-c", command], TERM="xterm")

    deadline = time.monotonic() + PATIENCE
    for answered, keys in enumerate(answers):
        while sum(line.endswith(QUESTIONS) for line in read_log().split("\n")[:-1]) <= answered:
            assert time.monotonic() < deadline, f"question {answered + 1} isn't in {read_log()[-300:]!r}"
            terminal.read(0.01)

        # Ctrl-C makes the terminal drop what hasn't been read.
        while terminal.read(0):
            pass
        terminal.type(keys)

    code = terminal.wait_for_exit()

    # The terminal echoes Ctrl-C in its own time, after it has sent the signal.
    return code, read_log(), terminal.screen.decode().replace("^C", "")


def piped(answers):
    return run_tool(["site.net", "list.csv", "--replace"], "".join(answers)).stdout


def echo(answers):
    """Returns what the screen gets for these alone. Each has to end its line."""
    return "".join(answers).replace(CTRL_C, "\n").replace(CTRL_D, "").replace("\n", "\r\n")


def shown(log, answers):
    """Returns what a screen should get: each line from the margin, and each answer on its own."""
    screen, untyped = "", iter(answers)
    for line in log.splitlines():
        screen += line + "\r\n" + (echo(next(untyped)) if line.endswith(QUESTIONS) else "")
    return screen


answers = ["y\n", "wrong prism\n", "x\n", "f\n", "\n", "q\n", "n\n", "s\n"]
assert run_logged(TEE, answers) == (0, piped(answers), shown(piped(answers), answers))
assert run_logged("> log", answers) == (0, piped(answers), echo(answers))

# Each of these goes from the choices back to the choices, and has piped answers that print the same.
detours = [
    (["r\n"], ["r\n"]),
    (["\n"], ["\n"]),
    (["n\n", "b\n"], ["n\n", "b\n"]),
    (["y\n", "wind\n", "b\n"], ["y\n", "wind\n", "b\n"]),
    (["f\n", CTRL_C], ["f\n", "\n"]),
    (["f\n", CTRL_D], ["f\n", "\n"]),
    ([CTRL_C, "n\n"], ["q\n", "n\n"]),
    ([CTRL_C, CTRL_C], ["q\n", "n\n"]),
    (["q\n", CTRL_D], ["q\n", "n\n"]),
]
endings = [(["s\n"], ["s\n"], 0), ([CTRL_C, "y\n"], ["q\n", "y\n"], 0), ([CTRL_D], [], 1)]
random.seed(1)
for redirection in [TEE, "> log", "2>&1 " + TEE]:
    for last_keys, last_lines, expected_code in endings:
        turns = [(["y\n", "\n"], ["y\n", "\n"])] + random.choices(detours, k=12)
        keys = [key for typed, _ in turns for key in typed] + last_keys
        output = piped([line for _, lines in turns for line in lines] + last_lines)
        code, log, screen = run_logged(redirection, keys)

        # Standard error has the message at the end, and the line break after each ^C.
        ended = "blunder-review: the input ended, and nothing was saved\r\n"
        expected = shown(output, keys) if TEE in redirection else echo(keys)
        assert code == expected_code and screen.replace(ended, "") == expected, (redirection, keys, screen)
        assert log == output or "2>&1" in redirection, (redirection, keys, log)

# Ctrl-C or Ctrl-D at the question about a reason cancels that step, and the review goes on.
for key in CTRL_C, CTRL_D:
    code, log, screen = run_logged(TEE, ["y\n", key, "s\n"])
    assert code == 0 and screen == shown(log, ["y\n", key, "s\n"]), screen
    assert "know one?\nNothing was rejected.\n" in log and log.endswith("Saved 0 rejections.\n"), log
