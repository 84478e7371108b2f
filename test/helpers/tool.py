"""Runs the built program, and handles the files that it reads and saves."""
import csv
import os
import pathlib
import subprocess

PROGRAM = os.environ["PROGRAM"]
BRIDGE = (pathlib.Path(__file__).parent / "../../examples/bridge.net").read_text()


def run_tool(arguments, answers, **options):
    """Pipes the answers in. The options are those of subprocess.run."""
    command = [PROGRAM, *arguments]
    return subprocess.run(command, input=answers, capture_output=True, text=True, **options)


def write_network(path, lines):
    pathlib.Path(path).write_text("\n".join(lines))


def read_list(path):
    """Returns each row of a saved list, as a dictionary."""
    with open(path, encoding="utf-8-sig") as file:
        return list(csv.DictReader(file))
