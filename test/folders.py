#!/usr/bin/env python3
"""Names the list by every short path through some folders, files and links, on the real disk."""
import itertools
import os

from helpers.tool import BRIDGE, run_tool
from helpers.trees import temporary_tree, whole_tree

files = {"bridge.net": BRIDGE, "file": "old"}
links = {"to_folder": "folder", "to_file": "file", "to_new": "folder/new", "astray": "gone/new"}
names = ["folder", "file", "missing", ".", "..", *links]
paths = [
    "/".join(parts) + ending
    for depth in (1, 2)
    for parts in itertools.product(names, repeat=depth)
    for ending in ("", "/", "/out.csv")
]


def reset_times(here):
    for path in whole_tree(here):
        os.utime(path, ns=(0, 0), follow_symlinks=False)


def times(here):
    """A folder's time shows even a file that was made and removed again."""
    return {path: path.lstat().st_mtime_ns for path in whole_tree(here)}


def can_write(path):
    try:
        open(path, "a").close()
        return True
    except (FileNotFoundError, NotADirectoryError, IsADirectoryError):
        return False


for path, options in itertools.product(paths, ([], ["--replace"])):
    with temporary_tree(["folder"], files, links) as here:
        reset_times(here)
        target = os.path.join(here, path)
        before, was_taken = times(here), os.path.lexists(target)
        run = run_tool(["bridge.net", path, *options], "s\n", cwd=here)
        case = (path, options, run.returncode, run.stderr)

        if run.returncode == 2:
            assert run.stdout == "" and times(here) == before, case
            assert len(run.stderr.splitlines()) == 1, case

        # The system says whether a file can be put there.
        if not can_write(target):
            assert run.returncode == 2 and "folder" in run.stderr.replace(path, "", 1), case
        elif was_taken and not options:
            assert run.returncode == 2 and "pass --replace" in run.stderr, case
        else:
            assert run.returncode == 0, case
            with open(target, encoding="utf-8-sig") as file:
                assert file.read().startswith("step,line,"), case
