#!/usr/bin/env python3
"""Names the list by every short path through some folders, files and links, on the real disk."""
import itertools
import os
import shutil
import subprocess
import tempfile

links = {"to_folder": "folder", "to_file": "file", "to_new": "folder/new", "astray": "gone/new"}
names = ["folder", "file", "missing", ".", "..", *links]
paths = [
    "/".join(parts) + ending
    for depth in (1, 2)
    for parts in itertools.product(names, repeat=depth)
    for ending in ("", "/", "/out.csv")
]


def make_tree(top):
    """Returns the folder to work in, which is deep enough that no path leads out of `top`."""
    here = os.path.join(top, "outer", "inner")
    os.makedirs(os.path.join(here, "folder"))
    shutil.copy(os.path.join(os.path.dirname(__file__), "../examples/bridge.net"), here)
    with open(os.path.join(here, "file"), "w") as file:
        file.write("old")
    for name, target in links.items():
        os.symlink(target, os.path.join(here, name))
    for path in everything(top):
        os.utime(path, ns=(0, 0), follow_symlinks=False)
    return here


def everything(top):
    below = [os.path.join(at, name) for at, folders, files in os.walk(top) for name in folders + files]
    return [top] + below


def times(top):
    """A folder's time shows even a file that was made and removed again."""
    return {path: os.lstat(path).st_mtime_ns for path in everything(top)}


def can_write(path):
    try:
        open(path, "a").close()
        return True
    except (FileNotFoundError, NotADirectoryError, IsADirectoryError):
        return False


for path, options in itertools.product(paths, ([], ["--replace"])):
    with tempfile.TemporaryDirectory(dir=os.getcwd()) as top:
        here = make_tree(top)
        target = os.path.join(here, path)
        before, was_taken = times(top), os.path.lexists(target)
        command = [os.environ["PROGRAM"], "bridge.net", path, *options]
        run = subprocess.run(command, cwd=here, input="s\n", capture_output=True, text=True)
        case = (path, options, run.returncode, run.stderr)

        if run.returncode == 2:
            assert run.stdout == "" and times(top) == before, case
            assert len(run.stderr.splitlines()) == 1, case

        # The system says whether a file can be put there.
        if not can_write(target):
            assert run.returncode == 2 and "folder" in run.stderr.replace(path, "", 1), case
        elif was_taken and not options:
            assert run.returncode == 2 and "pass --replace" in run.stderr, case
        else:
            assert run.returncode == 0, case
            with open(target, encoding="utf-8-sig") as file:
                assert file.read().startswith("step,line,"), case
