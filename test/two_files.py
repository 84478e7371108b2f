#!/usr/bin/env python3
"""Names the list and the cleaned network by every pair of some names and links, on the real disk."""
import itertools
import os
import pathlib
import subprocess
import tempfile

network = (pathlib.Path(__file__).parent / "../examples/bridge.net").read_bytes()
cleaned = network.replace(b"\ndistance B D", b"\n# rejected: distance B D")
links = {
    "to_new": "new",
    "to_link": "to_new",
    "to_old": "old",
    "to_folder": "folder",
    "to_below": "folder/new",
    "to_network": "site.net",
    "astray": "gone/new",
}
names = ["new", "./new", "folder/../new", "folder/new", "to_folder/new", "old", "site.net", "twin"]
names += ["folder", "gone/new", *links]


def make_tree(top):
    (top / "folder").mkdir()
    (top / "old").write_text("old")
    (top / "site.net").write_bytes(network)
    os.link(top / "site.net", top / "twin")
    for name, target in links.items():
        (top / name).symlink_to(target)


def contents(top):
    return {path: path.is_file() and path.read_bytes() for path in top.rglob("*")}


def can_use(top, name, options):
    target = (top / name).resolve()
    if target.is_dir() or not target.parent.is_dir() or target.name in ("site.net", "twin"):
        return False
    return bool(options) or not os.path.lexists(top / name)


for first, second, options in itertools.product(names, names, ([], ["--replace"])):
    with tempfile.TemporaryDirectory(dir=os.getcwd()) as folder:
        top = pathlib.Path(folder)
        make_tree(top)
        before = contents(top)
        is_sound = can_use(top, first, options) and can_use(top, second, options)
        is_sound = is_sound and (top / first).resolve() != (top / second).resolve()

        command = [os.environ["PROGRAM"], "site.net", first, "--clean", second, *options]
        run = subprocess.run(command, cwd=top, input="y\n\ns\n", capture_output=True, text=True)
        case = (first, second, options, run.returncode, run.stderr)
        if is_sound:
            assert run.returncode == 0, case
            assert (top / first).read_text("utf-8-sig").startswith("step,line,"), case
            assert (top / second).read_bytes() == cleaned, case
            assert (top / "site.net").read_bytes() == network, case
        else:
            assert run.returncode == 2 and run.stdout == "" and contents(top) == before, case
