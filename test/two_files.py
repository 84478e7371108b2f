#!/usr/bin/env python3
"""Names the list and the cleaned network by every pair of some names and links, on the real disk."""
import itertools
import os
import pathlib
import re
import subprocess
import tempfile

network = (pathlib.Path(__file__).parent / "../examples/bridge.net").read_bytes()
cleaned = network.replace(b"\ndistance B D", b"\n# rejected: distance B D")
links = {
    "to_new": "new",
    "to_link": "to_new",
    "to_old": "old",
    "to_folder": "folder",
    "to_below": "folder/new",
    "to_network": "site.net",
    "astray": "gone/new",
}
names = ["new", "./new", "folder/../new", "folder/new", "to_folder/new", "old", "site.net", "twin"]
names += ["folder", "gone/new", "old_twin", *links]


def make_tree(top):
    (top / "folder").mkdir()
    (top / "old").write_text("old")
    (top / "site.net").write_bytes(network)
    os.link(top / "site.net", top / "twin")
    os.link(top / "old", top / "old_twin")
    for name, target in links.items():
        (top / name).symlink_to(target)


def contents(top):
    return {path: path.is_file() and path.read_bytes() for path in top.rglob("*")}


def can_use(top, name, options):
    target = (top / name).resolve()
    if target.is_dir() or not target.parent.is_dir() or target.name in ("site.net", "twin"):
        return False
    return bool(options) or not os.path.lexists(top / name)


def is_one_file(first, second):
    both_exist = first.exists() and second.exists()
    return first.resolve() == second.resolve() or (both_exist and first.samefile(second))


def speaks_of(message, name, subjects):
    """A refusal names its file or says what it's for, and blames no other."""
    blamed = re.findall(r"the (list|rejections|cleaned network) (?:needs|can't)", message)
    return set(blamed) <= subjects and (blamed or name in message)


for first, second, options in itertools.product(names, names, ([], ["--replace"])):
    with tempfile.TemporaryDirectory(dir=os.getcwd()) as folder:
        top = pathlib.Path(folder)
        make_tree(top)
        before = contents(top)
        has_list = can_use(top, first, options)
        is_sound = has_list and can_use(top, second, options) and not is_one_file(top / first, top / second)

        command = [os.environ["PROGRAM"], "site.net", first, "--clean", second, *options]
        run = subprocess.run(command, cwd=top, input="y\n\ns\n", capture_output=True, text=True)
        case = (first, second, options, run.returncode, run.stderr)
        if is_sound:
            assert run.returncode == 0, case
            assert (top / first).read_text("utf-8-sig").startswith("step,line,"), case
            assert (top / second).read_bytes() == cleaned, case
            assert (top / "site.net").read_bytes() == network, case
        else:
            assert run.returncode == 2 and run.stdout == "" and contents(top) == before, case
            at_fault = (second, {"cleaned network"}) if has_list else (first, {"list", "rejections"})
            assert speaks_of(run.stderr, *at_fault), case
