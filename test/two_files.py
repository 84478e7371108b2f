#!/usr/bin/env python3
"""Names the list and the cleaned network by every pair of some names and links, on the real disk."""
import itertools
import os
import re

from helpers.tool import BRIDGE, run_tool
from helpers.trees import temporary_tree, whole_tree

network = BRIDGE.encode()
cleaned = network.replace(b"\ndistance B D", b"\n# rejected: distance B D")
files = {"old": "old", "site.net": BRIDGE}
hard_links = {"twin": "site.net", "old_twin": "old"}
links = {
    "to_new": "new",
    "to_link": "to_new",
    "to_old": "old",
    "to_folder": "folder",
    "to_below": "folder/new",
    "to_network": "site.net",
    "astray": "gone/new",
}
names = ["new", "./new", "folder/../new", "folder/new", "to_folder/new", "old", "site.net", "twin"]
names += ["folder", "gone/new", "old_twin", *links]


def contents(here):
    return {path: path.is_file() and path.read_bytes() for path in whole_tree(here)}


def can_use(here, name, options):
    target = (here / name).resolve()
    if target.is_dir() or not target.parent.is_dir() or target.name in ("site.net", "twin"):
        return False
    return bool(options) or not os.path.lexists(here / name)


def is_one_file(first, second):
    both_exist = first.exists() and second.exists()
    return first.resolve() == second.resolve() or (both_exist and first.samefile(second))


def speaks_of(message, name, subjects):
    """A refusal names its file or says what it's for, and blames no other."""
    blamed = re.findall(r"the (list|rejections|cleaned network) (?:needs|can't)", message)
    return set(blamed) <= subjects and (blamed or name in message)


for first, second, options in itertools.product(names, names, ([], ["--replace"])):
    with temporary_tree(["folder"], files, links, hard_links) as here:
        before = contents(here)
        has_list = can_use(here, first, options)
        is_sound = has_list and can_use(here, second, options) and not is_one_file(here / first, here / second)

        run = run_tool(["site.net", first, "--clean", second, *options], "y\n\ns\n", cwd=here)
        case = (first, second, options, run.returncode, run.stderr)
        if is_sound:
            assert run.returncode == 0, case
            assert (here / first).read_text("utf-8-sig").startswith("step,line,"), case
            assert (here / second).read_bytes() == cleaned, case
            assert (here / "site.net").read_bytes() == network, case
        else:
            assert run.returncode == 2 and run.stdout == "" and contents(here) == before, case
            at_fault = (second, {"cleaned network"}) if has_list else (first, {"list", "rejections"})
            assert speaks_of(run.stderr, *at_fault), case
