"""Makes trees of folders, files and links on the real disk."""
import contextlib
import os
import pathlib
import tempfile


@contextlib.contextmanager
def temporary_tree(folders, files, links, hard_links=None):
    """Yields the folder that has these. Each but `folders` maps a name to its text or its target.

    That folder is two levels down in the tree, so that even ../.. doesn't lead out.
    """
    with tempfile.TemporaryDirectory(dir=os.getcwd()) as top:
        here = pathlib.Path(top, "outer", "inner")
        here.mkdir(parents=True)
        for name in folders:
            (here / name).mkdir()
        for name, text in files.items():
            (here / name).write_text(text)
        for name, target in links.items():
            (here / name).symlink_to(target)
        for name, target in (hard_links or {}).items():
            os.link(here / target, here / name)
        yield here


def whole_tree(here):
    """Returns every path in the tree that this folder was yielded for, from its top down."""
    top = here.parents[1]
    below = [pathlib.Path(at, name) for at, folders, files in os.walk(top) for name in folders + files]
    return [top] + below
