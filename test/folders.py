#!/usr/bin/env python3
"""Checks where the built program saves its pages. Only it enforces package.stet's limits."""
import itertools
import os
import tempfile
from pathlib import Path

from support import program

PAGES = ["shop-1-3-lamps-key.svg", "shop-1-3-lamps-puzzle.svg"]


def check_documents_on_another_disk():
    home, disk = Path("home").resolve(), Path("disk").resolve()
    home.mkdir()
    disk.mkdir()
    (home / "Documents").symlink_to(disk)
    program.run(1, 3, "--out", "Documents", cwd=home)
    assert sorted(os.listdir(disk)) == PAGES


def files_below(top):
    return sorted(Path(folder, name) for folder, _, names in os.walk(top) for name in names)


def new_machine():
    """A home folder, with links that stay in it, leave it and come back to it, and another disk."""
    top = Path(tempfile.mkdtemp(dir=".")).resolve()
    for folder in ("home/plain", "disk/class", "odd [*?] é"):
        (top / folder).mkdir(parents=True)
    links = {
        "home/near": "plain",
        "home/far": "../disk",
        "home/absolute": top / "disk/class",
        "home/chained": "far/class",
        "home/plain/deep": "../../disk",
        "disk/back": "../home/plain",
        "shortcut": "home",
    }
    for name, target in links.items():
        (top / name).symlink_to(target)
    return top


def check_pages_go_where_the_path_leads():
    """Wherever the command is run from, it saves in the folder that a shell would find."""
    routes = ". plain near far absolute chained plain/deep far/back absolute/..".split()
    starts = [("home", "."), ("home", "{top}/home"), (".", "shortcut"), ("disk", "../home")]
    for (working_folder, home), route, rest in itertools.product(starts, routes, ("", "new/newer")):
        top = new_machine()
        out = f"{home.format(top=top)}/{route}/{rest}"
        program.run(1, 3, "--out", out, cwd=top / working_folder)
        folder = (top / working_folder / out).resolve()
        assert files_below(top) == [folder / name for name in PAGES], out


def check_pages_go_in_the_working_folder_by_default():
    for working_folder in ("home", "home/far", "odd [*?] é"):
        top = new_machine()
        for _ in range(2):  # The second run replaces the pages.
            program.run(1, 3, cwd=top / working_folder)
            assert files_below(top) == [(top / working_folder).resolve() / name for name in PAGES]


check_pages_go_where_the_path_leads()
check_pages_go_in_the_working_folder_by_default()
check_documents_on_another_disk()
