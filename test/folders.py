#!/usr/bin/env python3
"""Checks where the built program saves its pages. Only it enforces package.stet's limits."""
import os
import subprocess
from pathlib import Path

PAGES = ["shop-1-3-lamps-key.svg", "shop-1-3-lamps-puzzle.svg"]


def run(working_folder, *options):
    command = [os.environ["PROGRAM"], "--seed", "1", "--lamps", "3", *options]
    outcome = subprocess.run(command, cwd=working_folder, capture_output=True, text=True)
    assert (outcome.returncode, outcome.stderr) == (0, ""), (options, outcome.stderr)


def check_documents_on_another_disk():
    home, disk = Path("home").resolve(), Path("disk").resolve()
    home.mkdir()
    disk.mkdir()
    (home / "Documents").symlink_to(disk)
    run(home, "--out", "Documents")
    assert sorted(os.listdir(disk)) == PAGES


check_documents_on_another_disk()
