#!/usr/bin/env python3
"""Marks drawn classes again and again in one cluttered folder, and accounts for every page in it.

This runs the built program, since only it enforces package.stet's limits on listing a folder.
"""
import random
import re
import tempfile
from pathlib import Path

from support import program

PUZZLES = [(1, 3), (1, 4), (11, 3)]
ANSWERS = ["", "A", "L", "ADHI", "ADIJ", "ABCDEFGHIJKL"]


def clutter(rng):
    """The name of a pupil's page, or more often one that's nearly right."""
    seed, count = rng.choice(PUZZLES)
    number = rng.choice([rng.randint(0, 12), rng.randint(90, 110)])
    name = f"shop-{seed}-{count}-lamps-pupil-{number}.svg"
    at = rng.choice([0, 5, name.rindex("-") + 1, name.rindex("."), len(name)])
    slip = rng.choice(["", "", "", "0", "+", "-", " ", "_", " copy", ".svg", "٣", "\n", "\udcff"])
    return name[:at] + slip + name[at + rng.choice([0, 0, 0, 1]):]


def files_in(folder):
    return {each.name: each.is_file() and each.read_bytes() for each in folder.iterdir()}


def mark(rng, home, folder, options):
    seed, count = rng.choice(PUZZLES)
    answers = rng.choices(ANSWERS, k=rng.randint(0, 12))
    (home / "class.txt").write_text("".join(f"Sam: {each}\n" for each in answers))
    before = files_in(folder)
    printed = program.run(seed, count, "--mark", "class.txt", *options, cwd=home)

    # Each of this puzzle's pupils' pages is named once, as saved or as out of date.
    lines, after = printed.splitlines(), files_in(folder)
    form = re.compile(rf"shop-{seed}-{count}-lamps-pupil-([1-9][0-9]*)\.svg")
    pages = sorted(filter(form.fullmatch, after), key=lambda name: int(form.fullmatch(name)[1]))
    saved = re.findall(r"^Saved (.*)", printed, re.M)
    old = re.findall(r"^Out of date: (.*)", printed, re.M)
    assert sorted(saved[1:] + old) == sorted(pages), (saved, old, pages)

    # The old ones come last and by number, and every file that wasn't saved is as it was.
    assert lines[len(lines) - len(old):] == [f"Out of date: {each}" for each in pages if each in old]
    assert all(after[name] == before[name] for name in before if name not in saved)


rng = random.Random(1)
for out in (None, ".", "monday", "link"):
    top = Path(tempfile.mkdtemp(dir=".")).resolve()
    home = top / "home"
    (home / "monday").mkdir(parents=True)
    (top / "disk").mkdir()
    (home / "link").symlink_to("../disk")
    folder = home / (out or ".")

    # Only the name counts, so a folder or a broken link is named too.
    (folder / "shop-1-3-lamps-pupil-200.svg").mkdir()
    (folder / "shop-1-4-lamps-pupil-200.svg").symlink_to("nowhere")
    for _ in range(6):
        for _ in range(40):
            (rng.choice([home, folder]) / clutter(rng)).write_text("old")
        mark(rng, home, folder, ["--out", out] if out else [])
