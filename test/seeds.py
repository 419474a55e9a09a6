#!/usr/bin/env python3
"""Checks that seeds still give the puzzles that they gave when they were promised to last.

Teachers mark sheets that they printed long ago, so if this fails, mend the search and not the table.
"""
import hashlib

from support import program
from support.svg import page_at

# For each seed, a fingerprint of its puzzle with 3, 4 and 5 lamps.
PUZZLES = {
    0: "6aa2775f 8317598c 1c50d8c0",
    1: "8c7c10d5 cabd0048 3868f2ea",
    2: "c3c1dd3a 99ad339c 6eb07ef3",
    3: "71618889 dc2d72d8 e8e189b5",
    4: "6ed397f7 08fe66e4 3dd86645",
    7: "7fde3056 926acba6 2e5af83c",
    42: "4c64fd3d e8e340db 69e2d455",
    1079: "ddfe4f5d 1e4485fd 1d585c0e",
    1357: "cd476d23 8ce6bb6e b5090bff",
    31416: "edec76ea dfe748cf bd74dc92",
    999999: "5f642563 6f375c10 953f48bf",
    9223372036854775807: "9b780fc5 60a6dde6 fdc5aac1",
}


def fingerprint(seed, count):
    """Covers the walls, the sockets and the answer, and not how they're drawn."""
    printed = program.run(seed, count)
    sheet = list(page_at(f"shop-{seed}-{count}-lamps-puzzle.svg").iter())
    walls = [each.get("points") for each in sheet if each.get("class") in ("floor", "shelf")]
    sockets = [f"{each.get('cx')},{each.get('cy')}" for each in sheet if each.get("class") == "socket"]
    return hashlib.sha256("\n".join(walls + sockets + printed.splitlines()[-1:]).encode()).hexdigest()[:8]


for seed, promised in PUZZLES.items():
    assert " ".join(fingerprint(seed, count) for count in (3, 4, 5)) == promised, seed
