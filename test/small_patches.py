#!/usr/bin/env python3
"""Checks that an empty socket hides at most a third of any patch of darkness that could be ringed.

Real puzzles seldom put a socket in a small patch, so this takes the socket as it's drawn on the key
and on a pupil's page, and draws patches around it. Each has room for the dot. Each is convex too: no
wall is within a square of a socket, so only the edges of shadows bound the darkness there.
"""
import math
import random

from support.appearance import check_darkness_shows, probes_in, share_hidden
from support.marking import mark
from support.shop import LETTERS, Shop
from support.svg import find, page_at, sockets_of, tagged

DOT = 0.25


def drawn_patch(rng, socket):
    """A polygon of 3 to 24 sides, which is cut to hug the dot, and perhaps the socket too."""
    far, way = rng.choice([0.1, 0.3, 0.7]) * rng.random(), rng.uniform(0, math.tau)
    dot = (socket[0] + far * math.cos(way), socket[1] + far * math.sin(way))
    sides, around_socket = rng.choice([3, 4, 6, 24]), rng.choice([0, rng.uniform(0.25, 0.5)])
    limits = []
    for side in range(sides):
        angle = way + math.tau * (side + rng.uniform(0, 0.2)) / sides
        along = lambda point, x=math.cos(angle), y=math.sin(angle): point[0] * x + point[1] * y
        limit = along(dot) + DOT
        if around_socket and rng.random() < 0.9:
            limit = max(limit, along(socket) + around_socket)
        limits.append((along, limit))
    probes = probes_in(dot, 0.74, 4000)  # This is the smallest ring, on a pupil's page.
    return [probe for probe in probes if all(along(probe) <= limit for along, limit in limits)]


def check_any_patch(plan):
    socket = find(plan, "empty")[0]
    [center] = sockets_of(socket).values()

    # A letter moves out of a ring, which the checks of whole pages see to.
    socket.remove(*tagged(socket, "text"))
    rng = random.Random(1)
    round_patches = [probes_in(center, radius / 100, 4000) for radius in range(25, 60)]
    for patch in round_patches + [drawn_patch(rng, center) for _ in range(200)]:
        hidden = share_hidden(socket, patch)
        assert hidden <= 1 / 3, f"{hidden:.0%} of the darkness is hidden"


# Each pupil has every lamp that misses a spot, which leaves the least darkness around it.
shop = Shop(730735, 4)
answers = ["".join(sorted(set(LETTERS) - set(lit_by))) for lit_by in shop.spots.values()]
folder, _ = mark(shop, [("Sam", chosen) for chosen in answers])
plans = [find(page_at(path), "retry")[0] for path in sorted(folder.glob("*-pupil-*"))]
check_any_patch(*find(shop.key, "tempting"))
for plan in plans:
    check_darkness_shows(plan)
check_any_patch(plans[0])
