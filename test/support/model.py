"""An exact model of light, which shares nothing with the program.

The program works out what each lamp lights. This goes the other way, and works out the shadow of
each wall, in exact fractions. A ring is a polygon, as a list of its corners.
"""
from fractions import Fraction


def edges(ring):
    return list(zip(ring, ring[1:] + ring[:1]))


def area(ring):
    return abs(sum(a[0] * b[1] - a[1] * b[0] for a, b in edges(ring))) / 2


def total_area(rings):
    return sum(map(area, rings))


def turn(a, b, c):
    return (b[0] - a[0]) * (c[1] - a[1]) - (b[1] - a[1]) * (c[0] - a[0])


def squared_gap(point, a, b):
    (x, y), (across, up) = (point[0] - a[0], point[1] - a[1]), (b[0] - a[0], b[1] - a[1])
    share = min(max(Fraction(x * across + y * up, across**2 + up**2), 0), 1)
    return (x - share * across) ** 2 + (y - share * up) ** 2


def clip(ring, a, b):
    """The part of a convex ring on the positive side of the line from a to b, or []."""
    sides = [turn(a, b, p) for p in ring]
    if not any(side > 0 for side in sides):
        return []
    kept = []
    for (p, here), (q, there) in edges(list(zip(ring, sides))):
        if here >= 0:
            kept.append(p)
        if here * there < 0:
            share = Fraction(here) / (here - there)
            kept.append((p[0] + share * (q[0] - p[0]), p[1] + share * (q[1] - p[1])))
    return kept


def floor_strips(walls):
    strips = []
    xs = sorted({a[0] for a, _ in walls})
    for left, right in zip(xs, xs[1:]):
        spans = sorted(
            [(x, a[1] + Fraction(x - a[0], b[0] - a[0]) * (b[1] - a[1])) for x in (left, right)]
            for a, b in walls
            if min(a[0], b[0]) <= left and right <= max(a[0], b[0])
        )
        strips += [low + high[::-1] for low, high in zip(spans[::2], spans[1::2])]
    return strips


def shadows(walls, lamp):
    """Each wall's shadow, as the three lines that it's on the positive side of."""
    facing = [(a, b) if turn(lamp, a, b) > 0 else (b, a) for a, b in walls if turn(lamp, a, b)]
    return [[(lamp, a), (b, lamp), (b, a)] for a, b in facing]


def lit_and_dark(rings, walls, lamp):
    dark = []
    for shadow in shadows(walls, lamp):
        lit = []
        for ring in rings:
            # Most rings are nowhere near the shadow, and clipping them is slow.
            if any(all(turn(a, b, corner) <= 0 for corner in ring) for a, b in shadow):
                lit.append(ring)
                continue
            inside, outside = ring, []
            for a, b in shadow:
                outside.append(clip(inside, b, a))
                inside = clip(inside, a, b)
            dark += [inside] if inside else []
            lit += [part for part in outside if part] if inside else [ring]
        rings = lit
    return rings, dark


def left_dark(rings, walls, lamps):
    for lamp in lamps:
        _, rings = lit_and_dark(rings, walls, lamp)
    return rings


def areas_by_light(floor, walls, sockets):
    """How much of the floor is lit by each set of letters, and by no other letter."""
    regions = {frozenset(): floor}
    for letter, lamp in sockets.items():
        finer = {}
        for letters, rings in regions.items():
            finer[letters | {letter}], finer[letters] = lit_and_dark(rings, walls, lamp)
        regions = {letters: rings for letters, rings in finer.items() if rings}
    return {letters: total_area(rings) for letters, rings in regions.items()}


def holds(ring, point):
    crossings = [(a, b) for a, b in edges(ring) if (a[1] > point[1]) != (b[1] > point[1])]
    return sum((turn(a, b, point) > 0) == (b[1] > a[1]) for a, b in crossings) % 2 == 1


def is_hidden(lamp_shadows, point):
    return any(all(turn(a, b, point) > 0 for a, b in shadow) for shadow in lamp_shadows)
