#!/usr/bin/env python3
"""Runs the built program, and checks its key against nothing but the picture on the puzzle sheet.

The program works out what each lamp lights. This goes the other way, and works out the shadow of
each wall, in exact fractions. Give it seeds as arguments to check other shops.
"""
import itertools
import os
import re
import subprocess
import sys
from fractions import Fraction
from xml.etree import ElementTree


def points(text, number=Fraction):
    return [(number(x), number(y)) for x, y in re.findall(r"(-?[\d.]+),(-?[\d.]+)", text)]


def edges(ring):
    return list(zip(ring, ring[1:] + ring[:1]))


def area(ring):
    return abs(sum(a[0] * b[1] - a[1] * b[0] for a, b in edges(ring))) / 2


def turn(a, b, c):
    return (b[0] - a[0]) * (c[1] - a[1]) - (b[1] - a[1]) * (c[0] - a[0])


def clip(ring, a, b):
    """The part of a convex ring on the positive side of the line from a to b, or []."""
    sides = [turn(a, b, p) for p in ring]
    if not any(side > 0 for side in sides):
        return []
    kept = []
    for (p, here), (q, there) in edges(list(zip(ring, sides))):
        if here >= 0:
            kept.append(p)
        if here * there < 0:
            share = Fraction(here) / (here - there)
            kept.append((p[0] + share * (q[0] - p[0]), p[1] + share * (q[1] - p[1])))
    return kept


def floor_strips(walls):
    strips = []
    xs = sorted({a[0] for a, _ in walls})
    for left, right in zip(xs, xs[1:]):
        spans = sorted(
            [(x, a[1] + Fraction(x - a[0], b[0] - a[0]) * (b[1] - a[1])) for x in (left, right)]
            for a, b in walls
            if min(a[0], b[0]) <= left and right <= max(a[0], b[0])
        )
        strips += [low + high[::-1] for low, high in zip(spans[::2], spans[1::2])]
    return strips


def shadows(walls, lamp):
    """Each wall's shadow, as the three lines that it's on the positive side of."""
    facing = [(a, b) if turn(lamp, a, b) > 0 else (b, a) for a, b in walls if turn(lamp, a, b)]
    return [[(lamp, a), (b, lamp), (b, a)] for a, b in facing]


def left_dark(rings, walls, lamps):
    for lamp in lamps:
        dark = []
        for shadow in shadows(walls, lamp):
            lit = []
            for ring in rings:
                inside, outside = ring, []
                for a, b in shadow:
                    outside.append(clip(inside, b, a))
                    inside = clip(inside, a, b)
                dark += [inside] if inside else []
                lit += [part for part in outside if part] if inside else [ring]
            rings = lit
        rings = dark
    return rings


def holds(ring, point):
    crossings = [(a, b) for a, b in edges(ring) if (a[1] > point[1]) != (b[1] > point[1])]
    return sum((turn(a, b, point) > 0) == (b[1] > a[1]) for a, b in crossings) % 2 == 1


def is_hidden(lamp_shadows, point):
    return any(all(turn(a, b, point) > 0 for a, b in shadow) for shadow in lamp_shadows)


def find(element, name):
    return [each for each in element.iter() if name in (each.get("class"), each.get("id"))]


def rings_of(panel):
    return [points(each.get("points"), int) for each in find(panel, "floor") + find(panel, "shelf")]


def sockets_of(element):
    letters = words_of(element)
    centers = [(int(each.get("cx")), int(each.get("cy"))) for each in find(element, "socket")]
    assert len(letters) == len(centers)
    return dict(zip(letters, centers))


def lamps_of(panel):
    return [letter for lamp in find(panel, "lamp") for letter in sockets_of(lamp)]


def tagged(element, tag):
    return [each for each in element.iter() if each.tag.endswith("}" + tag)]


def words_of(element):
    return ["".join(each.itertext()) for each in tagged(element, "text")]


def frame_of(page, panel):
    """A plan's left and top, and the width of its squares, in millimeters on paper."""
    assert (page.get("width"), page.get("height")) == ("190mm", "256mm")
    assert page.get("viewBox") == "0 0 190 256"
    assert panel in page and "transform" not in page.attrib
    assert not any("transform" in each.attrib for part in panel for each in part.iter())
    placing = re.fullmatch(r"translate\((\S+) (\S+)\) scale\((\S+)\)", panel.get("transform"))
    left, top, square = map(float, placing.groups())
    assert 0 <= left <= 190 - 30 * square and 0 <= top <= 256 - 26 * square
    return left, top, square


def check_sheet(page, seed, count):
    [plan] = find(page, "puzzle")

    # These are all of its words, so the answer isn't among them.
    assert "".join(page.itertext()).split() == f"""
        Light the Whole Shop  Light the Whole Shop  Name
        This shop has 12 lamp sockets, but the shopkeeper can afford only {count} lamps.
        Which {count} sockets will light every corner of the floor?
        Light goes in straight lines from the center of a socket. Walls and shelves (the solid
        blocks) stop it, and it doesn’t bounce. Rule a line from a socket past a corner to see
        where a shadow falls.
        A B C D E F G H I J K L
        Put the lamps in
        There is just one answer, and fewer lamps won’t do.
        Every wrong choice leaves a dark patch with room for this dot:
        Shop {seed}, {count} lamps""".split()

    # Besides the walls, the plan has three marks for each socket, which differ only in place.
    marks = [each for each in plan if not each.tag.endswith("}polygon")]
    assert len(plan) - len(marks) == 1 + len(rings_of(plan))
    looks = [{k: v for k, v in each.items() if k not in ("x", "y", "cx", "cy")} for each in marks]
    assert looks == looks[:3] * 12

    boxes = [each for each in tagged(page, "rect") if each.get("fill") == "none"]
    assert len(boxes) == len({each.get("x") for each in boxes}) == count

    # The dot that fits in every dark patch is half a square across, and 3 mm on paper.
    [dot] = [each for each in tagged(page, "circle") if each not in marks]
    assert dot in page[-2] and "transform" not in {**dot.attrib, **page[-2].attrib}
    assert 2 * float(dot.get("r")) == frame_of(page, plan)[2] / 2 == 3


def check(seed, count):
    command = [os.environ["PROGRAM"], "--seed", str(seed), "--lamps", str(count)]
    printed = subprocess.run(command, check=True, capture_output=True, text=True).stdout
    name = f"shop-{seed}-{count}-lamps"
    page = ElementTree.parse(f"{name}-puzzle.svg").getroot()
    key = ElementTree.parse(f"{name}-key.svg").getroot()
    [sheet], [right], [wrong] = find(page, "puzzle"), find(key, "answer"), find(key, "tempting")
    rings, sockets = rings_of(sheet), sockets_of(sheet)
    walls = [edge for ring in rings for edge in edges(ring)]
    floor = floor_strips(walls)
    floor_area = sum(map(area, floor))

    check_sheet(page, seed, count)

    # The pages show the same shop, and every socket on the sheet looks alike.
    assert list(sockets) == list("ABCDEFGHIJKL")
    assert all(rings_of(panel) == rings and sockets_of(panel) == sockets for panel in (right, wrong))
    assert len({each.get("fill") for each in find(sheet, "socket")}) == 1

    # The answer leaves nothing dark, however small.
    answer = lamps_of(right)
    assert len(answer) == count and re.findall(r"\b[A-L]\b", printed) == answer
    assert left_dark(floor, walls, [sockets[letter] for letter in answer]) == []

    # Each shaded reach is the floor less the shadows. One probe lands in any dot of 3 mm.
    probes = [(x / 3 + 0.1414, y / 3 + 0.1732) for x in range(90) for y in range(78)]
    probes = [probe for probe in probes if sum(holds(ring, probe) for ring in rings) == 1]
    reaches, lit = {}, {}
    for letter, lamp in sockets.items():
        [thumbnail] = find(key, f"socket-{letter}")
        reach = reaches[letter] = points(find(thumbnail, "reach")[0].get("points"), float)
        assert abs(floor_area - sum(map(area, left_dark(floor, walls, [lamp]))) - area(reach)) < 0.01
        lamp_shadows = shadows(walls, lamp)
        lit[letter] = {probe for probe in probes if not is_hidden(lamp_shadows, probe)}
        # The picture's corners are rounded, so a probe right at an edge may fall either way.
        for probe in lit[letter] ^ {probe for probe in probes if holds(reach, probe)}:
            nearby = [(probe[0] + x, probe[1] + y) for x in (-2e-4, 2e-4) for y in (-2e-4, 2e-4)]
            assert len({is_hidden(lamp_shadows, each) for each in nearby}) == 2
    shaded = [points(each.get("points"), float) for each in find(right, "reach")]
    assert shaded == [reaches[letter] for letter in answer]

    # No other set of that size lights everything, and so no smaller one does.
    for chosen in itertools.combinations(sockets, count):
        lights_all = len(set().union(*(lit[letter] for letter in chosen))) == len(probes)
        assert lights_all == (list(chosen) == answer)

    # What's drawn dark is what the tempting lamps miss, and the ring is on it.
    tempting = [sockets[letter] for letter in lamps_of(wrong)]
    dark = left_dark(floor, walls, tempting)
    drawn = [points(part, float) for part in find(wrong, "dark")[0].get("d").split("Z")[:-1]]
    assert len(tempting) == count and abs(sum(map(area, dark)) - sum(map(area, drawn))) < 0.005
    [ring] = find(wrong, "ring")
    center = (float(ring.get("cx")) + 1e-3, float(ring.get("cy")) + 2e-3)
    assert any(holds(part, center) for part in dark) and any(holds(part, center) for part in drawn)


for seed in sys.argv[1:] or [2**63 - 1]:
    for count in (3, 4, 5):
        print(f"checking shop {seed} with {count} lamps", flush=True)
        check(seed, count)
