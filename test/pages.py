#!/usr/bin/env python3
"""Runs the built program, and checks its key against nothing but the picture on the puzzle sheet.

Give it seeds as arguments to check other shops.
"""
import itertools
import math
import re
import sys
from fractions import Fraction
from xml.etree import ElementTree

from support import program
from support.appearance import (
    check_darkness_shows, check_paint, check_rings_are_clear, check_ruler_lines,
    check_sockets_are_readable,
)
from support.model import (
    area, areas_by_light, edges, floor_strips, holds, is_hidden, left_dark, shadows, squared_gap,
)
from support.svg import (
    brightness, find, frame_of, lamps_of, points, rings_of, sockets_of, tagged, words_of,
)


def check_sheet(page, seed, count):
    [plan] = find(page, "puzzle")

    # These are all of its words, so the answer isn't among them.
    assert "".join(page.itertext()).split() == f"""
        Light the Whole Shop  Light the Whole Shop  Name
        This shop has 12 lamp sockets, but the shopkeeper can afford only {count} lamps.
        Which {count} sockets will light every corner of the floor?
        Light goes in straight lines from the center of a socket. Walls and shelves (the solid
        blocks) stop it, and it doesn’t bounce. Rule a line from a socket past a corner to see
        where a shadow falls.
        A B C D E F G H I J K L
        Put the lamps in
        There is just one answer, and fewer lamps won’t do.
        Every wrong choice leaves a dark patch with room for this dot:
        Shop {seed}, {count} lamps""".split()

    # Besides the walls, the plan has three marks for each socket, which differ only in place.
    marks = [each for each in plan if not each.tag.endswith("}polygon")]
    assert len(plan) - len(marks) == 1 + len(rings_of(plan))
    looks = [{k: v for k, v in each.items() if k not in ("x", "y", "cx", "cy")} for each in marks]
    assert looks == looks[:3] * 12

    # Sockets stand 24 mm apart and 6 mm from the walls, and are lettered from left to right.
    square, places = frame_of(page, plan)[2], list(sockets_of(plan).values())
    walls = [edge for ring in rings_of(plan) for edge in edges(ring)]
    assert all(math.dist(*pair) * square >= 24 for pair in itertools.combinations(places, 2))
    assert all(squared_gap(place, *wall) * square**2 >= 36 for place in places for wall in walls)
    assert [x for x, _ in places] == sorted(x for x, _ in places)

    boxes = [each for each in tagged(page, "rect") if each.get("fill") == "none"]
    assert len(boxes) == len({each.get("x") for each in boxes}) == count

    # The dot that fits in every dark patch is half a square across, and 3 mm on paper.
    [dot] = [each for each in tagged(page, "circle") if each not in marks]
    assert dot in page[-2] and "transform" not in {**dot.attrib, **page[-2].attrib}
    assert 2 * float(dot.get("r")) == square / 2 == 3


def check_small_plan(key, letter, lamp, rings, is_in_answer):
    [plan] = find(key, f"socket-{letter}")
    [mark] = tagged(plan, "circle")
    assert rings_of(plan) == rings and (int(mark.get("cx")), int(mark.get("cy"))) == lamp

    # Its label is the one that stands just above it.
    left, top, _ = frame_of(key, plan)
    texts = [each for each in key if each.tag.endswith("}text") and float(each.get("x")) == left]
    [label] = [each for each in texts if 0 < top - float(each.get("y")) < 4]
    assert words_of(label) == [f"{letter} is in the answer" if is_in_answer else letter]


def check_wrong_answers(areas, answer, tempting):
    missed = {
        chosen: sum(float(size) for letters, size in areas.items() if letters.isdisjoint(chosen))
        for chosen in itertools.combinations("ABCDEFGHIJKL", len(answer))
        if list(chosen) != answer
    }

    # None leaves less dark than the tempting one, and five light over 99% of the floor.
    assert missed[tuple(tempting)] < min(missed.values()) + 1e-9
    assert sum(size * 100 < sum(areas.values()) for size in missed.values()) >= 5

    # Two of the answer's sockets light no place that only they can reach.
    assert sum(frozenset(letter) not in areas for letter in answer) >= 2


def names(letters):
    return ", ".join(letters[:-1]) + " and " + letters[-1]


def check(seed, count):
    printed = program.run(seed, count)
    name = f"shop-{seed}-{count}-lamps"
    page = ElementTree.parse(f"{name}-puzzle.svg").getroot()
    key = ElementTree.parse(f"{name}-key.svg").getroot()
    [sheet], [right], [wrong] = find(page, "puzzle"), find(key, "answer"), find(key, "tempting")
    rings, sockets = rings_of(sheet), sockets_of(sheet)
    walls = [edge for ring in rings for edge in edges(ring)]
    floor = floor_strips(walls)
    floor_area = sum(map(area, floor))

    check_sheet(page, seed, count)

    # The pages show the same shop, and every socket on the sheet looks alike.
    assert list(sockets) == list("ABCDEFGHIJKL")
    assert all(rings_of(panel) == rings and sockets_of(panel) == sockets for panel in (right, wrong))
    assert len({each.get("fill") for each in find(sheet, "socket")}) == 1

    check_sockets_are_readable(right)
    check_sockets_are_readable(wrong)
    check_rings_are_clear(key, wrong)
    check_darkness_shows(wrong)

    # The answer leaves nothing dark, however small.
    answer = lamps_of(right)
    assert len(answer) == count and re.findall(r"\b[A-L]\b", printed) == answer
    assert left_dark(floor, walls, [sockets[letter] for letter in answer]) == []

    # Each shaded reach is the floor less the shadows. One probe lands in any dot of 3 mm.
    probes = [(x / 3 + 0.1414, y / 3 + 0.1732) for x in range(90) for y in range(78)]
    probes = [probe for probe in probes if sum(holds(ring, probe) for ring in rings) == 1]
    reaches, lit = {}, {}
    for letter, lamp in sockets.items():
        [thumbnail] = find(key, f"socket-{letter}")
        reach = reaches[letter] = points(find(thumbnail, "reach")[0].get("points"), float)
        assert abs(floor_area - sum(map(area, left_dark(floor, walls, [lamp]))) - area(reach)) < 0.01
        lamp_shadows = shadows(walls, lamp)
        lit[letter] = {probe for probe in probes if not is_hidden(lamp_shadows, probe)}
        check_small_plan(key, letter, lamp, rings, letter in answer)
        check_paint(thumbnail, lambda probe: not is_hidden(lamp_shadows, probe), probes[::37])
        # The picture's corners are rounded, so a probe right at an edge may fall either way.
        for probe in lit[letter] ^ {probe for probe in probes if holds(reach, probe)}:
            nearby = [(probe[0] + x, probe[1] + y) for x in (-2e-4, 2e-4) for y in (-2e-4, 2e-4)]
            assert len({is_hidden(lamp_shadows, each) for each in nearby}) == 2
    shaded = [points(each.get("points"), float) for each in find(right, "reach")]
    assert shaded == [reaches[letter] for letter in answer]

    # Each of the answer's lamps has a color of its own, and its reach glows in that color.
    colors = [find(lamp, "socket")[0].get("fill") for lamp in find(right, "lamp")]
    glows = [find(right, each.get("fill")[len("url(#"):-1])[0] for each in find(right, "reach")]
    assert len(set(colors)) == count
    assert [{stop.get("stop-color") for stop in glow} for glow in glows] == [{c} for c in colors]

    # Floor that just one of them lights has at least 40% of that lamp's color, however far off it is.
    for letter, color, glow, coat in zip(answer, colors, glows, find(right, "alone"), strict=True):
        others = [sockets[other] for other in answer if other != letter]
        parts = [points(part, float) for part in coat.get("d").split("Z")[:-1]]
        assert abs(sum(map(area, left_dark(floor, walls, others))) - sum(map(area, parts))) < 0.01
        alone = lit[letter].difference(*(lit[other] for other in answer if other != letter))
        assert all(any(holds(part, probe) for part in parts) for probe in sorted(alone)[::23])
        faintest = min(float(stop.get("stop-opacity")) for stop in glow)
        assert coat.get("fill") == color and (1 - faintest) * (1 - float(coat.get("fill-opacity"))) < 0.6

    # No other set of that size lights everything, and so no smaller one does.
    for chosen in itertools.combinations(sockets, count):
        lights_all = len(set().union(*(lit[letter] for letter in chosen))) == len(probes)
        assert lights_all == (list(chosen) == answer)

    check_wrong_answers(areas_by_light(floor, walls, sockets), answer, lamps_of(wrong))

    # What's drawn dark is what the tempting lamps miss, and the ring is on it.
    tempting = [sockets[letter] for letter in lamps_of(wrong)]
    dark = left_dark(floor, walls, tempting)
    drawn = [points(part, float) for part in find(wrong, "dark")[0].get("d").split("Z")[:-1]]
    assert len(tempting) == count and abs(sum(map(area, dark)) - sum(map(area, drawn))) < 0.005
    [ring] = find(wrong, "ring")
    center = (float(ring.get("cx")) + 1e-3, float(ring.get("cy")) + 2e-3)
    assert any(holds(part, center) for part in dark) and any(holds(part, center) for part in drawn)

    check_ruler_lines(wrong, tempting, dark)

    # A dot at the ring's center is on the floor and dark, and it shows against what's lit.
    x, y = float(ring.get("cx")), float(ring.get("cy"))
    dot = [(x + 0.2499 * math.cos(step), y + 0.2499 * math.sin(step)) for step in range(1, 89)]
    assert all(sum(holds(each, probe) for each in rings) == 1 for probe in dot)
    assert all(any(holds(part, probe) for part in dark) for probe in dot)
    cast = [shadows(walls, lamp) for lamp in tempting]
    check_paint(wrong, lambda probe: not all(is_hidden(c, probe) for c in cast), dot + probes[::7])
    assert ring.get("fill") == "none" and brightness(ring.get("stroke")) < 0.55

    # The key's words agree with its pictures.
    words = words_of(key)
    assert f"The answer: {names(answer)}" in words
    assert f"The tempting mistake: {names(lamps_of(wrong))}" in words
    assert f"Shop {seed}, {count} lamps" in words
    assert re.findall(r"No other (\d+) sockets", " ".join(words)) == [str(count)]
    [percent] = re.findall(r"It lights (\S+)% of the floor", " ".join(words))
    lit_percent = 100 * (1 - sum(map(area, dark)) / floor_area)
    assert -1e-4 < lit_percent - Fraction(percent) < 0.0101


if __name__ == "__main__":
    for seed in sys.argv[1:] or [2**63 - 1]:
        for count in (3, 4, 5):
            print(f"checking shop {seed} with {count} lamps", flush=True)
            check(seed, count)
