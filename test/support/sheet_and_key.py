"""Checks a puzzle's sheet, and its key against nothing but the picture on that sheet."""
import itertools
import math
import re
from fractions import Fraction

from support.appearance import (
    check_darkness_shows, check_paint, check_rings_are_clear, check_ruler_lines,
    check_sockets_are_readable,
)
from support.model import area, holds, squared_gap, total_area
from support.shop import LETTERS, Shop, listed
from support.svg import (
    brightness, center_of, find, frame_of, patches_of, points, rings_of, sockets_of, tagged,
    words_of,
)


def check_sheet(shop):
    page, count = shop.sheet, shop.count
    [plan] = find(page, "puzzle")

    # These are all of its words, so the answer isn't among them.
    assert "".join(page.itertext()).split() == f"""
        Light the Whole Shop  Light the Whole Shop  Name
        This shop has 12 lamp sockets, but the shopkeeper can afford only {count} lamps.
        Which {count} sockets will light every corner of the floor?
        Light goes in straight lines from the center of a socket. Walls and shelves (the solid
        blocks) stop it, and it doesn’t bounce. Rule a line from a socket past a corner to see
        where a shadow falls.
        A B C D E F G H I J K L
        Put the lamps in
        There is just one answer, and fewer lamps won’t do.
        Every wrong choice leaves a dark patch with room for this dot:
        {shop.caption}""".split()

    # Besides the walls, the plan has three marks for each socket, which differ only in place.
    marks = [each for each in plan if not each.tag.endswith("}polygon")]
    assert len(plan) - len(marks) == 1 + len(rings_of(plan))
    looks = [{k: v for k, v in each.items() if k not in ("x", "y", "cx", "cy")} for each in marks]
    assert looks == looks[:3] * 12
    assert len({each.get("fill") for each in find(plan, "socket")}) == 1

    # Sockets stand 24 mm apart and 6 mm from the walls, and are lettered from left to right.
    square, places = frame_of(page, plan)[2], list(sockets_of(plan).values())
    assert all(math.dist(*pair) * square >= 24 for pair in itertools.combinations(places, 2))
    assert all(squared_gap(place, *wall) * square**2 >= 36 for place in places for wall in shop.walls)
    assert list(shop.sockets) == list(LETTERS)
    assert [x for x, _ in places] == sorted(x for x, _ in places)

    boxes = [each for each in tagged(page, "rect") if each.get("fill") == "none"]
    assert len(boxes) == len({each.get("x") for each in boxes}) == count

    # The dot that fits in every dark patch is half a square across, and 3 mm on paper.
    [dot] = [each for each in tagged(page, "circle") if each not in marks]
    assert dot in page[-2] and "transform" not in {**dot.attrib, **page[-2].attrib}
    assert 2 * float(dot.get("r")) == square / 2 == 3


def check_small_plan(shop, letter):
    [plan] = find(shop.key, f"socket-{letter}")
    [mark] = tagged(plan, "circle")
    assert rings_of(plan) == shop.rings
    assert (int(mark.get("cx")), int(mark.get("cy"))) == shop.sockets[letter]

    # Its label is the one that stands just above it.
    left, top, _ = frame_of(shop.key, plan)
    texts = [each for each in shop.key if each.tag.endswith("}text") and float(each.get("x")) == left]
    [label] = [each for each in texts if 0 < top - float(each.get("y")) < 4]
    assert words_of(label) == [f"{letter} is in the answer" if letter in shop.answer else letter]


def reach_of(shop, letter):
    """The polygon that the key shades on this socket's small plan."""
    [plan] = find(shop.key, f"socket-{letter}")
    return points(find(plan, "reach")[0].get("points"), float)


def check_reach(shop, letter, probes, lit):
    """The shaded reach is the floor less the shadows."""
    reach = reach_of(shop, letter)
    assert abs(total_area(shop.floor) - total_area(shop.dark_with(letter)) - area(reach)) < 0.01
    [plan] = find(shop.key, f"socket-{letter}")
    check_paint(plan, lambda probe: shop.is_lit(letter, probe), probes[::37])

    # The picture's corners are rounded, so a probe right at an edge may fall either way.
    for probe in lit[letter] ^ {probe for probe in probes if holds(reach, probe)}:
        nearby = [(probe[0] + x, probe[1] + y) for x in (-2e-4, 2e-4) for y in (-2e-4, 2e-4)]
        assert len({shop.is_lit(letter, each) for each in nearby}) == 2


def check_answer(shop, probes, lit):
    # It leaves nothing dark, however small.
    assert len(shop.answer) == shop.count and shop.dark_with(shop.answer) == []
    assert re.findall(r"\b[A-L]\b", shop.printed) == list(shop.answer)

    # No other set of that size lights everything, and so no smaller one does.
    for chosen in itertools.combinations(LETTERS, shop.count):
        lights_all = len(set().union(*(lit[letter] for letter in chosen))) == len(probes)
        assert lights_all == ("".join(chosen) == shop.answer)


def check_wrong_answers(shop):
    missed = {
        chosen: sum(size for letters, size in shop.areas.items() if letters.isdisjoint(chosen))
        for chosen in map("".join, itertools.combinations(LETTERS, shop.count))
        if chosen != shop.answer
    }

    # None leaves less dark than the tempting one, and five light over 99% of the floor.
    assert len(shop.tempting) == shop.count and missed[shop.tempting] == min(missed.values())
    assert sum(size * 100 < sum(shop.areas.values()) for size in missed.values()) >= 5

    # Two of the answer's sockets light no place that only they can reach.
    assert sum(frozenset(letter) not in shop.areas for letter in shop.answer) >= 2


def check_answer_plan(shop, lit):
    [plan] = find(shop.key, "answer")
    assert rings_of(plan) == shop.rings and sockets_of(plan) == shop.sockets
    check_sockets_are_readable(plan)
    shaded = [points(each.get("points"), float) for each in find(plan, "reach")]
    assert shaded == [reach_of(shop, letter) for letter in shop.answer]

    # Each of the answer's lamps has a color of its own, and its reach glows in that color.
    colors = [find(lamp, "socket")[0].get("fill") for lamp in find(plan, "lamp")]
    glows = [find(plan, each.get("fill")[len("url(#"):-1])[0] for each in find(plan, "reach")]
    assert len(set(colors)) == shop.count
    assert [{stop.get("stop-color") for stop in glow} for glow in glows] == [{c} for c in colors]

    # Floor that just one of them lights has at least 40% of that lamp's color, however far off it is.
    for letter, color, glow, coat in zip(shop.answer, colors, glows, find(plan, "alone"), strict=True):
        others, parts = shop.answer.replace(letter, ""), patches_of(coat)
        assert abs(total_area(shop.dark_with(others)) - total_area(parts)) < 0.01
        alone = lit[letter].difference(*(lit[other] for other in others))
        assert all(any(holds(part, probe) for part in parts) for probe in sorted(alone)[::23])
        faintest = min(float(stop.get("stop-opacity")) for stop in glow)
        assert coat.get("fill") == color and (1 - faintest) * (1 - float(coat.get("fill-opacity"))) < 0.6


def check_tempting_plan(shop, probes, dark):
    [plan] = find(shop.key, "tempting")
    assert rings_of(plan) == shop.rings and sockets_of(plan) == shop.sockets
    check_sockets_are_readable(plan)
    check_rings_are_clear(shop.key, plan)
    check_darkness_shows(plan)
    check_ruler_lines(plan, [shop.sockets[letter] for letter in shop.tempting], dark)

    # What's drawn dark is what the tempting lamps miss, and the ring is on it.
    drawn = patches_of(find(plan, "dark")[0])
    assert abs(total_area(dark) - total_area(drawn)) < 0.005
    [ring] = find(plan, "ring")
    x, y = center_of(ring)
    center = (x + 1e-3, y + 2e-3)
    assert any(holds(part, center) for part in dark) and any(holds(part, center) for part in drawn)

    # A dot at the ring's center is on the floor and dark, and it shows against what's lit.
    dot = [(x + 0.2499 * math.cos(step), y + 0.2499 * math.sin(step)) for step in range(1, 89)]
    assert all(map(shop.is_floor, dot))
    assert all(any(holds(part, probe) for part in dark) for probe in dot)
    check_paint(plan, lambda probe: shop.is_lit(shop.tempting, probe), dot + probes[::7])
    assert ring.get("fill") == "none" and brightness(ring.get("stroke")) < 0.55


def check_words_of_key(shop, dark):
    """They agree with its pictures."""
    words = words_of(shop.key)
    assert f"The answer: {listed(shop.answer)}" in words
    assert f"The tempting mistake: {listed(shop.tempting)}" in words
    assert shop.caption in words
    assert re.findall(r"No other (\d+) sockets", " ".join(words)) == [str(shop.count)]
    [percent] = re.findall(r"It lights (\S+)% of the floor", " ".join(words))
    lit_percent = 100 * (1 - total_area(dark) / total_area(shop.floor))
    assert -1e-4 < lit_percent - Fraction(percent) < 0.0101


def check_sheet_and_key(seed, count):
    shop = Shop(seed, count)
    check_sheet(shop)

    # One probe lands in any dot of 3 mm. `lit` has the probes that each socket lights.
    probes = [(x / 3 + 0.1414, y / 3 + 0.1732) for x in range(90) for y in range(78)]
    probes = list(filter(shop.is_floor, probes))
    lit = {letter: {probe for probe in probes if shop.is_lit(letter, probe)} for letter in LETTERS}
    for letter in LETTERS:
        check_small_plan(shop, letter)
        check_reach(shop, letter, probes, lit)
    check_answer(shop, probes, lit)
    check_answer_plan(shop, lit)

    dark = shop.dark_with(shop.tempting)
    check_wrong_answers(shop)
    check_tempting_plan(shop, probes, dark)
    check_words_of_key(shop, dark)
