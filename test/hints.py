#!/usr/bin/env python3
"""Makes hints with the built program, and checks what it prints and draws against the puzzle sheet.

The spots are worked out again from the sheet's walls. The crosses follow from them by the rules in
README.md and NOTES.md. Give it seeds as arguments to check other shops.
"""
import itertools
import math
import sys
from fractions import Fraction
from pathlib import Path
from xml.etree import ElementTree

from support import program
from support.appearance import check_rings_are_clear
from support.model import holds, squared_gap
from support.shop import LETTERS, Shop, listed
from support.svg import brightness, find, page_at, points, rings_of, sockets_of, tagged

NEW_LINE = "You won't need the crossed-out sockets."


def outclassed(spots):
    lit = {letter: {spot for spot in spots if letter in spot} for letter in LETTERS}
    return [letter for letter in LETTERS if any(lit[letter] < lit[other] for other in LETTERS)]


def strokes_of(cross):
    return [points(part) for part in cross.get("d").split("M")[1:]]


def crossed_on(plan):
    """The letter under each cross, which has to be dark, thick and wider than the socket's ring."""
    letter_at = {place: letter for letter, place in sockets_of(plan).items()}
    crossed = []
    for cross in find(plan, "cross"):
        (a, b), (c, d) = strokes_of(cross)
        [center] = {((p[0] + q[0]) / 2, (p[1] + q[1]) / 2) for p, q in ((a, b), (c, d))}
        assert (b[0] - a[0]) * (d[0] - c[0]) + (b[1] - a[1]) * (d[1] - c[1]) == 0
        assert min(math.dist(a, b), math.dist(c, d)) > 1.4
        assert brightness(cross.get("stroke")) < 0.2 and float(cross.get("stroke-width")) > 0.12
        crossed.append(letter_at[center])
    return crossed


def check_letters_are_readable(page, plan):
    """Each letter is nearest its own socket and clear of every cross. One that moved is on the floor."""
    check_rings_are_clear(page, plan, "socket")
    rings, crossed = rings_of(plan), crossed_on(plan)
    for letter in tagged(plan, "text"):
        x, y = Fraction(letter.get("x")), Fraction(letter.get("y"))
        corners = itertools.product((x - 0.33, x + 0.33), (y - 0.33, y + 0.33))
        is_on_floor = all(sum(holds(ring, at) for ring in rings) == 1 for at in corners)
        assert is_on_floor or letter.text not in crossed, letter.text
        for cross in find(plan, "cross"):
            gap = min(math.sqrt(squared_gap((x, y), *stroke)) for stroke in strokes_of(cross))
            assert gap > 0.55 + float(cross.get("stroke-width")) / 2, letter.text


def check_is_the_sheet(page, sheet, crossed):
    """It's the sheet, but for the crosses, their letters' places and the line. So it shows no spot."""
    [plan] = find(page, "puzzle")
    for cross in find(plan, "cross"):
        plan.remove(cross)
    for letter, usual in zip(tagged(plan, "text"), tagged(find(sheet, "puzzle")[0], "text")):
        if letter.text in crossed:
            letter.attrib.update(x=usual.get("x"), y=usual.get("y"))
    if crossed:
        [line] = [each for each in page if each.text == NEW_LINE]
        page.remove(line)
    assert ElementTree.tostring(page).split() == ElementTree.tostring(sheet).split()


def check(seed, count):
    shop = Shop(seed, count)
    printed = program.run(seed, count, "--hint", "--out", "easy")
    for name in (f"{shop.name}-puzzle.svg", f"{shop.name}-key.svg"):
        assert Path("easy", name).read_bytes() == Path(name).read_bytes()

    page = page_at(f"easy/{shop.name}-hint.svg")
    [plan] = find(page, "puzzle")
    crossed = crossed_on(plan)
    assert printed.splitlines() == [
        *(f"Saved {shop.name}-{kind}.svg" for kind in ("puzzle", "key", "hint")),
        f"{shop.caption}: the answer is {listed(shop.answer)}.",
        f"The hint crosses out {listed(crossed) if crossed else 'nothing'}.",
    ]

    # The pupil can still find the answer, and still has to look for it.
    assert set(shop.answer) < set(LETTERS) - set(crossed)

    expected = outclassed(shop.spots.values())
    if len(expected) + count == len(LETTERS):
        expected.remove(min(set(shop.tempting) - set(shop.answer)))
    assert crossed == expected

    check_letters_are_readable(page, plan)
    check_is_the_sheet(page, shop.sheet, crossed)


# In shop 7, H is in an alcove. Shop 1 would be left with just its answer, and 294 has no crosses.
usual = [(7, 5), (1, 3), (294, 5)]
for seed, count in list(itertools.product(sys.argv[1:], (3, 4, 5))) or usual:
    print(f"hinting at shop {seed} with {count} lamps", flush=True)
    check(seed, count)
