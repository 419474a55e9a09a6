#!/usr/bin/env python3
"""Marks classes with the built program, and checks what it prints and draws against the puzzle sheet.

As in pages.py, the light is worked out again from the sheet's walls, in exact fractions. The marks
follow from that by the ticket's words. Give it seeds as arguments to check other shops.
"""
import itertools
import math
import os
import sys
import tempfile
from pathlib import Path

from support import program
from support.appearance import (
    check_darkness_shows, check_paint, check_rings_are_clear, check_ruler_lines,
    check_sockets_are_readable,
)
from support.model import total_area
from support.shop import LETTERS, Shop, listed
from support.svg import (
    center_of, find, frame_of, lamps_of, page_at, patches_of, points, rings_of, sockets_of, tagged,
    words_of,
)


def numbered(plan, kind):
    """The center of each ring or dot, by the number that points to it."""
    found = {}
    for label in find(plan, "number"):
        pointer, text = label
        start, end = points(pointer.get("d"), float)
        assert math.dist(end, (float(text.get("x")), float(text.get("y")))) < 0.51
        gap = lambda circle: abs(math.dist(start, center_of(circle)) - float(circle.get("r")))
        found[int(text.text)] = center_of(min(find(plan, kind), key=gap))
    assert sorted(found.values()) == sorted(map(center_of, find(plan, kind)))
    return found


def check_plan(shop, page, plan, kind):
    assert frame_of(page, plan)[2] == 6
    assert rings_of(plan) == shop.rings and sockets_of(plan) == shop.sockets
    check_sockets_are_readable(plan)
    check_rings_are_clear(page, plan, kind)
    assert shop.caption in words_of(page)


def check_teachers_page(shop, page, miss_counts):
    [plan] = find(page, "spots")
    check_plan(shop, page, plan, "spot")
    assert lamps_of(plan) == []

    # All of each spot's dot is on the floor, and lit by exactly its sockets.
    places = numbered(plan, "spot")
    assert places.keys() == shop.spots.keys()
    assert {dot.get("r") for dot in find(plan, "spot")} == {"0.25"}
    for number, (x, y) in places.items():
        for radius, step in itertools.product((0.01, 0.2499), range(1, 45)):
            probe = (x + radius * math.cos(step), y + radius * math.sin(step))
            assert shop.is_floor(probe) and shop.light_at(probe) == shop.spots[number]

    rows = find(page, "row")
    assert list(map(words_of, rows)) == [
        [str(number), lit_by, str(miss_counts[number])] for number, lit_by in shop.spots.items()
    ]
    assert all(195 < float(text.get("y")) < 250 for row in rows for text in tagged(row, "text"))
    return places


def check_pupils_page(shop, page, name, chosen, places):
    [plan] = find(page, "retry")
    check_plan(shop, page, plan, "ring")
    assert "".join(lamps_of(plan)) == chosen
    assert numbered(plan, "ring") == {number: places[number] for number in shop.missed(chosen)}

    # These are all of its words, so the answer and the other pupils aren't among them.
    assert words_of(find(page, "name")[0]) == [name]
    assert "".join(page.itertext()).split() == f"""
        Light the Whole Shop: Try Again  Light the Whole Shop: Try Again  {name}
        You chose {listed(chosen)}, which lights {shop.percent(chosen)} of the floor.
        The dark floor gets none of your light, and each ring marks a spot that you missed.
        The dashed lines run from a lamp past a corner, and show where the shadows fall.
        A B C D E F G H I J K L  {" ".join(map(str, shop.missed(chosen)))}
        Put the lamps in
        Which {shop.count} sockets will light every corner of the floor?
        {shop.caption}""".split()

    # What's drawn dark is what their lamps miss, and the dashed lines bound it.
    lamps = [shop.sockets[letter] for letter in chosen]
    dark = shop.dark_with(chosen)
    drawn = patches_of(find(plan, "dark")[0])
    assert abs(total_area(dark) - total_area(drawn)) < 0.01
    probes = [(x + 0.1414, y + 0.1732) for x in range(30) for y in range(26)]
    probes = list(filter(shop.is_floor, probes))[::2] + [(x + 1e-3, y + 2e-3) for x, y in places.values()]
    check_paint(plan, lambda probe: shop.is_lit(chosen, probe), probes)
    check_ruler_lines(plan, lamps, dark)
    check_darkness_shows(plan)


def mark(shop, pupils):
    """Checks what's printed, which pages are saved and the teacher's page."""
    folder = Path(tempfile.mkdtemp(dir="."))
    Path("class.txt").write_text("".join(f"{name}: {chosen}\n" for name, chosen in pupils), "utf-8")
    printed = program.run(shop.seed, shop.count, "--mark", "class.txt", "--out", folder)

    missed = [shop.missed(chosen) for _, chosen in pupils]
    counts = {number: sum(number in each for each in missed) for number in shop.spots}
    saved = [f"{shop.name}-spots.svg"]
    saved += [f"{shop.name}-pupil-{number}.svg" for number, each in enumerate(missed, 1) if each]
    right = sum(chosen == shop.answer for _, chosen in pupils)
    expected = (
        [f"Saved {name}" for name in saved]
        + [f"{name}: {shop.verdict(chosen)}" for name, chosen in pupils]
        + [f"{shop.caption}: {right} of {len(pupils)} right."]
        + [
            f"Spot {number}, lit by {shop.spots[number]}: missed by {counts[number]}"
            for number in sorted(counts, key=lambda number: (-counts[number], number))
            if counts[number]
        ]
    )
    for line, wanted in zip(printed.splitlines(), expected, strict=True):
        assert line == wanted, (line, wanted)
    assert sorted(os.listdir(folder)) == sorted(saved)
    return folder, check_teachers_page(shop, page_at(folder / saved[0]), counts)


def check(seed, count):
    shop = Shop(seed, count)

    # The answer, none, all, a lone lamp, a lamp short, and all that can't light the last spot.
    all_but = "".join(each for each in LETTERS if each not in shop.spots[len(shop.spots)])
    answers = [shop.answer, "", LETTERS, "A", "L", shop.answer[1:], all_but]
    names = ["Ana", "Dee", "Sam", "Sam", "Zoë  O'Neil", "Jo & <Al>", "Wolfeschlegelstein " * 9 + "Jr"]
    pupils = list(zip(names, answers))
    folder, places = mark(shop, pupils)
    for number, (name, chosen) in enumerate(pupils, 1):
        if shop.missed(chosen):
            page = page_at(folder / f"{shop.name}-pupil-{number}.svg")
            check_pupils_page(shop, page, name, chosen, places)

    # A pupil's page is the same whoever else is in the class.
    alone, _ = mark(shop, pupils[-1:])
    in_class = folder / f"{shop.name}-pupil-{len(pupils)}.svg"
    assert (alone / f"{shop.name}-pupil-1.svg").read_bytes() == in_class.read_bytes()


if __name__ == "__main__":
    # Shop 148 has 13 spots with 5 lamps, which is about as many as any has.
    for seed, count in list(itertools.product(sys.argv[1:], (3, 4, 5))) or [(7, 3), (148, 5)]:
        print(f"marking shop {seed} with {count} lamps", flush=True)
        check(seed, count)
