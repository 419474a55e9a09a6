#!/usr/bin/env python3
"""Marks classes with the built program, and checks what it prints and draws against the puzzle sheet.

The light is worked out again from the sheet's walls, in exact fractions. The marks follow from that
by the rules in README.md and NOTES.md. Give it seeds as arguments to check other shops.
"""
import itertools
import sys

from support.appearance import check_darkness_shows, check_paint, check_ruler_lines
from support.marking import check_plan, mark, numbered
from support.model import total_area
from support.shop import LETTERS, Shop, listed
from support.svg import find, lamps_of, page_at, patches_of, words_of


def check_pupils_page(shop, page, name, chosen, places):
    [plan] = find(page, "retry")
    check_plan(shop, page, plan, "ring")
    assert "".join(lamps_of(plan)) == chosen
    assert numbered(plan, "ring") == {number: places[number] for number in shop.missed(chosen)}

    # These are all of its words, so the answer and the other pupils aren't among them.
    assert words_of(find(page, "name")[0]) == [name]
    assert "".join(page.itertext()).split() == f"""
        Light the Whole Shop: Try Again  Light the Whole Shop: Try Again  {name}
        You chose {listed(chosen)}, which lights {shop.percent(chosen)} of the floor.
        The dark floor gets none of your light, and each ring marks a spot that you missed.
        The dashed lines run from a lamp past a corner, and show where the shadows fall.
        A B C D E F G H I J K L  {" ".join(map(str, shop.missed(chosen)))}
        Put the lamps in
        Which {shop.count} sockets will light every corner of the floor?
        {shop.caption}""".split()

    # What's drawn dark is what their lamps miss, and the dashed lines bound it.
    lamps = [shop.sockets[letter] for letter in chosen]
    dark = shop.dark_with(chosen)
    drawn = patches_of(find(plan, "dark")[0])
    assert abs(total_area(dark) - total_area(drawn)) < 0.01
    probes = [(x + 0.1414, y + 0.1732) for x in range(30) for y in range(26)]
    probes = list(filter(shop.is_floor, probes))[::2] + [(x + 1e-3, y + 2e-3) for x, y in places.values()]
    check_paint(plan, lambda probe: shop.is_lit(chosen, probe), probes)
    check_ruler_lines(plan, lamps, dark)
    check_darkness_shows(plan)


def check(seed, count):
    shop = Shop(seed, count)

    # The answer, none, all, a lone lamp, a lamp short, and all that can't light the last spot.
    all_but = "".join(each for each in LETTERS if each not in shop.spots[len(shop.spots)])
    answers = [shop.answer, "", LETTERS, "A", "L", shop.answer[1:], all_but]
    names = ["Ana", "Dee", "Sam", "Sam", "Zoë  O'Neil", "Jo & <Al>", "Wolfeschlegelstein " * 9 + "Jr"]
    pupils = list(zip(names, answers))
    folder, places = mark(shop, pupils)
    for number, (name, chosen) in enumerate(pupils, 1):
        if shop.missed(chosen):
            page = page_at(folder / f"{shop.name}-pupil-{number}.svg")
            check_pupils_page(shop, page, name, chosen, places)

    # A pupil's page is the same whoever else is in the class.
    alone, _ = mark(shop, pupils[-1:])
    in_class = folder / f"{shop.name}-pupil-{len(pupils)}.svg"
    assert (alone / f"{shop.name}-pupil-1.svg").read_bytes() == in_class.read_bytes()


# Shop 148 has 13 spots with 5 lamps, which is about as many as any has.
for seed, count in list(itertools.product(sys.argv[1:], (3, 4, 5))) or [(7, 3), (148, 5)]:
    print(f"marking shop {seed} with {count} lamps", flush=True)
    check(seed, count)
