"""Marks a class with the built program, and checks the marks against the solved sheet."""
import itertools
import math
import os
import tempfile
from pathlib import Path

from support import program
from support.appearance import check_rings_are_clear, check_sockets_are_readable
from support.svg import (
    center_of, find, frame_of, lamps_of, page_at, points, rings_of, sockets_of, tagged, words_of,
)


def numbered(plan, kind):
    """The center of each ring or dot, by the number that points to it."""
    found = {}
    for label in find(plan, "number"):
        pointer, text = label
        start, end = points(pointer.get("d"), float)
        assert math.dist(end, (float(text.get("x")), float(text.get("y")))) < 0.51
        gap = lambda circle: abs(math.dist(start, center_of(circle)) - float(circle.get("r")))
        found[int(text.text)] = center_of(min(find(plan, kind), key=gap))
    assert sorted(found.values()) == sorted(map(center_of, find(plan, kind)))
    return found


def check_plan(shop, page, plan, kind):
    assert frame_of(page, plan)[2] == 6
    assert rings_of(plan) == shop.rings and sockets_of(plan) == shop.sockets
    check_sockets_are_readable(plan)
    check_rings_are_clear(page, plan, kind)
    assert shop.caption in words_of(page)


def check_teachers_page(shop, page, miss_counts):
    [plan] = find(page, "spots")
    check_plan(shop, page, plan, "spot")
    assert lamps_of(plan) == []

    # All of each spot's dot is on the floor, and lit by exactly its sockets.
    places = numbered(plan, "spot")
    assert places.keys() == shop.spots.keys()
    assert {dot.get("r") for dot in find(plan, "spot")} == {"0.25"}
    for number, (x, y) in places.items():
        for radius, step in itertools.product((0.01, 0.2499), range(1, 45)):
            probe = (x + radius * math.cos(step), y + radius * math.sin(step))
            assert shop.is_floor(probe) and shop.light_at(probe) == shop.spots[number]

    rows = find(page, "row")
    assert list(map(words_of, rows)) == [
        [str(number), lit_by, str(miss_counts[number])] for number, lit_by in shop.spots.items()
    ]
    assert all(195 < float(text.get("y")) < 250 for row in rows for text in tagged(row, "text"))
    return places


def mark(shop, pupils):
    """Checks what's printed, which pages are saved and the teacher's page."""
    folder = Path(tempfile.mkdtemp(dir="."))
    Path("class.txt").write_text("".join(f"{name}: {chosen}\n" for name, chosen in pupils), "utf-8")
    printed = program.run(shop.seed, shop.count, "--mark", "class.txt", "--out", folder)

    missed = [shop.missed(chosen) for _, chosen in pupils]
    counts = {number: sum(number in each for each in missed) for number in shop.spots}
    saved = [f"{shop.name}-spots.svg"]
    saved += [f"{shop.name}-pupil-{number}.svg" for number, each in enumerate(missed, 1) if each]
    right = sum(chosen == shop.answer for _, chosen in pupils)
    expected = (
        [f"Saved {name}" for name in saved]
        + [f"{name}: {shop.verdict(chosen)}" for name, chosen in pupils]
        + [f"{shop.caption}: {right} of {len(pupils)} right."]
        + [
            f"Spot {number}, lit by {shop.spots[number]}: missed by {counts[number]}"
            for number in sorted(counts, key=lambda number: (-counts[number], number))
            if counts[number]
        ]
    )
    for line, wanted in zip(printed.splitlines(), expected, strict=True):
        assert line == wanted, (line, wanted)
    assert sorted(os.listdir(folder)) == sorted(saved)
    return folder, check_teachers_page(shop, page_at(folder / saved[0]), counts)
