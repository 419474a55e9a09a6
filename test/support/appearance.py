"""The checks of how any plan looks: its paint, dashed lines, sockets, rings and labels."""
import itertools
import math
from fractions import Fraction

from support.model import edges, holds, is_hidden, shadows, squared_gap
from support.svg import (
    brightness, center_of, find, frame_of, patches_of, points, rings_of, sockets_of, tagged,
)


def layers_of(panel):
    """The filled shapes, from the bottom up, without the small marks on the sockets."""
    layers = []
    for each in panel:
        if each.get("fill", "none") == "none" or float(each.get("r", 9)) < 1:
            continue
        parts = [points(part, float) for part in each.get("points", each.get("d")).split("Z")]
        opacity = float(each.get("fill-opacity", 1)) * float(each.get("opacity", 1))
        layers.append((parts, brightness(each.get("fill")), opacity))
    return layers


def paint_at(layers, point):
    """How bright the point is in a black and white copy, from 0 to 1."""
    paint = 1
    for parts, shade, opacity in layers:
        if any(holds(part, point) for part in parts):
            paint += (shade - paint) * opacity
    return paint


def check_paint(panel, is_lit, probes):
    """What's lit is painted light, and what isn't is painted dark."""
    layers = layers_of(panel)
    for probe in probes:
        nearby = [(probe[0] + x, probe[1] + y) for x in (-2e-4, 2e-4) for y in (-2e-4, 2e-4)]
        paint = paint_at(layers, probe)
        is_right = paint > 0.55 if is_lit(probe) else paint < 0.25
        assert is_right or len(set(map(is_lit, nearby))) == 2, (panel.get("id"), probe)


def is_on(line, point):
    return squared_gap(point, *line) < 1e-7  # The picture's corners are rounded.


def borders(line, a, b):
    """Some length of the side from a to b runs along the line."""
    shared = [p for p in (a, b, line[1]) if is_on(line, p) and is_on((a, b), p)]
    return any(math.dist(p, q) > 1e-4 for p, q in itertools.combinations(shared, 2))


def check_ruler_lines(panel, lamps, dark):
    rings = rings_of(panel)
    walls = [edge for ring in rings for edge in edges(ring)]
    lines = [points(part) for part in find(panel, "ruler")[0].get("d").split("M")[1:]]
    sides = [(a, b) for ring in dark for a, b in edges(ring) if a != b]

    # Each runs from a lamp, past a corner and through no wall, and ends along the darkness.
    for line in lines:
        lamp, end = line
        assert lamp in lamps
        assert any(is_on((a, b), end) and borders(line, a, b) for a, b in sides)
        corner = next(corner for corner, _ in walls if is_on(line, corner))
        share = Fraction(0.999 * math.dist(lamp, end) / math.dist(lamp, corner))
        near_end = [start + share * (past - start) for start, past in zip(lamp, corner)]
        assert not is_hidden(shadows(walls, lamp), near_end)

    # Wherever the darkness meets lit floor, there's a line.
    for a, b in sides:
        middle = [Fraction(start + end, 2) for start, end in zip(a, b)]
        for step in (Fraction(1, 10**9), Fraction(-1, 10**9)):
            beside = (middle[0] + step * (b[1] - a[1]), middle[1] - step * (b[0] - a[0]))
            is_floor = sum(holds(ring, beside) for ring in rings) == 1
            if is_floor and not all(is_hidden(shadows(walls, lamp), beside) for lamp in lamps):
                assert any(is_on(line, middle) for line in lines)


def check_turns_white_in_the_dark(panel, mark):
    """The socket's line and pinpoint are dark, under a white copy that's cut to the dark floor."""
    socket, pinpoint, copy, _ = mark
    assert float(socket.get("stroke-width")) >= 0.06 and float(pinpoint.get("r")) >= 0.06
    assert brightness(pinpoint.get("fill")) < 0.2
    assert [{**each.attrib, "class": None} for each in copy] == [
        {**socket.attrib, "class": None, "stroke": "white"},
        {**pinpoint.attrib, "class": None, "fill": "white"},
    ]
    [clip] = tagged(panel, "clipPath")
    assert copy.get("clip-path") == f"url(#{clip.get('id')})"
    assert [each.get("d") for each in clip] == [find(panel, "dark")[0].get("d")]


def check_sockets_are_readable(panel):
    """Sockets and letters read on any floor, at full strength, and over all the paint."""
    marks = [each for each in panel if each.get("class") in ("lamp", "empty")]
    painted = [each for each in panel if each.tag.endswith(("}path", "}polygon"))]
    assert len(marks) == 12 and list(panel).index(painted[-1]) < list(panel).index(marks[0])
    for mark in marks:
        [socket], letter = find(mark, "socket"), mark[-1]
        assert not any("opacity" in name for each in mark.iter() for name in each.attrib)
        assert (socket.get("fill") == "none") == (mark.get("class") == "empty")
        assert brightness(socket.get("stroke")) < 0.2 and brightness(letter.get("fill")) < 0.2
        assert letter.get("stroke") == "white"
        assert letter.get("paint-order") == "stroke" and float(letter.get("stroke-width")) >= 0.2
        if mark.get("class") == "empty" and find(panel, "dark"):
            check_turns_white_in_the_dark(panel, mark)
            continue
        edge, _, _, _ = mark
        assert edge.get("stroke") == "white"
        assert all(edge.get(name) == socket.get(name) for name in ("cx", "cy", "r"))
        assert float(edge.get("stroke-width")) > 2 * float(socket.get("stroke-width"))

    # The empty sockets differ only in place, so none stands out as part of the answer.
    look = lambda each: [item for item in each.items() if item[0] not in ("x", "y", "cx", "cy")]
    assert len({str(list(map(look, socket.iter()))) for socket in find(panel, "empty")}) == 1


def covers(shape, point):
    """Whether a socket's circle or letter may paint the point, in any color."""
    edge = float(shape.get("stroke-width", 0)) / 2
    if shape.tag.endswith("}text"):
        x, y = float(shape.get("x")), float(shape.get("y"))
        return max(abs(point[0] - x), abs(point[1] - y)) < 0.41 * float(shape.get("font-size")) + edge
    gap = math.dist(point, (float(shape.get("cx")), float(shape.get("cy")))) - float(shape.get("r"))
    return (abs(gap) if shape.get("fill") == "none" else gap) < edge


def probes_in(center, radius, count):
    """Points spread evenly over a disc, like a sunflower's seeds."""
    places = [(radius * math.sqrt((n + 0.5) / count), 2.399963 * n) for n in range(count)]
    return [(center[0] + far * math.cos(way), center[1] + far * math.sin(way)) for far, way in places]


def share_hidden(socket, dark_probes):
    shapes = [each for each in socket.iter() if not each.tag.endswith("}g")]
    return sum(any(covers(each, probe) for each in shapes) for probe in dark_probes) / len(dark_probes)


def check_darkness_shows(panel):
    """Empty sockets hide at most a third of the darkness in each ring."""
    dark = patches_of(find(panel, "dark")[0])
    for ring in find(panel, "ring"):
        center, radius = center_of(ring), float(ring.get("r"))
        is_near = lambda socket: math.dist(center, *sockets_of(socket).values()) < radius + 2
        near = list(filter(is_near, find(panel, "empty")))
        if near:
            probes = [p for p in probes_in(center, radius, 3000) if any(holds(part, p) for part in dark)]
            hidden = sum(share_hidden(socket, probes) for socket in near)
            assert hidden <= 1 / 3, f"{hidden:.0%} of the darkness is hidden"


def text_boxes(page, panel):
    """The box of each text on the page or the plan, in millimeters, with room to spare."""
    left, top, square = frame_of(page, panel)
    on_plan = tagged(panel, "text")
    for text in on_plan:
        x, y = float(text.get("x")), float(text.get("y")) + float(text.get("dy"))
        size = float(text.get("font-size"))
        half = size * (0.39 if text.text.isalpha() else 0.28 * len(text.text))
        corners = (x - half, y - 0.75 * size, x + half, y + 0.05 * size)
        yield text, [start + square * each for start, each in zip((left, top) * 2, corners)]
    for text in page:
        if text.tag.endswith("}text"):  # A line of text is taken to run to the edge of the page.
            x, y, size = (float(text.get(name)) for name in ("x", "y", "font-size"))
            yield text, [x, y - 0.91 * size, 190, y + 0.22 * size]


def check_rings_are_clear(page, panel, kind="ring"):
    """Every ring is on the page with no text on it or in it, and no label overlaps other text."""
    left, top, square = frame_of(page, panel)
    boxes = dict(text_boxes(page, panel))
    for ring in find(panel, kind):
        x, y = left + square * float(ring.get("cx")), top + square * float(ring.get("cy"))
        radius = square * (float(ring.get("r")) + float(ring.get("stroke-width", 0)) / 2)
        assert radius <= x <= 190 - radius and radius <= y <= 256 - radius
        for text, (x0, y0, x1, y1) in boxes.items():
            assert math.hypot(max(x0 - x, 0, x - x1), max(y0 - y, 0, y - y1)) > radius, text.text
    for label in tagged(panel, "text"):
        x0, y0, x1, y1 = boxes[label]
        assert 0 <= x0 and x1 <= 190
        touching = [b for b in boxes.values() if b[0] < x1 and x0 < b[2] and b[1] < y1 and y0 < b[3]]
        assert len(touching) == 1, label.text

    # A letter that has moved aside is still nearest to its own socket.
    sockets = sockets_of(panel)
    for label in tagged(panel, "text"):
        place = (float(label.get("x")), float(label.get("y")))
        if label.text in sockets:
            assert min(sockets, key=lambda letter: math.dist(sockets[letter], place)) == label.text
