"""Reads the plans, sockets, words and colors back from a saved page."""
import re
from fractions import Fraction
from xml.etree import ElementTree


def page_at(path):
    return ElementTree.parse(path).getroot()


def points(text, number=Fraction):
    return [(number(x), number(y)) for x, y in re.findall(r"(-?[\d.]+),(-?[\d.]+)", text)]


def patches_of(path):
    """The rings of a path that's made of closed parts."""
    return [points(part, float) for part in path.get("d").split("Z")[:-1]]


def find(element, name):
    return [each for each in element.iter() if name in (each.get("class"), each.get("id"))]


def tagged(element, tag):
    return [each for each in element.iter() if each.tag.endswith("}" + tag)]


def words_of(element):
    return ["".join(each.itertext()) for each in tagged(element, "text")]


def rings_of(panel):
    return [points(each.get("points"), int) for each in find(panel, "floor") + find(panel, "shelf")]


def sockets_of(element):
    letters = [word for word in words_of(element) if not word.isdigit()]
    centers = [(int(each.get("cx")), int(each.get("cy"))) for each in find(element, "socket")]
    assert len(letters) == len(centers)
    return dict(zip(letters, centers))


def lamps_of(panel):
    return [letter for lamp in find(panel, "lamp") for letter in sockets_of(lamp)]


def frame_of(page, panel):
    """A plan's left and top, and the width of its squares, in millimeters on paper."""
    assert (page.get("width"), page.get("height")) == ("190mm", "256mm")
    assert page.get("viewBox") == "0 0 190 256"
    assert panel in page and "transform" not in page.attrib
    assert not any("transform" in each.attrib for part in panel for each in part.iter())
    placing = re.fullmatch(r"translate\((\S+) (\S+)\) scale\((\S+)\)", panel.get("transform"))
    left, top, square = map(float, placing.groups())
    assert 0 <= left <= 190 - 30 * square and 0 <= top <= 256 - 26 * square
    return left, top, square


def brightness(color):
    digits = "ffffff" if color == "white" else re.fullmatch("#(.{6})", color)[1]
    red, green, blue = bytes.fromhex(digits)
    return (0.2126 * red + 0.7152 * green + 0.0722 * blue) / 255


def center_of(circle):
    return float(circle.get("cx")), float(circle.get("cy"))
