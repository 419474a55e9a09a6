"""Has the program save a puzzle in the working folder, and solves it again from the sheet."""
import math

from support import program
from support.model import areas_by_light, edges, floor_strips, holds, is_hidden, left_dark, shadows
from support.svg import find, lamps_of, page_at, rings_of, sockets_of

LETTERS = "ABCDEFGHIJKL"


def listed(items):
    """As in "A, C and K"."""
    *most, last = map(str, items)
    return f"{', '.join(most)} and {last}" if most else last


class Shop:
    def __init__(self, seed, count):
        self.seed, self.count, self.name = seed, count, f"shop-{seed}-{count}-lamps"
        self.caption = f"Shop {seed}, {count} lamps"
        self.printed = program.run(seed, count)
        self.sheet, self.key = page_at(f"{self.name}-puzzle.svg"), page_at(f"{self.name}-key.svg")

        # These two are what the program says. All the rest follows from the sheet's plan.
        [right], [wrong] = find(self.key, "answer"), find(self.key, "tempting")
        self.answer, self.tempting = "".join(lamps_of(right)), "".join(lamps_of(wrong))

        [plan] = find(self.sheet, "puzzle")
        self.rings, self.sockets = rings_of(plan), sockets_of(plan)
        self.walls = [edge for ring in self.rings for edge in edges(ring)]
        self.floor = floor_strips(self.walls)
        self.shadows = {letter: shadows(self.walls, at) for letter, at in self.sockets.items()}

        # Areas are in whole units, which are quicker to add up than fractions and as exact.
        areas = areas_by_light(self.floor, self.walls, self.sockets)
        unit = math.lcm(*(size.denominator for size in areas.values()))
        self.areas = {letters: int(size * unit) for letters, size in areas.items()}
        scarce = ["".join(sorted(each)) for each in areas if not any(part < each for part in areas)]
        self.spots = dict(enumerate(sorted(scarce, key=lambda each: (len(each), each)), 1))

    def is_floor(self, point):
        return sum(holds(ring, point) for ring in self.rings) == 1

    def light_at(self, point):
        return "".join(each for each in LETTERS if not is_hidden(self.shadows[each], point))

    def is_lit(self, chosen, point):
        return not all(is_hidden(self.shadows[letter], point) for letter in chosen)

    def dark_with(self, chosen):
        """The floor that these lamps leave dark, as rings."""
        return left_dark(self.floor, self.walls, [self.sockets[letter] for letter in chosen])

    def missed(self, chosen):
        return [n for n, lit_by in self.spots.items() if chosen and set(lit_by).isdisjoint(chosen)]

    def percent(self, chosen):
        lit = sum(size for letters, size in self.areas.items() if not letters.isdisjoint(chosen))
        hundredths = 10_000 * lit // sum(self.areas.values())
        return f"{hundredths // 100}.{hundredths % 100:02}%"

    def verdict(self, chosen):
        if not chosen:
            return "no answer"
        if chosen == self.answer:
            return f"{chosen} is right"
        if self.percent(chosen) == "100.00%":
            return f"{chosen} lights it all, but with {len(chosen)} lamps"
        return f"{chosen} lights {self.percent(chosen)}, misses {listed(self.missed(chosen))}"
