# Light the Whole Shop

Makes a ruler puzzle about straight lines and shadows. An oddly shaped shop has a dozen lamp
sockets: which few of them light every corner of the floor?

    stet release -o out/light-the-shop
    out/light-the-shop                                  # a new shop that needs 4 lamps
    out/light-the-shop --seed 1 --lamps 3 --out monday  # an easier one, the same every time

`--lamps` may be 3, 4 or 5. A run takes up to a few seconds, prints the answer, and saves two pages
that fit A4 or US Letter. Print them at 100%.

- `shop-1-3-lamps-puzzle.svg` is the pupil's sheet, with the plan and sockets A to L.
- `shop-1-3-lamps-key.svg` shades what each socket reaches, and shows the answer. It also rings the
  dark corner left by the most tempting wrong answer, and draws the ruler lines that explain it.

## How it works
`rooms` draws up a shop, and `maker` tries sockets in it. For each socket, `light` works out the lit
polygon in exact fractions. `division` cuts the floor along those polygons, into pieces that each
lamp lights wholly or not at all. `cover` tries all 4,096 sets of sockets on the pieces, and `dots`
looks for room for a 3 mm dot in the darkness that the wrong ones leave. `puzzle` rejects a room
that fails any of that, and `sheet` and `key` draw one that passes.

Before anything is saved, `audit` checks the finished puzzle again from its walls alone, using
`shadows`, `survey`, `disc` and `regions`. `ruler` defines "floor", "lit" and "dark" for the claims,
and `rules` states the puzzle's rules in those words.

## How far to trust it
**Checked on every run,** by an audit that's proved sufficient. A puzzle that fails it stops the
program with exit code 101, and no page is saved. For a puzzle that passes, this is proved of every
point whose coordinates are 64-bit fractions:
- The answer lights the whole floor: one of its lamps has a straight line to the point that passes
  through no wall or shelf.
- Any other set of that size or smaller leaves a dot 3 mm across that's all on the floor and all
  dark. So does any larger set that doesn't light the whole floor. The proved dot is 2.9998 mm, to
  allow for rounding.
- The pieces fill the floor, and each is marked with just the sockets that light it.
- The triangles of a lamp's polygon hold all of its light, and no shadow. A second check, also proved
  sufficient, finds no wall inside one.
- The tempting answer leaves such a dot at the place that the key is given to ring. The pieces that
  it's given to paint dark are dark, and the rest of the floor is lit.

A point that's exactly in line with a wall, or with a lamp and a corner, may count as both lit and
dark in these claims. That happens at the very edge of a shadow, and on a line through two corners
of a shelf, but never over an area. "Floor" means on the grid, and an odd number of walls from the
street. That a plan off the grid is refused is only tested.

The search also checks each puzzle for five near misses and two lamps that take thought, going by the
pieces and their areas, and tries another room if it lacks them. It's proved to return no other kind.

**Proved,** with no check at run time:
- Given the pieces, the search for the answer finds the one smallest set whenever there is one. A
  set's size is the number of its sockets.
- Given the pieces' areas, no wrong set of the answer's size leaves less dark than the tempting one.
- A puzzle has 12 sockets, and its walls are the sides of its outline and its shelves.
- The key is drawn from the audited puzzle. The sheet is given that puzzle's shop and sockets, the
  seed and the number of lamps, and nothing else.

**Only tested:**
- That the pages and the printed answer show what was worked out. The proofs go by a polygon's
  edges, and stop before its corners are rounded and drawn. test/pages.py solves the puzzle again
  from the saved pictures. It also checks the sheet's words, boxes and scale, which is what makes
  the dot 3 mm on paper, and the key's labels, paint and ruler lines.
- That areas are measured correctly, and that pieces don't overlap. The choice of the tempting answer,
  its percentage and the near misses rest on that. test/pages.py works out all three again from the
  sheet.
- That sockets keep their distances and are lettered from left to right, and how pages are saved.
- That the search ends, and that its puzzle passes the audit. All of 9,000 did, and the slowest took
  6 seconds.
