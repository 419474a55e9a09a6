# Light the Whole Shop

Makes a ruler puzzle about straight lines and shadows. An oddly shaped shop has a dozen lamp
sockets: which few of them light every corner of the floor?

    stet release -o out/light-the-shop
    out/light-the-shop                                  # a new shop that needs 4 lamps
    out/light-the-shop --seed 1 --lamps 3 --out monday  # an easier one, the same every time

`--lamps` may be 3, 4 or 5. A run takes up to a few seconds, prints the answer, and saves two pages
that fit A4 or US Letter. Print them at 100%.

- `shop-1-3-lamps-puzzle.svg` is the pupil's sheet, with the plan and sockets A to L.
- `shop-1-3-lamps-key.svg` shades what each socket reaches, and shows the answer. It also rings the
  dark corner left by the most tempting wrong answer, and draws the ruler lines that explain it.

## How it works
`rooms` draws up a shop, and `maker` tries sockets in it. For each socket, `light` works out the lit
polygon in exact fractions. `division` cuts the floor along those polygons, into pieces that each
lamp lights wholly or not at all. `cover` tries all 4,096 sets of sockets on the pieces, and `dots`
looks for room for a 3 mm dot in the darkness that the wrong ones leave. `puzzle` rejects a room
that fails any of that, and `sheet` and `key` draw one that passes.

## How far to trust it
**Proved,** for every puzzle that's made, given its pieces and which sockets light each:
- The answer lights every piece and has the number of lamps that you asked for. No smaller set lights
  every piece, and no other set of the same size does.
- Every set that leaves a piece dark also misses a dot, going by the sockets that were measured to
  touch that dot.
- The tempting answer is wrong, and no other wrong set of its size leaves less area dark.

**Checked on every run:** no wall or shelf is inside any of the triangles that make up a lamp's
polygon. It's proved that this check can't pass a triangle with a wall in it.

**Only tested:**
- That the polygons hold all of the light, that the pieces fill the floor and are marked with the
  right sockets, and that areas and dots are measured correctly. The tests compare these with a
  plain model of a ruler, and with figures worked out by hand.
- Counting the lamps in a set, which is tried on all 4,096.
- That the pages show what was worked out. test/pages.py reads the saved pictures, and solves the
  puzzle again from the shadows of the walls.
- That the search ends. The slowest of 1,500 puzzles took 4 seconds.
