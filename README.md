# Light the Whole Shop

Makes a ruler puzzle about straight lines and shadows. An oddly shaped shop has a dozen lamp
sockets: which few of them light every corner of the floor?

    stet release -o out/light-the-shop
    out/light-the-shop                                  # a new shop that needs 4 lamps
    out/light-the-shop --seed 1 --lamps 3 --out monday  # an easier one, the same every time
    out/light-the-shop --seed 1 --lamps 4 --hint        # also a sheet with fewer sockets to try
    out/light-the-shop --seed 1 --lamps 4 --mark class.txt

`--lamps` may be 3, 4 or 5. A run takes up to a few seconds, prints the answer, and saves two pages
that fit A4 or US Letter. Print them at 100%.

- `shop-1-3-lamps-puzzle.svg` is the pupil's sheet, with the plan and sockets A to L.
- `shop-1-3-lamps-key.svg` shades what each socket reaches, and shows the answer. It also rings the
  dark corner left by the most tempting wrong answer, and draws the ruler lines that explain it.

A seed and a number of lamps will always give the same puzzle, so an old sheet can still be marked.

## A hint
`--hint` also saves `shop-1-4-lamps-hint.svg`, an easier sheet of the same shop, and prints a line such
as "The hint crosses out B, C, E, G, J and L." The whole class shares one key, and is marked alike.

A socket is crossed out if one other socket lights all the spots (see below) that it lights, and at
least one more. In about one puzzle in nine, that would leave just the answer. The hint then spares
one more socket, so that there's still something to work out. `--hint` can't be used with `--mark`.

## Marking a class
`--mark` takes the seed and the number of lamps from the foot of the sheet, and a UTF-8 file with a
line for each pupil, such as `Ben: a, d, i and j`. It prints:

    Ana: ADHI is right
    Ben: ADIJ lights 99.13%, misses 3 and 5
    Cy: ADHIK lights it all, but with 5 lamps
    Dee: no answer
    Shop 1, 4 lamps: 1 of 4 right.
    Spot 3, lit by CH: missed by 1
    Spot 5, lit by EFH: missed by 1

The numbered spots are the places that are hardest to light: lamps that reach them all light the
whole floor. NOTES.md has the exact rules. These pages go to `--out`, in place of the sheet and key:

- `shop-1-4-lamps-spots.svg` is the teacher's, with every spot, its sockets and how many missed it.
- `shop-1-4-lamps-pupil-2.svg` goes back to the second pupil, for another try. It shows the floor that
  their lamps leave dark, and rings each spot that they missed. Only a pupil who misses a spot gets
  one. Nothing is deleted, so give each class its own folder.

## How it works
`rooms` draws up a shop, and `maker` tries sockets in it. For each socket, `light` works out the lit
polygon in exact fractions. `division` cuts the floor along those polygons, into pieces that each
lamp lights wholly or not at all. `cover` tries all 4,096 sets of sockets on the pieces, and `dots`
looks for room for a 3 mm dot in the darkness that the wrong ones leave. `puzzle` rejects a room
that fails any of that, and `sheet` and `key` draw one that passes.

Those dots are the spots. `class_list` reads a class, `marking` marks it, and `spot_map` and `retry`
draw the teacher's page and the pupils'. They share `darkness`, `overlay` and `labels` with the key,
for the dark floor and its dashed lines, the marks on top, and where letters and numbers go.
`hint` chooses the sockets to cross out, going by the spots, and `sheet` draws the crosses.

Before anything is saved, `audit` checks the finished puzzle again from its walls alone, using
`shadows`, `survey`, `disc` and `regions`. `ruler` defines "floor", "lit" and "dark" for the claims,
and `rules` states the puzzle's rules in those words.

## How far to trust it
**Checked on every run,** by an audit that's proved sufficient. A puzzle that fails it stops the
program with exit code 101, and no page is saved. For a puzzle that passes, this is proved of every
point whose coordinates are 64-bit fractions:
- The answer lights the whole floor: one of its lamps has a straight line to the point that passes
  through no wall or shelf.
- Any other set of that size or smaller leaves a dot 3 mm across that's all on the floor and all
  dark. So does any larger set that doesn't light the whole floor. The proved dot is 2.9998 mm, to
  allow for rounding.
- The pieces fill the floor, and each is marked with just the sockets that light it.
- The triangles of a lamp's polygon hold all of its light, and no shadow. A second check, also proved
  sufficient, finds no wall inside one.
- The tempting answer leaves such a dot at the place that the key is given to ring, and so do a
  pupil's lamps at each spot that they're marked as missing.
- A pupil who's marked right, or as having too many lamps, lights the whole floor.
- For any lamps, the pieces that a page is given to paint dark are dark, and the rest of the floor is
  lit.

A point that's exactly in line with a wall, or with a lamp and a corner, may count as both lit and
dark in these claims. That happens at the very edge of a shadow, and on a line through two corners
of a shelf, but never over an area. "Floor" means on the grid, and an odd number of walls from the
street. That a plan off the grid is refused is only tested.

The search also checks each puzzle for five near misses and two lamps that take thought, going by the
pieces and their areas, and tries another room if it lacks them. It's proved to return no other kind.

**Proved,** with no check at run time:
- Given the pieces, the search for the answer finds the one smallest set whenever there is one. A
  set's size is the number of its sockets.
- Given the pieces' areas, no wrong set of the answer's size leaves less dark than the tempting one.
- A puzzle has 12 sockets, and its walls are the sides of its outline and its shelves.
- The key is drawn from the audited puzzle. The sheet is given that puzzle's shop and sockets, the
  seed and the number of lamps, and nothing else. The hint's page is also given the sockets to cross
  out, and the printed line is given the same ones.
- Given the pieces, each scarce set has one spot, and there are no others.
- The hint never chooses a socket of the answer, and always leaves more sockets than there are lamps.
  Given the spots, it chooses just the outclassed sockets, less one if only the answer would be left.
- An answer is marked right exactly when its sockets are the key's. Any other is empty, or lights
  every piece with more lamps, or misses a spot. It's then given just the spots that have none of its
  sockets.
- A class is marked against the audited puzzle of its seed. A pupil's page is given that puzzle's
  floor, one pupil, and the numbers and places of the spots that they missed. It isn't given the
  answer or the rest of the class.
- No folder is made and no page is saved for a class file that's refused.

**Only tested:**
- That the pages and the printed answer show what was worked out. The proofs go by a polygon's
  edges, and stop before its corners are rounded and drawn. test/pages.py solves the puzzle again
  from the saved pictures. It also checks the sheet's words, boxes and scale, which is what makes
  the dot 3 mm on paper, and the key's labels, paint and ruler lines.
- Reading a class file, the order of the spots, the counts of pupils, and that the printed marks and
  the marking pages show what was worked out. So is that a spot's sockets light all of its dot.
  test/marks.py works these out again from the sheet, and checks every word on a pupil's page.
  test/every_answer.py checks the printed marks of all 4,096 answers to one puzzle.
- That the hint's page and its printed line show the sockets that were chosen, which socket is spared,
  that letters stay clear of the crosses, and that `--hint` leaves the sheet and the key as they are.
  test/hints.py works the crosses out again from the sheet.
- That rings stay clear of text, and sockets readable. A name is shrunk by an estimate of its width,
  which a few very wide symbols could exceed.
- That seeds last. test/seeds.py pins 36 puzzles.
- That areas are measured correctly, and that pieces don't overlap. The choice of the tempting answer,
  the percentages and the near misses rest on that. The scripts work out all three again from the
  sheet.
- That sockets keep their distances and are lettered from left to right, and how pages are saved.
- That the search ends, and that its puzzle passes the audit. All of 9,000 did, and the slowest took
  6 seconds.
