# Light the Whole Shop

Makes a ruler puzzle about straight lines and shadows. An oddly shaped shop has a dozen lamp
sockets: which few of them light every corner of the floor?

    stet release -o out/light-the-shop
    out/light-the-shop                                  # a new shop that needs 4 lamps
    out/light-the-shop --seed 1 --lamps 3 --out monday  # an easier one, the same every time
    out/light-the-shop --seed 1 --lamps 4 --hint        # also a sheet with fewer sockets to try
    out/light-the-shop --seed 1 --lamps 4 --mark class.txt

`--lamps` may be 3, 4 or 5, and an option that takes a value may be given only once. A run takes up to
a few seconds, prints the answer, and saves two pages that fit A4 or US Letter. Print them at 100%.

- `shop-1-3-lamps-puzzle.svg` is the pupil's sheet, with the plan and sockets A to L.
- `shop-1-3-lamps-key.svg` shades what each socket reaches, and shows the answer. It also rings the
  dark corner left by the most tempting wrong answer, and draws the ruler lines that explain it.

A seed and a number of lamps will always give the same puzzle, so an old sheet can still be marked.

## A hint
`--hint` also saves `shop-1-4-lamps-hint.svg`, an easier sheet of the same shop, and prints a line such
as "The hint crosses out B, C, E, G, J and L." The whole class shares one key, and is marked alike.

A socket is crossed out if one other socket lights all the spots (see below) that it lights, and at
least one more. In about one puzzle in nine, that would leave just the answer. The hint then spares
one more socket, so that there's still something to work out. `--hint` can't be used with `--mark`.

## Marking a class
`--mark` takes the seed and the number of lamps from the foot of the sheet, and a UTF-8 file with a
line for each pupil:

    # Teacher: Ida
    Ana: ADHI
    Ben: a, d, i and j
    Cy: ADHIK
    Dee:
    # Eli: ill

A line that begins with `#` and a space is a note, and is skipped. **Anywhere else, a word such as "ill"
is read as sockets,** so without its `#`, Eli's line would be marked as I and L. That file prints:

    Ana: ADHI is right
    Ben: ADIJ lights 99.13%, misses 3 and 5
    Cy: ADHIK lights it all, but with 5 lamps
    Dee: no answer
    Shop 1, 4 lamps: 1 of 4 right.
    Spot 3, lit by CH: missed by 1
    Spot 5, lit by EFH: missed by 1

A note runs to the next line feed, so a file must end its last line before it's joined to another.
Lines that end in CR alone aren't read as lines.

The numbered spots are the places that are hardest to light: lamps that reach them all light the
whole floor. NOTES.md has the exact rules. These pages go to `--out`, in place of the sheet and key:

- `shop-1-4-lamps-spots.svg` is the teacher's, with every spot, its sockets and how many missed it.
- `shop-1-4-lamps-pupil-2.svg` goes back to the second pupil, for another try. It shows the floor that
  their lamps leave dark, and rings each spot that they missed. Only a pupil who misses a spot gets
  one.

Nothing is deleted, and pages of the same name are replaced, so give each class its own folder. If you
correct the file and mark again, the last lines name the old pages that you shouldn't hand out:

    Out of date: shop-1-4-lamps-pupil-3.svg

## How it works
`rooms` draws up a shop, and `maker` tries sockets in it. For each socket, `light` works out the lit
polygon in exact fractions. `division` cuts the floor along those polygons, into pieces that each
lamp lights wholly or not at all. `cover` tries all 4,096 sets of sockets on the pieces, and `dots`
looks for room for a 3 mm dot in the darkness that the wrong ones leave. `puzzle` rejects a room
that fails any of that, and `sheet` and `key` draw one that passes.

Those dots are the spots. `class_list` reads a class, `marking` marks it, and `spot_map` and `retry`
draw the teacher's page and the pupils'. They share `darkness`, `overlay` and `labels` with the key,
for the dark floor and its dashed lines, the marks on top, and where letters and numbers go.
`hint` chooses the sockets to cross out, going by the spots, and `sheet` draws the crosses.

Before anything is saved, `audit` checks the finished puzzle again from its walls alone, using
`shadows`, `survey`, `disc` and `regions`. `ruler` defines "floor", "lit" and "dark" for the claims,
and `rules` states the puzzle's rules in those words.

## How far to trust it
The proofs are about what the program works out. That the pages and the printed lines show it is
only tested, for every rule here.

**Checked on every run,** by the audit. A puzzle that fails it stops the program with exit code 101,
and no page is saved. For a puzzle that passes, it's proved that:
- The answer lights the whole floor. Every point has a straight line to one of its lamps that passes
  through no wall or shelf.
- Any other set of that size or smaller leaves room for a 3 mm dot that's all on the floor and all
  dark. So does any larger set that doesn't light the whole floor.
- There's such a dot in the tempting answer's dark corner, and at each spot that a pupil is marked as
  missing.
- A pupil who's marked right, or as having too many lamps, lights the whole floor.
- The pieces cover the floor, and each lists just the sockets that light it. So for any lamps, the
  pieces that list none of them are dark, and the rest of the floor is lit.
- The triangles that make up a lamp's polygon hold all of its light, and no shadow or wall.

The proved dot is 2.9998 mm across, to allow for rounding. A "point" is one whose coordinates are
64-bit fractions, and it's "floor" if it's on the grid and an odd number of walls from the street. A
point exactly in line with a wall, or with a lamp and a corner, may count as both lit and dark. That
happens along lines, such as the edge of a shadow, and never over an area.

The search also checks that each puzzle is hard enough, and is proved to return no other kind. Going
by the pieces and their areas, at least five wrong answers of the right size light over 99% of the
floor, and at least two of the answer's sockets light no place that only they can reach.

**Proved,** with no check at run time:
- A puzzle has 12 sockets, and the walls that stop its light are the sides of its outline and shelves.
- If one set of sockets lights every piece with fewer lamps than any other, the search finds it.
- Going by the pieces' areas, no wrong set of the answer's size leaves less dark than the tempting one.
- The spots are the hardest places to light. A set of sockets has one spot if some piece is lit by
  exactly those, and no piece by only some of them. There are no other spots.
- A pupil is marked right exactly when the sockets read for them are the key's. Any other answer is
  empty, or lights everything with more lamps, or misses a spot. The spots that it's said to miss are
  just those that have none of its sockets.
- The hint never chooses a socket of the answer, and always leaves more sockets than there are lamps.
  It chooses just the sockets that "A hint" describes above. The printed line is given the same ones
  as the hint's page.
- The sheet and the hint's page are given the shop and sockets of the key's puzzle, which is the
  audited one. The marks and the pupils' pages come from an audited puzzle too, and a pupil's page is
  given just the spots that this pupil missed.
- No folder is made and no page is saved for a class file that's refused. Marking deletes no file.

**Only tested:**
- That no page for pupils gives the answer away, and that a pupil's page says nothing of another
  pupil. The scripts check every word on those pages.
- That the puzzle is the one that `--seed` and `--lamps` ask for, and that seeds last. test/seeds.py
  pins 36 puzzles.
- That each page is saved under the right name, in the right folder, and that marking names just the
  pages that are out of date. test/marking_again.py tries that in cluttered folders.
- All that's drawn and printed, including the scale that makes the dot 3 mm on paper. test/pages.py
  solves the puzzle again from the saved pictures. test/marks.py and test/hints.py work out the marks
  and the crosses again from the sheet, and test/every_answer.py checks the printed marks of all 4,096
  answers to one puzzle.
- Reading the options and a class file, and that notes and byte-order marks change no mark.
- The order of the spots, the counts of pupils, and that a spot's sockets light all of its dot.
- Which socket the hint spares, that the ordinary sheet has no crosses, and that `--hint` leaves the
  sheet and the key as they are.
- That areas are measured correctly, and that pieces don't overlap or leave the floor. The choice of
  the tempting answer and all percentages rest on that. The scripts work them out again from the sheet.
- That rings and crosses stay clear of text, and sockets readable. A name is shrunk by an estimate of
  its width, which a few very wide symbols could exceed.
- That empty sockets hide at most a third of the darkness in a ring. test/small_patches.py tries the
  smallest patches that have room for the dot.
- That sockets keep their distances and are lettered from left to right, and that a plan off the grid
  is refused.
- That the search ends, and that its puzzle passes the audit. All of 9,000 did, and the slowest took
  6 seconds.
