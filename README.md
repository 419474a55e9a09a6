# Light the Whole Shop

This program makes a ruler puzzle about straight lines and shadows, for a geometry class. An oddly
shaped shop has a dozen lamp sockets, and the pupils work out which few of them light every corner of
the floor. Build it once with `stet release -o out/light-the-shop`, and then make a puzzle:

    $ out/light-the-shop --seed 1 --lamps 4
    Saved shop-1-4-lamps-puzzle.svg
    Saved shop-1-4-lamps-key.svg
    Shop 1, 4 lamps: the answer is A, D, H and I.

The first page is the pupil's sheet, with the plan and sockets A to L. The second is the key, which
shows the answer and shades what each socket reaches. It also rings the dark corner left by the most
tempting wrong answer, and draws the ruler lines that explain it. Both fit A4 or US Letter. Print them
at 100%.

`--lamps` may be 3, 4 or 5, and is 4 if you leave it out. Leave out `--seed` to get a new shop. A seed
and a number of lamps will always give the same puzzle, so an old sheet can still be marked. `--out
monday` saves the pages in the folder `monday`, and any pages of the same name are replaced. An option
that takes a value may be given only once. A run takes up to a few seconds.

## A hint
`--hint` also saves an easier sheet of the same shop. The whole class shares one key, and is marked
alike.

    $ out/light-the-shop --seed 1 --lamps 4 --hint
    Saved shop-1-4-lamps-puzzle.svg
    Saved shop-1-4-lamps-key.svg
    Saved shop-1-4-lamps-hint.svg
    Shop 1, 4 lamps: the answer is A, D, H and I.
    The hint crosses out B, C, E, G, J and L.

A socket is crossed out if one other socket lights all the spots (see below) that it lights, and at
least one more. In about one puzzle in nine, that would leave just the answer. The hint then spares
one more socket, so that there's still something to work out. `--hint` can't be used with `--mark`.

## Marking a class
Write a UTF-8 file with a line for each pupil. Then give it to `--mark`, with the seed and the number
of lamps from the foot of the sheet:

    $ cat > class.txt <<END
    # Teacher: Ida
    Ana: ADHI
    Ben: a, d, i and j
    Cy: ADHIK
    Dee:
    # Eli: ill
    END
    $ out/light-the-shop --seed 1 --lamps 4 --mark class.txt
    Saved shop-1-4-lamps-spots.svg
    Saved shop-1-4-lamps-pupil-2.svg
    Ana: ADHI is right
    Ben: ADIJ lights 99.13%, misses 3 and 5
    Cy: ADHIK lights it all, but with 5 lamps
    Dee: no answer
    Shop 1, 4 lamps: 1 of 4 right.
    Spot 3, lit by CH: missed by 1
    Spot 5, lit by EFH: missed by 1

The numbered spots are the places that are hardest to light: lamps that reach them all light the
whole floor. Marking saves these pages, and no sheet or key:

- `shop-1-4-lamps-spots.svg` is the teacher's, with every spot, its sockets and how many missed it.
- `shop-1-4-lamps-pupil-2.svg` goes back to the second pupil, for another try. It shows the floor that
  their lamps leave dark, and rings each spot that they missed. Only a pupil who misses a spot gets
  one.

A line that begins with `#` and a space is a note, and is skipped. **Anywhere else, a word such as "ill"
is read as sockets,** so without its `#`, Eli's line would be marked as I and L. A note runs to the
next line feed, so a file must end its last line before it's joined to another. Lines that end in CR
alone aren't read as lines. NOTES.md has the exact rules.

Give each class its own folder. If you correct the file and mark again, the last lines name the old
pages that you shouldn't hand out, as in "Out of date: shop-1-4-lamps-pupil-3.svg".

## How far to trust it
**The key's answer is checked on every run.** Before any page is saved, an audit checks the puzzle
again from its walls alone, and stops with exit code 101 if it finds a fault. For a puzzle that passes,
it's proved that:
- The answer lights the whole floor, and no light passes through a wall or a shelf.
- Any other set of that size or smaller leaves a dark patch of floor with room for a 3 mm dot. So does
  any larger set that doesn't light the whole floor.
- There's such a patch at the key's dark corner, and at each spot that a pupil is marked as missing.
- A pupil who's marked right, or as having too many lamps, lights the whole floor.

The proved dot is 2.9998 mm across, to allow for rounding, and a point exactly in line with a wall, or
with a lamp and a corner, may count as both lit and dark. The search also checks that each puzzle is as
hard as NOTES.md says.

**These are proved, with no check at run time:**
- A pupil is marked right exactly when the sockets read for them are the key's.
- The hint never chooses a socket of the answer, and always leaves more sockets than there are lamps.
- Going by the measured areas, no wrong answer of the right size lights more than the tempting one.
- Marking deletes no file, and saves nothing for a class file that's refused.

**These are only tested:**
- The pages and the printed lines show what the program worked out, at the right scale and legibly. No
  page for pupils gives the answer away, or says anything of another pupil.
- Areas are measured correctly. The percentages, the hardness and the tempting answer rest on that.
- The options and the class file are read correctly, pages get the right names and folder, and the
  right ones are named as out of date.
- Seeds last, and the search ends with a puzzle that passes the audit. All of 9,000 did.

src/rules.stet says where each rule of NOTES.md is claimed, and `stet prove --list-claims` lists every
claim. To run all the checks, run `stet prove --thorough` and `stet test --thorough --scripts`.

## How the code is laid out
`main` reads the options, and runs one of two jobs, `set_puzzle` or `mark_class`. Each names its puzzle
by a `puzzle_id`, saves pages through `page_folder`, and leaves errors and warnings to `messages`.

`rooms` draws up a `shop`, and `maker` tries sockets in it. For each socket, `light` works out the lit
polygon in exact fractions. `division` cuts the floor along those polygons, into pieces that each
lamp lights wholly or not at all. `cover` tries all 4,096 sets of sockets on the pieces, and `dots`
finds the spots, where a 3 mm dot fits in the darkness that the wrong ones leave. `puzzle` rejects a
room that fails any of that. `hint` chooses the sockets to cross out, `class_list` reads a class, and
`marking` marks it.

`audit` checks the finished puzzle, using `shadows`, `survey`, `disc` and `regions`. `ruler` defines
"floor", "lit" and "dark" for the claims, and `rules` states the puzzle's rules in those words.

`sheet`, `key`, `spot_map` and `retry` each draw one kind of page. They share `drawing` for the page
and the plan, `socket_marks` for the sockets, `darkness` for the dark floor, `overlay` for the rings
and numbers on top, and `labels` for where letters and numbers go.

The tests in src/ share the shops in samples.tests. The scripts in test/ run the built program, and
most of them solve its puzzles again from the saved sheet, with the helpers in test/support/.
