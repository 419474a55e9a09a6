# Reviews

## 2027-01-07, of 04f7f84

**No bug found.**

### Tried
- The 15 given cases, and 2,100 puzzles with `--hint` (700 seeds, up to 2^63 - 2). All passed the
  audit, and the slowest took 2 s.
- 900 of those against a separate model that casts rays on the sheet: the answer, the spots, the
  crosses, and the marks and dark floor of seven pupils each. They agreed, but for one probe within
  the picture's rounding of a shadow's edge. 36 also passed pages.py, marks.py and hints.py.
- Rings, numbers and crosses against text, on all 2,100 keys, hints and teacher's pages, and on the
  pupil's page for each lone lamp. None touched. I looked at 13 pages in Chromium, and none on paper.
- Class files with markup, control characters, byte-order marks, odd spaces and line ends, other
  encodings, a 10 MB name or millions of lines. Also files that were cut short, piped in or reached
  through links, and the program's own output.
- Odd options and folders, a link in place of a page, marking twice, and six runs at once.

### For the owner to decide
None of these is a bug by the spec or NOTES.md. The marks are for `--seed 1 --lamps 4`.

1. **Marking a corrected file leaves the old pages.** Mark `Ana: ADHI`, `Ben: ADIJ`, `Cy: BDHI`.
   Correct Cy to `ADHI`, and mark again. It prints that Cy is right, but Cy's "Try Again" page is still
   in the folder, with no warning. If Ben's line moves too, he has two pages. README.md advises a
   folder for each class, which doesn't help here. Should the run name the pages that are out of date?
2. **A note that's spelled with A to L is marked as an answer.** `Dee: ill` prints "Dee: IL lights
   80.76%", and Dee gets a page that says "You chose I and L". So it goes with `idk`. Headings such as
   `Teacher: Ida` and `Date:` count as pupils in "0 of 5 right", and shift the pages' numbers.
3. **The hint often leaves very little to work out.** In 876 of the 2,100 puzzles, just one socket is
   left besides the answer's: 28% of those with 3 lamps, 40% with 4 and 57% with 5. Shop 1 with 3 lamps
   leaves A, B, H and K, so a blind guess is right one time in four. This bears on the open question
   in NOTES.md. The sparing that it describes happened in 123 of 900 puzzles.

The other named gaps are as described, and unlikely to hurt. A name of 25 `‱` runs off the page. A
class file behind a link that leads out of `--out` is refused. So is `--out new/../other`, with exit 1,
if `new` doesn't exist.

## 2027-01-07, of e296ae9

**No bug found.** This review looked where the one above didn't.

### Tried
- 24,000 more puzzles with `--hint`, from the release build: 8,000 random seeds, with 3, 4 and 5 lamps.
  All passed the audit, no two share a shop, and the slowest took 2.4 s. The drawn crosses always
  matched the printed line, and spared the answer. Six hints had nothing to cross out.
- Whether the layout gives the answer away. Picking the sockets nearest to, or farthest from, the
  walls, the center or each other solves under 1% of them.
- 1,696 pupils' pages in 222 puzzles, with near misses and random answers. All passed marks.py's checks.
- All five kinds of page, printed to PDF in Chromium on A4 and US Letter. Each fits one page, at true
  scale. I looked at six pages, four of them in gray, and none on paper.
- A file-size limit reached in mid-page, 40 runs killed while saving, and a pipe or a folder in a page's
  place. None left a broken page. Both builds, one core and an empty environment give the same pages.
- Odd seeds and file names, joined class files, spreadsheet exports, and names with right-to-left or
  invisible characters.

### For the owner to decide
Neither is a bug by the spec or NOTES.md.

1. **A second `--mark` silently replaces the first.** With `--seed 1 --lamps 4 --mark 7a.txt --mark
   7b.txt`, only 7b is marked, with exit 0 and no warning, even if 7a.txt doesn't exist. By contrast,
   `--mark 7a.txt 7b.txt` is refused with exit 2. Should the repeated option be refused too?
2. **Rarely, a socket hides much of the key's dark corner.** In `--seed 730735 --lamps 4`, the empty
   socket D stands in the ringed patch. Only 2.6 mm² of darkness shows, which is hard to make out in
   black and white. That was the least of 1,437 keys measured in pixels, among them all that have a
   socket near the ring's center. Next is shop 271603 with 3 lamps, at 3.2 mm².
