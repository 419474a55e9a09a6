# Notes

## Rules that must always hold
1. The answer lights the whole floor.
2. No smaller set of the marked sockets does, and no other set of the same size. So a pupil is marked
   right exactly when their sockets are the key's. Any other answer misses a spot, or lights the whole
   floor with too many lamps. A line with no letters is no answer.
3. Light never passes through a wall or a shelf.
4. Every wrong answer, of any size, that doesn't light the whole floor leaves a dark patch with room
   for a dot 3 mm across on the sheet. The dot is smaller on the key's smaller plan.
5. What the key, a mark or a pupil's page gives as dark really is dark with those lamps, and the rest
   of the floor is lit.
6. The wrong answer in the key is the most tempting one: it has as many lamps as the right answer,
   and lights the most floor.
7. The sheet and the key show the same shop. No page for pupils gives the answer away, and a
   pupil's own page says nothing of another pupil.
8. The hint never crosses out a socket of the answer, and always leaves more sockets than there are
   lamps. The printed line names just the sockets that its page crosses out, and the sheet and the key
   are the same with `--hint` as without it.
9. Seeds last: a seed and a number of lamps always give the puzzle that they give today.
10. Nothing is deleted. After a marking that succeeds with no warning, each pupil's page of that puzzle
    in the folder is named once, as saved or as out of date.
11. Adding a note to a class file, or a byte-order mark to the start of a line, changes no mark and
    no page.

## Other rules that a user would notice
These are the ones that neither SPEC.md nor README.md gives.

### The puzzle
- Light that only grazes a corner or runs along a wall isn't stopped. A ray with no width, squeezed
  between two corners, lights nothing.
- At least two of the answer's sockets light no place that only they can reach, and at least five
  wrong answers of the same size light over 99% of the floor.
- Sockets are at least 24 mm apart and 6 mm from any wall, and are lettered from left to right.
- The sheet says how many lamps the answer has.
- If wrong answers tie as the most tempting, the key shows one of them. It draws all the floor that
  this answer leaves dark, and rings one patch that has room for the dot.

### Options, folders and exit codes
- A seed is a whole number from 0 up. With none, the command picks one below a million. It's at the
  foot of each page.
- A wrong option is exit 2, and nothing is saved. The message names the long form of an option that's
  given twice, in either spelling and even with the same value. It names what `--mark` is missing, but
  for `--hint` with `--mark` it names `--hint`, whatever else is missing.
- The `--out` folder is made if it's missing, and may be reached through links. So may the class file,
  but not through one that's inside the `--out` folder and leads out of it. That counts as unreadable.
- A page that can't be saved is exit 1, and no answer or marks are printed. Pages saved before that one
  stay, so a sheet may be left without its key.
- A class file's first line of the wrong form is exit 2, with "line N", blank lines and notes counted.
  A file that's unreadable or isn't UTF-8 is exit 1, with its name. Neither prints marks or saves
  anything.
- If the folder can't be listed, the marks are still printed, with exit 0 and a warning on standard
  error.

### The hint
- Its page is saved after the key. It's the sheet, with the crosses and the line "You won't need the
  crossed-out sockets." It shows no spots.
- Any other socket with a spot rules out one that lights none, but two that light the same spots don't
  rule each other out. With none to cross out, the printed line says "nothing", and the page lacks its
  extra line.
- The socket that's spared is the first of the key's tempting mistake that isn't in the answer. A hint
  may leave just one socket besides the answer's.

### The class file
- A name ends at the first colon, is trimmed and can't be empty. Names may repeat.
- The letters are A to L, in any case or order. Spaces of any kind, commas, repeats and the word "and"
  are ignored among them. "And" is a whole word in any case, so "B AND H" is read, but "BandH" is
  refused.
- A line is a note if, once trimmed, it's `#` alone or begins with `#` and a space of any kind. So
  `#3: ADIJ` is a pupil named "#3". A note is never refused, whatever it holds.
- Blank lines are skipped, Windows line ends are accepted, and an empty file is a class of none.

### The marks
- A set of sockets is scarce if some area is lit by exactly those, and none by only some of them. Each
  has one spot, with room for the dot and lit by exactly those. Spots are numbered from 1, fewest
  sockets first, then alphabetically.
- An answer misses a spot if it has none of its sockets, but "no answer" misses none.
- Marks are in the file's order, and percentages round down. The missed spots are listed with the most
  missed first, and ties go by number.
- A pupil's page is numbered by their place among all the pupils.
- Pages that are out of date are listed in order of number. Only the name counts, so a folder or a link
  may be listed. It must be one that marking could save: the number is from 1 to 2^63 - 1, with no
  leading 0.
- A name is shown as typed, and shrunk to fit its page. A control character other than a tab is
  printed as �, so that a name can't rewrite the marks on a terminal.

### Looks
- Rings and the hint's crosses stay clear of text, and a socket's letter moves aside for one. The
  crosses are plain in black and white.
- Empty sockets and their letters are easy to read, also in the dark, where a socket's line turns white.
  Those on one plan are all drawn alike, so that none stands out as part of the answer.
- On the key and the pupils' pages, empty sockets hide at most a third of the darkness in a ring.
- A dashed line runs from a lamp, and stops at the last darkness that it borders.
- In the answer's picture, floor that one far lamp lights is plainly colored.
