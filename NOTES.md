# Notes

## Open questions about the spec
- **Should a note that may hold another line be refused?** A note runs to the next line feed, as the
  ticket has it. So if a file ends in a note with no line end, and another is joined to it, that one's
  first pupil is skipped as part of the note. So is the rest of a file whose lines end in CR alone.

## Rules that must always hold
1. The answer lights the whole floor.
2. No smaller set of the marked sockets does, and no other set of the same size, so a pupil who is
   right always agrees with the key.
3. Light never passes through a wall or a shelf.
4. Every wrong answer, of any size, that doesn't light the whole floor leaves a dark patch with room
   for a dot 3 mm across on the sheet. The dot is smaller on the key's smaller plan.
5. The wrong answer in the key is the most tempting one: it has as many lamps as the right answer,
   and lights the most floor. The corner shown dark really is dark.
6. The puzzle sheet and the key show the same shop, and the sheet doesn't give the answer away.
   That goes for the sheet with the hint too, which always leaves more sockets than there are lamps.
7. Seeds last: a seed and a number of lamps always give the puzzle that they give today.
8. A pupil is marked right exactly when their sockets are the key's. Any other answer misses a spot,
   or lights the whole floor with too many lamps. A line with no letters is no answer.
9. What a pupil is told or shown is dark really is dark with their lamps, and the rest is lit.
10. A pupil's page doesn't give the answer away, and says nothing of another pupil.
11. No socket of the answer is ever crossed out.
12. The printed line names just the sockets that the hint's page crosses out.
13. The ordinary sheet and the key are the same with `--hint` as without it.
14. After a marking that succeeds with no warning, each pupil's page of that puzzle in the folder is
    named once, as saved or as out of date, and none has been deleted.
15. Adding a note to a class file, or a byte-order mark to the start of a line, changes no mark and
    no page.

## Other rules that a user would notice
- The sheet says how many lamps the answer has.
- Light that only grazes a corner or runs along a wall isn't stopped. A ray with no width, squeezed
  between two corners, lights nothing.
- If wrong answers tie as the most tempting, the key shows one of them. It draws all the floor that
  this answer leaves dark, and rings one patch that has room for the dot.
- At least two of the answer's sockets light no place that only they can reach, and at least five
  wrong answers of the same size light over 99% of the floor.
- Sockets are at least 24 mm apart and 6 mm from any wall, and are lettered from left to right.
- A seed is a whole number from 0 up. With none, the command picks one below a million. It's in the
  file names and at the foot of each page.
- The `--out` folder is made if it's missing, and may be reached through links. Pages of the same
  name are replaced, and nothing is deleted, not even a pupil's page from an earlier marking.
- The exit code is 2 for a wrong option, and 1 if a page can't be saved. Pages saved before that one
  stay, so a sheet may be left without its key. No answer or marks are printed then.
- An option that takes a value is exit 2 if it's given twice, in either spelling, even with the same
  value. The message names its long form, and nothing is saved. `--hint` may be repeated.

### The hint
- `--hint` saves a third page after the key: the sheet, with the outclassed sockets crossed out and the
  line "You won't need the crossed-out sockets." It shows no spots.
- A socket is outclassed if one other socket lights all the spots that it lights, and at least one
  more. So one that lights no spot is, and two that light the same spots don't outclass each other.
- If only the answer would be left, the hint spares the first socket of the key's tempting mistake
  that isn't in the answer. A hint may leave just one socket besides the answer's.
- After the answer, it prints "The hint crosses out B, C and E." With none, that's "nothing", and the
  page is saved without its new line.
- The crosses are plain in black and white. A socket's letter moves aside for one.
- `--hint` with `--mark` is exit 2, names `--hint` and saves nothing, whatever else is missing.

### Marking
- `--mark` needs `--seed` and `--lamps`, or exits with 2 and names what's missing. It saves no sheet
  or key.
- Each line of the class file has a name, a colon, and letters A to L (or none) in any case or order.
  Spaces of any kind, commas, repeats and the word "and" are ignored among the letters. Names are
  trimmed, and may repeat. Blank lines are skipped, Windows line ends are accepted, and an empty file
  is a class of none.
- A line is a note if, once trimmed, it's `#` alone or begins with `#` and a space of any kind. It's
  skipped like a blank line. `#3: ADIJ` is a pupil named "#3", and no other words are taken as a note.
- "And" is a whole word in any case, so "B AND H" is read, but "BandH" is refused. A name ends at the
  first colon, and can't be empty.
- A class file that isn't UTF-8 is unreadable. Byte-order marks are skipped at the start of any line,
  so files may be joined, if each ends its last line.
- The first line of any other form is exit 2, with "line N", blank lines and notes counted. An
  unreadable file is exit 1, with its name. Neither prints marks or saves anything.
- The class file may be reached through links, but not through one that's inside the `--out` folder
  and leads out of it. That counts as unreadable.
- A set of sockets is scarce if some area is lit by exactly those, and none by only some of them. Each
  has one spot, with room for the dot and lit by exactly those. Spots are numbered from 1, fewest
  sockets first, then alphabetically. An answer misses a spot if it has none of its sockets.
- It prints the pages saved, the teacher's first, then each pupil's mark in the file's order, the
  number right, and the missed spots, most missed first and ties by number. Percentages round down.
- Last, it prints "Out of date:" and the name of each pupil's page of this puzzle that's in the folder
  and that this run didn't save, in order of number. Only the name counts, so a folder or a link may be
  named. It must be one that marking could save: the number is from 1 to 2^63 - 1, with no leading 0.
- If the folder can't be listed, the marks are still printed, with exit 0 and a warning on standard
  error.
- "No answer" misses no spot. Only a pupil who misses one gets a page, which is numbered by their
  place among all the pupils.
- A name is shown as typed, and shrunk to fit its page. A control character other than a tab is
  printed as �, so that a name can't rewrite the marks on a terminal.

### Looks, on the key and the marking pages
- Rings stay clear of text. A socket's letter moves aside for one.
- Empty sockets and their letters are easy to read, also in the dark, where a socket's line turns white.
  Those on one plan are all drawn alike, so that none stands out as part of the answer.
- On the key and the pupils' pages, empty sockets hide at most a third of the darkness in a ring.
- A dashed line runs from a lamp, and stops at the last darkness that it borders.
- In the answer's picture, floor that one far lamp lights is plainly colored.
