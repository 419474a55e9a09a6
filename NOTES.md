# Notes

## Open questions about the spec
- **Which wrong answers must be visibly wrong?** The spec doesn't limit them, so it's all of them:
  any set of sockets, of any size, that doesn't light the whole floor.
- **How small is "an invisible sliver"?** Here, it's darkness that has no room for a dot 3 mm across
  on the puzzle sheet, printed at full size.
- **Which wrong answer is "the most tempting"?** Here, it's the one that has as many lamps as the
  right answer and lights the most floor.

## Rules that must always hold
1. The answer lights the whole floor.
2. No smaller set of the marked sockets does, and no other set of the same size, so a pupil who is
   right always agrees with the key.
3. Light never passes through a wall or a shelf.
4. Every wrong answer leaves a dark patch that's big enough to see.
5. The wrong answer in the key is the most tempting one, and the corner shown dark really is dark.
6. The puzzle sheet and the key show the same shop, and the sheet doesn't give the answer away.

## Other rules that a user would notice
- The sheet says how many lamps the answer has.
- Light that only grazes a corner or runs along a wall isn't stopped. A ray with no width, squeezed
  between two corners, lights nothing.
- If wrong answers tie as the most tempting, the key shows one of them. It draws all the floor that
  this answer leaves dark, and rings one patch that has room for the dot.
- At least two of the answer's sockets light no place that only they can reach, and at least five
  wrong answers of the same size light over 99% of the floor.
- Sockets are at least 24 mm apart and 6 mm from any wall, and are lettered from left to right.
- A seed is a whole number from 0 up. With none, the command picks one below a million. It's in the
  file names and at the foot of each page.
- The `--out` folder is made if it's missing, and may be reached through links. Pages of the same
  name are replaced.
- The exit code is 2 for a wrong option, and 1 if a page can't be saved.
