# Notes

## Open questions about the spec
None.

## Rules that must always hold
1. The border is one closed line, and it never touches itself.
2. No hook is chopped off: each wall holds a whole number of repeats, just as I drew them.
3. The connectors on a wall differ by at most one grid step.
4. A wall that's too short for a hook gets a plain run, and one with room gets all the hooks that fit.
5. The border stays on the floor, and goes along every wall, into every alcove that isn't skipped.
6. A corner piece carries the line on from one wall's repeats to the next wall's.
7. No square of the border is nearer to any measured wall than the margin.
8. The marks are true: each hook of a wall's repeats is listed once, just where the picture has it.
9. No square inside the chalk line is under a skipped pilaster, or nearer to one than the margin.

With `--step`, the chalk line is the room in rules 1 to 6 and in the rules of the layout below, and its
sides are the walls. A skipped wall, its two returns and the two walls beyond them count as one straight
wall, but the floor in rule 5 and the walls in rule 7 are still the ones that were measured.

## Other rules
- The line runs through the middles of the floor's grid squares, and the repeat's bottom row is in the
  squares beside the wall.
- The repeat reads left to right on the south wall, whichever way the outline was walked.
- Lines of the outline that go the same way in a row are one wall, as are the last and the first.
- Without `--step`, a length of 2^31 or more is a mistake in its line. That's "too long" too, but it names
  the line, and doesn't wait to see whether the outline closes.
- Without `--step`, a room with a part that's one step wide is refused, and the message names the walls.
- The line runs plain wherever hooks would meet the far side. Such a plain run isn't a connector.
- A repeat that's drawn with no connector gets one of a single step.
- There's a connector at each end of a row of hooks too, and those count in rule 3.
- All inside corners have the same piece, and so do all outside corners.
- A corner is a plain bend if its piece would reach into a third wall's band, or into another piece,
  counting any spare squares. The hooks on its walls may then run up to the bend. If the connectors run
  above the repeat's bottom row, a piece needs a spare square at both ends, even where it would just fit
  without them.
- Where two walls' hooks would need the same floor, the longer wall gets it. A row of hooks needs the
  band's whole depth, over its connectors too. Of two equally long walls, the one that's listed first
  gets it, or the one that's listed last if the outline was walked clockwise.
- If narrow places split a wall, each clear stretch gets all the hooks that fit, and the most crowded
  one sets the wall's shortest connector. The longest stretch is filled as far as rule 3 allows, and
  the others use just that connector. What's over goes to the plain run.
- On such a wall, counterclockwise, the first row of hooks keeps to its stretch's start, and so do the
  others before the longest. The rest keep to their ends. Of two that are equally long, the first
  counts as the longest.
- A plain run goes along the wall. Only one that joins two corner pieces stays on the connectors' row.
- `--out` may not name one of the inputs.
- The grid is placed by the longest wall with the floor to its north and the longest with the floor to
  its south, or the outermost of equals. Both get the same gap to a grid line on their floor's side, the
  smallest that's at least the margin. Likewise for east and west.
- A square is usable if, grown by the margin on all four sides, it lies within the room. It may touch a
  wall. The chalk line goes around the usable squares that are in a 2 by 2 block of usable squares.
- Parts of the chalk line that meet only at a corner, or share only one square, are "too narrow". Those
  that meet at a corner are separate pieces, and those that share a square are one piece with a neck.
- A side stands off a wall that faces the same way, even one that's past its end by less than the margin.
  So a shallow post in a corner may give its number to the side that runs along the main wall.
- A side takes the number of the nearest wall that it stands off, or the first listed of those. Between
  equally long sides, those numbers say which is listed first.
- An outline that doesn't close, or runs into itself, is reported as that, even if it's also more than
  1,000,000 steps round.
- A step or a margin above 10^14 is a bad option, and an outline that's more than that round is "too long".
- "Too long" goes by the outline as measured, and is reported before "can't skip". Whether a room is too
  narrow goes by its straight walls, and is reported only if every skip can be carried out.
- If a room is too narrow as well, its pilasters are judged by the squares that would be kept, in all of
  its pieces. Without `--step` a pilaster is always refused, even in a passage where none would be kept.
- A skip can't be carried out if the straight wall would touch or cross another wall on its way past.
- A skipped wall that was measured in parts is known by its first line, whichever part says `skip`.
- To find the lowest skip that can't be carried out, the others are judged with the walls of any that are
  the wrong shape, or that would run into a wall, left as they were measured.
- With `--marks`, the schedule still goes to standard error. If the picture can't be saved, no marks are
  printed.
- The picture paints the floor a quarter of a step over the walls, but only if they're all on grid lines.
