# Notes

## Rules that must always hold
1. The border is one closed line, and it never touches itself.
2. No hook is chopped off: each wall holds a whole number of repeats, just as they were drawn.
3. The connectors on a wall differ by at most one grid step, counting those at the ends of its rows.
4. A wall that's too short for a hook gets a plain run, and one with room gets all the hooks that fit.
5. The border stays on the floor, and goes along every wall, into every alcove that isn't skipped.
6. A corner piece carries the line on from one wall's repeats to the next wall's.
7. No square of the border is nearer to any measured wall than the margin.
8. The marks are true: each hook of a wall's repeats is listed once, just where the picture has it.
9. No square inside the chalk line is under a skipped pilaster, or nearer to one than the margin.

With `--step`, the chalk line is the room in rules 1 to 6 and in the rules of the layout below, and its
sides are the walls. A skipped wall, its two returns and the two walls beyond them count as one straight
wall, but the floor in rule 5 and the walls in rule 7 are still the ones that were measured.

## Other rules

### The files and the options
- A repeat that's drawn with no connector gets one of a single step.
- Lines of the outline that go the same way in a row are one wall, as are the last and the first. The
  wall is known by its first line, whichever part says `skip`.
- `--out` may not name one of the inputs, and a step or a margin above 10^14 is a bad option.
- If the picture can't be saved, no marks are printed.
- The picture paints the floor a quarter of a step over the walls, but only if they're all on grid lines.

### Refusing a room
A room is refused for the first of these that applies.
1. A line can't be read, or its one length is "too long". The first such line decides. Without `--step`
   that's a length of 2^31 or more, and the message names the line. With `--step` it's one above 10^14.
2. With `--step`, the outline is more than 10^14 round, which is "too long" as well.
3. The outline doesn't close, or else it runs into itself.
4. The outline as measured is more than 1,000,000 steps round, which is the usual "too long".
5. A skip can't be carried out. To find the lowest, each is judged with the walls of any that are the
   wrong shape, or that would touch or cross a wall, left as they were measured. In a room that's too
   narrow as well, pilasters are judged by all the squares that would be kept. Without `--step` a pilaster
   is refused even in a passage where none would be kept.
6. The room is too narrow, going by its straight walls. Without `--step` that's a part that's one step
   wide, and the message names both walls. With `--step`, kept squares that meet only at a corner have
   fallen apart, and parts that share just one square are joined by a neck.

### The grid and the chalk line
- The grid is placed by the longest wall with the floor to its north and the longest with the floor to
  its south, or the outermost of equals. Both get the same gap to a grid line on their floor's side, the
  smallest that's at least the margin. Likewise for east and west.
- A square is usable if, grown by the margin on all four sides, it lies within the room. It may touch a
  wall. The kept squares, which the chalk line goes around, are those in a 2 by 2 block of usable ones.
- A side stands off any wall behind it that faces the same way, even one that's past its end by less than
  the margin. It takes the number of the nearest, or the first listed of those.

### The layout
- The repeat's bottom row is in the squares beside the wall. It reads left to right on the south wall,
  whichever way the outline was walked.
- All inside corners have the same piece, and so do all outside corners.
- A wall's band is the strip along it that's as deep as the repeat. A corner is a plain bend if its piece
  would reach into a third wall's band, or into another piece, counting any spare squares. The hooks on
  its walls may then run up to the bend. If the connectors run above the repeat's bottom row, a piece
  needs a spare square at both ends, even where it would just fit without them.
- A row of hooks needs the band's whole depth, over its connectors too. Where two walls' hooks would need
  the same floor, the longer wall gets it. Of two that are equally long, the one with the lower number
  gets it, or the one with the higher if the outline was walked clockwise.
- The line runs plain wherever hooks would meet the far side. A plain run isn't a connector. It goes
  along the wall, unless it joins two corner pieces, and then it stays on the connectors' row.
- If narrow places split a wall, each clear stretch gets all the hooks that fit, and the most crowded one
  sets the wall's shortest connector. The longest stretch, or the first of equals, is filled as far as
  rule 3 allows, and the others use just that connector. What's over goes to the plain run. Going
  counterclockwise, the first row keeps to its stretch's start, and so do the others before the longest.
  The rest keep to their ends.
