# Notes

## Open questions about the spec
- **Should a wall that's split by a narrow place give up a full row for more hooks?** Its shorter
  stretches copy the longest one's connectors, so one may stay plain though a hook would fit as it
  was drawn. With spiral.key, stretches of 10 and 9 steps get one hook between them, whose connectors
  are 3 steps long. With connectors of 2 and 3 steps, each could have one, as rule 4 would suggest.
- **What happens where the room is too narrow for hooks?** The spec only speaks of short walls. Here
  the line runs plain wherever hooks would meet the far side. Such a plain run isn't a connector.
- **What if a part of the room is one grid step wide?** A line can't go in and come back without
  touching itself, so that room is refused, and the message names the walls.

## Rules that must always hold
1. The border is one closed line, and it never touches itself.
2. No hook is chopped off: each wall holds a whole number of repeats, just as I drew them.
3. The connectors on a wall differ by at most one grid step.
4. A wall that's too short for a hook gets a plain run, and one with room gets all the hooks that fit.
5. The border stays on the floor, and goes along every wall, into every alcove.
6. A corner piece carries the line on from one wall's repeats to the next wall's.

## Other rules
- The line runs through the middles of the floor's grid squares, and the repeat's bottom row is in the
  squares beside the wall. There's no margin.
- The repeat reads left to right on the south wall, whichever way the outline was walked.
- Lines of the outline that go the same way in a row are one wall, as are the last and the first.
- A wall's length is a whole number below 2^31. Memory runs out long before that, at about 50 bytes for
  each step of the line.
- A repeat that's drawn with no connector gets one of a single step.
- There's a connector at each end of a row of hooks too, and those count in rule 3.
- All inside corners have the same piece, and so do all outside corners.
- A corner is a plain bend if its piece would reach into a third wall's band, or into another piece.
  The hooks on its walls may then run up to the bend.
- Where two walls' hooks would need the same floor, the longer wall gets it. A row of hooks needs the
  band's whole depth, over its connectors too.
- If a narrow place splits a wall, its longest clear stretch is filled from end to end. The others
  copy that stretch's shortest connector, keep to their far ends, and leave what's over to the plain
  run. Of two that are equally long, the first one counterclockwise counts as the longest.
- A plain run goes along the wall. Only one that joins two corner pieces stays on the connectors' row.
- `--out` may not name one of the inputs.
