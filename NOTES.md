# Notes

## Open questions about the spec
- **What happens where the room is too narrow for hooks?** The spec only speaks of short walls. Here
  the line runs plain wherever hooks would meet the far side. Such a plain run isn't a connector.
- **What if a part of the room is one grid step wide?** A line can't go in and come back without
  touching itself, so that room is refused, and the message names the walls.
- **Should two corner pieces be kept where they only just fit?** If the connectors run above the
  repeat's bottom row, each piece asks for a spare square at both ends. So with twist.key, a passage
  10 or 11 steps wide ends in plain bends, though two pieces and a short straight run would fit.
- **May a hook stand in front of another wall's connector?** Here it may not, so in a tight place a
  longer wall's stretched connectors can cost a shorter wall a hook. Allowing it would fit more hooks,
  but the two walls' patterns would interlock.

## Rules that must always hold
1. The border is one closed line, and it never touches itself.
2. No hook is chopped off: each wall holds a whole number of repeats, just as I drew them.
3. The connectors on a wall differ by at most one grid step.
4. A wall that's too short for a hook gets a plain run, and one with room gets all the hooks that fit.
5. The border stays on the floor, and goes along every wall, into every alcove.
6. A corner piece carries the line on from one wall's repeats to the next wall's.

## Other rules
- The line runs through the middles of the floor's grid squares, and the repeat's bottom row is in the
  squares beside the wall. There's no margin.
- The repeat reads left to right on the south wall, whichever way the outline was walked.
- Lines of the outline that go the same way in a row are one wall, as are the last and the first.
- A wall's length is a whole number below 2^31. Memory runs out long before that, at about 50 bytes for
  each step of the line.
- A repeat that's drawn with no connector gets one of a single step.
- There's a connector at each end of a row of hooks too, and those count in rule 3.
- All inside corners have the same piece, and so do all outside corners.
- A corner is a plain bend if its piece would reach into a third wall's band, or into another piece,
  counting any spare squares. The hooks on its walls may then run up to the bend.
- Where two walls' hooks would need the same floor, the longer wall gets it. A row of hooks needs the
  band's whole depth, over its connectors too. Of two equally long walls, the one that's listed first
  gets it, or the one that's listed last if the outline was walked clockwise.
- If narrow places split a wall, each clear stretch gets all the hooks that fit, and the most crowded
  one sets the wall's shortest connector. The longest stretch is filled as far as rule 3 allows, and
  the others use just that connector. What's over goes to the plain run.
- On such a wall, counterclockwise, the first row of hooks keeps to its stretch's start, and so do the
  others before the longest. The rest keep to their ends. Of two that are equally long, the first
  counts as the longest.
- A plain run goes along the wall. Only one that joins two corner pieces stays on the connectors' row.
- `--out` may not name one of the inputs.
