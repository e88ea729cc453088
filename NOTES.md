# Notes

## Open questions about the spec
- **What happens where the room is too narrow for hooks?** The spec only speaks of short walls. Here
  the line runs plain wherever hooks would meet the far side. Such a plain run isn't a connector.
- **What if a part of the room is one grid step wide?** A line can't go in and come back without
  touching itself, so that room is refused, and the message names the walls.

## Rules that must always hold
1. The border is one closed line, and it never touches itself.
2. No hook is chopped off: each wall holds a whole number of repeats, just as I drew them.
3. The connectors on a wall differ by at most one grid step.
4. A wall that's too short for a hook gets a plain run, and one with room gets all the hooks that fit.
5. The border stays on the floor, and goes along every wall, into every alcove.
6. A corner piece carries the line on from one wall's repeats to the next wall's.
