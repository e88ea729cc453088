# Greek Key Corners

Runs an unbroken key border around a square-cornered room, and draws it as SVG. It searches for
inside and outside corner pieces that look like your repeat, fits whole repeats between them, and
spreads the leftover length among the connectors.

    stet build
    tmp/main examples/spiral.key examples/hall.room -o tmp/hall.svg

Without `-o`, it prints the picture. Either way, it lists each wall's repeats and connectors on
standard error, by the wall's line in the outline. It exits with 1 for a mistake in the repeat or the
room, 2 for a wrong option or a file that it can't use, and 3 if it can't write the picture.

## The repeat
Draw one line with `+`, `-` and `|`, from the left edge to the same row on the right edge. Grid points
are two characters apart, across and down, and the wall is below the drawing.

    +-------+
    |       |
    | +---+ |
    | |   | |
    | | +-+ |
    | | |   |
    | | +---+
    | |
    + +-------+

The straight piece that leads in or out is the *connector*, which may be stretched. The rest is the
*hook*, which never is. Dots count as spaces. There are more repeats in examples/.

## The room
Walk around it in either direction, and give each wall's heading and its length in grid steps. If you
paint on a 5 cm grid, a wall of 3 m is 60 steps. In both files, `#` starts a comment.

    east 60
    north 30
    west 20  # an L-shaped room
    north 15
    west 40
    south 45

## How sure it is
**Checked on every run:** the border is one closed line that never touches itself. The check is proved
to accept just such lines, and nothing is drawn without it. That the layout always passes is tested.

**Proved,** of the arithmetic that spaces a wall:
- Each row of hooks is filled exactly by whole hooks and their connectors.
- All the connectors on a wall differ by at most one grid step.
- In the wall's longest clear stretch, one more hook wouldn't fit, and no connector beside a hook is
  shorter than you drew it. If no hook fits, the stretch is one plain run.

**Only tested:** finding the clear stretches, and that the line follows that spacing, stays on the
floor, passes every wall and joins its corner pieces. Those are tried on random repeats in random
rooms. Reading the files, the schedule and the SVG are tested on examples. The corner search keeps
only its most promising paths, so it may miss the closest likeness.
