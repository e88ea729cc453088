# Greek Key Corners

Runs an unbroken key border around a square-cornered room, and draws it as SVG. It searches for
inside and outside corner pieces that look like your repeat, fits whole repeats between them, and
spreads the leftover length among the connectors.

    stet build
    tmp/main examples/spiral.key examples/hall.room -o tmp/hall.svg

Without `-o`, it prints the picture. Either way, it lists each wall's repeats and connectors on
standard error, by the wall's line in the outline. It exits with 1 for a mistake in the repeat or the
room, 2 for a wrong option or a file that it can't use, and 3 if it can't write the picture.

## The repeat
Draw one line with `+`, `-` and `|`, from the left edge to the same row on the right edge. Grid points
are two characters apart, across and down, and the wall is below the drawing.

    +-------+
    |       |
    | +---+ |
    | |   | |
    | | +-+ |
    | | |   |
    | | +---+
    | |
    + +-------+

The straight piece that leads in or out is the *connector*, which may be stretched. The rest is the
*hook*, which never is. Dots count as spaces. There are more repeats in examples/.

## The room
Walk around it in either direction, and give each wall's heading and its length in grid steps. If you
paint on a 5 cm grid, a wall of 3 m is 60 steps. In both files, `#` starts a comment.

    east 60
    north 30
    west 20  # an L-shaped room
    north 15
    west 40
    south 45

## How sure it is
**Checked on every run:** the border is one closed line that never touches itself. The check is proved
to accept just such lines, and nothing is drawn without it. That the layout always passes is tested.

**Proved,** of the plan for each wall, for any room and repeat:
- Each row is filled exactly by whole hooks and their connectors. A wall's rows lie between its
  corners, and don't overlap.
- All the connectors on a wall differ by at most one grid step, and none beside a hook is shorter
  than the one that was read from your drawing.
- The strip that a wall's hooks stand in never reaches the squares beside another wall, or the strip
  of that wall's hooks.
- Every wall is in the plan, and the two walls at a corner agree on its piece, which is the one for
  that kind of corner.

**Proved,** of the rows that are worked out for a wall, given the list of what stands in its way.
Making that list, and putting every wall's rows in the plan, are only tested.
- No clear stretch is missed, and no hook stands in a column that's on the list.
- Every clear stretch gets all the hooks that fit as you drew them.
- If a hook fits in the longest, its row fills it from end to end, unless that would put the wall's
  connectors two steps apart. That can only happen on a wall that's split by a narrow place.

**Proved,** of the line: the turns that the picture is drawn through leave out only points that lie
midway on a straight stroke. Writing them as SVG is only tested.

The proofs are about runs that finish. That every run does is only tested.

**Only tested:** reading the two files, which corners get pieces, the pieces' paths, that the line
follows the plan and stays on the floor, the SVG and the schedule.
- Random repeats and rooms are made without the program's readers, which have to accept each good
  one and read it as it was meant. So it is with every line on a grid of 4 by 4 points, and every
  room within 4 by 4 squares. The bad ones among those have to be refused.
- Each picture is read back, with its transform, and its line is measured against its own floor and
  the outline. src/survey.tests then works out square by square which corner pieces and hooks had
  room, and holds both the line and the schedule to that. It does so in tight rooms too.
- The random repeats are at most 6 steps wide and 4 high. For larger repeats, and for thousands of
  walls, test/large.py checks only that the line is closed, apart and on the floor, and that the
  schedule has its length and a piece at every corner.

The corner search keeps only its most promising paths, so it may miss the closest likeness. How its
pieces look is tested on one repeat. It takes under a second for a repeat that's up to 20 steps high,
but can take a minute for one of 200.
