# Greek Key Corners

Runs an unbroken key border around a square-cornered room, and draws it as SVG. It searches for
inside and outside corner pieces that look like your repeat, fits whole repeats between them, and
spreads the leftover length among the connectors.

    stet build
    tmp/main examples/spiral.key examples/hall.room -o tmp/hall.svg

Without `-o`, it prints the picture. Either way, it prints the *schedule* on standard error, which lists
each wall's repeats and connectors by the wall's line in the outline. It exits with 1 for a mistake in
the repeat or the room, 2 for a wrong option or a file that it can't use, and 3 if it can't write the
picture or the marks.

## The repeat
Draw one line with `+`, `-` and `|`, from the left edge to the same row on the right edge. Grid points
are two characters apart, across and down, and the wall is below the drawing.

    +-------+
    |       |
    | +---+ |
    | |   | |
    | | +-+ |
    | | |   |
    | | +---+
    | |
    + +-------+

The *hook* is all that's drawn from the first column with an upright stroke to the last, and is never
stretched. The *connector* is just what sticks out past those columns, at the two ends together, and may
be stretched. So this spiral's bottom stroke is 4 steps long, but 3 of those are part of the hook, and
its connector is 1 step. Dots count as spaces. There are more repeats in examples/.

## The room
Walk around it in either direction, and give each wall's heading and its length in grid steps. If you
paint on a 5 cm grid, a wall of 3 m is 60 steps. In both files, `#` starts a comment. With or without
`--step`, an outline that's more than 1,000,000 steps round is refused as too long, since its units are
probably mixed.

    east 60
    north 30
    west 20  # an L-shaped room
    north 15
    west 40
    south 45

## The schedule
The line runs through the middles of the grid's squares. A connector in the schedule is measured along
the wall, from the middle of one hook's last column of squares to the middle of the next hook's first.
It leaves out any of the straight stroke that lies within a hook's columns. So hooks with a connector of
1 step stand in neighboring columns, and each further step puts one column between them.

A row of hooks has a connector at each end too, which is measured the same way, to the corner piece's
nearest column. If the row doesn't end at a piece, it runs to the middle of the square where the line
bends or the plain run begins. `plain` counts the steps along the wall that are in no row or piece.

With the spiral, each wall of a square of 30 gets:

    line  length  repeats  plain  corner pieces  connectors
       1      30        4      0              2  5 of 1 step

The spiral's hook covers 5 columns, and so does its corner piece. The wall's 30 columns hold a piece,
four hooks and another piece, with no column between them, and the five joins are the five connectors.
So the hooks begin 5, 10, 15 and 20 steps from the corner.

The schedule doesn't say how wide a corner piece is, or where the longer connectors go if there are two
lengths. For that, `--marks` says where each hook begins:

    line 1: east 30, gap 0, hooks at 5 10 15 20

## Measuring with a tape
With `--step S`, the outline's lengths are in any unit you like, and S is the side of a grid square in
that unit. `--margin M` keeps the border's squares at least that far from every wall. These numbers may
have three decimals, as in `0.125`, and are worked with exactly.

One grid covers the room, with equal gaps at the longest walls that face opposite ways. The *chalk line*
goes around the squares that keep the margin, and passes by any recess that two of them don't fit across.
The border follows the chalk line's *sides*, and each takes the line number of the wall that it stands
off. The schedule lists the sides, in steps. The picture shows the measured walls, and its unit is still
one step.

If the chalk line would fall apart or narrow to one step, the room is refused as too narrow. If it falls
apart, the message names the lowest line that a side would take on any piece but the largest. The largest
has the most squares, and of equals, the lowest line. If it's one piece that narrows, the message names a
wall at the neck. If there's nothing for it to go around, no line is named.

## Running past a doorway
End a line with `skip` to carry the border straight past a door reveal or a pilaster, with or without
`--step`.

    east 1012
    south 115
    east 826 skip  # the door
    north 115
    east 2694

The skipped wall has to lie between two *returns*, which are equally long and head opposite ways, and
the walls beyond those have to head its way. None of these four may be skipped too. The five then count
as one straight wall, here `east 4532`, which may run past more skips. It takes the lowest line number of
its walls that are neither skipped nor returns, and in the marks the others say "no side". The picture
still shows every wall. If a wall was measured in parts, `skip` on any part skips all of it.

A skip that can't be carried out exits with 1, and "can't skip" gives the lowest such wall's line and the
reason. That includes a straight wall that would run into another, and two doorways that share a return
in a corner. Whatever the repeat, it also includes a pilaster that stands on any square inside the chalk
line, or is nearer to one than the margin. With a gap of 115 and a margin of 100, a pilaster may jut out
by 15. Without `--step` there's no gap, so no pilaster can be skipped.

## The marks
`--marks` prints where each hook begins, in place of the picture, which `-o` still saves.

    tmp/main examples/spiral.key examples/study.room --step 40 --margin 100 --marks

    line 2: east 2200, gap 115, hooks at 200 400 600 800 1000 1200 1400 1600 1800
    line 3: no side
    ...

Each wall's line gives its side's heading as you walked it, its length, and its distance from the wall.
Measure along the side, from the end that you reached first, to the near edge of the hook's nearest
square. Corner pieces aren't listed. Without `--step`, the straight walls are the sides, and all is in
steps.

## How sure it is
**Checked on every run,** before anything is drawn or listed. Each check is proved to find just what
breaks its rule.
- The border is one closed line that never touches itself. That it always passes is only tested.
- With `--step`, no square of the border is nearer to a measured wall than the margin. That it always
  passes is only tested, and so are reading the walls and moving them onto the grid.
- With `--step`, no square inside the chalk line is under a skipped pilaster, or nearer to one than the
  margin. Finding those squares and the pilasters is only tested, and so is that every pilaster is
  refused without `--step`.

**Proved, of the plan.** The program first plans each wall's corner pieces and its *rows* of hooks, and
then draws the line. That the line follows the plan is only tested. A wall here is one that the border
follows: a straight wall past any skips, or with `--step` a side of the chalk line.
- Every wall is in the plan. If a corner has a piece, it's the one for that kind of corner, and both
  walls agree on it.
- Each row is filled exactly by whole hooks and their connectors. A wall's rows lie between its corners,
  and don't overlap.
- A wall's connectors differ by at most one grid step, and none beside a hook is shorter than you drew
  it. Where there's no row the line runs plain, and that doesn't count as a connector.
- A wall's hooks keep off the squares beside every other wall, and off that wall's hooks.

**Proved, of how many hooks a wall gets,** given the list of what stands in its way, such as a far wall
or a corner piece. Making that list, and putting every wall's rows in the plan, are only tested.
- No hook stands where something on the list is in the way.
- Every clear stretch between the corner pieces gets all the hooks that fit, with a connector at each end.
- If a hook fits in the longest stretch, its row fills it from end to end. The exception is a wall with
  several stretches, where that would put its connectors two steps apart.

**Proved, of the grid, the marks and the picture:**
- The two facing walls that place the grid get the same gap to a grid line, the smallest that's at least
  the margin. Choosing those walls is only tested, and so is that lengths have three decimals at most,
  which the proof relies on.
- Each row gives one mark for each of its hooks, at that hook's place in the plan. The rest of `--marks`
  is only tested: gathering a wall's rows, measuring from the other end, the units, the lengths and gaps
  that it prints, and that the picture agrees.
- The picture's strokes run from turn to turn of the checked line, and cut no corner.

The proofs are about runs that finish. That every run does is only tested.

**Only tested:** reading the two files, the straight walls and the other reasons for "can't skip", the
chalk line and its numbers, which corners get pieces, the pieces' paths, that the line stays on the
floor, writing the SVG, and the schedule.
- Random repeats and rooms are made without the program's readers, which have to accept each good
  one and read it as it was meant. So it is with every line on a grid of 4 by 4 points, and every
  room within 4 by 4 squares. The bad ones among those have to be refused.
- Each picture is read back, with its transform, and its line is measured against its own floor and
  the outline. src/survey.tests then works out square by square which corner pieces and hooks had
  room, and holds the line, the schedule and the marks to that. It does so in tight rooms too.
- src/taped.tests works out the grid and the chalk line of random measured rooms, square by square,
  with margins of up to two steps. The picture, the schedule and the marks are held to that, and so is
  the line that "too narrow" names.
- src/doorways.tests skips walls of random rooms. Each has to get the border, the schedule and the marks
  of its straight room, unless a square that it keeps is off the measured floor or breaks the margin.
  A refusal has to name the lowest skip that fails.
- The random repeats are at most 6 steps wide and 4 high. For larger repeats, and for thousands of
  walls, test/large.py checks only that the line is closed, apart and on the floor, and that the
  schedule has its length and a piece at every corner, and as many repeats as the marks. It also tries
  rooms that are a million steps round, with and without `--step`, and one with over 5,000 skips.

## Limits
The corner search keeps only its most promising paths, so it may miss the closest likeness. How its
pieces look is tested on one repeat. It takes under a second for the repeats in examples/. A wide or
sparse one can take several seconds at 20 steps high, and several minutes at 200.
