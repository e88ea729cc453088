# Greek Key Corners

Runs an unbroken key border around a square-cornered room, and draws it as SVG. It searches for
inside and outside corner pieces that look like your repeat, fits whole repeats between them, and
spreads the leftover length among the connectors.

    stet build
    tmp/main examples/spiral.key examples/hall.room -o tmp/hall.svg

Without `-o`, it prints the picture. Either way, it lists each wall's repeats and connectors on
standard error, by the wall's line in the outline. It exits with 1 for a mistake in the repeat or the
room, 2 for a wrong option or a file that it can't use, and 3 if it can't write the picture or the
marks.

## The repeat
Draw one line with `+`, `-` and `|`, from the left edge to the same row on the right edge. Grid points
are two characters apart, across and down, and the wall is below the drawing.

    +-------+
    |       |
    | +---+ |
    | |   | |
    | | +-+ |
    | | |   |
    | | +---+
    | |
    + +-------+

The straight piece that leads in or out is the *connector*, which may be stretched. The rest is the
*hook*, which never is. Dots count as spaces. There are more repeats in examples/.

## The room
Walk around it in either direction, and give each wall's heading and its length in grid steps. If you
paint on a 5 cm grid, a wall of 3 m is 60 steps. In both files, `#` starts a comment.

    east 60
    north 30
    west 20  # an L-shaped room
    north 15
    west 40
    south 45

## Measuring with a tape
With `--step S`, the outline's lengths are in any unit you like, and S is the side of a grid square in
that unit. `--margin M` keeps the border's squares at least that far from every wall. These numbers may
have three decimals, as in `0.125`, and are worked with exactly. An outline that's more than 1,000,000
steps round is refused as too long, since its units are probably mixed.

One grid covers the room, with equal gaps at the longest walls that face opposite ways. The *chalk line*
goes around the squares that keep the margin, and passes by any recess that two of them don't fit across.
If it would fall apart or narrow to one step, the room is refused as too narrow. The border follows the
chalk line's *sides*, and each takes the line number of the wall that it stands off. The schedule lists
the sides, in steps. The picture shows the measured walls, and its unit is still one step.

## Running past a doorway
End a line with `skip` to carry the border straight past a door reveal or a pilaster, with or without
`--step`.

    east 1012
    south 115
    east 826 skip  # the door
    north 115
    east 2694

The skipped wall has to lie between two *returns*, which are equally long and head opposite ways, and
the walls beyond those have to head its way. None of these four may be skipped too. The five then count
as one straight wall, here `east 4532`, which may run past more skips. It takes the lowest line number of
its walls that are neither skipped nor returns, and in the marks the others say "no side". The picture
still shows every wall. If a wall was measured in parts, `skip` on any part skips all of it.

A skip that can't be carried out exits with 1, and "can't skip" gives the lowest such wall's line and the
reason. That includes a straight wall that would run into another, and a pilaster that the border would
run into or come within the margin of. With a gap of 115 and a margin of 100, a pilaster may jut out by
15. Without `--step` there's no gap, so a pilaster can hardly ever be skipped.

## The marks
`--marks` prints where each hook begins, in place of the picture, which `-o` still saves.

    tmp/main examples/spiral.key examples/study.room --step 40 --margin 100 --marks

    line 2: east 2200, gap 115, hooks at 200 400 600 800 1000 1200 1400 1600 1800
    line 3: no side
    ...

Each wall's line gives its side's heading as you walked it, its length, and its distance from the wall.
Measure along the side, from the end that you reached first, to the near edge of the hook's nearest
square. Corner pieces aren't listed. Without `--step`, the straight walls are the sides, and all is in
steps.

## How sure it is
**Checked on every run:** the border is one closed line that never touches itself. The check is proved
to accept just such lines, and nothing is drawn without it. That the layout always passes is tested.

**Checked on every run with `--step`:** no square of the border is nearer to a measured wall than the
margin. That check is proved exact too. Reading the walls and moving them onto the grid are only tested,
and so is that every border passes.

**Checked on every run with a skip:** no square of the border is on a skipped pilaster, or nearer to it
than the margin. Given the pilasters, that check is proved to find just the first that's in the way.
Listing them is only tested, and so are the other refusals and the straight walls themselves.

**Proved,** of the plan for each wall, for any room and repeat:
- Each row is filled exactly by whole hooks and their connectors. A wall's rows lie between its
  corners, and don't overlap.
- All the connectors on a wall differ by at most one grid step, and none beside a hook is shorter
  than the one that was read from your drawing.
- The strip that a wall's hooks stand in never reaches the squares beside another wall, or the strip
  of that wall's hooks.
- Every wall is in the plan, and the two walls at a corner agree on its piece, which is the one for
  that kind of corner.

**Proved,** of the rows that are worked out for a wall, given the list of what stands in its way.
Making that list, and putting every wall's rows in the plan, are only tested.
- No clear stretch is missed, and no hook stands in a column that's on the list.
- Every clear stretch gets all the hooks that fit as you drew them.
- If a hook fits in the longest, its row fills it from end to end, unless that would put the wall's
  connectors two steps apart. That can only happen on a wall that's split by a narrow place.

**Proved,** of the line: the turns that the picture is drawn through leave out only points that lie
midway on a straight stroke. Writing them as SVG is only tested.

**Proved,** of the grid: given the two walls that place it, both get the same gap, which is the smallest
that's at least the margin. Choosing those walls, and that they have only three decimals, are only tested.

**Proved,** of the marks: a row of the plan gives one place for each of its hooks, just past the hooks and
connectors before it. Measuring from the other end, the units, and that the picture agrees are only tested.

The proofs are about runs that finish. That every run does is only tested.

**Only tested:** reading the two files, which corners get pieces, the pieces' paths, that the line
follows the plan and stays on the floor, the chalk line and its numbers, the SVG and the
schedule.
- Random repeats and rooms are made without the program's readers, which have to accept each good
  one and read it as it was meant. So it is with every line on a grid of 4 by 4 points, and every
  room within 4 by 4 squares. The bad ones among those have to be refused.
- Each picture is read back, with its transform, and its line is measured against its own floor and
  the outline. src/survey.tests then works out square by square which corner pieces and hooks had
  room, and holds the line, the schedule and the marks to that. It does so in tight rooms too.
- src/taped.tests works out the grid and the chalk line of random measured rooms, square by square,
  with margins of up to two steps. The picture, the schedule and the marks are held to that.
- src/doorways.tests skips walls of random rooms. Each has to get the border, the schedule and the marks
  of its straight room, unless that border would leave the measured floor or break the margin. A refusal
  has to name the lowest skip that fails.
- The random repeats are at most 6 steps wide and 4 high. For larger repeats, and for thousands of
  walls, test/large.py checks only that the line is closed, apart and on the floor, and that the
  schedule has its length and a piece at every corner, and as many repeats as the marks. It also tries
  a measured room that's a million steps round, and one with over 5,000 skips.

The corner search keeps only its most promising paths, so it may miss the closest likeness. How its
pieces look is tested on one repeat. It takes under a second for a repeat that's up to 20 steps high,
but can take a minute for one of 200.
