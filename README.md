# Greek Key Corners

This command lays out a Greek key border for a painter of floors. You draw one *repeat* of the pattern,
and list the walls of a room whose corners are square. It runs one unbroken line around the room, with
whole repeats along the walls and a matching *corner piece* wherever one fits. You get a picture of the
border, and the *marks*, which say where to start painting each repeat.

## From a taped room to the marks
Walk around the room with a tape, and write each wall's heading and length on a line of its own. That
list is the *outline*. This one is examples/doorway.room, and it's in millimeters. It goes into a doorway
and out again, and `skip` tells the border to run straight past.

    east 700
    south 115
    east 826 skip  # the door
    north 115
    east 884
    north 1830
    west 2410
    south 1830

The repeat is examples/spiral.key, and you draw it as if the wall were below it. Its winding part is
called the *hook*.

    +-------+
    |       |
    | +---+ |
    | |   | |
    | | +-+ |
    | | |   |
    | | +---+
    | |
    + +-------+

The border is painted on a grid of squares, and a *step* is the side of one square. The *margin* is the
least distance from any wall to a square that's painted. These commands build the program, and run it
with a step of 40 mm and a margin of 100 mm:

    stet build
    tmp/main examples/spiral.key examples/doorway.room --step 40 --margin 100 --marks -o tmp/doorway.svg

It saves this picture as tmp/doorway.svg:

![A spiral border around a room, which runs straight past the doorway](examples/doorway.svg)

Before you paint, you snap a *chalk line* around the outer edge of the border. Each straight part of it
is a *side*, and a side's distance from its wall is its *gap*. The program prints the marks for each
wall, by the wall's line number in the outline:

    line 1: east 2200, gap 115, hooks at 200 400 600 800 1000 1200 1400 1600 1800
    line 2: no side
    line 3: no side
    line 4: no side
    line 5: no side
    line 6: north 1600, gap 105, hooks at 200 400 600 800 1000 1200
    line 7: west 2200, gap 115, hooks at 200 400 600 800 1000 1200 1400 1600 1800
    line 8: south 1600, gap 105, hooks at 200 400 600 800 1000 1200

So the first side is 115 mm from its wall, and runs east for 2200 mm. It carries on past the doorway, so
lines 2 to 5 have no side of their own. Start at the end of the side that your walk reached first, and
measure along it. The first hook's nearest square begins after 200 mm, the second's after 400 mm, and so
on. Corner pieces aren't listed, so copy those from the picture.

A *connector* is the straight stroke that joins a hook to its neighbor. The program stretches connectors
to take up any leftover length. It also prints a summary in steps, the *schedule*, which is explained
[below](#the-schedule):

    line  length  repeats  plain  corner pieces  connectors
       1      55        9      0              2  10 of 1 step
       6      40        6      0              2  7 of 1 step
       7      55        9      0              2  10 of 1 step
       8      40        6      0              2  7 of 1 step
    30 repeats, and pieces at 4 of 4 corners, in one line of 850 steps

## Options and exit codes
- `--step S` gives the step, in whatever unit you measured in. Without it, the outline's lengths are whole
  numbers of steps, as in examples/hall.room. The chalk line then runs along the walls, so every gap is 0.
- `--margin M` gives the margin, which is otherwise 0. It needs `--step`.
- `--marks` prints the marks, in place of the picture.
- `-o FILE` saves the picture, which is SVG. With neither `-o` nor `--marks`, the picture is printed. It
  shows every measured wall, and its unit is one step.

With `--step`, lengths may have three decimals, as in `0.125`, and are worked with exactly. The schedule
always goes to standard error. The program exits with 1 for a mistake in the repeat or the room, 2 for a
wrong option or a file that it can't use, and 3 if it can't write the picture or the marks.

## Drawing a repeat
Draw one line with `+`, `-` and `|`, from the left edge to the same row on the right edge. Grid points
are two characters apart, across and down, and each stands for the middle of a square. Dots count as
spaces, and `#` starts a comment. There are more repeats in examples/.

The hook is all that's drawn from the first column with an upright stroke to the last, and it's never
stretched. The connector is just what sticks out past those columns, at the two ends together. So the
spiral's bottom stroke is 4 steps long, but 3 of those are part of the hook, and its connector is 1 step.

## Writing an outline
You may walk around the room in either direction, but you have to end where you began. The headings are
north, south, east and west, and `#` starts a comment. An outline that's more than 1,000,000 steps round
is refused as too long, since its units are probably mixed.

With `--step`, one grid covers the room, with equal gaps at the longest walls that face opposite ways. The
chalk line goes around the squares that keep the margin, and passes by any recess that two of them don't
fit across. Each side takes the line number of the wall behind it, and its heading is the way you walked.

If the chalk line would fall apart or narrow to one step, the room is refused as too narrow. If it falls
apart, the message names the lowest line that a side would take on any part but the largest. The largest
has the most squares, and of equals, the lowest line. If it's one part that narrows, the message names a
wall at the neck. If no square keeps the margin in a space that's two steps wide, no line is named.

## Running past a doorway
End a line with `skip` to carry the border straight past a doorway or a *pilaster*, which is a flat pillar
that juts out from a wall. This works with or without `--step`. The two short walls that lead to the
skipped wall and back are its *returns*.

The returns have to be equally long and head opposite ways, and the walls beyond them have to head the
same way as the skipped wall. None of these four may be skipped too. The five then count as one *straight
wall*, which may run past more skips. It takes the lowest line number of its walls that are neither
skipped nor returns. If a wall was measured in parts, `skip` on any part skips all of it.

If a skip can't be carried out, the message says "can't skip", with the lowest such line and the reason.
That includes a straight wall that would run into another, and two doorways that share a return in a
corner. Whatever the repeat, it also includes a pilaster that stands on any square inside the chalk line,
or is nearer to one than the margin. With a gap of 115 and a margin of 100, a pilaster may jut out by 15.
Without `--step` there's no gap, so no pilaster can be skipped.

## The schedule
The schedule has a line for each side. Hooks that follow one another make a *row*, which has a connector
at each end too. Where there's no room for a row, the line goes straight along the side in a *plain run*.
The column `plain` counts the steps that are in no row or corner piece.

A connector is measured along the side, from the middle of one hook's last column of squares to the middle
of the next hook's first. So hooks with a connector of 1 step stand in neighboring columns, and each
further step puts one column between them. At the end of a row, it's measured to the corner piece's
nearest column, or else to the middle of the square where the line bends or the plain run begins.

With the spiral, each wall of a square of 30 steps gets:

    line  length  repeats  plain  corner pieces  connectors
       1      30        4      0              2  5 of 1 step

The spiral's hook covers 5 columns, and so does its corner piece. So the 30 columns hold a piece, four
hooks and another piece, and the five joins are the five connectors. The schedule doesn't say how wide a
corner piece is, or where the longer connectors go if there are two lengths. For that, use the marks:

    line 1: east 30, gap 0, hooks at 5 10 15 20

## Limits
- **A shallow post in a corner may take the main wall's marks.** The main wall then says "no side", and
  the gap is measured from the post. If the post juts out by 10 and its line says `gap 105`, the chalk
  line is 115 from the main wall.
- **A door that's flush with a corner can't be skipped, and nor can a single step in a wall,** since
  neither has two equal returns.
- **The million-step limit bounds the outline and not the painted line,** so a tall repeat in a huge room
  needs a lot of memory. A million steps round takes about 270 MB with the spiral, and 560 MB with one
  that's 10 steps high.
- **The search for corner pieces may miss the closest likeness,** since it keeps only its most promising
  paths. It takes under a second for the repeats in examples/. A wide or sparse one can take several
  seconds at 20 steps high, and several minutes at 200.

## How sure it is
The program first *plans* each side's corner pieces and rows, and then draws the line from the plan.

**These are checked on every run,** before anything is drawn or listed. Each check is proved to find just
what breaks its rule. That the first two always pass is only tested.
- The border is one closed line that never touches itself.
- With `--step`, no square of the border is nearer to a measured wall than the margin.
- With `--step`, no square inside the chalk line is under a skipped pilaster, or nearer to one than the
  margin.

**These are proved,** for every run that finishes.
- Every side is in the plan. If a corner has a piece, it's the one for that kind of corner, inside or
  outside, and both sides agree on it.
- Whole hooks and their connectors fill each row exactly. A side's rows lie between its corners, and
  don't overlap.
- The connectors beside a side's hooks differ by at most one step, and none is shorter than you drew it.
- A side's planned hooks keep off the squares along every other side, and off that side's hooks.
- Given a list of what's in a side's way, no hook stands there, and each clear stretch between its corner
  pieces gets all the hooks that fit, with a connector at each end. If a hook fits in the longest stretch,
  its row fills it, unless that would put the side's connectors two steps apart.
- Given the two facing walls that place the grid, and lengths with three decimals at most, both get the
  same gap to a grid line, which is the smallest that's at least the margin.
- Each row gives one mark for each of its hooks, at that hook's place in the plan.
- The picture's strokes run from turn to turn of the checked line, and cut no corner.

**Everything else is only tested.** In particular, only tests show that the program does these jobs right.
- It reads the files and numbers, carries out or refuses the skips, and finds the pilasters.
- It chooses the walls that place the grid, moves the walls onto it, and finds and numbers the chalk line.
- It finds the corner pieces, chooses which corners get them, lists what's in each side's way, and puts
  every side's rows in the plan.
- It draws a line that follows the plan and stays on the floor, and it finishes.
- It writes the SVG and the schedule. For `--marks`, it gathers each side's rows, measures from the end
  that you reached first, and prints distances in your unit that agree with the picture.

The tests hold the picture, the schedule, the marks and the refusals of random rooms to slow models, which
work square by square. Their random repeats are at most 6 steps wide and 4 high. Larger repeats, thousands
of walls or skips, and rooms a million steps round are tried by test/large.py. It checks only that the line
is closed, apart and on the floor, and that the schedule has its length, a piece at every corner, and as
many repeats as the marks. How the corner pieces look is tested on one repeat.

## Working on the program
NOTES.md has the rules that this page leaves out. Run `stet prove --thorough`, and then
`stet test --thorough --scripts`, to check a change. A run passes through these modules in src/:

1. repeat.stet and room_reader.stet read the two files, and room.stet holds the walls' geometry.
2. site.stet takes the outline through skips.stet, squares.stet, islands.stet and chalk.stet, to get the
   chalk line. Measured lengths are in *ticks*, which are ten-thousandths of the user's unit, and the
   chalk line and all that follows it are in steps.
3. corners.stet finds the pieces, layout.stet and spacing.stet make the plan, and border.stet draws it.
4. line.stet and clearance.stet make the checks, and svg.stet, marks.stet and schedule.stet write it out.

The tests of the whole command are in src/main.tests and src/runs/. The slow models are src/survey.tests
for the layout, src/taped.tests for the chalk line, and src/doorways.tests for skips.
