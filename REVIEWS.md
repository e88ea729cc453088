# Reviews

## 2027-01-07, at bc66241

**No bug found.**

### What I tried
- About 25,000 random repeats and rooms, against my own square-by-square model: with and without
  `--step`, margins, doorways and pilasters, both ways round, and walls in parts. The line was closed,
  apart, on the floor and clear of the margin. The grid, the sides, their numbers, the gaps and "too
  narrow" matched, and each listed hook was in the picture. This model doesn't ask whether another hook
  would have fitted.
- About 4,300 tangled rooms with skips on any wall. Every skip of the wrong shape was refused, and the
  line that was named was never above the lowest of those.
- CRLF, byte-order marks, tabs, `SkIp`, `skip` in a comment, files that were cut short, doubled or
  swapped, pipes, `-o` through links and onto an input, and a full disk. A refusal leaves an older
  picture as it was.
- The limits: just 1,000,000 steps round and 2 more, steps and margins of 0.001 to 10^14, a doorway
  2^31 - 1 deep, and 5,000 skips, good or refused, each in under a second. I looked at four pictures.

### For the owner to decide
These are gaps that README.md or NOTES.md names, or that a ticket asked for. Unless it says otherwise,
each is with examples/spiral.key and `--step 40 --margin 100 --marks`. Commas part an outline's lines.

1. **A pilaster of any usual depth can't be skipped,** though the ticket offers that. This is the first
   question in NOTES.md. `east 2410, north 1830, west 700, south 16, west 310 skip, north 16, west 1400,
   south 1830` is "can't skip", and one of 15 passes. The allowance is always under half a step, so a
   wider margin is no cure. With the room 1840 deep, even a pilaster of 1 is refused. Should the straight
   side move out far enough to clear the pilaster?
2. **A shallow post in a corner takes the main wall's marks.** In `east 2350, north 10, east 60,
   north 1820, west 2410, south 1830`, the long wall says `line 1: no side`, and the post's face, which is
   60 long, says `line 3: east 2200, gap 105`. The chalk line is 115 from the long wall, so a painter who
   measures 105 from it is 10 out. You settled this, but README.md doesn't warn of it.
3. **Doorways in a corner can't be skipped.** With no `--step`, the two in `east 30, south 3,
   east 10 skip, north 3, east 3, north 10 skip, west 3, north 20, west 40, south 30` are refused, which
   is the second question in NOTES.md. So is one door that's flush with the corner, as in `east 30,
   south 3, east 10 skip, north 33, west 40, south 30`, by the ticket's rule on returns.
4. **Two refusals don't say what to mend.** A cupboard with a narrow opening makes the whole room "too
   narrow", with no line number: `east 3000, north 2000, west 1000, north 115, west 200, north 900,
   west 600, south 900, east 550, south 115, west 1750, south 2000`. And `east 826 skipp` is told to give
   a heading and a length, with no mention of `skip`.
5. **The corner search is slower than README.md said,** which was under a second up to 20 steps high,
   and a minute at 200. A stepped pyramid took 1.4 s at 9 steps high, and 3.5 s at 20. A battlement
   that's 19 high and 301 wide took 5 s. One that's 1 wide took 15 s at 101 high, and nearly 5 minutes at
   201. You've called the search fast enough, and I doubt that anyone paints the slow ones. The comment
   in src/corners.stet gives the same figures.
6. **Without `--step`, only memory limits a room's size.** A square of 5,000,000 steps a side took 14 s
   and 5 GB. I didn't run it out of memory.

## 2027-01-07, at fb882f7

**No bug found.** I looked where the review above didn't. Its six gaps still stand.

### What I tried
- About 14,000 random repeats, up to 27 steps high, some drawn two or three times as large, in tangled
  rooms with tight parts. Besides reading the line and the marks off each picture, I held the schedule's
  repeats and connectors to them, and looked for **a hook that would have fitted**: a plain run with
  enough empty floor in front of it. That flagged 18 runs, all with a bare U that's 9 steps high. In the
  one that I looked at, the empty floor was a corner piece's.
- **The ticket's promise about outlines with no `skip`.** About 9,000 of those runs, half of them with
  `--step`, gave the same picture, schedule and marks as fa61458, byte for byte. Turning the room,
  dividing every measurement by 1,000, or adding `--step 1` didn't change the layout either.
- About 7,500 rooms with doorways and pilasters cut into a known straight room. The 6,000 that were drawn
  got that room's border, schedule and marks. No doorway was ever named in a "can't skip".
- Options in any order and spelling, given twice or with odd numbers, `-o` onto folders, devices and a
  hard link, and odd file names. Latin-1, UTF-16, lone CRs, `3,620` and a no-break space are all refused,
  and none is misread.
- Dense repeats of 40 by 40, one of 50 spirals, and a round room of 24,000 walls, each in under 2 s. I
  looked at nine pictures in a browser, for the corner pieces of other motifs.

### For the owner to decide
None of these gives a wrong border. Each is with examples/spiral.key, unless it says otherwise.

1. **"Can't skip" doesn't always name the lowest line,** as the ticket and README.md say that it does.
   `east 10, north 2, east 4 skip, south 2, east 26, north 30, west 10, north 3, west 1 skip, south 4,
   west 29, south 29` names line 9. Even up that slot's returns, or widen it to 2, and line 3 is named.
   While the slot makes the room too narrow, there's no border to judge the pilaster by. A test asks for
   this, and it costs the user one more run.
2. **A slight step in a wall can become a whole step in the border,** and `skip` can't smooth it, since
   it has just one return. With `--step 40 --margin 100`, `east 2410, north 1830, west 1100, north 14,
   west 1310, south 1844` gets a jog of 40 in the middle of a row of hooks. A step of 4 gets none. That
   follows your rule for the grid. Should a painter be able to run straight past it?
3. **A skipped pilaster may stand across the chalk line,** if it happens to fit under a hook. Take the
   repeat with rows `+---+`, `|   |` and `+   +-+`. Then `east 10, north 1, east 1 skip, south 1, east 9,
   north 20, west 20, south 20` passes, with `gap 0` and no word of the pilaster. One step to the west,
   it's refused. The paint does clear it, and a test asks for this too.
4. **The schedule's connectors are shorter than README.md suggests.** It calls the straight piece that
   leads out the connector, and the spiral's is 4 steps long. In a square of 30, the schedule says "5 of
   1 step", since it counts only what lies between one hook's last column and the next one's first. A
   painter who lays out from the schedule has to know that. The marks aren't affected.
