// These tests run the real main on a simulated machine.
import random
import server/scenarios { CommandResult, read_file, run_command, write_file }
import ./doorways { Skipping }
import ./outlines { Outline }
import ./pictures { Picture }
import ./samples
import ./survey
import ./taped { Taped }

const key = "+-+\n| |\n+ +-+\n"
const dips = "+ +-+   +\n| | |   |\n+ + +-+ +\n| |   | |\n+-+   +-+"
const readme: Str = embed "../README.md"
const hall = "east 8\nnorth 5\nwest 8\nsouth 5\n"

const tape = "--step 40 --margin 100"

// The machine has five repeats and a room, each in a file that's named for it.
fn with_tool(scene: fn()) {
  (spiral, hook, twist) = (samples.spiral().text, samples.hook().text, samples.twist().text)
  scenarios.run(
    main,
    autostart: false,
    files: [
      ("key", key),
      ("dips", dips),
      ("spiral", spiral),
      ("hook", hook),
      ("twist", twist),
      ("hall", hall),
    ],
    scene,
  )
}

// Asks for a room's marks. A comma and a space in the outline stand for a line break.
fn run_in(outline: Text, options: Text = "", repeat: Text = "spiral") -> CommandResult {
  write_file("room", outline.replace(", ", "\n"))
  run_command("{repeat} room --marks {options}")
}

// Returns the output of a run that has to have succeeded.
fn printed_by(ran: CommandResult) -> Text {
  expect ran.exit_code == 0
  ran.stdout
}

fn refused(exit_code: u8, message: Str) -> CommandResult {
  CommandResult { exit_code, stderr: "greek-key: {message}\n" }
}

test "the picture is printed, or saved" with scenarios {
  with_tool(() => {
    printed = run_command("key hall")
    expect printed.exit_code == 0
    expect printed.stdout.contains(`<path id="floor" d="M3,8 11,8 11,3 3,3Z"`)
    expect printed.stdout.contains(
      `<path id="border" d="M4,8 5,8 5,7 6,7 6,8 7,8 7,7 8,7 8,8 9,8 9,7 10,7 10,5 9,5 9,4 8,4 8,5 `
        + `7,5 7,4 6,4 6,5 5,5 5,4 4,4 4,5 3,5 3,7 4,7Z"`
    )

    expect run_command("key hall -o out.svg") == CommandResult { stderr: printed.stderr }
    expect read_file("out.svg") == printed.stdout
  })
}

test "the schedule lists the walls in the outline's order" with scenarios {
  with_tool(() => {
    write_file("ell", "# clockwise\nnorth 9\neast 3\nsouth 2\neast 6\nsouth 7\nwest 9")
    expect run_command("key ell").stderr == """
      line  length  repeats  plain  corner pieces  connectors
         2       9        3      0              1  4 of 1 step
         3       3        0      2              0  none
         4       2        0      2              0  none
         5       6        2      0              1  3 of 1 step
         6       7        1      0              2  1 of 1 step, 1 of 2 steps
         7       9        2      0              2  2 of 1 step, 1 of 2 steps
      8 repeats, and pieces at 3 of 6 corners, in one line of 48 steps

      """
  })
}

test "the README lays out the spiral's own schedule and marks for a square of 30" with scenarios {
  with_tool(() => {
    ran = run_in("east 30, north 30, west 30, south 30")
    expect readme.contains("    {ran.stderr.lines()[0]}\n    {ran.stderr.lines()[1]}\n")
    expect readme.contains(ran.stdout.lines()[0])
  })
}

test "the saved picture and the schedule match the two files" (seed: u64) with scenarios {
  var rng = random.new(seed)
  (drawing, outline) = (samples.random_drawing(edit rng, tallest: 2), samples.random_room(edit rng))
  with_tool(() => {
    write_file("key", drawing.text)
    write_file("room", outline.text)
    ran = run_command("key room -o out.svg")
    expect ran.exit_code == 0

    picture = Picture.read(read_file("out.svg") else panic("nothing was saved"))
    findings = survey.survey(picture, outline, drawing.repeat, corners.find_pieces(drawing.repeat))
    survey.expect_schedule(ran.stderr, findings, picture)
  })
}

test "the marks are printed in place of the picture, which is still saved" with scenarios {
  with_tool(() => {
    write_file("room", "east 33\nnorth 14\nwest 33\nsouth 14\n")
    drawn = run_command("spiral room")
    stdout = """
      line 1: east 33, gap 0, hooks at 6 11 17 22
      line 2: north 14, gap 0, no hooks
      line 3: west 33, gap 0, hooks at 6 11 17 22
      line 4: south 14, gap 0, no hooks

      """
    expect run_command("spiral room --marks") == CommandResult { ..drawn, stdout }
    expect run_command("spiral room --marks -o out.svg") == CommandResult { ..drawn, stdout }
    expect read_file("out.svg") == drawn.stdout

    unsaved = run_command("spiral room --marks -o missing/out.svg")
    expect unsaved.exit_code == 3 and unsaved.stdout == ""
  })
}

test "a byte-order mark is ignored" with scenarios {
  with_tool(() => {
    write_file("marked", "\u{feff}{hall}")
    expect run_command("key marked") == run_command("key hall")
  })
}

test "each failure has its message and exit code" with scenarios {
  with_tool(() => {
    write_file("open", "east 3")
    expect run_command("key open")
      == refused(1, "in the room, the outline ends 3 steps east of where it starts")
    expect run_command("hall key")
      == refused(1, "in the repeat, line 1, column 1: expected +, -, |, a dot or a space")
    expect run_command("key x") == refused(2, `"x": no such file or folder`)
    expect run_command("key hall -o ./hall") == refused(2, "--out is one of the inputs")
    expect run_command("key hall -o key") == refused(2, "--out is one of the inputs")
    expect read_file("hall") == hall
    expect run_command("key hall -o missing/out.svg").exit_code == 3
  })
}

test "a rectangle is measured in millimeters" with scenarios {
  with_tool(() => {
    outline = "east 3620, north 2835, west 3620, south 2835"
    expect printed_by(run_in(outline, "--step 50 --margin 100")) == """
      line 1: east 3400, gap 117.5, hooks at 250 550 800 1050 1300 1600 1850 2100 2350 2650 2900
      line 2: north 2600, gap 110, hooks at 250 500 800 1050 1300 1550 1850 2100
      line 3: west 3400, gap 117.5, hooks at 250 550 800 1050 1300 1600 1850 2100 2350 2650 2900
      line 4: south 2600, gap 110, hooks at 250 500 800 1050 1300 1550 1850 2100

      """
  })
}

test "a clockwise walk from the middle of a wall is measured in inches" with scenarios {
  with_tool(() => {
    outline = """
      # In inches and clockwise from the middle of a wall.
      north 30.25
      east 41.5
      south 24.125
      east 33
      south 40.5
      west 74.5
      north 34.375
      """
    expect printed_by(run_in(outline, "--step 1.5 --margin 4.25", "hook")) == """
      line 2: north 55.5, gap 4.25, hooks at 6 12 18 24 31.5 37.5 43.5
      line 3: east 33, gap 4.5625, hooks at 6 13.5 19.5
      line 4: south 24, gap 4.25, hooks at 6 12 18
      line 5: east 33, gap 4.4375, hooks at 1.5 7.5 15 21
      line 6: south 31.5, gap 4.25, hooks at 6 12 19.5
      line 7: west 66, gap 4.5625, hooks at 6 12 18 24 30 36 42 48 54

      """
  })
}

test "a niche and a step in the plaster get no side" with scenarios {
  with_tool(() => {
    outline = """
      east 900
      south 300 # a niche
      east 260
      north 300
      east 1250
      north 1830
      west 1500
      south 4 # a step in the plaster
      west 910
      south 1826
      """
    expect printed_by(run_in(outline, tape)) == """
      line 1: east 2200, gap 115, hooks at 200 400 600 800 1000 1200 1400 1600 1800
      line 2: no side
      line 3: no side
      line 4: no side
      line 5: no side
      line 6: north 1600, gap 105, hooks at 200 400 600 800 1000 1200
      line 7: no side
      line 8: no side
      line 9: west 2200, gap 111, hooks at 200 400 600 800 1000 1200 1400 1600 1800
      line 10: south 1600, gap 105, hooks at 200 400 600 800 1000 1200

      """
  })
}

test "a room is measured in meters, with no margin" with scenarios {
  with_tool(() => {
    outline =
      "east 2.4, north 1.83, west 0.9, south 0.32, west 0.6, north 0.29, west 0.9, south 1.8"
    expect printed_by(run_in(outline, "--step 0.05")) == """
      line 1: east 2.4, gap 0.015, hooks at 0.25 0.55 0.8 1.1 1.35 1.6 1.9
      line 2: north 1.8, gap 0, hooks at 0.25 0.5 0.8 1.05 1.3
      line 3: west 0.9, gap 0.015, hooks at 0.35
      line 4: south 0.35, gap 0, no hooks
      line 5: west 0.6, gap 0.045, hooks at 0 0.3
      line 6: north 0.3, gap 0, no hooks
      line 7: west 0.9, gap 0.035, hooks at 0.35
      line 8: south 1.75, gap 0, hooks at 0.25 0.5 0.75 1 1.25

      """
  })
}

test "a room may not fall apart at a doorway" with scenarios {
  with_tool(() => {
    outline = "east 2000, north 850, east 150, south 850, east 2000, north 2000, "
      + "west 2000, south 880, west 150, north 880, west 2000, south 2000"

    // The two halves are equally large, so the one with line 1 counts as the largest.
    expect run_in(outline, "--step 50 --margin 100") == cut_off(4)
  })
}

const too_narrow = "the floor is too narrow: inside the margin, it has to be in one piece that's at least two steps wide throughout"

fn cut_off(line_number: Int) -> CommandResult {
  refused(1, "in the room, line {line_number}: {too_narrow}, but the part by this wall is cut off")
}

test "a cupboard that's cut off is named by its lowest line" with scenarios {
  with_tool(() => {
    cupboard = "north 115, east 200, north 900, west 650, south 900, east 200, south 115"
    outline = "east 3000, north 2000, west 1000, {cupboard}, west 1750, south 2000"
    expect run_in(outline, tape) == cut_off(5)
  })
}

test "a neck is named by a wall beside it, and a floor with nothing kept by none" with scenarios {
  with_tool(() => {
    outline = "east 4, north 3, east 3, north 4, west 4, south 3, west 3, south 4"
    expect run_in(outline, "--step 1")
      == refused(1, "in the room, line 2: {too_narrow}, but it narrows by this wall")
    expect run_in(outline, "--step 1 --margin 2") == refused(1, "in the room, {too_narrow}")
  })
}

test "a line that can't be read is told that skip may follow" with scenarios {
  options = each("", tape)
  with_tool(() => {
    doorway = "east 1012, south 115, east 826 skipp, north 115, east 2694"
    ran = run_in("{doorway}, north 3508, west 4532, south 3508", options)
    expect ran.exit_code == 1 and ran.stdout == ""
    expect ran.stderr.contains("line 3: expected north, south, east or west, and then a ")
    expect ran.stderr.ends_with(`, which "skip" may follow` + "\n")
  })
}

test "a miss is reported in the outline's unit" with scenarios {
  with_tool(() => {
    outline = "east 362, north 283.5, west 361.25, south 283.5"
    expect run_in(outline, "--step 5 --margin 10")
      == refused(1, "in the room, the outline ends 0.75 east of where it starts")
  })
}

test "a room that's over a million steps round is refused" with scenarios {
  with_tool(() => {
    outline = "east 3620, north 2835, west 3620, south 2835"
    expect run_in(outline, "--step 0.005") == refused(
      1,
      "in the room, the outline is too long, at more than 1,000,000 steps round, so "
        + "check that it's in the same unit as --step",
    )
  })
}

test "a bad step or margin is a wrong option" with scenarios {
  options = each(
    "--step 0.000",
    "--step -1",
    "--step .5",
    "--step 1.0000",
    "--step 1 --margin 1.",
    "--step 1 --margin -1",
    "--step 1 --margin 100000000000001",
    "--margin 1",
    "--margin 0",
  )
  with_tool(() => {
    ran = run_command("key hall {options}")
    expect ran.exit_code == 2 and ran.stdout == ""
  })
}

test "a step of 1 with no margin changes nothing" with scenarios {
  with_tool(() => {
    expect run_command("key hall --step 1 --margin 0") == run_command("key hall")
  })
}

test "walls that are off the grid are shown just where they are" with scenarios {
  with_tool(() => {
    expect run_command("key hall --step 0.75 --margin 0.1").stdout.contains(
      `<path id="floor" d="M3.667,10.333 14.333,10.333 14.333,3.667 3.667,3.667Z" fill="#f0dfbd" `
        + `stroke="#f0dfbd" stroke-width="0"/>`
    )
  })
}

test "a measured room's picture, schedule and marks match the model" (seed: u64) with scenarios {
  var rng = random.new(seed)
  (drawing, room) = (samples.random_drawing(edit rng, tallest: 2), Taped.random(edit rng))
  (step, margin, repeat) = (room.number(room.step), room.number(room.margin), drawing.repeat)
  with_tool(() => {
    write_file("key", drawing.text)
    write_file("room", room.text())
    ran = run_command("key room --step {step} --margin {margin} --marks -o out.svg")
    sides = room.chalk_line() else {
      expect ran.exit_code == 1 and ran.stderr.contains("too narrow") and ran.stdout == ""
      return
    }

    expect ran.exit_code == 0
    picture = room.read_picture(read_file("out.svg") else panic("nothing was saved"), sides)
    chalk_line = Outline { text: "", walls: sides }
    findings = survey.survey(picture, chalk_line, repeat, corners.find_pieces(repeat))
    survey.expect_schedule(ran.stderr, findings, picture)
    expect ran.stdout == room.marks(findings, repeat)
  })
}

test "the border runs straight past a doorway" with scenarios {
  with_tool(() => {
    outline = """
      east 1012
      south 115
      east 826 skip  # the door
      north 115
      east 2694
      north 3508
      west 4532
      south 3508
      """
    expect printed_by(run_in(outline, tape)) == """
      line 1: east 4320, gap 114, hooks at 200 400 600 840 1040 1240 1440 1640 1840 2080 2280 2480 2680 2880 3080 3280 3520 3720 3920
      line 2: no side
      line 3: no side
      line 4: no side
      line 5: no side
      line 6: north 3280, gap 106, hooks at 200 400 600 840 1040 1240 1440 1640 1840 2040 2240 2480 2680 2880
      line 7: west 4320, gap 114, hooks at 200 400 600 840 1040 1240 1440 1640 1840 2080 2280 2480 2680 2880 3080 3280 3520 3720 3920
      line 8: south 3280, gap 106, hooks at 200 400 600 840 1040 1240 1440 1640 1840 2040 2240 2480 2680 2880

      """
  })
}

test "one wall runs past two doorways, from the middle of the first" with scenarios {
  with_tool(() => {
    outline = """
      # In inches and clockwise from the middle of the first of two doorways.
      west 15
      north 4.5
      west 20.25
      south 4.5
      west 28 SKIP
      north 4.5
      west 12
      north 70.5
      east 108.75
      south 70.5
      west 18.5
      south 4.5
      west 15 skip
      """
    expect printed_by(run_in(outline, "--step 1.5 --margin 4.25", "hook")) == """
      line 2: no side
      line 3: no side
      line 4: west 99, gap 4.5, hooks at 6 12 18 25.5 31.5 37.5 43.5 49.5 55.5 61.5 67.5 75 81 87
      line 5: no side
      line 6: no side
      line 7: no side
      line 8: no side
      line 9: north 61.5, gap 4.875, hooks at 6 12 18 24 31.5 37.5 43.5 49.5
      line 10: east 99, gap 4.5, hooks at 6 12 18 25.5 31.5 37.5 43.5 49.5 55.5 61.5 67.5 75 81 87
      line 11: south 61.5, gap 4.875, hooks at 6 12 18 24 31.5 37.5 43.5 49.5
      line 12: no side
      line 13: no side

      """
  })
}

test "a slot that's one step wide may be skipped" with scenarios {
  with_tool(() => {
    outline = "east 14, south 3, east 1 skip, north 3, east 21, north 25, "
      + "west 10, north 12, west 16, south 12, west 10, south 25"
    expect printed_by(run_in(outline)) == """
      line 1: east 36, gap 0, hooks at 5 10 16 21 26
      line 2: no side
      line 3: no side
      line 4: no side
      line 5: no side
      line 6: north 25, gap 0, hooks at 5 10 15
      line 7: west 10, gap 0, no hooks
      line 8: north 12, gap 0, hooks at 1
      line 9: west 16, gap 0, hooks at 6
      line 10: south 12, gap 0, hooks at 6
      line 11: west 10, gap 0, hooks at 0
      line 12: south 25, gap 0, hooks at 5 10 15

      """
  })
}

test "a flat pilaster may be skipped" with scenarios {
  with_tool(() => {
    outline = """
      east 2410
      north 1830
      west 700
      south 8
      west 310 skip # a flat pilaster
      north 8
      west 1400
      south 1830
      """
    expect printed_by(run_in(outline, tape)) == """
      line 1: east 2200, gap 115, hooks at 200 400 600 800 1000 1200 1400 1600 1800
      line 2: north 1600, gap 105, hooks at 200 400 600 800 1000 1200
      line 3: west 2200, gap 115, hooks at 200 400 600 800 1000 1200 1400 1600 1800
      line 4: no side
      line 5: no side
      line 6: no side
      line 7: no side
      line 8: south 1600, gap 105, hooks at 200 400 600 800 1000 1200

      """
  })
}

test "the straight wall places the grid, however long the skipped one is" with scenarios {
  with_tool(() => {
    outline = """
      east 0.5
      south 0.33
      east 2.1 skip # French windows
      north 0.33
      east 0.62
      north 2.44
      west 3.22
      south 2.44
      """
    expect printed_by(run_in(outline, "--step 0.05 --margin 0.1")) == """
      line 1: east 3, gap 0.12, hooks at 0.25 0.5 0.75 1 1.25 1.5 1.75 2 2.25 2.5
      line 2: no side
      line 3: no side
      line 4: no side
      line 5: no side
      line 6: north 2.2, gap 0.11, hooks at 0.3 0.55 0.85 1.1 1.4 1.65
      line 7: west 3, gap 0.12, hooks at 0.25 0.5 0.75 1 1.25 1.5 1.75 2 2.25 2.5
      line 8: south 2.2, gap 0.11, hooks at 0.3 0.55 0.85 1.1 1.4 1.65

      """
  })
}

fn lacks_returns(line_number: Int) -> CommandResult {
  refused(
    1,
    "in the room, line {line_number}: can't skip this wall: it has to lie between equally long "
      + "returns, with walls beyond them that head its way",
  )
}

fn juts_out(line_number: Int) -> CommandResult {
  refused(
    1,
    "in the room, line {line_number}: can't skip this wall: it juts out so far that the chalk line "
      + "would run into it, or come within the margin",
  )
}

test "a room in steps that's over a million steps round is refused" with scenarios {
  length = each("499971", "2000000000", "3000000000")
  with_tool(() => {
    // The bad skip would be reported at once, so a lost limit can't use up the tests' memory.
    ran = run_in("east {length}, north 30 skip, west {length}, south 30")
    expect ran.exit_code == 1 and ran.stdout == "" and ran.stderr.contains("too long")
  })
}

test "a wall can't be skipped between unequal returns, or with none" with scenarios {
  with_tool(() => {
    doorway = "east 1012, south 115, east 826 skip, north 120, east 2694"
    expect run_in("{doorway}, north 3503, west 4532, south 3508", tape) == lacks_returns(3)
    expect run_in("east 40, north 30 skip, west 40, south 30") == lacks_returns(2)
  })
}

fn with_pilaster(depth: Text) -> Text {
  "east 2410, north 1830, west 700, south {depth}, west 310 skip, north {depth}, west 1400, south 1830"
}

test "a skipped pilaster may use up the gap, but not the margin" with scenarios {
  with_tool(() => {
    expect run_in(with_pilaster("15"), tape).stdout.contains("line 3: west 2200, gap 115,")
    expect run_in(with_pilaster("15.001"), "{tape} -o out.svg") == juts_out(5)
    expect read_file("out.svg") is none
  })
}

test "with no margin, the border still may not run through a pilaster" with scenarios {
  options = each("", "--step 1")
  with_tool(() => {
    outline = "east 9, north 1, east 2 skip, south 1, east 9, north 20, west 20, south 20"
    expect run_in(outline, options) == juts_out(3)
  })
}

// The twist's line goes round this pilaster, so only the chalk line would meet it.
fn under_twist(depth: Text) -> CommandResult {
  pilaster = "south {depth}, west 60 skip, north {depth}"
  run_in("east 2410, north 1830, west 700, {pilaster}, west 1650, south 1830", "--step 40", "twist")
}

test "a pilaster may reach the chalk line but not cross it, even where there's no paint"
    with scenarios {
  with_tool(() => {
    expect under_twist(each("15.001", "30")) == juts_out(5)
    expect under_twist("15").stdout == """
      line 1: east 2400, gap 15, hooks at 200 440 720 960 1200 1440 1720 1960
      line 2: north 1800, gap 5, hooks at 240 520 800 1040 1320
      line 3: west 2400, gap 15, hooks at 200 440 720 960 1200 1440 1720 1960
      line 4: no side
      line 5: no side
      line 6: no side
      line 7: no side
      line 8: south 1800, gap 5, hooks at 240 520 800 1040 1320

      """
  })
}

// One arch has its legs in columns 9 and 11.
test "with no gap, a pilaster can't be skipped even if it fits under a hook" with scenarios {
  (before, options) = (each(9, 10), each("", "--step 1"))
  with_tool(() => {
    write_file("arch", "+---+\n|   |\n+   +-+\n")
    wall = "east {before}, north 1, east 1 skip, south 1, east {19 - before}"
    expect run_in("{wall}, north 20, west 20, south 20", options, "arch") == juts_out(3)
  })
}

test "the lowest skip that can't be carried out is named, whatever is wrong with it"
    with scenarios {
  options = each("", "--step 1")
  with_tool(() => {
    pilaster = "east 9, north 1, east 2 skip, south 1, east 9"
    expect run_in("{pilaster}, north 20 skip, west 20, south 20", options) == juts_out(3)
    expect run_in("south 20 skip, {pilaster}, north 20, west 20", options) == lacks_returns(1)

    clockwise = "west 9, north 1, west 2 skip, south 1, west 9"
    expect run_in("{clockwise}, {clockwise}, north 20, east 40, south 20", options) == juts_out(3)
  })
}

test "a bad skip is reported after an outline that's broken, and before one that's narrow"
    with scenarios {
  options = each("", "--step 1")
  with_tool(() => {
    expect run_in("east 4, north 3 skip, west 3, south 3", options).stderr
      .contains("the outline ends 1")

    // The second would be a good room, once it was straight.
    expect run_in("east 5 skip, west 5", options).stderr.contains("run into each other")
    expect run_in(
      "east 3, north 9, east 2 skip, south 9, east 3, north 5, west 8, south 5",
      options,
    ).stderr.contains("run into each other")

    pilaster = "east 3, north 1, east 2 skip, south 1, east 3"
    slot = "west 3, north 2, west 1 skip, south 3, west 4"
    expect run_in("{slot}, south 4, {pilaster}, north 5", options) == lacks_returns(3)
  })
}

test "a pilaster is named before a later skip that leaves the room too narrow" with scenarios {
  options = each("", "--step 1")
  with_tool(() => {
    outline = "east 10, north 2, east 4 skip, south 2, east 26, north 30, "
      + "west 10, north 3, west 1 skip, south 4, west 29, south 29"
    expect run_in(outline, options) == juts_out(3)
  })
}

test "a pilaster is in the way of the squares that a narrow room would keep, if any"
    with scenarios {
  with_tool(() => {
    outline = "east 3, north 1, east 2 skip, south 1, east 3, north 5, "
      + "west 3, north 2, west 1 skip, south 3, west 4, south 4"
    expect run_in(outline) == juts_out(3)
    expect run_in(outline, "--step 1 --margin 3") == lacks_returns(9)
  })
}

test "a room is only called too narrow if every skip can be carried out" with scenarios {
  with_tool(() => {
    cupboard = "north 115, east 200, north 900, west 650, south 900, east 200, south 115"
    before = "east 3000, north 2000, west 1000, {cupboard}, west 700"
    after = "west 740, south 2000"
    expect run_in("{before}, south 20, west 310 skip, north 20, {after}", "--step 40 --margin 95")
      == juts_out(13)
    expect run_in("{before}, south 5, west 310 skip, north 5, {after}", "--step 40 --margin 95")
      == cut_off(5)

    // Once it's straight, this passage is one step wide. The pilaster reaches into the doorway.
    pilaster = "east 4, north 1, east 1 skip, south 1, east 4"
    doorway = "west 2, north 2, west 5 skip, south 2, west 2"
    expect run_in("{pilaster}, north 1, {doorway}, south 1") == juts_out(3)
  })
}

// Runs the room with its skips, and the straight room that a user would have had to write.
fn expect_run_as_straight(room: Skipping, options: Text) {
  carried_out = room.carried_out()
  (straight, corner) = carried_out.straightened()
  ran = run_in(room.text(), "{options} -o out.svg", "key")
  plain = run_in(straight.text(), "{options} -o plain.svg", "key")

  var failed = room.skipped.filter(line => not carried_out.skipped.has(line))
  kept = doorways.on_floor(straight.kept_squares().keys(), straight, corner)
  if options.is_empty() {
    failed.extend(carried_out.pilasters())
  } else if not room.has_space_for(kept) {
    failed.push(carried_out.first_in_the_way(kept))
  }

  if failed.min() is some(lowest) {
    expect ran.exit_code == 1 and ran.stdout == ""
    expect ran.stderr.contains("line {lowest}: can't skip")
    expect (ran == juts_out(lowest)) == carried_out.skipped.has(lowest)
  } else if plain.exit_code != 0 {
    expect ran == plain
  } else {
    expect ran == CommandResult { ..plain, stdout: room.marks(plain.stdout) }
    picture = straight.read_picture(read_file("plain.svg") else panic("nothing was saved"), [])
    border = doorways.on_floor(picture.line, straight, corner)
    expect room.has_space_for(border)
    room.expect_picture(read_file("out.svg") else panic("nothing was saved"), border)
  }
}

// Tries a measured room, and two in steps. The last is often too narrow.
fn expect_random_skips(seed: u64, has_small_pilasters: Bool = false) {
  var rng = random.new(seed)
  drawing = samples.random_drawing(edit rng, tallest: 2)
  measured = with_skips(Taped.random(edit rng), has_small_pilasters, edit rng)
  whole = Taped { outline: samples.random_room(edit rng), step: 2, margin: 0, thousandths: 1000 }
  in_steps = with_skips(whole, has_small_pilasters, edit rng)
  room = measured.room
  (step, margin) = (room.number(room.step), room.number(room.margin))
  with_tool(() => {
    write_file("key", drawing.text)
    expect_run_as_straight(measured, "--step {step} --margin {margin}")
    expect_run_as_straight(in_steps, "")
    expect_run_as_straight(
      Skipping { ..measured, room: Taped { ..whole, outline: room.outline } },
      "",
    )
  })
}

fn with_skips(room: Taped, has_small_pilasters: Bool, edit rng: random.Rng) -> Skipping {
  if has_small_pilasters { return Skipping.with_pilasters(room, edit rng) }
  Skipping.random(room, edit rng)
}

test "a room with skips gets its straight room's border, if its squares keep the margin" (seed: u64)
    with scenarios {
  expect_random_skips(seed)
}

test "a small pilaster is skipped only if it's clear of all inside the chalk line" (seed: u64)
    with scenarios {
  expect_random_skips(seed, has_small_pilasters: true)
}

// This repeat's line would go round the pilaster on line 1, and run into the one on line 11.
test "a pilaster that the paint goes round is named before a later one that it hits"
    with scenarios {
  with_tool(() => {
    outline = "south 1 skip, west 1, south 14, east 7, north 16, east 1, south 5, east 9, "
      + "north 1, west 1, north 1 skip, east 1, north 3, east 2, north 6, north 6, "
      + "west 1, north 1 skip, east 1, north 24, north 14, west 42, south 34, west 15, "
      + "south 14, east 15, south 1, south 2, east 23, south 1, east 1"
    expect run_in(outline, "", "dips") == juts_out(1)
  })
}

// The recess on line 26 has the walls on lines 33 and 35 across its opening.
test "a pilaster is named before a later skip that runs into a wall" with scenarios {
  options = each("", "--step 3 --margin 0")
  with_tool(() => {
    outline = "north 5, east 7, north 4, west 8, west 5, south 4, west 1 skip, north 4, "
      + "west 1, north 5, west 18, west 7, south 1, south 2, west 1, west 3, "
      + "south 4 skip, east 2, east 2, south 11, east 25, north 2, east 2, south 1, "
      + "south 2, east 12 skip, north 3, east 1, north 5, west 4, south 3, west 1, "
      + "south 3, west 1, north 1, north 2, west 1"
    expect run_in(outline, options, "key") == juts_out(7)

    // Without the pilaster's skip, the later one is named.
    expect run_in(outline.replace("west 1 skip", "west 1"), options, "key") == refused(
      1,
      "in the room, line 26: can't skip this wall: the straight wall would run into another",
    )
  })
}

test "a pilaster is found though the outline ends between its returns" with scenarios {
  with_tool(() => {
    outline = "north 7, east 1, east 1, north 1, east 15, south 1, east 1, south 48, "
      + "west 2, west 3, north 4, west 4, south 4, west 4, north 17, west 3, "
      + "south 17, west 7, north 48, east 2, east 2, south 5, south 2, east 1 skip"
    expect run_in(outline, "", "key") == juts_out(24)
  })
}

test "a slot that's one step wide is too narrow in steps, but a chalk line passes it by"
    with scenarios {
  with_tool(() => {
    in_steps = "west 5, south 3, west 1, north 3, west 2, north 7, east 4, east 4, south 7"
    expect run_in(in_steps, "", "dips") == refused(
      1,
      "in the room, the walls on lines 2 and 4 are one step apart, so the line would touch itself",
    )

    measured = "west 0.035, south 0.021, west 0.007, north 0.021, west 0.014, north 0.049, "
      + "east 0.028, east 0.028, south 0.049"
    expect run_in(measured, "--step 0.007 --margin 0", "dips").stdout == """
      line 1: west 0.056, gap 0, no hooks
      line 2: no side
      line 3: no side
      line 4: no side
      line 5: no side
      line 6: north 0.049, gap 0, no hooks
      line 7: east 0.056, gap 0, no hooks
      line 9: south 0.049, gap 0, no hooks

      """
  })
}
