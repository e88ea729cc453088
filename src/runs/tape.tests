// Rooms that were measured with a tape, and the chalk line that they get.
import random
import server/scenarios { read_file, run_command, write_file }
import /src/corners
import /src/main { printed_by, refused, run_in, tape, with_tool }
import /src/outlines { Outline }
import /src/pictures { Picture }
import /src/samples
import /src/survey
import /src/taped { Taped }

test "a rectangle is measured in millimeters" with scenarios {
  with_tool(() => {
    outline = "east 3620, north 2835, west 3620, south 2835"
    expect printed_by(run_in(outline, "--step 50 --margin 100")) == """
      line 1: east 3400, gap 117.5, hooks at 250 550 800 1050 1300 1600 1850 2100 2350 2650 2900
      line 2: north 2600, gap 110, hooks at 250 500 800 1050 1300 1550 1850 2100
      line 3: west 3400, gap 117.5, hooks at 250 550 800 1050 1300 1600 1850 2100 2350 2650 2900
      line 4: south 2600, gap 110, hooks at 250 500 800 1050 1300 1550 1850 2100

      """
  })
}

test "a clockwise walk from the middle of a wall is measured in inches" with scenarios {
  with_tool(() => {
    outline = """
      # In inches and clockwise from the middle of a wall.
      north 30.25
      east 41.5
      south 24.125
      east 33
      south 40.5
      west 74.5
      north 34.375
      """
    expect printed_by(run_in(outline, "--step 1.5 --margin 4.25", "hook")) == """
      line 2: north 55.5, gap 4.25, hooks at 6 12 18 24 31.5 37.5 43.5
      line 3: east 33, gap 4.5625, hooks at 6 13.5 19.5
      line 4: south 24, gap 4.25, hooks at 6 12 18
      line 5: east 33, gap 4.4375, hooks at 1.5 7.5 15 21
      line 6: south 31.5, gap 4.25, hooks at 6 12 19.5
      line 7: west 66, gap 4.5625, hooks at 6 12 18 24 30 36 42 48 54

      """
  })
}

test "a room is measured in meters, with no margin" with scenarios {
  with_tool(() => {
    outline =
      "east 2.4, north 1.83, west 0.9, south 0.32, west 0.6, north 0.29, west 0.9, south 1.8"
    expect printed_by(run_in(outline, "--step 0.05")) == """
      line 1: east 2.4, gap 0.015, hooks at 0.25 0.55 0.8 1.1 1.35 1.6 1.9
      line 2: north 1.8, gap 0, hooks at 0.25 0.5 0.8 1.05 1.3
      line 3: west 0.9, gap 0.015, hooks at 0.35
      line 4: south 0.35, gap 0, no hooks
      line 5: west 0.6, gap 0.045, hooks at 0 0.3
      line 6: north 0.3, gap 0, no hooks
      line 7: west 0.9, gap 0.035, hooks at 0.35
      line 8: south 1.75, gap 0, hooks at 0.25 0.5 0.75 1 1.25

      """
  })
}

test "a niche and a step in the plaster get no side" with scenarios {
  with_tool(() => {
    outline = """
      east 900
      south 300 # a niche
      east 260
      north 300
      east 1250
      north 1830
      west 1500
      south 4 # a step in the plaster
      west 910
      south 1826
      """
    expect printed_by(run_in(outline, tape)) == """
      line 1: east 2200, gap 115, hooks at 200 400 600 800 1000 1200 1400 1600 1800
      line 2: no side
      line 3: no side
      line 4: no side
      line 5: no side
      line 6: north 1600, gap 105, hooks at 200 400 600 800 1000 1200
      line 7: no side
      line 8: no side
      line 9: west 2200, gap 111, hooks at 200 400 600 800 1000 1200 1400 1600 1800
      line 10: south 1600, gap 105, hooks at 200 400 600 800 1000 1200

      """
  })
}

test "a shallow post in a corner takes the main wall's marks" with scenarios {
  with_tool(() => {
    outline = "east 2350, north 10, east 60, north 1820, west 2410, south 1830"
    expect printed_by(run_in(outline, tape)) == """
      line 1: no side
      line 2: no side
      line 3: east 2200, gap 105, hooks at 200 400 600 800 1000 1200 1400 1600 1800
      line 4: north 1600, gap 105, hooks at 200 400 600 800 1000 1200
      line 5: west 2200, gap 115, hooks at 200 400 600 800 1000 1200 1400 1600 1800
      line 6: south 1600, gap 105, hooks at 200 400 600 800 1000 1200

      """
  })
}

test "a step of 1 with no margin changes nothing" with scenarios {
  with_tool(() => {
    expect run_command("key hall --step 1 --margin 0") == run_command("key hall")
  })
}

test "walls that are off the grid are shown just where they are" with scenarios {
  with_tool(() => {
    expect run_command("key hall --step 0.75 --margin 0.1").stdout.contains(
      `<path id="floor" d="M3.667,10.333 14.333,10.333 14.333,3.667 3.667,3.667Z" fill="#f0dfbd" `
        + `stroke="#f0dfbd" stroke-width="0"/>`
    )
  })
}

test "a miss is reported in the outline's unit" with scenarios {
  with_tool(() => {
    outline = "east 362, north 283.5, west 361.25, south 283.5"
    expect run_in(outline, "--step 5 --margin 10")
      == refused(1, "in the room, the outline ends 0.75 east of where it starts")
  })
}

test "a measured room's picture, schedule and marks match the model" (seed: u64) with scenarios {
  var rng = random.new(seed)
  (drawing, room) = (samples.random_drawing(edit rng, tallest: 2), Taped.random(edit rng))
  (step, margin, repeat) = (room.number(room.step), room.number(room.margin), drawing.repeat)
  with_tool(() => {
    write_file("key", drawing.text)
    write_file("room", room.text())
    ran = run_command("key room --step {step} --margin {margin} --marks -o out.svg")
    sides = room.chalk_line() else {
      expect ran.exit_code == 1 and ran.stderr.contains("too narrow") and ran.stdout == ""
      return
    }

    expect ran.exit_code == 0
    line = room.read_border(read_file("out.svg") else panic("nothing was saved"))
    picture = Picture { floor: sides.map(side => side.start), line }
    chalk_line = Outline { text: "", walls: sides }
    findings = survey.survey(picture, chalk_line, repeat, corners.find_pieces(repeat))
    survey.expect_schedule(ran.stderr, findings, picture)
    expect ran.stdout == room.marks(findings, repeat)
  })
}
