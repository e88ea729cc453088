// These tests run the real main on a simulated machine. They cover its files, options and outputs.
// Those in src/runs/ use the same helpers, and have a file for each rule about rooms.
import random
import server/scenarios { CommandResult, read_file, run_command, write_file }
import ./pictures { Picture }
import ./samples
import ./survey

const key = "+-+\n| |\n+ +-+\n"
const dips = "+ +-+   +\n| | |   |\n+ + +-+ +\n| |   | |\n+-+   +-+"
const hall = "east 8\nnorth 5\nwest 8\nsouth 5\n"

pub const tape = "--step 40 --margin 100"

// The machine has five repeats and a room, each in a file that's named for it.
pub fn with_tool(scene: fn()) {
  (spiral, hook, twist) = (samples.spiral().text, samples.hook().text, samples.twist().text)
  scenarios.run(
    main,
    autostart: false,
    files: [
      ("key", key),
      ("dips", dips),
      ("spiral", spiral),
      ("hook", hook),
      ("twist", twist),
      ("hall", hall),
    ],
    scene,
  )
}

// Asks for a room's marks. A comma and a space in the outline stand for a line break.
pub fn run_in(outline: Text, options: Text = "", repeat: Text = "spiral") -> CommandResult {
  write_file("room", outline.replace(", ", "\n"))
  run_command("{repeat} room --marks {options}")
}

// Returns the output of a run that has to have succeeded.
pub fn printed_by(ran: CommandResult) -> Text {
  expect ran.exit_code == 0
  ran.stdout
}

pub fn refused(exit_code: u8, message: Str) -> CommandResult {
  CommandResult { exit_code, stderr: "greek-key: {message}\n" }
}

test "the picture is printed, or saved" with scenarios {
  with_tool(() => {
    printed = run_command("key hall")
    expect printed.exit_code == 0
    expect printed.stdout.contains(`<path id="floor" d="M3,8 11,8 11,3 3,3Z"`)
    expect printed.stdout.contains(
      `<path id="border" d="M4,8 5,8 5,7 6,7 6,8 7,8 7,7 8,7 8,8 9,8 9,7 10,7 10,5 9,5 9,4 8,4 8,5 `
        + `7,5 7,4 6,4 6,5 5,5 5,4 4,4 4,5 3,5 3,7 4,7Z"`
    )

    expect run_command("key hall -o out.svg") == CommandResult { stderr: printed.stderr }
    expect read_file("out.svg") == printed.stdout
  })
}

test "the whole picture of a room in steps" with scenarios {
  with_tool(() => {
    write_file("ell", "east 12\nnorth 6\nwest 5\nnorth 4\nwest 7\nsouth 10\n")
    expect printed_by(run_command("key ell")) == """
      <svg xmlns="http://www.w3.org/2000/svg" viewBox="0 0 18 16" width="180" height="160">
      <title>Greek key border</title>
      <rect width="18" height="16" fill="#fbf8f1"/>
      <path id="walls" d="M3,13 15,13 15,7 10,7 10,3 3,3Z" fill="none" stroke="#b5562f" stroke-width="2.4"/>
      <path id="floor" d="M3,13 15,13 15,7 10,7 10,3 3,3Z" fill="#f0dfbd" stroke="#f0dfbd" stroke-width="0.5"/>
      <path id="border" d="M4,13 5,13 5,12 6,12 6,13 7,13 7,12 8,12 8,13 9,13 9,12 10,12 10,13 11,13 11,12 12,12 12,13 13,13 13,12 14,12 14,11 13,11 13,10 14,10 14,9 13,9 13,8 11,8 11,9 10,9 10,8 9,8 9,9 8,9 8,7 9,7 9,5 8,5 8,4 6,4 6,5 5,5 5,4 4,4 4,5 3,5 3,6 4,6 4,7 3,7 3,8 4,8 4,9 3,9 3,10 4,10 4,11 3,11 3,12 4,12Z" transform="translate(0.5 -0.5)" fill="none" stroke="#26201d" stroke-width="0.5"/>
      </svg>

      """
  })
}

test "the whole picture of a measured room, with its doorway" with scenarios {
  with_tool(() => {
    outline =
      "east 130, south 45, east 210 skip, north 45, east 150, north 365, west 490, south 365"
    expect run_in(outline, "--step 40 --margin 20 -o out.svg", "key").exit_code == 0
    expect read_file("out.svg") == """
      <svg xmlns="http://www.w3.org/2000/svg" viewBox="0 0 19 17" width="190" height="170">
      <title>Greek key border</title>
      <rect width="19" height="17" fill="#fbf8f1"/>
      <path id="walls" d="M3.375,12.562 6.625,12.562 6.625,13.688 11.875,13.688 11.875,12.562 15.625,12.562 15.625,3.438 3.375,3.438Z" fill="none" stroke="#b5562f" stroke-width="2.4"/>
      <path id="floor" d="M3.375,12.562 6.625,12.562 6.625,13.688 11.875,13.688 11.875,12.562 15.625,12.562 15.625,3.438 3.375,3.438Z" fill="#f0dfbd" stroke="#f0dfbd" stroke-width="0"/>
      <path id="border" d="M5,12 6,12 6,11 7,11 7,12 9,12 9,11 10,11 10,12 11,12 11,11 12,11 12,12 13,12 13,11 14,11 14,10 13,10 13,9 14,9 14,8 13,8 13,7 14,7 14,6 13,6 13,5 12,5 12,6 11,6 11,5 9,5 9,6 8,6 8,5 7,5 7,6 6,6 6,5 5,5 5,6 4,6 4,7 5,7 5,8 4,8 4,9 5,9 5,10 4,10 4,11 5,11Z" transform="translate(0.5 -0.5)" fill="none" stroke="#26201d" stroke-width="0.5"/>
      </svg>

      """
  })
}

test "the schedule lists the walls in the outline's order" with scenarios {
  with_tool(() => {
    write_file("ell", "# clockwise\nnorth 9\neast 3\nsouth 2\neast 6\nsouth 7\nwest 9")
    expect run_command("key ell").stderr == """
      line  length  repeats  plain  corner pieces  connectors
         2       9        3      0              1  4 of 1 step
         3       3        0      2              0  none
         4       2        0      2              0  none
         5       6        2      0              1  3 of 1 step
         6       7        1      0              2  1 of 1 step, 1 of 2 steps
         7       9        2      0              2  2 of 1 step, 1 of 2 steps
      8 repeats, and pieces at 3 of 6 corners, in one line of 48 steps

      """
  })
}

test "the saved picture and the schedule match the two files" (seed: u64) with scenarios {
  var rng = random.new(seed)
  (drawing, outline) = (samples.random_drawing(edit rng, tallest: 2), samples.random_room(edit rng))
  with_tool(() => {
    write_file("key", drawing.text)
    write_file("room", outline.text)
    ran = run_command("key room -o out.svg")
    expect ran.exit_code == 0

    picture = Picture.read(read_file("out.svg") else panic("nothing was saved"))
    findings = survey.survey(picture, outline, drawing.repeat, corners.find_pieces(drawing.repeat))
    survey.expect_schedule(ran.stderr, findings, picture)
  })
}

test "the marks are printed in place of the picture, which is still saved" with scenarios {
  with_tool(() => {
    write_file("room", "east 33\nnorth 14\nwest 33\nsouth 14\n")
    drawn = run_command("spiral room")
    stdout = """
      line 1: east 33, gap 0, hooks at 6 11 17 22
      line 2: north 14, gap 0, no hooks
      line 3: west 33, gap 0, hooks at 6 11 17 22
      line 4: south 14, gap 0, no hooks

      """
    expect run_command("spiral room --marks") == CommandResult { ..drawn, stdout }
    expect run_command("spiral room --marks -o out.svg") == CommandResult { ..drawn, stdout }
    expect read_file("out.svg") == drawn.stdout

    unsaved = run_command("spiral room --marks -o missing/out.svg")
    expect unsaved.exit_code == 3 and unsaved.stdout == ""
  })
}

test "the marks carry on past a partition that splits a wall's hooks" with scenarios {
  with_tool(() => {
    outline = "east 60, north 25, west 24, south 22, west 4, north 22, west 32, south 25"
    expect printed_by(run_in(outline)) == """
      line 1: east 60, gap 0, hooks at 5 10 16 21 26 40 45 50
      line 2: north 25, gap 0, hooks at 5 10 15
      line 3: west 24, gap 0, hooks at 6 13
      line 4: south 22, gap 0, hooks at 5 10 15
      line 5: west 4, gap 0, no hooks
      line 6: north 22, gap 0, hooks at 2 7 12
      line 7: west 32, gap 0, hooks at 5 11 16 22
      line 8: south 25, gap 0, hooks at 5 10 15

      """
  })
}

test "a byte-order mark is ignored" with scenarios {
  with_tool(() => {
    write_file("marked", "\u{feff}{hall}")
    expect run_command("key marked") == run_command("key hall")
  })
}

test "each failure has its message and exit code" with scenarios {
  with_tool(() => {
    write_file("open", "east 3")
    expect run_command("key open")
      == refused(1, "in the room, the outline ends 3 steps east of where it starts")
    expect run_command("hall key")
      == refused(1, "in the repeat, line 1, column 1: expected +, -, |, a dot or a space")
    expect run_command("key x") == refused(2, `"x": no such file or folder`)
    expect run_command("key hall -o ./hall") == refused(2, "--out is one of the inputs")
    expect run_command("key hall -o key") == refused(2, "--out is one of the inputs")
    expect read_file("hall") == hall
    expect run_command("key hall -o missing/out.svg").exit_code == 3
  })
}

test "a bad step or margin is a wrong option" with scenarios {
  options = each(
    "--step 0.000",
    "--step -1",
    "--step .5",
    "--step 1.0000",
    "--step 1 --margin 1.",
    "--step 1 --margin -1",
    "--step 1 --margin 100000000000001",
    "--margin 1",
    "--margin 0",
  )
  with_tool(() => {
    ran = run_command("key hall {options}")
    expect ran.exit_code == 2 and ran.stdout == ""
  })
}
