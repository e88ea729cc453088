// These tests run the real main on a simulated machine. They cover its files, options and outputs.
// Those in src/runs/ use the same helpers, and have a file for each rule about rooms.
import random
import server/scenarios { CommandResult, read_file, run_command, write_file }
import ./pictures { Picture }
import ./samples
import ./survey

const key = "+-+\n| |\n+ +-+\n"
const dips = "+ +-+   +\n| | |   |\n+ + +-+ +\n| |   | |\n+-+   +-+"
const hall = "east 8\nnorth 5\nwest 8\nsouth 5\n"

pub const tape = "--step 40 --margin 100"

// The machine has five repeats and a room, each in a file that's named for it.
pub fn with_tool(scene: fn()) {
  (spiral, hook, twist) = (samples.spiral().text, samples.hook().text, samples.twist().text)
  scenarios.run(
    main,
    autostart: false,
    files: [
      ("key", key),
      ("dips", dips),
      ("spiral", spiral),
      ("hook", hook),
      ("twist", twist),
      ("hall", hall),
    ],
    scene,
  )
}

// Asks for a room's marks. A comma and a space in the outline stand for a line break.
pub fn run_in(outline: Text, options: Text = "", repeat: Text = "spiral") -> CommandResult {
  write_file("room", outline.replace(", ", "\n"))
  run_command("{repeat} room --marks {options}")
}

// Returns the output of a run that has to have succeeded.
pub fn printed_by(ran: CommandResult) -> Text {
  expect ran.exit_code == 0
  ran.stdout
}

pub fn refused(exit_code: u8, message: Str) -> CommandResult {
  CommandResult { exit_code, stderr: "greek-key: {message}\n" }
}

test "the picture is printed, or saved" with scenarios {
  with_tool(() => {
    printed = run_command("key hall")
    expect printed.exit_code == 0
    expect printed.stdout.contains(`<path id="floor" d="M3,8 11,8 11,3 3,3Z"`)
    expect printed.stdout.contains(
      `<path id="border" d="M4,8 5,8 5,7 6,7 6,8 7,8 7,7 8,7 8,8 9,8 9,7 10,7 10,5 9,5 9,4 8,4 8,5 `
        + `7,5 7,4 6,4 6,5 5,5 5,4 4,4 4,5 3,5 3,7 4,7Z"`
    )

    expect run_command("key hall -o out.svg") == CommandResult { stderr: printed.stderr }
    expect read_file("out.svg") == printed.stdout
  })
}

test "the schedule lists the walls in the outline's order" with scenarios {
  with_tool(() => {
    write_file("ell", "# clockwise\nnorth 9\neast 3\nsouth 2\neast 6\nsouth 7\nwest 9")
    expect run_command("key ell").stderr == """
      line  length  repeats  plain  corner pieces  connectors
         2       9        3      0              1  4 of 1 step
         3       3        0      2              0  none
         4       2        0      2              0  none
         5       6        2      0              1  3 of 1 step
         6       7        1      0              2  1 of 1 step, 1 of 2 steps
         7       9        2      0              2  2 of 1 step, 1 of 2 steps
      8 repeats, and pieces at 3 of 6 corners, in one line of 48 steps

      """
  })
}

test "the saved picture and the schedule match the two files" (seed: u64) with scenarios {
  var rng = random.new(seed)
  (drawing, outline) = (samples.random_drawing(edit rng, tallest: 2), samples.random_room(edit rng))
  with_tool(() => {
    write_file("key", drawing.text)
    write_file("room", outline.text)
    ran = run_command("key room -o out.svg")
    expect ran.exit_code == 0

    picture = Picture.read(read_file("out.svg") else panic("nothing was saved"))
    findings = survey.survey(picture, outline, drawing.repeat, corners.find_pieces(drawing.repeat))
    survey.expect_schedule(ran.stderr, findings, picture)
  })
}

test "the marks are printed in place of the picture, which is still saved" with scenarios {
  with_tool(() => {
    write_file("room", "east 33\nnorth 14\nwest 33\nsouth 14\n")
    drawn = run_command("spiral room")
    stdout = """
      line 1: east 33, gap 0, hooks at 6 11 17 22
      line 2: north 14, gap 0, no hooks
      line 3: west 33, gap 0, hooks at 6 11 17 22
      line 4: south 14, gap 0, no hooks

      """
    expect run_command("spiral room --marks") == CommandResult { ..drawn, stdout }
    expect run_command("spiral room --marks -o out.svg") == CommandResult { ..drawn, stdout }
    expect read_file("out.svg") == drawn.stdout

    unsaved = run_command("spiral room --marks -o missing/out.svg")
    expect unsaved.exit_code == 3 and unsaved.stdout == ""
  })
}

test "a byte-order mark is ignored" with scenarios {
  with_tool(() => {
    write_file("marked", "\u{feff}{hall}")
    expect run_command("key marked") == run_command("key hall")
  })
}

test "each failure has its message and exit code" with scenarios {
  with_tool(() => {
    write_file("open", "east 3")
    expect run_command("key open")
      == refused(1, "in the room, the outline ends 3 steps east of where it starts")
    expect run_command("hall key")
      == refused(1, "in the repeat, line 1, column 1: expected +, -, |, a dot or a space")
    expect run_command("key x") == refused(2, `"x": no such file or folder`)
    expect run_command("key hall -o ./hall") == refused(2, "--out is one of the inputs")
    expect run_command("key hall -o key") == refused(2, "--out is one of the inputs")
    expect read_file("hall") == hall
    expect run_command("key hall -o missing/out.svg").exit_code == 3
  })
}

test "a bad step or margin is a wrong option" with scenarios {
  options = each(
    "--step 0.000",
    "--step -1",
    "--step .5",
    "--step 1.0000",
    "--step 1 --margin 1.",
    "--step 1 --margin -1",
    "--step 1 --margin 100000000000001",
    "--margin 1",
    "--margin 0",
  )
  with_tool(() => {
    ran = run_command("key hall {options}")
    expect ran.exit_code == 2 and ran.stdout == ""
  })
}
