// These tests run the real main on a simulated machine.
import server/scenarios { CommandResult, read_file, run_command, write_file }

const hall = "east 22\nnorth 13\nwest 22\nsouth 13\n"

fn with_tool(scene: fn()) {
  scenarios.run(main, autostart: false, files: [("hall", hall)], scene)
}

fn refused(exit_code: u8, message: Str) -> CommandResult {
  CommandResult { exit_code, stderr: "greek-key: {message}\n" }
}

test "the picture is printed, or saved" with scenarios {
  with_tool(() => {
    printed = run_command("hall")
    expect printed.exit_code == 0
    expect printed.stdout.contains(`<path id="floor" d="M3,16 25,16 25,3 3,3Z"`)
    expect printed.stdout.contains(`<path id="border" d="M3,16 24,16 24,4 3,4Z"`)

    expect run_command("hall -o out.svg") == CommandResult { stderr: printed.stderr }
    expect read_file("out.svg") == printed.stdout
  })
}

test "a byte-order mark is ignored" with scenarios {
  with_tool(() => {
    write_file("marked", "\u{feff}{hall}")
    expect run_command("marked") == run_command("hall")
  })
}

test "each failure has its message and exit code" with scenarios {
  with_tool(() => {
    write_file("open", "east 3")
    expect run_command("open")
      == refused(1, "in the room, the outline ends 3 steps east of where it starts")
    expect run_command("x") == refused(2, `"x": no such file or folder`)
    expect run_command("hall -o ./hall") == refused(2, "--out is one of the inputs")
    expect read_file("hall") == hall
    expect run_command("hall -o missing/out.svg").exit_code == 3
  })
}
