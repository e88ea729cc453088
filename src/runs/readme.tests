// Holds the examples in README.md to what the program prints.
import server/scenarios { read_file, run_command, write_file }
import /src/main { printed_by, run_in, with_tool }
import /src/samples

const readme: Str = embed "../../README.md"
const doorway_room: Str = embed "../../examples/doorway.room"
const doorway_picture: Str = embed "../../examples/doorway.svg"

// README.md has these lines as an indented block, leaving out any comment that heads them.
fn expect_shown(text: Text) {
  lines = text.lines().filter(line => not line.starts_with("#")).map(line => "    {line}\n")
  expect readme.contains("\n\n{lines.join("")}\n")
}

test "the README's first example runs as it's shown" with scenarios {
  command = readme.lines().filter_map(line => line.strip_prefix("    tmp/main "))[0]
  with_tool(() => {
    write_file("examples/spiral.key", samples.spiral().text)
    write_file("examples/doorway.room", doorway_room)
    write_file("tmp/main", "")  // The build has made this folder.
    ran = run_command(command)
    expect read_file("tmp/doorway.svg") == doorway_picture

    expect_shown(doorway_room)
    expect_shown(samples.spiral().text)
    expect_shown(printed_by(ran))
    expect_shown(ran.stderr)
  })
}

test "the README lays out the spiral's own schedule and marks for a square of 30" with scenarios {
  with_tool(() => {
    ran = run_in("east 30, north 30, west 30, south 30")
    expect readme.contains("    {ran.stderr.lines()[0]}\n    {ran.stderr.lines()[1]}\n")
    expect readme.contains(ran.stdout.lines()[0])
  })
}
