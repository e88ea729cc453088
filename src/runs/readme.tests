// Holds the examples in README.md to what the program prints.
import server/scenarios
import /src/main { run_in, with_tool }

const readme: Str = embed "../../README.md"

test "the README lays out the spiral's own schedule and marks for a square of 30" with scenarios {
  with_tool(() => {
    ran = run_in("east 30, north 30, west 30, south 30")
    expect readme.contains("    {ran.stderr.lines()[0]}\n    {ran.stderr.lines()[1]}\n")
    expect readme.contains(ran.stdout.lines()[0])
  })
}
