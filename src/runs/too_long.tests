// Rooms that are refused as too long.
import server/scenarios
import /src/main { refused, run_in, with_tool }

test "a room that's over a million steps round is refused" with scenarios {
  with_tool(() => {
    outline = "east 3620, north 2835, west 3620, south 2835"
    expect run_in(outline, "--step 0.005") == refused(
      1,
      "in the room, the outline is too long, at more than 1,000,000 steps round, so "
        + "check that it's in the same unit as --step",
    )
  })
}

test "a room in steps that's over a million steps round is refused" with scenarios {
  length = each("499971", "2000000000", "3000000000")
  with_tool(() => {
    // The bad skip would be reported at once, so a lost limit can't use up the tests' memory.
    ran = run_in("east {length}, north 30 skip, west {length}, south 30")
    expect ran.exit_code == 1 and ran.stdout == "" and ran.stderr.contains("too long")
  })
}

test "one huge length in steps is refused at its line, though the outline doesn't close"
    with scenarios {
  with_tool(() => {
    expect run_in("north 30, east 2147483648, south 30, west 40") == refused(
      1,
      "in the room, line 2: this wall is too long, since the whole outline may be at most "
        + "1,000,000 steps round",
    )
  })
}
