// Which refusal is given when a room has several faults. NOTES.md lists the order.
import server/scenarios
import /src/main { refused, run_in, with_tool }
import ./pilasters { juts_out }
import ./skipping { lacks_returns }
import ./too_narrow { cut_off }

test "a bad skip is reported after an outline that's broken, and before one that's narrow"
    with scenarios {
  options = each("", "--step 1")
  with_tool(() => {
    expect run_in("east 4, north 3 skip, west 3, south 3", options).stderr
      .contains("the outline ends 1")

    // The second would be a good room, once it was straight.
    expect run_in("east 5 skip, west 5", options).stderr.contains("run into each other")
    expect run_in(
      "east 3, north 9, east 2 skip, south 9, east 3, north 5, west 8, south 5",
      options,
    ).stderr.contains("run into each other")

    pilaster = "east 3, north 1, east 2 skip, south 1, east 3"
    slot = "west 3, north 2, west 1 skip, south 3, west 4"
    expect run_in("{slot}, south 4, {pilaster}, north 5", options) == lacks_returns(3)
  })
}

test "the lowest skip that can't be carried out is named, whatever is wrong with it"
    with scenarios {
  options = each("", "--step 1")
  with_tool(() => {
    pilaster = "east 9, north 1, east 2 skip, south 1, east 9"
    expect run_in("{pilaster}, north 20 skip, west 20, south 20", options) == juts_out(3)
    expect run_in("south 20 skip, {pilaster}, north 20, west 20", options) == lacks_returns(1)

    clockwise = "west 9, north 1, west 2 skip, south 1, west 9"
    expect run_in("{clockwise}, {clockwise}, north 20, east 40, south 20", options) == juts_out(3)
  })
}

// This repeat's line would go round the pilaster on line 1, and run into the one on line 11.
test "a pilaster that the paint goes round is named before a later one that it hits"
    with scenarios {
  with_tool(() => {
    outline = "south 1 skip, west 1, south 14, east 7, north 16, east 1, south 5, east 9, "
      + "north 1, west 1, north 1 skip, east 1, north 3, east 2, north 6, north 6, "
      + "west 1, north 1 skip, east 1, north 24, north 14, west 42, south 34, west 15, "
      + "south 14, east 15, south 1, south 2, east 23, south 1, east 1"
    expect run_in(outline, "", "dips") == juts_out(1)
  })
}

// The recess on line 26 has the walls on lines 33 and 35 across its opening.
test "a pilaster is named before a later skip that runs into a wall" with scenarios {
  options = each("", "--step 3 --margin 0")
  with_tool(() => {
    outline = "north 5, east 7, north 4, west 8, west 5, south 4, west 1 skip, north 4, "
      + "west 1, north 5, west 18, west 7, south 1, south 2, west 1, west 3, "
      + "south 4 skip, east 2, east 2, south 11, east 25, north 2, east 2, south 1, "
      + "south 2, east 12 skip, north 3, east 1, north 5, west 4, south 3, west 1, "
      + "south 3, west 1, north 1, north 2, west 1"
    expect run_in(outline, options, "key") == juts_out(7)

    // Without the pilaster's skip, the later one is named.
    expect run_in(outline.replace("west 1 skip", "west 1"), options, "key") == refused(
      1,
      "in the room, line 26: can't skip this wall: the straight wall would run into another",
    )
  })
}

test "a pilaster is named before a later skip that leaves the room too narrow" with scenarios {
  options = each("", "--step 1")
  with_tool(() => {
    outline = "east 10, north 2, east 4 skip, south 2, east 26, north 30, "
      + "west 10, north 3, west 1 skip, south 4, west 29, south 29"
    expect run_in(outline, options) == juts_out(3)
  })
}

test "a pilaster is in the way of the squares that a narrow room would keep, if any"
    with scenarios {
  with_tool(() => {
    outline = "east 3, north 1, east 2 skip, south 1, east 3, north 5, "
      + "west 3, north 2, west 1 skip, south 3, west 4, south 4"
    expect run_in(outline) == juts_out(3)
    expect run_in(outline, "--step 1 --margin 3") == lacks_returns(9)
  })
}

test "a room is only called too narrow if every skip can be carried out" with scenarios {
  with_tool(() => {
    cupboard = "north 115, east 200, north 900, west 650, south 900, east 200, south 115"
    before = "east 3000, north 2000, west 1000, {cupboard}, west 700"
    after = "west 740, south 2000"
    expect run_in("{before}, south 20, west 310 skip, north 20, {after}", "--step 40 --margin 95")
      == juts_out(13)
    expect run_in("{before}, south 5, west 310 skip, north 5, {after}", "--step 40 --margin 95")
      == cut_off(5)

    // Once it's straight, this passage is one step wide. The pilaster reaches into the doorway.
    pilaster = "east 4, north 1, east 1 skip, south 1, east 4"
    doorway = "west 2, north 2, west 5 skip, south 2, west 2"
    expect run_in("{pilaster}, north 1, {doorway}, south 1") == juts_out(3)
  })
}
