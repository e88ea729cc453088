// Rooms that are refused as too narrow.
import server/scenarios { CommandResult }
import /src/main { refused, run_in, tape, with_tool }

const too_narrow = "the floor is too narrow: inside the margin, it has to be in one piece that's at least two steps wide throughout"

pub fn cut_off(line_number: Int) -> CommandResult {
  refused(1, "in the room, line {line_number}: {too_narrow}, but the part by this wall is cut off")
}

fn neck(line_number: Int) -> CommandResult {
  refused(1, "in the room, line {line_number}: {too_narrow}, but it narrows by this wall")
}

fn one_step_apart(first: Int, second: Int) -> CommandResult {
  walls = "the walls on lines {first} and {second}"
  refused(1, "in the room, {walls} are one step apart, so the line would touch itself")
}

test "a room may not fall apart at a doorway" with scenarios {
  with_tool(() => {
    outline = "east 2000, north 850, east 150, south 850, east 2000, north 2000, "
      + "west 2000, south 880, west 150, north 880, west 2000, south 2000"

    // The two halves are equally large, so the one with line 1 counts as the largest.
    expect run_in(outline, "--step 50 --margin 100") == cut_off(4)
  })
}

test "a cupboard that's cut off is named by its lowest line" with scenarios {
  with_tool(() => {
    cupboard = "north 115, east 200, north 900, west 650, south 900, east 200, south 115"
    outline = "east 3000, north 2000, west 1000, {cupboard}, west 1750, south 2000"
    expect run_in(outline, tape) == cut_off(5)
  })
}

test "a neck is named by a wall beside it, and a floor with nothing kept by none" with scenarios {
  with_tool(() => {
    outline = "east 4, north 3, east 3, north 4, west 4, south 3, west 3, south 4"
    expect run_in(outline, "--step 1") == neck(2)
    expect run_in(outline, "--step 1 --margin 2") == refused(1, "in the room, {too_narrow}")
  })
}

test "two rooms whose chalk lines would share just one square have a neck" with scenarios {
  with_tool(() => {
    outline = "east 2000, north 1760, east 1760, north 2000, "
      + "west 2000, south 1760, west 1760, south 2000"
    expect run_in(outline, tape) == neck(2)
  })
}

test "a slot in a room in steps is named by both of its walls" with scenarios {
  with_tool(() => {
    outline = "east 20, north 12, west 9, north 3, west 1, south 3, west 10, south 12"
    expect run_in(outline) == one_step_apart(4, 6)
  })
}

test "a slot that's one step wide is too narrow in steps, but a chalk line passes it by"
    with scenarios {
  with_tool(() => {
    in_steps = "west 5, south 3, west 1, north 3, west 2, north 7, east 4, east 4, south 7"
    expect run_in(in_steps, "", "dips") == one_step_apart(2, 4)

    measured = "west 0.035, south 0.021, west 0.007, north 0.021, west 0.014, north 0.049, "
      + "east 0.028, east 0.028, south 0.049"
    expect run_in(measured, "--step 0.007 --margin 0", "dips").stdout == """
      line 1: west 0.056, gap 0, no hooks
      line 2: no side
      line 3: no side
      line 4: no side
      line 5: no side
      line 6: north 0.049, gap 0, no hooks
      line 7: east 0.056, gap 0, no hooks
      line 9: south 0.049, gap 0, no hooks

      """
  })
}
