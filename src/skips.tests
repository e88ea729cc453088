import ./measure
import ./room_reader

// Takes an outline with commas between its lines.
fn straightened(outline: Text) -> Straightened {
  straighten(room_reader.parse(outline.replace(", ", "\n"), :ticks(measure.ticks_per_unit)))
}

// Gives each straight wall's line number, heading and length, or else the skip that's refused.
fn summary(outline: Text) -> Text {
  Straightened { walk, refusal, .. } = straightened(outline)
  if refusal is some(refused) { return "{refused.line_number}: {refused.problem.name}" }

  walk.walls
    .map(wall => "{wall.line_number}: {wall.heading.name} {measure.describe(wall.length)}")
    .join(", ")
}

test "one wall runs past a doorway and a pilaster, but not a recess that isn't skipped" {
  expect summary(
    "east 2, south 1, east 3 skip, north 1, east 1, north 2, east 1 skip, south 2, east 2, "
      + "north 9, west 3, north 1, west 3, south 1, west 3, south 9"
  )
    == "1: east 9, 10: north 9, 11: west 3, 12: north 1, 13: west 3, 14: south 1, 15: west 3, "
      + "16: south 9"
}

test "a straight wall never takes its number from a skipped wall or a return" {
  rest = "north 1, east 4, north 5, west 9, south 5, east 2"
  expect summary("south 1, east 3 skip, {rest}") == "4: east 9, 5: north 5, 6: west 9, 7: south 5"
  expect summary("east 3 skip, {rest}, south 1") == "3: east 9, 4: north 5, 5: west 9, 6: south 5"
  expect summary("{rest}, south 1, east 3 skip") == "2: east 9, 3: north 5, 4: west 9, 5: south 5"
}

test "a skipped wall needs equal and opposite returns, and walls beyond that head its way" {
  outline = each(
    "east 2, south 1, east 3 skip, north 2, east 4, north 4, west 9, south 5",
    "east 2, north 1, east 3 skip, north 1, east 4, north 3, west 9, south 5",
    "east 2, south 1, east 3 skip, north 1, west 1, north 5, west 4, south 5",
    "west 1, south 1, east 3 skip, north 1, east 2, north 5, west 4, south 5",
    "east 9, north 5, west 4, west 5 skip, south 5",
  )
  expect summary(outline) == "3: no_returns"
}

test "neither a return nor a wall beyond one may be skipped too" {
  rest = "north 5, west 9, south 5"
  outline = each(
    "east 2, south 1, east 3 skip, north 1 skip, east 4, {rest}",
    "east 2, south 1, east 3 skip, north 1, east 2 skip, south 1, east 2, north 1, {rest}",
  )
  expect summary(outline) == "3: neighbor_skipped"
}

fn doorways_in_corner(first: Text, second: Text) -> Text {
  "east 6, south 1, east 3 {first}, north 1, east 1, north 3 {second}, west 1, north 2, west 9, south 5"
}

test "only one of two doorways that share their returns may be skipped" {
  expect summary(doorways_in_corner("skip", "")).starts_with("1: east 10, 6: north 3,")
  expect summary(doorways_in_corner("", "skip")).contains("3: east 3, 4: north 6,")
  expect summary(doorways_in_corner("skip", "skip")) == "3: shares_return"
}

// A partition comes toward a skipped recess from the far wall, which is 5 from its opening.
fn partition_facing_recess(length: Int, word: Text) -> Text {
  "east 2, south 3, east 5 skip, north 3, east 2, north 5, "
    + "west 4, south {length}, west 1 {word}, north {length}, west 4, south 5"
}

test "a straight wall may not touch or cross another" {
  expect summary(partition_facing_recess(4, "")).starts_with("1: east 9,")
  expect summary(partition_facing_recess(each(5, 6), "")) == "3: meets_wall"
  expect summary(partition_facing_recess(6, "skip"))
    == "1: east 9, 6: north 5, 7: west 9, 12: south 5"
}

// The recess on line 3 has the pilaster on line 9 in it, and that has the recess on line 15.
test "a skip that's refused leaves its walls in the way of another" {
  expect summary(
    "east 4, south 9, east 7 skip, north 9, east 2, north 1, west 3, south 9, west 5 skip, "
      + "north 9, west 3, north 1, east 4, south 9, east 3, north 9, east 4, north 1, west 13, south 3"
  ) == "3: meets_wall"
}

test "the lowest skip that's refused is named, whichever way the outline was walked" {
  outline =
    each("east 9, north 5 skip, west 9, south 5 skip", "east 9, south 5 skip, west 9, north 5 skip")
  expect summary(outline) == "2: no_returns"
  expect summary("{partition_facing_recess(6, "")} skip") == "3: meets_wall"
}
