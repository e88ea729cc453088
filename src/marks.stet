// Lists where each hook begins, for the painter to mark on the floor.
import ./layout { Side }
import ./repeat { Repeat }
import ./room { Room }
import ./spacing { Row }

pub fn describe(room: Room, sides: [Side], repeat: Repeat) -> Text {
  var listing = ""
  for side in sides.sorted_by(side => side.wall.line_number) {
    wall = side.wall
    heading = if room.is_clockwise { wall.heading.opposite() } else { wall.heading }
    places = steps_to_hooks(side, repeat.width, room.is_clockwise).map(steps => "{steps}")
    hooks = if places.is_empty() { "no hooks" } else { "hooks at {places.join(" ")}" }
    listing.add("line {wall.line_number}: {heading.name} {wall.length}, gap 0, {hooks}\n")
  }

  listing
}

// Measures from the end that the walk reaches first, to the near edge of each hook's nearest
// square.
fn steps_to_hooks(side: Side, hook_width: Int, is_clockwise: Bool) -> List<Int> {
  columns = side.rows.flat_map(row => first_columns(row, hook_width))
  if not is_clockwise { return columns }

  // A hook's width is from middle to middle, so it covers one more square than that.
  columns.reversed().map(column => side.wall.length - (column + hook_width + 1))
}

fn first_columns(row: Row, hook_width: Int) -> List<Int> {
  // Every hook is listed once, after the hooks and connectors that come before it.
  claim result.size == row.connectors.size - 1 or row.connectors.is_empty()
  claim every i, column in result {
    column == row.span.start + i * hook_width + row.connectors[..i + 1].sum()
  }

  var columns = List<Int>(), at = row.span.start
  for index in 0..row.hooks() {
    invariant columns.size == index
    invariant at == row.span.start + index * hook_width + row.connectors[..index].sum()

    at += row.connectors[index]
    columns.push(at)
    at += hook_width
  }

  columns
}
