// Lists where each hook begins, for the painter to mark on the floor.
import ./layout { Side }
import ./measure
import ./repeat { Repeat }
import ./room { WallInTicks }
import ./site { Site }
import ./spacing { Row }

pub fn describe(site: Site, sides: [Side], repeat: Repeat) -> Text {
  var listing = ""
  for wall in site.walls.sorted_by(wall => wall.line_number) {
    marks = match sides.filter(side => side.wall.line_number == wall.line_number) {
      [] => "no side"
      [side] => describe_side(side, wall, site, repeat)
      else => panic("whatever splits a wall's side in two splits the chalk line too")
    }

    listing.add("line {wall.line_number}: {marks}\n")
  }

  listing
}

fn describe_side(side: Side, measured: WallInTicks, site: Site, repeat: Repeat) -> Text {
  (step, is_clockwise) = (site.scale.step, site.room.is_clockwise)
  heading = if is_clockwise { side.wall.heading.opposite() } else { side.wall.heading }
  length = measure.describe(side.wall.length * step)
  gap = measure.describe(side.wall.level() * step - measured.level())
  places =
    steps_to_hooks(side, repeat.width, is_clockwise).map(steps => measure.describe(steps * step))
  hooks = if places.is_empty() { "no hooks" } else { "hooks at {places.join(" ")}" }
  "{heading.name} {length}, gap {gap}, {hooks}"
}

// Measures from the end that the walk reaches first, to the near edge of each hook's nearest
// square.
fn steps_to_hooks(side: Side, hook_width: Int, is_clockwise: Bool) -> List<Int> {
  columns = side.rows.flat_map(row => first_columns(row, hook_width))
  if not is_clockwise { return columns }

  // A hook's width is from middle to middle, so it covers one more square than that.
  columns.reversed().map(column => side.wall.length - (column + hook_width + 1))
}

fn first_columns(row: Row, hook_width: Int) -> List<Int> {
  // Every hook is listed once, after the hooks and connectors that come before it.
  claim result.size == row.connectors.size - 1 or row.connectors.is_empty()
  claim every i, column in result {
    column == row.span.start + i * hook_width + row.connectors[..i + 1].sum()
  }

  var columns = List<Int>(), at = row.span.start
  for index in 0..row.hooks() {
    at += row.connectors[index]
    columns.push(at)
    at += hook_width
  }

  columns
}
