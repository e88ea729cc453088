// Draws a room and its border as seen from above, with north at the top. One unit is one grid step.
import markup
import ./grid { Area, Point }
import ./line { ClosedLine }
import ./measure { Step }
import ./site { Site }

const padding = 3  // This is in grid steps, and leaves space for the walls.
const pixels_per_step = 10

type Coordinate = Decimal(3)  // in steps

pub fn draw(site: Site, line: ClosedLine) -> Text {
  // The walls' corners are in ticks, and the line is in steps.
  (corners, step) = (site.walls.map(wall => wall.start), site.scale.step)
  var bounds = Area.between(corners[0], corners[0])
  for corner in corners { bounds = bounds.including(corner) }

  // The picture's edges are on the grid, so only the walls need fractions.
  top_left = Point {
    x: bounds.low.x.floor_div(step) - padding,
    y: bounds.high.y.ceil_div(step) + padding,
  }

  width = bounds.high.x.ceil_div(step) + padding - top_left.x
  height = top_left.y - (bounds.low.y.floor_div(step) - padding)
  floor = closed_path(corners, top_left.scaled(step), ticks => in_steps(ticks, step))
  border = closed_path(line.turns(), top_left, steps => "{steps}")

  // A stroke around the floor would hide a thin partition, and shift walls that are off the grid.
  is_on_grid = corners.all(corner => corner.x % step == 0 and corner.y % step == 0)
  floor_stroke = if is_on_grid { "0.5" } else { "0" }

  // The floor is painted over the inner half of the walls' stroke. The border is shifted from the
  // southwest corners of its squares to their middles.
  picture: Html = """
    <svg xmlns="http://www.w3.org/2000/svg" viewBox="0 0 {width} {height}" width="{width * pixels_per_step}" height="{height * pixels_per_step}">
    <title>Greek key border</title>
    <rect width="{width}" height="{height}" fill="#fbf8f1"/>
    <path id="walls" d="{floor}" fill="none" stroke="#b5562f" stroke-width="2.4"/>
    <path id="floor" d="{floor}" fill="#f0dfbd" stroke="#f0dfbd" stroke-width="{floor_stroke}"/>
    <path id="border" d="{border}" transform="translate(0.5 -0.5)" fill="none" stroke="#26201d" stroke-width="0.5"/>
    </svg>

    """
  picture.text()
}

fn closed_path(corners: [Point], top_left: Point, number: fn(Int) -> Text) -> Text {
  pairs = corners.map(corner => "{number(corner.x - top_left.x)},{number(top_left.y - corner.y)}")
  "M{pairs.join(" ")}Z"
}

fn in_steps(ticks: Int, step: Step) -> Text {
  steps =
    Coordinate.from_ratio(ticks, step, :half_even) else panic("no room is that many steps across")
  steps.text().without_trailing_zeros()
}
